fn offer(slot: Size, from: Int, to: Int, overhang: Size = 0) -> Offer {
  specks = List.filled_by(to - from, i => from + i)
  Offer { placement: Placement { slot, pose: Pose {} }, specks, length: specks.size + overhang }
}

fn chosen(offers: [Offer]) -> List<(Int, Int)> {
  choose(offers).map(piece => (Int(piece.offer.placement.slot), piece.explains))
}

test "the offer that explains the most goes first, and no speck is counted twice" {
  expect chosen([offer(0, 0, 10), offer(1, 8, 30), offer(2, 30, 39)]) == [(1, 22), (2, 9), (0, 8)]
}

test "the earlier offer wins a tie" {
  expect chosen([offer(5, 0, 10), offer(2, 0, 10)]) == [(5, 10)]
}

test "a piece may overhang, but not by half its length" {
  expect chosen([offer(0, 0, 10, overhang: 9)]) == [(0, 10)]
  expect chosen([offer(0, 0, 10, overhang: 10)]).is_empty()
}

test "a piece that mostly repeats another is left out" {
  expect chosen([offer(0, 0, 20), offer(1, 10, 28)]) == [(0, 20)]
}

test "a copy has at most 14 pieces, and with no offers it has none" {
  expect choose(List.filled_by(20, i => offer(0, i * 5, i * 5 + 5))).size == 14
  expect choose([]).is_empty()
}
