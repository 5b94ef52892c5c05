import ./choosing { Offer, Placement }
import ./figure { Pose }
import ./samples { at, drawing_of }

type Slot = Size where it < 4
type Specks = Int where 3 <= it <= 20
type Credits = List<(Slot, Specks)> where it.size <= 14

fn piece_of(slot: Size, explains: Int) -> Piece {
  offer = Offer { placement: Placement { slot, pose: Pose {} }, specks: [], length: 0 }
  Piece { offer, explains }
}

test "each shape's share is within a point of the truth, and they add up to the whole copy's" (
  credits: Credits,
) {
  drawing = drawing_of(List.filled_by(4, i => [at(0, i * 100), at(900, i * 100)].list()))
  expect drawing.ink() == 304

  shares = shares_of(credits.map(((slot, specks)) => piece_of(slot, specks)), drawing)
  expect shares.sum(share => share.percent) == credits.sum(credit => credit.1) * 100 / 304
  expect shares.size == Set.of(credits.map(credit => credit.0)).size

  var last = 304
  for share in shares {
    own = credits.filter(credit => credit.0 == share.slot)
    specks = own.sum(credit => credit.1)
    expect share.count == own.size and 0 < specks <= last
    expect (share.percent * 304 - specks * 100).abs() < 304
    last = specks
  }
}
