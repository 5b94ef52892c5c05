import ../rules/bowl { Bowl }
import ../rules/choosing { Placement }
import ../rules/drawing { Drawing, Speck }
import ../rules/dreams { dream_up }
import ../rules/samples { figure_of, noon, at }
import ../rules/sculpting { figure_at, sculpt }
import ../rules/shapes { Shape, innate_shapes }

// A canvas throws on a number that isn't finite, which would stop the picture for good.
fn stands_in_the_picture(vocabulary: [Shape], placements: [Placement]) -> Bool {
  parts = placements.map(each => Part { slot: each.slot, figure: figure_at(vocabulary, each) })
  whip_up(parts).all(strand => {
    strand.path.all(
      point => 0.0 <= point.x <= layout.width and 0.0 <= point.y <= layout.floor + 1.0
    ) and strand.bubbles.all(bubble => bubble.home.length().is_finite())
  })
}

test "any drawings can be fed, and their copies stand in the picture" (drawings: [Drawing; 4]) {
  var bowl = Bowl("A", noon)
  for drawing in drawings {
    _ = bowl.feed(drawing, noon)
    pieces = sculpt(bowl.vocabulary(), drawing)
    expect pieces.sum(piece => piece.explains) <= drawing.ink()
    expect stands_in_the_picture(bowl.vocabulary(), pieces.map(piece => piece.offer.placement))
  }
}

test "a shape with no size, as a forged bottle could hold, can still be dreamed of" {
  point = Shape { name: "Point", figure: figure_of([at(0, 0), at(0, 0)]), love: 1000 }
  vocabulary = innate_shapes() + [point]
  dream = dream_up(vocabulary, u32(each(0..8)), noon)
  expect stands_in_the_picture(vocabulary, dream.placements(vocabulary))
}
