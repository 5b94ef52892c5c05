import ../rules/bowl { Bowl }
import ../rules/drawing { Drawing, Speck }
import ../rules/dreams { dream_up }
import ../rules/samples { at, figure_of, noon, raised_on, traced }
import ../rules/sculpting { sculpt }
import ../rules/shapes { innate_shapes }
import ../rules/stencils { Stencil }

// A canvas throws on a number that isn't finite, which would stop the picture for good.
fn stands_in_the_picture(vocabulary: [Shape], placements: [Placement]) -> Bool {
  whip_up(parts_of(vocabulary, placements)).all(strand => {
    strand.path.all(
      point => 0.0 <= point.x <= layout.width and 0.0 <= point.y <= layout.floor + 1.0
    ) and strand.bubbles.all(bubble => bubble.home.length().is_finite())
  })
}

test "any drawings can be fed, and their copies stand in the picture" (drawings: [Drawing; 4]) {
  var bowl = Bowl("A", noon)
  for drawing in drawings {
    _ = bowl.feed(drawing, noon)
    pieces = sculpt(bowl.vocabulary(), drawing)
    expect pieces.sum(piece => piece.explains) <= drawing.ink()
    expect stands_in_the_picture(bowl.vocabulary(), pieces.map(piece => piece.offer.placement))
  }
}

test "a shape with no size, as a forged bottle could hold, can still be dreamed of" {
  point = Shape { name: "Point", figure: figure_of([at(0, 0), at(0, 0)]), love: 1000 }
  vocabulary = innate_shapes() + [point]
  dream = dream_up(vocabulary, u32(each(0..8)), noon)
  expect stands_in_the_picture(vocabulary, dream.placements(vocabulary))
}

test "the bubbles settle all along their strand, and nowhere else" {
  vocabulary = raised_on([:teapot], 3).vocabulary()
  pieces = sculpt(vocabulary, traced(each(Stencil.all), 7))
  strands = whip_up(parts_of(vocabulary, pieces.map(piece => piece.offer.placement)))
  expect strands.size >= pieces.size >= 2
  for strand in strands {
    line = spread_along(strand.path, 400)
    settled = strand.bubbles.map(bubble => bubble.position(60.0) else panic("it never left"))
    expect settled.all(bubble => line.any(point => point.distance_to(bubble) < 17.0))
    expect line.all(point => settled.any(bubble => point.distance_to(bubble) < 12.0))
  }
}
