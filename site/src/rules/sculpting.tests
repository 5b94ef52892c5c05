import ./figure { curve_along, joined }
import ./samples { arc, at, circle, drawing_of, figure_of, raised_on, square, traced }
import ./shapes { innate_shapes }
import ./stencils { Stencil }

fn names(vocabulary: [Shape], drawing: Drawing) -> List<Text> {
  sculpt(vocabulary, drawing).map(piece => vocabulary[piece.offer.placement.slot].name)
}

fn knowing(name: Str, figure: Figure) -> List<Shape> {
  innate_shapes() + [Shape { name, figure: figure.normalized(), love: 50 }]
}

test "a young sea copies a circle, a line and a bend with one shape each, longest first" {
  drawing = drawing_of([
    arc(at(500, 900), 150, 0.6, 0.9),
    circle(at(300, 300), 200),
    [at(600, 100), at(900, 600)],
  ])
  expect names(innate_shapes(), drawing) == ["Bubble", "Reed", "Swell"]
  expect sculpt(innate_shapes(), drawing).sum(piece => piece.explains) == drawing.ink()
}

test "a square takes four reeds, until the sea knows squares" {
  box = drawing_of([square(200, 200, 600)])
  expect names(innate_shapes(), box) == ["Reed", "Reed", "Reed", "Reed"]
  expect names(knowing("Box", figure_of(square(0, 0, 10))), box) == ["Box"]
}

test "a sea that loves pots gives a plain circle a handle" {
  pot = joined(curve_along(circle(at(0, 0), 100)), curve_along(arc(at(100, 0), 60, -0.28, 0.28)))
  expect names(knowing("Pot", pot), drawing_of([circle(at(500, 500), 200)])) == ["Pot"]
}

test "love doesn't beat a shape that explains more" {
  vocabulary = knowing("Box", figure_of(square(0, 0, 10)))
  expect names(vocabulary, drawing_of([circle(at(500, 500), 400)])) == ["Bubble"]
}

test "a shape doesn't explain a line that it only crosses" {
  cross = drawing_of([[at(200, 500), at(800, 500)], [at(500, 260), at(500, 740)]])
  expect sculpt(innate_shapes(), cross).map(piece => piece.explains) == [51, 41]
}

test "every speck that a copy explains is near its piece" {
  stencil = each(Stencil.all)
  drawing = stencil.trace(3).drawing() else panic("a stencil has strokes")
  specks = drawing.strokes.flat_map(stroke => path_of(stroke))
  pieces = sculpt(innate_shapes(), drawing)
  expect 70 <= percent_of(drawing, pieces.sum(piece => piece.explains)) <= 100
  for piece in pieces {
    paths = figure_at(innate_shapes(), piece.offer.placement).paths()
    outline = paths.flat_map(path => figure.spread_along(path, 800))
    for i in piece.offer.specks {
      expect outline.any(point => point.distance_to(specks[i]) < 22.5)
    }
  }
}

test "an uninvited handle stays at the side of a head that isn't quite round" {
  vocabulary = raised_on([:teapot], 3).vocabulary()
  head = sculpt(vocabulary, traced(:visitor, each(0..6)))[0].offer.placement
  expect head.slot == 3 and head.pose.turn.direction().x > 0.85
}
