import math { tau }
import ./figure { Pose, spread_along }
import ./samples { arc, at, circle, drawing_of, figure_of, hook, joined, raised_on, square, traced }
import ./shapes { innate_shapes }
import ./stencils { Stencil }
import ./vector { heading, length_of }

fn names(vocabulary: [Shape], drawing: Drawing) -> List<Text> {
  sculpt(vocabulary, drawing).map(piece => vocabulary[piece.offer.placement.slot].name)
}

fn knowing(name: Str, figure: Figure) -> List<Shape> {
  innate_shapes() + [Shape { name, figure: figure.normalized(), love: 50 }]
}

test "a young sea copies a circle, a line and a bend with one shape each, longest first" {
  drawing = drawing_of([
    arc(at(500, 900), 150, 0.6, 0.9),
    circle(at(300, 300), 200),
    [at(600, 100), at(900, 600)],
  ])
  expect names(innate_shapes(), drawing) == ["Bubble", "Reed", "Swell"]
  expect sculpt(innate_shapes(), drawing).sum(piece => piece.explains) == drawing.ink()
}

test "a square takes four reeds, until the sea knows squares" {
  box = drawing_of([square(200, 200, 600)])
  expect names(innate_shapes(), box) == ["Reed", "Reed", "Reed", "Reed"]
  expect names(knowing("Box", figure_of(square(0, 0, 10))), box) == ["Box"]
}

test "a sea that loves pots gives a plain circle a handle" {
  pot = joined(curve_along(circle(at(0, 0), 100)), curve_along(arc(at(100, 0), 60, -0.28, 0.28)))
  expect names(knowing("Pot", pot), drawing_of([circle(at(500, 500), 200)])) == ["Pot"]
}

test "love doesn't beat a shape that explains more" {
  vocabulary = knowing("Box", figure_of(square(0, 0, 10)))
  expect names(vocabulary, drawing_of([circle(at(500, 500), 400)])) == ["Bubble"]
}

test "a shape doesn't explain a line that it only crosses" {
  cross = drawing_of([[at(200, 500), at(800, 500)], [at(500, 260), at(500, 740)]])
  expect sculpt(innate_shapes(), cross).map(piece => piece.explains) == [51, 41]
}

test "a shape explains ink that runs within about 40° of it, in either direction" {
  for (degrees, is_explained) in [(0, true), (38, true), (42, false), (138, false), (142, true)] {
    mark = Mark { point: at(50, 5), direction: heading(F64(degrees).to_radians()) }
    expect runs_along([at(0, 0), at(100, 0)], mark) == is_explained
  }
}

test "of two shapes that explain as much and are loved alike, the closer fit is taken" {
  bend = drawing_of([arc(at(500, 500), 120, 0.0, 0.18)])
  expect sculpt(innate_shapes()[..1], bend)[0].explains == bend.ink()
  expect names(innate_shapes(), bend) == ["Swell"]
}

test "every speck that a copy explains is near its piece" {
  stencil = each(Stencil.all)
  drawing = stencil.trace(3).drawing() else panic("a stencil has strokes")
  specks = drawing.strokes.flat_map(stroke => path_of(stroke))
  pieces = sculpt(innate_shapes(), drawing)
  expect 70 <= percent_of(drawing, pieces.sum(piece => piece.explains)) <= 100
  for piece in pieces {
    paths = figure_at(innate_shapes(), piece.offer.placement).paths()
    outline = paths.flat_map(path => spread_along(path, 800))
    for i in piece.offer.specks {
      expect outline.any(point => point.distance_to(specks[i]) < 22.5)
    }
  }
}

// Whether one of these closely spaced points is well within reach of the speck, and the line
// through them runs within 35° of the pen there.
fn plainly_runs_along(line: [Vector], stroke: [Vector], speck: Int) -> Bool {
  pen = (stroke[min(speck + 1, stroke.size - 1)] - stroke[max(speck - 1, 0)]).direction()
  for i in 1..line.size {
    is_aligned = (line[i] - line[i - 1]).direction().dot(pen).abs() > 0.82
    if line[i].distance_to(stroke[speck]) < 21.0 and is_aligned { return true }
  }

  false
}

test "a piece is credited with all the ink that it runs along, and knows its own length" {
  vocabulary = raised_on([:teapot], 3).vocabulary()
  drawing = traced(each(Stencil.all), 3)
  for piece in sculpt(vocabulary, drawing) {
    paths = figure_at(vocabulary, piece.offer.placement).paths()
    expect 0.0 <= paths.sum(path => length_of(path)) / 12.0 - F64(piece.offer.length) < 1.0

    // Each leg is taken by itself, so that no step cuts a corner.
    legs =
      paths.flat_map(path => List.filled_by(path.size - 1, i => spread_along(path[i..i + 2], 40)))
    var number = 0
    for stroke in drawing.strokes.map(each => path_of(each)) {
      for speck in 0..stroke.size {
        if legs.any(leg => plainly_runs_along(leg, stroke, speck)) {
          expect piece.offer.specks.has(number)
        }

        number += 1
      }
    }
  }
}

test "any shape that the sea knows is copied in one piece, however it's turned, sized or mirrored" (
  angle: u8,
  size: u8,
  is_mirrored: Bool,
  is_backward: Bool,
) {
  pot = joined(curve_along(circle(at(0, 0), 100)), curve_along(arc(at(100, 0), 60, -0.28, 0.28)))
  learned = [figure_of(hook(0, 0, 50)), figure_of(square(0, 0, 10)), pot]
  shape = each(innate_shapes() + learned.map(figure => knowing("Learned", figure)[3]))

  // The sea knows no other learned shape, since one that knows pots would give a ring a handle.
  vocabulary = if shape.name == "Learned" { innate_shapes() + [shape] } else { innate_shapes() }
  turn = heading(tau * F64(angle) / 256.0) * (150.0 + F64(size) * 0.75)
  paths = shape.figure.placed(Pose { turn, shift: at(500, 500), is_mirrored }).paths()
  drawing = drawing_of(if is_backward { paths.map(path => path.reversed()) } else { paths })

  expect names(vocabulary, drawing) == [shape.name]
  expect percent_of(drawing, sculpt(vocabulary, drawing)[0].explains) >= 90
}

test "an uninvited handle stays at the side of a head that isn't quite round" {
  vocabulary = raised_on([:teapot], 3).vocabulary()
  head = sculpt(vocabulary, traced(:visitor, each(0..6)))[0].offer.placement
  expect head.slot == 3 and head.pose.turn.direction().x > 0.85
}
