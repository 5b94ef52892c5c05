import ./figure { spread_along }
import ./samples { arc, at, circle, drawing_of, hook, square }
import ./stencils { Stencil }

fn spans(fragments: [Fragment]) -> List<(Int, Int)> {
  fragments.map(each => (each.spine.first, each.spine.last))
}

test "a stroke is noticed whole, and between its corners, largest first" {
  // The arms are 20 and 15 specks long.
  corner = drawing_of([[at(100, 100), at(340, 100), at(340, 280)]])
  expect spans(notable_fragments(corner)) == [(0, 35), (0, 20), (20, 35)]
}

test "a smooth stroke has no corners" {
  expect notable_fragments(drawing_of([circle(at(500, 500), 200)])).size == 1
}

test "a dot is too small to learn from, but a shape can be laid on it" {
  dot = drawing_of([[at(500, 500)]])
  expect notable_fragments(dot).is_empty()
  expect fitting_stretches(dot) == [Stretch { stroke: 0, first: 0, last: 8 }]
}

test "strokes make a pair only if they touch, and the longer is the spine" {
  handle = arc(at(700, 500), 120, -0.29, 0.29)
  pairs = touching_pairs(drawing_of([handle, circle(at(500, 500), 200)]))
  expect pairs.map(pair => (pair.spine.stroke, pair.limb?.stroke else -1)) == [(1, 0)]
  expect touching_pairs(drawing_of([handle, circle(at(250, 500), 200)])).is_empty()
}

test "two strokes are a pair wherever they meet, in either order" (
  places: (u8, u8),
  is_reordered: Bool,
) {
  doodles = [
    [at(0, 0), at(400, 0)].list(),
    circle(at(0, 0), 100),
    square(0, 0, 200),
    hook(0, 0, 70),
  ]

  // Each is moved so that the chosen place along it is at the middle of the sheet.
  strokes = [(each(doodles), places.0), (each(doodles), places.1)].map(((path, place)) => {
    meeting = spread_along(path, 256)[place]
    path.map(point => point - meeting + at(500, 500))
  })

  drawing = drawing_of(if is_reordered { strokes.reversed() } else { strokes })
  expect notable_fragments(drawing).count(each => each.limb is not none) == 1
}

test "every piece lies within its drawing" (stencil: Stencil, seed: u8) {
  drawing = stencil.trace(seed).drawing() else panic("a stencil has strokes")
  expect notable_fragments(drawing).all(each => each.is_in(drawing))
  expect fitting_stretches(drawing).all(each => each.is_in(drawing))
}

test "a tangle of strokes gives only so many pieces" {
  tangle = drawing_of(List.filled_by(30, i => {
    [at(400 + i, 400), at(560, 400 + i), at(480, 520 + i)].list()
  }))

  expect touching_pairs(tangle).size == 10 and notable_fragments(tangle).size == 32
}
