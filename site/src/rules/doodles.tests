// What a new bowl learns from one stroke that's drawn three times.
import math { tau }
import ./bowl { Bowl }
import ./figure { Curve }
import ./samples { arc, at, fed_on, spiral, square, tall_u, three_times, zigzag }
import ./sculpting { figure_at, percent_of, sculpt }
import ./vector { Vector }

// The one shape that the stroke teaches, as it lies in the third copy. It has to explain at least
// 90% of that drawing.
fn taught_by(stroke: [Vector]) -> Curve {
  bowl = fed_on(three_times(stroke))
  third = bowl.memories[0].drawing
  piece = sculpt(bowl.vocabulary(), third)[0]
  expect bowl.learned.size == 1 and piece.offer.placement.slot == 3
  expect percent_of(third, piece.explains) >= 90
  figure_at(bowl.vocabulary(), piece.offer.placement).spine
}

// The names of the shapes in the latest copy.
fn copied_with(bowl: Bowl) -> List<Text> {
  vocabulary = bowl.vocabulary()
  sculpt(vocabulary, bowl.memories[0].drawing)
    .map(piece => vocabulary[piece.offer.placement.slot].name)
}

fn runs_between(path: [Vector], one_end: Vector, other_end: Vector) -> Bool {
  [one_end, other_end].all(end => {
    min(end.distance_to(path[0]), end.distance_to(path[path.size - 1])) < 15.0
  })
}

fn crosses_itself(path: [Vector]) -> Bool {
  for i in 1..path.size {
    for j in 1..i - 1 {
      (a, b, c, d) = (path[i - 1], path[i], path[j - 1], path[j])
      if parts(a, b, c, d) and parts(c, d, a, b) { return true }
    }
  }

  false
}

// Whether the line through the first two points runs between the other two.
fn parts(from: Vector, to: Vector, a: Vector, b: Vector) -> Bool {
  (to - from).cross(a - from) * (to - from).cross(b - from) < 0.0
}

fn turns_about(center: Vector, path: [Vector]) -> F64 {
  var angle = 0.0
  for i in 1..path.size {
    (from, to) = (path[i - 1] - center, path[i] - center)
    angle += from.cross(to).atan2(from.dot(to))
  }

  angle.abs() / tau
}

test "a spiral is learned open and whole, whichever way the pen went" {
  curve = taught_by(each(spiral(20, 3.0), spiral(20, 3.0).reversed()))
  expect not curve.is_loop and not crosses_itself(curve.path())
  expect runs_between(curve.path(), at(570, 500), at(850, 500))
  expect 2.9 < turns_about(at(550, 500), curve.path()) < 3.1
}

test "a zigzag is learned with all its teeth, and no line across them" {
  curve = taught_by(zigzag(4, 100))
  expect not curve.is_loop and not crosses_itself(curve.path())
  expect runs_between(curve.path(), at(300, 750), at(700, 750))
  for x in [350, 450, 550, 650] {
    expect curve.points.any(point => (point.x - F64(x)).abs() < 15.0 and point.y < 325.0)
  }
}

test "a tall U is learned without a lid" {
  curve = taught_by(tall_u(160))
  expect not curve.is_loop and runs_between(curve.path(), at(400, 200), at(560, 200))

  bowl = fed_on(three_times(tall_u(160)))
  expect copied_with(bowl) == [bowl.learned[0].name]
}

test "a triangle that stops short, or a square that runs past its start, is learned closed" {
  expect taught_by([at(200, 800), at(450, 300), at(700, 800), at(240, 800)]).is_loop
  expect taught_by(square(200, 200, 500) + [at(280, 200)]).is_loop
}

test "a careless circle is a Bubble, and teaches nothing" {
  circles = three_times(arc(at(450, 500), 250, 0.0, each(0.97, 1.1)))
  bowl = fed_on(circles[..each(1..=3)])
  expect copied_with(bowl) == ["Bubble"] and bowl.learned.is_empty()
}
