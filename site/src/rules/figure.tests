// Which strokes are open and which are closed, at any size or angle, and whichever way the pen
// went.
import math { tau }
import ./drawing { path_of }
import ./lessons { Lesson, figure_taught_by }
import ./fitting { fit_curve }
import ./fragments { Fragment, Stretch }
import ./samples { arc, at, circle, drawing_of, joined, memory_of, spiral, square, tall_u, zigzag }
import ./vector { heading }

// How someone puts a doodle on the sheet. It's from 300 to 680 across.
data Hand { angle: u8, size: u8, is_mirrored: Bool, is_backward: Bool }

fn Hand.moves(self, path: [Vector]) -> List<Vector> {
  upright = framing(path, Vector {}, 150.0 + F64(@size) * 0.75)
  turn = heading(tau * F64(@angle) / 256.0)
  pose = Pose { turn, shift: at(500, 500), is_mirrored: @is_mirrored }
  moved = path.map(point => pose.place(upright.place(point)))
  if @is_backward { moved.reversed() } else { moved }
}

// A lesson that marks the whole of a stroke.
fn Hand.teaches(self, path: [Vector]) -> Lesson {
  memory = memory_of([@moves(path)])
  whole = Stretch { stroke: 0, first: 0, last: memory.drawing.ink() - 1 }
  Lesson { memory, fragment: Fragment { spine: whole } }
}

type Open = spiral | zigzag | u | six | wave | c | ribbon

// The two numbers vary its proportions.
fn Open.path(self, a: Int, b: Int) -> List<Vector> {
  match self {
    :spiral => spiral(20 + a % 180, 1.75 + F64(b) / 100.0)
    :zigzag => zigzag(1 + a % 6, 60 + b / 2)
    :u => tall_u(60 + a)[..3].list() + [at(360 + a, 200 + b)]
    :six => [at(100, -170 - a)].list() + arc(at(0, 0), 100, 0.0, 1.0 - F64(b) / 5000.0)
    :wave =>
      List.filled_by(201, i => at(i * 3, 0) + at(0, 50 + a) * (F64(i * (60 + b)) / 2500.0).sin())
    :c => arc(at(0, 0), 100, 0.0, 0.5 + F64(a) / 750.0)
    :ribbon => [at(-150 - a, 300), at(80, 0), at(0, -100 - b), at(-80, 0), at(150 + a, 300)]
  }
}

test "three open strokes teach an open shape, which runs their whole length" (
  a: u8,
  b: u8,
  hands: (Hand, Hand, Hand),
) {
  path = each(Open.all).path(a, b)
  lessons = [hands.0, hands.1, hands.2].map(hand => hand.teaches(path))
  shape = figure_taught_by(lessons)
  expect not shape.spine.is_loop

  for lesson in lessons {
    ink = path_of(lesson.memory.drawing.strokes[0])
    drawn = Curve { points: spread_along(ink, curve_points), is_loop: false }
    found = fit_curve(shape.spine, drawn)
    laid = shape.spine.placed(found.pose).points
    for end in [0, curve_points - 1] { expect laid[end].distance_to(found.matches[end]) < 25.0 }
    expect laid.all(point => ink.any(speck => speck.distance_to(point) < 25.0))
  }
}

type Loop = ring | oval | square | triangle | star | eight | heart

fn Loop.path(self) -> List<Vector> {
  ring = circle(at(0, 0), 100)
  match self {
    :ring => ring
    :oval => ring.map(point => Vector { ..point, y: point.y / 3.0 })
    :square => square(0, 0, 100)
    :triangle => [at(0, 0), at(100, 0), at(50, 90), at(0, 0)]
    :star => List.filled_by(6, i => heading(tau * 0.4 * F64(i)))
    :eight => ring.map(point => Vector { x: point.x * point.y / 100.0, y: point.y })
    :heart =>
      arc(at(-50, 0), 50, 0.4, 1.0) + arc(at(50, 0), 50, 0.5, 1.1) + [at(0, 140), at(-90, 29)]
  }
}

test "a loop is closed wherever it begins, if it's a little short or runs a little past" (
  hand: Hand,
  start: u8,
  extra: u8,
) {
  // The pen goes from 0.97 to 1.1 times round.
  lap = spread_along(each(Loop.all).path(), 257)
  path = List.filled_by(250 + Int(extra) / 8, i => lap[(i + start) % 256])
  expect hand.teaches(path).figure().spine.is_loop
}

test "a gap is forgiven up to a third of the loop's width" {
  // The square is 600 wide, and the pen goes along its top last.
  for (gap, is_loop) in [(180, true), (220, false)] {
    path = [at(200, 200), at(200, 800), at(800, 800), at(800, 200), at(200 + gap, 200)]
    expect curve_along(path_of(drawing_of([path]).strokes[0])).is_loop == is_loop
  }

  for (turns, is_loop) in [(0.88, false), (0.91, true), (1.33, true), (1.42, false)] {
    expect curve_along(arc(at(0, 0), 100, 0.0, turns)).is_loop == is_loop
  }
}

test "a star is closed, though its gap has another of its lines through it" {
  lap = spread_along(Loop.star.path(), 257)
  path = List.filled_by(250, i => lap[(i + 137) % 256])
  expect Hand { angle: 0, size: 0, is_mirrored: false, is_backward: false }.teaches(path)
    .figure().spine.is_loop
}

test "any scribble keeps both its ends unless it's closed, whichever way the pen went" (
  first: (u8, u8),
  rest: List<(u8, u8)>,
) {
  corners = ([first].list() + rest).map(((x, y)) => at(Int(x) * 3, Int(y) * 3))
  ink = path_of(drawing_of([corners]).strokes[0])
  curve = curve_along(ink)
  expect curve.is_loop == curve_along(ink.reversed()).is_loop
  if not curve.is_loop {
    expect curve.points[0].distance_to(ink[0]) < 0.01
    expect curve.points[curve_points - 1].distance_to(ink[ink.size - 1]) < 0.01
  }
}

test "a pose changes every distance in a figure by the same factor, so it can't bend it" (
  turn: (i8, i8),
  shift: (i8, i8),
  is_mirrored: Bool,
) {
  pose = Pose { turn: at(turn.0, turn.1) / 16.0, shift: at(shift.0, shift.1), is_mirrored }
  pot = joined(curve_along(square(0, 0, 100)), curve_along(arc(at(100, 50), 40, -0.25, 0.25)))
  (before, after) = (pot.points(), pot.placed(pose).points())
  for i in 0..before.size {
    for j in 0..i {
      scaled = before[i].distance_to(before[j]) * pose.turn.length()
      expect (after[i].distance_to(after[j]) - scaled).abs() < 1e-9
    }
  }
}
