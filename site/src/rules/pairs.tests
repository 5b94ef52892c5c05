// What a new bowl learns from two strokes that touch.
import math { tau }
import ./bowl { Bowl }
import ./figure { Figure, Pose, spread_along }
import ./fitting { resembles }
import ./fragments { touching_pairs }
import ./samples { arc, at, circle, drawing_of, noon, square }
import ./sculpting { percent_of, sculpt }
import ./vector { Vector, heading }

type Strokes = List<List<Vector>>

// Whether the third of these drawings teaches a shape that copies all of it in one piece.
fn is_learned_whole(drawings: [Strokes]) -> Bool {
  var bowl = Bowl("Pairs", noon)
  for strokes in drawings { _ = bowl.feed(drawing_of(strokes), noon) }
  third = bowl.memories[0].drawing
  piece = sculpt(bowl.vocabulary(), third)[0]
  bowl.vocabulary()[piece.offer.placement.slot].figure.limb is not none
    and percent_of(third, piece.explains) >= 90
}

// The strokes as they are, then 50 to the right, and then 100.
fn three_times(strokes: Strokes) -> List<Strokes> {
  List.filled_by(3, i => strokes.map(stroke => stroke.map(point => point + at(50 * i, 0))))
}

test "a pot is learned with its handle, if that's a ring or runs on into the pot" {
  handle = each(circle(at(650, 500), 100), arc(at(550, 500), 130, -0.37, 0.37))
  expect is_learned_whole(three_times([circle(at(300, 500), 250), handle]))
}

test "a T is learned, whether its bar or its stem is the longer" {
  stem = [at(450, 200), at(450, each(500, 900))].list()
  expect is_learned_whole(three_times([[at(200, 200), at(700, 200)], stem]))
}

test "a snowman is learned, whether his head is begun at the neck or the crown" {
  start = each(0.25, 0.75)
  head = arc(at(450, 300), 130, start, start + 1.0)
  expect is_learned_whole(three_times([circle(at(450, 650), 220), head]))
}

test "a T whose strokes are about as long is one piece, whichever came out longer" {
  tees = [590, 630, 570].map(stem => {
    [[at(200, 200), at(800, 200)].list(), [at(500, 200), at(500, 200 + stem)]].list()
  })

  expect is_learned_whole(tees)
}

test "a ring with a line across it is one piece, though the line misses its very middle" {
  signs = [at(5, 0), at(0, 5), at(-4, 4)].map(slip => {
    [circle(at(500, 500), 300), [at(200, 500) + slip, at(800, 500) + slip]].list()
  })

  expect is_learned_whole(signs)
}

type Doodle = pot | snowman | cross | tee | letter_p | lollipop | sign | boxed_ring

// Two strokes about the origin. In a tee, a P and a lollipop, they're about as long as each other.
// A stem runs a little past where it meets, so that it still touches however the pen slips.
fn Doodle.strokes(self) -> Strokes {
  match self {
    :pot => [circle(at(-50, 0), 200), arc(at(150, 0), 110, -0.29, 0.29)]
    :snowman => [circle(at(0, 120), 200), circle(at(0, -200), 120)]
    :cross => [[at(0, -300), at(0, 300)], [at(-180, -100), at(180, -100)]]
    :tee => [[at(-250, -250), at(250, -250)], [at(0, -265), at(0, 235)]]
    :letter_p => [[at(0, -300), at(0, 300)], arc(at(0, -110), 190, -0.25, 0.25)]
    :lollipop => [circle(at(0, -260), 80), [at(0, -195), at(0, 305)]]
    :sign => [circle(at(0, 0), 250), [at(-250, 0), at(250, 0)]]
    :boxed_ring => [square(-250, -250, 500), circle(at(0, 0), 250)]
  }
}

// How one stroke is drawn. The pen may slip by up to 4 each way, and makes it up to 3% larger or
// smaller.
data Pen { start: u8, is_backward: Bool, slip: (i8, i8), growth: i8 }

fn Pen.draws(self, stroke: [Vector]) -> List<Vector> {
  points = spread_along(stroke, 257)
  is_loop = points[0].distance_to(points[256]) < 1.0
  path = if is_loop { List.filled_by(257, i => points[(i + @start) % 256]) } else { points }
  drawn = path.map(point => point * (1.0 + F64(@growth) / 4000.0) + at(@slip.0, @slip.1) / 32.0)
  if @is_backward { drawn.reversed() } else { drawn }
}

data Hand { pens: (Pen, Pen), is_reordered: Bool, angle: u8, is_mirrored: Bool }

fn Hand.draws(self, doodle: Doodle) -> Strokes {
  turn = heading(tau * F64(@angle) / 256.0)
  pose = Pose { turn, shift: at(450, 500), is_mirrored: @is_mirrored }
  strokes = [@pens.0.draws(doodle.strokes()[0]), @pens.1.draws(doodle.strokes()[1])].map(
    stroke => stroke.map(point => pose.place(point))
  )
  if @is_reordered { strokes.reversed() } else { strokes }
}

fn Hand.figure(self, doodle: Doodle) -> Figure {
  drawing = drawing_of(@draws(doodle))
  touching_pairs(drawing)[0].figure(drawing)
}

test "two strokes make the same piece, however each of them is drawn" (one: Hand, other: Hand) {
  doodle = each(Doodle.all)
  expect resembles(one.figure(doodle), other.figure(doodle))
}

test "different pairs are never the same piece, however they're drawn" (one: Hand, other: Hand) {
  doodle = each(Doodle.all)
  for rest in Doodle.all.filter(each => each != doodle) {
    expect not resembles(one.figure(doodle), other.figure(rest))
  }
}

test "three hands teach a pair that copies it in one piece" (hands: (Hand, Hand, Hand)) {
  doodle = each(Doodle.all)

  // Each is drawn further to the right, so the drawings differ even if the hands don't.
  drawings = List.filled_by(3, i => three_times([hands.0, hands.1, hands.2][i].draws(doodle))[i])
  expect is_learned_whole(drawings)
}
