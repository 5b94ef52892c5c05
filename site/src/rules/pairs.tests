// What a new bowl learns from two strokes that touch.
import ./bowl { Bowl }
import ./samples { arc, at, circle, drawing_of, noon }
import ./sculpting { percent_of, sculpt }
import ./vector { Vector }

type Strokes = List<List<Vector>>

// Whether the third of these drawings teaches a shape that copies all of it in one piece.
fn is_learned_whole(drawings: [Strokes]) -> Bool {
  var bowl = Bowl("Pairs", noon)
  for strokes in drawings { _ = bowl.feed(drawing_of(strokes), noon) }
  third = bowl.memories[0].drawing
  piece = sculpt(bowl.vocabulary(), third)[0]
  bowl.vocabulary()[piece.offer.placement.slot].figure.limb is not none
    and percent_of(third, piece.explains) >= 90
}

// The strokes as they are, then 50 to the right, and then 100.
fn three_times(strokes: Strokes) -> List<Strokes> {
  List.filled_by(3, i => strokes.map(stroke => stroke.map(point => point + at(50 * i, 0))))
}

test "a pot is learned with its handle, if that's a ring or runs on into the pot" {
  handle = each(circle(at(650, 500), 100), arc(at(550, 500), 130, -0.37, 0.37))
  expect is_learned_whole(three_times([circle(at(300, 500), 250), handle]))
}

test "a T is learned, whether its bar or its stem is the longer" {
  stem = [at(450, 200), at(450, each(500, 900))].list()
  expect is_learned_whole(three_times([[at(200, 200), at(700, 200)], stem]))
}

test "a snowman is learned, whether his head is begun at the neck or the crown" {
  start = each(0.25, 0.75)
  head = arc(at(450, 300), 130, start, start + 1.0)
  expect is_learned_whole(three_times([circle(at(450, 650), 220), head]))
}

test "a T whose strokes are about as long is one piece, whichever came out longer" {
  tees = [590, 630, 570].map(stem => {
    [[at(200, 200), at(800, 200)].list(), [at(500, 200), at(500, 200 + stem)]].list()
  })

  expect is_learned_whole(tees)
}

test "a ring with a line across it is one piece, though the line misses its very middle" {
  signs = [at(5, 0), at(0, 5), at(-4, 4)].map(slip => {
    [circle(at(500, 500), 300), [at(200, 500) + slip, at(800, 500) + slip]].list()
  })

  expect is_learned_whole(signs)
}
