// How shapes sink to the deep, and come back from it.
import json
import ./bowl { Bowl }
import ./letters { bowl_of, deep_of, letter, letters, stroke_of, teach }
import ./samples { drawing_of, noon, three_times }

test "a forgotten shape sinks with its drawings, and a tenth pushes the oldest out" {
  learned = letters("A B") + [letter("C", 1), letter("D", 2)].list() + letters("E F G H I")
  var bowl = bowl_of(learned, deep: letters("R S T U V W X Y"))
  _ = teach(edit bowl, "J")
  expect deep_of(bowl) == "C R S T U V W X Y" and bowl.deep[0].lessons == letter("C").lessons
  _ = teach(edit bowl, "K")
  expect deep_of(bowl) == "D C R S T U V W X"
}

test "a sea copies, dreams and learns just as if its deep were empty" {
  var plain = bowl_of(letters("A")), haunted = bowl_of(letters("A"), deep: letters("B C"))
  for stroke in three_times(stroke_of("B")) {
    expect haunted.feed(drawing_of([stroke]), noon) == plain.feed(drawing_of([stroke]), noon)
  }

  expect haunted.wake(noon + 1h, 7) == plain.wake(noon + 1h, 7)
  expect haunted.vocabulary() == plain.vocabulary() and haunted.dreams == plain.dreams
  expect haunted.learned.size == 2 and deep_of(haunted) == "B C"
}

test "a saved bowl keeps its deep, and can't be read with a tenth there, or one that lacks a drawing" {
  bowl = bowl_of([], deep: letters("R S T U V W X Y Z"))
  text = json.encode(bowl)
  expect json.try_decode<Bowl>(text) == bowl

  (shape, lesson) = (json.encode(bowl.deep[0]), json.encode(bowl.deep[0].lessons[0]))
  expect json.try_decode<Bowl>(text.replace(shape, "{shape},{shape}")) is none
  expect json.try_decode<Bowl>(text.replace(lesson + ",", "")) is none
}
