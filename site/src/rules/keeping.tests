// Which shapes a bowl keeps, and which is next to go.
import json
import ./bowl { Bowl, Refusal }
import ./letters { bowl_of, keep, kept_in, letter, letters, names_of, slot_of, stroke_of, teach }
import ./samples { drawing_of, noon }

test "a bowl keeps four, and a fifth only once one of those isn't kept" {
  var bowl = bowl_of(letters("A B C D E"))
  keep(edit bowl, "A B C D D")
  expect bowl.set_kept(slot_of(bowl, "E"), true) fails Refusal.keeps_enough
  bowl.set_kept(slot_of(bowl, "A"), false)
  keep(edit bowl, "E")
  expect kept_in(bowl) == "B C D E"
}

test "kept shapes stay, however many new ones are learned" {
  set_time_limit(120s)
  var bowl = bowl_of(letters("A B C D E F G H I"))
  keep(edit bowl, "B C D E")
  for name in "J K M N O P Q R S T".words() { expect teach(edit bowl, name).forgotten is not none }
  expect names_of(bowl.learned[1..5]) == "B C D E"
}

test "the next to go is the least loved that isn't kept, or the first of equals, in a full bowl" {
  shapes = [letter("A", 2), letter("B", 5), letter("C", 5)].list() + letters("D E F G H I")
  expect bowl_of(shapes[..8]).next_to_go() is none

  var bowl = bowl_of(shapes)
  for name in "A B C D".words() {
    expect bowl.next_to_go() == slot_of(bowl, name)
    keep(edit bowl, name)
  }

  expect bowl.next_to_go() == slot_of(bowl, "E")
}

test "a kept shape is loved, copied and dreamed of just as if it weren't kept" {
  var plain = bowl_of(letters("A B C")), marked = bowl_of(letters("A B C"))
  keep(edit marked, "B")
  drawing = drawing_of([stroke_of(each("A", "B"))])
  expect plain.feed(drawing, noon) == marked.feed(drawing, noon)
  expect plain.wake(noon + 1h, 7) == marked.wake(noon + 1h, 7)
  expect marked.vocabulary() == plain.vocabulary() and marked.dreams == plain.dreams
}

test "a saved bowl keeps its marks, and can't be read with a fifth" {
  var bowl = bowl_of(letters("A B C D E"))
  keep(edit bowl, "A B C D")
  text = json.encode(bowl)
  expect json.try_decode<Bowl>(text) == bowl
  expect json.try_decode<Bowl>(text.replace(`"is_kept":false`, `"is_kept":true`)) is none
}
