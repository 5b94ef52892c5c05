// How shapes sink to the deep, and come back from it.
import json
import ./bowl { Bowl, Growth, Refusal, WouldLose }
import ./figure { Figure }
import ./lessons { Learned, Sunken }
import ./letters {
  bowl_of, bring_back, deep_of, dream_of, keep, let_go, letter, letters, names_of, slot_of,
  stroke_of, teach,
}
import ./samples { drawing_of, noon, raised_on, three_times, traced }
import ./sculpting { figure_at }

test "a forgotten shape sinks with its drawings, and a tenth pushes the oldest out" {
  learned = letters("A B") + [letter("C", 1), letter("D", 2)].list() + letters("E F G H I")
  var bowl = bowl_of(learned, deep: letters("R S T U V W X Y"))
  _ = teach(edit bowl, "J")
  expect deep_of(bowl) == "C R S T U V W X Y" and bowl.deep[0].lessons == letter("C").lessons
  _ = teach(edit bowl, "K")
  expect deep_of(bowl) == "D C R S T U V W X"
}

test "a sea copies, dreams and learns just as if its deep were empty" {
  var plain = bowl_of(letters("A")), haunted = bowl_of(letters("A"), deep: letters("B C"))
  for stroke in three_times(stroke_of("B")) {
    expect haunted.feed(drawing_of([stroke]), noon) == plain.feed(drawing_of([stroke]), noon)
  }

  expect haunted.wake(noon + 1h, 7) == plain.wake(noon + 1h, 7)
  expect haunted.vocabulary() == plain.vocabulary() and haunted.dreams == plain.dreams
  expect haunted.learned.size == 2 and deep_of(haunted) == "B C"
}

test "a saved bowl keeps its deep, and can't be read with a tenth there, or one that lacks a drawing" {
  bowl = bowl_of([], deep: letters("R S T U V W X Y Z"))
  text = json.encode(bowl)
  expect json.try_decode<Bowl>(text) == bowl

  (shape, lesson) = (json.encode(bowl.deep[0]), json.encode(bowl.deep[0].lessons[0]))
  expect json.try_decode<Bowl>(text.replace(shape, "{shape},{shape}")) is none
  expect json.try_decode<Bowl>(text.replace(lesson + ",", "")) is none
}

// Each piece of a dream, in its place and with its color.
fn picture_of(bowl: Bowl, dream: Int) -> List<(Figure, Int)> {
  vocabulary = bowl.vocabulary()
  bowl.dreams[dream].placements(vocabulary)
    .map(each => (figure_at(vocabulary, each), bowl.colors[each.slot]))
}

test "letting a shape go fades its dreams, and another dream looks just as it did" {
  var bowl = bowl_of(letters("A B C"), dreams: [dream_of(3, 0, 0), dream_of(4, 5, 1)])
  before = picture_of(bowl, 1)
  let_go(edit bowl, "A")
  expect names_of(bowl.learned) == "B C" and deep_of(bowl) == "A"
  expect bowl.dreams.size == 1 and picture_of(bowl, 0) == before

  // The next shape has the place and the color that were freed.
  expect bowl.colors[teach(edit bowl, "D").slot] == 3 and picture_of(bowl, 0) == before
}

test "a shape can't be let go while it's kept" {
  var bowl = bowl_of(letters("A B"))
  keep(edit bowl, "A")
  expect let_go(edit bowl, "A") fails Refusal.is_kept
  expect names_of(bowl.learned) == "A B" and deep_of(bowl) == ""
}

test "letting go pushes a shape out of the deep only if that very one is named" {
  var bowl = bowl_of(letters("A B"), deep: letters("R S T U V W X Y"))
  let_go(edit bowl, "A")
  for wrong in [none, some(letter("X").sunken())] {
    expect bowl.let_go(3, wrong) fails WouldLose { oldest: Sunken { name: "Y", .. } }
  }

  bowl.let_go(3, letter("Y").sunken())
  expect bowl.learned == [] and deep_of(bowl) == "B A R S T U V W X"
}

test "a saved bowl keeps its colors, and can't be read if one is missing, doubled or unknown" {
  var bowl = bowl_of(letters("A B C"))
  let_go(edit bowl, "A")
  text = json.encode(bowl)
  expect json.try_decode<Bowl>(text)?.colors == some([0, 1, 2, 4, 5, 3, 6, 7, 8, 9, 10, 11])
  for damage in ["10]", "10,10]", "10,12]", "10,-1]"] {
    expect json.try_decode<Bowl>(text.replace("10,11]", damage)) is none
  }
}

test "a shape comes back with its drawings and a new shape's love, but not its name or its dreams" {
  var bowl = bowl_of(letters("A B C"), dreams: [dream_of(3, 0, 0), dream_of(4, 5, 1)])
  before = picture_of(bowl, 1)
  let_go(edit bowl, "A")
  bowl.rename_shape(slot_of(bowl, "B"), "A")
  expect bring_back(edit bowl, "A") == Growth { slot: 5, forgotten: none }
  expect bowl.learned[2] == Learned { ..letter("A", 30), name: "A 2" } and bowl.deep == []
  expect bowl.dreams.size == 1 and picture_of(bowl, 0) == before
}

test "in a full bowl, a shape swaps with the next to go, whose name is then free" {
  learned = letters("A B") + [letter("C", 1)].list() + letters("D E F G H I")
  dreams = [dream_of(5, 0, 0), dream_of(4, 6, 1)]
  var bowl = bowl_of(learned, deep: letters("R S T U V W X Y Z"), dreams: dreams)
  name = each("C", "Z")
  bowl.rename_shape(5, name)
  expect bring_back(edit bowl, "Z") == Growth { slot: 5, forgotten: name }
  expect names_of(bowl.learned) == "A B Z D E F G H I" and bowl.dreams == dreams[1..]
  expect deep_of(bowl) == "{name} R S T U V W X Y"
}

test "a pot that was let go is learned afresh, and can come back only once that one has gone" {
  var bowl = raised_on([:teapot], 6)
  _ = bowl.feed(traced(:visitor, 6), noon)
  pot = bowl.learned[0]
  let_go(edit bowl, pot.name)
  teapot = traced(:teapot, each(100..112))
  growth = bowl.feed(teapot, noon) else panic("it remembers other teapots")
  fresh = bowl.learned[growth.slot - 3]
  expect fresh.shape().figure.limb is not none and fresh.lessons[0].memory.drawing == teapot
  expect bowl.deep == [pot.sunken()]

  expect bowl.bring_back(0) fails Refusal.knows_one_like_it(_)
  let_go(edit bowl, fresh.name)
  slot = bowl.bring_back(1).slot
  expect bowl.learned[slot - 3].lessons == pot.lessons
}

test "a shape is refused even if the one that looks like it is next to go" {
  twin = Learned { ..letter("Z", 1), name: "Twin" }
  var bowl = bowl_of(letters("A B C D E F G H") + [twin], deep: letters("Z"))
  expect bowl.bring_back(0) fails Refusal.knows_one_like_it("Twin")
}
