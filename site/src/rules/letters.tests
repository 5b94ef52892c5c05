// Shapes that go by letters and all look different, and bowls that are set up with them.
import json
import ./bowl { Bowl, Growth }
import ./dreams { Dream }
import ./fitting { resembles }
import ./fragments { Fragment, Stretch }
import ./lessons { Learned, Lesson, Memory, names_in }
import ./samples { at, drawing_of, memory_of, noon, three_times }
import ./shapes { innate_shapes }
import ./vector { Vector }

pub const alphabet = "ABCDEFGHIJKLMNOPQRSTUVWXYZ"

// Each letter's stroke runs through these keys of a telephone's keypad.
const routes: List<Text> = [
  "1379", "17593", "1793", "1371", "13971", "179", "183", "13972", "134679", "71935", "26849",
  "13964", "47293", "1973", "31795", "74269", "14369", "7136", "1539", "28461", "174639", "8213",
  "12895", "4183", "39184", "15273",
]

pub fn stroke_of(letter: Str) -> List<Vector> {
  route = routes[alphabet.find(letter[0]) else panic("not a letter")]
  route.bytes.map(key => at(200 + Int(key - '1') % 3 * 200, 200 + Int(key - '1') / 3 * 200))
}

// The shape that three drawings of the letter's stroke would teach. Its love is out of 100.
pub fn letter(name: Str, love: Int = 50) -> Learned { shape_along(stroke_of(name), name, love) }

pub fn shape_along(path: [Vector], name: Str, love: Int = 50) -> Learned {
  lessons = three_times(path).reversed().map(stroke => {
    memory = memory_of([stroke])
    spine = Stretch { stroke: 0, first: 0, last: memory.drawing.ink() - 1 }
    Lesson { memory, fragment: Fragment { spine } }
  })

  Learned { name, lessons, love: love * 10 }
}

// Their names have spaces between them.
pub fn letters(names: Str) -> List<Learned> { names.words().list().map(name => letter(name)) }

pub fn bowl_of(
  learned: [Learned],
  deep: [Learned] = [],
  memories: [Memory] = [],
  dreams: [Dream] = [],
  visited_at: Moment = noon,
) -> Bowl {
  json.decode<Bowl>(
    json.fill(
      `{"name":"Letters","filled_at":?,"visited_at":?,"learned":?,"deep":?,"memories":?,"dreams":?}`,
      noon,
      visited_at,
      learned,
      deep.map(shape => shape.sunken()),
      memories,
      dreams,
    )
  )
}

pub fn deep_of(bowl: Bowl) -> Text { bowl.deep.map(shape => shape.name).join(" ") }
pub fn names_of(shapes: [Learned]) -> Text { shapes.map(shape => shape.name).join(" ") }

pub fn kept_in(bowl: Bowl) -> Text { names_of(bowl.learned.filter(shape => shape.is_kept)) }

// One has A1 to A9, with loves from 90 down to 10, and keeps its last three. The other has B1 to
// B9, with loves from 95 down to 15, and keeps its last two. Each has a shape in its deep.
pub fn two_full_parents() -> (Bowl, Bowl) {
  var first = bowl_of(numbered_letters("A", 0, 90), deep: letters("Y"))
  var second = bowl_of(numbered_letters("B", 9, 95), deep: letters("Z"))
  keep(edit first, "A7 A8 A9")
  keep(edit second, "B8 B9")
  second.rename("More letters")
  (first, second)
}

fn numbered_letters(prefix: Str, start: Int, top_love: Int) -> List<Learned> {
  List.filled_by(9, i => {
    Learned {
      ..letter(alphabet[start + i..start + i + 1], top_love - 10 * i),
      name: "{prefix}{i + 1}",
    }
  })
}

pub fn slot_of(bowl: Bowl, name: Str) -> Int {
  names_in(bowl.learned).find_where(each => each == name) else panic("no shape has that name")
}

pub fn keep(edit bowl: Bowl, names: Str) {
  for name in names.words() { bowl.set_kept(slot_of(bowl, name), true) }
}

pub fn let_go(edit bowl: Bowl, name: Str) { bowl.let_go(slot_of(bowl, name), none) }

pub fn bring_back(edit bowl: Bowl, name: Str) -> Growth {
  bowl.bring_back(bowl.deep.find_where(shape => shape.name == name) else panic("it hasn't sunk"))
}

// A tree whose trunk, boughs and leaves are the shapes in these places.
pub fn dream_of(body: Size, limb: Size, trim: Size) -> Dream {
  Dream {
    form: :tree,
    body,
    limb,
    trim,
    seed: u32(body * 144 + limb * 12 + trim),
    dreamed_at: noon,
  }
}

// What a bowl remembers after two drawings of the letter, so that a third teaches it.
pub fn seen_twice(name: Str) -> List<Memory> {
  var bowl = bowl_of([])
  for stroke in three_times(stroke_of(name))[1..] { _ = bowl.feed(drawing_of([stroke]), noon) }
  bowl.memories
}

// Feeds the letter's three drawings, and gives the new shape that letter for a name.
pub fn teach(edit bowl: Bowl, name: Str) -> Growth {
  for stroke in three_times(stroke_of(name)) {
    if bowl.feed(drawing_of([stroke]), noon) is some(growth) {
      bowl.rename_shape(growth.slot, name)
      return growth
    }
  }

  panic("three drawings teach a shape")
}

test "no two letters look alike, and none looks like a shape that a sea is born with" {
  shapes = innate_shapes() + List.filled_by(26, i => letter(alphabet[i..i + 1]).shape())
  var alike = List<Text>()
  for one in shapes {
    for other in shapes {
      if one.name != other.name and resembles(one.figure, other.figure) {
        alike.push("{one.name} {other.name}")
      }
    }
  }

  expect alike == []
}
