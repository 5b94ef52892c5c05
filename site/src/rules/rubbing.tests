// Rubbing a drawing out of a bowl.
import json
import ./bowl { Bowl, Indelible, pour }
import ./drawing { Drawing }
import ./letters { bowl_of, dream_of, keep, let_go, letter, letters }
import ./samples { at, drawing_of, noon, traced }

// A straight line, which teaches nothing.
fn line(number: Int) -> Drawing { drawing_of([[at(100, number * 20), at(200, number * 20)]]) }

fn drawings_in(bowl: Bowl) -> List<Drawing> { bowl.memories.map(memory => memory.drawing) }

fn is_bottled(drawing: Drawing, bowl: Bowl) -> Bool {
  json.encode(bowl).contains(json.encode(drawing))
}

test "no older drawing fills the gap, and the next feeding pushes none out" {
  var bowl = Bowl("A", noon)
  for number in 1..=25 { _ = bowl.feed(line(number), noon + 1m * number) }
  before = bowl.memories
  expect before[15].drawing == line(10) and before[23].drawing == line(2)

  bowl.rub_out(line(10))
  expect bowl.memories == before[..15].list() + before[16..].list()
  expect not is_bottled(line(10), bowl) and not is_bottled(line(1), bowl)

  _ = bowl.feed(line(26), noon + 26m)
  expect bowl.memories.size == 24 and is_bottled(line(2), bowl)
}

test "a drawing that's rubbed out is no longer a sighting" {
  var bowl = Bowl("A", noon)
  for seed in [1, 2] { _ = bowl.feed(traced(:fish, seed), noon) }
  expect bowl.notions().map(notion => notion.lessons.size).max() == 2
  bowl.rub_out(traced(:fish, 1))
  expect bowl.notions().map(notion => notion.lessons.size).max() == 1
  expect bowl.feed(traced(:fish, 3), noon) is none
  expect bowl.feed(traced(:fish, 4), noon) is not none
  expect not is_bottled(traced(:fish, 1), bowl)
}

test "rubbing out moves no love, and leaves the dreams that the sea has had or is owed" {
  var bowl = bowl_of(letters("A B"), deep: letters("C"), dreams: [dream_of(3, 4, 0)])
  _ = bowl.feed(line(1), noon)
  before = copy bowl
  bowl.rub_out(line(1))
  expect bowl.learned == before.learned and bowl.deep == before.deep
  expect bowl.dreams == before.dreams and bowl.wake(noon + 35m, 7) == 3
}

test "a drawing that has gone takes no other with it" {
  var bowl = Bowl("A", noon)
  expect bowl.rub_out(line(1)) fails Indelible.has_gone
  _ = bowl.feed(line(2), noon)
  expect bowl.rub_out(line(1)) fails Indelible.has_gone
  expect drawings_in(bowl) == [line(2)]
}

test "a drawing that taught a shape stays, even if it's been fed since or the shape has sunk" {
  teacher = letter("B").lessons[each(0..3)].memory.drawing
  var bowl = bowl_of(letters("A B"))
  expect bowl.rub_out(teacher) fails Indelible.has_taught(["B"], [])
  _ = bowl.feed(teacher, noon + 1h)
  expect bowl.rub_out(teacher) fails Indelible.has_taught(["B"], [])
  let_go(edit bowl, "B")
  expect bowl.rub_out(teacher) fails Indelible.has_taught([], ["B"])
  expect drawings_in(bowl) == [teacher]

  // Pouring leaves the deep behind.
  var third = pour(bowl, Bowl("New", noon), "Third", noon)
  third.rub_out(teacher)
  expect not is_bottled(teacher, third) and third.learned == bowl.learned
}

test "a drawing that a hand-made bottle has twice goes both times" {
  var fed = Bowl("A", noon)
  for number in [1, 2] { _ = fed.feed(line(number), noon) }
  var bowl = bowl_of([], memories: fed.memories + fed.memories)
  bowl.rub_out(line(1))
  expect drawings_in(bowl) == [line(2), line(2)]
}

// A number picks one of nine drawings, of which every three teach a shape, or one of the shapes.
type Step = feed(u8) | rub_out(u8) | let_go(u8) | bring_back(u8) | pour_out
type Steps = List<Step> where it.size <= 30

const pool: List<Drawing> =
  letters("A C F").flat_map(shape => shape.lessons.map(lesson => lesson.memory.drawing))

test "whatever is done next, a bottle has no rubbed-out drawing until that's fed" (steps: Steps) {
  set_time_limit(120s)
  var bowl = Bowl("A", noon), remembered = List<Drawing>(), rubbed = List<Drawing>()
  for step in [0, 1, 2, 3, 4, 6].map(pick => Step.feed(u8(pick))) + steps {
    match step {
      :feed(pick) => {
        drawing = pool[Int(pick) % 9]
        _ = bowl.feed(drawing, noon)
        remembered = [drawing].list() + remembered.filter(other => other != drawing)
        rubbed.retain(other => other != drawing)
      }
      :rub_out(pick) => {
        drawing = pool[Int(pick) % 9]
        shapes = json.encode(bowl.learned) + json.encode(bowl.deep)
        _ = bowl.rub_out(drawing) catch _ {}
        if not shapes.contains(json.encode(drawing)) {
          remembered.retain(other => other != drawing)
          rubbed.push(drawing)
        }
      }
      :let_go(pick) if not bowl.learned.is_empty() => {
        bowl.let_go(3 + Int(pick) % bowl.learned.size, bowl.deep.get(8))
      }
      :bring_back(pick) if not bowl.deep.is_empty() => {
        _ = bowl.bring_back(Int(pick) % bowl.deep.size) catch _ {}
      }
      :pour_out => bowl = pour(bowl, Bowl("New", noon), "Third", noon)
      else => {}
    }

    expect drawings_in(bowl) == remembered
    expect not rubbed.any(drawing => is_bottled(drawing, bowl))
  }
}
