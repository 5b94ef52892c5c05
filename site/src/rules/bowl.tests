import ./samples { at, drawing_of, hook, noon, raised_on, traced }

fn hook_drawing(x: Int) -> Drawing { drawing_of([hook(x, 700, 120)]) }

test "a new sea knows three shapes" {
  expect Bowl("A", noon).vocabulary().map(shape => shape.name) == ["Reed", "Swell", "Bubble"]
}

test "a piece becomes a shape at its third drawing, and names those three" {
  var bowl = Bowl("A", noon)
  expect bowl.feed(hook_drawing(200), noon) is none
  expect bowl.feed(traced(:visitor, 1), noon + 1m) is none
  expect bowl.feed(hook_drawing(300), noon + 2m) is none
  expect bowl.feed(hook_drawing(400), noon + 3m) == Growth { slot: 3, forgotten: none }

  sources = bowl.learned[0].lessons.map(lesson => lesson.memory)
  expect sources.map(each => each.drawing)
    == [hook_drawing(400), hook_drawing(300), hook_drawing(200)]
  expect sources.map(each => each.fed_at - noon) == [3m, 2m, 0m]

  expect bowl.feed(hook_drawing(500), noon + 4m) is none
}

test "one drawing teaches nothing, however often it's fed" {
  var bowl = Bowl("A", noon)
  for _ in 0..5 { expect bowl.feed(hook_drawing(200), noon) is none }
  expect bowl.memories.size == 1
}

test "feeding the very same drawing again moves love each time" {
  var bowl = Bowl("A", noon)
  for x in [200, 300, 400] { _ = bowl.feed(hook_drawing(x), noon) }
  for love in [387, 463, 530] {
    expect bowl.feed(hook_drawing(400), noon) is none and bowl.learned[0].love == love
  }

  expect bowl.memories.size == 3
}

test "feeding a drawing again teaches a shape that was ripe, from three different drawings" {
  drawings = [200, 300, 400].map(x => drawing_of([
    hook(x, 500, 120),
    [at(x, 750), at(x, 950), at(x + 200, 950)],
  ]))
  var bowl = Bowl("A", noon)
  for drawing in drawings { _ = bowl.feed(drawing, noon) }
  expect bowl.learned.size == 1

  expect bowl.feed(drawings[2], noon) == Growth { slot: 4, forgotten: none }
  expect bowl.learned.map(shape => shape.lessons[0].fragment.spine.stroke) == [0, 1]
  expect bowl.learned[1].lessons.map(lesson => lesson.memory.drawing) == drawings.reversed()
  expect bowl.feed(drawings[2], noon) is none
}

test "a sighting counts for as long as its drawing is among the last 24" {
  lines = each(21, 22)
  var bowl = Bowl("A", noon)
  for x in [200, 300] { _ = bowl.feed(hook_drawing(x), noon) }
  for y in 0..lines { _ = bowl.feed(drawing_of([[at(0, y), at(900, y)]]), noon) }
  expect (bowl.feed(hook_drawing(400), noon) is not none) == (lines == 21)
}

// README.md's example rests on this, since the page picks each tracing at random.
test "any three tracings of the teapot teach the pot with its handle" (start: u32) {
  set_time_limit(120s)
  var bowl = Bowl("A", noon)
  for i in 0..3 {
    expect (bowl.feed(traced(:teapot, Int(start) * 3 + i), noon) is not none) == (i == 2)
  }

  for lesson in bowl.learned[0].lessons {
    expect lesson.fragment.stretches().map(stretch => stretch.stroke) == [0, 1]
  }
}

test "a sea raised on teapots gives a visitor a handle" {
  vocabulary = raised_on([:teapot], 5).vocabulary()
  head = sculpt(vocabulary, traced(:visitor, 1))[0].offer.placement
  expect vocabulary[head.slot].figure.limb is not none
}

test "love grows when a shape is used, and fades when it isn't" {
  var bowl = Bowl("A", noon)
  for x in [200, 300, 400] { _ = bowl.feed(hook_drawing(x), noon) }
  expect bowl.learned[0].love == 300
  _ = bowl.feed(hook_drawing(500), noon)
  expect bowl.learned[0].love == 387  // An eighth of the way to 1000.
  _ = bowl.feed(drawing_of([[at(0, 0), at(900, 0)]]), noon)
  expect bowl.learned[0].love == 338
}

test "a shape outlasts the memory of the drawings that taught it" {
  var bowl = Bowl("A", noon)
  for x in [200, 300, 400] { _ = bowl.feed(hook_drawing(x), noon) }
  for y in 0..30 { _ = bowl.feed(drawing_of([[at(0, y), at(900, y)]]), noon) }
  expect bowl.memories.size == 24 and bowl.memories.all(each => each.drawing.ink() == 76)
  expect bowl.learned[0].lessons[2].memory.drawing == hook_drawing(200)
}

test "a full sea forgets its least loved shape to learn another" {
  var bowl = raised_on([:teapot, :fish, :snail], 6)
  expect bowl.vocabulary().size == 12
  for x in [200, 300] { _ = bowl.feed(traced(:boat, x), noon) }

  before = bowl.learned
  growth = bowl.feed(traced(:boat, 400), noon) else panic("the third boat teaches a shape")
  expect bowl.vocabulary().size == 12
  expect growth.forgotten == before.min_by(shape => shape.love)?.name
  expect bowl.learned.count(shape => before.any(old_one => old_one.name == shape.name)) == 8
}

test "a shape that the newest drawing has just used is spared, though it was the least loved" {
  var bowl = raised_on([:teapot, :fish, :snail], 6)
  for x in [200, 300] { _ = bowl.feed(traced(:boat, x), noon) }
  for edit shape in bowl.learned { shape.love = 9 }

  // The first shape is the pot, and the rest are loved alike, so the next place is the one to go.
  bowl.learned[0].love = 0
  pot = Drawing { strokes: traced(:boat, 400).strokes + traced(:teapot, 9).strokes[..2].list() }
  growth = bowl.feed(pot, noon) else panic("the third boat teaches a shape")
  expect bowl.learned[0].love > 9 and growth.slot > 3
}

test "a saved bowl reads back, unless it has too many shapes or a shape has lost a drawing" {
  bowl = raised_on([:teapot], 3)
  text = json.encode(bowl)
  expect json.try_decode<Bowl>(text) == bowl

  shape = json.encode(bowl.learned[0])
  expect json.try_decode<Bowl>(text.replace(shape, List.filled(9, shape).join(","))) is not none
  expect json.try_decode<Bowl>(text.replace(shape, List.filled(10, shape).join(","))) is none

  [first, second, _] =
    bowl.learned[0].lessons.map(lesson => json.encode(lesson)) else panic("three")
  expect json.try_decode<Bowl>(text.replace(first + ",", "")) is none
  expect json.try_decode<Bowl>(text.replace(first, second)) is none
}

test "the sea dreams once for each ten minutes alone, up to four times" {
  for (away, dreams) in [(0s, 0), (599s, 0), (10m, 1), (35m, 3), (9000h, 4), (0s - 5h, 0)] {
    var bowl = Bowl("A", noon)
    expect bowl.wake(noon + away, 7) == dreams and bowl.dreams.size == dreams
    expect bowl.wake(noon + away, 7) == 0
  }
}

test "dreams fall between the visits, and the newest eight are kept" {
  var bowl = Bowl("A", noon)
  for night in 1..=3 { _ = bowl.wake(noon + 5h * night, u32(night * 100)) }
  hours = [14h, 13h, 12h, 11h, 9h, 8h, 7h, 6h]
  expect bowl.dreams.map(dream => dream.dreamed_at - noon) == hours
}

test "dreams of a forgotten shape fade, and the others stay" {
  var bowl = raised_on([:teapot, :fish, :snail], 6)
  for x in [200, 300] { _ = bowl.feed(traced(:boat, x), noon) }
  bowl.dreams = List.filled_by(8, i => {
    Dream { form: :tree, body: 0, limb: 1, trim: 3 + i, seed: 0, dreamed_at: noon }
  })

  growth = bowl.feed(traced(:boat, 400), noon) else panic("the third boat teaches a shape")
  expect bowl.dreams.size == 7 and bowl.dreams.all(dream => dream.trim != growth.slot)
}

test "a sea raised on teapots doesn't take a cat's ear for a spout" {
  var bowl = raised_on([:teapot], 6)
  expect bowl.feed(traced(:cat, each(0..8)), noon) is none
}
