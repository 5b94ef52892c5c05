import ./samples { arc, at, circle, figure_of, hook, memory_of, square }
import ./shapes { innate_shapes }

fn lesson_counts(newest: Memory, earlier: [Memory]) -> List<Int> {
  notions_in(newest, earlier, innate_shapes()).map(notion => notion.lessons.size)
}

test "a piece is counted in each drawing that has it, at any size" {
  first = memory_of([hook(200, 500, 100)])
  second = memory_of([circle(at(300, 300), 200), hook(700, 800, 70).reversed()])
  unrelated = memory_of([square(100, 100, 500)])
  newest = memory_of([hook(500, 700, 150)])
  expect lesson_counts(newest, []) == [1]
  expect lesson_counts(newest, [unrelated, first]) == [2]

  [notion] = notions_in(newest, [second, unrelated, first], innate_shapes()) else panic("one hook")
  expect notion.lessons.map(lesson => lesson.memory) == [newest, second, first]
  expect notion.lessons.map(lesson => lesson.fragment.spine.stroke) == [0, 1, 0]
}

test "the same drawing counts once, however often it's fed" {
  once = memory_of([hook(200, 500, 100)])
  other = memory_of([hook(300, 500, 100)])
  expect lesson_counts(once, [once, once]) == [1]
  expect lesson_counts(once, [other, other]) == [2]
}

test "three hooks in one drawing are one sighting each" {
  hooks = memory_of([hook(150, 500, 80), hook(450, 500, 80), hook(750, 500, 80)])
  expect lesson_counts(hooks, []) == [1, 1, 1]
  expect unlike_notions(notions_in(hooks, [], innate_shapes()), 4).size == 1
}

test "what the sea already has a shape for stirs nothing, and nor do its parts" {
  expect lesson_counts(memory_of([circle(at(500, 500), 200), [at(0, 0), at(900, 0)]]), [])
    .is_empty()

  box = memory_of([square(100, 100, 500)])
  knowing_boxes = innate_shapes() + [Shape { name: "Box", figure: figure_of(square(0, 0, 2)) }]
  expect not lesson_counts(box, []).is_empty()
  expect notions_in(box, [], knowing_boxes).is_empty()
}

test "a house is nearly round, but circles aren't sightings of it" {
  house = memory_of([
    [at(200, 800), at(200, 450), at(450, 200), at(700, 450), at(700, 800), at(200, 800)],
  ])
  expect lesson_counts(house, [memory_of([circle(at(500, 500), 200)])]).all(count => count == 1)
}

test "knowing one pair of strokes doesn't hide another pair in the same drawing" {
  pot = [circle(at(250, 300), 150), arc(at(400, 300), 90, -0.28, 0.28)]
  flag = [[at(700, 900), at(700, 400)].list(), [at(700, 400), at(900, 500), at(700, 600)]]
  [pair, ..] = notions_in(memory_of(pot), [], innate_shapes()) else panic("a pot is new")
  knowing_pots = innate_shapes() + [Shape { name: "Pot", figure: pair.figure() }]

  pairs = notions_in(memory_of(pot.list() + flag.list()), [], knowing_pots)
    .filter_map(notion => notion.lessons[0].fragment.limb)
  expect pairs.map(limb => limb.stroke) == [3]
}
