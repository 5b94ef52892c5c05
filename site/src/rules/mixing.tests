import ./bowl { Bowl, pour }
import ./figure { spread_along }
import ./letters {
  bowl_of, deep_of, keep, kept_in, letter, letters, names_of, shape_along, two_full_parents,
}
import ./samples { at, box, fed_on, noon, raised_on, square, three_times, traced }

fn names(shapes: [Learned]) -> List<Text> { shapes.map(shape => shape.name) }

test "a poured bowl has the shapes of both, which still name their own drawings" {
  (tea, snails) = (raised_on([:teapot], 5), raised_on([:snail], 4))
  third = pour(tea, snails, "Third", noon)
  expect third.parents == ["teapot", "snail"]
  expect Set.of(third.learned) == Set.of(tea.learned + snails.learned)
  expect third.learned.map(shape => shape.lessons[0].memory.bowl_name)[..2] == ["teapot", "snail"]
}

test "with too little room, each bowl gives its favorites" {
  (tea, fish) = (raised_on([:teapot], 6).learned, raised_on([:fish], 6).learned)
  favorites = [tea, fish].map(shapes => shapes.max_by(shape => shape.love)?.name)
  expect mixed_shapes(tea, fish, 2).shapes.map(shape => some(shape.name)) == favorites
}

test "two full bowls make one full bowl" {
  first = raised_on([:teapot, :fish, :snail], 6)
  third = pour(first, raised_on([:boat, :cat], 7), "Third", noon)
  expect third.vocabulary().size == 12 and third.memories.size == 24
}

test "a bowl that's poured with its own child gives nothing twice" {
  tea = raised_on([:teapot], 5)
  again = pour(tea, pour(tea, Bowl("Empty", noon), "Child", noon), "Again", noon)
  expect names(again.learned).sorted() == names(tea.learned).sorted()
  expect again.memories == tea.memories
}

test "a shape that each bowl learned from its own drawings is inherited once" {
  ells = fed_on(three_times([at(200, 200), at(200, 600), at(600, 600)]))
  var others = fed_on(three_times([at(700, 100), at(400, 100), at(400, 400)]))
  others.rename_shape(3, "Corner")
  expect ells.learned.size == 1 and others.learned.size == 1
  expect pour(ells, others, "Third", noon).learned == ells.learned
  expect pour(others, ells, "Third", noon).learned == others.learned
}

test "a square and a square with a gap, which one bowl learned apart, are both inherited" {
  gapped = [at(200, 200), at(600, 200), at(600, 600), at(200, 600), at(200, 340)]
  bowl = fed_on(three_times(square(200, 200, 400)) + three_times(gapped))
  third = pour(bowl, Bowl("Empty", noon), "Third", noon)
  expect names(third.learned).sorted() == names(bowl.learned).sorted()
}

test "whatever a bowl has learned from loops, whole or cut short, an empty bowl takes none away" (
  start: u8,
  shortfall: u8,
  is_whole_first: Bool,
) {
  triangle = [at(200, 600), at(400, 250), at(600, 600), at(200, 600)].list()
  lap = spread_along(each(square(200, 200, 400), square(200, 200, 300), triangle), 65)

  // It starts at any of sixteen places, and stops up to an eighth short.
  cut = List.filled_by(64 - Int(shortfall) % 8, i => lap[(i + Int(start) * 4) % 64])
  (first, second) = if is_whole_first { (lap, cut) } else { (cut, lap) }
  bowl = fed_on(three_times(first) + three_times(second))
  expect Set.of(pour(bowl, Bowl("Empty", noon), "Third", noon).learned) == Set.of(bowl.learned)
}

test "a piece that each bowl has seen once is learned at the next sight" {
  var other = Bowl("Other", noon)
  _ = other.feed(traced(:snail, 5), noon)
  var third = pour(raised_on([:snail], 1), other, "Third", noon)
  expect third.feed(traced(:snail, 6), noon) is not none
  expect third.learned[0].lessons.map(each => each.memory.bowl_name) == ["Third", "snail", "Other"]
}

test "different shapes that share a name are told apart" {
  var tea = raised_on([:teapot], 3), snails = raised_on([:snail], 3)
  tea.rename_shape(3, "Pet")
  snails.rename_shape(3, "Pet")
  expect names(pour(tea, snails, "Third", noon).learned) == ["Pet", "Pet 2"]
}

test "each parent gives its kept shapes first, four stay kept, and the rest start the deep" {
  (first, second) = two_full_parents()
  third = pour(first, second, "Third", noon)
  expect names_of(third.learned) == "A7 B8 A8 B9 A9 B1 A1 B2 A2"
  expect kept_in(third) == "A7 B8 A8 B9" and third.next_to_go() == 7
  expect deep_of(third) == "B3 A3 B4 A4 B5 A5 B6 A6 B7"
  expect third.deep[1].lessons == first.learned[2].lessons
}

test "a shape that both know counts as kept if either kept it, whichever gives it first" {
  var others = fed_on(three_times([at(700, 100), at(400, 100), at(400, 400)]))
  others.set_kept(3, true)
  ells = bowl_of(letters("F A"))
  expect kept_in(pour(ells, others, "Third", noon)) == "F"
  expect kept_in(pour(others, ells, "Third", noon)) == others.learned[0].name
  expect pour(ells, others, "Third", noon).learned.size == 2
}

test "of kept shapes that are loved alike, the first listed stay kept" {
  var first = bowl_of(letters("A B C")), second = bowl_of(letters("D E F"))
  keep(edit first, "A B C")
  keep(edit second, "D E F")
  expect kept_in(pour(first, second, "Third", noon)) == "A D B E"
}

test "a shape that both know sinks only once, and not at all if it found room" {
  first = bowl_of(letters("A B C D E F G H I"))
  second = bowl_of(letters("J K L M N A I O") + [letter("P", 40)])
  third = pour(first, second, "Third", noon)
  expect names_of(third.learned) == "A J B K C L D M E" and deep_of(third) == "N F G I H O P"
}

test "the deep starts with the best loved, whoever's turn it was, and their names are left alone" {
  first = bowl_of(letters("A B C D E") + [letter("F", 10), letter("G", 5)])
  var second = bowl_of(letters("J K L M N O"))
  second.rename_shape(8, "A")
  expect deep_of(pour(first, second, "Third", noon)) == "N A F G"
}

test "a box that looks like both a square and a flat box gives way to them, in either order" {
  var apart = fed_on(three_times(box(400)) + three_times(box(260)))
  if each(true, false) { keep(edit apart, names_of(apart.learned)) }
  between = fed_on(three_times(box(330)))
  expect apart.learned.size == 2 and between.learned.size == 1
  for third in [pour(apart, between, "Third", noon), pour(between, apart, "Third", noon)] {
    expect Set.of(third.learned) == Set.of(apart.learned) and third.deep.is_empty()
  }
}

test "two bowls that each learned a square give one, from the first" {
  (first, strokes) = (fed_on(three_times(box(400))), three_times(box(400)))
  var second = fed_on(if each(true, false) { strokes } else { strokes.reversed() })
  second.rename_shape(3, "Other")
  expect pour(first, second, "Third", noon).learned == first.learned
  expect pour(second, first, "Third", noon).learned == second.learned
}

// Each of these boxes looks like the one before it and the one after, and like no other.
const box_heights = [400, 330, 260, 200, 155]

// Its name is its place among those, after a letter. Each letter has different drawings.
fn box_shape(name: Str) -> Learned {
  shift = at(0, Int(name[0] - 'a') * 10)
  shape_along(box(box_heights[Int(name[1] - '0')]).map(point => point + shift), name)
}

fn boxes(labels: Str) -> List<Learned> { labels.words().list().map(name => box_shape(name)) }
fn bowl_of_boxes(labels: Str) -> Bowl { bowl_of(boxes(labels)) }

test "each box looks like just its neighbors" {
  figures = boxes("a0 a1 a2 a3 a4 b0 b1 b2 b3 b4").map(each => each.shape().figure)
  for i, one in figures {
    for j, other in figures {
      expect look_alike(one, other) == ((i % 5 - j % 5).abs() <= 1)
    }
  }
}

fn poured_boxes(first: Str, second: Str, kept: Str) -> (Text, Text) {
  var bowl = bowl_of_boxes(first)
  keep(edit bowl, kept)
  third = pour(bowl, bowl_of_boxes(second), "Third", noon)
  (names_of(third.learned), kept_in(third))
}

test poured_boxes {
  // A kept shape that gives way hands on its mark.
  "a1", "b0 b2", "a1"          => ("b0 b2", "b0 b2")
  "a0 a2", "b1", "a2"          => ("a2 a0", "a2")
  // In a tangle, each stays with its own mark, and a pair beside the tangle is still one shape.
  "a0 a2", "b1 b3", "a2"       => ("a2 b1 a0 b3", "a2")
  "a0 a1 a4", "b0 b1 b4", ""   => ("a0 b0 a1 b1 a4", "")
  // Look-alikes that are side by side stay so, and no shape is there twice.
  "a0 b1 a2 b3", "", "b1"      => ("b1 a0 a2 b3", "b1")
  "a0 a2", "a2 b1 a0 b3", "a0" => ("a0 a2 b1 b3", "a0")
}

type BoxSet = Int where 0 <= it < 32

test "however boxes are tangled, just those that the rule names give way" (a: BoxSet, b: BoxSet) {
  sets = [a, b].map(bits => List.filled_by(5, i => i).filter(i => (bits >> i) & 1 == 1))
  labels = [sets[0].map(i => "a{i}"), sets[1].map(i => "b{i}")]
  var wanted = Set<Text>()
  for side, own in sets {
    other = sets[1 - side]
    for place, one in own {
      look_alikes = other.filter(alike => (alike - one).abs() <= 1)
      is_tangled = look_alikes.any(alike => own.count(rival => (rival - alike).abs() <= 1) > 1)
      is_first = look_alikes is [alike] and other.count(each => each < alike) >= place + side
      if look_alikes.is_empty() or is_tangled or is_first { wanted.add(labels[side][place]) }
    }
  }

  third = pour(bowl_of_boxes(labels[0].join(" ")), bowl_of_boxes(labels[1].join(" ")), "", noon)
  expect Set.of(names(third.learned) + third.deep.map(shape => shape.name)) == wanted
}

test "a kept shape that gives way has an heir in a full bowl, though its look-alikes come last" {
  var second = bowl_of(boxes("b1") + letters("J K L M N O P Q"))
  keep(edit second, "b1")
  third = pour(bowl_of(letters("A B C D F G H") + boxes("a0 a2")), second, "", noon)
  expect names_of(third.learned) == "A a0 B J C K D L F" and kept_in(third) == "a0"
  expect third.deep.any(shape => shape.name == "a2")
}
