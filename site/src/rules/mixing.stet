// What a third bowl gets from the two that are poured into it.
import ./drawing { Drawing }
import ./figure { Figure }
import ./fitting { resembles }
import ./lessons {
  Learned, Lesson, Memory, figure_taught_by, has_own_name, kept_count, max_kept, names_in,
}
import ./names { numbered }

pub spec fn is_among(shape: Learned, shapes: [Learned]) -> Bool {
  any other in shapes { other.lessons == shape.lessons }
}

// The same shape with the same love, whatever it's called.
pub spec fn is_heir(heir: Learned, shape: Learned) -> Bool {
  heir.lessons == shape.lessons and heir.love == shape.love
}

// The shape was given, or else one that looks like it.
pub spec fn is_inherited(shape: Learned, mixed: [Learned]) -> Bool {
  any heir in mixed { is_heir(heir, shape) or are_alike(shape, heir) }
}

// The same drawings taught the two shapes, or else they look alike.
spec fn are_kin(a: [Lesson], b: [Lesson]) -> Bool {
  a == b or look_alike(figure_taught_by(a), figure_taught_by(b))
}

// The heir is this shape of the parent's, or else looks like it and like none of the others.
pub spec fn stands_for_just(heir: [Lesson], shape: Learned, parent: [Learned]) -> Bool {
  heir == shape.lessons or every other in parent {
    are_kin(other.lessons, heir) == (other.lessons == shape.lessons)
  }
}

// It has the first shapes that the parent gives, up to this many. One that ties for last may be
// out.
pub spec fn has_favorites(mixed: [Learned], parent: [Learned], count: Int) -> Bool {
  every shape in parent { is_inherited(shape, mixed) or rank(shape, parent) > count }
}

pub spec fn has_kept_shapes(mixed: [Learned], parent: [Learned]) -> Bool {
  every shape in parent { not shape.is_kept or is_inherited(shape, mixed) }
}

// A parent gives its kept shapes and then its others, best loved first.
spec fn rank(shape: Learned, shapes: [Learned]) -> Int {
  shapes.count(other => if other.is_kept == shape.is_kept {
    other.love >= shape.love
  } else {
    other.is_kept
  })
}

// A parent kept this shape, or one that looks like it.
pub spec fn counts_as_kept(heir: Learned, parents: [Learned]) -> Bool {
  any shape in parents {
    shape.is_kept and (is_heir(heir, shape) or are_alike(shape, heir))
  }
}

// Just the shapes that count as kept are marked, or else the four best loved of them, with ties to
// the one that's listed first.
pub spec fn has_inherited_marks(mixed: [Learned], parents: [Learned]) -> Bool {
  kept_count(mixed) <= 4 and every i, heir in mixed {
    if heir.is_kept {
      counts_as_kept(heir, parents)
    } else {
      not counts_as_kept(heir, parents) or is_outdone(i, mixed)
    }
  }
}

spec fn is_outdone(position: Int, shapes: [Learned]) -> Bool {
  require 0 <= position < shapes.size

  kept_count(shapes) >= 4 and every i, other in shapes {
    not other.is_kept
      or other.love > shapes[position].love
      or (other.love == shapes[position].love and i < position)
  }
}

pub spec fn are_all_unlike(shapes: [Learned]) -> Bool {
  every later, shape in shapes {
    every earlier in shapes[..later] { not are_alike(shape, earlier) }
  }
}

// The shapes that found room, and those that didn't, best loved first.
pub data Mixture { shapes: List<Learned>, left_over: List<Learned> }

// The bowls take turns to give their shapes. One that both know is given once.
pub fn mixed_shapes(first: [Learned], second: [Learned], room: Size) -> Mixture {
  spec mixed = result.shapes
  spec left_over = result.left_over
  claim mixed.size <= room and mixed.size + left_over.size <= first.size + second.size
  claim left_over.is_empty() or mixed.size == room
  claim every heir in mixed + left_over {
    any shape in first + second { is_heir(heir, shape) }
  }

  claim every shape in first + second {
    is_inherited(shape, mixed) or is_inherited(shape, left_over)
  }

  claim has_favorites(mixed, first, room / 2) and has_favorites(mixed, second, room / 2)
  claim kept_count(first) > room / 2 or has_kept_shapes(mixed, first)
  claim kept_count(second) > room / 2 or has_kept_shapes(mixed, second)
  claim are_all_unlike(mixed)
  claim every i in 0..mixed.size { has_own_name(i, mixed) }
  claim has_inherited_marks(mixed, first + second)
  claim every i in 1..left_over.size { left_over[i - 1].love >= left_over[i].love }

  turns = alternating(in_giving_order(first), in_giving_order(second))
  given = once_each(turns)
  count = min(given.size, room)
  shapes = with_marks_to_limit(heirs_of(given[..count], first + second))
  rest = given[count..].sorted_by(shape => -shape.love)
  prove every i, heir in shapes {
    identical(heir.lessons, given[i].lessons) and heir.love == given[i].love
  }

  prove every turn, shape in turns {
    is_inherited(shape, shapes) or (turn >= room and is_inherited(shape, rest))
  } by {
    prove is_given_by(turn, shape, given)
  }

  Mixture { shapes, left_over: rest }
}

// The shape, or one that looks like it, is listed at this position or before.
spec fn is_given_by(last: Int, shape: Learned, given: [Learned]) -> Bool {
  any i, heir in given {
    i <= last and (is_heir(heir, shape) or are_alike(shape, heir))
  }
}

// Leaves out each shape that looks like an earlier one.
fn once_each(turns: [Learned]) -> List<Learned> {
  claim result.size <= turns.size and are_all_unlike(result)
  claim every shape in result { turns.has(shape) }
  claim every i, shape in turns { is_given_by(i, shape, result) }

  var given = List<Learned>(), figures = List<Figure>()
  for at, shape in turns {
    invariant figures.size == given.size <= at
    invariant every i, each in given { identical(figures[i], figure_taught_by(each.lessons)) }
    invariant are_all_unlike(given)
    invariant every i in 0..at { is_given_by(i, turns[i], given) }

    figure = figure_taught_by(shape.lessons)
    if figures.find_where(other => look_alike(figure, other)) is some(twin) {
      prove identical(figures[twin], figure_taught_by(given[twin].lessons))
      prove identical(figure, figure_taught_by(shape.lessons))
      prove look_alike(figure, figures[twin])
      prove look_alike(figure, figure_taught_by(given[twin].lessons))
      continue
    }

    given.push(shape)
    figures.push(figure)
  }

  given
}

// Gives each shape a name of its own, and a mark if it counts as kept.
fn heirs_of(given: [Learned], parents: [Learned]) -> List<Learned> {
  claim result.size == given.size
  claim every i, heir in result {
    identical(heir.lessons, given[i].lessons) and heir.love == given[i].love
  }

  claim every i in 0..result.size { has_own_name(i, result) }
  claim every i, heir in result { heir.is_kept == counts_as_kept(given[i], parents) }

  var heirs = List<Learned>()
  for shape in given {
    figure = figure_taught_by(shape.lessons)
    is_kept = parents.any(other => {
      is_itself = other.lessons == shape.lessons and other.love == shape.love
      other.is_kept and (is_itself or look_alike(figure_taught_by(other.lessons), figure))
    })

    heirs.push(Learned { ..shape, name: numbered(shape.name, names_in(heirs)), is_kept })
  }

  heirs
}

// While too many are kept, the least loved loses its mark, or the last listed of equals.
fn with_marks_to_limit(heirs: [Learned]) -> List<Learned> {
  claim kept_count(result) <= 4 and has_lost_only_marks(result, heirs)

  var shapes = heirs.list()
  while kept_count(shapes) > max_kept {
    invariant has_lost_only_marks(shapes, heirs)

    least = least_loved_kept(shapes) else panic("some are kept")
    shapes[least].is_kept = false
  }

  shapes
}

spec fn has_lost_only_marks(shapes: [Learned], heirs: [Learned]) -> Bool {
  shapes.size == heirs.size and every i, shape in shapes {
    identical(shape, Learned { ..heirs[i], is_kept: shape.is_kept })
      and (shape.is_kept == heirs[i].is_kept or (heirs[i].is_kept and is_outdone(i, shapes)))
  }
}

spec fn is_last_of_least_loved(least: Int, shapes: [Learned]) -> Bool {
  0 <= least < shapes.size and shapes[least].is_kept and every i, other in shapes {
    not other.is_kept
      or other.love > shapes[least].love
      or (other.love == shapes[least].love and i <= least)
  }
}

fn least_loved_kept(shapes: [Learned]) -> Int? {
  claim if result is some(least) { is_last_of_least_loved(least, shapes) }

  var least: Int? = none
  for i, shape in shapes {
    invariant if least is some(best) {
      is_last_of_least_loved(best, shapes[..i])
    } else {
      every other in shapes[..i] { not other.is_kept }
    }

    if not shape.is_kept { continue }
    if least is some(best) and shapes[best].love < shape.love { continue }
    least = i
  }

  least
}

// The latest drawings of each bowl, newest first. A drawing that both remember is given once.
pub fn mixed_memories(first: [Memory], second: [Memory], room: Size) -> List<Memory> {
  claim result.size <= room
  claim every memory in result { first.has(memory) or second.has(memory) }
  claim result.size == room
    or every memory in first + second { is_remembered(memory.drawing, result) }
  claim every turn, memory in first { 2 * turn >= room or is_remembered(memory.drawing, result) }
  claim every turn, memory in second {
    2 * turn + 1 >= room or is_remembered(memory.drawing, result)
  }

  claim every later, memory in result { not is_remembered(memory.drawing, result[..later]) }
  claim every i in 1..result.size { result[i - 1].fed_at.ms() >= result[i].fed_at.ms() }

  var mixed = List<Memory>()
  turns = alternating(first, second)
  for at, memory in turns {
    invariant every i in 0..at {
      (mixed.size == room and i >= room) or is_remembered(turns[i].drawing, mixed)
    }

    is_new = not mixed.any(other => other.drawing == memory.drawing)
    if mixed.size < room and is_new { mixed.push(memory) }
  }

  mixed.sorted_by(memory => -memory.fed_at.ms())
}

pub spec fn is_remembered(drawing: Drawing, memories: [Memory]) -> Bool {
  any memory in memories { memory.drawing == drawing }
}

fn in_giving_order(shapes: [Learned]) -> List<Learned> {
  claim is_permutation(result, shapes)
  claim every turn, shape in result { rank(shape, shapes) > turn }

  sorted = shapes.sorted_by(shape => (not shape.is_kept, -shape.love))
  prove every turn, shape in sorted { rank(shape, sorted) > turn } by {
    prove rank(shape, sorted[..turn + 1]) == turn + 1
  }

  sorted
}

// An open curve may resemble a loop that doesn't resemble it. One bowl can learn both of those, so
// they're different shapes here too.
pub fn look_alike(a: Figure, b: Figure) -> Bool { resembles(a, b) and resembles(b, a) }

spec fn are_alike(a: Learned, b: Learned) -> Bool {
  look_alike(figure_taught_by(a.lessons), figure_taught_by(b.lessons))
}

// Which of two shapes is poured first can't decide whether they're the same.
pub proof fn likeness_is_mutual(a: Learned, b: Learned) {
  claim if are_alike(a, b) returns one_way and are_alike(b, a) returns other_way {
    one_way == other_way
  }
}

fn alternating<T: Copy + Equal>(first: [T], second: [T]) -> List<T> {
  claim every item in result { first.has(item) or second.has(item) }
  claim result.size == first.size + second.size
  claim every i, item in first { result[i + min(i, second.size)] == item }
  claim every i, item in second { result[i + min(i + 1, first.size)] == item }

  var items = List<T>()
  for i in 0..max(first.size, second.size) {
    invariant items.size == min(i, first.size) + min(i, second.size)
    invariant every j in 0..min(i, first.size) { items[j + min(j, second.size)] == first[j] }
    invariant every j in 0..min(i, second.size) { items[j + min(j + 1, first.size)] == second[j] }

    if i < first.size { items.push(first[i]) }
    if i < second.size { items.push(second[i]) }
  }

  items
}
