// What a third bowl gets from the two that are poured into it.
import ./drawing { Drawing }
import ./figure { Figure }
import ./fitting { resembles }
import ./lessons { Learned, Memory, figure_taught_by, has_own_name, names_in }
import ./names { numbered }

pub spec fn is_among(shape: Learned, shapes: [Learned]) -> Bool {
  any other in shapes { other.lessons == shape.lessons }
}

// The same shape with the same love, whatever it's called.
pub spec fn is_heir(heir: Learned, shape: Learned) -> Bool {
  heir.lessons == shape.lessons and heir.love == shape.love
}

// The shape was given, or else one that looks like it.
pub spec fn is_inherited(shape: Learned, mixed: [Learned]) -> Bool {
  any heir in mixed { is_heir(heir, shape) or are_alike(shape, heir) }
}

// It has the parent's best-loved shapes, up to this many. One that ties for last place may be out.
pub spec fn has_favorites(mixed: [Learned], parent: [Learned], count: Int) -> Bool {
  every shape in parent { is_inherited(shape, mixed) or rank(shape, parent) > count }
}

spec fn rank(shape: Learned, shapes: [Learned]) -> Int {
  shapes.count(other => other.love >= shape.love)
}

pub spec fn are_all_unlike(shapes: [Learned]) -> Bool {
  every later, shape in shapes {
    every earlier in shapes[..later] { not are_alike(shape, earlier) }
  }
}

// The bowls take turns to give their best-loved shapes, until there's no more room. A shape that
// both know is given once.
pub fn mixed_shapes(first: [Learned], second: [Learned], room: Size) -> List<Learned> {
  claim result.size <= room
  claim every shape in result { is_among(shape, first) or is_among(shape, second) }
  claim every heir in result {
    any shape in first + second { is_heir(heir, shape) }
  }

  claim result.size == room or every shape in first + second { is_inherited(shape, result) }
  claim has_favorites(result, first, room / 2) and has_favorites(result, second, room / 2)
  claim are_all_unlike(result)
  claim every i in 0..result.size { has_own_name(i, result) }

  var mixed = List<Learned>()
  turns = alternating(by_love(first), by_love(second))
  for at, shape in turns {
    invariant every i in 0..at {
      (mixed.size == room and i >= room) or is_inherited(turns[i], mixed)
    }

    if mixed.size < room and not mixed.any(other => are_alike(shape, other)) {
      mixed.push(Learned { ..shape, name: numbered(shape.name, names_in(mixed)), is_kept: false })
    }
  }

  mixed
}

// The latest drawings of each bowl, newest first. A drawing that both remember is given once.
pub fn mixed_memories(first: [Memory], second: [Memory], room: Size) -> List<Memory> {
  claim result.size <= room
  claim every memory in result { first.has(memory) or second.has(memory) }
  claim result.size == room
    or every memory in first + second { is_remembered(memory.drawing, result) }
  claim every turn, memory in first { 2 * turn >= room or is_remembered(memory.drawing, result) }
  claim every turn, memory in second {
    2 * turn + 1 >= room or is_remembered(memory.drawing, result)
  }

  claim every later, memory in result { not is_remembered(memory.drawing, result[..later]) }
  claim every i in 1..result.size { result[i - 1].fed_at.ms() >= result[i].fed_at.ms() }

  var mixed = List<Memory>()
  turns = alternating(first, second)
  for at, memory in turns {
    invariant every i in 0..at {
      (mixed.size == room and i >= room) or is_remembered(turns[i].drawing, mixed)
    }

    is_new = not mixed.any(other => other.drawing == memory.drawing)
    if mixed.size < room and is_new { mixed.push(memory) }
  }

  mixed.sorted_by(memory => -memory.fed_at.ms())
}

pub spec fn is_remembered(drawing: Drawing, memories: [Memory]) -> Bool {
  any memory in memories { memory.drawing == drawing }
}

fn by_love(shapes: [Learned]) -> List<Learned> {
  claim is_permutation(result, shapes)
  claim every turn, shape in result { rank(shape, shapes) > turn }

  sorted = shapes.sorted_by(shape => -shape.love)
  prove every turn, shape in sorted { rank(shape, sorted) > turn } by {
    prove rank(shape, sorted[..turn + 1]) == turn + 1
  }

  sorted
}

// An open curve may resemble a loop that doesn't resemble it. One bowl can learn both of those, so
// they're different shapes here too.
pub fn look_alike(a: Figure, b: Figure) -> Bool { resembles(a, b) and resembles(b, a) }

fn are_alike(a: Learned, b: Learned) -> Bool {
  look_alike(figure_taught_by(a.lessons), figure_taught_by(b.lessons))
}

// Which of two shapes is poured first can't decide whether they're the same.
pub proof fn likeness_is_mutual(a: Learned, b: Learned) {
  claim if are_alike(a, b) returns one_way and are_alike(b, a) returns other_way {
    one_way == other_way
  }
}

fn alternating<T: Copy + Equal>(first: [T], second: [T]) -> List<T> {
  claim every item in result { first.has(item) or second.has(item) }
  claim result.size == first.size + second.size
  claim every i, item in first { result[i + min(i, second.size)] == item }
  claim every i, item in second { result[i + min(i + 1, first.size)] == item }

  var items = List<T>()
  for i in 0..max(first.size, second.size) {
    invariant items.size == min(i, first.size) + min(i, second.size)
    invariant every j in 0..min(i, first.size) { items[j + min(j, second.size)] == first[j] }
    invariant every j in 0..min(i, second.size) { items[j + min(j + 1, first.size)] == second[j] }

    if i < first.size { items.push(first[i]) }
    if i < second.size { items.push(second[i]) }
  }

  items
}
