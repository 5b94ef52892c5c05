// What a third bowl gets from the two that are poured into it.
import ./fitting { resembles }
import ./lessons { Learned, Memory, figure_taught_by }
import ./names { numbered }

pub spec fn is_among(shape: Learned, shapes: [Learned]) -> Bool {
  any other in shapes { other.lessons == shape.lessons }
}

// The bowls take turns to give their best-loved shapes, until there's no more room. A shape that
// both know is given once.
pub fn mixed_shapes(first: [Learned], second: [Learned], room: Size) -> List<Learned> {
  claim result.size <= room
  claim every shape in result { is_among(shape, first) or is_among(shape, second) }

  var mixed = List<Learned>()
  for shape in alternating(by_love(first), by_love(second)) {
    if mixed.size < room and not mixed.any(other => are_alike(shape, other)) {
      mixed.push(Learned { ..shape, name: numbered(shape.name, mixed.map(other => other.name)) })
    }
  }

  mixed
}

// The latest drawings of each bowl, newest first. A drawing that both remember is given once.
pub fn mixed_memories(first: [Memory], second: [Memory], room: Size) -> List<Memory> {
  claim result.size <= room
  claim every memory in result { first.has(memory) or second.has(memory) }

  var mixed = List<Memory>()
  for memory in alternating(first, second) {
    is_new = not mixed.any(other => other.drawing == memory.drawing)
    if mixed.size < room and is_new { mixed.push(memory) }
  }

  mixed.sorted_by(memory => -memory.fed_at.ms())
}

fn by_love(shapes: [Learned]) -> List<Learned> { shapes.sorted_by(shape => -shape.love) }

fn are_alike(a: Learned, b: Learned) -> Bool {
  resembles(figure_taught_by(a.lessons), figure_taught_by(b.lessons))
}

fn alternating<T: Copy + Equal>(first: [T], second: [T]) -> List<T> {
  claim every item in result { first.has(item) or second.has(item) }

  var items = List<T>()
  for i in 0..max(first.size, second.size) {
    if i < first.size { items.push(first[i]) }
    if i < second.size { items.push(second[i]) }
  }

  items
}
