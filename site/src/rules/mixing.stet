// What a third bowl gets from the two that are poured into it.
//
// They take turns to give a shape, kept ones first and then the best loved. A shape gives way to
// its look-alikes in the other bowl, unless one of them also looks like another shape in its own.
// What finds no room is left over, for the deep.
import ./figure { Figure }
import ./fitting { look_alike }
import ./lessons {
  Learned, Lesson, Memory, figure_taught_by, has_own_name, is_among, is_remembered, kept_count,
  max_kept, names_in,
}
import ./names { numbered }

part mixing/specs, mixing/lemmas

// The shapes that found room, and those that didn't, best loved first.
pub data Mixture { shapes: List<Learned>, left_over: List<Learned> }

// The bowls take turns to give their shapes. One that both know is given once.
pub fn mixed_shapes(first: [Learned], second: [Learned], room: Size) -> Mixture {
  spec mixed = result.shapes
  spec left_over = result.left_over
  claim mixed.size <= room and mixed.size + left_over.size <= first.size + second.size
  claim left_over.is_empty() or mixed.size == room
  claim every heir in mixed + left_over {
    any shape in first + second { is_heir(heir, shape) }
  }

  claim every shape in first {
    has_own_heir(shape, first, mixed) or has_own_heir(shape, first, left_over)
  }

  claim every shape in second {
    has_own_heir(shape, second, mixed) or has_own_heir(shape, second, left_over)
  }

  claim has_favorites(mixed, first, room / 2) and has_favorites(mixed, second, room / 2)
  claim kept_count(first) > room / 2 or has_kept_shapes(mixed, first)
  claim kept_count(second) > room / 2 or has_kept_shapes(mixed, second)
  claim are_all_different(mixed) and has_no_pair_twice(mixed, first, second)
  claim every i in 0..mixed.size { has_own_name(i, mixed) }
  claim has_inherited_marks(mixed, first, second)
  claim every i in 1..left_over.size { left_over[i - 1].love >= left_over[i].love }

  (firsts, seconds) = (turns_of(first, second), turns_of(second, first))
  turns = alternating(firsts, seconds)
  given = once_each(turns)
  count = min(given.size, room)
  shapes = with_marks_to_limit(heirs_of(given[..count], turns))
  rest = given[count..].sorted_by(shape => -shape.love)

  prove every i, heir in shapes {
    identical(heir.lessons, given[i].lessons) and heir.love == given[i].love
  }

  prove every turn in turns {
    is_turn_of(turn, first, second) or is_turn_of(turn, second, first)
  }

  prove every heir in given { first.has(heir) or second.has(heir) }
  prove every i, turn in turns {
    is_met_in(turn, shapes) or (i >= room and is_met_in(turn, rest))
  } by {
    prove is_met_by_then(i, turn, given)
  }

  proof gives_each_shape(firsts, first, second, shapes, rest, room / 2)
  proof gives_each_shape(seconds, second, first, shapes, rest, room / 2)
  proof gives_no_pair_twice(first, second, turns, given)
  prove every heir in shapes { is_among(heir, given) }
  proof marks_by_both_turns(shapes, turns, firsts, seconds, first, second)
  Mixture { shapes, left_over: rest }
}

// A bowl's turn to give a shape, and the shapes of the other bowl that it gives way to.
data Turn { shape: Learned, gives_way_to: List<Learned> }

fn Turn.is_met_by(self, heir: [Lesson]) -> Bool {
  @shape.lessons == heir or @gives_way_to.any(alike => alike.lessons == heir)
}

// If two shapes would give way to each other, the one whose turn comes first stays. A shape can't
// stand for several, so then it gives its turn to the first of them.
fn Turn.gift(self) -> Learned {
  if @gives_way_to.size > 1 { @gives_way_to[0] } else { @shape }
}

fn turns_of(own: [Learned], other: [Learned]) -> List<Turn> {
  claim result.size == own.size and are_turns_of(result, own, other)

  (ours, theirs) = (outlined(in_giving_order(own)), outlined(in_giving_order(other)))
  prove has_just(ours, own) and has_just(theirs, other)
  var turns = List<Turn>()
  for at, one in ours {
    invariant turns.size == at
    invariant every i, turn in turns {
      turn.shape == ours[i].shape and is_turn_of(turn, own, other)
    }

    look_alikes = one.look_alikes_in(theirs)
    is_shared = look_alikes.any(alike => alike.shape.lessons == one.shape.lessons)
    is_tangled = look_alikes.any(alike => {
      ours.any(rival => rival.shape.lessons != one.shape.lessons and rival.looks_like(alike))
    })

    prove is_tangled == any alike in look_alikes { has_rival(one, alike, ours) }
    proof gives_way_unless_tangled(one, look_alikes, ours, own, other)
    gives_way_to = if is_shared or is_tangled { [] } else { look_alikes.map(alike => alike.shape) }
    turn = Turn { shape: one.shape, gives_way_to }
    prove is_turn_of(turn, own, other)
    turns.push(turn)
  }

  turns
}

fn in_giving_order(shapes: [Learned]) -> List<Learned> {
  claim is_permutation(result, shapes)
  claim every i, shape in result { rank(shape, shapes) > i }

  sorted = shapes.sorted_by(shape => (not shape.is_kept, -shape.love))
  prove every i, shape in sorted { rank(shape, sorted) > i } by {
    prove rank(shape, sorted[..i + 1]) == i + 1
  }

  sorted
}

// Working out a shape's figure is slow, so it's done once.
type Outlined { shape: Learned, figure: Figure }
  claim identical(@figure, figure_taught_by(@shape.lessons))

fn outlined(shapes: [Learned]) -> List<Outlined> {
  claim result.size == shapes.size and every i, each in result { each.shape == shapes[i] }

  shapes.map(shape => Outlined { shape, figure: figure_taught_by(shape.lessons) })
}

fn Outlined.looks_like(self, other: Outlined) -> Bool {
  claim result == are_alike(@shape.lessons, other.shape.lessons)

  @shape.lessons == other.shape.lessons or look_alike(@figure, other.figure)
}

fn Outlined.look_alikes_in(self, others: [Outlined]) -> List<Outlined> {
  claim every alike in result {
    are_alike(@shape.lessons, alike.shape.lessons)
      and any each in others { each.shape == alike.shape }
  }

  claim every each in others {
    not are_alike(@shape.lessons, each.shape.lessons)
      or any alike in result { alike.shape == each.shape }
  }

  others.filter(each => @looks_like(each))
}

// A turn gives nothing if its shape, or one that it gives way to, has been given.
fn once_each(turns: [Turn]) -> List<Learned> {
  claim result.size <= turns.size and are_all_different(result) and comes_from_turns(result, turns)
  claim every i, turn in turns { is_met_by_then(i, turn, result) }

  var given = List<Learned>()
  for turn in turns {
    if not given.any(heir => turn.is_met_by(heir.lessons)) { given.push(turn.gift()) }
  }

  given
}

// Gives each shape a name of its own, and a mark if it stands for one that was kept.
fn heirs_of(given: [Learned], turns: [Turn]) -> List<Learned> {
  claim result.size == given.size
  claim every i, heir in result {
    identical(heir.lessons, given[i].lessons) and heir.love == given[i].love
  }

  claim every i in 0..result.size { has_own_name(i, result) }
  claim every i, heir in result { heir.is_kept == has_kept_turn(given[i].lessons, turns) }

  var heirs = List<Learned>()
  for shape in given {
    is_kept = turns.any(turn => turn.shape.is_kept and turn.is_met_by(shape.lessons))
    heirs.push(Learned { ..shape, name: numbered(shape.name, names_in(heirs)), is_kept })
  }

  heirs
}

// While too many are kept, the least loved loses its mark, or the last listed of equals.
fn with_marks_to_limit(heirs: [Learned]) -> List<Learned> {
  claim kept_count(result) <= 4 and has_lost_only_marks(result, heirs)

  var shapes = heirs.list()
  while kept_count(shapes) > max_kept {
    invariant has_lost_only_marks(shapes, heirs)

    least = least_loved_kept(shapes) else panic("some are kept")
    shapes[least].is_kept = false
  }

  shapes
}

fn least_loved_kept(shapes: [Learned]) -> Int? {
  claim if result is some(least) { is_last_of_least_loved(least, shapes) }

  var least: Int? = none
  for i, shape in shapes {
    invariant if least is some(best) {
      is_last_of_least_loved(best, shapes[..i])
    } else {
      every other in shapes[..i] { not other.is_kept }
    }

    if not shape.is_kept { continue }
    if least is some(best) and shapes[best].love < shape.love { continue }
    least = i
  }

  least
}

// The latest drawings of each bowl, newest first. A drawing that both remember is given once.
pub fn mixed_memories(first: [Memory], second: [Memory], room: Size) -> List<Memory> {
  claim result.size <= room
  claim every memory in result { first.has(memory) or second.has(memory) }
  claim result.size == room
    or every memory in first + second { is_remembered(memory.drawing, result) }
  claim every i, memory in first { 2 * i >= room or is_remembered(memory.drawing, result) }
  claim every i, memory in second { 2 * i + 1 >= room or is_remembered(memory.drawing, result) }
  claim every later, memory in result { not is_remembered(memory.drawing, result[..later]) }
  claim every i in 1..result.size { result[i - 1].fed_at.ms() >= result[i].fed_at.ms() }

  var mixed = List<Memory>()
  offered = alternating(first, second)
  for at, memory in offered {
    invariant every i in 0..at {
      (mixed.size == room and i >= room) or is_remembered(offered[i].drawing, mixed)
    }

    is_new = not mixed.any(other => other.drawing == memory.drawing)
    if mixed.size < room and is_new { mixed.push(memory) }
  }

  mixed.sorted_by(memory => -memory.fed_at.ms())
}

fn alternating<T: Copy + Equal>(first: [T], second: [T]) -> List<T> {
  claim every item in result { first.has(item) or second.has(item) }
  claim result.size == first.size + second.size
  claim every i, item in first { result[i + min(i, second.size)] == item }
  claim every i, item in second { result[i + min(i + 1, first.size)] == item }

  var items = List<T>()
  for i in 0..max(first.size, second.size) {
    invariant items.size == min(i, first.size) + min(i, second.size)
    invariant every j in 0..min(i, first.size) { items[j + min(j, second.size)] == first[j] }
    invariant every j in 0..min(i, second.size) { items[j + min(j + 1, first.size)] == second[j] }

    if i < first.size { items.push(first[i]) }
    if i < second.size { items.push(second[i]) }
  }

  items
}
