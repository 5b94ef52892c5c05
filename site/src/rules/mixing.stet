// What a third bowl gets from the two that are poured into it.
import ./figure { Figure }
import ./fitting { look_alike }
import ./lessons {
  Learned, Lesson, Memory, figure_taught_by, has_own_name, is_among, is_remembered, kept_count,
  max_kept, names_in,
}
import ./names { numbered }

// The same shape with the same love, whatever it's called.
pub spec fn is_heir(heir: Learned, shape: Learned) -> Bool {
  heir.lessons == shape.lessons and heir.love == shape.love
}

// The same drawings taught the two shapes, or else they look alike.
spec fn are_alike(a: [Lesson], b: [Lesson]) -> Bool {
  a == b or look_alike(figure_taught_by(a), figure_taught_by(b))
}

// The heir is this shape of the parent's, or else looks like it and like none of the others.
pub spec fn stands_for_just(heir: [Lesson], shape: Learned, parent: [Learned]) -> Bool {
  heir == shape.lessons or every other in parent {
    are_alike(other.lessons, heir) == (other.lessons == shape.lessons)
  }
}

pub spec fn has_own_heir(shape: Learned, parent: [Learned], mixed: [Learned]) -> Bool {
  any heir in mixed { stands_for_just(heir.lessons, shape, parent) }
}

// It has the first shapes that the parent gives, up to this many. One that ties for last may be
// out.
pub spec fn has_favorites(mixed: [Learned], parent: [Learned], count: Int) -> Bool {
  every shape in parent {
    has_own_heir(shape, parent, mixed) or rank(shape, parent) > count
  }
}

pub spec fn has_kept_shapes(mixed: [Learned], parent: [Learned]) -> Bool {
  every shape in parent { not shape.is_kept or has_own_heir(shape, parent, mixed) }
}

// A parent gives its kept shapes and then its others, best loved first.
spec fn rank(shape: Learned, shapes: [Learned]) -> Int {
  shapes.count(other => if other.is_kept == shape.is_kept {
    other.love >= shape.love
  } else {
    other.is_kept
  })
}

// A shape gives way to its look-alikes in the other bowl, unless one of them also looks like
// another in its own. If the other bowl has that very shape, it needs no look-alike.
spec fn gives_way(shape: Learned, own: [Learned], other: [Learned]) -> Bool {
  not is_among(shape, other) and every alike in other {
    not are_alike(shape.lessons, alike.lessons) or stands_for_just(alike.lessons, shape, own)
  }
}

// This parent kept the shape, or one that gives way to it.
spec fn is_kept_by(own: [Learned], heir: [Lesson], other: [Learned]) -> Bool {
  any shape in own { shape.is_kept and passes_to(heir, shape, own, other) }
}

spec fn passes_to(heir: [Lesson], shape: Learned, own: [Learned], other: [Learned]) -> Bool {
  shape.lessons == heir
    or (gives_way(shape, own, other) and any alike in other {
      alike.lessons == heir and are_alike(shape.lessons, alike.lessons)
    })
}

spec fn counts_as_kept(heir: [Lesson], first: [Learned], second: [Learned]) -> Bool {
  is_kept_by(first, heir, second) or is_kept_by(second, heir, first)
}

// Just the shapes that count as kept are marked, or else the four best loved of them, with ties to
// the one that's listed first.
pub spec fn has_inherited_marks(mixed: [Learned], first: [Learned], second: [Learned]) -> Bool {
  kept_count(mixed) <= 4 and every i, heir in mixed {
    if heir.is_kept {
      counts_as_kept(heir.lessons, first, second)
    } else {
      not counts_as_kept(heir.lessons, first, second) or is_outdone(i, mixed)
    }
  }
}

spec fn is_outdone(position: Int, shapes: [Learned]) -> Bool {
  require 0 <= position < shapes.size

  kept_count(shapes) >= 4 and every i, other in shapes {
    not other.is_kept
      or other.love > shapes[position].love
      or (other.love == shapes[position].love and i < position)
  }
}

pub spec fn are_all_different(shapes: [Learned]) -> Bool {
  every later, shape in shapes { not is_among(shape, shapes[..later]) }
}

// Two shapes that look only like each other are one shape, which both bowls know.
spec fn are_a_pair(a: Learned, b: Learned, first: [Learned], second: [Learned]) -> Bool {
  a.lessons != b.lessons
    and stands_for_just(a.lessons, b, second)
    and stands_for_just(b.lessons, a, first)
}

pub spec fn has_no_pair_twice(mixed: [Learned], first: [Learned], second: [Learned]) -> Bool {
  every a in first {
    every b in second {
      not (are_a_pair(a, b, first, second) and is_among(a, mixed) and is_among(b, mixed))
    }
  }
}

// The shapes that found room, and those that didn't, best loved first.
pub data Mixture { shapes: List<Learned>, left_over: List<Learned> }

// The bowls take turns to give their shapes. One that both know is given once.
pub fn mixed_shapes(first: [Learned], second: [Learned], room: Size) -> Mixture {
  spec mixed = result.shapes
  spec left_over = result.left_over
  claim mixed.size <= room and mixed.size + left_over.size <= first.size + second.size
  claim left_over.is_empty() or mixed.size == room
  claim every heir in mixed + left_over {
    any shape in first + second { is_heir(heir, shape) }
  }

  claim every shape in first {
    has_own_heir(shape, first, mixed) or has_own_heir(shape, first, left_over)
  }

  claim every shape in second {
    has_own_heir(shape, second, mixed) or has_own_heir(shape, second, left_over)
  }

  claim has_favorites(mixed, first, room / 2) and has_favorites(mixed, second, room / 2)
  claim kept_count(first) > room / 2 or has_kept_shapes(mixed, first)
  claim kept_count(second) > room / 2 or has_kept_shapes(mixed, second)
  claim are_all_different(mixed) and has_no_pair_twice(mixed, first, second)
  claim every i in 0..mixed.size { has_own_name(i, mixed) }
  claim has_inherited_marks(mixed, first, second)
  claim every i in 1..left_over.size { left_over[i - 1].love >= left_over[i].love }

  (firsts, seconds) = (turns_of(first, second), turns_of(second, first))
  turns = alternating(firsts, seconds)
  given = once_each(turns)
  count = min(given.size, room)
  shapes = with_marks_to_limit(heirs_of(given[..count], turns))
  rest = given[count..].sorted_by(shape => -shape.love)
  prove every i, heir in shapes {
    identical(heir.lessons, given[i].lessons) and heir.love == given[i].love
  }

  prove every turn in turns {
    is_turn_of(turn, first, second) or is_turn_of(turn, second, first)
  }

  prove every heir in given { first.has(heir) or second.has(heir) }
  prove every i, turn in turns {
    is_met_in(turn, shapes) or (i >= room and is_met_in(turn, rest))
  } by {
    prove is_met_by_then(i, turn, given)
  }

  proof gives_each_shape(firsts, first, second, shapes, rest, room / 2)
  proof gives_each_shape(seconds, second, first, shapes, rest, room / 2)
  prove every a in first {
    every b in second {
      not (are_a_pair(a, b, first, second) and is_among(a, given) and is_among(b, given))
    }
  } by {
    gives_one_of(a, b, first, second, turns, given)
  }

  prove every heir in shapes { is_among(heir, given) }
  prove every heir in shapes {
    has_kept_turn(heir.lessons, turns) == counts_as_kept(heir.lessons, first, second)
  } by {
    marks_by_turns(heir.lessons, firsts, first, second)
    marks_by_turns(heir.lessons, seconds, second, first)
  }

  Mixture { shapes, left_over: rest }
}

// A bowl's turn to give a shape, and the shapes of the other bowl that it gives way to.
data Turn { shape: Learned, gives_way_to: List<Learned> }

fn Turn.is_met_by(self, heir: [Lesson]) -> Bool {
  @shape.lessons == heir or @gives_way_to.any(alike => alike.lessons == heir)
}

// If two shapes would give way to each other, the one whose turn comes first stays. A shape can't
// stand for several, so then it gives its turn to the first of them.
fn Turn.gift(self) -> Learned {
  if @gives_way_to.size > 1 { @gives_way_to[0] } else { @shape }
}

// Working out a shape's figure is slow, so it's done once.
type Outlined { shape: Learned, figure: Figure }
  claim identical(@figure, figure_taught_by(@shape.lessons))

fn outlined(shapes: [Learned]) -> List<Outlined> {
  claim result.size == shapes.size and every i, each in result { each.shape == shapes[i] }

  shapes.map(shape => Outlined { shape, figure: figure_taught_by(shape.lessons) })
}

fn Outlined.looks_like(self, other: Outlined) -> Bool {
  claim result == are_alike(@shape.lessons, other.shape.lessons)

  @shape.lessons == other.shape.lessons or look_alike(@figure, other.figure)
}

fn turns_of(own: [Learned], other: [Learned]) -> List<Turn> {
  claim result.size == own.size and are_turns_of(result, own, other)

  (ours, theirs) = (outlined(in_giving_order(own)), outlined(in_giving_order(other)))
  prove has_just(ours, own) and has_just(theirs, other)
  var turns = List<Turn>()
  for at, one in ours {
    invariant turns.size == at
    invariant every i, turn in turns {
      turn.shape == ours[i].shape and is_turn_of(turn, own, other)
    }

    look_alikes = theirs.filter(each => one.looks_like(each))
    is_shared = look_alikes.any(alike => alike.shape.lessons == one.shape.lessons)
    is_tangled = look_alikes.any(alike => {
      ours.any(rival => rival.shape.lessons != one.shape.lessons and rival.looks_like(alike))
    })

    prove is_tangled == any alike in look_alikes { has_rival(one, alike, ours) }
    prove are_look_alikes(look_alikes, one.shape, other)
    proof gives_way_unless_tangled(one, look_alikes, ours, own, other)
    gives_way_to = if is_shared or is_tangled { [] } else { look_alikes.map(alike => alike.shape) }
    turn = Turn { shape: one.shape, gives_way_to }
    prove is_turn_of(turn, own, other)
    turns.push(turn)
  }

  turns
}

// The look-alike also looks like another shape of this one's bowl.
spec fn has_rival(one: Outlined, alike: Outlined, ours: [Outlined]) -> Bool {
  any rival in ours {
    rival.shape.lessons != one.shape.lessons and are_alike(rival.shape.lessons, alike.shape.lessons)
  }
}

spec fn are_look_alikes(look_alikes: [Outlined], shape: Learned, other: [Learned]) -> Bool {
  (every alike in look_alikes {
    other.has(alike.shape) and are_alike(shape.lessons, alike.shape.lessons)
  })
    and every each in other {
      not are_alike(shape.lessons, each.lessons) or any alike in look_alikes { alike.shape == each }
    }
}

proof fn gives_way_unless_tangled(
  one: Outlined,
  look_alikes: [Outlined],
  ours: [Outlined],
  own: [Learned],
  other: [Learned],
) {
  require has_just(ours, own) and are_look_alikes(look_alikes, one.shape, other)
  claim gives_way(one.shape, own, other) == every alike in look_alikes {
    alike.shape.lessons != one.shape.lessons and not has_rival(one, alike, ours)
  }

  prove every alike in look_alikes {
    alike.shape.lessons == one.shape.lessons
      or has_rival(one, alike, ours) != stands_for_just(alike.shape.lessons, one.shape, own)
  }
}

spec fn has_just(outlines: [Outlined], shapes: [Learned]) -> Bool {
  (every each in outlines { shapes.has(each.shape) }) and every shape in shapes {
    any each in outlines { each.shape == shape }
  }
}

spec fn is_turn_of(turn: Turn, own: [Learned], other: [Learned]) -> Bool {
  own.has(turn.shape)
    and if gives_way(turn.shape, own, other) {
      (every alike in turn.gives_way_to {
        other.has(alike) and are_alike(turn.shape.lessons, alike.lessons)
      })
        and every alike in other {
          not are_alike(turn.shape.lessons, alike.lessons) or turn.gives_way_to.has(alike)
        }
    } else {
      turn.gives_way_to.is_empty()
    }
}

spec fn are_turns_of(turns: [Turn], own: [Learned], other: [Learned]) -> Bool {
  (every i, turn in turns { is_turn_of(turn, own, other) and rank(turn.shape, own) > i })
    and every shape in own {
      any turn in turns { turn.shape == shape }
    }
}

spec fn is_met_in(turn: Turn, heirs: [Learned]) -> Bool {
  any heir in heirs { turn.is_met_by(heir.lessons) }
}

spec fn is_met_by_then(last: Int, turn: Turn, given: [Learned]) -> Bool {
  any i, heir in given { i <= last and turn.is_met_by(heir.lessons) }
}

spec fn comes_from_turns(given: [Learned], turns: [Turn]) -> Bool {
  every later, heir in given {
    any turn in turns { turn.gift() == heir and not is_met_in(turn, given[..later]) }
  }
}

// A turn gives nothing if its shape, or one that it gives way to, has been given.
fn once_each(turns: [Turn]) -> List<Learned> {
  claim result.size <= turns.size and are_all_different(result) and comes_from_turns(result, turns)
  claim every i, turn in turns { is_met_by_then(i, turn, result) }

  var given = List<Learned>()
  for turn in turns {
    if not given.any(heir => turn.is_met_by(heir.lessons)) { given.push(turn.gift()) }
  }

  given
}

proof fn gives_each_shape(
  turns: [Turn],
  own: [Learned],
  other: [Learned],
  mixed: [Learned],
  left_over: [Learned],
  count: Int,
) {
  require are_turns_of(turns, own, other)
  require every i, turn in turns {
    is_met_in(turn, mixed) or (i >= count and is_met_in(turn, left_over))
  }

  claim every shape in own {
    has_own_heir(shape, own, mixed) or has_own_heir(shape, own, left_over)
  }

  claim has_favorites(mixed, own, count)
  claim kept_count(own) > count or has_kept_shapes(mixed, own)

  prove every turn in turns {
    every heir in mixed + left_over {
      if turn.is_met_by(heir.lessons) { stands_for_just(heir.lessons, turn.shape, own) }
    }
  }
}

// Whichever turn gives one of a pair would be met by the other.
proof fn meets_both(turn: Turn, a: Learned, b: Learned, own: [Learned], other: [Learned]) {
  require own.has(a) and other.has(b) and are_a_pair(a, b, own, other)
  require is_turn_of(turn, own, other)
  claim if turn.gift().lessons == a.lessons or turn.gift().lessons == b.lessons {
    turn.is_met_by(a.lessons) and turn.is_met_by(b.lessons)
  }

  prove not is_among(a, other) and not is_among(b, own)
  prove every alike in other {
    are_alike(a.lessons, alike.lessons) == are_alike(alike.lessons, a.lessons)
  }

  prove if turn.gift().lessons == a.lessons or turn.gift().lessons == b.lessons {
    turn.shape.lessons == a.lessons
  }
}

proof fn gives_one_of(
  a: Learned,
  b: Learned,
  first: [Learned],
  second: [Learned],
  turns: [Turn],
  given: [Learned],
) {
  require first.has(a) and second.has(b) and comes_from_turns(given, turns)
  require every turn in turns {
    is_turn_of(turn, first, second) or is_turn_of(turn, second, first)
  }

  claim not (are_a_pair(a, b, first, second) and is_among(a, given) and is_among(b, given))

  if not are_a_pair(a, b, first, second) { return }
  prove every turn in turns {
    if turn.gift().lessons == a.lessons or turn.gift().lessons == b.lessons {
      turn.is_met_by(a.lessons) and turn.is_met_by(b.lessons)
    }
  } by {
    // It's the same for either bowl's turn.
    if is_turn_of(turn, first, second) {
      meets_both(turn, a, b, first, second)
    } else {
      meets_both(turn, b, a, second, first)
    }
  }
}

spec fn has_kept_turn(heir: [Lesson], turns: [Turn]) -> Bool {
  any turn in turns { turn.shape.is_kept and turn.is_met_by(heir) }
}

proof fn marks_by_turns(heir: [Lesson], turns: [Turn], own: [Learned], other: [Learned]) {
  require are_turns_of(turns, own, other)
  claim has_kept_turn(heir, turns) == is_kept_by(own, heir, other)

  prove every turn in turns {
    turn.is_met_by(heir) == passes_to(heir, turn.shape, own, other)
  }
}

// Gives each shape a name of its own, and a mark if it stands for one that was kept.
fn heirs_of(given: [Learned], turns: [Turn]) -> List<Learned> {
  claim result.size == given.size
  claim every i, heir in result {
    identical(heir.lessons, given[i].lessons) and heir.love == given[i].love
  }

  claim every i in 0..result.size { has_own_name(i, result) }
  claim every i, heir in result { heir.is_kept == has_kept_turn(given[i].lessons, turns) }

  var heirs = List<Learned>()
  for shape in given {
    is_kept = turns.any(turn => turn.shape.is_kept and turn.is_met_by(shape.lessons))
    heirs.push(Learned { ..shape, name: numbered(shape.name, names_in(heirs)), is_kept })
  }

  heirs
}

// While too many are kept, the least loved loses its mark, or the last listed of equals.
fn with_marks_to_limit(heirs: [Learned]) -> List<Learned> {
  claim kept_count(result) <= 4 and has_lost_only_marks(result, heirs)

  var shapes = heirs.list()
  while kept_count(shapes) > max_kept {
    invariant has_lost_only_marks(shapes, heirs)

    least = least_loved_kept(shapes) else panic("some are kept")
    shapes[least].is_kept = false
  }

  shapes
}

spec fn has_lost_only_marks(shapes: [Learned], heirs: [Learned]) -> Bool {
  shapes.size == heirs.size and every i, shape in shapes {
    identical(shape, Learned { ..heirs[i], is_kept: shape.is_kept })
      and (shape.is_kept == heirs[i].is_kept or (heirs[i].is_kept and is_outdone(i, shapes)))
  }
}

spec fn is_last_of_least_loved(least: Int, shapes: [Learned]) -> Bool {
  0 <= least < shapes.size and shapes[least].is_kept and every i, other in shapes {
    not other.is_kept
      or other.love > shapes[least].love
      or (other.love == shapes[least].love and i <= least)
  }
}

fn least_loved_kept(shapes: [Learned]) -> Int? {
  claim if result is some(least) { is_last_of_least_loved(least, shapes) }

  var least: Int? = none
  for i, shape in shapes {
    invariant if least is some(best) {
      is_last_of_least_loved(best, shapes[..i])
    } else {
      every other in shapes[..i] { not other.is_kept }
    }

    if not shape.is_kept { continue }
    if least is some(best) and shapes[best].love < shape.love { continue }
    least = i
  }

  least
}

// The latest drawings of each bowl, newest first. A drawing that both remember is given once.
pub fn mixed_memories(first: [Memory], second: [Memory], room: Size) -> List<Memory> {
  claim result.size <= room
  claim every memory in result { first.has(memory) or second.has(memory) }
  claim result.size == room
    or every memory in first + second { is_remembered(memory.drawing, result) }
  claim every i, memory in first { 2 * i >= room or is_remembered(memory.drawing, result) }
  claim every i, memory in second { 2 * i + 1 >= room or is_remembered(memory.drawing, result) }
  claim every later, memory in result { not is_remembered(memory.drawing, result[..later]) }
  claim every i in 1..result.size { result[i - 1].fed_at.ms() >= result[i].fed_at.ms() }

  var mixed = List<Memory>()
  offered = alternating(first, second)
  for at, memory in offered {
    invariant every i in 0..at {
      (mixed.size == room and i >= room) or is_remembered(offered[i].drawing, mixed)
    }

    is_new = not mixed.any(other => other.drawing == memory.drawing)
    if mixed.size < room and is_new { mixed.push(memory) }
  }

  mixed.sorted_by(memory => -memory.fed_at.ms())
}

fn in_giving_order(shapes: [Learned]) -> List<Learned> {
  claim is_permutation(result, shapes)
  claim every i, shape in result { rank(shape, shapes) > i }

  sorted = shapes.sorted_by(shape => (not shape.is_kept, -shape.love))
  prove every i, shape in sorted { rank(shape, sorted) > i } by {
    prove rank(shape, sorted[..i + 1]) == i + 1
  }

  sorted
}

fn alternating<T: Copy + Equal>(first: [T], second: [T]) -> List<T> {
  claim every item in result { first.has(item) or second.has(item) }
  claim result.size == first.size + second.size
  claim every i, item in first { result[i + min(i, second.size)] == item }
  claim every i, item in second { result[i + min(i + 1, first.size)] == item }

  var items = List<T>()
  for i in 0..max(first.size, second.size) {
    invariant items.size == min(i, first.size) + min(i, second.size)
    invariant every j in 0..min(i, first.size) { items[j + min(j, second.size)] == first[j] }
    invariant every j in 0..min(i, second.size) { items[j + min(j + 1, first.size)] == second[j] }

    if i < first.size { items.push(first[i]) }
    if i < second.size { items.push(second[i]) }
  }

  items
}
