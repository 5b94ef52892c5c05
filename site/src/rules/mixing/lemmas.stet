// What the prover needs to get from mixing's steps to its claims. None of this runs.
part of mixing

spec fn are_turns_of(turns: [Turn], own: [Learned], other: [Learned]) -> Bool {
  (every i, turn in turns { is_turn_of(turn, own, other) and rank(turn.shape, own) > i })
    and every shape in own {
      any turn in turns { turn.shape == shape }
    }
}

spec fn is_turn_of(turn: Turn, own: [Learned], other: [Learned]) -> Bool {
  own.has(turn.shape)
    and if gives_way(turn.shape, own, other) {
      (every alike in turn.gives_way_to {
        other.has(alike) and are_alike(turn.shape.lessons, alike.lessons)
      })
        and every alike in other {
          not are_alike(turn.shape.lessons, alike.lessons) or turn.gives_way_to.has(alike)
        }
    } else {
      turn.gives_way_to.is_empty()
    }
}

spec fn has_just(outlines: [Outlined], shapes: [Learned]) -> Bool {
  (every each in outlines { shapes.has(each.shape) }) and every shape in shapes {
    any each in outlines { each.shape == shape }
  }
}

spec fn are_look_alikes(look_alikes: [Outlined], shape: Learned, other: [Learned]) -> Bool {
  (every alike in look_alikes {
    other.has(alike.shape) and are_alike(shape.lessons, alike.shape.lessons)
  })
    and every each in other {
      not are_alike(shape.lessons, each.lessons) or any alike in look_alikes { alike.shape == each }
    }
}

// The look-alike also looks like another shape of this one's bowl.
spec fn has_rival(one: Outlined, alike: Outlined, ours: [Outlined]) -> Bool {
  any rival in ours {
    rival.shape.lessons != one.shape.lessons and are_alike(rival.shape.lessons, alike.shape.lessons)
  }
}

proof fn gives_way_unless_tangled(
  one: Outlined,
  look_alikes: [Outlined],
  ours: [Outlined],
  own: [Learned],
  other: [Learned],
) {
  require has_just(ours, own) and are_look_alikes(look_alikes, one.shape, other)
  claim gives_way(one.shape, own, other) == every alike in look_alikes {
    alike.shape.lessons != one.shape.lessons and not has_rival(one, alike, ours)
  }

  prove every alike in look_alikes {
    alike.shape.lessons == one.shape.lessons
      or has_rival(one, alike, ours) != stands_for_just(alike.shape.lessons, one.shape, own)
  }
}

spec fn is_met_in(turn: Turn, heirs: [Learned]) -> Bool {
  any heir in heirs { turn.is_met_by(heir.lessons) }
}

spec fn is_met_by_then(last: Int, turn: Turn, given: [Learned]) -> Bool {
  any i, heir in given { i <= last and turn.is_met_by(heir.lessons) }
}

spec fn comes_from_turns(given: [Learned], turns: [Turn]) -> Bool {
  every later, heir in given {
    any turn in turns { turn.gift() == heir and not is_met_in(turn, given[..later]) }
  }
}

proof fn gives_each_shape(
  turns: [Turn],
  own: [Learned],
  other: [Learned],
  mixed: [Learned],
  left_over: [Learned],
  count: Int,
) {
  require are_turns_of(turns, own, other)
  require every i, turn in turns {
    is_met_in(turn, mixed) or (i >= count and is_met_in(turn, left_over))
  }

  claim every shape in own {
    has_own_heir(shape, own, mixed) or has_own_heir(shape, own, left_over)
  }

  claim has_favorites(mixed, own, count)
  claim kept_count(own) > count or has_kept_shapes(mixed, own)

  prove every turn in turns {
    every heir in mixed + left_over {
      if turn.is_met_by(heir.lessons) { stands_for_just(heir.lessons, turn.shape, own) }
    }
  }
}

proof fn gives_no_pair_twice(first: [Learned], second: [Learned], turns: [Turn], given: [Learned]) {
  require comes_from_turns(given, turns)
  require every turn in turns {
    is_turn_of(turn, first, second) or is_turn_of(turn, second, first)
  }

  claim has_no_pair_twice(given, first, second)

  prove every a in first {
    every b in second {
      not (are_a_pair(a, b, first, second) and is_among(a, given) and is_among(b, given))
    }
  } by {
    gives_one_of(a, b, first, second, turns, given)
  }
}

proof fn gives_one_of(
  a: Learned,
  b: Learned,
  first: [Learned],
  second: [Learned],
  turns: [Turn],
  given: [Learned],
) {
  require first.has(a) and second.has(b) and comes_from_turns(given, turns)
  require every turn in turns {
    is_turn_of(turn, first, second) or is_turn_of(turn, second, first)
  }

  claim not (are_a_pair(a, b, first, second) and is_among(a, given) and is_among(b, given))

  if not are_a_pair(a, b, first, second) { return }
  prove every turn in turns {
    if turn.gift().lessons == a.lessons or turn.gift().lessons == b.lessons {
      turn.is_met_by(a.lessons) and turn.is_met_by(b.lessons)
    }
  } by {
    // It's the same for either bowl's turn.
    if is_turn_of(turn, first, second) {
      meets_both(turn, a, b, first, second)
    } else {
      meets_both(turn, b, a, second, first)
    }
  }
}

// Whichever turn gives one of a pair would be met by the other.
proof fn meets_both(turn: Turn, a: Learned, b: Learned, own: [Learned], other: [Learned]) {
  require own.has(a) and other.has(b) and are_a_pair(a, b, own, other)
  require is_turn_of(turn, own, other)
  claim if turn.gift().lessons == a.lessons or turn.gift().lessons == b.lessons {
    turn.is_met_by(a.lessons) and turn.is_met_by(b.lessons)
  }

  prove not is_among(a, other) and not is_among(b, own)
  prove every alike in other {
    are_alike(a.lessons, alike.lessons) == are_alike(alike.lessons, a.lessons)
  }

  prove if turn.gift().lessons == a.lessons or turn.gift().lessons == b.lessons {
    turn.shape.lessons == a.lessons
  }
}

spec fn has_kept_turn(heir: [Lesson], turns: [Turn]) -> Bool {
  any turn in turns { turn.shape.is_kept and turn.is_met_by(heir) }
}

proof fn marks_by_both_turns(
  heirs: [Learned],
  turns: [Turn],
  firsts: [Turn],
  seconds: [Turn],
  first: [Learned],
  second: [Learned],
) {
  require are_turns_of(firsts, first, second) and are_turns_of(seconds, second, first)
  require every turn in turns { firsts.has(turn) or seconds.has(turn) }
  require every turn in firsts + seconds { turns.has(turn) }
  claim every heir in heirs {
    has_kept_turn(heir.lessons, turns) == counts_as_kept(heir.lessons, first, second)
  }

  prove every heir in heirs {
    has_kept_turn(heir.lessons, turns) == counts_as_kept(heir.lessons, first, second)
  } by {
    marks_by_turns(heir.lessons, firsts, first, second)
    marks_by_turns(heir.lessons, seconds, second, first)
  }
}

proof fn marks_by_turns(heir: [Lesson], turns: [Turn], own: [Learned], other: [Learned]) {
  require are_turns_of(turns, own, other)
  claim has_kept_turn(heir, turns) == is_kept_by(own, heir, other)

  prove every turn in turns {
    turn.is_met_by(heir) == passes_to(heir, turn.shape, own, other)
  }
}

spec fn has_lost_only_marks(shapes: [Learned], heirs: [Learned]) -> Bool {
  shapes.size == heirs.size and every i, shape in shapes {
    identical(shape, Learned { ..heirs[i], is_kept: shape.is_kept })
      and (shape.is_kept == heirs[i].is_kept or (heirs[i].is_kept and is_outdone(i, shapes)))
  }
}

spec fn is_last_of_least_loved(least: Int, shapes: [Learned]) -> Bool {
  0 <= least < shapes.size and shapes[least].is_kept and every i, other in shapes {
    not other.is_kept
      or other.love > shapes[least].love
      or (other.love == shapes[least].love and i <= least)
  }
}
