// Starting a third bowl from two. mixing.stet works out what it inherits.
part of bowl

// Starts a third bowl with a ladle from each of two others, which stay as they were.
pub fn pour(first: Bowl, second: Bowl, name: Str, now: Moment) -> Bowl {
  // Each shape is a parent's, and comes with its love. One that both know comes once.
  claim every heir in result.learned {
    any shape in first.learned + second.learned { is_heir(heir, shape) }
  }

  claim are_all_different(result.learned)
  claim has_no_pair_twice(result.learned, first.learned, second.learned)
  claim every i in 0..result.learned.size { has_own_name(i, result.learned) }

  // Every shape has an heir, and no heir stands for two that one bowl has apart.
  claim has_an_heir_for_each(result, first.learned) and has_an_heir_for_each(result, second.learned)

  // None of a parent's first four is left out.
  claim has_favorites(result.learned, first.learned, 4)
  claim has_favorites(result.learned, second.learned, 4)

  // No kept shape is left out, and four at most stay marked.
  claim has_kept_shapes(result.learned, first.learned)
  claim has_kept_shapes(result.learned, second.learned)
  claim has_inherited_marks(result.learned, first.learned, second.learned)

  // Its deep has the shapes that found no room, and nothing from the parents' deeps.
  claim result.deep.is_empty() or result.learned.size == max_learned
  claim every sunken in result.deep {
    any shape in first.learned + second.learned { sunken.lessons == shape.lessons }
  }

  claim every memory in result.memories {
    first.memories.has(memory) or second.memories.has(memory)
  }

  // A drawing is left out only for lack of room, and never one of a parent's latest twelve.
  claim result.memories.size == 24 or every memory in first.memories + second.memories {
    is_remembered(memory.drawing, result.memories)
  }

  claim every i, memory in first.memories {
    i >= 12 or is_remembered(memory.drawing, result.memories)
  }

  claim every i, memory in second.memories {
    i >= 12 or is_remembered(memory.drawing, result.memories)
  }

  claim every i, memory in result.memories {
    not is_remembered(memory.drawing, result.memories[..i])
  }

  claim every drawing: Drawing {
    not holds(result, drawing) or holds(first, drawing) or holds(second, drawing)
  }

  claim result.parents == [first.name, second.name]

  mixture = mixed_shapes(first.learned, second.learned, max_learned)
  deep = mixture.left_over.map(shape => shape.sunken())
  prove every i, shape in mixture.left_over { identical(deep[i].lessons, shape.lessons) }
  Bowl {
    name,
    filled_at: now,
    parents: [first.name, second.name],
    learned: mixture.shapes,
    deep,
    memories: mixed_memories(first.memories, second.memories, max_memories),
    visited_at: now,
  }
}

spec fn has_an_heir_for_each(third: Bowl, parent: [Learned]) -> Bool {
  every shape in parent {
    has_own_heir(shape, parent, third.learned)
      or any heir in third.deep { stands_for_just(heir.lessons, shape, parent) }
  }
}
