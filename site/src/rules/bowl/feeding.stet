// What a feeding does to a bowl.
part of bowl

// The sea learns at most one shape from each feeding, and gives none if it learned nothing.
pub fn Bowl.feed(edit self, drawing: Drawing, now: Moment) -> Growth? {
  spec fed = Memory { drawing, fed_at: now, bowl_name: old @name }
  spec earlier = (old @memories).filter(other => other.drawing != drawing)

  // Every shape keeps its lessons, apart from a new one, whose lessons are drawings that were fed.
  claim every i, shape in @learned {
    if result?.slot == innate_count + i {
      is_traceable(shape.lessons, fed, old @memories)
    } else {
      i < old @learned.size and shape.lessons == (old @learned)[i].lessons
    }
  }

  claim @learned.size == min(old @learned.size + (if result is none { 0 } else { 1 }), max_learned)
  claim every memory in @memories { memory == fed or (old @memories).has(memory) }

  // No other drawing gets into the bowl, so none that was rubbed out returns.
  claim every other: Drawing {
    other == drawing or not holds(self, other) or holds(old self, other)
  }

  // The drawing becomes the newest of the last 24, and is there once however often it's fed.
  claim @memories == [fed] + earlier[..min(earlier.size, 23)]

  // It learns a shape if a new piece has turned up in three of those drawings, and not otherwise.
  claim (result is not none) == has_shape_to_teach(fed, @memories[1..], (old self).vocabulary())

  // A shape that stays keeps its name and its mark. Kept or not, its love follows how much of the
  // drawing it explains.
  claim every i, shape in old @learned {
    result?.slot == innate_count + i
      or (@learned[i].name == shape.name
        and @learned[i].is_kept == shape.is_kept
        and @learned[i].love == love_after(old self, i, drawing))
  }

  // A new shape isn't kept, and is given a name that no other had.
  claim every i, shape in @learned {
    if result?.slot == innate_count + i {
      not shape.is_kept
        and has_own_name(i, @learned)
        and every other in old @learned { other.name != shape.name }
    }
  }

  // A new shape takes a free place if there is one.
  claim if result is some(growth) and old @learned.size < max_learned {
    growth.slot == innate_count + old @learned.size and growth.forgotten is none
  }

  // Otherwise it takes the place of the least loved that isn't kept, or of the first among equals.
  claim if result is some(growth) and old @learned.size == max_learned {
    spec gone = growth.slot - innate_count
    0 <= gone < max_learned
      and growth.forgotten == (old @learned)[gone].name
      and not (old @learned)[gone].is_kept
      and every i, shape in @learned {
        i == gone or outlasts(shape, i, love_after(old self, gone, drawing), gone)
      }
  }

  // A forgotten shape sinks with its drawings, and nothing else changes the deep.
  claim if result is none or old @learned.size < max_learned { @deep == old @deep }
  claim if result is some(growth) and old @learned.size == max_learned {
    @deep == with_newest((old @learned)[growth.slot - innate_count], old @deep)
  }

  // No shape leaves the deep unless it's reported lost, and nothing else is reported lost.
  claim if result?.lost is some(name) {
    @deep.size == old @deep.size
      and name == (old @deep).last()?.name
      and @deep[1..] == (old @deep)[..@deep.size - 1]
      and result?.forgotten == @deep[0].name
  } else {
    every sunken in old @deep { @deep.has(sunken) }
  }

  // The dreams of a forgotten shape fade, so none comes to show the new one. The others stay.
  claim if result is none { @dreams == old @dreams }
  claim if result is some(growth) {
    @dreams == (old @dreams).filter(dream => not dream.uses(growth.slot))
  }

  // Only waking restarts the sea's clock, so no dream that it's owed is lost.
  claim identical(self, Bowl {
    ..old self,
    learned: @learned,
    deep: @deep,
    memories: @memories,
    dreams: @dreams,
  })

  vocabulary = @vocabulary()
  @admire(drawing)
  newest = Memory { drawing, fed_at: now, bowl_name: @name }
  @remember(newest)

  // These are the same as `@notions()`, since noticing looks at outlines and never at love. But
  // that isn't proved, so this uses the vocabulary that the claims name, from before love moved.
  notion = try notions_in(newest, @memories[1..], vocabulary).first_where(each => each.is_ripe())
  prove is_traceable(notion.lessons, fed, @memories[1..])
  prove is_traceable(notion.lessons, fed, old @memories)
  name = coin_name(drawing, names_in(@learned))

  // allow(slow-guard): it compares three drawings, once for each shape that's learned.
  @admit(Learned { name, lessons: notion.lessons, love: first_love })
}

fn Bowl.admire(edit self, drawing: Drawing) {
  claim identical(self, Bowl { ..old self, learned: @learned })
  claim @learned.size == old @learned.size
  claim every i, shape in old @learned {
    @learned[i].name == shape.name
      and @learned[i].is_kept == shape.is_kept
      and identical(@learned[i].lessons, shape.lessons)
      and @learned[i].love == love_after(old self, i, drawing)
  }

  pieces = sculpt(@vocabulary(), drawing)
  for i, edit shape in @learned {
    own = pieces.filter(piece => piece.offer.placement.slot == innate_count + i)
    share = own.sum(piece => piece.explains) * max_love / drawing.ink()
    shape.love = (shape.love * 7 + share) / 8
  }
}

// Love is a running average of how much of each drawing a shape explains, in thousandths.
spec fn love_after(bowl: Bowl, position: Int, drawing: Drawing) -> Int {
  require 0 <= position < bowl.learned.size

  explained = sculpt(bowl.vocabulary(), drawing)
    .filter(piece => piece.offer.placement.slot == innate_count + position)
    .sum(piece => piece.explains)
  (bowl.learned[position].love * 7 + explained * 1000 / drawing.ink()) / 8
}

fn Bowl.remember(edit self, memory: Memory) {
  @memories.retain(other => other.drawing != memory.drawing)
  @memories.insert(0, memory)
  @memories.truncate(max_memories)
}

// What's stirring after the latest drawing.
pub fn Bowl.notions(self) -> List<Notion> {
  newest = @memories.first() else return []
  notions_in(newest, @memories[1..], @vocabulary())
}
