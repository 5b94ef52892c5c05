// The say that a player has in what the sea forgets: keeping, letting go and bringing back.
part of bowl

// Why a bowl won't do as it's asked.
pub type Refusal = keeps_enough | is_kept | knows_one_like_it(name: Text)

// Letting a shape go would push this one out of the deep, and nobody has agreed to that.
pub data WouldLose { oldest: Sunken }

// Marks a learned shape as kept, or takes its mark away.
pub fn Bowl.set_kept(edit self, slot: Int, is_kept: Bool) {
  require innate_count <= slot < innate_count + @learned.size
  spec position = slot - innate_count
  spec shape = (old @learned)[position]
  claim fails == (is_kept and not shape.is_kept and kept_count(old @learned) == 4)
  claim if fails { identical(self, old self) }
  claim identical(self, Bowl { ..old self, learned: @learned })
  claim if succeeds {
    @learned == (old @learned).with_item_at(position, Learned { ..shape, is_kept })
  }

  if @learned[slot - innate_count].is_kept == is_kept { return }
  if is_kept and kept_count(@learned) == max_kept { fail Refusal.keeps_enough }
  @learned[slot - innate_count].is_kept = is_kept
}

// Sinks a learned shape. If that would push another out of the deep, the caller has to name it.
pub fn Bowl.let_go(edit self, slot: Int, may_lose: Sunken?) {
  require innate_count <= slot < innate_count + @learned.size
  spec position = slot - innate_count
  spec shape = (old @learned)[position]
  claim fails == (shape.is_kept or (old @deep.size == 9 and may_lose != (old @deep)[8]))
  claim if fails { identical(self, old self) }
  claim if succeeds {
    @learned == (old @learned)[..position] + (old @learned)[position + 1..]
      and @deep == with_newest(shape, old @deep)
  }

  // Nothing goes for good but what was named.
  claim every sunken in old @deep { @deep.has(sunken) or may_lose == sunken }

  // Every other shape keeps its color.
  claim if succeeds {
    every i in 0..innate_count + @learned.size {
      @colors[i] == (old @colors)[if i < slot { i } else { i + 1 }]
    }
  }

  // Its dreams fade, and the others follow their shapes.
  claim if succeeds {
    @dreams == (old @dreams).filter(dream => not dream.uses(slot)).map(dream => dream.without(slot))
  }

  // No dream comes to show another shape, or another color.
  claim every dream in @dreams {
    any was in old @dreams { looks_the_same(dream, self, was, old self) }
  }

  // It isn't a feeding, or a visit.
  claim identical(self, Bowl {
    ..old self,
    learned: @learned,
    colors: @colors,
    deep: @deep,
    dreams: @dreams,
  })

  if @learned[slot - innate_count].is_kept { fail Refusal.is_kept }
  if @deep.get(max_sunken - 1) is some(oldest) and may_lose != oldest { fail WouldLose { oldest } }

  @dreams = @dreams.filter(dream => not dream.uses(slot)).map(dream => dream.without(slot))
  gone = @learned.remove(slot - innate_count)

  // Its color goes to the first free place, so it has that again if it comes straight back.
  color = @colors.remove(slot)
  @colors.insert(innate_count + @learned.size, color)
  @sink(gone)
}

spec fn looks_the_same(dream: Dream, bowl: Bowl, was: Dream, earlier: Bowl) -> Bool {
  dream.form == was.form
    and dream.seed == was.seed
    and dream.dreamed_at == was.dreamed_at
    and is_same_shape(dream.body, bowl, was.body, earlier)
    and is_same_shape(dream.limb, bowl, was.limb, earlier)
    and is_same_shape(dream.trim, bowl, was.trim, earlier)
}

spec fn is_same_shape(slot: Int, bowl: Bowl, was: Int, earlier: Bowl) -> Bool {
  bowl.colors.get(slot) == earlier.colors.get(was)
    and if was < innate_count {
      slot == was
    } else {
      bowl.learned.get(slot - innate_count) == earlier.learned.get(was - innate_count)
    }
}

// Moves the shape at this position in the deep into the vocabulary.
pub fn Bowl.bring_back(edit self, depth: Int) -> Growth {
  require 0 <= depth < @deep.size
  spec risen = (old @deep)[depth]
  spec others = (old @deep)[..depth] + (old @deep)[depth + 1..]
  claim fails == any known in (old self).vocabulary() {
    look_alike(figure_taught_by(risen.lessons), known.figure)
  }

  claim if fails { identical(self, old self) }

  // It takes a free place. Otherwise it swaps with the next to go, and the deep loses nothing.
  claim if succeeds {
    if (old self).next_to_go() is some(slot) {
      result == Growth { slot, forgotten: (old @learned)[slot - innate_count].name }
        and @learned.size == old @learned.size
        and @deep == [(old @learned)[slot - innate_count].sunken()] + others
    } else {
      result == Growth { slot: innate_count + old @learned.size, forgotten: none }
        and @learned.size == old @learned.size + 1
        and @deep == others
    }
  }

  // It has its drawings, a new shape's love and no mark. Its name changes only if that's taken.
  claim if succeeds {
    spec shape = @learned[result.slot - innate_count]
    shape.lessons == risen.lessons
      and shape.love == 300
      and not shape.is_kept
      and has_own_name(result.slot - innate_count, @learned)
      and (shape.name == risen.name or names_in(@learned).has(risen.name))
  }

  // The other shapes stay as they were, and so do their colors and their dreams.
  claim if succeeds {
    @dreams == (old @dreams).filter(dream => not dream.uses(result.slot))
      and every i, shape in old @learned { result.slot == innate_count + i or @learned[i] == shape }
  }

  claim identical(self, Bowl { ..old self, learned: @learned, deep: @deep, dreams: @dreams })

  figure = figure_taught_by(@deep[depth].lessons)
  if @vocabulary().first_where(known => look_alike(figure, known.figure)) is some(shape) {
    fail Refusal.knows_one_like_it(shape.name)
  }

  sunken = @deep.remove(depth)
  growth = @admit(Learned { name: sunken.name, lessons: sunken.lessons, love: first_love })

  // Its name may have been taken while it was away, and naming it afresh then adds a number. That
  // comes last, since a shape that has just sunk for it no longer holds a name.
  @rename_shape(growth.slot, sunken.name)
  growth
}
