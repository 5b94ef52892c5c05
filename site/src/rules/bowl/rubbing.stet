// Taking a drawing out of a bowl for good.
part of bowl

// Why a drawing can't be rubbed out. It may have taught shapes that the sea knows, or sunken ones.
pub type Indelible = has_gone | has_taught(known: List<Text>, sunken: List<Text>)

pub fn Bowl.rub_out(edit self, drawing: Drawing) {
  claim fails == (is_in_a_lesson(drawing, old self) or not is_remembered(drawing, old @memories))
  claim if fails { identical(self, old self) }

  // It's nowhere in the bowl, and no other drawing is lost.
  claim if succeeds { not holds(self, drawing) }
  claim every memory in old @memories { memory.drawing == drawing or @memories.has(memory) }

  // The others keep their order and their dates, and none fills the gap.
  claim if succeeds {
    @memories == (old @memories).filter(memory => memory.drawing != drawing)
  }

  // It isn't a feeding, or a visit.
  claim identical(self, Bowl { ..old self, memories: @memories })

  @check_can_rub_out(drawing)
  @memories.retain(memory => memory.drawing != drawing)
}

// A shape can't be parted from the drawings that taught it, so those have to stay while it does.
pub fn Bowl.check_can_rub_out(self, drawing: Drawing) {
  known = @learned.filter(shape => comes_from(shape.lessons, drawing)).map(shape => shape.name)
  sunken = @deep.filter(shape => comes_from(shape.lessons, drawing)).map(shape => shape.name)
  if not known.is_empty() or not sunken.is_empty() { fail Indelible.has_taught(known, sunken) }
  if not @remembers(drawing) { fail Indelible.has_gone }
}

fn comes_from(lessons: [Lesson], drawing: Drawing) -> Bool {
  lessons.any(lesson => lesson.memory.drawing == drawing)
}
