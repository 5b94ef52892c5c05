// Finds the pieces of a drawing that the sea has no shape for, and has seen before.
import ./drawing { Drawing }
import ./figure { Figure }
import ./fitting { recalls, resembles }
import ./fragments { Fragment, notable_fragments }
import ./lessons {
  Learned, Lesson, Memory, are_from_different_drawings, figure_taught_by, is_like, is_mean_of,
  lessons_needed,
}
import ./shapes { Shape }

// A piece that might become a shape. Its first lesson is from the drawing that it was noticed in.
pub data Notion { lessons: List<Lesson> }

pub fn Notion.figure(self) -> Figure { figure_taught_by(@lessons) }
pub fn Notion.is_ripe(self) -> Bool { @lessons.size == lessons_needed }

// The first lesson is from the newest drawing. Each of the others is from a drawing that the sea
// remembers, and points to a piece of it that's like the first.
pub spec fn is_traceable(lessons: [Lesson], newest: Memory, earlier: [Memory]) -> Bool {
  lessons.size >= 1 and lessons[0].memory == newest and every i in 1..lessons.size {
    earlier.has(lessons[i].memory) and is_like(lessons[0], lessons[i])
  }
}

// A newly learned shape's lessons are traceable, so all three of its pieces are in its outline.
pub proof fn leaves_no_piece_out(shape: Learned, newest: Memory, earlier: [Memory]) {
  require is_traceable(shape.lessons, newest, earlier)
  claim if shape.shape() returns taught { is_mean_of(taught.figure, shape.lessons) }
}

pub spec fn has_lesson_from(lessons: [Lesson], drawing: Drawing) -> Bool {
  any lesson in lessons { lesson.memory.drawing == drawing }
}

// The drawing has a piece that's like this lesson's, and that the sea has no shape for.
spec fn is_seen_in(drawing: Drawing, first: Lesson, vocabulary: [Shape]) -> Bool {
  any fragment in notable_fragments(drawing) {
    recalls(first.figure(), fragment.figure(drawing))
      and not is_known(fragment.figure(drawing), vocabulary)
  }
}

// The lesson's piece turns up in two more drawings, and all three are different.
spec fn recurs(first: Lesson, earlier: [Memory], vocabulary: [Shape]) -> Bool {
  any second in earlier {
    any third in earlier {
      first.memory.drawing != second.drawing
        and first.memory.drawing != third.drawing
        and second.drawing != third.drawing
        and is_seen_in(second.drawing, first, vocabulary)
        and is_seen_in(third.drawing, first, vocabulary)
    }
  }
}

// Some new piece of the newest drawing recurs, and its sightings don't blend into a known shape.
pub spec fn has_shape_to_teach(newest: Memory, earlier: [Memory], vocabulary: [Shape]) -> Bool {
  any notion in gather(newest, earlier, vocabulary) {
    notion.lessons.size >= 1
      and recurs(notion.lessons[0], earlier, vocabulary)
      and not is_known(notion.figure(), vocabulary)
  }
}

// The notions that a drawing stirs. The most often seen come first, and then the largest.
pub fn notions_in(newest: Memory, earlier: [Memory], vocabulary: [Shape]) -> List<Notion> {
  claim every notion in result { is_traceable(notion.lessons, newest, earlier) }
  claim every notion in result { are_from_different_drawings(notion.lessons) }
  claim result.any(notion => notion.is_ripe()) == has_shape_to_teach(newest, earlier, vocabulary)
  claim every i in 1..result.size { result[i - 1].lessons.size >= result[i].lessons.size }

  // Three wobbly circles may each look new, and yet have only a circle in common.
  gathered = gather(newest, earlier, vocabulary)
  var unknown = List<Notion>()
  for at, notion in gathered {
    invariant every kept in unknown { is_traceable(kept.lessons, newest, earlier) }
    invariant unknown.any(kept => kept.is_ripe()) == any other in gathered[..at] {
      other.is_ripe() and not is_known(other.figure(), vocabulary)
    }

    if not is_known(notion.figure(), vocabulary) { unknown.push(notion) }
  }

  prove unknown.any(kept => kept.is_ripe()) == has_shape_to_teach(newest, earlier, vocabulary)
  unknown.sorted_by(notion => -notion.lessons.size)
}

// Each new piece of the newest drawing, with the sightings of it in the earlier ones.
fn gather(newest: Memory, earlier: [Memory], vocabulary: [Shape]) -> List<Notion> {
  claim every notion in result { is_traceable(notion.lessons, newest, earlier) }
  claim every notion in result { are_from_different_drawings(notion.lessons) }
  claim result.size == new_fragments(newest, vocabulary).size
  claim every i, fragment in new_fragments(newest, vocabulary) {
    result[i].lessons[0].fragment == fragment
  }

  claim every notion in result {
    notion.is_ripe() == recurs(notion.lessons[0], earlier, vocabulary)
  }

  var notions = new_fragments(newest, vocabulary)
    .map(fragment => { Notion { lessons: [Lesson { memory: newest, fragment }] } })

  for at, memory in earlier {
    invariant every notion in notions { is_traceable(notion.lessons, newest, earlier) }

    pieces = notable_fragments(memory.drawing).map(each => (each, each.figure(memory.drawing)))
    for done, edit notion in notions {
      invariant every i, other in notions {
        has_sightings(other.lessons, earlier[..if i < done { at + 1 } else { at }], vocabulary)
      }

      if notion.sighting_in(memory, pieces, vocabulary) is some(lesson) {
        notion.lessons.push(lesson)
      }
    }
  }

  prove every notion in notions {
    notion.is_ripe() == recurs(notion.lessons[0], earlier, vocabulary)
  } by {
    ripe_if_it_recurs(notion.lessons, earlier, vocabulary)
  }

  notions
}

// After its first, a notion has a lesson from each drawing that has its piece, until it's ripe.
spec fn has_sightings(lessons: [Lesson], searched: [Memory], vocabulary: [Shape]) -> Bool {
  1 <= lessons.size <= 3
    and are_from_different_drawings(lessons)
    and (every i in 1..lessons.size {
      searched.has(lessons[i].memory)
        and is_seen_in(lessons[i].memory.drawing, lessons[0], vocabulary)
    })
    and (lessons.size == 3 or every memory in searched {
      if is_seen_in(memory.drawing, lessons[0], vocabulary) {
        has_lesson_from(lessons, memory.drawing)
      }
    })
}

proof fn ripe_if_it_recurs(lessons: [Lesson], earlier: [Memory], vocabulary: [Shape]) {
  require has_sightings(lessons, earlier, vocabulary)
  claim (lessons.size == 3) == recurs(lessons[0], earlier, vocabulary)

  prove if lessons.size == 3 {
    earlier.has(lessons[1].memory) and earlier.has(lessons[2].memory)
  }
}

// A drawing counts once, however often it's fed and however many times it has the piece.
fn Notion.sighting_in(
  self,
  memory: Memory,
  pieces: [(Fragment, Figure)],
  vocabulary: [Shape],
) -> Lesson? {
  proved require every piece in pieces { identical(piece.1, piece.0.figure(memory.drawing)) }
  proved require @lessons.size >= 1
  proved require pieces.map(piece => piece.0) == notable_fragments(memory.drawing)
  claim if result is some(lesson) { lesson.memory == memory and is_like(@lessons[0], lesson) }
  claim (result is not none)
    == (not @is_ripe()
      and not has_lesson_from(@lessons, memory.drawing)
      and is_seen_in(memory.drawing, @lessons[0], vocabulary))

  if @is_ripe() or @lessons.any(lesson => lesson.memory.drawing == memory.drawing) { return none }
  sought = @lessons[0].figure()
  for (fragment, seen) in pieces {
    if recalls(sought, seen) and not is_known(seen, vocabulary) {
      return Lesson { memory, fragment }
    }
  }

  none
}

// The first few notions that look different, since a cat's two ears stir the same one twice.
pub fn unlike_notions(notions: [Notion], count: Int) -> List<Notion> {
  var kept = List<Notion>()
  for notion in notions {
    if kept.size == count { break }
    if not kept.any(other => recalls(other.figure(), notion.figure())) { kept.push(notion) }
  }

  kept
}

fn is_known(figure: Figure, vocabulary: [Shape]) -> Bool {
  vocabulary.any(shape => resembles(shape.figure, figure))
}

fn new_fragments(memory: Memory, vocabulary: [Shape]) -> List<Fragment> {
  // A whole stroke that the sea attends to is new, unless it resembles a shape.
  claim every fragment in notable_fragments(memory.drawing) {
    if fragment.is_whole(fragment.spine.stroke, memory.drawing) {
      result.has(fragment) == not is_known(fragment.figure(memory.drawing), vocabulary)
    }
  }

  fragments = notable_fragments(memory.drawing)
  known = fragments.filter(each => is_known(each.figure(memory.drawing), vocabulary))
  prove every each in known {
    each.is_in(memory.drawing) and is_known(each.figure(memory.drawing), vocabulary)
  }

  prove every each in fragments {
    known.has(each) == is_known(each.figure(memory.drawing), vocabulary)
  }

  // Only a whole stroke itself can account for it.
  prove every each in fragments {
    if each.is_whole(each.spine.stroke, memory.drawing) {
      known.any(familiar => accounts_for(familiar, each)) == known.has(each)
    }
  }

  fragments.filter(each => not known.any(familiar => accounts_for(familiar, each)))
}

// A sea that knows a triangle needn't learn its corners, and one that knows a pot with a handle
// needn't learn that pot again with a spout.
fn accounts_for(known: Fragment, other: Fragment) -> Bool {
  if known.limb is none and other.limb is none {
    return known.spine.stroke == other.spine.stroke
      and known.spine.first <= other.spine.first
      and other.spine.last <= known.spine.last
  }

  known.limb is not none
    and other.limb is not none
    and known.stretches().any(stretch => other.stretches().has(stretch))
}
