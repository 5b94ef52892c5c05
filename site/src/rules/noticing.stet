// Finds the pieces of a drawing that the sea has no shape for, and has seen before.
import ./figure { Figure }
import ./fitting { recalls, resembles }
import ./fragments { Fragment, notable_fragments }
import ./lessons { Lesson, Memory, figure_taught_by, lessons_needed }
import ./shapes { Shape }

// A piece that might become a shape. Its first lesson is from the drawing that it was noticed in.
pub data Notion { lessons: List<Lesson> }

pub fn Notion.figure(self) -> Figure { figure_taught_by(@lessons) }
pub fn Notion.is_ripe(self) -> Bool { @lessons.size == lessons_needed }

spec fn is_like(first: Lesson, other: Lesson) -> Bool {
  recalls(first.figure(), other.fragment.figure(other.memory.drawing))
}

// The first lesson is from the newest drawing. Each of the others is from a drawing that the sea
// remembers, and points to a piece of it that's like the first.
pub spec fn is_traceable(lessons: [Lesson], newest: Memory, earlier: [Memory]) -> Bool {
  lessons.size >= 1 and lessons[0].memory == newest and every i in 1..lessons.size {
    earlier.has(lessons[i].memory) and is_like(lessons[0], lessons[i])
  }
}

// The notions that a drawing stirs. The most often seen come first, and then the largest.
pub fn notions_in(newest: Memory, earlier: [Memory], vocabulary: [Shape]) -> List<Notion> {
  claim every notion in result { is_traceable(notion.lessons, newest, earlier) }

  var notions = new_fragments(newest, vocabulary)
    .map(fragment => { Notion { lessons: [Lesson { memory: newest, fragment }] } })

  for memory in earlier {
    invariant every notion in notions { is_traceable(notion.lessons, newest, earlier) }

    pieces = notable_fragments(memory.drawing).map(each => (each, each.figure(memory.drawing)))
    for edit notion in notions {
      invariant every other in notions { is_traceable(other.lessons, newest, earlier) }

      if notion.sighting_in(memory, pieces, vocabulary) is some(lesson) {
        notion.lessons.push(lesson)
      }
    }
  }

  // Three wobbly circles may each look new, and yet have only a circle in common.
  var unknown = List<Notion>()
  for notion in notions {
    invariant every kept in unknown { is_traceable(kept.lessons, newest, earlier) }

    if not is_known(notion.figure(), vocabulary) { unknown.push(notion) }
  }

  unknown.sorted_by(notion => -notion.lessons.size)
}

// A drawing counts once, however often it's fed and however many times it has the piece.
fn Notion.sighting_in(
  self,
  memory: Memory,
  pieces: [(Fragment, Figure)],
  vocabulary: [Shape],
) -> Lesson? {
  proved require every piece in pieces { identical(piece.1, piece.0.figure(memory.drawing)) }
  claim if result is some(lesson) { lesson.memory == memory and is_like(@lessons[0], lesson) }

  if @is_ripe() or @lessons.any(lesson => lesson.memory.drawing == memory.drawing) { return none }
  sought = @lessons[0].figure()
  for (fragment, seen) in pieces {
    if recalls(sought, seen) and not is_known(seen, vocabulary) {
      return Lesson { memory, fragment }
    }
  }

  none
}

// The first few notions that look different, since a cat's two ears stir the same one twice.
pub fn unlike_notions(notions: [Notion], count: Int) -> List<Notion> {
  var kept = List<Notion>()
  for notion in notions {
    if kept.size == count { break }
    if not kept.any(other => recalls(other.figure(), notion.figure())) { kept.push(notion) }
  }

  kept
}

fn is_known(figure: Figure, vocabulary: [Shape]) -> Bool {
  vocabulary.any(shape => resembles(shape.figure, figure))
}

fn new_fragments(memory: Memory, vocabulary: [Shape]) -> List<Fragment> {
  fragments = notable_fragments(memory.drawing)
  known = fragments.filter(each => is_known(each.figure(memory.drawing), vocabulary))
  fragments.filter(each => not known.any(familiar => accounts_for(familiar, each)))
}

// A sea that knows a triangle needn't learn its corners, and one that knows a pot with a handle
// needn't learn that pot again with a spout.
fn accounts_for(known: Fragment, other: Fragment) -> Bool {
  if known.limb is none and other.limb is none {
    return known.spine.stroke == other.spine.stroke
      and known.spine.first <= other.spine.first
      and other.spine.last <= known.spine.last
  }

  known.limb is not none
    and other.limb is not none
    and known.stretches().any(stretch => other.stretches().has(stretch))
}
