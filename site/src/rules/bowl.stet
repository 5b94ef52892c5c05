// One bowl of the sea. Only this file and its parts can change a bowl, so it's here that the rules
// are kept.
import json { Json }
import ./drawing { Drawing }
import ./dreams { Dream, dream_up }
import ./fitting { look_alike }
import ./lessons {
  Learned, Lesson, Love, Memory, Sunken, figure_taught_by, has_own_name, is_among, is_remembered,
  kept_count, max_kept, max_love, names_in,
}
import ./mixing {
  are_all_different, has_favorites, has_inherited_marks, has_kept_shapes, has_no_pair_twice,
  has_own_heir, is_heir, mixed_memories, mixed_shapes, stands_for_just,
}
import ./names { coin_name, numbered }
import ./noticing { Notion, has_lesson_from, has_shape_to_teach, is_traceable, notions_in }
import ./sculpting { sculpt }
import ./shapes { Shape, innate_count, innate_shapes }
import ./visits { Absence, Visits, max_dreams }

part bowl/feeding, bowl/making_room, bowl/fates, bowl/rubbing, bowl/waking, bowl/pouring

// Each limit is a bare number in some claim, on purpose. A slip in its constant then fails a proof,
// where a claim that named the constant would slip with it. The other claims can use the name.
pub const vocabulary_size = 12
pub const max_memories = 24
pub const max_sunken = 9
const max_learned = vocabulary_size - innate_count

// A new shape starts with some love, which gives it time to prove useful.
const first_love = 300

pub type Bowl {
  pub readonly name: Text,
  pub readonly filled_at: Moment,
  // The names of the bowls that it was poured from, if it was.
  pub readonly parents: List<Text> = [],
  pub readonly learned: List<Learned> = [],
  // Which of the twelve colors each place has. A shape takes its color along when it moves.
  pub readonly colors: List<Int> = [0, 1, 2, 3, 4, 5, 6, 7, 8, 9, 10, 11],
  // The last shapes to sink, newest first.
  pub readonly deep: List<Sunken> = [],
  // The latest drawings, newest first.
  pub readonly memories: List<Memory> = [],
  // The latest dreams, newest first.
  pub readonly dreams: List<Dream> = [],
  pub readonly visited_at: Moment,
}
  claim @learned.size <= max_learned
  claim kept_count(@learned) <= max_kept
  // allow(slow-guard): the loop runs only if there are just twelve.
  claim @colors.size == vocabulary_size
    and every i, color in @colors { 0 <= color < vocabulary_size and not @colors[..i].has(color) }
  claim @deep.size <= max_sunken
  claim @memories.size <= max_memories
  claim @dreams.size <= max_dreams
  claim every dream in @dreams { dream.fits(innate_count + @learned.size) }
  // A shape never leaves its bowl while it's kept.
  claim every method {
    every shape in old @learned { not shape.is_kept or is_among(shape, @learned) }
  }
  // Only a feeding puts a drawing in a bowl, so one that's rubbed out stays out. The other three
  // are private steps, which are handed what they add.
  claim every method except [feed, remember, admit, sink] {
    every drawing: Drawing { not holds(self, drawing) or holds(old self, drawing) }
  }

pub Bowl is Json { is_saved = true }

// The drawing is somewhere in the bowl, and so would be in its bottle.
spec fn holds(bowl: Bowl, drawing: Drawing) -> Bool {
  is_remembered(drawing, bowl.memories) or is_in_a_lesson(drawing, bowl)
}

spec fn is_in_a_lesson(drawing: Drawing, bowl: Bowl) -> Bool {
  (any shape in bowl.learned { has_lesson_from(shape.lessons, drawing) })
    or any shape in bowl.deep { has_lesson_from(shape.lessons, drawing) }
}

pub fn Bowl.new(name: Str, now: Moment) -> Bowl { Bowl { name, filled_at: now, visited_at: now } }

// The innate shapes, and then the learned ones.
pub fn Bowl.vocabulary(self) -> List<Shape> {
  claim result.size <= 12
  claim result.size == innate_count + @learned.size
  claim every i, innate in innate_shapes() { identical(result[i], innate) }
  claim every i, each in @learned {
    if each.shape() returns shape { identical(result[innate_count + i], shape) }
  }

  innate_shapes() + @learned.map(each => each.shape())
}

// The shape in this place of the vocabulary, unless that's innate or vacant.
pub fn Bowl.learned_at(self, slot: Int) -> read Learned? { @learned.get(slot - innate_count) }

pub fn Bowl.remembers(self, drawing: Drawing) -> Bool {
  @memories.any(memory => memory.drawing == drawing)
}

pub fn Bowl.rename(edit self, name: Str) {
  claim identical(self, Bowl { ..old self, name })

  @name = name
}

// A name that another shape has gets a number.
pub fn Bowl.rename_shape(edit self, slot: Int, name: Str) {
  require innate_count <= slot < innate_count + @learned.size
  claim identical(self, Bowl { ..old self, learned: @learned })
  claim @learned.size == old @learned.size
  claim has_own_name(slot - innate_count, @learned)
  claim every i, shape in @learned { shape.lessons == (old @learned)[i].lessons }
  claim every i, shape in old @learned {
    @learned[i]
      == if innate_count + i == slot { Learned { ..shape, name: @learned[i].name } } else { shape }
  }

  claim @learned[slot - innate_count].name == name
    or any other, taken in names_in(old @learned) { other != slot and taken == name }

  var others = names_in(@learned)
  _ = others.remove(slot)
  @learned[slot - innate_count].name = numbered(name, others)
}
