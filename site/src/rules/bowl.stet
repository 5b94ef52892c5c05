// One bowl of the sea. Only this file can change a bowl, so it's here that the rules are kept.
import json { Json }
import ./drawing { Drawing }
import ./dreams { Dream, dream_up }
import ./fitting { look_alike }
import ./lessons {
  Learned, Lesson, Love, Memory, Sunken, figure_taught_by, has_own_name, is_among, is_remembered,
  kept_count, max_kept, max_love, names_in,
}
import ./mixing {
  are_all_different, has_favorites, has_inherited_marks, has_kept_shapes, has_no_pair_twice,
  has_own_heir, is_heir, mixed_memories, mixed_shapes, stands_for_just,
}
import ./names { coin_name, numbered }
import ./noticing { Notion, has_lesson_from, has_shape_to_teach, is_traceable, notions_in }
import ./sculpting { sculpt }
import ./shapes { Shape, innate_count, innate_shapes }
import ./visits { Absence, Visits, max_dreams }

pub const vocabulary_size = 12
pub const max_memories = 24
pub const max_sunken = 9
const max_learned = vocabulary_size - innate_count

// A new shape starts with some love, which gives it time to prove useful.
const first_love = 300

pub type Bowl {
  pub readonly name: Text,
  pub readonly filled_at: Moment,
  // The names of the bowls that it was poured from, if it was.
  pub readonly parents: List<Text> = [],
  pub readonly learned: List<Learned> = [],
  // Which of the twelve colors each place has. A shape takes its color along when it moves.
  pub readonly colors: List<Int> = [0, 1, 2, 3, 4, 5, 6, 7, 8, 9, 10, 11],
  // The last shapes to sink, newest first.
  pub readonly deep: List<Sunken> = [],
  // The latest drawings, newest first.
  pub readonly memories: List<Memory> = [],
  // The latest dreams, newest first.
  pub readonly dreams: List<Dream> = [],
  pub readonly visited_at: Moment,
}
  claim @learned.size <= max_learned
  claim kept_count(@learned) <= max_kept
  // allow(slow-guard): the loop runs only if there are just twelve.
  claim @colors.size == vocabulary_size
    and every i, color in @colors { 0 <= color < vocabulary_size and not @colors[..i].has(color) }
  claim @deep.size <= max_sunken
  claim @memories.size <= max_memories
  claim @dreams.size <= max_dreams
  claim every dream in @dreams { dream.fits(innate_count + @learned.size) }
  // A shape never leaves its bowl while it's kept.
  claim every method {
    every shape in old @learned { not shape.is_kept or is_among(shape, @learned) }
  }
  // Only a feeding puts a drawing in a bowl, so one that's rubbed out stays out. The other three
  // are private steps, which are handed what they add.
  claim every method except [feed, remember, learn, sink] {
    every drawing: Drawing { not holds(self, drawing) or holds(old self, drawing) }
  }

pub Bowl is Json { is_saved = true }

// The drawing is somewhere in the bowl, and so would be in its bottle.
spec fn holds(bowl: Bowl, drawing: Drawing) -> Bool {
  is_remembered(drawing, bowl.memories) or has_taught(drawing, bowl)
}

spec fn has_taught(drawing: Drawing, bowl: Bowl) -> Bool {
  (any shape in bowl.learned { has_lesson_from(shape.lessons, drawing) })
    or any shape in bowl.deep { has_lesson_from(shape.lessons, drawing) }
}

// Where a shape has joined the vocabulary, the name of any that sank to make room, and the name of
// any that this pushed out of the deep.
pub data Growth { slot: Int, forgotten: Text?, lost: Text? = none }

// Why a bowl won't do as it's asked.
pub type Refusal = keeps_enough | is_kept | knows_one_like_it(name: Text)

// Why a drawing can't be rubbed out. It may have taught shapes that the sea knows, or sunken ones.
pub type Indelible = has_gone | has_taught(known: List<Text>, sunken: List<Text>)

// Letting a shape go would push this one out of the deep, and nobody has agreed to that.
pub data WouldLose { oldest: Sunken }

pub fn Bowl.new(name: Str, now: Moment) -> Bowl { Bowl { name, filled_at: now, visited_at: now } }

// Starts a third bowl with a ladle from each of two others, which stay as they were.
pub fn pour(first: Bowl, second: Bowl, name: Str, now: Moment) -> Bowl {
  // Each shape is a parent's, and comes with its love. One that both know comes once.
  claim every heir in result.learned {
    any shape in first.learned + second.learned { is_heir(heir, shape) }
  }

  claim are_all_different(result.learned)
  claim has_no_pair_twice(result.learned, first.learned, second.learned)
  claim every i in 0..result.learned.size { has_own_name(i, result.learned) }

  // Every shape has an heir, and no heir stands for two that one bowl has apart.
  claim has_an_heir_for_each(result, first.learned) and has_an_heir_for_each(result, second.learned)

  // None of a parent's first four is left out.
  claim has_favorites(result.learned, first.learned, 4)
  claim has_favorites(result.learned, second.learned, 4)

  // No kept shape is left out, and four at most stay marked.
  claim has_kept_shapes(result.learned, first.learned)
  claim has_kept_shapes(result.learned, second.learned)
  claim has_inherited_marks(result.learned, first.learned, second.learned)

  // Its deep has the shapes that found no room, and nothing from the parents' deeps.
  claim result.deep.is_empty() or result.learned.size == max_learned
  claim every sunken in result.deep {
    any shape in first.learned + second.learned { sunken.lessons == shape.lessons }
  }

  claim every memory in result.memories {
    first.memories.has(memory) or second.memories.has(memory)
  }

  // A drawing is left out only for lack of room, and never one of a parent's latest twelve.
  claim result.memories.size == 24 or every memory in first.memories + second.memories {
    is_remembered(memory.drawing, result.memories)
  }

  claim every i, memory in first.memories {
    i >= 12 or is_remembered(memory.drawing, result.memories)
  }

  claim every i, memory in second.memories {
    i >= 12 or is_remembered(memory.drawing, result.memories)
  }

  claim every i, memory in result.memories {
    not is_remembered(memory.drawing, result.memories[..i])
  }

  claim every drawing: Drawing {
    not holds(result, drawing) or holds(first, drawing) or holds(second, drawing)
  }

  claim result.parents == [first.name, second.name]

  mixture = mixed_shapes(first.learned, second.learned, max_learned)
  deep = mixture.left_over.map(shape => shape.sunken())
  prove every i, shape in mixture.left_over { identical(deep[i].lessons, shape.lessons) }
  Bowl {
    name,
    filled_at: now,
    parents: [first.name, second.name],
    learned: mixture.shapes,
    deep,
    memories: mixed_memories(first.memories, second.memories, max_memories),
    visited_at: now,
  }
}

spec fn has_an_heir_for_each(third: Bowl, parent: [Learned]) -> Bool {
  every shape in parent {
    has_own_heir(shape, parent, third.learned)
      or any heir in third.deep { stands_for_just(heir.lessons, shape, parent) }
  }
}

// The innate shapes, and then the learned ones.
pub fn Bowl.vocabulary(self) -> List<Shape> {
  claim result.size <= 12
  claim result.size == innate_count + @learned.size
  claim every i, innate in innate_shapes() { identical(result[i], innate) }
  claim every i, each in @learned {
    if each.shape() returns shape { identical(result[innate_count + i], shape) }
  }

  innate_shapes() + @learned.map(each => each.shape())
}

// What's stirring after the latest drawing.
pub fn Bowl.notions(self) -> List<Notion> {
  newest = @memories.first() else return []
  notions_in(newest, @memories[1..], @vocabulary())
}

// The sea learns at most one shape from each feeding, and gives none if it learned nothing.
pub fn Bowl.feed(edit self, drawing: Drawing, now: Moment) -> Growth? {
  spec fed = Memory { drawing, fed_at: now, bowl_name: old @name }
  spec earlier = (old @memories).filter(other => other.drawing != drawing)

  // Every shape keeps its lessons, apart from a new one, whose lessons are drawings that were fed.
  claim every i, shape in @learned {
    if result?.slot == innate_count + i {
      is_traceable(shape.lessons, fed, old @memories)
    } else {
      i < old @learned.size and shape.lessons == (old @learned)[i].lessons
    }
  }

  claim @learned.size == min(old @learned.size + (if result is none { 0 } else { 1 }), max_learned)
  claim every memory in @memories { memory == fed or (old @memories).has(memory) }

  // No other drawing gets into the bowl, so none that was rubbed out returns.
  claim every other: Drawing {
    other == drawing or not holds(self, other) or holds(old self, other)
  }

  // The drawing becomes the newest of the last 24, and is there once however often it's fed.
  claim @memories == [fed] + earlier[..min(earlier.size, 23)]

  // It learns a shape if a new piece has turned up in three of those drawings, and not otherwise.
  claim (result is not none) == has_shape_to_teach(fed, @memories[1..], (old self).vocabulary())

  // A shape that stays keeps its name and its mark. Kept or not, its love follows how much of the
  // drawing it explains.
  claim every i, shape in old @learned {
    result?.slot == innate_count + i
      or (@learned[i].name == shape.name
        and @learned[i].is_kept == shape.is_kept
        and @learned[i].love == love_after(old self, i, drawing))
  }

  // A new shape isn't kept, and is given a name that no other had.
  claim every i, shape in @learned {
    if result?.slot == innate_count + i {
      not shape.is_kept
        and has_own_name(i, @learned)
        and every other in old @learned { other.name != shape.name }
    }
  }

  // A new shape takes a free place if there is one.
  claim if result is some(growth) and old @learned.size < max_learned {
    growth.slot == innate_count + old @learned.size and growth.forgotten is none
  }

  // Otherwise it takes the place of the least loved that isn't kept, or of the first among equals.
  claim if result is some(growth) and old @learned.size == max_learned {
    spec gone = growth.slot - innate_count
    0 <= gone < max_learned
      and growth.forgotten == (old @learned)[gone].name
      and not (old @learned)[gone].is_kept
      and every i, shape in @learned {
        i == gone or outlasts(shape, i, love_after(old self, gone, drawing), gone)
      }
  }

  // A forgotten shape sinks with its drawings, and nothing else changes the deep.
  claim if result is none or old @learned.size < max_learned { @deep == old @deep }
  claim if result is some(growth) and old @learned.size == max_learned {
    @deep == with_newest((old @learned)[growth.slot - innate_count], old @deep)
  }

  // No shape leaves the deep unless it's reported lost, and nothing else is reported lost.
  claim if result?.lost is some(name) {
    @deep.size == old @deep.size
      and name == (old @deep).last()?.name
      and @deep[1..] == (old @deep)[..@deep.size - 1]
      and result?.forgotten == @deep[0].name
  } else {
    every sunken in old @deep { @deep.has(sunken) }
  }

  // The dreams of a forgotten shape fade, so none comes to show the new one. The others stay.
  claim if result is none { @dreams == old @dreams }
  claim if result is some(growth) {
    @dreams == (old @dreams).filter(dream => not dream.uses(growth.slot))
  }

  // Only waking restarts the sea's clock, so no dream that it's owed is lost.
  claim identical(self, Bowl {
    ..old self,
    learned: @learned,
    deep: @deep,
    memories: @memories,
    dreams: @dreams,
  })

  vocabulary = @vocabulary()
  @admire(drawing)
  newest = Memory { drawing, fed_at: now, bowl_name: @name }
  @remember(newest)
  notion = try notions_in(newest, @memories[1..], vocabulary).first_where(each => each.is_ripe())
  prove is_traceable(notion.lessons, fed, @memories[1..])
  prove is_traceable(notion.lessons, fed, old @memories)
  name = coin_name(drawing, names_in(@learned))

  // allow(slow-guard): it compares three drawings, once for each shape that's learned.
  @learn(Learned { name, lessons: notion.lessons, love: first_love })
}

// Love is a running average of how much of each drawing a shape explains, in thousandths.
spec fn love_after(bowl: Bowl, position: Int, drawing: Drawing) -> Int {
  require 0 <= position < bowl.learned.size

  explained = sculpt(bowl.vocabulary(), drawing)
    .filter(piece => piece.offer.placement.slot == innate_count + position)
    .sum(piece => piece.explains)
  (bowl.learned[position].love * 7 + explained * 1000 / drawing.ink()) / 8
}

fn Bowl.admire(edit self, drawing: Drawing) {
  claim identical(self, Bowl { ..old self, learned: @learned })
  claim @learned.size == old @learned.size
  claim every i, shape in old @learned {
    @learned[i].name == shape.name
      and @learned[i].is_kept == shape.is_kept
      and identical(@learned[i].lessons, shape.lessons)
      and @learned[i].love == love_after(old self, i, drawing)
  }

  pieces = sculpt(@vocabulary(), drawing)
  for i, edit shape in @learned {
    own = pieces.filter(piece => piece.offer.placement.slot == innate_count + i)
    share = own.sum(piece => piece.explains) * max_love / drawing.ink()
    shape.love = (shape.love * 7 + share) / 8
  }
}

fn Bowl.remember(edit self, memory: Memory) {
  @memories.retain(other => other.drawing != memory.drawing)
  @memories.insert(0, memory)
  @memories.truncate(max_memories)
}

pub fn Bowl.remembers(self, drawing: Drawing) -> Bool {
  @memories.any(memory => memory.drawing == drawing)
}

// A shape can't be parted from the drawings that taught it, so those have to stay while it does.
pub fn Bowl.check_can_rub_out(self, drawing: Drawing) {
  known = @learned.filter(shape => comes_from(shape.lessons, drawing)).map(shape => shape.name)
  sunken = @deep.filter(shape => comes_from(shape.lessons, drawing)).map(shape => shape.name)
  if not known.is_empty() or not sunken.is_empty() { fail Indelible.has_taught(known, sunken) }
  if not @remembers(drawing) { fail Indelible.has_gone }
}

fn comes_from(lessons: [Lesson], drawing: Drawing) -> Bool {
  lessons.any(lesson => lesson.memory.drawing == drawing)
}

pub fn Bowl.rub_out(edit self, drawing: Drawing) {
  claim fails == (has_taught(drawing, old self) or not is_remembered(drawing, old @memories))
  claim if fails { identical(self, old self) }

  // It's nowhere in the bowl, and no other drawing is lost.
  claim if succeeds { not holds(self, drawing) }
  claim every memory in old @memories { memory.drawing == drawing or @memories.has(memory) }

  // The others keep their order and their dates, and none fills the gap.
  claim if succeeds {
    @memories == (old @memories).filter(memory => memory.drawing != drawing)
  }

  // It isn't a feeding, or a visit.
  claim identical(self, Bowl { ..old self, memories: @memories })

  @check_can_rub_out(drawing)
  @memories.retain(memory => memory.drawing != drawing)
}

// The place of the shape that a full bowl would forget, if love stayed as it is.
pub fn Bowl.next_to_go(self) -> Int? {
  claim (result is none) == (@learned.size < max_learned)
  claim if result is some(slot) {
    spec gone = slot - innate_count
    0 <= gone < max_learned
      and not @learned[gone].is_kept
      and every i, shape in @learned { i == gone or outlasts(shape, i, @learned[gone].love, gone) }
  }

  if @learned.size < max_learned { return none }
  innate_count + (least_loved_unkept(@learned) else panic("a full bowl can't keep every shape"))
}

// The shape at this position stays longer than an unkept one with that love and position would.
spec fn outlasts(shape: Learned, position: Int, other_love: Int, other_position: Int) -> Bool {
  shape.is_kept
    or shape.love > other_love
    or (shape.love == other_love and position > other_position)
}

// In a full vocabulary, the new shape takes the place of the next to go, which sinks. The dreams of
// that one fade.
fn Bowl.learn(edit self, shape: Learned) -> Growth {
  require not shape.is_kept

  slot = @next_to_go() else {
    @learned.push(shape)
    return Growth { slot: innate_count + @learned.size - 1, forgotten: none }
  }

  @dreams.retain(dream => not dream.uses(slot))
  forgotten = replace(edit @learned[slot - innate_count], shape)
  lost = @deep.get(max_sunken - 1).map(oldest => copy oldest.name)
  @sink(forgotten)
  Growth { slot, forgotten: forgotten.name, lost }
}

fn Bowl.sink(edit self, shape: Learned) {
  claim @deep == with_newest(shape, old @deep)

  @deep.insert(0, shape.sunken())
  @deep.truncate(max_sunken)
}

// The deep once this shape has sunk. A tenth pushes the oldest out.
spec fn with_newest(shape: Learned, deep: [Sunken]) -> [Sunken] {
  [shape.sunken()] + deep[..min(deep.size, 8)]
}

// Marks a learned shape as kept, or takes its mark away.
pub fn Bowl.set_kept(edit self, slot: Int, is_kept: Bool) {
  require innate_count <= slot < innate_count + @learned.size
  spec position = slot - innate_count
  spec shape = (old @learned)[position]
  claim fails == (is_kept and not shape.is_kept and kept_count(old @learned) == 4)
  claim if fails { identical(self, old self) }
  claim identical(self, Bowl { ..old self, learned: @learned })
  claim if succeeds {
    @learned == (old @learned).with_item_at(position, Learned { ..shape, is_kept })
  }

  if @learned[slot - innate_count].is_kept == is_kept { return }
  if is_kept and kept_count(@learned) == max_kept { fail Refusal.keeps_enough }
  @learned[slot - innate_count].is_kept = is_kept
}

// Sinks a learned shape. If that would push another out of the deep, the caller has to name it.
pub fn Bowl.let_go(edit self, slot: Int, may_lose: Sunken?) {
  require innate_count <= slot < innate_count + @learned.size
  spec position = slot - innate_count
  spec shape = (old @learned)[position]
  claim fails == (shape.is_kept or (old @deep.size == 9 and may_lose != (old @deep)[8]))
  claim if fails { identical(self, old self) }
  claim if succeeds {
    @learned == (old @learned)[..position] + (old @learned)[position + 1..]
      and @deep == with_newest(shape, old @deep)
  }

  // Nothing goes for good but what was named.
  claim every sunken in old @deep { @deep.has(sunken) or may_lose == sunken }

  // Every other shape keeps its color.
  claim if succeeds {
    every i in 0..innate_count + @learned.size {
      @colors[i] == (old @colors)[if i < slot { i } else { i + 1 }]
    }
  }

  // Its dreams fade, and the others follow their shapes.
  claim if succeeds {
    @dreams == (old @dreams).filter(dream => not dream.uses(slot)).map(dream => dream.without(slot))
  }

  // No dream comes to show another shape, or another color.
  claim every dream in @dreams {
    any was in old @dreams { looks_the_same(dream, self, was, old self) }
  }

  // It isn't a feeding, or a visit.
  claim identical(self, Bowl {
    ..old self,
    learned: @learned,
    colors: @colors,
    deep: @deep,
    dreams: @dreams,
  })

  if @learned[slot - innate_count].is_kept { fail Refusal.is_kept }
  if @deep.get(max_sunken - 1) is some(oldest) and may_lose != oldest { fail WouldLose { oldest } }

  @dreams = @dreams.filter(dream => not dream.uses(slot)).map(dream => dream.without(slot))
  gone = @learned.remove(slot - innate_count)

  // Its color goes to the first free place, so it has that again if it comes straight back.
  color = @colors.remove(slot)
  @colors.insert(innate_count + @learned.size, color)
  @sink(gone)
}

spec fn looks_the_same(dream: Dream, bowl: Bowl, was: Dream, earlier: Bowl) -> Bool {
  dream.form == was.form
    and dream.seed == was.seed
    and dream.dreamed_at == was.dreamed_at
    and is_same_shape(dream.body, bowl, was.body, earlier)
    and is_same_shape(dream.limb, bowl, was.limb, earlier)
    and is_same_shape(dream.trim, bowl, was.trim, earlier)
}

spec fn is_same_shape(slot: Int, bowl: Bowl, was: Int, earlier: Bowl) -> Bool {
  bowl.colors.get(slot) == earlier.colors.get(was)
    and if was < innate_count {
      slot == was
    } else {
      bowl.learned.get(slot - innate_count) == earlier.learned.get(was - innate_count)
    }
}

// Moves the shape at this position in the deep into the vocabulary.
pub fn Bowl.bring_back(edit self, depth: Int) -> Growth {
  require 0 <= depth < @deep.size
  spec risen = (old @deep)[depth]
  spec others = (old @deep)[..depth] + (old @deep)[depth + 1..]
  claim fails == any known in (old self).vocabulary() {
    look_alike(figure_taught_by(risen.lessons), known.figure)
  }

  claim if fails { identical(self, old self) }

  // It takes a free place. Otherwise it swaps with the next to go, and the deep loses nothing.
  claim if succeeds {
    if (old self).next_to_go() is some(slot) {
      result == Growth { slot, forgotten: (old @learned)[slot - innate_count].name }
        and @learned.size == old @learned.size
        and @deep == [(old @learned)[slot - innate_count].sunken()] + others
    } else {
      result == Growth { slot: innate_count + old @learned.size, forgotten: none }
        and @learned.size == old @learned.size + 1
        and @deep == others
    }
  }

  // It has its drawings, a new shape's love and no mark. Its name changes only if that's taken.
  claim if succeeds {
    spec shape = @learned[result.slot - innate_count]
    shape.lessons == risen.lessons
      and shape.love == 300
      and not shape.is_kept
      and has_own_name(result.slot - innate_count, @learned)
      and (shape.name == risen.name or names_in(@learned).has(risen.name))
  }

  // The other shapes stay as they were, and so do their colors and their dreams.
  claim if succeeds {
    @dreams == (old @dreams).filter(dream => not dream.uses(result.slot))
      and every i, shape in old @learned { result.slot == innate_count + i or @learned[i] == shape }
  }

  claim identical(self, Bowl { ..old self, learned: @learned, deep: @deep, dreams: @dreams })

  figure = figure_taught_by(@deep[depth].lessons)
  if @vocabulary().first_where(known => look_alike(figure, known.figure)) is some(shape) {
    fail Refusal.knows_one_like_it(shape.name)
  }

  sunken = @deep.remove(depth)
  growth = @learn(Learned { name: sunken.name, lessons: sunken.lessons, love: first_love })
  @rename_shape(growth.slot, sunken.name)
  growth
}

pub fn Bowl.rename(edit self, name: Str) {
  claim identical(self, Bowl { ..old self, name })

  @name = name
}

// A name that another shape has gets a number.
pub fn Bowl.rename_shape(edit self, slot: Int, name: Str) {
  require innate_count <= slot < innate_count + @learned.size
  claim identical(self, Bowl { ..old self, learned: @learned })
  claim @learned.size == old @learned.size
  claim has_own_name(slot - innate_count, @learned)
  claim every i, shape in @learned { shape.lessons == (old @learned)[i].lessons }
  claim every i, shape in old @learned {
    @learned[i]
      == if innate_count + i == slot { Learned { ..shape, name: @learned[i].name } } else { shape }
  }

  claim @learned[slot - innate_count].name == name
    or any other, taken in names_in(old @learned) { other != slot and taken == name }

  var others = names_in(@learned)
  _ = others.remove(slot)
  @learned[slot - innate_count].name = numbered(name, others)
}

// Begins a visit, and returns how many dreams the sea has had since the last one.
pub fn Bowl.wake(edit self, now: Moment, seed: u32) -> Int {
  claim identical(self, Bowl { ..old self, dreams: @dreams, visited_at: now })

  // It dreams once for each ten minutes, up to four times, and the oldest dreams make room.
  claim result == ((now - old @visited_at).ms() / 600_000).clamp(0, 4) and @visited_at == now
  claim @dreams.size == min(old @dreams.size + result, 8)
  claim every i in result..@dreams.size { @dreams[i] == (old @dreams)[i - result] }

  count = @dream_through(Absence { from: @visited_at, until: now, seed })
  @visited_at = now
  count
}

// Has the dreams of visits that were kept apart from it, just as if it had been woken at each.
pub fn Bowl.catch_up(edit self, visits: Visits) {
  claim identical(self, Bowl { ..old self, dreams: @dreams, visited_at: visits.latest })

  for absence in visits.absences { _ = @dream_through(absence) }
  @visited_at = visits.latest
}

// Spreads its dreams evenly over the absence, and returns how many they are.
fn Bowl.dream_through(edit self, absence: Absence) -> Int {
  count = absence.dream_count()
  interval = (absence.until - absence.from) / (count + 1)
  vocabulary = @vocabulary()
  var dreams = copy @dreams
  for i in 1..=count {
    dreams.insert(0, dream_up(vocabulary, absence.seed +% u32(i), absence.from + interval * i))
  }

  dreams.truncate(max_dreams)
  @dreams = dreams
  count
}

fn least_loved_unkept(shapes: [Learned]) -> Int? {
  var least: Int? = none
  for i, shape in shapes {
    if shape.is_kept { continue }
    if least is some(best) and shapes[best].love <= shape.love { continue }
    least = i
  }

  least
}
