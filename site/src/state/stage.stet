// What the open bowl is raising. The pieces are always worked out from that bowl's vocabulary as
// it is now, so they can't be left over from another bowl, or from a shape that's been forgotten.
import browser
import ../rules/bowl
import ../rules/choosing { Piece, Placement }
import ../rules/drawing { Drawing }
import ../rules/dreams { Dream, dream_up }
import ../rules/lessons { Lesson, Sunken }
import ../rules/sculpting { sculpt }
import ../rules/shapes { innate_count }
import ../scene/colors { water_hue }
import ../scene/foam { parts_of }
import ./desk
import ./shelf
import ./storeroom

const daydream_time = 9s

// A daydream is made up while someone watches, and isn't kept.
pub type Showing = daydream(seed: u32) | past_dream(Dream) | copy_of(Drawing)

// A shape, by its color and what taught it, since another tab may move it to another place, or give
// its color to a new one.
pub data Tenant { color: Int, lessons: List<Lesson> }

fn tenant_of(slot: Int) -> Tenant {
  Tenant {
    color: shelf.colors[slot],
    lessons: shelf.bowl.learned.get(slot - innate_count)?.lessons else [],
  }
}

// Where the shape is now, unless it has left the vocabulary.
fn slot_of(tenant: Tenant) -> Int? {
  slot = try shelf.colors.find(tenant.color)
  if tenant_of(slot) == tenant { slot } else { none }
}

pub type News =
  | nothing
  | learned(shape: Tenant, forgotten: Text?, lost: Text?)
  | returned(shape: Tenant, forgotten: Text?)
  | sank(Sunken)
  | rubbing_out(Drawing)
  | rubbed_out(Drawing)
  | seen_before
  | dreamed(count: Int)
  | poured(first_hue: Int, second_hue: Int)

pub var showing = Showing.daydream(0)
var latest_news = News.nothing
var just_poured: News? = none

// The place of the shape that has just arrived.
pub live fresh: Int? = match @latest_news {
  :learned(shape, _, _) | :returned(shape, _) => slot_of(shape)
  else => none
}

pub live news: News = match @latest_news {
  :learned(_, _, _) | :returned(_, _) if @fresh is none => :nothing
  :sank(shape) if not shelf.bowl.deep.has(shape) => :nothing
  :rubbing_out(drawing) | :rubbed_out(drawing) if shelf.bowl.remembers(drawing) => :nothing
  else => @latest_news
}

// This counts what's been shown, so that the same thing can be raised twice running.
pub var act = 0

var chosen: Tenant? = none

// The shape whose origins are open, and the one that's picked out in the foam, by their places.
pub live examined: Int? = if @chosen is some(shape) { slot_of(shape) } else { none }
pub var spotlit: Int? = none

// Once a shape has moved on, its dialog and its news don't come back if it does.
task drop_what_has_lapsed {
  restart on @examined, @news

  if @examined is none { @chosen = none }
  if @news is :nothing { @latest_news = :nothing }
}

pub live pieces: List<Piece> = match @showing {
  :copy_of(drawing) => sculpt(shelf.vocabulary, drawing)
  else => []
}

pub live dream: Dream? = match @showing {
  :daydream(seed) => dream_up(shelf.vocabulary, seed, Moment.epoch())
  :past_dream(past) => shelf.bowl.dreams.first_where(each => each.is_same_as(past))
  else => none
}

live placements: List<Placement> =
  @dream?.placements(shelf.vocabulary) else @pieces.map(piece => piece.offer.placement)

pub live parts = parts_of(shelf.vocabulary, @placements)

pub fn examine(slot: Int?) { @chosen = slot.map(place => tenant_of(place)) }
pub fn spotlight(slot: Int?) { @spotlit = slot }

fn raise(showing: Showing) {
  @showing = showing
  @latest_news = :nothing
  @spotlit = none
  @act += 1
}

pub fn show(showing: Showing) {
  raise(showing)
  bring_into_sight()
}

// On a narrow screen, the bowl may be far from the button that was pressed. This waits for the new
// caption, whose height moves it.
action bring_into_sight() {
  restart if running

  await next_draw()
  document.element("canvas#bowl").scroll_into_view(block: :nearest)
}

fn new_seed() -> u32 { u32(Random.below(1 << 30)) }
pub fn doze() { show(:daydream(new_seed())) }

task keep_dozing {
  run while @showing is :daydream(_)
  restart on @act

  await sleep(daydream_time)
  raise(:daydream(new_seed()))
}

task visit {
  run while shelf.is_ready
  restart on shelf.open_key

  examine(none)
  greet()
  loop {
    wake()
    await return_to_tab()
  }
}

// A bowl begins with its latest copy. One that has just been poured shows off its new mix instead.
fn greet() {
  if @just_poured.take() is some(pouring) {
    show(:daydream(new_seed()))
    @latest_news = pouring
  } else {
    raise_latest()
  }
}

fn raise_latest() {
  if shelf.bowl.memories is [latest, ..] {
    raise(:copy_of(latest.drawing))
  } else {
    raise(:daydream(new_seed()))
  }
}

// Another tab may rub out the drawing whose copy is on show here.
task drop_copy_of_lost_drawing {
  run while @showing is :copy_of(drawing) and not shelf.bowl.remembers(drawing)

  raise_latest()
}

fn return_to_tab() {
  loop {
    await Window.wait_for(["visibilitychange"])
    if not document.hidden { break }
  }

  // A tab that has slept may have an old copy of the bowl, which is owed other dreams.
  await storeroom.read_again()
}

fn wake() {
  count = shelf.look_in(new_seed())
  if count == 0 { return }
  raise(:past_dream(shelf.bowl.dreams[0]))
  @latest_news = :dreamed(count)
}

pub fn feed() {
  drawing = desk.hand_over() else return
  is_repeat = shelf.bowl.memories.any(memory => memory.drawing == drawing)
  growth = shelf.feed(drawing)
  show(:copy_of(drawing))
  if growth is some(grown) {
    @latest_news = :learned(tenant_of(grown.slot), grown.forgotten, grown.lost)
  } else if is_repeat {
    @latest_news = :seen_before
  }
}

// Lets go of the shape that's being examined, wherever that is by now.
pub fn let_go(may_lose: Sunken?) {
  shelf.let_go(@examined else return, may_lose)
  examine(none)
  @latest_news = :sank(shelf.bowl.deep[0])
  return_to_notes()
}

pub fn bring_back(shape: Sunken) {
  growth = shelf.bring_back(shelf.bowl.deep.find(shape) else return)
  @latest_news = :returned(tenant_of(growth.slot), growth.forgotten)
  return_to_notes()
}

pub fn rub_out(drawing: Drawing) {
  shelf.rub_out(drawing)
  if @showing == :copy_of(drawing) { raise_latest() }
  @latest_news = :rubbing_out(drawing)
  show_news()
}

// The news may be of a change that has been lost.
task drop_news_after_loss {
  restart on storeroom.losses

  @latest_news = :nothing
}

// A reload would bring the drawing back until the bowl is saved, so only then is it rubbed out.
task finish_rubbing_out {
  run while @latest_news is :rubbing_out(_) and storeroom.is_saved

  if @latest_news is :rubbing_out(drawing) { @latest_news = :rubbed_out(drawing) }
}

// The focus stays in the notes, but mustn't scroll a narrow screen away from the caption.
action show_news() {
  restart if running

  await next_draw()
  document.element(".notebook [role=tabpanel]").focus(prevent_scroll: true)
  bring_into_sight()
}

// A dialog gives the focus back to the card that opened it, but that shape's card has gone.
action return_to_notes() {
  restart if running

  await next_draw()
  Window.focus_match(".notebook [role=tabpanel]", 0)
}

pub fn pour(first_key: Str, second_key: Str, name: Str) {
  first = shelf.bowl_without_visits(first_key) else return
  second = shelf.bowl_without_visits(second_key) else return
  @just_poured = :poured(water_hue(first.learned), water_hue(second.learned))
  shelf.add(bowl.pour(first, second, name, Clock.now()))
}
