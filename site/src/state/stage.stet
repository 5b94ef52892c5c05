// What the open bowl is raising. The pieces are always worked out from that bowl's vocabulary as
// it is now, so they can't be left over from another bowl, or from a shape that's been forgotten.
import browser
import ../rules/bowl
import ../rules/choosing { Piece, Placement }
import ../rules/drawing { Drawing }
import ../rules/dreams { Dream, dream_up }
import ../rules/lessons { Sunken }
import ../rules/sculpting { sculpt }
import ../scene/colors { water_hue }
import ../scene/foam { parts_of }
import ./desk
import ./examined
import ./news { News }
import ./shelf
import ./storeroom
import ./tenants { tenant_of }

const daydream_time = 9s

// A daydream is made up while someone watches, and isn't kept.
pub type Showing = daydream(seed: u32) | past_dream(Dream) | copy_of(Drawing)

pub var showing = Showing.daydream(0)
var just_poured: News? = none

// This counts what's been shown, so that the same thing can be raised twice running.
pub var act = 0

// The place of the shape that's picked out in the foam.
pub var spotlit: Int? = none

pub live pieces: List<Piece> = match @showing {
  :copy_of(drawing) => sculpt(shelf.vocabulary, drawing)
  else => []
}

pub live dream: Dream? = match @showing {
  :daydream(seed) => dream_up(shelf.vocabulary, seed, Moment.epoch())
  :past_dream(past) => shelf.bowl.dreams.first_where(each => each.is_same_as(past))
  else => none
}

live placements: List<Placement> =
  @dream?.placements(shelf.vocabulary) else @pieces.map(piece => piece.offer.placement)

pub live parts = parts_of(shelf.vocabulary, @placements)

pub fn spotlight(slot: Int?) { @spotlit = slot }

fn raise(showing: Showing) {
  @showing = showing
  news.tell(:nothing)
  @spotlit = none
  @act += 1
}

pub fn show(showing: Showing) {
  raise(showing)
  bring_into_sight()
}

// On a narrow screen, the bowl may be far from the button that was pressed. This waits for the new
// caption, whose height moves it.
action bring_into_sight() {
  restart if running

  await next_draw()
  document.element("canvas#bowl").scroll_into_view(block: :nearest)
}

fn new_seed() -> u32 { u32(Random.below(1 << 30)) }
pub fn doze() { show(:daydream(new_seed())) }

task keep_dozing {
  run while @showing is :daydream(_)
  restart on @act

  await sleep(daydream_time)
  raise(:daydream(new_seed()))
}

task visit {
  run while shelf.is_ready
  restart on shelf.open_key

  examined.close()
  greet()
  loop {
    wake()
    await return_to_tab()
  }
}

// A bowl begins with its latest copy. One that has just been poured shows off its new mix instead.
fn greet() {
  if @just_poured.take() is some(pouring) {
    show(:daydream(new_seed()))
    news.tell(pouring)
  } else {
    raise_latest()
  }
}

fn raise_latest() {
  if shelf.bowl.memories is [latest, ..] {
    raise(:copy_of(latest.drawing))
  } else {
    raise(:daydream(new_seed()))
  }
}

// Another tab may rub out the drawing whose copy is on show here.
task drop_copy_of_lost_drawing {
  run while @showing is :copy_of(drawing) and not shelf.bowl.remembers(drawing)

  raise_latest()
}

task settle_news {
  restart on news.current, storeroom.losses

  news.settle()
}

fn return_to_tab() {
  loop {
    await Window.wait_for(["visibilitychange"])
    if not document.hidden { break }
  }

  // A tab that has slept may have an old copy of the bowl, which is owed other dreams.
  await storeroom.read_again()
}

fn wake() {
  count = shelf.look_in(new_seed())
  if count == 0 { return }
  raise(:past_dream(shelf.bowl.dreams[0]))
  news.tell(:dreamed(count))
}

pub fn feed() {
  drawing = desk.hand_over() else return
  is_repeat = shelf.bowl.memories.any(memory => memory.drawing == drawing)
  growth = shelf.feed(drawing)
  show(:copy_of(drawing))
  if growth is some(grown) {
    news.tell(:learned(tenant_of(grown.slot), grown))
  } else if is_repeat {
    news.tell(:seen_before)
  }
}

// Lets go of the shape that's being examined, wherever that is by now.
pub fn let_go(may_lose: Sunken?) {
  shelf.let_go(examined.slot else return, may_lose)
  examined.close()
  news.tell(:sank(shelf.bowl.deep[0]))
  return_to_notes()
}

pub fn bring_back(shape: Sunken) {
  growth = shelf.bring_back(shelf.bowl.deep.find(shape) else return)
  news.tell(:returned(tenant_of(growth.slot), growth))
  return_to_notes()
}

pub fn rub_out(drawing: Drawing) {
  shelf.rub_out(drawing)
  if @showing == :copy_of(drawing) { raise_latest() }
  news.tell(:rubbing_out(drawing))
  show_news()
}

// The focus stays in the notes, but mustn't scroll a narrow screen away from the caption.
action show_news() {
  restart if running

  await next_draw()
  document.element(".notebook [role=tabpanel]").focus(prevent_scroll: true)
  bring_into_sight()
}

// A dialog gives the focus back to the card that opened it, but that shape's card has gone.
action return_to_notes() {
  restart if running

  await next_draw()
  Window.focus_match(".notebook [role=tabpanel]", 0)
}

pub fn pour(first_key: Str, second_key: Str, name: Str) {
  first = shelf.bowl_without_visits(first_key) else return
  second = shelf.bowl_without_visits(second_key) else return
  @just_poured = :poured(water_hue(first.learned), water_hue(second.learned))
  shelf.add(bowl.pour(first, second, name, Clock.now()))
}
