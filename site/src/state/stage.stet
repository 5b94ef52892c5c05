// What the open bowl is raising. The pieces are always worked out from that bowl's vocabulary as
// it is now, so they can't be left over from another bowl, or from a shape that's been forgotten.
import ../rules/choosing { Piece, Placement }
import ../rules/drawing { Drawing }
import ../rules/dreams { Dream, dream_up }
import ../rules/sculpting { sculpt }
import ../scene/foam { parts_of }
import ./attention
import ./news
import ./shelf

const daydream_time = 9s

// A daydream is made up while someone watches, and isn't kept.
pub type Showing = daydream(seed: u32) | past_dream(Dream) | copy_of(Drawing)

pub var showing = Showing.daydream(0)

// This counts what's been shown, so that the same thing can be raised twice running.
pub var act = 0

// The place of the shape that's picked out in the foam.
pub var spotlit: Int? = none

pub live pieces: List<Piece> = match @showing {
  :copy_of(drawing) => sculpt(shelf.vocabulary, drawing)
  else => []
}

pub live dream: Dream? = match @showing {
  :daydream(seed) => dream_up(shelf.vocabulary, seed, Moment.epoch())
  :past_dream(past) => shelf.bowl.dreams.first_where(each => each.is_same_as(past))
  else => none
}

live placements: List<Placement> =
  @dream?.placements(shelf.vocabulary) else @pieces.map(piece => piece.offer.placement)

pub live parts = parts_of(shelf.vocabulary, @placements)

pub fn spotlight(slot: Int?) { @spotlit = slot }

// Any news was about what it had raised before, so tell the next after this.
pub fn raise(showing: Showing) {
  @showing = showing
  news.tell(:nothing)
  @spotlit = none
  @act += 1
}

pub fn show(showing: Showing) {
  raise(showing)
  attention.bring_bowl_into_sight()
}

pub fn new_seed() -> u32 { u32(Random.below(1 << 30)) }
pub fn doze() { show(:daydream(new_seed())) }

task keep_dozing {
  run while @showing is :daydream(_)
  restart on @act

  await sleep(daydream_time)
  raise(:daydream(new_seed()))
}

pub fn raise_latest() {
  if shelf.bowl.memories is [latest, ..] {
    raise(:copy_of(latest.drawing))
  } else {
    raise(:daydream(new_seed()))
  }
}

// The drawing whose copy is on show has been rubbed out, here or in another tab.
pub live is_copy_lost = @showing is :copy_of(drawing) and not shelf.bowl.remembers(drawing)

pub fn drop_lost_copy() {
  if @is_copy_lost { raise_latest() }
}
