// What the open bowl is raising. The pieces are always worked out from that bowl's vocabulary as
// it is now, so they can't be left over from another bowl, or from a shape that's been forgotten.
import ../rules/choosing { Piece }
import ../rules/drawing { Drawing }
import ../rules/sculpting { figure_at, sculpt }
import ../scene/foam { Part }
import ./desk
import ./shelf

pub type Showing = stillness | copy_of(Drawing)

pub type News = nothing | learned(slot: Int, forgotten: Text?) | seen_before

pub var showing = Showing.stillness
pub var news = News.nothing

pub live pieces: List<Piece> = match @showing {
  :copy_of(drawing) => sculpt(shelf.vocabulary, drawing)
  else => []
}

pub live parts = @pieces.map(piece => {
  Part {
    slot: piece.offer.placement.slot,
    figure: figure_at(shelf.vocabulary, piece.offer.placement),
  }
})

// This counts what's been shown, so that the same thing can be raised twice running.
pub var act = 0

// The shape whose origins are open, and the one that's picked out in the foam, by their places.
pub var examined: Int? = none
pub var spotlit: Int? = none

pub fn examine(slot: Int?) { @examined = slot }
pub fn spotlight(slot: Int?) { @spotlit = slot }

task greet {
  run while shelf.is_ready
  restart on shelf.open_key

  @examined = none
  if shelf.bowl.memories.first() is some(latest) {
    show(:copy_of(latest.drawing))
  } else {
    show(:stillness)
  }
}

pub fn show(showing: Showing) {
  @showing = showing
  @news = :nothing
  @spotlit = none
  @act += 1
}

pub fn feed() {
  drawing = desk.hand_over() else return
  is_repeat = shelf.bowl.memories.any(memory => memory.drawing == drawing)
  growth = shelf.feed(drawing)
  show(:copy_of(drawing))
  if growth is some(grown) {
    @news = :learned(grown.slot, grown.forgotten)
  } else if is_repeat {
    @news = :seen_before
  }
}
