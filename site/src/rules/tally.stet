// Adds up a copy's pieces by shape, for its caption.
import ./choosing { Piece }
import ./drawing { Drawing }
import ./sculpting { percent_of }

pub data Share { key slot: Size, count: Int, percent: Int }

// The shape that explains the most comes first. What's rounded off one share is carried to the
// next, so that they add up to the percentage that the whole copy explains.
pub fn shares_of(pieces: [Piece], drawing: Drawing) -> List<Share> {
  var by_slot = Map<Size, List<Int>>()
  for piece in pieces {
    by_slot.get_or_insert(piece.offer.placement.slot, []).push(piece.explains)
  }

  var shares = List<Share>(), specks = 0
  for slot in by_slot.keys().sorted_by(slot => -by_slot[slot].sum()) {
    before = percent_of(drawing, specks)
    specks += by_slot[slot].sum()
    shares.push(Share {
      slot,
      count: by_slot[slot].size,
      percent: percent_of(drawing, specks) - before,
    })
  }

  shares
}
