// Adds up a copy's pieces by shape, for its caption.
import ./choosing { Piece }

pub data Share { key slot: Size, count: Int, specks: Int }

// The shape that explains the most comes first.
pub fn shares_of(pieces: [Piece]) -> List<Share> {
  var shares = Map<Size, Share>()
  for piece in pieces {
    slot = piece.offer.placement.slot
    edit share = shares.get_or_insert(slot, Share { slot, count: 0, specks: 0 })
    share.count += 1
    share.specks += piece.explains
  }

  shares.values().sorted_by(share => -share.specks)
}
