// Decides which pieces go into a copy. There's no geometry here: an offer just lists the specks
// that it would explain.
import ./figure { Pose }

pub const max_pieces = 14

// A shape in a pose. The shape is named by its place in the vocabulary, so a placement can't hold
// any outline of its own.
pub data Placement { slot: Size, pose: Pose }

pub data Offer {
  placement: Placement,
  // The specks that it runs along, numbered through the whole drawing.
  specks: List<Int>,
  // How many specks it would take to draw the placed shape.
  length: Size,
}

// An offer that was taken, and how many specks it was the first to explain.
pub data Piece { offer: Offer, explains: Int }

// A piece may overhang the drawing, which is how a face gets a handle. But more than half of it has
// to explain something new.
fn is_worth_raising(explains: Int, length: Size) -> Bool { explains >= 3 and explains > length / 2 }

pub spec fn new_specks(offer: Offer, earlier: [Piece]) -> Int {
  offer.specks.count(speck => not earlier.any(piece => piece.offer.specks.has(speck)))
}

// What an offer would add to a copy, which is nothing if it isn't worth raising.
pub spec fn gain(offer: Offer, earlier: [Piece]) -> Int {
  count = new_specks(offer, earlier)
  if count >= 3 and 2 * count > offer.length { count } else { 0 }
}

// Takes the offer that explains the most of what's left, again and again. The earlier one wins a
// tie.
pub fn choose(offers: [Offer]) -> List<Piece> {
  claim result.size <= max_pieces
  claim every piece in result {
    piece.explains > 0 and any offer in offers { identical(offer, piece.offer) }
  }

  claim every i, piece in result { piece.explains == new_specks(piece.offer, result[..i]) }
  claim every i, piece in result {
    every offer in offers { gain(offer, result[..i]) <= piece.explains }
  }

  claim result.size == max_pieces or every offer in offers { gain(offer, result) == 0 }

  var pieces = List<Piece>(), explained = Set<Int>()
  while pieces.size < max_pieces {
    piece = best_piece(offers, explained) else break
    for speck in piece.offer.specks { explained.add(speck) }
    pieces.push(piece)
  }

  pieces
}

fn best_piece(offers: [Offer], explained: Set<Int>) -> Piece? {
  var best: Piece? = none
  for offer in offers {
    explains = offer.specks.count(speck => not explained.has(speck))
    if is_worth_raising(explains, offer.length) and explains > (best?.explains else 0) {
      best = Piece { offer, explains }
    }
  }

  best
}
