// Decides which pieces go into a copy. There's no geometry here: an offer just lists the specks
// that it would explain.
import ./figure { Pose }

pub const max_pieces = 14

// A shape in a pose. The shape is named by its place in the vocabulary, so a placement can't hold
// any outline of its own.
pub data Placement { slot: Size, pose: Pose }

pub data Offer {
  placement: Placement,
  // The specks that it runs along, numbered through the whole drawing.
  specks: List<Int>,
  // How many specks it would take to draw the placed shape.
  length: Size,
}

// An offer that was taken, and how many specks it was the first to explain.
pub data Piece { offer: Offer, explains: Int }

// A piece may overhang the drawing, which is how a face gets a handle. But more than half of it has
// to explain something new.
fn is_worth_raising(explains: Int, length: Size) -> Bool { explains >= 3 and explains > length / 2 }

pub spec fn is_explained(speck: Int, pieces: [Piece]) -> Bool {
  pieces.any(piece => piece.offer.specks.has(speck))
}

// What an offer would add to the earlier pieces, which is nothing if it isn't worth raising.
pub spec fn gain(offer: Offer, earlier: [Piece]) -> Int {
  count = offer.specks.count(speck => not is_explained(speck, earlier))
  if count >= 3 and 2 * count > offer.length { count } else { 0 }
}

// The piece was on offer, it explains as much as it says, and no other offer would explain more.
// Those that come before it would explain less.
pub spec fn is_best(piece: Piece, offers: [Offer], earlier: [Piece]) -> Bool {
  (any at, offer in offers {
    identical(offer, piece.offer)
      and every other in offers[..at] { gain(other, earlier) < piece.explains }
  })
    and piece.explains > 0
    and piece.explains == gain(piece.offer, earlier)
    and every offer in offers { gain(offer, earlier) <= piece.explains }
}

// Takes the offer that explains the most of what's left, again and again. The earlier one wins a
// tie.
pub fn choose(offers: [Offer]) -> List<Piece> {
  claim every i, piece in result { is_best(piece, offers, result[..i]) }
  claim result.size <= max_pieces
  claim result.size == max_pieces or every offer in offers { gain(offer, result) == 0 }

  var pieces = List<Piece>()
  while pieces.size < max_pieces { pieces.push(next_piece(offers, pieces) else break) }

  pieces
}

fn next_piece(offers: [Offer], earlier: [Piece]) -> Piece? {
  claim if result is some(piece) { is_best(piece, offers, earlier) }
  claim if result is none {
    every offer in offers { gain(offer, earlier) == 0 }
  }

  explained = specks_of(earlier)
  var best: Piece? = none
  for at, offer in offers {
    invariant if best is some(piece) { is_best(piece, offers[..at], earlier) }
    invariant if best is none {
      every other in offers[..at] { gain(other, earlier) == 0 }
    }

    explains = offer.specks.count(speck => not explained.has(speck))
    prove explains == offer.specks.count(speck => not is_explained(speck, earlier))
    if is_worth_raising(explains, offer.length) and explains > (best?.explains else 0) {
      best = Piece { offer, explains }
    }
  }

  best
}

fn specks_of(pieces: [Piece]) -> Set<Int> {
  claim every speck: Int { result.has(speck) == is_explained(speck, pieces) }

  var specks = Set<Int>()
  for piece in pieces {
    for speck in piece.offer.specks { specks.add(speck) }
  }

  specks
}

pub spec fn is_increasing(numbers: [Int]) -> Bool {
  every later, number in numbers {
    every earlier in numbers[..later] { earlier < number }
  }
}

// What the pieces say that they explain adds up to the specks that any of them runs along.
pub proof fn counts_each_speck_once(pieces: [Piece], ink: Size) {
  require every i, piece in pieces {
    piece.explains > 0
      and piece.explains == gain(piece.offer, pieces[..i])
      and is_increasing(piece.offer.specks)
      and every speck in piece.offer.specks { 0 <= speck < ink }
  }

  claim pieces.sum(piece => piece.explains)
    == range_list(0, ink).count(speck => is_explained(speck, pieces))

  if pieces.last() is some(last) {
    earlier = pieces[..pieces.size - 1]
    counts_each_speck_once(earlier, ink)
    adds_its_new_specks(last.offer.specks, earlier, ink)
  }
}

proof fn adds_its_new_specks(specks: [Int], earlier: [Piece], ink: Size) {
  require is_increasing(specks) and every speck in specks { 0 <= speck < ink }
  claim range_list(0, ink).count(speck => is_explained(speck, earlier) or specks.has(speck))
    == range_list(0, ink).count(speck => is_explained(speck, earlier))
      + specks.count(speck => not is_explained(speck, earlier))

  if specks.last() is some(last) {
    rest = specks[..specks.size - 1]
    adds_its_new_specks(rest, earlier, ink)
    count_differs_at(
      range_list(0, ink),
      last,
      speck => is_explained(speck, earlier) or specks.has(speck),
      speck => is_explained(speck, earlier) or rest.has(speck),
    )
  }
}
