// Makes a copy of a drawing, by trying every shape on every part of it.
import ./choosing {
  Offer, Piece, Placement, choose, counts_each_speck_once, gain, is_explained, is_increasing,
}
import ./drawing { Drawing, path_of, speck_spacing }
import ./figure { Figure, curve_along }
import ./fitting { Fit, fit, fit_curve }
import ./fragments { Fragment, fitting_stretches, touching_pairs }
import ./shapes { Shape }
import ./vector { Vector, bounds_of }

// A shape explains a speck if it passes within this distance, and runs within about 40° of the pen.
const reach = 22.0
const least_alignment = 0.77

// A worse fit than this isn't offered.
const worst_misfit = 0.2

// The offer's shape is in the vocabulary. It's credited only with specks that the shape passes
// near, and with each of them once.
spec fn is_honest(offer: Offer, vocabulary: [Shape], drawing: Drawing) -> Bool {
  offer.placement.slot < vocabulary.size
    and is_increasing(offer.specks)
    and every speck in offer.specks {
      0 <= speck < drawing.specks().size
        and any path in figure_at(vocabulary, offer.placement).paths() {
          is_near(drawing.specks()[speck].point(), path)
        }
    }
}

// Somewhere between two of its points, the path comes within 22 of this one.
spec fn is_near(point: Vector, path: [Vector]) -> Bool {
  any i in 1..path.size {
    any share: F64 {
      0.0 <= share <= 1.0 and is_within_22(point - path[i - 1] - (path[i] - path[i - 1]) * share)
    }
  }
}

spec fn is_within_22(step: Vector) -> Bool { step.x * step.x + step.y * step.y <= 22.0 * 22.0 }

pub fn sculpt(vocabulary: [Shape], drawing: Drawing) -> List<Piece> {
  claim every piece in result { is_honest(piece.offer, vocabulary, drawing) }
  claim identical(result, choose(offers_for(vocabulary, drawing)))

  // An offer of a better-loved shape would have explained less.
  claim every i, piece in result {
    every offer in offers_for(vocabulary, drawing) {
      love_for(offer, vocabulary) <= love_for(piece.offer, vocabulary)
        or gain(offer, result[..i]) < piece.explains
    }
  }

  // Together they're credited with just the specks that some piece explains, so never over 100%.
  claim result.sum(piece => piece.explains)
    == range_list(0, drawing.ink()).count(speck => is_explained(speck, result))
  claim result.sum(piece => piece.explains) <= drawing.ink()

  pieces = choose(offers_for(vocabulary, drawing))
  proof counts_each_speck_once(pieces, drawing.ink())
  pieces
}

// The figure that a placement stands for.
pub fn figure_at(vocabulary: [Shape], placement: Placement) -> Figure {
  claim placement.slot < vocabulary.size
  claim result.is_posed(vocabulary[placement.slot].figure, placement.pose)

  vocabulary[placement.slot].figure.placed(placement.pose)
}

// How much of the drawing these specks are, rounded down so that 100 means all of it.
pub fn percent_of(drawing: Drawing, specks: Int) -> Int { specks * 100 / drawing.ink() }

// If the shape fits this part of the drawing closely, then it's on offer there.
spec fn is_tried(
  slot: Size,
  target: Figure,
  offers: [Offer],
  vocabulary: [Shape],
  ink: [Mark],
) -> Bool {
  require slot < vocabulary.size

  found = fit_to(vocabulary[slot].figure, target) else return true
  if found.misfit <= 0.2 {
    any offer in offers {
      identical(offer, offer_of(vocabulary, Placement { slot, pose: found.pose }, ink))
    }
  } else {
    true
  }
}

spec fn love_for(offer: Offer, vocabulary: [Shape]) -> Int {
  vocabulary.get(offer.placement.slot)?.love else 0
}

// The best-loved shapes come first, and then the closest fits, since that's how ties are broken.
fn offers_for(vocabulary: [Shape], drawing: Drawing) -> List<Offer> {
  claim every offer in result { is_honest(offer, vocabulary, drawing) }
  claim every slot in 0..vocabulary.size {
    every target in targets_in(drawing) {
      is_tried(slot, target, result, vocabulary, ink_of(drawing))
    }
  }

  claim every later, offer in result {
    every earlier in result[..later] {
      love_for(earlier, vocabulary) >= love_for(offer, vocabulary)
    }
  }

  targets = targets_in(drawing)
  ink = ink_of(drawing)
  var ranked = List<(Int, F64, Offer)>()
  for slot, shape in vocabulary {
    invariant every entry in ranked {
      is_honest(entry.2, vocabulary, drawing) and entry.0 == -love_for(entry.2, vocabulary)
    }

    invariant every done in 0..slot {
      every target in targets {
        is_tried(done, target, ranked.map(entry => entry.2), vocabulary, ink)
      }
    }

    for at, target in targets {
      invariant every entry in ranked {
        is_honest(entry.2, vocabulary, drawing) and entry.0 == -love_for(entry.2, vocabulary)
      }

      invariant every done in 0..slot {
        every other in targets {
          is_tried(done, other, ranked.map(entry => entry.2), vocabulary, ink)
        }
      }

      invariant every other in targets[..at] {
        is_tried(slot, other, ranked.map(entry => entry.2), vocabulary, ink)
      }

      if fit_to(shape.figure, target) is some(found) and found.misfit <= worst_misfit {
        offer = offer_of(vocabulary, Placement { slot, pose: found.pose }, ink)
        prove is_honest(offer, vocabulary, drawing)
        ranked.push((-shape.love, found.misfit, offer))
      }
    }
  }

  ranked.sort_by(entry => (entry.0, entry.1.ordered_bits()))
  ranked.map(entry => entry.2)
}

fn offer_of(vocabulary: [Shape], placement: Placement, ink: [Mark]) -> Offer {
  placed = figure_at(vocabulary, placement)
  length = (placed.length() / speck_spacing).to_int_clamped(0, 100_000)
  Offer { placement, specks: specks_along(placed, ink), length }
}

fn targets_in(drawing: Drawing) -> List<Figure> {
  // Each whole stroke is among them.
  claim every stroke in 0..drawing.strokes.size {
    any target in result {
      identical(target, Figure { spine: curve_along(path_of(drawing.strokes[stroke])) })
    }
  }

  fragments = touching_pairs(drawing) + fitting_stretches(drawing).map(spine => Fragment { spine })
  fragments.map(fragment => fragment.figure(drawing))
}

// A shape that has a limb is also tried by its spine alone, and the limb comes along uninvited. A
// round spine fits at any angle, so such a shape prefers to stay upright, with its handle at the
// side.
fn fit_to(figure: Figure, target: Figure) -> Fit? {
  claim (result is none) == (figure.limb is none and target.limb is not none)

  if target.limb is not none { return fit(figure, target) }
  fit_curve(figure.spine, target.spine, tilt_cost: if figure.limb is none { 0.0 } else { 0.15 })
}

// A speck, and the way that the pen was going there.
data Mark { point: Vector, direction: Vector }

fn ink_of(drawing: Drawing) -> List<Mark> {
  claim result.size == drawing.specks().size
  claim every i, speck in drawing.specks() { identical(result[i].point, speck.point()) }

  var marks = List<Mark>()
  for stroke in drawing.strokes {
    path = path_of(stroke)
    for i, point in path {
      step = path[min(i + 1, path.size - 1)] - path[max(i - 1, 0)]
      marks.push(Mark { point, direction: step.direction() })
    }
  }

  marks
}

fn specks_along(figure: Figure, ink: [Mark]) -> List<Int> {
  claim is_increasing(result)
  claim every speck in result {
    0 <= speck < ink.size and any path in figure.paths() { is_near(ink[speck].point, path) }
  }

  paths = figure.paths()
  (low, high) = bounds_of(figure.points())
  var specks = List<Int>()
  for i, mark in ink {
    is_close = low.x - reach <= mark.point.x <= high.x + reach
      and low.y - reach <= mark.point.y <= high.y + reach
    if is_close and paths.any(path => runs_along(path, mark)) { specks.push(i) }
  }

  specks
}

fn runs_along(path: [Vector], mark: Mark) -> Bool {
  claim if result { is_near(mark.point, path) }

  for i in 1..path.size {
    leg = path[i] - path[i - 1]
    offset = mark.point - path[i - 1]
    square = leg.dot(leg)
    miss = offset - leg * (offset.dot(leg) / square).clamp(0.0, 1.0)
    if miss.dot(miss) <= reach * reach
        and leg.direction().dot(mark.direction).abs() >= least_alignment {
      return true
    }
  }

  false
}
