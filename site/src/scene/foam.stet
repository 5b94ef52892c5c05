// Turns placed shapes into bubbles, and says where each bubble is at any time.
import random { Rng }
import ../rules/choosing { Placement }
import ../rules/figure { Figure, Pose, spread_along }
import ../rules/sculpting { figure_at }
import ../rules/shapes { Shape }
import ../rules/vector { Vector, bounds_of, length_of }
import ./layout

const flight_seconds = 1.0

// How long it takes a strand to grow from one end to the other.
const growth_seconds = 0.7

const most_bubbles = 1800.0

// A shape that's to be raised, on the sheet.
pub data Part { slot: Int, figure: Figure }

pub data Bubble { source: Vector, home: Vector, radius: F64, leaves_at: F64, phase: F64 }

// One curve of a sculpture. It stands on a stalk, which runs from its foot up to its lowest point.
pub data Strand {
  slot: Int,
  path: List<Vector>,
  bubbles: List<Bubble>,
  foot: Vector,
  lowest: Vector,
  starts_at: F64,
}

// Each part is its shape in its pose, and has that shape's place, by which it's given its color.
pub fn parts_of(vocabulary: [Shape], placements: [Placement]) -> List<Part> {
  claim result.size == placements.size
  claim every i, placement in placements {
    placement.slot < vocabulary.size
      and result[i].slot == placement.slot
      and result[i].figure.is_posed(vocabulary[placement.slot].figure, placement.pose)
  }

  placements.map(each => Part { slot: each.slot, figure: figure_at(vocabulary, each) })
}

// The strand runs along one of a part's curves, once the sculpture has been stood in this pose.
spec fn is_from(strand: Strand, parts: [Part], pose: Pose) -> Bool {
  any part in parts {
    any path in part.figure.placed(pose).paths() { runs_along(strand, part.slot, path) }
  }
}

spec fn is_raised(part: Part, strands: [Strand], pose: Pose) -> Bool {
  every path in part.figure.placed(pose).paths() {
    any strand in strands { runs_along(strand, part.slot, path) }
  }
}

spec fn runs_along(strand: Strand, slot: Int, path: [Vector]) -> Bool {
  strand.slot == slot and identical(strand.path[..], path)
}

// The strands rise in the order that their parts were chosen.
pub fn whip_up(parts: [Part]) -> List<Strand> {
  // The sculpture has every curve of every part and nothing else, and is moved all in one piece.
  spec stance = standing(parts.flat_map(part => part.figure.points()))
  claim every strand in result { is_from(strand, parts, stance) }
  claim every part in parts { is_raised(part, result, stance) }

  pose = standing(parts.flat_map(part => part.figure.points()))
  length = parts.sum(part => part.figure.length()) * pose.turn.x
  spacing = max(2.0, length / most_bubbles)
  pause = min(0.35, 2.2 / F64(parts.size))
  var rng = random.new(1), strands = List<Strand>()
  for i, part in parts {
    paths = part.figure.placed(pose).paths()
    for at, path in paths {
      invariant every strand in strands { is_from(strand, parts, pose) }
      invariant every done in parts[..i] { is_raised(done, strands, pose) }
      invariant every done in paths[..at] {
        any strand in strands { runs_along(strand, part.slot, done) }
      }

      strands.push(strand_along(path, part.slot, 0.3 + pause * F64(i), spacing, edit rng))
    }
  }

  strands
}

// Centers a sculpture over the water, and enlarges a small one only so far.
fn standing(points: [Vector]) -> Pose {
  (low, high) = bounds_of(points)
  size = high - low
  scale = min(min(layout.room.x / max(size.x, 1.0), layout.room.y / max(size.y, 1.0)), 1.1)
  lift = min(60.0, (layout.room.y - size.y * scale) / 3.0)
  base = Vector { x: (low.x + high.x) / 2.0, y: high.y } * scale
  Pose {
    turn: Vector { x: scale },
    shift: Vector { x: layout.surface.x, y: layout.floor - lift } - base,
  }
}

fn strand_along(path: [Vector], slot: Int, starts_at: F64, spacing: F64, edit rng: Rng) -> Strand {
  claim runs_along(result, slot, path)

  lowest = path.max_by(point => point.y.to_int_clamped()) else panic("a curve has points")
  foot = Vector {
    x: layout.surface.x + (lowest.x - layout.surface.x) * 0.55 + rng.normal() * 10.0,
    y: layout.surface.y + (rng.float() - 0.5) * layout.surface_radius.y * 0.8,
  }

  // A small shape is made of finer foam, or it would be only a blob.
  length = length_of(path)
  coarseness = (length / 200.0).clamp(0.45, 1.0)
  count = (length / spacing / coarseness).to_int_clamped(6, 4000)
  var bubbles = List<Bubble>()
  for i, point in spread_along(path, count) {
    bubbles.push(Bubble {
      source: foot + Vector { x: rng.normal() * 14.0, y: rng.normal() * 3.0 },
      home: point + Vector { x: rng.normal(), y: rng.normal() } * (3.4 * coarseness),
      radius: (2.6 + rng.float().powi(4) * 7.5) * coarseness,
      leaves_at: starts_at + growth_seconds * F64(i) / F64(count) + rng.float() * 0.15,
      phase: rng.float(),
    })
  }

  Strand { slot, path, bubbles, foot, lowest, starts_at }
}

// How much of the strand is in place, from 0 to 1, this many seconds after the sculpture began.
pub fn Strand.grown(self, age: F64) -> F64 {
  ((age - @starts_at - flight_seconds) / growth_seconds).clamp(0.0, 1.0)
}

// A bubble spouts straight up, and then drifts across to its place. It's none until it has left.
pub fn Bubble.position(self, age: F64) -> Vector? {
  flown = (age - @leaves_at) / flight_seconds
  if flown <= 0.0 { return none }
  if flown >= 1.0 { return @home }
  eased = 1.0 - (1.0 - flown).powi(3)
  crest = Vector { x: @source.x, y: @home.y - 20.0 }
  @source.toward(crest, eased).toward(crest.toward(@home, eased), eased)
}

// What moves the foam once it's up.
pub data Breeze { time: F64, hand: Vector, hand_strength: F64 }

// Foam sways more the higher it stands, and shrinks from a hand that comes near.
pub fn Breeze.moves(self, point: Vector) -> Vector {
  height = layout.surface.y - point.y
  sway = Vector {
    x: (@time * 0.7 + point.y * 0.008).sin() * height * 0.014,
    y: (@time * 0.9 + point.x * 0.011).sin() * height * 0.007,
  }

  away = point - @hand
  shyness = max(0.0, 1.0 - away.length() / 110.0)
  point + sway + away * (shyness * shyness * @hand_strength)
}
