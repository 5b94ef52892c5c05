// Paths and drawings that the rules' tests share.
import math { tau }
import ./bowl { Bowl }
import ./drawing { Drawing }
import ./figure { Curve, Figure, curve_along }
import ./lessons { Memory }
import ./sketch { sketch_of }
import ./stencils { Stencil }
import ./vector { Vector, heading }

pub fn at(x: Int, y: Int) -> Vector { Vector { x: F64(x), y: F64(y) } }

// Part of a circle, between two angles that are given in whole turns.
pub fn arc(center: Vector, radius: Int, from: F64, to: F64) -> List<Vector> {
  List.filled_by(
    121,
    i => center + heading(tau * (from + (to - from) * F64(i) / 120.0)) * F64(radius),
  )
}

pub fn circle(center: Vector, radius: Int) -> List<Vector> { arc(center, radius, 0.0, 1.0) }

pub fn square(x: Int, y: Int, side: Int) -> List<Vector> {
  [at(x, y), at(x + side, y), at(x + side, y + side), at(x, y + side), at(x, y)]
}

// A J, which no turn makes into its own mirror image.
pub fn hook(x: Int, y: Int, size: Int) -> List<Vector> {
  [at(x + size, y - size * 3)].list() + arc(at(x, y), size, 0.0, 0.55)
}

// A spiral about (450, 500), whose radius grows evenly to 300.
pub fn spiral(inner_radius: Int, turns: F64) -> List<Vector> {
  List.filled_by(721, i => {
    share = F64(i) / 720.0
    radius = F64(inner_radius) + F64(300 - inner_radius) * share
    at(450, 500) + heading(tau * turns * share) * radius
  })
}

// Its teeth are 500 tall, and it starts at (200, 750).
pub fn zigzag(teeth: Int, tooth_width: Int) -> List<Vector> {
  List.filled_by(2 * teeth + 1, i => at(200 + i * tooth_width / 2, 750 - i % 2 * 500))
}

// A U that's 600 tall, and starts at (300, 200).
pub fn tall_u(width: Int) -> List<Vector> {
  [at(300, 200), at(300, 800), at(300 + width, 800), at(300 + width, 200)]
}

pub fn figure_of(path: [Vector]) -> Figure { Figure { spine: curve_along(path) } }
pub fn joined(spine: Curve, limb: Curve) -> Figure { Figure { spine, limb } }

pub fn drawing_of(paths: [List<Vector>]) -> Drawing {
  sketch_of(paths).drawing() else panic("a sample needs a stroke")
}

pub const noon: Moment = Moment.from_ms(1_800_014_400_000)

pub fn memory_of(paths: [List<Vector>]) -> Memory {
  Memory { drawing: drawing_of(paths), fed_at: noon, bowl_name: "Sample" }
}

pub fn traced(stencil: Stencil, seed: Int) -> Drawing {
  stencil.trace(seed).drawing() else panic("a stencil has strokes")
}

// A bowl that has been fed several tracings of each stencil in turn.
pub fn raised_on(diet: [Stencil], helpings: Int) -> Bowl {
  var bowl = Bowl(diet.map(stencil => stencil.name).join(" and "), noon)
  for stencil in diet {
    for seed in 0..helpings { _ = bowl.feed(traced(stencil, seed), noon) }
  }

  bowl
}

// A new bowl that has been fed each of these strokes as a drawing.
pub fn fed_on(strokes: [List<Vector>]) -> Bowl {
  var bowl = Bowl("Doodles", noon)
  for stroke in strokes { _ = bowl.feed(drawing_of([stroke]), noon) }
  bowl
}

// The stroke as it is, then 50 to the right, and then 100.
pub fn three_times(stroke: [Vector]) -> List<List<Vector>> {
  List.filled_by(3, i => stroke.map(point => point + at(50 * i, 0)))
}

// A box that's 400 wide, drawn clockwise from its top left corner at (200, 200).
pub fn box(height: Int) -> List<Vector> {
  [at(200, 200), at(600, 200), at(600, 200 + height), at(200, 200 + height), at(200, 200)]
}
