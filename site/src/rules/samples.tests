// Paths and drawings that the rules' tests share.
import math { tau }
import ./bowl { Bowl }
import ./drawing { Drawing }
import ./figure { Figure, curve_along }
import ./lessons { Memory }
import ./sketch { sketch_of }
import ./stencils { Stencil }
import ./vector { Vector, heading }

pub fn at(x: Int, y: Int) -> Vector { Vector { x: F64(x), y: F64(y) } }

// Part of a circle, between two angles that are given in whole turns.
pub fn arc(center: Vector, radius: Int, from: F64, to: F64) -> List<Vector> {
  List.filled_by(
    121,
    i => center + heading(tau * (from + (to - from) * F64(i) / 120.0)) * F64(radius),
  )
}

pub fn circle(center: Vector, radius: Int) -> List<Vector> { arc(center, radius, 0.0, 1.0) }

pub fn square(x: Int, y: Int, side: Int) -> List<Vector> {
  [at(x, y), at(x + side, y), at(x + side, y + side), at(x, y + side), at(x, y)]
}

// A J, which no turn makes into its own mirror image.
pub fn hook(x: Int, y: Int, size: Int) -> List<Vector> {
  [at(x + size, y - size * 3)].list() + arc(at(x, y), size, 0.0, 0.55)
}

pub fn figure_of(path: [Vector]) -> Figure { Figure { spine: curve_along(path) } }

pub fn drawing_of(paths: [List<Vector>]) -> Drawing {
  sketch_of(paths).drawing() else panic("a sample needs a stroke")
}

pub const noon: Moment = Moment.from_ms(1_800_014_400_000)

pub fn memory_of(paths: [List<Vector>]) -> Memory {
  Memory { drawing: drawing_of(paths), fed_at: noon, bowl_name: "Sample" }
}

pub fn traced(stencil: Stencil, seed: Int) -> Drawing {
  stencil.trace(seed).drawing() else panic("a stencil has strokes")
}

// A bowl that has been fed several tracings of each stencil in turn.
pub fn raised_on(diet: [Stencil], helpings: Int) -> Bowl {
  var bowl = Bowl(diet.map(stencil => stencil.name).join(" and "), noon)
  for stencil in diet {
    for seed in 0..helpings { _ = bowl.feed(traced(stencil, seed), noon) }
  }

  bowl
}
