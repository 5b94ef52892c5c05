// The words of a sea's vocabulary.
import math { tau }
import ./figure { Figure, curve_along }
import ./vector { Vector, heading }

// A shape's figure fits the square from -1 to 1.
pub data Shape { name: Text, figure: Figure, love: Int = 0 }

pub const innate_count = 3
pub const innate_names: List<Text> = ["Reed", "Swell", "Bubble"]

// The shapes that every sea is born with, and never forgets.
pub fn innate_shapes() -> List<Shape> {
  claim result.size == innate_count
  claim result[0].name == "Reed" and result[1].name == "Swell" and result[2].name == "Bubble"

  [
    shape_along(innate_names[0], [heading(tau * 0.375), heading(tau * 0.875)]),
    shape_along(innate_names[1], arc(0.6, 0.9)),
    shape_along(innate_names[2], arc(0.0, 1.0)),
  ]
}

fn shape_along(name: Str, path: [Vector]) -> Shape {
  Shape { name, figure: Figure { spine: curve_along(path) }.normalized() }
}

// Part of a circle, between two angles that are given in whole turns.
fn arc(from: F64, to: F64) -> List<Vector> {
  List.filled_by(97, i => heading(tau * (from + (to - from) * F64(i) / 96.0)))
}
