// A drawing that's still being made, and the pen that makes it.
import math { tau }
import ./drawing { Drawing, Speck, Stroke, max_specks, max_strokes, speck_at, speck_spacing }
import ./vector { Vector, heading }

// A tap leaves a tiny ring, which gives the sea something to copy.
const dot_specks = 9
const dot_radius = 15.0
const shortest_line = 3

pub type Sketch {
  pub readonly strokes: List<Stroke> = [],
  // The stroke under the pen, which is empty while the pen is up.
  pub readonly wet: List<Speck> = [],
}

pub fn Sketch.new() -> Sketch { Sketch {} }

pub fn Sketch.is_blank(self) -> Bool { @strokes.is_empty() and @wet.is_empty() }

pub fn Sketch.ink_left(self) -> Int { max_specks - @strokes.sum(stroke => stroke.size) - @wet.size }

// Whether there's too little ink for another stroke.
pub fn Sketch.is_dry(self) -> Bool { @ink_left() < dot_specks or @strokes.size >= max_strokes }

pub fn Sketch.press(edit self, point: Vector) {
  @lift()
  if not @is_dry() { @wet.push(speck_at(point)) }
}

// Lays specks toward the point at an even spacing, however fast the pen is moving.
pub fn Sketch.drag(edit self, point: Vector) {
  goal = speck_at(point).point()
  for _ in 0..@ink_left() {
    tip = (@wet.last() else return).point()
    if tip.distance_to(goal) < speck_spacing { return }
    @wet.push(speck_at(tip + (goal - tip).direction() * speck_spacing))
  }
}

pub fn Sketch.lift(edit self) {
  specks = replace(edit @wet, [])
  start = specks.first() else return
  @strokes.push(if specks.size >= shortest_line { specks } else { dot_around(start.point()) })
}

fn dot_around(center: Vector) -> Stroke {
  List.filled_by(dot_specks, i => {
    speck_at(center + heading(tau * F64(i) / F64(dot_specks - 1)) * dot_radius)
  })
}

// The finished strokes, or none if there aren't any.
pub fn Sketch.drawing(self) -> Drawing? {
  if @strokes.is_empty() { none } else { Drawing { strokes: @strokes } }
}

// Draws each path as one stroke.
pub fn sketch_of(paths: [List<Vector>]) -> Sketch {
  var sketch = Sketch()
  for path in paths {
    sketch.press(path.first() else continue)
    for point in path { sketch.drag(point) }
    sketch.lift()
  }

  sketch
}
