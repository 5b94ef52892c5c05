// What a visitor draws. It's kept as evenly spaced specks of ink, so counting specks measures how
// much of a drawing something covers.
import json { Json }
import ./vector { Vector }

pub const sheet_size = 1000
pub const speck_spacing = 12.0

// These bound the work that a copy takes, and the room that a bowl needs.
pub const max_specks = 900
pub const max_strokes = 40

pub type Coordinate = Int where 0 <= it <= sheet_size
pub data Speck { x: Coordinate, y: Coordinate }
pub type Stroke = List<Speck> where it.size >= 2

pub data Drawing { strokes: List<Stroke> }
  where 1 <= strokes.size <= max_strokes and strokes.sum(stroke => stroke.size) <= max_specks

pub Drawing is Json

// A point that's off the sheet lands on its edge.
pub fn speck_at(point: Vector) -> Speck {
  Speck {
    x: point.x.round().to_int_clamped(0, sheet_size),
    y: point.y.round().to_int_clamped(0, sheet_size),
  }
}

pub fn Speck.point(self) -> Vector { Vector { x: F64(@x), y: F64(@y) } }
pub fn path_of(specks: [Speck]) -> List<Vector> { specks.map(speck => speck.point()) }

pub fn Speck.is_within(self, distance: Coordinate, other: Speck) -> Bool {
  (across, down) = (@x - other.x, @y - other.y)
  across * across + down * down <= distance * distance
}

pub fn Drawing.ink(self) -> Int { @strokes.sum(stroke => stroke.size) }

// All of its specks, numbered through the whole drawing.
pub spec fn Drawing.specks(self) -> [Speck] {
  claim result.size == @strokes.sum(stroke => stroke.size)

  proof sizes_add_up(@strokes)

  @strokes.flat_map(stroke => stroke)
}

proof fn sizes_add_up(strokes: [Stroke]) {
  claim strokes.flat_map(stroke => stroke).size == strokes.sum(stroke => stroke.size)

  if not strokes.is_empty() { sizes_add_up(strokes[..strokes.size - 1]) }
}
