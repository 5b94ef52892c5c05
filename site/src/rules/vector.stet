// A position or a step in the plane, with y pointing down.
pub data Vector { x: F64 = 0.0, y: F64 = 0.0 }
pub Vector is vector

// The step of length 1 at this angle, in radians clockwise from the right.
pub fn heading(angle: F64) -> Vector { Vector { x: angle.cos(), y: angle.sin() } }

pub fn Vector.dot(self, other: Vector) -> F64 { @x * other.x + @y * other.y }
pub fn Vector.cross(self, other: Vector) -> F64 { @x * other.y - @y * other.x }
pub fn Vector.length(self) -> F64 { @dot(self).sqrt() }
pub fn Vector.distance_to(self, other: Vector) -> F64 { (other - self).length() }
pub fn Vector.toward(self, other: Vector, share: F64) -> Vector { self + (other - self) * share }

// A step of zero has no direction, and stays zero.
pub fn Vector.direction(self) -> Vector {
  length = @length()
  if length == 0.0 { self } else { self / length }
}

// Turns this by the other's angle, and scales it by the other's length.
pub fn Vector.turned_by(self, turn: Vector) -> Vector {
  Vector { x: @x * turn.x - @y * turn.y, y: @x * turn.y + @y * turn.x }
}

pub fn center_of(points: [Vector]) -> Vector {
  // Fitting calls this constantly, and adding plain numbers saves making a Vector for each point.
  var x = 0.0, y = 0.0
  for point in points {
    x += point.x
    y += point.y
  }

  Vector { x, y } / F64(max(points.size, 1))
}

pub fn length_of(path: [Vector]) -> F64 {
  var total = 0.0
  for i in 1..path.size { total += path[i - 1].distance_to(path[i]) }
  total
}

// How far the points spread in a direction, which is a step of length 1.
pub fn width_along(direction: Vector, points: [Vector]) -> F64 {
  var low = F64.infinity(), high = -F64.infinity()
  for point in points {
    low = min(low, point.dot(direction))
    high = max(high, point.dot(direction))
  }

  high - low
}

// The top left and bottom right corners of the smallest box that holds the points.
pub fn bounds_of(points: [Vector]) -> (Vector, Vector) {
  var low = points.first() else Vector {}
  var high = low
  for point in points {
    low = Vector { x: min(low.x, point.x), y: min(low.y, point.y) }
    high = Vector { x: max(high.x, point.x), y: max(high.y, point.y) }
  }

  (low, high)
}
