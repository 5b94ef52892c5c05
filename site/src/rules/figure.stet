// The geometry of a shape, or of a piece of a drawing. Every curve has the same number of points,
// so any two can be compared point by point.
import math { tau }
import ./vector { Vector, bounds_of, heading, length_of, width_along }

pub const curve_points = 32

// A loop may have a gap of up to this share of its width, when it's seen from each of these sides.
const widest_loop_gap = 1.0 / 3.0
const sides: List<Vector> = List.filled_by(36, i => heading(tau * F64(i) / 72.0))

// A loop's last point joins its first.
pub data Curve { points: List<Vector>, is_loop: Bool } where points.size == curve_points

// One curve, which may have another attached to it, as a pot has a handle.
pub data Figure { spine: Curve, limb: Curve? = none }

// How a figure is placed. A pose can move, turn, resize and mirror it, but can't bend it.
pub data Pose {
  turn: Vector = Vector { x: 1.0 },
  shift: Vector = Vector {},
  is_mirrored: Bool = false,
}

pub fn Pose.place(self, point: Vector) -> Vector {
  facing = if @is_mirrored { Vector { x: -point.x, y: point.y } } else { point }
  facing.turned_by(@turn) + @shift
}

pub fn Curve.placed(self, pose: Pose) -> Curve {
  Curve { points: @points.map(point => pose.place(point)), is_loop: @is_loop }
}

// The line that a pen would follow to draw it.
pub fn Curve.path(self) -> List<Vector> {
  claim result.size == curve_points + (if @is_loop { 1 } else { 0 })
  claim every i, point in result { identical(point, @points[i % curve_points]) }

  if @is_loop { @points + [@points[0]] } else { @points }
}

// The figure has the original's curves, open or closed as they were, with every point moved alike.
pub spec fn Figure.is_posed(self, original: Figure, pose: Pose) -> Bool {
  @spine.is_posed(original.spine, pose) and match (@limb, original.limb) {
    (some(limb), some(other)) => limb.is_posed(other, pose)
    (none, none) => true
    else => false
  }
}

// As complex numbers, each point is multiplied by the turn, and then the shift is added.
spec fn Curve.is_posed(self, original: Curve, pose: Pose) -> Bool {
  @is_loop == original.is_loop and every i, point in original.points {
    spec x = if pose.is_mirrored { -point.x } else { point.x }
    identical(@points[i].x, x * pose.turn.x - point.y * pose.turn.y + pose.shift.x)
      and identical(@points[i].y, x * pose.turn.y + point.y * pose.turn.x + pose.shift.y)
  }
}

pub fn Figure.placed(self, pose: Pose) -> Figure {
  claim result.is_posed(self, pose)

  Figure { spine: @spine.placed(pose), limb: @limb.map(limb => limb.placed(pose)) }
}

pub fn Figure.curves(self) -> List<Curve> {
  if @limb is some(limb) { [@spine, limb] } else { [@spine] }
}

pub fn Figure.paths(self) -> List<List<Vector>> {
  claim result.size == (if @limb is none { 1 } else { 2 })
  claim identical(result[0], @spine.path())
  claim if @limb is some(limb) { identical(result[1], limb.path()) }

  @curves().map(curve => curve.path())
}

pub fn Figure.points(self) -> List<Vector> {
  claim identical(
    result,
    if @limb is some(limb) { @spine.points + limb.points } else { @spine.points },
  )

  @curves().flat_map(curve => curve.points)
}

pub fn Figure.length(self) -> F64 { @paths().sum(path => length_of(path)) }

pub fn Figure.farthest_from(self, origin: Vector) -> Vector {
  var farthest = origin
  for point in @points() {
    if origin.distance_to(point) > origin.distance_to(farthest) { farthest = point }
  }

  farthest
}

// The same figure, centered in the square from -1 to 1 and touching its sides.
pub fn Figure.normalized(self) -> Figure { @placed(framing(@points(), Vector {}, 1.0)) }

// The pose that fits these points into a square, keeping their proportions.
pub fn framing(points: [Vector], center: Vector, half_side: F64) -> Pose {
  (low, high) = bounds_of(points)
  side = max(high.x - low.x, high.y - low.y)
  scale = if side > 0.0 { 2.0 * half_side / side } else { 1.0 }
  Pose { turn: Vector { x: scale }, shift: center - low.toward(high, 0.5) * scale }
}

spec fn is_between(point: Vector, from: Vector, to: Vector) -> Bool {
  any share: F64 {
    0.0 <= share <= 1.0 and identical(point, from.toward(to, share))
  }
}

spec fn is_on(point: Vector, path: [Vector]) -> Bool {
  any i in 1..path.size { is_between(point, path[i - 1], path[i]) }
}

// Each of its points is on the path, or on the line that closes a loop, back to the path's start.
pub spec fn Curve.lies_on(self, path: [Vector]) -> Bool {
  every point in @points {
    is_on(point, path) or (@is_loop and any end in path { is_between(point, end, path[0]) })
  }
}

// The curve that follows a path.
pub fn curve_along(path: [Vector]) -> Curve {
  require path.size >= 2
  claim result.lies_on(path)

  if not is_closed(path) {
    return Curve { points: spread_along(path, curve_points), is_loop: false }
  }

  points = spread_along(path[..return_to_start(path) + 1].list() + [path[0]], curve_points + 1)
  Curve { points: points[..curve_points], is_loop: true }
}

// People overshoot when they close a loop, so it ends where it comes nearest to its start.
fn return_to_start(path: [Vector]) -> Int {
  late = path.size * 4 / 5
  late + nearest_in(path[late..], path[0])
}

// Both ends have to come back, so a 6 keeps its tail whichever way the pen went.
fn is_closed(path: [Vector]) -> Bool {
  backward = path.reversed()
  ring = path[path.size - 1 - return_to_start(backward)..return_to_start(path) + 1]
  comes_back(path, ring) and comes_back(backward, ring)
}

// A tall U's mouth is small beside its height, so the gap has to look narrow from every side.
fn comes_back(path: [Vector], ring: [Vector]) -> Bool {
  gap = path[return_to_start(path)] - path[0]
  sides.all(side => gap.dot(side).abs() < width_along(side, ring) * widest_loop_gap)
    and not has_coil_in(gap, path)
}

// A tight spiral's gap is narrow, but midway along the path the pen goes through it, heading much
// as it did at the start. The lines that cross a star's gap head another way.
fn has_coil_in(gap: Vector, path: [Vector]) -> Bool {
  (middle, outset) = (path[0] + gap / 2.0, (path[1] - path[0]).direction())
  for i in path.size / 4..path.size * 3 / 4 {
    is_in_gap = path[i].distance_to(middle) < gap.length() / 4.0
    if is_in_gap and (path[i + 1] - path[i]).direction().dot(outset) > 0.7 { return true }
  }

  false
}

// The position of the point that's nearest to the target.
fn nearest_in(points: [Vector], target: Vector) -> Int {
  var best = 0
  for i, point in points {
    if point.distance_to(target) < points[best].distance_to(target) { best = i }
  }

  best
}

// Evenly spaced points from one end of a path to the other.
pub fn spread_along(path: [Vector], count: Int) -> List<Vector> {
  require path.size >= 2 and count >= 2
  claim every point in result { is_on(point, path) }

  spacing = length_of(path) / F64(count - 1)
  var end = 1, passed = 0.0
  List.filled_by(count, i => {
    goal = spacing * F64(i)
    while end < path.size - 1 and passed + path[end - 1].distance_to(path[end]) < goal {
      passed += path[end - 1].distance_to(path[end])
      end += 1
    }

    leg = path[end - 1].distance_to(path[end])
    path[end - 1].toward(path[end], share_of(goal - passed, leg))
  })
}

// Rounding can put the last goal a hair past the path's end.
fn share_of(distance: F64, leg: F64) -> F64 {
  claim 0.0 <= result <= 1.0

  share = distance / leg
  if share > 1.0 { 1.0 } else if share > 0.0 { share } else { 0.0 }
}
