// Lays one figure over another, and says how alike they are.
import ./figure { Curve, Figure, Pose, curve_points }
import ./vector { Vector, center_of }

// Figures that differ by less than the first of these are the same shape. Two quick sketches of a
// star often differ by more, so the second is the limit for one to call the other to mind.
const same_shape = 0.22
const same_idea = 0.29

pub data Fit {
  pose: Pose,
  // How far apart matching points are, from 0 for a perfect fit to 1 for no likeness.
  misfit: F64,
  // The target's points, in the order that matches the source's.
  matches: List<Vector>,
}

// The pose that lays the source most closely over the target, whichever way the target was drawn.
// Turning it upside down counts as twice `tilt_cost` of misfit.
pub fn fit_curve(source: Curve, target: Curve, tilt_cost: F64 = 0.0) -> Fit {
  starts = if target.is_loop { curve_points } else { 1 }
  var orders = List<List<Vector>>()
  for start in 0..starts { orders.append(readings(target, start)) }
  best_fit(source.points, orders, tilt_cost)
}

// It's none if only one of the figures has a limb.
pub fn fit(source: Figure, target: Figure) -> Fit? {
  if (source.limb is none) != (target.limb is none) { return none }
  limb = target.limb else return fit_curve(source.spine, target.spine)
  orders = readings(target.spine, 0).flat_map(spine => readings(limb, 0).map(rest => spine + rest))
  best_fit(source.points(), orders, 0.0)
}

// A curve's points forward and backward. A loop can be read from any start.
fn readings(curve: Curve, start: Int) -> List<List<Vector>> {
  if not curve.is_loop { return [curve.points, curve.points.reversed()] }
  [1, -1].map(step => {
    List.filled_by(curve_points, i => curve.points[(start + step * i).floor_mod(curve_points)])
  })
}

fn best_fit(source: [Vector], orders: [List<Vector>], tilt_cost: F64) -> Fit {
  var best = Fit { pose: Pose {}, misfit: 1.0, matches: orders[0] }
  var least_cost = F64.infinity()
  for order in orders {
    for is_mirrored in [false, true] {
      (pose, misfit) = least_squares(source, order, is_mirrored)
      cost = misfit + tilt_cost * (1.0 - pose.turn.direction().x)
      if cost < least_cost {
        least_cost = cost
        best = Fit { pose, misfit, matches: order }
      }
    }
  }

  best
}

// The pose that brings each point closest to its partner, and the misfit that's left.
fn least_squares(source: [Vector], target: [Vector], is_mirrored: Bool) -> (Pose, F64) {
  (source_center, target_center) = (center_of(source), center_of(target))
  flip = if is_mirrored { -1.0 } else { 1.0 }
  var along = 0.0, across = 0.0, source_spread = 0.0, target_spread = 0.0
  for i, point in source {
    from = Vector { x: (point.x - source_center.x) * flip, y: point.y - source_center.y }
    to = target[i] - target_center
    along += from.dot(to)
    across += from.cross(to)
    source_spread += from.dot(from)
    target_spread += to.dot(to)
  }

  if source_spread == 0.0 or target_spread == 0.0 { return (Pose { shift: target_center }, 1.0) }
  unshifted = Pose { turn: Vector { x: along, y: across } / source_spread, is_mirrored }
  agreement = (along * along + across * across) / (source_spread * target_spread)
  pose = Pose { ..unshifted, shift: target_center - unshifted.place(source_center) }
  (pose, max(1.0 - agreement, 0.0).sqrt())
}

// Whether two figures are the same shape, at any size or angle, or in a mirror.
pub fn resembles(a: Figure, b: Figure) -> Bool { difference(a, b) < same_shape }

pub fn recalls(a: Figure, b: Figure) -> Bool { difference(a, b) < same_idea }

// A large spine would hide what its limb is like, so the limbs are compared by themselves too.
pub fn difference(a: Figure, b: Figure) -> F64 {
  whole = outline_difference(a, b)
  (some(limb), some(other)) = (a.limb, b.limb) else return whole
  max(whole, 0.7 * outline_difference(Figure { spine: limb }, Figure { spine: other }))
}

// Distance alone can hardly tell a square from a ring, so this also counts how far the two lines'
// directions differ.
fn outline_difference(a: Figure, b: Figure) -> F64 {
  found = fit(a, b) else return F64.infinity()
  points = a.placed(found.pose).points()
  var veering = 0.0
  for i in 1..points.size {
    if i == curve_points { continue }  // The pen is lifted between the spine and the limb.
    own = (points[i] - points[i - 1]).direction()
    veering += own.distance_to((found.matches[i] - found.matches[i - 1]).direction())
  }

  found.misfit + 0.5 * veering / F64(points.size)
}

// The mean of several figures, once each has been laid over the first.
pub fn blend(first: Figure, others: [Figure]) -> Figure {
  var points = first.points(), count = 1.0
  for other in others {
    found = fit(first, other) else continue

    // An old bowl may have matched two pieces as loops that now count as open, with their gaps in
    // different places. Their mean would be like neither. Pieces that `recalls` matched all pass.
    if found.misfit >= same_idea { continue }

    (back, _) = least_squares(found.matches, first.points(), found.pose.is_mirrored)
    count += 1.0
    for i, partner in found.matches {
      points[i] = points[i].toward(back.place(partner), 1.0 / count)
    }
  }

  Figure {
    spine: Curve { ..first.spine, points: points[..curve_points] },
    limb: first.limb.map(limb => Curve { ..limb, points: points[curve_points..] }),
  }
}
