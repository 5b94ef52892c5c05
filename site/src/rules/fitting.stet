// Lays one figure over another, and says how alike they are.
import ./figure { Curve, Figure, Pose, curve_points }
import ./vector { Vector, center_of }

// Figures that differ by less than the first of these are the same shape. Two quick sketches of a
// star often differ by more, so the second is the limit for one to call the other to mind.
const same_shape = 0.22
const same_idea = 0.29

pub data Fit {
  pose: Pose,
  // How far apart matching points are, from 0 for a perfect fit to 1 for no likeness.
  misfit: F64,
  // The target's points, in the order that matches the source's.
  matches: List<Vector>,
  // Whether the source's spine lies over the target's limb, and its limb over the spine.
  is_swapped: Bool = false,
}

// The pose that lays the source most closely over the target, whichever way the target was drawn.
// Turning it upside down counts as twice `tilt_cost` of misfit.
pub fn fit_curve(source: Curve, target: Curve, tilt_cost: F64 = 0.0) -> Fit {
  claim is_reading(result.matches, target.points)

  best_fit(source.points, readings(target), tilt_cost)
}

// It's none if only one of the figures has a limb.
pub fn fit(source: Figure, target: Figure) -> Fit? {
  claim (result is none) == ((source.limb is none) != (target.limb is none))
  claim if result is some(found) { is_reading(found.matches, target.points()) }

  if (source.limb is none) != (target.limb is none) { return none }
  limb = target.limb else return fit_curve(source.spine, target.spine)

  // Of two strokes that are about as long, either may have come out as the spine.
  (spines, limbs) = (readings(target.spine), readings(limb))
  straight = fit_pair(source.points(), spines, limbs)
  swapped = fit_pair(source.points(), limbs, spines)
  if swapped.misfit < straight.misfit { Fit { ..swapped, is_swapped: true } } else { straight }
}

// Lays the points of two curves over the readings of two others that suit them best.
fn fit_pair(source: [Vector], firsts: [List<Vector>], seconds: [List<Vector>]) -> Fit {
  claim any first in firsts {
    any second in seconds { identical(result.matches, first + second) }
  }

  center = center_of(source)
  var orders = List<List<Vector>>()
  for is_mirrored in [false, true] {
    arms = source.map(point => Pose { is_mirrored }.place(point - center))
    (first, second) = strongest_together(
      firsts.map(order => pull_on(arms[..curve_points], order)),
      seconds.map(order => pull_on(arms[curve_points..], order)),
    )

    orders.push(firsts[first] + seconds[second])
  }

  best_fit(source, orders, 0.0)
}

// The turn that a curve's partners ask for, given the arms from its figure's center to its points.
// A figure fits most closely where its curves' pulls have the longest sum. Two loops can be read in
// 4,096 ways, and adding their pulls is much quicker than fitting each of those.
fn pull_on(arms: [Vector], partners: [Vector]) -> Vector {
  var along = 0.0, across = 0.0
  for i, arm in arms {
    along += arm.dot(partners[i])
    across += arm.cross(partners[i])
  }

  Vector { x: along, y: across }
}

// The positions of the two pulls, one from each list, that have the longest sum.
fn strongest_together(firsts: [Vector], seconds: [Vector]) -> (Int, Int) {
  var best = (0, 0), strongest = 0.0
  for i, first in firsts {
    for j, second in seconds {
      sum = first + second
      if sum.dot(sum) > strongest {
        strongest = sum.dot(sum)
        best = (i, j)
      }
    }
  }

  best
}

// It has all the original's points and no others, in some order.
spec fn is_reading(order: [Vector], original: [Vector]) -> Bool {
  order.size == original.size and are_among(order, original) and are_among(original, order)
}

spec fn are_among(points: [Vector], others: [Vector]) -> Bool {
  every point in points {
    any other in others { identical(point, other) }
  }
}

// A curve's points forward and backward. A loop can be read from any start.
fn readings(curve: Curve) -> List<List<Vector>> {
  claim every order in result { is_reading(order, curve.points) }

  if not curve.is_loop { return [curve.points, curve.points.reversed()] }
  var orders = List<List<Vector>>()
  for start in 0..curve_points {
    orders.push(read_round(curve, start, 1))
    orders.push(read_round(curve, start, -1))
  }

  orders
}

fn read_round(curve: Curve, start: Int, step: Int) -> List<Vector> {
  proved require step == 1 or step == -1
  claim is_reading(result, curve.points)

  order =
    List.filled_by(curve_points, i => curve.points[(start + step * i).floor_mod(curve_points)])
  prove every j, point in curve.points {
    identical(point, order[((j - start) * step).floor_mod(curve_points)])
  }

  order
}

fn best_fit(source: [Vector], orders: [List<Vector>], tilt_cost: F64) -> Fit {
  claim any order in orders { identical(result.matches, order) }

  var best = Fit { pose: Pose {}, misfit: 1.0, matches: orders[0] }
  var least_cost = F64.infinity()
  for order in orders {
    for is_mirrored in [false, true] {
      (pose, misfit) = least_squares(source, order, is_mirrored)
      cost = misfit + tilt_cost * (1.0 - pose.turn.direction().x)
      if cost < least_cost {
        least_cost = cost
        best = Fit { pose, misfit, matches: order }
      }
    }
  }

  best
}

// The pose that brings each point closest to its partner, and the misfit that's left.
fn least_squares(source: [Vector], target: [Vector], is_mirrored: Bool) -> (Pose, F64) {
  (source_center, target_center) = (center_of(source), center_of(target))
  flip = if is_mirrored { -1.0 } else { 1.0 }
  var along = 0.0, across = 0.0, source_spread = 0.0, target_spread = 0.0
  for i, point in source {
    from = Vector { x: (point.x - source_center.x) * flip, y: point.y - source_center.y }
    to = target[i] - target_center
    along += from.dot(to)
    across += from.cross(to)
    source_spread += from.dot(from)
    target_spread += to.dot(to)
  }

  if source_spread == 0.0 or target_spread == 0.0 { return (Pose { shift: target_center }, 1.0) }
  unshifted = Pose { turn: Vector { x: along, y: across } / source_spread, is_mirrored }
  agreement = (along * along + across * across) / (source_spread * target_spread)
  pose = Pose { ..unshifted, shift: target_center - unshifted.place(source_center) }
  (pose, max(1.0 - agreement, 0.0).sqrt())
}

// Whether two figures are the same shape, at any size or angle, or in a mirror.
pub fn resembles(a: Figure, b: Figure) -> Bool { difference(a, b) < same_shape }

// An open curve may resemble a loop that doesn't resemble it. One bowl can learn both of those, so
// two shapes look alike only if each resembles the other.
pub fn look_alike(a: Figure, b: Figure) -> Bool { resembles(a, b) and resembles(b, a) }

// So which of two shapes is poured first can't decide whether they're the same.
pub proof fn likeness_is_mutual(a: Figure, b: Figure) {
  claim if look_alike(a, b) returns one_way and look_alike(b, a) returns other_way {
    one_way == other_way
  }
}

pub fn recalls(a: Figure, b: Figure) -> Bool { difference(a, b) < same_idea }

// A large spine would hide what its limb is like, so the limbs are compared by themselves too.
pub fn difference(a: Figure, b: Figure) -> F64 {
  claim if result < same_idea { fit(a, b) is some(found) and not found.misfit >= same_idea }

  found = fit(a, b) else return F64.infinity()
  whole = outline_difference(a, found)
  (some(limb), some(other)) = (a.limb, b.limb) else return whole
  partner = if found.is_swapped { b.spine } else { other }
  max(whole, 0.7 * outline_difference(Figure { spine: limb }, fit_curve(limb, partner)))
}

// Distance alone can hardly tell a square from a ring, so this also counts how far the two lines'
// directions differ.
fn outline_difference(source: Figure, found: Fit) -> F64 {
  claim if result < same_idea { not found.misfit >= same_idea }

  points = source.placed(found.pose).points()
  var veering = 0.0
  for i in 1..points.size {
    invariant not veering < 0.0

    if i == curve_points { continue }  // The pen is lifted between the spine and the limb.
    own = (points[i] - points[i - 1]).direction()
    veering += own.distance_to((found.matches[i] - found.matches[i - 1]).direction())
  }

  found.misfit + 0.5 * veering / F64(points.size)
}

// These are all the original's points and no others, in this pose.
spec fn is_laid(points: [Vector], original: [Vector], pose: Pose) -> Bool {
  (every point in points {
    any own in original { identical(point, pose.place(own)) }
  })
    and every own in original {
      any point in points { identical(point, pose.place(own)) }
    }
}

// The other figure's points, laid over the first, and each in its partner's place.
fn laid_over(first: Figure, other: Figure) -> List<Vector>? {
  // A piece that the sea has matched is never left out.
  claim if recalls(first, other) { result is not none }
  claim if result is some(laid) {
    laid.size == first.points().size and any pose: Pose { is_laid(laid, other.points(), pose) }
  }

  found = try fit(first, other)

  // An old bowl may have matched two pieces as loops that now count as open, with their gaps in
  // different places. Their mean would be like neither.
  if found.misfit >= same_idea { return none }

  (back, _) = least_squares(found.matches, first.points(), found.pose.is_mirrored)
  found.matches.map(partner => back.place(partner))
}

// The mean of the points that the first figure and each of the others have at this position.
spec fn mean_at(i: Int, first: Figure, others: [List<Vector>]) -> Vector {
  require others.size <= Size.max_items()
  require 0 <= i < first.points().size and every other in others { i < other.size }

  last = others.last() else return first.points()[i]
  mean_at(i, first, others[..others.size - 1]).toward(last[i], 1.0 / F64(others.size + 1))
}

// Each point is halfway from the first figure's to the second's, and then a third of the way on to
// the third's, which gives the three an equal say.
pub spec fn is_mean_of_three(mean: Figure, first: Figure, second: Figure, third: Figure) -> Bool {
  opaque

  one = laid_over(first, second) else return false
  other = laid_over(first, third) else return false
  mean.points().size == first.points().size and every i, point in first.points() {
    identical(mean.points()[i], point.toward(one[i], 1.0 / 2.0).toward(other[i], 1.0 / 3.0))
  }
}

// The mean of several figures, once each has been laid over the first.
pub fn blend(first: Figure, others: [Figure]) -> Figure {
  spec laid = others.filter_map(other => laid_over(first, other))
  claim result.spine.is_loop == first.spine.is_loop and result.limb?.is_loop == first.limb?.is_loop
  claim result.points().size == first.points().size
  claim every i, point in result.points() { identical(point, mean_at(i, first, laid)) }
  claim if others.size == 2 and recalls(first, others[0]) and recalls(first, others[1]) {
    is_mean_of_three(result, first, others[0], others[1])
  }

  var points = first.points()
  layers = others.filter_map(other => laid_over(first, other))
  for count, partners in layers {
    invariant every i, point in points { identical(point, mean_at(i, first, layers[..count])) }

    for i, partner in partners { points[i] = points[i].toward(partner, 1.0 / F64(count + 2)) }
  }

  prove if layers.size == 2 {
    every i, point in first.points() {
      identical(points[i], point.toward(layers[0][i], 1.0 / 2.0).toward(layers[1][i], 1.0 / 3.0))
    }
  } by {
    prove every i in 0..points.size {
      identical(mean_at(i, first, layers[..1]), first.points()[i].toward(layers[0][i], 1.0 / 2.0))
    }
  }

  Figure {
    spine: Curve { ..first.spine, points: points[..curve_points] },
    limb: first.limb.map(limb => Curve { ..limb, points: points[curve_points..] }),
  }
}
