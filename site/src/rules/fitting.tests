import ./figure { curve_along }
import ./samples { arc, at, circle, figure_of, hook, joined, square }
import ./vector { heading }

fn is_near(a: Vector, b: Vector) -> Bool { a.distance_to(b) < 0.01 }

test "a fit finds any pose that a figure was put in" (
  degrees: u8,
  size: u8,
  x: i8,
  is_mirrored: Bool,
) {
  source = figure_of(hook(0, 0, 50))
  turn = heading(F64(degrees) / 40.0) * (0.2 + F64(size) / 50.0)
  pose = Pose { turn, shift: at(x, 7), is_mirrored }
  found = fit_curve(source.spine, source.spine.placed(pose))
  expect found.misfit < 0.001 and found.pose.is_mirrored == is_mirrored
  expect is_near(found.pose.turn, turn) and is_near(found.pose.shift, pose.shift)
}

test "it doesn't matter where the pen began, or which way it went" {
  expect resembles(figure_of(hook(0, 0, 50)), figure_of(hook(300, 9, 80).reversed()))
  from_mid_side = [at(50, 0), at(0, 0), at(0, 100), at(100, 100), at(100, 0), at(50, 0)]
  expect resembles(figure_of(square(0, 0, 300)), figure_of(from_mid_side))
}

test "a ring is a ring whether the pen overshoots or falls short" {
  ring = figure_of(circle(at(0, 0), 100))
  expect resembles(ring, figure_of(arc(at(0, 0), 100, 0.3, 1.42)))
  expect resembles(ring, figure_of(arc(at(0, 0), 100, 0.3, 1.24)))
}

test "plainly different figures don't resemble each other" {
  figures = [
    figure_of(circle(at(0, 0), 100)),
    figure_of(square(0, 0, 100)),
    figure_of([at(0, 0), at(100, 0), at(50, 87), at(0, 0)]),
    figure_of([at(0, 0), at(100, 0)]),
    figure_of([at(0, 0), at(50, 90), at(100, 0)]),
    figure_of(arc(at(0, 0), 100, 0.0, 0.3)),
    figure_of(hook(0, 0, 50)),
  ]

  for i, a in figures {
    for j, b in figures { expect resembles(a, b) == (i == j) }
  }
}

test "a figure with a limb resembles only one whose limb is alike" {
  pot = curve_along(circle(at(0, 0), 100))
  with_handle = joined(pot, curve_along(arc(at(100, 0), 60, -0.28, 0.28)))
  expect resembles(with_handle, joined(pot, curve_along(arc(at(0, -100), 60, 1.03, 0.47))))
  expect not resembles(with_handle, joined(pot, curve_along([at(100, 0), at(300, 0)])))
  expect not resembles(with_handle, Figure { spine: pot })
}

test "a blend lies between the figures that it's made from" {
  shallow = figure_of(arc(at(0, 0), 100, 0.0, 0.4))
  deep = figure_of(arc(at(500, 0), 30, 0.9, 0.3))
  expect difference(blend(shallow, [deep]), figure_of(arc(at(0, 0), 100, 0.0, 0.5))) < 0.02
}

test "a figure with no size fits nothing, and breaks nothing" {
  point = figure_of([at(5, 5), at(5, 5)])
  expect not resembles(point, figure_of(hook(0, 0, 50)))
  expect not resembles(figure_of(hook(0, 0, 50)), point)
  expect point.normalized().points().all(each => each == Vector {})
}
