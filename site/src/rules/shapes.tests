import ./vector { length_of }

test "a sea is born with a line, a bend and a ring" {
  [reed, swell, bubble] = innate_shapes().map(shape => shape.figure) else panic("three")
  expect [reed, swell, bubble].map(figure => figure.spine.is_loop) == [false, false, true]
  expect [reed, swell, bubble].all(figure => figure.limb is none)

  // The square's diagonal, three tenths of a circle whose chord is 2, and a circle that's 2 across.
  for (figure, length) in [(reed, 2.83), (swell, 2.33), (bubble, 6.28)] {
    expect (length_of(figure.spine.path()) - length).abs() < 0.02
  }

  expect bubble.points().all(point => (point.length() - 1.0).abs() < 0.01)
}
