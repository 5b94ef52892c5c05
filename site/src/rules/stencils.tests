test "a tracing has every stroke of its stencil, and leaves ink to add more" (
  stencil: Stencil,
  seed: u16,
) {
  sketch = stencil.trace(seed)
  expect sketch.strokes.size == stencil.paths().size
  expect sketch.ink_left() > 300
}

test "a seed repeats its tracing, and another seed gives another" {
  expect Stencil.teapot.trace(1) == Stencil.teapot.trace(1)
  expect Stencil.teapot.trace(1) != Stencil.teapot.trace(2)
}
