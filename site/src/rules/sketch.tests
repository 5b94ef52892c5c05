import ./samples { at }

test "a fast stroke and a slow one lay the same evenly spaced specks" {
  fast = sketch_of([[at(100, 50), at(150, 50)]])
  slow = sketch_of([List.filled_by(51, i => at(100 + i, 50))])
  expect fast.strokes[0].map(speck => speck.x) == [100, 112, 124, 136, 148]
  expect slow == fast
}

test "a tap leaves a closed ring" {
  dot = sketch_of([[at(500, 500)]]).strokes[0]
  expect dot.size == 9 and dot[0] == dot[8]
  expect dot[0] == Speck { x: 515, y: 500 } and dot[2] == Speck { x: 500, y: 515 }
}

test "a stroke that leaves the sheet stops at its edge" {
  line = sketch_of([[at(964, 10), at(4000, 10)]]).strokes[0]
  expect line.map(speck => speck.x) == [964, 976, 988, 1000]
}

test "moving the pen while it's up draws nothing" {
  var sketch = Sketch()
  sketch.drag(at(300, 300))
  sketch.lift()
  expect sketch.is_blank() and sketch.drawing() is none
}

test "the pen runs dry at 900 specks, or at 40 strokes" {
  scribble = sketch_of([List.filled_by(40, i => at(i % 2 * 1000, i * 20)), [at(5, 5)]])
  expect scribble.is_dry() and scribble.strokes.map(stroke => stroke.size) == [900]

  dots = sketch_of(List.filled_by(50, i => [at(i * 20, 500)].list()))
  expect dots.is_dry() and dots.strokes.size == 40
}

type Gesture = press(i16, i16) | drag(i16, i16) | lift

test "whatever the pen does, its strokes make a drawing" (gestures: List<Gesture>) {
  var sketch = Sketch()
  for gesture in gestures {
    match gesture {
      :press(x, y) => sketch.press(at(x, y))
      :drag(x, y) => sketch.drag(at(x, y))
      :lift => sketch.lift()
    }
  }

  sketch.lift()
  expect sketch.ink_left() >= 0
  expect (sketch.drawing() is none) == not gestures.any(gesture => gesture is :press(_, _))
}
