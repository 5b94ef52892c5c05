import ./fitting { difference }
import ./fragments { Stretch }
import ./samples { arc, at, figure_of, memory_of }

// A lesson that marks the whole of a bend, which goes round by this many turns.
fn bend(turns: F64) -> Lesson {
  memory = memory_of([arc(at(500, 500), 300, 0.0, turns)])
  whole = Stretch { stroke: 0, first: 0, last: memory.drawing.ink() - 1 }
  Lesson { memory, fragment: Fragment { spine: whole } }
}

test "all three lessons have a say in a shape's outline" {
  shape = Learned { name: "Bend", lessons: [bend(0.45), bend(0.5), bend(0.7)], love: 0 }.shape()
  expect difference(shape.figure, figure_of(arc(at(0, 0), 100, 0.0, 0.55))) < 0.03
}
