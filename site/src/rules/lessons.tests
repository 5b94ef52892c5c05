import ./figure { spread_along }
import ./fitting { difference }
import ./fragments { Stretch }
import ./samples { arc, at, figure_of, memory_of }
import ./vector { Vector }

// A lesson that marks the whole of a stroke.
fn lesson_of(path: [Vector]) -> Lesson {
  memory = memory_of([path])
  whole = Stretch { stroke: 0, first: 0, last: memory.drawing.ink() - 1 }
  Lesson { memory, fragment: Fragment { spine: whole } }
}

fn bend(turns: F64) -> Lesson { lesson_of(arc(at(500, 500), 300, 0.0, turns)) }

test "all three lessons have a say in a shape's outline" {
  shape = Learned { name: "Bend", lessons: [bend(0.45), bend(0.5), bend(0.7)], love: 0 }.shape()
  expect difference(shape.figure, figure_of(arc(at(0, 0), 100, 0.0, 0.55))) < 0.03
}

// A lopsided house, drawn from some way round it. Both numbers are percentages of its outline.
fn house(start: Int, length: Int) -> Lesson {
  corners = [at(200, 800), at(200, 450), at(350, 100), at(800, 650), at(800, 800), at(200, 800)]
  lap = spread_along(corners, 101)
  lesson_of(List.filled_by(length + 1, i => lap[(start + i) % 100]))
}

// Earlier versions took the last house's gap for a careless one, so a saved bowl may have these.
test "a lesson that no longer lines up with the others doesn't spoil their shape" {
  lessons = [house(0, 100), house(65, 100), house(30, 90)]
  expect lessons.map(lesson => lesson.figure().spine.is_loop) == [true, true, false]
  expect difference(figure_taught_by(lessons), lessons[0].figure()) < 0.05
}
