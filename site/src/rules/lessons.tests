import ./drawing { path_of }
import ./figure { spread_along }
import ./fitting { difference, fit }
import ./fragments { Stretch }
import ./samples { arc, at, figure_of, memory_of, raised_on }
import ./stencils { Stencil }
import ./vector { Vector, bounds_of }

// A lesson that marks the whole of a stroke.
fn lesson_of(path: [Vector]) -> Lesson {
  memory = memory_of([path])
  whole = Stretch { stroke: 0, first: 0, last: memory.drawing.ink() - 1 }
  Lesson { memory, fragment: Fragment { spine: whole } }
}

fn bend(turns: F64) -> Lesson { lesson_of(arc(at(500, 500), 300, 0.0, turns)) }

test "all three lessons have a say in a shape's outline" {
  shape = Learned { name: "Bend", lessons: [bend(0.45), bend(0.5), bend(0.7)], love: 0 }.shape()
  expect difference(shape.figure, figure_of(arc(at(0, 0), 100, 0.0, 0.55))) < 0.03
}

// A lopsided house, drawn from some way round it. Both numbers are percentages of its outline.
fn house(start: Int, length: Int) -> Lesson {
  corners = [at(200, 800), at(200, 450), at(350, 100), at(800, 650), at(800, 800), at(200, 800)]
  lap = spread_along(corners, 101)
  lesson_of(List.filled_by(length + 1, i => lap[(start + i) % 100]))
}

// Earlier versions took the last house's gap for a careless one, so a saved bowl may have these.
test "a lesson that no longer lines up with the others doesn't spoil their shape" {
  lessons = [house(0, 100), house(65, 100), house(30, 90)]
  expect lessons.map(lesson => lesson.figure().spine.is_loop) == [true, true, false]
  expect difference(figure_taught_by(lessons), lessons[0].figure()) < 0.05
}

fn stays_within(reach: F64, points: [Vector], others: [Vector]) -> Bool {
  points.all(point => others.any(other => point.distance_to(other) < reach))
}

test "a learned outline fills its square, and can be laid along the ink of each marked piece" {
  bowl = raised_on([each(Stencil.all)], 6)
  expect not bowl.learned.is_empty()
  for learned in bowl.learned {
    outline = learned.shape().figure
    (corner, opposite) = bounds_of(outline.points())
    expect (corner + opposite).length() < 1e-9 and (max(opposite.x, opposite.y) - 1.0).abs() < 1e-9

    for lesson in learned.lessons {
      found = fit(outline, lesson.figure()) else panic("only one of them has a limb")
      laid = outline.placed(found.pose).paths().flat_map(path => spread_along(path, 200))
      ink = lesson.fragment.stretches()
        .flat_map(each => path_of(each.specks(lesson.memory.drawing)))

      // Neither strays from the other by a tenth of the piece's size.
      (low, high) = bounds_of(ink)
      reach = low.distance_to(high) / 10.0
      expect stays_within(reach, laid, ink) and stays_within(reach, ink, laid)
    }
  }
}

test "a lesson is read only if its spine and its limb both lie within its drawing" {
  // The strokes have 11 specks and 6.
  memory = memory_of([[at(0, 0), at(120, 0)], [at(0, 50), at(60, 50)]])
  inside = Stretch { stroke: 0, first: 0, last: 10 }
  (stroke, last, is_inside) = each((1, 5, true), (1, 6, false), (0, 11, false), (2, 1, false))
  other = Stretch { stroke, first: 0, last }
  fragment = each(Fragment { spine: other, limb: inside }, Fragment { spine: inside, limb: other })
  text = `{"memory":` + json.encode(memory) + `,"fragment":` + json.encode(fragment) + "}"
  expect (json.try_decode<Lesson>(text) is not none) == is_inside
}
