// Ready-made drawings. Each is traced by an unsteady hand, so no two tracings are the same.
import math { tau }
import random { Rng }
import ./sketch { Sketch, sketch_of }
import ./vector { Vector, heading }

pub type Stencil = teapot | visitor | cat | fish | snail | boat

// Each line is a stroke, which passes smoothly through its points on a sheet 100 wide. A point
// that's given twice is a corner.
fn Stencil.strokes(self) -> Str {
  match self {
    :teapot => """
      50,34 66,40 73,56 66,72 50,78 34,72 27,56 34,40 50,34
      69,43 77,36 87,36 92,46 89,59 79,66 70,66
      28,51 22,49 18,43 11,40 11,40 15,49 20,59 28,63
      38,36 43,29 50,27 57,29 62,36
      50,24
      36,80 64,80
      """
    :visitor => """
      50,12 66,18 72,34 66,50 50,56 34,50 28,34 34,18 50,12
      42,30
      58,30
      40,41 45,45 50,46 55,45 60,41
      16,90 21,73 34,63 50,60 66,63 79,73 84,90
      """
    :cat => """
      50,32 70,39 78,58 70,77 50,84 30,77 22,58 30,39 50,32
      25,45 22,16 22,16 43,32
      75,45 78,16 78,16 57,32
      40,53
      60,53
      39,67 44,71 50,65 50,65 56,71 61,67
      30,63 6,59
      70,63 94,59
      30,69 8,75
      70,69 92,75
      """
    :fish => """
      8,52 22,36 42,31 60,39 74,52 74,52 60,64 42,71 22,67 8,52
      74,52 74,52 93,34 93,34 88,52 93,70 93,70 74,52 74,52
      33,31 44,17 58,16 58,16 56,36
      22,48
      31,41 35,51 31,62
      """
    :snail => """
      44,50 48,46 44,41 36,44 35,54 44,61 56,56 59,43 51,31 36,29 23,38 21,55 30,69 46,73
      6,78 6,78 30,76 58,76 74,68 78,52 85,47 91,54 87,72 72,84 40,85 6,78 6,78
      80,48 75,32
      87,47 93,32
      """
    :boat => """
      14,64 14,64 86,64 86,64 72,79 72,79 28,79 28,79 14,64 14,64
      48,63 48,12
      54,16 54,16 70,34 80,57 80,57 54,57 54,57 54,16 54,16
      42,24 42,24 42,57 42,57 20,57 20,57 42,24 42,24
      8,85 18,92 29,85 39,92 50,85 60,92 71,85 81,92 92,85
      """
  }
}

// The stencil as a perfectly steady hand would draw it.
pub fn Stencil.paths(self) -> List<List<Vector>> {
  @strokes().lines().map(line => smooth_path(line.words().list().map(read_point)))
}

pub fn Stencil.trace(self, seed: Int) -> Sketch {
  var rng = random.new(seed)
  hand = unsteady_hand(edit rng)
  sketch_of(@paths().map(path => path.map(point => hand.moves(point))))
}

fn read_point(word: Str) -> Vector {
  (x, some(y)) = word.cut(',') else panic("a stencil's point needs a comma")
  Vector { x: read_number(x), y: read_number(y) } * 10.0
}

fn read_number(text: Str) -> F64 { text.to_float() else panic("a stencil has a bad number") }

// A Catmull-Rom spline through the points.
fn smooth_path(points: [Vector]) -> List<Vector> {
  last = points.size - 1
  is_loop = last > 1 and points[0] == points[last]
  (before, after) = if is_loop { (points[last - 1], points[1]) } else { (points[0], points[last]) }
  guides = [before].list() + points.list() + [after]
  var path: List<Vector> = [points[0]]
  for i in 1..points.size {
    (from, to) = (points[i - 1], points[i])
    if from == to { continue }
    leaving = from + (to - guides[i - 1]) / 6.0
    arriving = to - (guides[i + 2] - from) / 6.0
    for step in 1..=12 {
      path.push(bezier(from, leaving, arriving, to, F64(step) / 12.0))
    }
  }

  path
}

fn bezier(a: Vector, b: Vector, c: Vector, d: Vector, t: F64) -> Vector {
  middle = b.toward(c, t)
  a.toward(b, t).toward(middle, t).toward(middle.toward(c.toward(d, t), t), t)
}

// A hand tilts and shrinks the whole drawing a little, and adds a slow wave in each direction.
data Hand { turn: Vector, phase: Vector }

fn unsteady_hand(edit rng: Rng) -> Hand {
  Hand {
    turn: heading((rng.float() - 0.5) * 0.2) * (0.88 + rng.float() * 0.1),
    phase: Vector { x: rng.float(), y: rng.float() } * tau,
  }
}

fn Hand.moves(self, point: Vector) -> Vector {
  center = Vector { x: 500.0, y: 500.0 }
  wave = Vector { x: (point.y / 110.0 + @phase.x).sin(), y: (point.x / 110.0 + @phase.y).sin() }
  center + (point - center).turned_by(@turn) + wave * 9.0
}
