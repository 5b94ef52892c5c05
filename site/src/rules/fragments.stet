// The ways that the sea takes a drawing apart.
import json { Json }
import ./drawing { Drawing, Speck, path_of }
import ./figure { Figure, curve_along }

// Anything with fewer specks is too small to have a shape worth learning.
const smallest_fragment = 12

// A tangle has hundreds of pieces. The sea attends to only the largest, which bounds its work.
const max_pairs = 10
const max_notable = 32

// Strokes that come this close are touching.
const touching_distance = 30

// A run of one stroke's specks, from the first to the last, including both.
pub data Stretch { stroke: Int, first: Int, last: Int } where 0 <= stroke and 0 <= first < last

// A piece of a drawing: one stretch, or two that touch.
pub data Fragment { spine: Stretch, limb: Stretch? = none }
pub Fragment is Json

pub fn Fragment.stretches(self) -> List<Stretch> {
  if @limb is some(limb) { [@spine, limb] } else { [@spine] }
}

pub fn Fragment.ink(self) -> Int {
  claim if @limb is none { result == @spine.last - @spine.first + 1 }

  @stretches().sum(stretch => stretch.last - stretch.first + 1)
}

pub fn Stretch.is_in(self, drawing: Drawing) -> Bool {
  @stroke < drawing.strokes.size and @last < drawing.strokes[@stroke].size
}

pub fn Fragment.is_in(self, drawing: Drawing) -> Bool {
  @spine.is_in(drawing) and (@limb?.is_in(drawing) else true)
}

// The piece is the whole of this stroke, and nothing else.
pub spec fn Fragment.is_whole(self, stroke: Int, drawing: Drawing) -> Bool {
  @is_in(drawing)
    and @limb is none
    and @spine.stroke == stroke
    and @spine.first == 0
    and @spine.last == drawing.strokes[stroke].size - 1
}

pub fn Stretch.specks(self, drawing: Drawing) -> List<Speck> {
  claim result.size == @last - @first + 1
  claim every i, speck in result { speck == drawing.strokes[@stroke][@first + i] }

  drawing.strokes[@stroke][@first..@last + 1]
}

pub fn Fragment.figure(self, drawing: Drawing) -> Figure {
  // It has a curve for each marked stretch, which lies on that stretch's ink.
  claim result.spine.lies_on(path_of(@spine.specks(drawing)))
  claim (result.limb is none) == (@limb is none)
  claim if result.limb is some(curve) and @limb is some(stretch) {
    curve.lies_on(path_of(stretch.specks(drawing)))
  }

  spine = curve_along(path_of(@spine.specks(drawing)))
  limb = @limb else return Figure { spine }
  Figure { spine, limb: curve_along(path_of(limb.specks(drawing))) }
}

// The pieces that could become shapes: whole strokes, the parts between their corners, and pairs of
// strokes that touch. The largest come first.
pub fn notable_fragments(drawing: Drawing) -> List<Fragment> {
  claim every fragment in result { fragment.is_in(drawing) }

  // A stroke is passed over only if it's small, or if the drawing is crowded.
  claim result.size == 32 or every stroke, specks in drawing.strokes {
    specks.size < 12 or any fragment in result { fragment.is_whole(stroke, drawing) }
  }

  claim result.size == 32 or every pair in touching_pairs(drawing) { result.has(pair) }

  var found = touching_pairs(drawing)
  for stroke, specks in drawing.strokes {
    invariant every fragment in found { fragment.is_in(drawing) }
    invariant every done in 0..stroke {
      any fragment in found { fragment.is_whole(done, drawing) }
    }

    for at, stretch in stretches_between(stroke, corners_of(specks), 2) {
      invariant at == 0 or any fragment in found { fragment.is_whole(stroke, drawing) }

      found.push(Fragment { spine: stretch })
    }
  }

  largest(found.filter(each => each.ink() >= smallest_fragment), max_notable)
}

fn largest(fragments: [Fragment], count: Size) -> List<Fragment> {
  claim result.size == min(count, fragments.size)
  claim every fragment in result { fragments.has(fragment) }
  claim every fragment in fragments {
    result.has(fragment)
      or (result.size == count and every kept in result { kept.ink() >= fragment.ink() })
  }

  fragments.sorted_by(each => -each.ink())[..min(count, fragments.size)]
}

// The stretches that a shape could be laid along. They may end partway round a bend, since a young
// sea has to piece a bend together.
pub fn fitting_stretches(drawing: Drawing) -> List<Stretch> {
  claim every stroke in 0..drawing.strokes.size {
    any spine in result { Fragment { spine }.is_whole(stroke, drawing) }
  }

  var found = List<Stretch>()
  for stroke, specks in drawing.strokes {
    invariant every done in 0..stroke {
      any spine in found { Fragment { spine }.is_whole(done, drawing) }
    }

    corners = corners_of(specks)
    found.append(stretches_between(stroke, corners, 2))
    found.append(stretches_between(stroke, subdivided(corners), 8))
  }

  Set.of(found).keys()
}

// The whole stroke, and each stretch from one landmark to another that's at most `reach` further
// on.
fn stretches_between(stroke: Int, landmarks: [Int], reach: Int) -> List<Stretch> {
  proved require landmarks.size >= 1
  claim every stretch in result { stretch.stroke == stroke and landmarks.has(stretch.last) }
  claim result.size >= 1
    and result[0].first == 0
    and result[0].last == landmarks[landmarks.size - 1]

  whole = Stretch { stroke, first: 0, last: landmarks[landmarks.size - 1] }
  var found: List<Stretch> = [whole]
  for i, first in landmarks {
    for last in landmarks[i + 1..min(i + 1 + reach, landmarks.size)] {
      stretch = Stretch { stroke, first, last }
      if stretch != whole { found.push(stretch) }
    }
  }

  found
}

// The positions of a stroke's two ends, and of each sharp turn between them.
fn corners_of(specks: [Speck]) -> List<Int> {
  claim result.size >= 2 and result[result.size - 1] == specks.size - 1
  claim every corner in result { corner == 0 or corner < specks.size }

  var corners: List<Int> = [0]
  if specks.size >= smallest_fragment {
    for i in 3..specks.size - 3 {
      turn = turn_at(specks, i)
      is_sharpest = turn >= turn_at(specks, i - 1) and turn > turn_at(specks, i + 1)
      if turn > 0.9 and is_sharpest and i - corners[corners.size - 1] >= 3 { corners.push(i) }
    }
  }

  corners + [specks.size - 1]
}

// How far a stroke turns at a speck, in radians.
fn turn_at(specks: [Speck], i: Int) -> F64 {
  before = specks[i].point() - specks[i - 2].point()
  after = specks[i + 2].point() - specks[i].point()
  before.cross(after).atan2(before.dot(after)).abs()
}

// Adds landmarks between the corners, so that none is more than 9 specks from the next.
fn subdivided(corners: [Int]) -> List<Int> {
  claim result.size >= 1

  var landmarks: List<Int> = [0]
  for i in 1..corners.size {
    gap = corners[i] - corners[i - 1]
    parts = gap.ceil_div(9)
    for part in 1..=parts { landmarks.push(corners[i - 1] + gap * part / parts) }
  }

  landmarks
}

// Somewhere along them, the two strokes come within 30 of each other.
spec fn come_close(stroke: [Speck], other: [Speck]) -> Bool {
  any a in stroke {
    any b in other {
      (a.x - b.x) * (a.x - b.x) + (a.y - b.y) * (a.y - b.y) <= 30 * 30
    }
  }
}

// The piece is the whole of these two strokes.
spec fn Fragment.joins(self, long: Int, short: Int, drawing: Drawing) -> Bool {
  limb = @limb else return false
  Fragment { spine: @spine }.is_whole(long, drawing)
    and Fragment { spine: limb }.is_whole(short, drawing)
}

// If the second stroke is the shorter, isn't slight and touches the first, then they're among the
// pairs. Of two that are as long, the later counts as the shorter.
spec fn is_paired(i: Int, j: Int, pairs: [Fragment], drawing: Drawing) -> Bool {
  require 0 <= i < drawing.strokes.size and 0 <= j < drawing.strokes.size

  (long, short) = (drawing.strokes[i], drawing.strokes[j])
  is_shorter = short.size < long.size or (short.size == long.size and i < j)
  if is_shorter and 12 <= short.size and long.size <= 5 * short.size and come_close(short, long) {
    any pair in pairs { pair.joins(i, j, drawing) }
  } else {
    true
  }
}

// Each stroke with each shorter one that touches it, unless that's too slight to matter.
pub fn touching_pairs(drawing: Drawing) -> List<Fragment> {
  claim every pair in result {
    pair.is_in(drawing) and pair.spine.last - pair.spine.first + 1 >= 12
  }

  // Strokes that touch are passed over only if one is slight, or if the drawing is crowded.
  claim result.size == 10 or every i in 0..drawing.strokes.size {
    every j in 0..drawing.strokes.size { is_paired(i, j, result, drawing) }
  }

  var pairs = List<Fragment>()
  for i, long in drawing.strokes {
    for j, short in drawing.strokes {
      invariant every pair in pairs {
        pair.is_in(drawing) and pair.spine.last - pair.spine.first + 1 >= 12
      }

      invariant every done in 0..i {
        every other in 0..drawing.strokes.size { is_paired(done, other, pairs, drawing) }
      }

      invariant every other in 0..j { is_paired(i, other, pairs, drawing) }

      is_shorter = (short.size, i) < (long.size, j)
      is_slight = short.size < smallest_fragment or short.size * 5 < long.size
      if is_shorter and not is_slight and touches(short, long) {
        spine = Stretch { stroke: i, first: 0, last: long.size - 1 }
        pairs.push(Fragment { spine, limb: Stretch { stroke: j, first: 0, last: short.size - 1 } })
      }
    }
  }

  largest(pairs, max_pairs)
}

fn touches(stroke: [Speck], other: [Speck]) -> Bool {
  claim result == come_close(stroke, other)

  stroke.any(speck => other.any(near => speck.is_within(touching_distance, near)))
}
