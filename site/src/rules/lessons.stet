// What a sea remembers, and what a learned shape is made of.
import json { Json }
import ./drawing { Drawing }
import ./figure { Figure, Pose }
import ./fitting { blend, is_mean_of_three, recalls }
import ./fragments { Fragment }
import ./shapes { Shape, innate_names }

// A piece becomes a shape once it has been seen in this many different drawings.
pub const lessons_needed = 3

// How many shapes a bowl may keep safe.
pub const max_kept = 4

pub const max_love = 1000
pub type Love = Int where 0 <= it <= max_love

// One feeding. It names its bowl, since pouring carries it into others.
pub data Memory { drawing: Drawing, fed_at: Moment, bowl_name: Text }
pub Memory is Json

pub spec fn is_remembered(drawing: Drawing, memories: [Memory]) -> Bool {
  any memory in memories { memory.drawing == drawing }
}

// A particular piece of a particular drawing.
pub data Lesson { memory: Memory, fragment: Fragment } where fragment.is_in(memory.drawing)
pub Lesson is Json

pub fn Lesson.figure(self) -> Figure { @fragment.figure(@memory.drawing) }

// A learned shape has no outline of its own. That's worked out from its lessons each time, so the
// shape can't be parted from the drawings that taught it.
pub data Learned { name: Text, lessons: List<Lesson>, love: Love, is_kept: Bool = false }
  where lessons.size == lessons_needed and are_from_different_drawings(lessons)

pub Learned is Json

// A shape in the deep. It has no love and no mark, and isn't a Shape that anything can be built
// from.
pub data Sunken { name: Text, lessons: List<Lesson> }
  where lessons.size == lessons_needed and are_from_different_drawings(lessons)

pub Sunken is Json

pub fn Learned.sunken(self) -> Sunken {
  claim result.name == @name and identical(result.lessons, @lessons)

  Sunken { name: @name, lessons: @lessons }
}

// A shape is known by its lessons, whatever it's called and however it's loved.
pub spec fn is_among(shape: Learned, shapes: [Learned]) -> Bool {
  any other in shapes { other.lessons == shape.lessons }
}

pub fn kept_count(learned: [Learned]) -> Int { learned.count(shape => shape.is_kept) }

// The name in each place of a vocabulary that has learned these shapes.
pub fn names_in(learned: [Learned]) -> List<Text> { innate_names + learned.map(each => each.name) }

// No other shape in the vocabulary has the name of the learned one at this position.
pub spec fn has_own_name(position: Int, learned: [Learned]) -> Bool {
  require 0 <= position < learned.size

  name = learned[position].name
  name != "Reed"
    and name != "Swell"
    and name != "Bubble"
    and every i, other in learned { i == position or other.name != name }
}

pub fn are_from_different_drawings(lessons: [Lesson]) -> Bool {
  claim result == every later in 0..lessons.size {
    every earlier in 0..later {
      lessons[earlier].memory.drawing != lessons[later].memory.drawing
    }
  }

  for later in 0..lessons.size {
    for earlier in 0..later {
      if lessons[earlier].memory.drawing == lessons[later].memory.drawing { return false }
    }
  }

  true
}

// The sea has compared the two pieces, and found them alike. A proof can use what `recalls` claims
// only if it knows that the call returns.
pub spec fn is_like(first: Lesson, other: Lesson) -> Bool {
  recalls(first.figure(), other.fragment.figure(other.memory.drawing)) returns _
    and recalls(first.figure(), other.fragment.figure(other.memory.drawing))
}

// The figure is the mean of all three marked pieces, point by point, in some pose.
pub spec fn is_mean_of(figure: Figure, lessons: [Lesson]) -> Bool {
  opaque

  [first, second, third] = lessons else return false
  any mean: Figure {
    is_mean_of_three(mean, first.figure(), second.figure(), third.figure())
      and any pose: Pose { figure.is_posed(mean, pose) }
  }
}

// What these lessons have in common.
pub fn figure_taught_by(lessons: [Lesson]) -> Figure {
  // Pieces that are all open never teach a closed shape.
  claim if result.spine.is_loop {
    any lesson in lessons { lesson.figure().spine.is_loop }
  }

  claim if result.limb?.is_loop == true {
    any lesson in lessons { lesson.figure().limb?.is_loop == true }
  }

  // No piece is left out if the sea takes it to be like the first.
  claim if lessons.size == 3
      and is_like(lessons[0], lessons[1])
      and is_like(lessons[0], lessons[2]) {
    is_mean_of(result, lessons)
  }

  first = lessons[0].figure()
  others = lessons[1..].map(lesson => lesson.figure())
  mean = blend(first, others)
  prove if lessons.size == 3 {
    identical(others[0], lessons[1].figure()) and identical(others[1], lessons[2].figure())
  }

  prove if lessons.size == 3
      and is_like(lessons[0], lessons[1])
      and is_like(lessons[0], lessons[2]) {
    is_mean_of_three(mean, first, others[0], others[1])
  }

  mean.normalized()
}

pub fn Learned.shape(self) -> Shape {
  claim result.name == @name and result.love == @love
  claim identical(result.figure, figure_taught_by(@lessons))
  claim if is_like(@lessons[0], @lessons[1]) and is_like(@lessons[0], @lessons[2]) {
    is_mean_of(result.figure, @lessons)
  }

  Shape { name: @name, figure: figure_taught_by(@lessons), love: @love }
}
