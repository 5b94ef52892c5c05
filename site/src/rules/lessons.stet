// What a sea remembers, and what a learned shape is made of.
import json { Json }
import ./drawing { Drawing }
import ./figure { Figure }
import ./fitting { blend }
import ./fragments { Fragment }
import ./shapes { Shape }

// A piece becomes a shape once it has been seen in this many different drawings.
pub const lessons_needed = 3

pub const max_love = 1000
pub type Love = Int where 0 <= it <= max_love

// One feeding. It names its bowl, since pouring carries it into others.
pub data Memory { drawing: Drawing, fed_at: Moment, bowl_name: Text }
pub Memory is Json

// A particular piece of a particular drawing.
pub data Lesson { memory: Memory, fragment: Fragment } where fragment.is_in(memory.drawing)
pub Lesson is Json

pub fn Lesson.figure(self) -> Figure { @fragment.figure(@memory.drawing) }

// A learned shape has no outline of its own. That's worked out from its lessons each time, so the
// shape can't be parted from the drawings that taught it.
pub data Learned { name: Text, lessons: List<Lesson>, love: Love }
  where lessons.size == lessons_needed and are_from_different_drawings(lessons)

pub Learned is Json

pub fn are_from_different_drawings(lessons: [Lesson]) -> Bool {
  claim result == every later in 0..lessons.size {
    every earlier in 0..later {
      lessons[earlier].memory.drawing != lessons[later].memory.drawing
    }
  }

  for later in 0..lessons.size {
    for earlier in 0..later {
      if lessons[earlier].memory.drawing == lessons[later].memory.drawing { return false }
    }
  }

  true
}

// What these lessons have in common.
pub fn figure_taught_by(lessons: [Lesson]) -> Figure {
  // Pieces that are all open never teach a closed shape.
  claim if result.spine.is_loop {
    any lesson in lessons { lesson.figure().spine.is_loop }
  }

  claim if result.limb?.is_loop == true {
    any lesson in lessons { lesson.figure().limb?.is_loop == true }
  }

  blend(lessons[0].figure(), lessons[1..].map(lesson => lesson.figure())).normalized()
}

pub fn Learned.shape(self) -> Shape {
  Shape { name: @name, figure: figure_taught_by(@lessons), love: @love }
}
