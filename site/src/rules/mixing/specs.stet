// The words in which pouring's claims are written. None of this runs.
part of mixing

// The same drawings taught the two shapes, or else they look alike.
spec fn are_alike(a: [Lesson], b: [Lesson]) -> Bool {
  a == b or look_alike(figure_taught_by(a), figure_taught_by(b))
}

// The heir is this shape of the parent's, or else looks like it and like none of the others.
pub spec fn stands_for_just(heir: [Lesson], shape: Learned, parent: [Learned]) -> Bool {
  heir == shape.lessons or every other in parent {
    are_alike(other.lessons, heir) == (other.lessons == shape.lessons)
  }
}

// A shape gives way to its look-alikes in the other bowl, unless one of them also looks like
// another in its own. If the other bowl has that very shape, it needs no look-alike.
spec fn gives_way(shape: Learned, own: [Learned], other: [Learned]) -> Bool {
  not is_among(shape, other) and every alike in other {
    not are_alike(shape.lessons, alike.lessons) or stands_for_just(alike.lessons, shape, own)
  }
}

// The same shape with the same love, whatever it's called.
pub spec fn is_heir(heir: Learned, shape: Learned) -> Bool {
  heir.lessons == shape.lessons and heir.love == shape.love
}

pub spec fn has_own_heir(shape: Learned, parent: [Learned], mixed: [Learned]) -> Bool {
  any heir in mixed { stands_for_just(heir.lessons, shape, parent) }
}

// It has the first shapes that the parent gives, up to this many. One that ties for last may be
// out.
pub spec fn has_favorites(mixed: [Learned], parent: [Learned], count: Int) -> Bool {
  every shape in parent {
    has_own_heir(shape, parent, mixed) or rank(shape, parent) > count
  }
}

pub spec fn has_kept_shapes(mixed: [Learned], parent: [Learned]) -> Bool {
  every shape in parent { not shape.is_kept or has_own_heir(shape, parent, mixed) }
}

// A parent gives its kept shapes and then its others, best loved first.
spec fn rank(shape: Learned, shapes: [Learned]) -> Int {
  shapes.count(other => if other.is_kept == shape.is_kept {
    other.love >= shape.love
  } else {
    other.is_kept
  })
}

pub spec fn are_all_different(shapes: [Learned]) -> Bool {
  every later, shape in shapes { not is_among(shape, shapes[..later]) }
}

pub spec fn has_no_pair_twice(mixed: [Learned], first: [Learned], second: [Learned]) -> Bool {
  every a in first {
    every b in second {
      not (are_a_pair(a, b, first, second) and is_among(a, mixed) and is_among(b, mixed))
    }
  }
}

// Two shapes that look only like each other are one shape, which both bowls know.
spec fn are_a_pair(a: Learned, b: Learned, first: [Learned], second: [Learned]) -> Bool {
  a.lessons != b.lessons
    and stands_for_just(a.lessons, b, second)
    and stands_for_just(b.lessons, a, first)
}

// Just the shapes that count as kept are marked, or else the four best loved of them, with ties to
// the one that's listed first.
pub spec fn has_inherited_marks(mixed: [Learned], first: [Learned], second: [Learned]) -> Bool {
  kept_count(mixed) <= 4 and every i, heir in mixed {
    if heir.is_kept {
      counts_as_kept(heir.lessons, first, second)
    } else {
      not counts_as_kept(heir.lessons, first, second) or is_outdone(i, mixed)
    }
  }
}

spec fn counts_as_kept(heir: [Lesson], first: [Learned], second: [Learned]) -> Bool {
  is_kept_by(first, heir, second) or is_kept_by(second, heir, first)
}

// This parent kept the shape, or one that gives way to it.
spec fn is_kept_by(own: [Learned], heir: [Lesson], other: [Learned]) -> Bool {
  any shape in own { shape.is_kept and passes_to(heir, shape, own, other) }
}

spec fn passes_to(heir: [Lesson], shape: Learned, own: [Learned], other: [Learned]) -> Bool {
  shape.lessons == heir
    or (gives_way(shape, own, other) and any alike in other {
      alike.lessons == heir and are_alike(shape.lessons, alike.lessons)
    })
}

spec fn is_outdone(position: Int, shapes: [Learned]) -> Bool {
  require 0 <= position < shapes.size

  kept_count(shapes) >= 4 and every i, other in shapes {
    not other.is_kept
      or other.love > shapes[position].love
      or (other.love == shapes[position].love and i < position)
  }
}
