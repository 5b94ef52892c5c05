// A way to hold on to one of the open bowl's shapes, wherever it moves.
import ../rules/lessons { Lesson }
import ./shelf

// A shape, by its color and what taught it, since another tab may move it to another place, or give
// its color to a new one.
pub data Tenant { color: Int, lessons: List<Lesson> }

pub fn tenant_of(slot: Int) -> Tenant {
  Tenant { color: shelf.colors[slot], lessons: shelf.bowl.learned_at(slot)?.lessons else [] }
}

// Where the shape is now, unless it has left the vocabulary.
pub fn slot_of(tenant: Tenant) -> Int? {
  slot = try shelf.colors.find(tenant.color)
  if tenant_of(slot) == tenant { slot } else { none }
}
