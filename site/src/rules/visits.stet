// The visits that a bowl has had since it was saved. They're kept apart from the bowl, so that a
// look never has to write that, and so can't undo what another tab has saved.
import json { Json }

// A sea that's left alone dreams once in each of these spells.
const dream_spell = 10m
const max_dreams_a_night = 4
pub const max_dreams = 8

// The time that the sea was left alone before a visit. All of its dreams come from one of these.
pub data Absence { from: Moment, until: Moment, seed: u32 }
pub Absence is Json

pub fn Absence.dream_count(self) -> Int {
  ((@until - @from).ms() / dream_spell.ms()).clamp(0, max_dreams_a_night)
}

// They follow on from the copy of the bowl that was last visited at `since`, and from no other. The
// absences are those that were long enough to dream in, oldest first.
pub data Visits { bowl_key: Text, since: Moment, latest: Moment, absences: List<Absence> = [] }
pub Visits is Json

// Returns how many dreams the sea has had since the latest visit.
pub fn Visits.add(edit self, now: Moment, seed: u32) -> Int {
  claim result == ((now - old @latest).ms() / 600_000).clamp(0, 4) and @latest == now

  absence = Absence { from: @latest, until: now, seed }
  count = absence.dream_count()
  if count > 0 { @absences.push(absence) }

  // Each has at least one dream, so an older one's have all been forgotten.
  if @absences.size > max_dreams { _ = @absences.remove(0) }
  @latest = now
  count
}

// Whether the other visits can be thrown away once these are stored. Those to an earlier copy of
// the bowl are part of this copy, but a reload needs them until it's saved. Those to a later copy
// are from another tab, whose save this one hasn't read yet.
pub fn Visits.supersede(self, other: Visits, is_copy_saved: Bool) -> Bool {
  other.bowl_key == @bowl_key
    and (other.since == @since or (other.since < @since and is_copy_saved))
}
