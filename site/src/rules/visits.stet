// The visits that a bowl has had since it was saved. They're kept apart from the bowl, so that a
// look never has to write that, and so can't undo what another tab has saved.
import json { Json }

// A sea that's left alone dreams once in each of these spells.
const dream_spell = 10m
const max_dreams_a_night = 4
pub const max_dreams = 8

pub fn dreams_owed(away: Duration) -> Int {
  (away.ms() / dream_spell.ms()).clamp(0, max_dreams_a_night)
}

// A time that the sea was left alone, which was long enough to dream in.
pub data Absence { from: Moment, until: Moment, seed: u32 }
pub Absence is Json

// They follow on from the copy of the bowl that was last visited at `since`, and from no other. The
// absences are oldest first.
pub data Visits { bowl_key: Text, since: Moment, latest: Moment, absences: List<Absence> = [] }
pub Visits is Json

// Returns how many dreams the sea has had since the latest visit.
pub fn Visits.add(edit self, now: Moment, seed: u32) -> Int {
  claim result == ((now - old @latest).ms() / 600_000).clamp(0, 4) and @latest == now

  count = dreams_owed(now - @latest)
  if count > 0 { @absences.push(Absence { from: @latest, until: now, seed }) }

  // Each has at least one dream, so an older one's have all been forgotten.
  if @absences.size > max_dreams { _ = @absences.remove(0) }
  @latest = now
  count
}
