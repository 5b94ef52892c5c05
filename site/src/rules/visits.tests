import ./letters { bowl_of, dream_of, letters }
import ./samples { noon }

// The minutes between visits. They're negative if the clock is put back.
type Gap = Int where -30 <= it <= 60
type Gaps = List<Gap> where it.size <= 20

test "a bowl that catches up on its visits is just as if it had been woken at each" (gaps: Gaps) {
  saved = bowl_of(letters("A"), dreams: [dream_of(3, 0, 1)])
  var woken = copy saved, visits = Visits { bowl_key: "", since: noon, latest: noon }
  for i, gap in gaps {
    now = woken.visited_at + 1m * gap
    expect visits.add(now, u32(i * 10)) == woken.wake(now, u32(i * 10))
  }

  var caught_up = copy saved
  caught_up.catch_up(visits)
  expect caught_up == woken and visits.absences.size <= 8
}

// Whether visits to a bowl's copy from noon supersede those to this bowl's copy from this time.
fn are_superseded(bowl_key: Str, after_noon: Duration, is_copy_saved: Bool) -> Bool {
  other = Visits { bowl_key, since: noon + after_noon, latest: noon + 2h }
  Visits { bowl_key: "same", since: noon, latest: noon + 3h }.supersede(other, is_copy_saved)
}

test are_superseded {
  "same", 0s, false      => true
  "same", 0s - 1h, true  => true
  "same", 0s - 1h, false => false
  "same", 1h, true       => false
  "other", 0s, true      => false
}
