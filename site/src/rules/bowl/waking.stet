// The dreams that a bowl has between visits.
part of bowl

// Begins a visit, and returns how many dreams the sea has had since the last one.
pub fn Bowl.wake(edit self, now: Moment, seed: u32) -> Int {
  claim identical(self, Bowl { ..old self, dreams: @dreams, visited_at: now })

  // It dreams once for each ten minutes, up to four times, and the oldest dreams make room.
  claim result == ((now - old @visited_at).ms() / 600_000).clamp(0, 4) and @visited_at == now
  claim @dreams.size == min(old @dreams.size + result, 8)
  claim every i in result..@dreams.size { @dreams[i] == (old @dreams)[i - result] }

  count = @dream_through(Absence { from: @visited_at, until: now, seed })
  @visited_at = now
  count
}

// Has the dreams of visits that were kept apart from it, just as if it had been woken at each.
pub fn Bowl.catch_up(edit self, visits: Visits) {
  claim identical(self, Bowl { ..old self, dreams: @dreams, visited_at: visits.latest })

  for absence in visits.absences { _ = @dream_through(absence) }
  @visited_at = visits.latest
}

// Spreads its dreams evenly over the absence, and returns how many they are.
fn Bowl.dream_through(edit self, absence: Absence) -> Int {
  count = absence.dream_count()
  interval = (absence.until - absence.from) / (count + 1)
  vocabulary = @vocabulary()
  var dreams = copy @dreams
  for i in 1..=count {
    dreams.insert(0, dream_up(vocabulary, absence.seed +% u32(i), absence.from + interval * i))
  }

  dreams.truncate(max_dreams)
  @dreams = dreams
  count
}
