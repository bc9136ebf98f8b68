// Adds up how far a period's visits got through one funnel.

pub type Tally {
  pub readonly visits: Int,
  pub readonly reached: List<Int>,  // the number of visits for each step
  // For each step after the first, how long each visit took to get there from the one before.
  delays: List<List<Duration>>,
  // For each visit, the times at which it reached its steps.
  pub readonly paths: ProofOnly<List<List<Moment>>> = proof_only([]),
}
  // **Narrowing.** No step shows more visits than the step before it, or than there are in all.
  claim every step in 1..@reached.size { @reached[step] <= @reached[step - 1] }
  claim every count in @reached { 0 <= count <= @visits }
  claim @visits >= 0 and @delays.size == @reached.size

  // **Memory.** However many visits there are, it holds a limited number of delays for each step.
  claim every kept in @delays { kept.size <= 131_072 }

  // The counts and the delays are those of the visits that were added.
  claim @visits == @paths.size
  claim every step in 0..@reached.size { @reached[step] == count_reaching(@paths, step) }
  claim every step in 0..@delays.size { @delays[step] == delays_before(@paths, step) }

pub spec fn count_reaching(paths: [List<Moment>], step: Int) -> Int {
  paths.count(times => times.size > step)
}

// How long each visit that reached this step took to get there from the one before.
pub spec fn delays_before(paths: [List<Moment>], step: Int) -> [Duration] {
  paths.flat_map(times => if 0 < step < times.size { [times[step] - times[step - 1]] } else { [] })
}

// With an even number of delays, it's the shorter of the middle two.
pub spec fn is_median(typical: Duration?, delays: [Duration]) -> Bool {
  middle = typical else return delays.size == 0
  2 * delays.count(delay => delay < middle) < delays.size
    and 2 * delays.count(delay => delay > middle) <= delays.size
}

pub fn Tally.new(step_count: Size) -> Tally {
  claim result.visits == 0 and result.reached.size == step_count and result.paths == []

  Tally {
    visits: 0,
    reached: List.filled(step_count, 0),
    delays: List.filled(step_count, List<Duration>()),
  }
}

// Counts a visit that reached its steps at these times.
pub fn Tally.add(edit self, times: [Moment]) {
  require times.size <= @reached.size

  // It counts once at each step that it reached, and at no other.
  claim @visits == old @visits + 1 and @reached.size == old @reached.size
  claim every step in 0..@reached.size {
    @reached[step] == (old @reached)[step] + Int(step < times.size)
  }

  claim @paths == old @paths + [times]

  @paths = proof_only(@paths + [times])
  @visits += 1
  for step in 0..times.size { @reached[step] += 1 }
  for step in 1..times.size { @delays[step].push(times[step] - times[step - 1]) }
}

// Returns none for the first step, and for one that no visit reached.
pub fn Tally.typical_delay(self, step: Size) -> Duration? {
  // **Delays.** It's the median, over the visits that reached the step, of the time since the one
  // before.
  claim is_median(result, delays_before(@paths, step))

  median(@delays[step])
}

fn median(delays: [Duration]) -> Duration? {
  claim (result is none) == delays.is_empty()
  claim is_median(result, delays)

  if delays.is_empty() { return none }
  delays.sorted()[(delays.size - 1) / 2]
}

pub proof fn there_is_one_median(one: Duration?, other: Duration?, delays: [Duration]) {
  require is_median(one, delays), is_median(other, delays)
  claim one == other

  if one is some(a) and other is some(b) and a != b {
    prove delays.count(delay => delay > min(a, b)) + delays.count(delay => delay < max(a, b))
      >= delays.size
  }
}
