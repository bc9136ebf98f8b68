// Adds up how far a period's visits got through one funnel. FOLLOW gives it each visitor's furthest
// attempt, as if that were one visit.
import ./medians { Pass, Room }

pub type Tally {
  pub readonly total: Int,
  pub readonly reached: List<Int>,  // the number of visits for each step
  // For each step after the first, how long each visit took to get there from the one before.
  passes: List<Pass>,
  // For each visit, the times at which it reached its steps.
  pub readonly paths: ProofOnly<List<List<Moment>>> = proof_only([]),
}
  // **Narrowing.** No step shows more visits than the step before it, or than there are in all.
  claim every step in 1..@reached.size { @reached[step] <= @reached[step - 1] }
  claim every count in @reached { 0 <= count <= @total }
  claim @total >= 0 and @passes.size == @reached.size

  // The counts and the delays are those of the visits that were added.
  claim @total == @paths.size
  claim every step in 0..@reached.size { @reached[step] == count_reaching(@paths, step) }
  claim every step in 0..@passes.size { @passes[step].delays == delays_before(@paths, step) }

pub spec fn count_reaching(paths: [List<Moment>], step: Int) -> Int {
  paths.count(times => times.size > step)
}

// How long each visit that reached this step took to get there from the one before.
pub spec fn delays_before(paths: [List<Moment>], step: Int) -> [Duration] {
  paths.flat_map(times => if 0 < step < times.size { [times[step] - times[step - 1]] } else { [] })
}

// Has `read` add a period's visits to an empty tally, and returns the draft in which it did. If
// they have more delays than there's room for, that's done again until every median is known.
pub inline fn in_passes<Draft>(
  step_count: Size,
  room: Room,
  read: fn(take Tally) -> Draft,
  tally_of: fn(Draft) -> read Tally,
) -> Draft {
  var empty = Tally(step_count, room)
  loop {
    draft = read(empty)
    if tally_of(draft).has_typical_delays() { return draft }
    empty = tally_of(draft).next()
  }
}

// The steps share the room for delays.
pub fn Tally.new(step_count: Size, room: Room) -> Tally {
  claim result.total == 0 and result.reached.size == step_count and result.paths == []

  Tally {
    total: 0,
    reached: List.filled(step_count, 0),
    passes: List.filled_by(step_count, _ => Pass(room / step_count)),
  }
}

// Counts a visit that reached its steps at these times.
pub fn Tally.add(edit self, times: [Moment]) {
  require times.size <= @reached.size

  // It counts once at each step that it reached, and at no other.
  claim @total == old @total + 1 and @reached.size == old @reached.size
  claim every step in 0..@reached.size {
    @reached[step] == (old @reached)[step] + Int(step < times.size)
  }

  claim @paths == old @paths + [times]

  @paths = proof_only(@paths + [times])
  @total += 1
  for step in 0..times.size { @reached[step] += 1 }
  for step in 1..times.size { @passes[step].add(times[step] - times[step - 1]) }
}

// If not, there were too many delays to keep, and the same visits have to be added to `next`.
fn Tally.has_typical_delays(self) -> Bool { @passes.all(pass => pass.has_answer()) }

fn Tally.next(self) -> Tally {
  claim result.total == 0 and result.reached.size == @reached.size and result.paths == []

  Tally {
    total: 0,
    reached: List.filled(@reached.size, 0),
    passes: @passes.map(pass => pass.next()),
  }
}

// Returns none for the first step, and for one that no visit reached.
pub fn Tally.typical_delay(self, step: Size) -> Duration? {
  // **Delays.** It's the median, over the visits that reached the step, of the time since the one
  // before.
  claim medians.is_median(result, delays_before(@paths, step))

  @passes[step].median()
}
