// A funnel is the steps that the team expects a visitor to take, in order.
import ./names { EventName }

const max_steps = 32

// The names are all different, so one event can't count as two steps.
pub type Steps = List<EventName> where 1 <= it.size <= max_steps and are_different(it)

pub data Funnel { steps: Steps }

fn are_different(steps: [EventName]) -> Bool {
  steps.all(step => steps.count(other => other == step) == 1)
}

// How far one visit has got. It's given the visit's events one at a time and doesn't keep them,
// since anyone can send a visit that's too long to hold in memory.
pub type Progress {
  pub readonly times: List<Moment> = [],  // when it reached each step
  pub readonly steps: [EventName],
  now: Moment,
  // The steps that were taken at `now`. They're in order, whichever of them was given first.
  taken_now: List<EventName> = [],
  pub readonly events: ProofOnly<List<(EventName, Moment)>> = proof_only([]),
}
  // **Order.** Each step that counts was taken, and no sooner than the one before it.
  claim @times.size <= @steps.size
  claim every i, at in @times { @events.has((@steps[i], at)) and is_in_order(@times, i, at) }

  // A step that was taken in order always counts, at the first such time.
  claim every (name, at) in @events {
    every i in 0..min(@times.size + 1, @steps.size) {
      if name == @steps[i] and is_in_order(@times, i, at) { i < @times.size and @times[i] <= at }
    }
  }

  claim every (_, at) in @events { at <= @now }
  claim every step in @steps { @taken_now.has(step) == @events.has((step, @now)) }

spec fn is_in_order(times: [Moment], step: Int, at: Moment) -> Bool {
  step == 0 or (0 < step <= times.size and times[step - 1] <= at)
}

pub fn Progress.new(steps: [EventName], start: Moment) -> Progress {
  claim result.steps == steps and result.events == []

  Progress { steps, now: start }
}

// The events have to come in order of time.
pub fn Progress.add(edit self, name: EventName, at: Moment) {
  require at >= @now
  claim @steps == old @steps and @events == old @events + [(name, at)]

  if at > @now { @taken_now.clear() }
  @now = at
  @events = proof_only(@events + [(name, at)])
  if @steps.has(name) { @taken_now.push_unique(name) }
  while @times.size < @steps.size and @taken_now.has(@steps[@times.size]) { @times.push(at) }
}
