// Follows one visitor through a funnel, from one visit to the next.
import time
import ./history { History }
import ./names { EventName, Visitor }
import ./periods { Period }
import ./visits { Visit }

// How many days an attempt goes on for, after the one on which it starts.
pub type Days = Int where 0 <= it <= 30

// One with no times hasn't started, since none of its day's visits so far has had the first step.
pub data Attempt {
  day: Int,                  // the number of the day that it's for
  times: List<Moment> = [],  // when it reached each step
  returns: List<Size> = [],  // the steps that it took in a later visit than the step before
}

// Returns the visitor's attempt that got furthest, and of those the earliest. `first` is their
// first visit in the period. It holds one attempt for each of the last 31 days at most, and no
// events.
pub fn furthest(
  history: History,
  steps: [EventName],
  period: Period,
  days: Days,
  visitor: Visitor,
  first: Visit,
) -> Attempt {
  last_day = period.last.day_number()
  var best = Attempt { day: day_of(first) }, open = List<Attempt>(), next = some(first)
  while next is some(visit) and day_of(visit) <= last_day + days {
    day = day_of(visit)
    open.retain(attempt => attempt.lasts_until(day, days))
    if day <= last_day and not open.any(attempt => attempt.day == day) {
      open.push(Attempt { day })
    }

    go_through_visit(edit open, history, steps, visitor, visit)
    for attempt in open {
      if attempt.beats(best) { best = attempt }
    }

    next = history.visit_after(visitor, visit.start)
  }

  best
}

fn day_of(visit: Visit) -> Int { time.date(visit.start).day_number() }

fn Attempt.lasts_until(self, day: Int, days: Days) -> Bool {
  day - @day <= if @times.is_empty() { 0 } else { days }
}

fn Attempt.beats(self, other: Attempt) -> Bool {
  @times.size > other.times.size or (@times.size == other.times.size and @day < other.day)
}

// Attempts that are waiting for the same step go on alike, so the visit is read once for them all.
fn go_through_visit(
  edit open: List<Attempt>,
  history: History,
  steps: [EventName],
  visitor: Visitor,
  visit: Visit,
) {
  var onward_from = Map<Size, List<Moment>>()
  for edit attempt in open {
    step = attempt.times.size
    if step == steps.size { continue }
    if not onward_from.has(step) {
      onward_from[step] = history.times_of_steps(steps[step..], visitor, visit)
    }

    attempt.go_on(onward_from[step])
  }
}

// Adds the steps that it reached in one more visit.
fn Attempt.go_on(edit self, times: [Moment]) {
  if not @times.is_empty() and not times.is_empty() { @returns.push(@times.size) }
  @times.extend(times)
}
