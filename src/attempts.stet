// Follows one visitor through a funnel, from one visit to the next.
part attempts_terms, attempts_proofs

import time { Date }
import ./history { History }
import ./names { EventName, Visitor }
import ./periods { Days, Period, days_between }
import ./visits { Visit }

// One with no times hasn't started, since none of its day's visits so far has had the first step.
pub data Attempt {
  day: Date,                 // the day that it's for
  times: List<Moment> = [],  // when it reached each step
  returns: List<Size> = [],  // the steps that it took in a later visit than the step before
}

// Returns the visitor's attempt that got furthest, and of those the earliest. `first` is their
// first visit in the period. At most 31 attempts are open at once, and none keeps any events.
pub fn furthest(
  history: History,
  steps: [EventName],
  period: Period,
  days: Days,
  visitor: Visitor,
  first: Visit,
) -> Attempt {
  spec trail = Trail { history, steps, visitor, days }
  spec is_valid = history.is_valid() and is_first_visit(history, period, visitor, first)

  // **Attempts.** Its steps were taken in order and within its days, each at the first chance. No
  // other way of taking them gets further, or as far from an earlier day.
  claim if is_valid { trail.is_furthest(result, period) }

  var best = Attempt { day: first.day() }, open = List<Attempt>(), next = some(first)
  while next is some(visit) and days_between(period.last, visit.day()) <= days {
    invariant if is_valid { trail.is_searched(period, open, best, next) }

    spec was_open = open
    day = visit.day()
    open.retain(attempt => attempt.lasts_until(day, days))
    spec kept = open
    if day <= period.last and not open.any(attempt => attempt.day == day) {
      open.push(Attempt { day })
    }

    proof if is_valid {
      visit_is_ready(trail, period, was_open, kept, open, best, visit)
    }

    spec ready = open
    go_through_visit(edit open, history, steps, visitor, visit)
    next = history.shown_visit_after(visitor, visit.start)
    proof if is_valid {
      search_goes_on(trail, period, ready, open, best, visit, next)
    }

    best = best_of(best, open)
  }

  proof if is_valid { search_ends(trail, period, open, best, next) }
  best
}

fn Attempt.lasts_until(self, day: Date, days: Days) -> Bool {
  days_between(@day, day) <= if @times.is_empty() { 0 } else { days }
}

fn best_of(so_far: Attempt, others: [Attempt]) -> Attempt {
  claim is_best_of(result, so_far, others)

  var best = so_far
  for attempt in others {
    if attempt.beats(best) { best = attempt }
  }

  best
}

fn Attempt.beats(self, other: Attempt) -> Bool {
  @times.size > other.times.size or (@times.size == other.times.size and @day < other.day)
}

// Attempts that are waiting for the same step go on alike, so the visit is read once for them all.
fn go_through_visit(
  edit open: List<Attempt>,
  history: History,
  steps: [EventName],
  visitor: Visitor,
  visit: Visit,
) {
  claim open.size == old open.size
  claim every i in 0..open.size {
    went_on(history, steps, visitor, visit, (old open)[i], open[i])
  }

  var onward_from = Map<Size, List<Moment>>()
  for edit attempt in open {
    invariant every from, times in onward_from {
      from <= steps.size and history.is_path(times, steps[from..], visitor, visit)
    }

    step = attempt.times.size
    if step == steps.size { continue }
    if not onward_from.has(step) {
      onward_from[step] = history.times_of_steps(steps[step..], visitor, visit)
    }

    attempt.go_on(onward_from[step])
  }
}

// Adds the steps that it reached in one more visit.
fn Attempt.go_on(edit self, times: [Moment]) {
  if not @times.is_empty() and not times.is_empty() { @returns.push(@times.size) }
  @times.extend(times)
}
