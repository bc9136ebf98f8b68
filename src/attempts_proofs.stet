// How any two furthest attempts compare, and why `furthest` finds one.
part of attempts

// With more days or a wider period, a visitor gets at least as far.
pub proof fn more_time_gets_as_far(
  trail: Trail,
  period: Period,
  attempt: Attempt,
  more_days: Int,
  wider_period: Period,
  other: Attempt,
) {
  require trail.is_furthest(attempt, period),
    Trail { ..trail, days: more_days }.is_furthest(other, wider_period)
  require trail.days <= more_days,
    wider_period.first <= period.first,
    period.last <= wider_period.last
  claim attempt.times.size <= other.times.size

  prove Trail { ..trail, days: more_days }.took(attempt)
}

// Whether the two have the same visits until that many days after `last`, with the same events in
// them.
pub spec fn agree_through(one: History, other: History, last: Date, days: Int) -> Bool {
  every visitor: Visitor, start: Moment {
    if is_within(day_at(start), last, days) {
      one.shown_end(visitor, start) == other.shown_end(visitor, start)
        and every at: Moment, name: EventName {
          if one.shown_covers(visitor, start, at) {
            one.counts(visitor, at, name) == other.counts(visitor, at, name)
          }
        }
    }
  }
}

// Nothing after the period's last day and the `days` after it affects a visitor's figures.
pub proof fn visits_decide_the_attempt(
  trail: Trail,
  history: History,
  period: Period,
  first: Attempt,
  second: Attempt,
) {
  spec other = Trail { ..trail, history }

  require trail.history.is_valid(), history.is_valid()
  require trail.is_furthest(first, period), other.is_furthest(second, period), trail.days >= 0
  require agree_through(trail.history, history, period.last, trail.days)

  claim first.times == second.times
  claim every step: Size { first.returns.has(step) == second.returns.has(step) }

  prove every day: Date, step: Int, start: Moment, at: Moment {
    if is_day_of(period, day) {
      trail.offers(day, step, start, at) == other.offers(day, step, start, at)
    }
  }

  prove other.took(first) and trail.took(second)
  prove first.times.size == second.times.size
  if first.times.size > 0 {
    prove first.day == second.day
    prove every step in 0..first.times.size { first.times[step] == second.times[step] }

    prove every step in 1..first.times.size {
      trail.share_a_visit(first.times[step - 1], first.times[step])
        == other.share_a_visit(first.times[step - 1], first.times[step])
    } by {
      step_is_within_days(trail, period, first, step)
      step_is_within_days(other, period, first, step)
    }
  }
}

// Only one visit can have the step, so it's the one that the attempt took it in.
proof fn step_is_within_days(trail: Trail, period: Period, attempt: Attempt, step: Int) {
  require trail.history.is_valid(), trail.took(attempt), 0 < step < attempt.times.size
  require is_day_of(period, attempt.day)
  claim every start: Moment {
    if trail.history.shown_covers(trail.visitor, start, attempt.times[step]) {
      is_within(day_at(start), period.last, trail.days)
    }
  }
}

// ## The search, part of the way through a visitor's visits

spec fn comes_before(at: Moment, next: Visit?) -> Bool {
  if next is some(visit) { at < visit.start } else { true }
}

spec fn is_past(day: Date, next: Visit?) -> Bool {
  if next is some(visit) { day < day_at(visit.start) } else { true }
}

// Whether no visit before `next` would take the attempt any further.
spec fn Trail.is_waiting(self, attempt: Attempt, next: Visit?) -> Bool {
  size = attempt.times.size
  every start: Moment, at: Moment {
    if @offers(attempt.day, size, start, at) and comes_before(start, next) {
      size > 0 and at < attempt.times[size - 1]
    }
  }
}

// Whether the attempt is right for the visits before `next`.
spec fn Trail.is_open(self, attempt: Attempt, next: Visit?) -> Bool {
  @is_right(attempt)
    and @is_waiting(attempt, next)
    and (every i in 0..attempt.times.size { comes_before(attempt.times[i], next) })
    and if next is some(visit) { attempt.day <= day_at(visit.start) }
}

spec fn Trail.has_started(self, day: Date, next: Visit?) -> Bool {
  any start: Moment, at: Moment { @offers(day, 0, start, at) and comes_before(start, next) }
}

// The state between two visits. Each attempt that has started is either still open, or over and no
// better than `best`.
spec fn Trail.is_searched(
  self,
  period: Period,
  open: [Attempt],
  best: Attempt,
  next: Visit?,
) -> Bool {
  (if next is some(visit) {
    @history.shown_end(@visitor, visit.start) == visit.end and period.first <= day_at(visit.start)
  })
    and @is_right(best)
    and is_day_of(period, best.day)
    and (every attempt in open {
      @is_open(attempt, next)
        and is_day_of(period, attempt.day)
        and (attempt.times.size == 0 or is_as_good(best, attempt))
    })
    and every day: Date {
      if is_day_of(period, day) and @has_started(day, next) {
        (is_past(day, next) and @cannot_beat(day, best))
          or any attempt in open { attempt.day == day }
      }
    }
}

spec fn Trail.reaches(self, attempt: Attempt, visit: Visit) -> Bool {
  is_within(day_at(visit.start), attempt.day, if attempt.times.size == 0 { 0 } else { @days })
}

// The state once the open attempts are just those that this visit counts for.
spec fn Trail.is_ready(self, period: Period, open: [Attempt], best: Attempt, visit: Visit) -> Bool {
  @is_searched(period, open, best, visit)
    and (every attempt in open { @reaches(attempt, visit) })
    and if is_day_of(period, day_at(visit.start)) {
      any attempt in open { attempt.day == day_at(visit.start) }
    }
}

spec fn Trail.is_next(self, visit: Visit, next: Visit?) -> Bool {
  (if next is some(after) {
    visit.start < after.start and @history.shown_end(@visitor, after.start) == after.end
  })
    and every start: Moment {
      if visit.start < start and @history.shown_end(@visitor, start) is not none {
        not comes_before(start, next)
      }
    }
}

spec fn is_best_of(best: Attempt, so_far: Attempt, others: [Attempt]) -> Bool {
  (best == so_far or others.has(best))
    and is_as_good(best, so_far)
    and every other in others { is_as_good(best, other) }
}

// Whether `after` is `before`, with the steps that this visit takes it on to.
spec fn went_on(
  history: History,
  steps: [EventName],
  visitor: Visitor,
  visit: Visit,
  before: Attempt,
  after: Attempt,
) -> Bool {
  size = before.times.size
  after.day == before.day
    and size <= steps.size
    and size <= after.times.size
    and after.times[..size] == before.times
    and history.is_path(after.times[size..], steps[size..], visitor, visit)
    and every i: Size {
      after.returns.has(i) == (before.returns.has(i) or (i == size and 0 < size < after.times.size))
    }
}

// ## Each part of the search keeps that true

proof fn days_follow_times() {
  claim every early: Moment, later: Moment {
    if early <= later { day_at(early) <= day_at(later) }
  }
}

// Taking each step at the first chance gets at least as far as any other way.
proof fn first_times_get_furthest(trail: Trail, attempt: Attempt, other: Attempt, step: Int) {
  require trail.has_first_times(attempt), trail.is_waiting(attempt, none)
  require trail.took(other), other.day == attempt.day, 0 <= step < other.times.size
  claim step < attempt.times.size and attempt.times[step] <= other.times[step]
  decreases step

  if step > 0 { first_times_get_furthest(trail, attempt, other, step - 1) }
}

proof fn finished_attempt_settles_its_day(trail: Trail, attempt: Attempt, best: Attempt) {
  require trail.has_first_times(attempt), trail.is_waiting(attempt, none)
  require attempt.times.size == 0 or is_as_good(best, attempt)
  claim trail.cannot_beat(attempt.day, best)

  prove every other: Attempt {
    if other.day == attempt.day and other.times.size > 0 and trail.took(other) {
      is_as_good(best, other)
    }
  } by {
    first_times_get_furthest(trail, attempt, other, other.times.size - 1)
  }
}

proof fn closing_loses_nothing(
  trail: Trail,
  period: Period,
  open: [Attempt],
  kept: [Attempt],
  best: Attempt,
  visit: Visit,
) {
  require trail.is_searched(period, open, best, visit), trail.days >= 0
  require every attempt in kept { open.has(attempt) }
  require every attempt in open {
    if trail.reaches(attempt, visit) { kept.has(attempt) }
  }

  claim trail.is_searched(period, kept, best, visit)

  prove every attempt in open {
    if not trail.reaches(attempt, visit) { trail.cannot_beat(attempt.day, best) }
  } by {
    finished_attempt_settles_its_day(trail, attempt, best)
  }
}

proof fn visit_is_ready(
  trail: Trail,
  period: Period,
  was_open: [Attempt],
  kept: [Attempt],
  open: [Attempt],
  best: Attempt,
  visit: Visit,
) {
  spec day = day_at(visit.start)

  require trail.is_searched(period, was_open, best, visit), trail.days >= 0
  require every attempt in kept { was_open.has(attempt) and trail.reaches(attempt, visit) }
  require every attempt in was_open {
    if trail.reaches(attempt, visit) { kept.has(attempt) }
  }

  require if is_day_of(period, day) and not kept.any(attempt => attempt.day == day) {
    open == kept + [Attempt { day }]
  } else {
    open == kept
  }

  claim trail.is_ready(period, open, best, visit)

  closing_loses_nothing(trail, period, was_open, kept, best, visit)
}

proof fn attempt_goes_on(
  trail: Trail,
  before: Attempt,
  after: Attempt,
  visit: Visit,
  next: Visit?,
) {
  require trail.history.is_valid(), trail.history.shown_end(trail.visitor, visit.start) == visit.end
  require trail.is_open(before, visit), trail.reaches(before, visit), trail.is_next(visit, next)
  require went_on(trail.history, trail.steps, trail.visitor, visit, before, after), trail.days >= 0
  claim trail.is_open(after, next)

  spec size = before.times.size
  prove every i in size..after.times.size {
    trail.offers(after.day, i, visit.start, after.times[i])
  }

  prove trail.took(after)
  prove trail.has_first_times(after)
  prove trail.has_right_returns(after)
  prove trail.is_waiting(after, next)
}

proof fn search_goes_on(
  trail: Trail,
  period: Period,
  ready: [Attempt],
  open: [Attempt],
  so_far: Attempt,
  visit: Visit,
  next: Visit?,
) {
  require trail.history.is_valid(), trail.days >= 0, trail.is_ready(period, ready, so_far, visit)
  require open.size == ready.size, trail.is_next(visit, next)
  require every i in 0..open.size {
    went_on(trail.history, trail.steps, trail.visitor, visit, ready[i], open[i])
  }

  claim every best: Attempt {
    if is_best_of(best, so_far, open) { trail.is_searched(period, open, best, next) }
  } by {
    days_follow_times()
    prove every i in 0..open.size { trail.is_open(open[i], next) } by {
      attempt_goes_on(trail, ready[i], open[i], visit, next)
    }

    prove every day: Date {
      if trail.cannot_beat(day, so_far) { trail.cannot_beat(day, best) }
    }
  }
}

proof fn search_ends(trail: Trail, period: Period, open: [Attempt], best: Attempt, next: Visit?) {
  require trail.is_searched(period, open, best, next), trail.days >= 0
  require if next is some(visit) { not is_within(day_at(visit.start), period.last, trail.days) }

  claim trail.is_furthest(best, period)

  days_follow_times()
  prove every attempt in open { trail.cannot_beat(attempt.day, best) } by {
    finished_attempt_settles_its_day(trail, attempt, best)
  }
}
