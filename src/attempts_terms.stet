// The terms in which the claims describe an attempt. None of this runs, and it shares no rule with
// the code that it judges. To these terms, a visit that EXCLUDE leaves out doesn't exist.
part of attempts

// One visitor's saved events, and what's asked of them.
pub spec data Trail { history: History, steps: [EventName], visitor: Visitor, days: Int }

// The day on which a visit began.
pub spec fn day_at(start: Moment) -> Date { time.date_of(start) }

pub spec fn is_day_of(period: Period, day: Date) -> Bool { period.first <= day <= period.last }

// Whether `day` comes no more than that many days after `from`. Any earlier day does.
pub spec fn is_within(day: Date, from: Date, days: Int) -> Bool {
  time.epoch_day(day) <= time.epoch_day(from) + days
}

pub spec fn is_first_visit(
  history: History,
  period: Period,
  visitor: Visitor,
  visit: Visit,
) -> Bool {
  history.shown_end(visitor, visit.start) == visit.end
    and is_day_of(period, day_at(visit.start))
    and every start: Moment {
      if history.shown_end(visitor, start) is not none and is_day_of(period, day_at(start)) {
        visit.start <= start
      }
    }
}

// Whether the visit that began at `start` has the step at that time, and can count for the attempt
// of that day. The first step has to be in a visit of the day itself.
spec fn Trail.offers(self, day: Date, step: Int, start: Moment, at: Moment) -> Bool {
  0 <= step < @steps.size
    and @history.counts(@visitor, at, @steps[step])
    and @history.shown_covers(@visitor, start, at)
    and day <= day_at(start)
    and is_within(day_at(start), day, if step == 0 { 0 } else { @days })
}

// Whether the visitor really took these steps, in order and within the attempt's days.
spec fn Trail.took(self, attempt: Attempt) -> Bool {
  attempt.times.size <= @steps.size
    and (every i in 0..attempt.times.size {
      any start: Moment { @offers(attempt.day, i, start, attempt.times[i]) }
    })
    and every i in 1..attempt.times.size { attempt.times[i - 1] <= attempt.times[i] }
}

// Whether each step counts at the first time that it was taken at or after the step before.
spec fn Trail.has_first_times(self, attempt: Attempt) -> Bool {
  every i in 0..attempt.times.size {
    every start: Moment, at: Moment {
      if @offers(attempt.day, i, start, at) and (i == 0 or attempt.times[i - 1] <= at) {
        attempt.times[i] <= at
      }
    }
  }
}

spec fn Trail.share_a_visit(self, one: Moment, other: Moment) -> Bool {
  any start: Moment {
    @history.shown_covers(@visitor, start, one) and @history.shown_covers(@visitor, start, other)
  }
}

spec fn Trail.has_right_returns(self, attempt: Attempt) -> Bool {
  every i: Size {
    attempt.returns.has(i)
      == (0 < i < attempt.times.size and not @share_a_visit(attempt.times[i - 1], attempt.times[i]))
  }
}

spec fn Trail.is_right(self, attempt: Attempt) -> Bool {
  @took(attempt) and @has_first_times(attempt) and @has_right_returns(attempt)
}

spec fn is_as_good(one: Attempt, other: Attempt) -> Bool {
  other.times.size <= one.times.size
    and if other.times.size == one.times.size { one.day <= other.day }
}

// Whether no way of taking the steps from that day on gets further, or as far from an earlier day.
spec fn Trail.cannot_beat(self, day: Date, best: Attempt) -> Bool {
  every other: Attempt {
    if other.day == day and other.times.size > 0 and @took(other) { is_as_good(best, other) }
  }
}

// Whether this is the visitor's furthest attempt in the period, and of those the earliest. It has
// no times if they made none.
pub spec fn Trail.is_furthest(self, attempt: Attempt, period: Period) -> Bool {
  @is_right(attempt) and is_day_of(period, attempt.day) and every day: Date {
    if is_day_of(period, day) { @cannot_beat(day, attempt) }
  }
}
