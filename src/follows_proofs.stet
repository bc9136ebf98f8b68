// What it means for a FOLLOW's figures to be right, and what follows for any two that are.
part of follows

// Whether each of these is a visitor's first visit in the period, in the index's order.
spec fn are_visitors_of(counted: [(Visitor, Visit)], history: History, period: Period) -> Bool {
  are_visits_of(counted, history, period) and every (visitor, visit) in counted {
    attempts.is_first_visit(history, period, visitor, visit)
  }
}

spec fn are_furthest(
  used: [Attempt],
  counted: [(Visitor, Visit)],
  history: History,
  steps: [EventName],
  period: Period,
  days: Int,
) -> Bool {
  used.size == counted.size and every i in 0..used.size {
    Trail { history, steps, visitor: counted[i].0, days }.is_furthest(used[i], period)
  }
}

spec fn paths_of(used: [Attempt]) -> [List<Moment>] { used.map(attempt => attempt.times) }

spec fn count_returning(used: [Attempt], step: Int) -> Int {
  used.count(attempt => attempt.returns.has(step))
}

// Whether there is a day `days` after the period, and it's final with all those before it.
spec fn are_final(history: History, period: Period, days: Int) -> Bool {
  calendar_end = Date { year: 9999, month: 12, day: 31 }
  time.epoch_day(period.last) + days <= time.epoch_day(calendar_end) and every day: Date {
    if attempts.is_within(day, period.last, days) { history.is_final(day) }
  }
}

// Whether the figures are exactly those of the visitors that it counted, and those are the
// period's.
pub spec fn Follow.describes(
  self,
  history: History,
  steps: [EventName],
  period: Period,
  days: Int,
) -> Bool {
  are_visitors_of(@counted, history, period)
    and are_furthest(@attempts, @counted, history, steps, period, days)
    and @figures.is_final == are_final(history, period, days)
    and @figures.sums_up(paths_of(@attempts), steps)
    and every i, step in @figures.steps { step.returned == count_returning(@attempts, i) }
}

// Whether it counted every visitor who has a visit in the period. As with a report, that's up to
// the store's index, so the rules below take it as given.
pub spec fn Follow.misses_none(self, history: History, period: Period) -> Bool {
  every visitor: Visitor, start: Moment {
    if history.shown_end(visitor, start) is not none
        and attempts.is_day_of(period, attempts.day_at(start)) {
      any counted in @counted { counted.0 == visitor }
    }
  }
}

// **More time.** Allowing more days, or widening the period, never lowers the number of visitors at
// any step, or in all.
pub proof fn more_time_never_lowers_a_step(
  history: History,
  steps: [EventName],
  period: Period,
  days: Days,
  first: Follow,
  wider_period: Period,
  more_days: Days,
  second: Follow,
) {
  require first.describes(history, steps, period, days)
  require second.describes(history, steps, wider_period, more_days),
    second.misses_none(history, wider_period)
  require days <= more_days, wider_period.first <= period.first, period.last <= wider_period.last
  claim first.figures.total <= second.figures.total
  claim every i in 0..steps.size {
    first.figures.steps[i].reached <= second.figures.steps[i].reached
  }

  visitors_are_distinct(first.counted, history, period)

  prove every i in 0..first.counted.size {
    every j in 0..second.counted.size {
      if first.counted[i].0 == second.counted[j].0 {
        first.attempts[i].times.size <= second.attempts[j].times.size
      }
    }
  } by {
    attempts.more_time_gets_as_far(
      Trail { history, steps, visitor: first.counted[i].0, days },
      period,
      first.attempts[i],
      more_days,
      wider_period,
      second.attempts[j],
    )
  }

  prove every step in -1..steps.size {
    tallies.count_reaching(paths_of(first.attempts), step)
      <= tallies.count_reaching(paths_of(second.attempts), step)
  } by {
    each_has_a_match(
      first.counted,
      paths_of(first.attempts),
      second.counted,
      paths_of(second.attempts),
      step,
    )
  }

  prove tallies.count_reaching(paths_of(first.attempts), -1) == first.counted.size
}

// **Final figures.** Once a FOLLOW has said "final", no later one with the same request says
// anything else.
pub proof fn final_figures_never_change(
  then: History,
  now: History,
  steps: [EventName],
  period: Period,
  days: Days,
  first: Follow,
  second: Follow,
) {
  require first.describes(then, steps, period, days), first.misses_none(then, period)
  require second.describes(now, steps, period, days), second.misses_none(now, period)
  require then.is_valid(), now.is_valid(), first.figures.is_final, now.keeps_final_days(then)
  claim second.figures == first.figures

  prove attempts.agree_through(then, now, period.last, days)

  same_visitors(then, now, period, first, second)
  same_visitors(now, then, period, second, first)
  same_members_sorted(first.counted, second.counted, (a, b) => place_of(a) < place_of(b))
  prove every i in 0..first.attempts.size {
    first.attempts[i].times == second.attempts[i].times and every step: Size {
      first.attempts[i].returns.has(step) == second.attempts[i].returns.has(step)
    }
  } by {
    attempts.visits_decide_the_attempt(
      Trail { history: then, steps, visitor: first.counted[i].0, days },
      now,
      period,
      first.attempts[i],
      second.attempts[i],
    )
  }

  prove every i in 0..steps.size { first.figures.steps[i] == second.figures.steps[i] } by {
    medians.there_is_one_median(
      first.figures.steps[i].typical_delay,
      second.figures.steps[i].typical_delay,
      tallies.delays_before(paths_of(first.attempts), i),
    )
  }
}

// ## Lemmas for those rules

proof fn visitors_are_distinct(counted: [(Visitor, Visit)], history: History, period: Period) {
  require are_visitors_of(counted, history, period)
  claim counted.all_distinct(each => each.0)
}

// If each of some different visitors is among others, and gets as far there, no step has fewer.
proof fn each_has_a_match(
  some_of: [(Visitor, Visit)],
  paths: [List<Moment>],
  all_of: [(Visitor, Visit)],
  longer: [List<Moment>],
  step: Int,
) {
  require some_of.size == paths.size,
    all_of.size == longer.size,
    some_of.all_distinct(each => each.0)
  require every i in 0..paths.size {
    any j in 0..longer.size {
      some_of[i].0 == all_of[j].0 and paths[i].size <= longer[j].size
    }
  }

  claim tallies.count_reaching(paths, step) <= tallies.count_reaching(longer, step)
  decreases paths.size

  if paths.size > 0 {
    last = paths.size - 1
    if range_list(0, longer.size)
          .first_where(j => some_of[last].0 == all_of[j].0 and paths[last].size <= longer[j].size)
        is some(j) {
      each_has_a_match(some_of[..last], paths[..last], all_of.without(j), longer.without(j), step)
    }
  }
}

proof fn same_visitors(
  one: History,
  other: History,
  period: Period,
  first: Follow,
  second: Follow,
) {
  require are_visitors_of(first.counted, one, period),
    are_visitors_of(second.counted, other, period)
  require second.misses_none(other, period), attempts.agree_through(one, other, period.last, 0)
  claim every counted in first.counted { second.counted.has(counted) }
}
