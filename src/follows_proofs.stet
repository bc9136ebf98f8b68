// What it means for a FOLLOW's figures to be right, and what follows for any two that are.
part of follows

// Whether each of these is a visitor's first visit in the period, in the index's order.
spec fn are_visitors_of(counted: [(Visitor, Visit)], history: History, period: Period) -> Bool {
  reports.are_visits_of(counted, history, period) and every (visitor, visit) in counted {
    attempts.is_first_visit(history, period, visitor, visit)
  }
}

spec fn are_furthest(
  used: [Attempt],
  counted: [(Visitor, Visit)],
  history: History,
  steps: [EventName],
  period: Period,
  days: Int,
) -> Bool {
  used.size == counted.size and every i in 0..used.size {
    Trail { history, steps, visitor: counted[i].0, days }.is_furthest(used[i], period)
  }
}

spec fn paths_of(used: [Attempt]) -> [List<Moment>] { used.map(attempt => attempt.times) }

spec fn count_returning(used: [Attempt], step: Int) -> Int {
  used.count(attempt => attempt.returns.has(step))
}

// Whether there is a day `days` after the period, and it's final with all those before it.
spec fn are_final(history: History, period: Period, days: Int) -> Bool {
  last = time.epoch_day(period.last) + days
  last <= time.epoch_day(Date { year: 9999, month: 12, day: 31 }) and every day: Date {
    if time.epoch_day(day) <= last { history.is_final(day) }
  }
}

// Whether the figures are exactly those of the visitors that it counted, and those are the
// period's.
pub spec fn Follow.describes(
  self,
  history: History,
  steps: [EventName],
  period: Period,
  days: Int,
) -> Bool {
  are_visitors_of(@counted, history, period)
    and are_furthest(@attempts, @counted, history, steps, period, days)
    and @figures.is_final == are_final(history, period, days)
    and @figures.visitors == @counted.size
    and @figures.steps.size == steps.size
    and every i, step in @figures.steps {
      step.name == steps[i]
        and step.visitors == figures.count_reaching(paths_of(@attempts), i)
        and step.returned == count_returning(@attempts, i)
        and medians.is_median(step.typical_delay, figures.delays_before(paths_of(@attempts), i))
    }
}
