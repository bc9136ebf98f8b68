// What it means for a report to be right, and what follows for any two that are.
part of reports

spec fn are_paths_of(
  paths: [List<Moment>],
  counted: [(Visitor, Visit)],
  history: History,
  steps: [EventName],
) -> Bool {
  paths.size == counted.size
    and every i in 0..paths.size { history.is_path(paths[i], steps, counted[i].0, counted[i].1) }
}

// Whether the figures are exactly those of the visits that it counted, and those are the period's.
pub spec fn Report.describes(self, history: History, steps: [EventName], period: Period) -> Bool {
  are_visits_of(@counted, history, period)
    and are_paths_of(@paths, @counted, history, steps)
    and @figures.is_final == history.is_final(period.last)
    and @figures.sums_up(@paths, steps)
    and every step in @figures.steps { step.returned is none }
}

// Whether it counted every visit of the period that isn't left out. That's up to the store's index,
// of which a proof knows nothing, so the rules below take it as given. It's tested in history.tests
// and replies.tests.
pub spec fn Report.misses_none(self, history: History, period: Period) -> Bool {
  every visitor: Visitor, visit: Visit {
    if is_visit_of(visitor, visit, history, period) { @counted.has((visitor, visit)) }
  }
}

// **Final figures.** Once a report has said "final", no later one for that period says anything
// else.
pub proof fn final_figures_never_change(
  then: History,
  now: History,
  steps: [EventName],
  period: Period,
  first: Report,
  second: Report,
) {
  require first.describes(then, steps, period), first.misses_none(then, period)
  require second.describes(now, steps, period), second.misses_none(now, period)
  require first.figures.is_final, now.keeps_final_days(then)
  claim second.figures == first.figures

  same_rows_give_same_figures(then, now, steps, period, first, second)
}

// **Any order.** The figures depend only on which events are counted and who's left out, and not on
// how the events arrived.
pub proof fn events_decide_the_figures(
  one: History,
  other: History,
  steps: [EventName],
  period: Period,
  first: Report,
  second: Report,
) {
  require first.describes(one, steps, period), first.misses_none(one, period)
  require second.describes(other, steps, period), second.misses_none(other, period)
  require one.is_valid(), other.is_valid()
  require every visitor: Visitor, start: Moment {
    one.hides(visitor, start) == other.hides(visitor, start)
  }

  require every visitor: Visitor, at: Moment, name: EventName {
    one.counts(visitor, at, name) == other.counts(visitor, at, name)
  }

  claim second.figures.total == first.figures.total and second.figures.steps == first.figures.steps

  history.events_decide_the_visits(one, other)
  same_rows_give_same_figures(one, other, steps, period, first, second)
}

proof fn same_rows_give_same_figures(
  one: History,
  other: History,
  steps: [EventName],
  period: Period,
  first: Report,
  second: Report,
) {
  require first.describes(one, steps, period), first.misses_none(one, period)
  require second.describes(other, steps, period), second.misses_none(other, period)
  require every visitor: Visitor, start: Moment {
    if period.first <= time.date_of(start) <= period.last {
      one.shown_end(visitor, start) == other.shown_end(visitor, start)
        and every at: Moment, name: EventName {
          if one.shown_covers(visitor, start, at) {
            one.counts(visitor, at, name) == other.counts(visitor, at, name)
          }
        }
    }
  }

  claim second.figures.total == first.figures.total and second.figures.steps == first.figures.steps

  same_members_sorted(first.counted, second.counted, (a, b) => place_of(a) < place_of(b))
  prove every i in 0..first.paths.size { first.paths[i] == second.paths[i] } by {
    history.a_visit_has_one_path(
      one,
      other,
      steps,
      first.counted[i].0,
      first.counted[i].1,
      first.paths[i],
      second.paths[i],
    )
  }

  prove every i in 0..steps.size { first.figures.steps[i] == second.figures.steps[i] } by {
    medians.there_is_one_median(
      first.figures.steps[i].typical_delay,
      second.figures.steps[i].typical_delay,
      tallies.delays_before(first.paths, i),
    )
  }
}
