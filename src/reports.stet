// Works out a period's figures from its visits. Nothing is counted ahead of time, so a late event
// has no totals to correct, and a new funnel covers the days before it was defined.
import ./figures { Tally }
import ./funnels { Funnel }
import ./periods { Period }
import ./state { State }

pub fn tally(state: State, funnel: Funnel, period: Period) -> Tally {
  var tally = Tally(funnel.steps.size)
  state.history.each_visit(period, (visitor, visit) => {
    tally.add(state.history.times_of_steps(funnel.steps, visitor, visit))
  })

  tally
}

// The total includes the events that aren't one of the funnel's steps.
pub data LateTally { total: Int, by_step: List<Int> }

pub fn late_tally(state: State, funnel: Funnel, period: Period) -> LateTally {
  var late = LateTally { total: 0, by_step: List.filled(funnel.steps.size, 0) }
  state.history.each_late_name(period, name => {
    late.total += 1
    if funnel.steps.find(name) is some(step) { late.by_step[step] += 1 }
  })

  late
}
