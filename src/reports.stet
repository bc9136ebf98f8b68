// Works out a period's figures from its visits. Nothing is counted ahead of time, so a late event
// has no totals to correct, and a new funnel covers the days before it was defined.
import ./figures { Tally }
import ./funnels { Funnel }
import ./periods { Period }
import ./state { State }

pub fn tally(state: State, funnel: Funnel, period: Period) -> Tally {
  var tally = Tally(funnel.steps.size)
  state.history.each_visit(period, (visitor, visit) => {
    tally.add(state.history.times_of_steps(funnel.steps, visitor, visit))
  })

  tally
}
