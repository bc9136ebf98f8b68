// Works out how far a period's visitors got, following each from one visit to the next.
import ./attempts { Attempt, Days }
import ./figures { Tally }
import ./history { History }
import ./medians { Room }
import ./names { EventName, Visitor }
import ./periods { Period }
import ./reports { Place }
import ./visits { Visit }

pub data StepFigures { name: EventName, visitors: Int, returned: Int, typical_delay: Duration? }
pub data Figures { is_final: Bool, visitors: Int, steps: List<StepFigures> }

// If the period has more delays than there's room for, its visitors are followed more than once.
pub fn follow(
  history: History,
  steps: [EventName],
  period: Period,
  days: Days,
  room: Room = 131_072,
) -> Figures {
  var draft = read_visitors(history, steps, period, days, Tally(steps.size, room))
  while not draft.tally.has_typical_delays() {
    draft = read_visitors(history, steps, period, days, draft.tally.next())
  }

  tally = draft.tally
  by_step = List.filled_by(steps.size, i => {
    StepFigures {
      name: steps[i],
      visitors: tally.reached[i],
      returned: draft.returned[i],
      typical_delay: tally.typical_delay(i),
    }
  })

  // A day after the calendar's end is never final.
  is_final = period.last.plus_days(days) is some(last) and history.is_final(last)
  Figures { is_final, visitors: tally.visits, steps: by_step }
}

// Figures that are part of the way through their visitors.
type Draft {
  history: read History,
  steps: [EventName],
  period: Period,
  days: Days,
  tally: Tally,         // It's given each visitor's furthest attempt, as if that were one visit.
  returned: List<Int>,  // for each step, the number of visitors who came back for it
  last_place: Place? = none,
}

fn read_visitors(
  history: History,
  steps: [EventName],
  period: Period,
  days: Days,
  take tally: Tally,
) -> Draft {
  var draft = Draft { history, steps, period, days, tally, returned: List.filled(steps.size, 0) }
  history.each_visit(period, (visitor, visit) => draft.add(visitor, visit))
  draft
}

// A visitor is counted at their first visit in the period, so it needn't remember who it has seen.
fn Draft.add(edit self, visitor: Visitor, visit: Visit) {
  @last_place = reports.checked_place(visitor, visit, @period, @last_place)
  if not @history.is_first_in(@period, visitor, visit) { return }

  attempt = attempts.furthest(@history, @steps, @period, @days, visitor, visit)
  @tally.add(attempt.times)
  for step in attempt.returns { @returned[step] += 1 }
}
