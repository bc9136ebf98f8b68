// Works out a period's figures from its visits. Nothing is counted ahead of time, so a late event
// has no totals to correct, and a new funnel covers the days before it was defined.
part reports_proofs

import time { Date }
import ./figures { Figures }
import ./history { History, Place, are_visits_of, checked_place, is_visit_of, place_of }
import ./medians { Room }
import ./names { EventName, Visitor }
import ./periods { Period }
import ./tallies { Tally }
import ./visits { Visit }

pub data Report {
  figures: Figures,
  // The visits that it counted, and the times at which each reached its steps.
  counted: ProofOnly<List<(Visitor, Visit)>>,
  paths: ProofOnly<List<List<Moment>>>,
}

// `room` limits how many delays are held at once. It changes no figure.
pub fn report(
  history: History,
  steps: [EventName],
  period: Period,
  room: Room = medians.max_room,
) -> Report {
  // **The report.** Its figures are exactly those of the visits that it counted, each of which is a
  // saved visit of the period that isn't left out. None is counted twice.
  claim result.describes(history, steps, period)

  // It's called final if every one of its days is, and only then.
  claim result.figures.is_final == every day: Date {
    if period.first <= day <= period.last { history.is_final(day) }
  }

  // No step shows more visits than the step before it, or than there are in all.
  claim result.figures.narrows()

  draft = tallies.in_passes(
    steps.size,
    room,
    empty => read_visits(history, steps, period, empty),
    done => done.tally,
  )

  Report {
    figures: Figures(steps, draft.tally, history.is_final(period.last)),
    counted: draft.counted,
    paths: draft.tally.paths,
  }
}

// A report that's part of the way through its visits.
type ReportDraft {
  history: read History,
  steps: [EventName],
  period: Period,
  tally: Tally,
  last_place: Place? = none,
  counted: ProofOnly<List<(Visitor, Visit)>> = proof_only([]),
}
  claim @tally.reached.size == @steps.size
  claim are_visits_of(@counted, @history, @period)
  claim are_paths_of(@tally.paths, @counted, @history, @steps)
  claim every earlier in @counted { @last_place is some(last) and place_of(earlier) <= last }

fn read_visits(
  history: History,
  steps: [EventName],
  period: Period,
  take tally: Tally,
) -> ReportDraft {
  proved require tally.reached.size == steps.size and tally.paths == []
  claim identical(result.history, history) and result.steps == steps and result.period == period

  var draft = ReportDraft { history, steps, period, tally }
  history.each_visit(period, (visitor, visit) => draft.add(visitor, visit))
  draft
}

fn ReportDraft.add(edit self, visitor: Visitor, visit: Visit) {
  proved require @history.shown_end(visitor, visit.start) == visit.end
  claim @counted == old @counted + [(visitor, visit)]

  @last_place = checked_place(visitor, visit, @period, @last_place)
  @counted = proof_only(@counted + [(visitor, visit)])
  @tally.add(@history.times_of_steps(@steps, visitor, visit))
}
