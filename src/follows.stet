// Works out how far a period's visitors got, following each from one visit to the next.
part follows_proofs

import time { Date }
import ./attempts { Attempt, Trail }
import ./figures { Figures }
import ./history { History, Place, are_visits_of, checked_place, place_of }
import ./medians { Room }
import ./names { EventName, Visitor }
import ./periods { Days, Period }
import ./tallies { Tally }
import ./visits { Visit }

pub data Follow {
  figures: Figures,
  // The visitors that it counted, with their first visits in the period, and each one's attempt.
  counted: ProofOnly<List<(Visitor, Visit)>>,
  attempts: ProofOnly<List<Attempt>>,
}

// `room` limits how many delays are held at once. It changes no figure.
pub fn follow(
  history: History,
  steps: [EventName],
  period: Period,
  days: Days,
  room: Room = medians.max_room,
) -> Follow {
  // **Following.** Its figures are exactly those of the furthest attempts of the visitors that it
  // counted, each of whom has a visit in the period. None is counted twice, and a visit that's left
  // out counts for nothing.
  claim if history.is_valid() { result.describes(history, steps, period, days) }
  claim result.counted.all_distinct(counted => counted.0)

  // It's called final if the period's last day and the `days` after it all are, and only then.
  claim result.figures.is_final == are_final(history, period, days)

  // No step shows more visitors than the step before it, or than there are in all.
  claim result.figures.narrows()

  draft = tallies.in_passes(
    steps.size,
    room,
    empty => read_visitors(history, steps, period, days, empty),
    done => done.tally,
  )

  // A day after the calendar's end is never final.
  is_final = period.last.plus_days(days) is some(last) and history.is_final(last)
  Follow {
    figures: Figures(steps, draft.tally, is_final, draft.returned),
    counted: draft.counted,
    attempts: draft.attempts,
  }
}

// Figures that are part of the way through their visitors.
type FollowDraft {
  history: read History,
  steps: [EventName],
  period: Period,
  days: Days,
  tally: Tally,
  returned: List<Int>,  // for each step, the number of visitors who came back for it
  last_place: Place? = none,
  counted: ProofOnly<List<(Visitor, Visit)>> = proof_only([]),
  attempts: ProofOnly<List<Attempt>> = proof_only([]),
}
  claim @tally.reached.size == @steps.size and @returned.size == @steps.size
  claim @tally.paths == paths_of(@attempts) and @attempts.size == @counted.size
  claim every step in 0..@returned.size { @returned[step] == count_returning(@attempts, step) }
  claim are_visitors_of(@counted, @history, @period)
  claim if @history.is_valid() {
    are_furthest(@attempts, @counted, @history, @steps, @period, @days)
  }
  claim every earlier in @counted { @last_place is some(last) and place_of(earlier) <= last }

fn read_visitors(
  history: History,
  steps: [EventName],
  period: Period,
  days: Days,
  take tally: Tally,
) -> FollowDraft {
  proved require tally.reached.size == steps.size and tally.paths == []
  claim identical(result.history, history) and result.steps == steps
  claim result.period == period and result.days == days

  var draft = FollowDraft {
    history,
    steps,
    period,
    days,
    tally,
    returned: List.filled(steps.size, 0),
  }

  history.each_visit(period, (visitor, visit) => draft.add(visitor, visit))
  draft
}

// A visitor is counted at their first visit in the period, so it needn't remember who it has seen.
fn FollowDraft.add(edit self, visitor: Visitor, visit: Visit) {
  proved require @history.shown_end(visitor, visit.start) == visit.end
  claim @counted
    == if attempts.is_first_visit(@history, @period, visitor, visit) {
      old @counted + [(visitor, visit)]
    } else {
      old @counted
    }

  @last_place = checked_place(visitor, visit, @period, @last_place)
  if not @history.is_first_in(@period, visitor, visit) { return }

  attempt = attempts.furthest(@history, @steps, @period, @days, visitor, visit)
  @counted = proof_only(@counted + [(visitor, visit)])
  @attempts = proof_only(@attempts + [attempt])
  @tally.add(attempt.times)
  for step in 0..@returned.size { @returned[step] += Int(attempt.returns.has(step)) }
}
