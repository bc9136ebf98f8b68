// Counts the events that came too late for the figures.
part of history

// The total includes the events that aren't one of the funnel's steps.
pub data LateTally { total: Int, by_step: List<Int>, events: ProofOnly<List<LateKey>> }

// Counts the events that came too late for the period.
pub fn History.late_tally(self, steps: Steps, period: Period) -> LateTally {
  // **Late tallies.** It counts each of the period's late events once, and no other.
  claim result.events.all_distinct(key => key)
    and every key: LateKey { result.events.has(key) == @is_late_in(period, key) }

  claim result.total == result.events.size and result.by_step.size == steps.size
  claim every step, name in steps {
    result.by_step[step] == result.events.count(key => key.3 == name)
  }

  var late = LateTally { total: 0, by_step: List.filled(steps.size, 0), events: proof_only([]) }
  for row in @late_events_in(period) {
    invariant late.events.all_distinct(key => key) and every key: LateKey {
      late.events.has(key) == (@is_late_in(period, key) and not _rest.rows_left().has(key))
    }

    invariant late.total == late.events.size and late.by_step.size == steps.size
    invariant every step, name in steps {
      late.by_step[step] == late.events.count(key => key.3 == name)
    }

    key = row.key()
    late.events = proof_only(late.events + [key])
    late.total += 1
    if steps.find(key.3) is some(step) { late.by_step[step] += 1 }
  }

  late
}

fn History.late_events_in(self, period: Period) -> store.Iter<LateKey, Seen, store.OnDisk> {
  claim not result.has_started and identical(result.rows_left(), result.plan.rows)
  claim result.plan.is_exact and not result.plan.is_reversed and not result.plan.is_limited
  claim every key: LateKey { result.plan.rows.has(key) == @is_late_in(period, key) }

  first: store.Prefix<LateKey> = period.first
  last: store.Prefix<LateKey> = period.last
  prove every key: LateKey { first.follows(key) == (key.0 < period.first) } by {
    late_events_sort_by_day(period.first, key)
  }

  prove every key: LateKey {
    (last.follows(key) or last.covers(key)) == (key.0 <= period.last)
  } by {
    late_events_sort_by_day(period.last, key)
  }

  @late_events.all().from(first).through(last)
}
