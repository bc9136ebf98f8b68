// Makes days final, and guards what their figures are worked out from.
part of history

pub fn History.is_final(self, day: Date) -> Bool { @final_through is some(last) and day <= last }

// Makes this day final, with all the days before it.
pub fn History.finalize(edit self, day: Date, now: Moment) {
  claim succeeds == ((old self).is_final(day) or day < time.date(now))
  claim every other: Date {
    @is_final(other) == ((old self).is_final(other) or (succeeds and other <= day))
  }

  claim identical(@exclusions, old @exclusions)

  if @is_final(day) { return }
  if day >= time.date(now) { fail Rejection.early }
  @final_through = day
}

// Refuses a change that would alter what a final day's figures are worked out from.
pub fn guard_final_days(before: History, after: History, edit tx: saved_state.Tx) {
  stay_final =
    before.final_through is none or (before.final_through is some(day) and after.is_final(day))
  tx.guard_rule("a final day stays final", stay_final)

  visits_are_fixed =
    after.visits.all_changes(before.visits, (key, _, _) => not before.is_final(time.date(key.1)))
  tx.guard_rule("a final day's visits never change", visits_are_fixed)

  // If a visitor's earliest change is after their final visits, so are the rest. One search for
  // each event would be slow (see `Nearby`).
  events_are_fixed = earliest_changed_events(before, after)
    .all((visitor, at) => before.is_after_final_visits(visitor, at))
  tx.guard_rule("a final visit's events never change", events_are_fixed)

  exclusions_spare_final_days = after.exclusions.all_changes(
    before.exclusions,
    (_, was, now) => was is none and now == Exclusion { kept_through: before.final_through },
  )
  tx.guard_rule(
    "an exclusion spares the final days, and never changes",
    exclusions_spare_final_days,
  )
}

// For each visitor, the time of their earliest event that was added or removed.
fn earliest_changed_events(before: History, after: History) -> Map<Visitor, Moment> {
  var earliest = Map<Visitor, Moment>()
  each_changed_event(before, after, ((visitor, at, _)) => {
    earliest[visitor] = min(at, earliest.get(visitor) else at)
  })

  earliest
}

// The store has no loop over a change's rows, but only `all_changes`, which stops at the first to
// fail a test. With a test that none fails, it goes through each of them once.
fn each_changed_event(before: History, after: History, read: fn(EventKey)) {
  _ = after.events.all_changes(before.events, (key, _, _) => {
    read(key)
    true
  })
}

// Whether each of the visitor's visits that began on a final day had ended before this time.
fn History.is_after_final_visits(self, visitor: Visitor, at: Moment) -> Bool {
  last_day = @final_through else return true
  latest = @visit_before(visitor, last_day.start_of_day() + 24h) else return true
  latest.end < at
}
