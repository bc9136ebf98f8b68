// Makes days final, and guards what their figures are worked out from.
part of history

pub fn History.is_final(self, day: Date) -> Bool { @final_through is some(last) and day <= last }

// Makes this day final, with all the days before it.
pub fn History.finalize(edit self, day: Date, now: Moment) {
  claim succeeds == ((old self).is_final(day) or day < time.date(now))
  claim every other: Date {
    @is_final(other) == ((old self).is_final(other) or (succeeds and other <= day))
  }

  claim identical(@exclusions, old @exclusions)

  if @is_final(day) { return }
  if day >= time.date(now) { fail Rejection.early }
  @final_through = day
}

// Refuses a change that would alter what a final day's figures are worked out from.
pub fn guard_final_days(before: History, after: History, edit tx: saved_state.Tx) {
  stay_final =
    before.final_through is none or (before.final_through is some(day) and after.is_final(day))
  tx.guard_rule("a final day stays final", stay_final)

  visits_are_fixed =
    after.visits.all_changes(before.visits, (key, _, _) => not before.is_final(time.date(key.1)))
  tx.guard_rule("a final day's visits never change", visits_are_fixed)

  // Each visitor is looked up just once, for the earliest of their events that changed. See
  // `Nearby` for why.
  var earliest = Map<Visitor, Moment>()
  _ = after.events.all_changes(before.events, ((visitor, at, _), _, _) => {
    earliest[visitor] = min(at, earliest.get(visitor) else at)
    true
  })

  events_are_fixed = earliest.all((visitor, at) => before.is_after_final_visits(visitor, at))
  tx.guard_rule("a final visit's events never change", events_are_fixed)

  exclusions_spare_final_days = after.exclusions.all_changes(
    before.exclusions,
    (_, was, now) => was is none and now == Exclusion { kept_through: before.final_through },
  )
  tx.guard_rule(
    "an exclusion spares the final days, and never changes",
    exclusions_spare_final_days,
  )
}

// Whether each of the visitor's visits that began on a final day had ended before this time.
fn History.is_after_final_visits(self, visitor: Visitor, at: Moment) -> Bool {
  last_day = @final_through else return true
  midnight = last_day.start_of_day() + 24h
  var started = @visits.all().under(visitor).before(some((visitor, midnight))).reversed()
  latest = started.next() else return true
  latest.value().end < at
}
