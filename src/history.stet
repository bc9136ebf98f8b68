// The events that have arrived, the visits that they form, which days are final, and who's left out
// of the figures. The events and visits keep growing, so they're on disk.
part history_terms, history_proofs

import time { Date }
import server/saved_state
import server/store
import ./funnels { Progress, Steps }
import ./names { EventName, Visitor }
import ./periods { Period }
import ./rejection { Rejection }
import ./visits { Event, Visit }

// An event is nothing but its key, so one that's sent again is recognized.
data Seen {}
type EventKey = (Visitor, Moment, EventName)

// The date is the final day that the event would have counted in.
type LateKey = (Date, Visitor, Moment, EventName)

type VisitKey = (Visitor, Moment)  // who made the visit, and when it started
data VisitRow { end: Moment }
data VisitIndexes { day: store.Index<Date> }

VisitIndexes is store.Indexes<VisitKey, VisitRow> {
  fn add_keys(edit self, key: VisitKey, _row: VisitRow) { @day.add(time.date(key.1)) }
}

// This is the last day that was final when the visitor was excluded. Their visits up to then stay
// in the figures, which could no longer change.
data Exclusion { kept_through: Date? }

pub type History {
  events: store.Table<EventKey, Seen, store.OnDisk> = store.Table(),
  visits: store.Table<VisitKey, VisitRow, store.OnDisk, VisitIndexes> = store.Table(),
  // These are in no visit, so they can't reach the figures.
  late_events: store.Table<LateKey, Seen, store.OnDisk> = store.Table(),
  final_through: Date? = none,
  // These are in memory, since only the team adds to them and a report looks here for every visit.
  exclusions: store.Table<Visitor, Exclusion> = store.Table(),
}

pub History is store.Tables

pub fn History.new() -> History { History {} }

// ## Final days

pub fn History.is_final(self, day: Date) -> Bool { @final_through is some(last) and day <= last }

// Makes this day final, with all the days before it.
pub fn History.finalize(edit self, day: Date, now: Moment) {
  claim succeeds == ((old self).is_final(day) or day < time.date(now))
  claim every other: Date {
    @is_final(other) == ((old self).is_final(other) or (succeeds and other <= day))
  }

  claim identical(@exclusions, old @exclusions)

  if @is_final(day) { return }
  if day >= time.date(now) { fail Rejection.early }
  @final_through = day
}

// Refuses a change that would alter what a final day's figures are worked out from.
pub fn guard_final_days(before: History, after: History, edit tx: saved_state.Tx) {
  stay_final =
    before.final_through is none or (before.final_through is some(day) and after.is_final(day))
  tx.guard_rule("a final day stays final", stay_final)

  visits_are_fixed =
    after.visits.all_changes(before.visits, (key, _, _) => not before.is_final(time.date(key.1)))
  tx.guard_rule("a final day's visits never change", visits_are_fixed)

  // Each visitor is looked up just once, for the earliest of their events that changed. See
  // `Nearby` for why.
  var earliest = Map<Visitor, Moment>()
  _ = after.events.all_changes(before.events, ((visitor, at, _), _, _) => {
    earliest[visitor] = min(at, earliest.get(visitor) else at)
    true
  })

  events_are_fixed = earliest.all((visitor, at) => before.is_after_final_visits(visitor, at))
  tx.guard_rule("a final visit's events never change", events_are_fixed)

  exclusions_spare_final_days = after.exclusions.all_changes(
    before.exclusions,
    (_, was, now) => was is none and now == Exclusion { kept_through: before.final_through },
  )
  tx.guard_rule(
    "an exclusion spares the final days, and never changes",
    exclusions_spare_final_days,
  )
}

// Whether each of the visitor's visits that began on a final day had ended before this time.
fn History.is_after_final_visits(self, visitor: Visitor, at: Moment) -> Bool {
  last_day = @final_through else return true
  midnight = last_day.start_of_day() + 24h
  var started = @visits.all().under(visitor).before(some((visitor, midnight))).reversed()
  latest = started.next() else return true
  latest.value().end < at
}

// ## Exclusions

// Leaves the visitor out of the figures of every day that isn't final yet.
pub fn History.exclude(edit self, visitor: Visitor) {
  // **Excluding.** It leaves out the visitor's visits of every open day, even those yet to come. A
  // repeat changes nothing.
  claim @is_excluded(visitor) and @keeps_exclusions(old self)
  claim if (old self).is_excluded(visitor) {
    identical(self, old self)
  } else {
    every start: Moment { @hides(visitor, start) != @is_final(time.date(start)) }
  }

  // It touches no other visitor, no event or visit, and no final day's figures.
  claim every other: Visitor, start: Moment {
    if other != visitor { @hides(other, start) == (old self).hides(other, start) }
  }

  claim identical(self, History { ..old self, exclusions: @exclusions })
  claim @keeps_final_days(old self)

  if @exclusions.has(visitor) { return }
  @exclusions.insert(visitor, Exclusion { kept_through: @final_through })
}

// Whether a visit that starts at this time is left out of the figures.
fn History.leaves_out(self, visitor: Visitor, start: Moment) -> Bool {
  claim result == @hides(visitor, start)

  exclusion = @exclusions.get(visitor) else return false
  if exclusion.kept_through is some(last) { last < time.date(start) } else { true }
}

// ## Arrivals

// What became of an event.
pub type Arrival = accepted | late | repeated

// The visits that reach one moment of a visitor's. The rows of visits that were joined stay in the
// store's files for a while, and a search has to step over them. So in a batch each search goes on
// from what the last one found, and steps over none of those rows again.
data Nearby { visitor: Visitor, at: Moment, visits: List<Visit> }

// Returns what became of each event, in order of visitor and time.
pub fn History.record_batch(edit self, events: [Event]) -> List<Arrival> {
  claim result.size == events.size and @final_through == old @final_through
  claim @keeps_events(old self) and identical(@exclusions, old @exclusions)
  claim if (old self).is_valid() { @is_valid() and @keeps_final_days(old self) }

  // **Batches.** What's saved depends only on which events are in the batch, and not on their order
  // or on repeats.
  claim if (old self).is_valid() { @adds_batch(old self, events) }

  in_order = events.sorted_by(event => (event.visitor[..], event.at))
  var arrivals = List<Arrival>(), nearby: Nearby? = none
  for done, event in in_order {
    invariant if (old self).is_valid() {
      @is_valid() and @keeps_final_days(old self) and @adds_batch(old self, in_order[..done])
    }

    spec before = self
    arrivals.push(@record(event, edit nearby))
    prove if (old self).is_valid() {
      @keeps_final_days(old self) and @adds_batch(old self, in_order[..done + 1])
    } by {
      final_days_stay_kept(old self, before, self)
      lateness_is_kept(old self, before)
    }
  }

  arrivals
}

// Leaves what it found in `nearby`, for the next event.
fn History.record(edit self, event: Event, edit nearby: Nearby?) -> Arrival {
  proved require if nearby is some(known) { @has_nearby(known) }
  claim if nearby is some(known) { @has_nearby(known) }

  // **Visits.** They stay the runs of the counted events, whatever order those arrive in.
  claim if (old self).is_valid() { @is_valid() }

  // **The answer.** An event that's new is accepted unless it's too late.
  claim if (old self).is_valid() { result == (old self).answer_to(event) }

  // It saves the event that it was given, in one place, and no other.
  claim if result is :accepted { @adds_event(old self, event) }
  claim if result is :late {
    any day: Date { @adds_late_event(old self, event, day) }
  }

  // **Finality.** No visit of a final day is added, extended, joined or removed.
  claim if (old self).is_valid() { @keeps_final_days(old self) }
  claim @final_through == old @final_through and identical(@exclusions, old @exclusions)
  claim every key: VisitKey {
    if @is_final(time.date(key.1)) { @visits.row(key) == (old @visits).row(key) }
  }

  // **Late arrivals.** An event from a final day is never accepted, and only one that's accepted
  // touches what the figures are worked out from.
  claim if @is_final(time.date(event.at)) { result is not :accepted }
  claim if result is not :accepted {
    identical(@visits, old @visits) and identical(@events, old @events)
  }

  claim if result is not :late { identical(@late_events, old @late_events) }

  // Whatever the answer, the event has been saved, either for the figures or under a final day.
  spec event_key = (event.visitor, event.at, event.name)
  claim @events.row(event_key) is not none or any day: Date {
    @is_final(day) and @late_events.row((day, event.visitor, event.at, event.name)) is not none
  }

  // No earlier event is dropped.
  claim every key: EventKey {
    if (old @events).row(key) is not none { @events.row(key) is not none }
  }

  claim every key: LateKey {
    if (old @late_events).row(key) is not none { @late_events.row(key) is not none }
  }

  // It's late only if its own day is final, or it would have extended a final day's visit.
  claim if result is :late and not @is_final(time.date(event.at)) {
    any start: Moment {
      @is_final(time.date(start))
        and @visits.row((event.visitor, start)) is some(row)
        and event.at - row.end <= 30m
    }
  }

  key = (event.visitor, event.at, event.name)
  if @events.has(key) { return :repeated }

  reaching = @visits_reaching(event.visitor, event.at, nearby)
  joined = visits.join(event.at, reaching)
  day = time.date(joined.start)
  spec before = self
  prove if @is_valid() {
    @is_too_late(event.visitor, event.at) == @is_final(day) and every other: Date {
      @would_count_on(other, event.visitor, event.at) == (other == day)
    }
  } by {
    prove @would_form(event.visitor, event.at, joined)
    joined_visit_gives_the_day(self, event, joined)
  }

  if @is_final(day) {
    nearby = Nearby { visitor: event.visitor, at: event.at, visits: reaching }
    return @record_late(day, event)
  }

  nearby = Nearby { visitor: event.visitor, at: event.at, visits: [joined] }
  @replace_visits(event.visitor, reaching, joined)
  @events.insert(key, Seen {})
  prove if before.is_valid() { @is_valid() and @keeps_final_days(before) } by {
    prove before.would_form(event.visitor, event.at, joined)
    prove @joins_visits(before, event, joined)
    prove @adds_event(before, event)
    joining_keeps_visits_apart(before, self, event, joined)
    joining_keeps_events_in_visits(before, self, event, joined)
    joining_keeps_visits_unbroken(before, self, event, joined)
    joining_keeps_final_days(before, self, event, joined)
    joining_keeps_late_events_in_place(before, self, event, joined)
  }

  :accepted
}

fn History.replace_visits(edit self, visitor: Visitor, parts: [Visit], joined: Visit) {
  claim identical(self, History { ..old self, visits: @visits })
  claim @end_of(visitor, joined.start) == joined.end
  claim every key: VisitKey {
    if key != (visitor, joined.start) {
      if key.0 == visitor and parts.any(visit => visit.start == key.1) {
        @visits.row(key) is none
      } else {
        @visits.row(key) == (old @visits).row(key)
      }
    }
  }

  for visit in parts {
    if visit.start != joined.start { @visits.remove((visitor, visit.start)) }
  }

  @visits.put((visitor, joined.start), VisitRow { end: joined.end })
}

fn History.record_late(edit self, day: Date, event: Event) -> Arrival {
  claim identical(self, History { ..old self, late_events: @late_events })
  claim @adds_late_event(old self, event, day)
  claim if (old self).lists_late(day, event.visitor, event.at, event.name) {
    result is :repeated and identical(self, old self)
  } else {
    result is :late
  }

  key = (day, event.visitor, event.at, event.name)
  if @late_events.has(key) { return :repeated }
  @late_events.insert(key, Seen {})
  :late
}

// A visitor's visits are separated by long silences, so at most two can reach one moment, and they
// are the last two that start early enough. One that started in time for an earlier moment can only
// reach this one if it reached that one too.
fn History.visits_reaching(self, visitor: Visitor, at: Moment, nearby: Nearby?) -> List<Visit> {
  proved require if nearby is some(known) { @has_nearby(known) }
  claim @has_nearby(Nearby { visitor, at, visits: result })

  limit = at + visits.max_silence
  var reaching = if nearby is some(known) and known.visitor == visitor and known.at <= at {
    @last_two_visits(visitor, known.at + visits.max_silence, limit) + known.visits
  } else {
    @last_two_visits(visitor, none, limit)
  }

  reaching.retain(visit => visit.reaches(at))
  reaching
}

// Returns the visitor's last two visits that started after `since` and by `limit`, the later one
// first.
fn History.last_two_visits(self, visitor: Visitor, since: Moment?, limit: Moment) -> List<Visit> {
  claim result.size <= 2 and if result.size == 2 { result[1].start < result[0].start }
  claim every visit in result {
    @end_of(visitor, visit.start) == visit.end and is_between(since, visit.start, limit)
  }

  claim every start: Moment {
    if @end_of(visitor, start) is not none and is_between(since, start, limit) {
      (any visit in result { visit.start == start })
        or (result.size == 2 and start < result[1].start)
    }
  }

  var started = @visits.all().under(visitor).through((visitor, limit))
  if since is some(at) { started = started.after(some((visitor, at))) }
  walk = started.reversed().limit(2)
  spec plan = walk.plan
  prove every start: Moment {
    if is_between(since, start, limit) {
      plan.rows.get((visitor, start)) == @visits.row((visitor, start))
    }
  }

  prove every key: VisitKey {
    if plan.rows.get(key) is some(row) {
      key.0 == visitor and is_between(since, key.1, limit) and @visits.row(key) == row
    }
  }

  rows = walk.to_list()
  prove every (key, row) in rows {
    key.0 == visitor and is_between(since, key.1, limit) and @visits.row(key) == row
  }

  prove if rows.size == 2 { rows[1].0.1 < rows[0].0.1 }
  prove every key: VisitKey {
    if plan.rows.get(key) is not none {
      (rows.size > 0 and rows[0].0 == key) or (rows.size == 2 and key <= rows[1].0)
    }
  }

  rows.map((((_, start), row)) => Visit { start, end: row.end })
}

// ## Reading

// Passes `read` each visit that started in the period and isn't left out. No claim can say that an
// index on disk misses none, so only the tests would notice one that's lost here or in `add_keys`.
pub fn History.each_visit(self, period: Period, read: fn(Visitor, Visit)) {
  for row in @visits.all_by(it => it.day).from(period.first).through(period.last) {
    (visitor, start) = row.key()
    if not @leaves_out(visitor, start) { read(visitor, Visit { start, end: row.value().end }) }
  }
}

// Whether this visit of the period is the visitor's first in it.
pub fn History.is_first_in(self, period: Period, visitor: Visitor, visit: Visit) -> Bool {
  claim if @end_of(visitor, visit.start) is not none {
    result == every start: Moment {
      if start < visit.start and @end_of(visitor, start) is not none {
        time.date_of(start) < period.first
      }
    }
  }

  @last_two_visits(visitor, none, visit.start)
    .all(other => other.start == visit.start or time.date(other.start) < period.first)
}

// Returns the visitor's first visit that started after this time and isn't left out.
pub fn History.visit_after(self, visitor: Visitor, at: Moment) -> Visit? {
  claim if result is some(visit) {
    at < visit.start and @shown_end(visitor, visit.start) == visit.end
  }

  claim every start: Moment {
    if at < start and @shown_end(visitor, start) is not none {
      result is some(visit) and visit.start <= start
    }
  }

  walk = @visits.all().under(visitor).after(some((visitor, at))).limit(1)
  spec plan = walk.plan
  prove every start: Moment {
    if at < start {
      plan.rows.get((visitor, start)) == @visits.row((visitor, start))
    }
  }

  prove every key: VisitKey {
    if plan.rows.get(key) is some(row) {
      key.0 == visitor and at < key.1 and @visits.row(key) == row
    }
  }

  rows = walk.to_list()
  prove every (key, row) in rows { key.0 == visitor and at < key.1 and @visits.row(key) == row }
  prove every key: VisitKey {
    if plan.rows.get(key) is not none { rows.size > 0 and rows[0].0 <= key }
  }

  ((_, start), row) = try rows.first()
  if @leaves_out(visitor, start) { return none }  // So are all of their later ones.
  Visit { start, end: row.end }
}

// Returns the times at which a visit reached its steps.
pub fn History.times_of_steps(
  self,
  steps: [EventName],
  visitor: Visitor,
  visit: Visit,
) -> List<Moment> {
  claim @is_path(result, steps, visitor, visit)

  var progress = Progress(steps, visit.start)
  for row in @events_of(visitor, visit) {
    invariant every name: EventName, at: Moment {
      progress.events.has((name, at))
        == (@visit_has(visitor, visit, name, at) and not _rest.rows_left().has((visitor, at, name)))
    }

    (_, at, name) = row.key()
    progress.add(name, at)
  }

  progress.times
}

// A visit's events, in order of time.
fn History.events_of(
  self,
  visitor: Visitor,
  visit: Visit,
) -> store.Iter<EventKey, Seen, store.OnDisk> {
  claim not result.has_started and identical(result.rows_left(), result.plan.rows)
  claim result.plan.is_exact and not result.plan.is_reversed and not result.plan.is_limited
  claim every key: EventKey {
    result.plan.rows.has(key)
      == (key.0 == visitor and visit.start <= key.1 <= visit.end and @counts(visitor, key.1, key.2))
  }

  first: store.Prefix<EventKey> = (visitor, visit.start)
  last: store.Prefix<EventKey> = (visitor, visit.end)
  prove every at: Moment, name: EventName {
    first.follows((visitor, at, name)) == (at < visit.start)
  } by {
    events_sort_by_time(visitor, visit.start, at, name)
  }

  prove every at: Moment, name: EventName {
    (last.follows((visitor, at, name)) or last.covers((visitor, at, name))) == (at <= visit.end)
  } by {
    events_sort_by_time(visitor, visit.end, at, name)
  }

  @events.all().under(visitor).from(first).through(last)
}

// The total includes the events that aren't one of the funnel's steps.
pub data LateTally { total: Int, by_step: List<Int>, events: ProofOnly<List<LateKey>> }

// Counts the events that came too late for the period.
pub fn History.late_tally(self, steps: Steps, period: Period) -> LateTally {
  // **Late tallies.** It counts each of the period's late events once, and no other.
  claim result.events.all_distinct(key => key)
    and every key: LateKey { result.events.has(key) == @is_late_in(period, key) }

  claim result.total == result.events.size and result.by_step.size == steps.size
  claim every step, name in steps {
    result.by_step[step] == result.events.count(key => key.3 == name)
  }

  var late = LateTally { total: 0, by_step: List.filled(steps.size, 0), events: proof_only([]) }
  for row in @late_events_in(period) {
    invariant late.events.all_distinct(key => key) and every key: LateKey {
      late.events.has(key) == (@is_late_in(period, key) and not _rest.rows_left().has(key))
    }

    invariant late.total == late.events.size and late.by_step.size == steps.size
    invariant every step, name in steps {
      late.by_step[step] == late.events.count(key => key.3 == name)
    }

    key = row.key()
    late.events = proof_only(late.events + [key])
    late.total += 1
    if steps.find(key.3) is some(step) { late.by_step[step] += 1 }
  }

  late
}

fn History.late_events_in(self, period: Period) -> store.Iter<LateKey, Seen, store.OnDisk> {
  claim not result.has_started and identical(result.rows_left(), result.plan.rows)
  claim result.plan.is_exact and not result.plan.is_reversed and not result.plan.is_limited
  claim every key: LateKey { result.plan.rows.has(key) == @is_late_in(period, key) }

  first: store.Prefix<LateKey> = period.first
  last: store.Prefix<LateKey> = period.last
  prove every key: LateKey { first.follows(key) == (key.0 < period.first) } by {
    late_events_sort_by_day(period.first, key)
  }

  prove every key: LateKey {
    (last.follows(key) or last.covers(key)) == (key.0 <= period.last)
  } by {
    late_events_sort_by_day(period.last, key)
  }

  @late_events.all().from(first).through(last)
}
