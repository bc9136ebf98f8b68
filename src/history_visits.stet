// Finds one visitor's saved visits, and how far each got through a funnel.
part of history

// Whether this visit of the period is the visitor's first in it.
pub fn History.is_first_in(self, period: Period, visitor: Visitor, visit: Visit) -> Bool {
  claim if @end_of(visitor, visit.start) is not none {
    result == every start: Moment {
      if start < visit.start and @end_of(visitor, start) is not none {
        time.date_of(start) < period.first
      }
    }
  }

  previous = @visit_before(visitor, visit.start) else return true
  previous.day() < period.first
}

// Returns the visitor's first visit that started after this time and isn't left out.
pub fn History.shown_visit_after(self, visitor: Visitor, at: Moment) -> Visit? {
  claim if result is some(visit) {
    at < visit.start and @shown_end(visitor, visit.start) == visit.end
  }

  claim every start: Moment {
    if at < start and @shown_end(visitor, start) is not none {
      result is some(visit) and visit.start <= start
    }
  }

  visit = try @visit_after(visitor, at)

  // An exclusion covers every day from some day on. So once one of a visitor's visits is left out,
  // all of their later ones are too, and there's no need to look further.
  if @leaves_out(visitor, visit.start) { none } else { visit }
}

// Returns the visitor's first visit that started after this time, even if it's left out.
fn History.visit_after(self, visitor: Visitor, at: Moment) -> Visit? {
  claim if result is some(visit) {
    at < visit.start and @end_of(visitor, visit.start) == visit.end
  }

  claim every start: Moment {
    if at < start and @end_of(visitor, start) is not none {
      result is some(visit) and visit.start <= start
    }
  }

  walk = @visits.all().under(visitor).after(some((visitor, at))).limit(1)
  spec plan = walk.plan
  prove every start: Moment {
    if at < start {
      plan.rows.get((visitor, start)) == @visits.row((visitor, start))
    }
  }

  prove every key: VisitKey {
    if plan.rows.get(key) is some(row) {
      key.0 == visitor and at < key.1 and @visits.row(key) == row
    }
  }

  rows = walk.to_list()
  prove every (key, row) in rows { key.0 == visitor and at < key.1 and @visits.row(key) == row }
  prove every key: VisitKey {
    if plan.rows.get(key) is not none { rows.size > 0 and rows[0].0 <= key }
  }

  ((_, start), row) = try rows.first()
  Visit { start, end: row.end }
}

// Returns the visitor's last visit that started before this time, even if it's left out.
fn History.visit_before(self, visitor: Visitor, at: Moment) -> Visit? {
  claim if result is some(visit) {
    visit.start < at and @end_of(visitor, visit.start) == visit.end
  }

  claim every start: Moment {
    if start < at and @end_of(visitor, start) is not none {
      result is some(visit) and start <= visit.start
    }
  }

  walk = @visits.all().under(visitor).before(some((visitor, at))).reversed().limit(1)
  spec plan = walk.plan
  prove every start: Moment {
    if start < at {
      plan.rows.get((visitor, start)) == @visits.row((visitor, start))
    }
  }

  prove every key: VisitKey {
    if plan.rows.get(key) is some(row) {
      key.0 == visitor and key.1 < at and @visits.row(key) == row
    }
  }

  rows = walk.to_list()
  prove every (key, row) in rows { key.0 == visitor and key.1 < at and @visits.row(key) == row }
  prove every key: VisitKey {
    if plan.rows.get(key) is not none { rows.size > 0 and key <= rows[0].0 }
  }

  ((_, start), row) = try rows.first()
  Visit { start, end: row.end }
}

// Returns the times at which a visit reached its steps.
pub fn History.times_of_steps(
  self,
  steps: [EventName],
  visitor: Visitor,
  visit: Visit,
) -> List<Moment> {
  claim @is_path(result, steps, visitor, visit)

  var progress = Progress(steps, visit.start)
  for row in @events_of(visitor, visit) {
    invariant every name: EventName, at: Moment {
      progress.events.has((name, at))
        == (@visit_has(visitor, visit, name, at) and not _rest.rows_left().has((visitor, at, name)))
    }

    (_, at, name) = row.key()
    progress.add(name, at)
  }

  progress.times
}

// A visit's events, in order of time.
fn History.events_of(
  self,
  visitor: Visitor,
  visit: Visit,
) -> store.Iter<EventKey, Seen, store.OnDisk> {
  claim not result.has_started and identical(result.rows_left(), result.plan.rows)
  claim result.plan.is_exact and not result.plan.is_reversed and not result.plan.is_limited
  claim every key: EventKey {
    result.plan.rows.has(key)
      == (key.0 == visitor and visit.start <= key.1 <= visit.end and @counts(visitor, key.1, key.2))
  }

  first: store.Prefix<EventKey> = (visitor, visit.start)
  last: store.Prefix<EventKey> = (visitor, visit.end)
  prove every at: Moment, name: EventName {
    first.follows((visitor, at, name)) == (at < visit.start)
  } by {
    events_sort_by_time(visitor, visit.start, at, name)
  }

  prove every at: Moment, name: EventName {
    (last.follows((visitor, at, name)) or last.covers((visitor, at, name))) == (at <= visit.end)
  } by {
    events_sort_by_time(visitor, visit.end, at, name)
  }

  @events.all().under(visitor).from(first).through(last)
}
