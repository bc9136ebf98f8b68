// The terms in which the claims describe a History. None of this runs, and it shares no rule with
// the code that it judges: it has its own 30 minutes, and reads the tables' rows directly.
part of history

// What's true of a new History, and after every change. See `State.rules`.
pub spec fn History.is_valid(self) -> Bool {
  @visits_are_apart()
    and @events_are_in_visits()
    and @visits_are_unbroken()
    and @late_events_are_in_place()
}

// ## Visits

pub spec fn History.counts(self, visitor: Visitor, at: Moment, name: EventName) -> Bool {
  @events.row((visitor, at, name)) is not none
}

pub spec fn History.has_event_at(self, visitor: Visitor, at: Moment) -> Bool {
  any name: EventName { @counts(visitor, at, name) }
}

// When the visit that started then ended, or none if there's no such visit.
pub spec fn History.end_of(self, visitor: Visitor, start: Moment) -> Moment? {
  @visits.row((visitor, start))?.end
}

pub spec fn History.visit_covers(self, visitor: Visitor, start: Moment, at: Moment) -> Bool {
  @end_of(visitor, start) is some(end) and start <= at <= end
}

spec fn History.visit_is_near(self, visitor: Visitor, start: Moment, at: Moment) -> Bool {
  @end_of(visitor, start) is some(end) and start - at <= 30m and at - end <= 30m
}

// There's more than 30 minutes between any two of a visitor's visits.
spec fn History.visits_are_apart(self) -> Bool {
  every visitor: Visitor, start: Moment {
    if @end_of(visitor, start) is some(end) {
      start <= end and every next: Moment {
        if start < next and @end_of(visitor, next) is not none { next - end > 30m }
      }
    }
  }
}

spec fn History.events_are_in_visits(self) -> Bool {
  every visitor: Visitor, at: Moment {
    if @has_event_at(visitor, at) {
      any start: Moment { @visit_covers(visitor, start, at) }
    }
  }
}

// A visit starts and ends with an event, and has no silence of more than 30 minutes.
spec fn History.visits_are_unbroken(self) -> Bool {
  every visitor: Visitor, start: Moment {
    if @end_of(visitor, start) is some(end) {
      @has_event_at(visitor, end) and every at: Moment {
        if start <= at <= end { @was_just_active(visitor, start, at) }
      }
    }
  }
}

// Whether the visitor has an event, at `since` or later, in the 30 minutes up to `at`.
spec fn History.was_just_active(self, visitor: Visitor, since: Moment, at: Moment) -> Bool {
  any last: Moment {
    @has_event_at(visitor, last) and since <= last <= at and at - last < 30m
  }
}

// ## Late arrivals

pub spec fn History.lists_late(
  self,
  day: Date,
  visitor: Visitor,
  at: Moment,
  name: EventName,
) -> Bool {
  @late_events.row((day, visitor, at, name)) is not none
}

spec fn History.is_late_in(self, period: Period, key: LateKey) -> Bool {
  period.first <= key.0 <= period.last and @late_events.row(key) is not none
}

spec fn History.has_seen(self, visitor: Visitor, at: Moment, name: EventName) -> Bool {
  @counts(visitor, at, name) or any day: Date { @lists_late(day, visitor, at, name) }
}

// Whether an event at this time would fall within that visit, or make it go on for longer.
spec fn History.would_continue(self, visitor: Visitor, start: Moment, at: Moment) -> Bool {
  start <= at and @visit_is_near(visitor, start, at)
}

// Whether an event at this time would be in a visit that starts on that day.
spec fn History.would_count_on(self, day: Date, visitor: Visitor, at: Moment) -> Bool {
  (any start: Moment {
    @would_continue(visitor, start, at) and day == time.date(start)
  }) or (day == time.date(at) and every start: Moment { not @would_continue(visitor, start, at) })
}

spec fn History.is_too_late(self, visitor: Visitor, at: Moment) -> Bool {
  @is_final(time.date(at)) or any start: Moment {
    @would_continue(visitor, start, at) and @is_final(time.date(start))
  }
}

// A late event is in no figures, and is under the final day that it would have counted in.
spec fn History.late_events_are_in_place(self) -> Bool {
  every day: Date, visitor: Visitor, at: Moment, name: EventName {
    if @lists_late(day, visitor, at, name) {
      @is_final(day) and @would_count_on(day, visitor, at) and not @counts(visitor, at, name)
    }
  }
}

// ## Exclusions

pub spec fn History.is_excluded(self, visitor: Visitor) -> Bool {
  @exclusions.row(visitor) is not none
}

// Whether a visit that started then is left out of the figures.
pub spec fn History.hides(self, visitor: Visitor, start: Moment) -> Bool {
  @exclusions.row(visitor) is some(exclusion)
    and not (exclusion.kept_through is some(last) and time.date(start) <= last)
}

// As `end_of`, for just the visits that are in the figures.
pub spec fn History.shown_end(self, visitor: Visitor, start: Moment) -> Moment? {
  if @hides(visitor, start) { none } else { @end_of(visitor, start) }
}

// As `visit_covers`, for just the visits that are in the figures.
pub spec fn History.shown_covers(self, visitor: Visitor, start: Moment, at: Moment) -> Bool {
  @visit_covers(visitor, start, at) and not @hides(visitor, start)
}

// ## A period's visits

pub spec fn is_visit_of(visitor: Visitor, visit: Visit, history: History, period: Period) -> Bool {
  history.shown_end(visitor, visit.start) == visit.end
    and period.first <= time.date_of(visit.start) <= period.last
}

pub spec fn place_of(counted: (Visitor, Visit)) -> Place {
  (visitor, visit) = counted
  (time.date_of(visit.start), visitor, visit.start)
}

pub spec fn are_visits_of(counted: [(Visitor, Visit)], history: History, period: Period) -> Bool {
  (every (visitor, visit) in counted { is_visit_of(visitor, visit, history, period) })
    and every j in 0..counted.size {
      every i in 0..j { place_of(counted[i]) < place_of(counted[j]) }
    }
}

// ## Changes

// Whether those who were excluded in `before` still are, from just the same days.
pub spec fn History.keeps_exclusions(self, before: History) -> Bool {
  every visitor: Visitor {
    if before.is_excluded(visitor) { @exclusions.row(visitor) == before.exclusions.row(visitor) }
  }
}

// Whether each event of `before` is still where it was, in the figures or under a final day.
pub spec fn History.keeps_events(self, before: History) -> Bool {
  every visitor: Visitor, at: Moment, name: EventName {
    (if before.counts(visitor, at, name) { @counts(visitor, at, name) }) and every day: Date {
      if before.lists_late(day, visitor, at, name) { @lists_late(day, visitor, at, name) }
    }
  }
}

// Whether the days that were final in `before` still are, with the same visits and events, and the
// same visits left out.
pub spec fn History.keeps_final_days(self, before: History) -> Bool {
  (every day: Date {
    if before.is_final(day) { @is_final(day) }
  })
    and every visitor: Visitor, start: Moment {
      if before.is_final(time.date(start)) {
        @end_of(visitor, start) == before.end_of(visitor, start)
          and @hides(visitor, start) == before.hides(visitor, start)
          and every at: Moment, name: EventName {
            if before.visit_covers(visitor, start, at) {
              @counts(visitor, at, name) == before.counts(visitor, at, name)
            }
          }
      }
    }
}

// ## One arrival

spec fn History.answer_to(self, event: Event) -> Arrival {
  if @has_seen(event.visitor, event.at, event.name) { return :repeated }
  if @is_too_late(event.visitor, event.at) { :late } else { :accepted }
}

spec fn is_between(since: Moment?, at: Moment, limit: Moment) -> Bool {
  at <= limit and if since is some(earlier) { earlier < at }
}

// Whether these are just the saved visits that are near that moment.
spec fn History.has_nearby(self, nearby: Nearby) -> Bool {
  (every visit in nearby.visits {
    @end_of(nearby.visitor, visit.start) == visit.end
      and @visit_is_near(nearby.visitor, visit.start, nearby.at)
  })
    and if @visits_are_apart() {
      every start: Moment {
        if @visit_is_near(nearby.visitor, start, nearby.at) {
          any visit in nearby.visits { visit.start == start }
        }
      }
    }
}

// Whether `joined` covers this time and the visits that are near it, and nothing more.
spec fn History.would_form(self, visitor: Visitor, at: Moment, joined: Visit) -> Bool {
  joined.start <= at <= joined.end
    and (joined.start == at or @visit_is_near(visitor, joined.start, at))
    and (joined.end == at or any start: Moment {
      @visit_is_near(visitor, start, at) and @end_of(visitor, start) == joined.end
    })
    and every start: Moment {
      if @visit_is_near(visitor, start, at) and @end_of(visitor, start) is some(end) {
        joined.start <= start and end <= joined.end
      }
    }
}

// Whether the counted events are those of `before`, and this one.
spec fn History.adds_event(self, before: History, event: Event) -> Bool {
  every visitor: Visitor, at: Moment, name: EventName {
    @counts(visitor, at, name)
      == (before.counts(visitor, at, name) or Event { visitor, at, name } == event)
  }
}

// Whether the visits are those of `before`, with `joined` in place of the ones near the event.
spec fn History.joins_visits(self, before: History, event: Event, joined: Visit) -> Bool {
  @end_of(event.visitor, joined.start) == joined.end and every visitor: Visitor, start: Moment {
    if visitor != event.visitor or start != joined.start {
      if visitor == event.visitor and before.visit_is_near(visitor, start, event.at) {
        @end_of(visitor, start) is none
      } else {
        @end_of(visitor, start) == before.end_of(visitor, start)
      }
    }
  }
}

// Whether the late events are those of `before`, and this one under that day.
spec fn History.adds_late_event(self, before: History, event: Event, under: Date) -> Bool {
  every day: Date, visitor: Visitor, at: Moment, name: EventName {
    @lists_late(day, visitor, at, name)
      == (before.lists_late(day, visitor, at, name)
        or (day == under and Event { visitor, at, name } == event))
  }
}

// Whether all of these events have been saved, and no others. Those that weren't too late count.
spec fn History.adds_batch(self, before: History, events: [Event]) -> Bool {
  every visitor: Visitor, at: Moment, name: EventName {
    was_sent = events.has(Event { visitor, at, name })
    @has_seen(visitor, at, name) == (before.has_seen(visitor, at, name) or was_sent)
      and @counts(visitor, at, name)
        == (before.counts(visitor, at, name) or (was_sent and not before.is_too_late(visitor, at)))
  }
}

// ## Steps

spec fn History.visit_has(
  self,
  visitor: Visitor,
  visit: Visit,
  name: EventName,
  at: Moment,
) -> Bool {
  visit.start <= at <= visit.end and @counts(visitor, at, name)
}

// Whether these are the times at which the visit reached its steps. Each is the first time that its
// step was taken in order, and the step after the last never was.
pub spec fn History.is_path(
  self,
  times: [Moment],
  steps: [EventName],
  visitor: Visitor,
  visit: Visit,
) -> Bool {
  times.size <= steps.size
    and (every i in 0..times.size {
      @visit_has(visitor, visit, steps[i], times[i]) and (i == 0 or times[i - 1] <= times[i])
    })
    and every i in 0..min(times.size + 1, steps.size) {
      every at: Moment {
        if @visit_has(visitor, visit, steps[i], at) and (i == 0 or times[i - 1] <= at) {
          i < times.size and times[i] <= at
        }
      }
    }
}
