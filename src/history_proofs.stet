// What follows from a valid History, and why each change keeps it valid.
part of history

// **One visit.** Each counted event is in exactly one of its visitor's visits.
pub proof fn event_is_in_one_visit(
  history: History,
  visitor: Visitor,
  at: Moment,
  name: EventName,
) {
  require history.is_valid(), history.counts(visitor, at, name)
  claim any start: Moment { history.visit_covers(visitor, start, at) }
  claim every start: Moment, other: Moment {
    if history.visit_covers(visitor, start, at) and history.visit_covers(visitor, other, at) {
      start == other
    }
  }
}

// Two events with no long silence between them are never split into two visits.
pub proof fn close_events_share_a_visit(
  history: History,
  visitor: Visitor,
  start: Moment,
  at: Moment,
  other: Moment,
) {
  require history.is_valid(), history.visit_covers(visitor, start, at)
  require history.has_event_at(visitor, other), at - other <= 30m, other - at <= 30m
  claim history.visit_covers(visitor, start, other)
}

// **Any order.** The visits depend only on which events are counted, and not on how they arrived.
pub proof fn events_decide_the_visits(one: History, other: History) {
  require one.is_valid(), other.is_valid()
  require every visitor: Visitor, at: Moment, name: EventName {
    one.counts(visitor, at, name) == other.counts(visitor, at, name)
  }

  claim every visitor: Visitor, start: Moment {
    one.end_of(visitor, start) == other.end_of(visitor, start)
  } by {
    if one.end_of(visitor, start) is some(end) {
      has_the_same_visit(one, other, visitor, start, end)
    }

    if other.end_of(visitor, start) is some(end) {
      has_the_same_visit(other, one, visitor, start, end)
    }
  }
}

// **Only once.** A late event is tallied under just one day, and isn't in the figures as well.
pub proof fn late_event_is_tallied_once(
  history: History,
  day: Date,
  visitor: Visitor,
  at: Moment,
  name: EventName,
) {
  require history.is_valid(), history.lists_late(day, visitor, at, name)
  claim history.is_final(day) and not history.counts(visitor, at, name)
  claim every other: Date {
    if history.lists_late(other, visitor, at, name) { other == day }
  }
}

// What each change keeps is kept by any number of them.
pub proof fn final_days_stay_kept(first: History, second: History, third: History) {
  require second.keeps_final_days(first), third.keeps_final_days(second)
  claim third.keeps_final_days(first)
}

// The events within a visit decide when it reached its steps.
pub proof fn a_visit_has_one_path(
  one: History,
  other: History,
  steps: [EventName],
  visitor: Visitor,
  visit: Visit,
  first: [Moment],
  second: [Moment],
) {
  require one.is_path(first, steps, visitor, visit), other.is_path(second, steps, visitor, visit)
  require every at: Moment, name: EventName {
    if visit.start <= at <= visit.end {
      one.counts(visitor, at, name) == other.counts(visitor, at, name)
    }
  }

  claim first == second
}

// **Receipts.** What an app is told of an event doesn't depend on any other visitor's events.
pub proof fn answer_hides_other_visitors(one: History, other: History, event: Event) {
  require one.final_through == other.final_through
  require every start: Moment {
    one.end_of(event.visitor, start) == other.end_of(event.visitor, start)
  }

  require one.has_seen(event.visitor, event.at, event.name)
    == other.has_seen(event.visitor, event.at, event.name)
  claim one.answer_to(event) == other.answer_to(event)
}

// ## Lemmas for those rules, and for the claims in history's other parts

// Which events are too late depends only on the final days.
proof fn lateness_is_kept(before: History, after: History) {
  require after.keeps_final_days(before), after.final_through == before.final_through
  claim every visitor: Visitor, at: Moment {
    after.is_too_late(visitor, at) == before.is_too_late(visitor, at)
  }
}

proof fn joining_keeps_final_days(before: History, after: History, event: Event, joined: Visit) {
  require before.is_valid(), before.would_form(event.visitor, event.at, joined)
  require after.joins_visits(before, event, joined), after.adds_event(before, event)
  require not before.is_final(time.date(joined.start)), after.final_through == before.final_through
  require identical(after.exclusions, before.exclusions)
  claim after.keeps_final_days(before)
}

proof fn dates_follow_times() {
  claim every early: Moment, later: Moment {
    if early <= later { time.date(early) <= time.date(later) }
  }
}

// The visit that an event would form starts on the one day that it would count on.
proof fn joined_visit_gives_the_day(history: History, event: Event, joined: Visit) {
  require history.visits_are_apart(), history.would_form(event.visitor, event.at, joined)
  claim every day: Date {
    history.would_count_on(day, event.visitor, event.at) == (day == time.date(joined.start))
  }

  claim history.is_too_late(event.visitor, event.at) == history.is_final(time.date(joined.start))

  // Visits are apart, so at most one of those that have already started is near the event.
  prove every start: Moment {
    if history.would_continue(event.visitor, start, event.at) { start == joined.start }
  }
}

proof fn joining_keeps_late_events_in_place(
  before: History,
  after: History,
  event: Event,
  joined: Visit,
) {
  require before.is_valid(), before.would_form(event.visitor, event.at, joined)
  require after.joins_visits(before, event, joined), after.adds_event(before, event)
  require not before.is_final(time.date(joined.start))
  require after.final_through == before.final_through,
    identical(after.late_events, before.late_events)
  claim after.late_events_are_in_place()

  dates_follow_times()
  joined_visit_gives_the_day(before, event, joined)
  prove every visitor: Visitor, start: Moment {
    if before.is_final(time.date(start)) {
      after.end_of(visitor, start) == before.end_of(visitor, start)
    }
  }
}

proof fn has_the_same_visit(
  one: History,
  other: History,
  visitor: Visitor,
  start: Moment,
  end: Moment,
) {
  require one.is_valid(), other.is_valid(), one.end_of(visitor, start) == end
  require every at: Moment {
    one.has_event_at(visitor, at) == other.has_event_at(visitor, at)
  }

  claim other.end_of(visitor, start) == end

  prove every first: Moment {
    if other.visit_covers(visitor, first, start) and other.end_of(visitor, first) is some(last) {
      first == start and last == end
    }
  } by {
    if other.visit_covers(visitor, first, start) and other.end_of(visitor, first) is some(last) {
      reaches_no_further(
        one,
        other,
        visitor,
        Visit { start, end },
        Visit { start: first, end: last },
      )
      reaches_no_further(
        other,
        one,
        visitor,
        Visit { start: first, end: last },
        Visit { start, end },
      )
    }
  }
}

// Of two histories' visits that overlap, neither goes beyond the other.
proof fn reaches_no_further(
  one: History,
  other: History,
  visitor: Visitor,
  mine: Visit,
  theirs: Visit,
) {
  require one.is_valid(), other.is_valid()
  require every at: Moment {
    one.has_event_at(visitor, at) == other.has_event_at(visitor, at)
  }

  require one.end_of(visitor, mine.start) == mine.end,
    other.end_of(visitor, theirs.start) == theirs.end
  require mine.start <= theirs.end, theirs.start <= mine.end
  claim theirs.start <= mine.start and mine.end <= theirs.end

  if mine.start < theirs.start {
    prove one.was_just_active(visitor, mine.start, theirs.start - 1us)
  }

  if theirs.end < mine.end {
    if mine.end - theirs.end > 30m {
      prove one.was_just_active(visitor, mine.start, theirs.end + 30m)
    }

    prove one.has_event_at(visitor, mine.end)
  }
}

proof fn joining_keeps_visits_apart(before: History, after: History, event: Event, joined: Visit) {
  require before.visits_are_apart(), before.would_form(event.visitor, event.at, joined)
  require after.joins_visits(before, event, joined)
  claim after.visits_are_apart()
}

proof fn joining_keeps_events_in_visits(
  before: History,
  after: History,
  event: Event,
  joined: Visit,
) {
  require before.visits_are_apart(),
    before.events_are_in_visits(),
    before.would_form(event.visitor, event.at, joined)
  require after.joins_visits(before, event, joined), after.adds_event(before, event)
  claim after.events_are_in_visits()
}

proof fn joining_keeps_visits_unbroken(
  before: History,
  after: History,
  event: Event,
  joined: Visit,
) {
  require before.visits_are_apart(),
    before.visits_are_unbroken(),
    before.would_form(event.visitor, event.at, joined)
  require after.joins_visits(before, event, joined), after.adds_event(before, event)
  claim after.visits_are_unbroken()
}

// A walk's claims are about prefixes of keys, so this says what one means for an event's time.
proof fn events_sort_by_time(visitor: Visitor, bound: Moment, at: Moment, name: EventName) {
  claim event_prefix((visitor, bound)).covers((visitor, at, name)) == (at == bound)
  claim event_prefix((visitor, bound)).follows((visitor, at, name)) == (at < bound)

  prove not event_prefix((visitor, bound)).follows((visitor, bound, name))
  prove if event_prefix((visitor, bound)).follows((visitor, at, name)) { at <= bound }
}

spec fn event_prefix(prefix: store.Prefix<EventKey>) -> store.Prefix<EventKey> { prefix }

proof fn late_events_sort_by_day(bound: Date, key: LateKey) {
  claim late_prefix(bound).covers(key) == (key.0 == bound)
  claim late_prefix(bound).follows(key) == (key.0 < bound)
}

spec fn late_prefix(prefix: store.Prefix<LateKey>) -> store.Prefix<LateKey> { prefix }
