// What follows from a valid History, and why each change keeps it valid.
part of history

// **One visit.** Each counted event is in exactly one of its visitor's visits.
pub proof fn event_is_in_one_visit(
  history: History,
  visitor: Visitor,
  at: Moment,
  name: EventName,
) {
  require history.is_valid(), history.counts(visitor, at, name)
  claim any start: Moment { history.visit_covers(visitor, start, at) }
  claim every start: Moment, other: Moment {
    if history.visit_covers(visitor, start, at) and history.visit_covers(visitor, other, at) {
      start == other
    }
  }

  prove history.has_event_at(visitor, at)
}

proof fn joining_keeps_visits_apart(before: History, after: History, event: Event, joined: Visit) {
  require before.visits_are_apart(), before.would_form(event.visitor, event.at, joined)
  require after.joins_visits(before, event, joined)
  claim after.visits_are_apart()
}

proof fn joining_keeps_events_in_visits(
  before: History,
  after: History,
  event: Event,
  joined: Visit,
) {
  require before.visits_are_apart(),
    before.events_are_in_visits(),
    before.would_form(event.visitor, event.at, joined)
  require after.joins_visits(before, event, joined), after.adds_event(before, event)
  claim after.events_are_in_visits()
}

proof fn joining_keeps_visits_unbroken(
  before: History,
  after: History,
  event: Event,
  joined: Visit,
) {
  require before.visits_are_apart(),
    before.visits_are_unbroken(),
    before.would_form(event.visitor, event.at, joined)
  require after.joins_visits(before, event, joined), after.adds_event(before, event)
  claim after.visits_are_unbroken()
}
