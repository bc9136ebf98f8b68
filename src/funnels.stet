// A funnel is the steps that the team expects a visitor to take, in order.
import ./names { EventName }
import ./visits { Event }

const max_steps = 32

// The names are all different, so one event can't count as two steps.
pub type Steps = List<EventName> where 1 <= it.size <= max_steps and are_different(it)

pub data Funnel { steps: Steps }

fn are_different(steps: [EventName]) -> Bool {
  steps.all(step => steps.count(other => other == step) == 1)
}

// Whether the events show the first steps being taken at these times, in order and with none
// skipped. Two steps at the same moment are in order.
spec fn is_path(steps: [EventName], events: [Event], times: [Moment]) -> Bool {
  times.size <= steps.size
    and (every i in 0..times.size { has_event(events, steps[i], times[i]) })
    and (every i in 1..times.size { times[i - 1] <= times[i] })
}

spec fn has_event(events: [Event], name: EventName, at: Moment) -> Bool {
  any event in events { event.name == name and event.at == at }
}

// Returns the time of each step that a visit with these events reached. They may be in any order.
pub fn progress(steps: [EventName], events: [Event]) -> List<Moment> {
  // **Order.** Only steps that were taken in order count.
  claim is_path(steps, events, result)

  // No other way to read the events gets further, or reaches a step sooner.
  claim every other: List<Moment> {
    if is_path(steps, events, other) {
      other.size <= result.size and every i in 0..other.size { result[i] <= other[i] }
    }
  }

  var times = List<Moment>()
  for done, step in steps {
    invariant times.size == done and is_path(steps, events, times)
    invariant every other: List<Moment> {
      if is_path(steps, events, other) {
        every i in 0..min(done, other.size) { times[i] <= other[i] }
      }
    }

    at = first_time(events, step, times.last()) else break
    times.push(at)
  }

  times
}

fn first_time(events: [Event], name: EventName, not_before: Moment?) -> Moment? {
  claim if result is some(at) { has_event(events, name, at) and at >= (not_before else at) }
  claim every event in events {
    if event.name == name and event.at >= (not_before else event.at) {
      result is some(at) and at <= event.at
    }
  }

  var first: Moment? = none
  for event in events {
    if event.name != name or (not_before is some(limit) and event.at < limit) { continue }
    first = min(first else event.at, event.at)
  }

  first
}
