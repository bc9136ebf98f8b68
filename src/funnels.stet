// A funnel is the steps that the team expects a visitor to take, in order.
import ./names { EventName }

const max_steps = 32

// The names are all different, so one event can't count as two steps.
pub type Steps = List<EventName> where 1 <= it.size <= max_steps and are_different(it)

pub data Funnel { steps: Steps }

fn are_different(steps: [EventName]) -> Bool {
  steps.all(step => steps.count(other => other == step) == 1)
}
