// What the tests of several modules build their events from.
import ./names { EventName }

pub const signup_steps: List<EventName> = ["land", "form", "done"]

pub const minutes_per_day = 24 * 60

pub fn minute(number: Int) -> Moment { Moment.epoch() + 1m * number }
