import ./samples { minute, minutes_per_day, signup_steps }
import ./visits { Event }

// The minute at which a day starts.
fn midnight(day_number: Int) -> Int { minutes_per_day * day_number }

// Follows a visitor whose first event starts the period. Returns the minutes at which their
// furthest attempt reached its steps, and the steps for which they came back.
fn follow(
  clicks: [(EventName, Int)],
  last_day: Int = 0,
  days: Days = 0,
) -> (List<Int>, List<Size>) {
  var history = History()
  for (name, number) in clicks {
    _ = history.record_batch([Event { visitor: "ann", at: minute(number), name }])
    _ = history.record_batch([Event { visitor: "anne", at: minute(number + 1), name: "done" }])
  }

  first = history.shown_visit_after("ann", minute(-1)) else panic("there's a click")
  period = Period { first: time.date(minute(0)), last: time.date(minute(midnight(last_day))) }
  attempt = furthest(history, signup_steps, period, days, "ann", first)
  (attempt.times.map(at => at.seconds() / 60), attempt.returns)
}

test "a step is a return if it's in a later visit, however long the delay" {
  expect follow([("land", 0), ("form", 30), ("done", 61)], days: 0) == ([0, 30, 61], [2])
  expect follow([("land", 0), ("form", 31), ("done", 31)], days: 0) == ([0, 31, 31], [1])
  expect follow([("land", 0), ("help", 30), ("form", 60)], days: 0) == ([0, 60], [])
}

test "a step that came too early counts when it's taken again" {
  expect follow([("form", 0), ("land", 100), ("done", 200)], days: 0) == ([100], [])
  expect follow([("land", 0), ("done", 100), ("form", 200), ("land", 300), ("done", 400)], days: 0)
    == ([0, 200, 400], [1, 2])
}

test "an attempt takes in the whole of a visit that begins on its last day, and no later one" {
  expect follow([("land", 0), ("help", midnight(31) - 1), ("form", midnight(31) + 5)], days: 30)
    == ([0, midnight(31) + 5], [1])
  expect follow([("land", 0), ("form", midnight(31))], days: 30) == ([0], [])
}

test "an attempt is for the day that its visit began, even if the first step is after midnight" {
  clicks: List<(EventName, Int)> = [
    ("help", midnight(1) - 1),
    ("land", midnight(1) + 1),
    ("form", midnight(1) + 100),
  ]
  expect follow(clicks, last_day: 1, days: 0) == ([midnight(1) + 1], [])
  expect follow(clicks, days: 1) == ([midnight(1) + 1, midnight(1) + 100], [1])
}

test "a first step after the period starts no attempt" {
  expect follow([("help", 0), ("land", midnight(1)), ("form", midnight(1) + 1)], days: 5)
    == ([], [])
}

test "the furthest attempt is used, and of those the earliest" {
  clicks: List<(EventName, Int)> = [("land", 0), ("land", midnight(1)), ("form", midnight(2))]
  expect follow(clicks, last_day: 2, days: 0) == ([0], [])
  expect follow(clicks, last_day: 2, days: 1) == ([midnight(1), midnight(2)], [1])
  expect follow(clicks, last_day: 2, days: 2) == ([0, midnight(2)], [1])
}

test "attempts that are at different steps each go on from their own" {
  clicks: List<(EventName, Int)> = [
    ("land", 0),
    ("form", 1),
    ("land", midnight(1)),
    ("form", midnight(1) + 100),
    ("done", midnight(2)),
  ]
  expect follow(clicks, last_day: 1, days: 1)
    == ([midnight(1), midnight(1) + 100, midnight(2)], [1, 2])
  expect follow(clicks, last_day: 1, days: 2) == ([0, 1, midnight(2)], [2])
}
