import ./samples { signup_steps }

// Returns the seconds at which these events reach the steps.
fn seconds_of_steps(events: [(EventName, Int)]) -> List<Int> {
  var progress = Progress(signup_steps, Moment.epoch())
  for (name, second) in events.sorted_by(event => event.1) {
    progress.add(name, Moment.from_seconds(second))
  }

  progress.times.map(at => at.seconds())
}

expect seconds_of_steps([]) == []
expect seconds_of_steps([("done", 9), ("help", 3), ("land", 1), ("form", 5)]) == [1, 5, 9]

test "a step that comes too early, or after a skipped one, isn't progress" {
  expect seconds_of_steps([("form", 1), ("done", 2)]) == []
  expect seconds_of_steps([("form", 1), ("land", 2), ("done", 3)]) == [2]
  expect seconds_of_steps([("land", 1), ("done", 2), ("form", 3)]) == [1, 3]
}

test "a repeated step counts the first time that it's in order" {
  expect seconds_of_steps([("form", 1), ("land", 2), ("land", 3), ("form", 4), ("form", 5)])
    == [2, 4]
}

test "steps at the same moment are in order" {
  expect seconds_of_steps([("done", 1), ("form", 1), ("land", 1)]) == [1, 1, 1]
}
