fn minute(number: Int) -> Moment { Moment.epoch() + 1m * number }

fn History.click(edit self, visitor: Visitor, at: Moment) -> Arrival {
  @record(Event { visitor, at, name: "click" })
}

// Returns the first and last minutes of each visit that these clicks form.
fn visits_from(minutes: [Int]) -> List<(Int, Int)> {
  var history = History()
  for number in minutes { _ = history.click("ann", minute(number)) }

  history.visits.all().map(row => (row.key().1.seconds() / 60, row.value().end.seconds() / 60))
}

expect visits_from([0, 30, 60]) == [(0, 60)]
expect visits_from([60, 30, 0]) == [(0, 60)]
expect visits_from([0, 20, 10]) == [(0, 20)]
expect visits_from([0, 31]) == [(0, 0), (31, 31)]

test "an event joins the two visits that it bridges, and no others" {
  expect visits_from([0, 100, 160, 300]) == [(0, 0), (100, 100), (160, 160), (300, 300)]
  expect visits_from([0, 100, 160, 300, 130]) == [(0, 0), (100, 160), (300, 300)]
  expect visits_from([100, 160, 129]) == [(100, 129), (160, 160)]
}

test "a microsecond over the longest silence starts a new visit" {
  var history = History()
  for at in [minute(0), minute(30) + 1us, minute(-30) - 1us] { _ = history.click("ann", at) }
  expect history.visits.size() == 3
}

test "visitors don't share visits, even if one token begins with the other" {
  var history = History()
  expect history.click("ann", minute(0)) == :accepted
  expect history.click("anne", minute(0)) == :accepted
  expect history.click("ann", minute(0)) == :repeated
  expect history.visits.size() == 2
}
