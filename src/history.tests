import ./samples { minute, minutes_per_day }

fn History.click(edit self, visitor: Visitor, at: Moment) -> Arrival {
  @record_batch([Event { visitor, at, name: "click" }])[0]
}

const midnight = minutes_per_day  // the first minute of the second day

fn History.finalize_first_day(edit self) { @finalize(time.date(minute(0)), minute(midnight)) }

type DayNumber = Int where -2 <= it <= 2
type Offset = Int where -5 <= it <= 5  // quarters of an hour from midnight

// ## Forming visits

// Returns the first and last minutes of each visit that these clicks form.
fn visits_from(minutes: [Int]) -> List<(Int, Int)> {
  var history = History()
  for number in minutes { _ = history.click("ann", minute(number)) }

  history.visits.all().map(row => (row.key().1.seconds() / 60, row.value().end.seconds() / 60))
}

expect visits_from([0, 30, 60]) == [(0, 60)]
expect visits_from([60, 30, 0]) == [(0, 60)]
expect visits_from([0, 20, 10]) == [(0, 20)]
expect visits_from([0, 31]) == [(0, 0), (31, 31)]

test "an event joins the two visits that it bridges, and no others" {
  expect visits_from([0, 100, 160, 300]) == [(0, 0), (100, 100), (160, 160), (300, 300)]
  expect visits_from([0, 100, 160, 300, 130]) == [(0, 0), (100, 160), (300, 300)]
  expect visits_from([100, 160, 129]) == [(100, 129), (160, 160)]
}

test "a microsecond over the longest silence starts a new visit" {
  var history = History()
  for at in [minute(0), minute(30) + 1us, minute(-30) - 1us] { _ = history.click("ann", at) }
  expect history.visits.size() == 3
}

test "visitors don't share visits, even if one token begins with the other" {
  var history = History()
  expect history.click("ann", minute(0)) == :accepted
  expect history.click("anne", minute(0)) == :accepted
  expect history.click("ann", minute(0)) == :repeated
  expect history.visits.size() == 2
}

fn around_midnight(clicks: [(Bool, Offset)]) -> List<Event> {
  clicks.map(((is_ann, offset)) => {
    visitor: Visitor = if is_ann { "ann" } else { "bob" }
    Event { visitor, at: minute(midnight + 15 * offset), name: "click" }
  })
}

// A batch's searches go on from one another, and those of single events don't.
test "a batch saves and answers as its events would one at a time" (
  earlier: List<(Bool, Offset)>,
  batch: List<(Bool, Offset)>,
  is_final: Bool,
) {
  var together = History()
  _ = together.record_batch(around_midnight(earlier))
  if is_final { together.finalize_first_day() }

  var singly = copy together, answers = List<Int>()
  events = around_midnight(batch)
  for event in events { answers.push(Int(singly.click(event.visitor, event.at))) }
  expect together.record_batch(events).map(arrival => Int(arrival)).sorted() == answers.sorted()
  expect together.visits.all().to_list() == singly.visits.all().to_list()
  expect together.late_events.all().keys() == singly.late_events.all().keys()
}

// ## Finding visits

// The proofs about reports take this as given. Joining visits can move one to the day before.
test "the index misses none of a period's visits" (
  clicks: List<(Bool, DayNumber, Offset)>,
  one: DayNumber,
  other: DayNumber,
) {
  var history = History()
  for (is_ann, day, offset) in clicks {
    _ = history.click(
      if is_ann { "ann" } else { "bob" },
      minute(minutes_per_day * day + 15 * offset),
    )
  }

  (from, until) =
    (minute(minutes_per_day * min(one, other)), minute(minutes_per_day * (max(one, other) + 1)))
  var listed = List<VisitKey>()
  period = Period { first: time.date(from), last: time.date(until - 1us) }
  history.each_visit(period, (visitor, visit) => listed.push((visitor, visit.start)))
  expect listed.sorted() == history.visits.all().keys().filter(key => from <= key.1 < until)
}

// ## Final days and exclusions

test "a day can be final as soon as it's over, and an earlier one doesn't reopen it" {
  var history = History()
  first = time.date(minute(0))
  expect history.finalize(first, minute(midnight) - 1us) fails :early
  history.finalize_first_day()
  history.finalize(time.date(minute(-1)), minute(midnight))
  expect history.is_final(first) and not history.is_final(time.date(minute(midnight)))
}

test "an event is late if it would bridge a final visit, or pull an open one into a final day" {
  var history = History()
  _ = history.click("ann", minute(midnight - 10))
  _ = history.click("ann", minute(midnight + 40))
  _ = history.click("bob", minute(midnight + 10))
  history.finalize_first_day()

  expect history.click("ann", minute(midnight + 20)) == :late
  expect history.click("bob", minute(midnight) - 1us) == :late
  expect history.click("ann", minute(midnight + 21)) == :accepted
  expect history.click("bob", minute(midnight)) == :accepted
}

test "an exclusion covers just the days that weren't final when it was first made" {
  var history = History()
  history.exclude("bot")
  history.finalize_first_day()
  for visitor in ["bot", "qa"] { history.exclude(visitor) }

  expect history.leaves_out("bot", minute(-1)) and history.leaves_out("bot", minute(midnight))
  expect not history.leaves_out("qa", minute(midnight) - 1us)
  expect history.leaves_out("qa", minute(midnight))
  expect not history.leaves_out(each("q", "QA", "qa2"), minute(midnight))
}

// ## The rules that guard final days

// Whether the rules allow an edit, when Ann has a final visit that goes on past midnight, and a bot
// was excluded before that day was final.
fn is_allowed(make_edit: fn(edit History)) -> Bool {
  var before = History()
  for number in [midnight - 10, midnight + 10] { _ = before.click("ann", minute(number)) }
  before.exclude("bot")
  before.finalize_first_day()

  var after = copy before, tx = saved_state.fake_tx("", Moment.epoch())
  make_edit(edit after)
  guard_final_days(before, after, edit tx)
  tx.broken_rule is none
}

test "the rules refuse each way of changing a final day" {
  start = minute(midnight - 10)
  expect is_allowed(history => { _ = history.click("ann", minute(midnight + 41)) })
  expect not is_allowed(history => { history.final_through = none })
  expect not is_allowed(history => { history.final_through = time.date(minute(-1)) })
  expect not is_allowed(history => history.visits.remove(("ann", start)))
  expect not is_allowed(history => history.visits.put(("ann", start), VisitRow { end: start }))
  expect not is_allowed(history => history.visits.put(("bob", start), VisitRow { end: start }))
  expect not is_allowed(history => history.events.remove(("ann", start, "click")))
  expect not is_allowed(history => history.events.put(("ann", minute(midnight), "new"), Seen {}))
}

test "the rules find a change to a final visit among allowed ones" {
  expect not is_allowed(history => {
    for number in [midnight + 100, midnight + 10, midnight + 200] {
      history.events.put(("ann", minute(number), "new"), Seen {})
    }
  })
}

test "the rules take a visit for final if it began before midnight, and only then" {
  var history = History()
  _ = history.click("ann", minute(midnight) - 1us)
  _ = history.click("bob", minute(midnight))
  history.finalize_first_day()
  expect not history.is_after_final_visits("ann", minute(midnight) - 1us)
  expect history.is_after_final_visits("bob", minute(midnight))
}

test "the rules refuse an exclusion that reaches a final day, and any change to one" {
  spares_first_day = Exclusion { kept_through: time.date(minute(0)) }
  expect is_allowed(history => history.exclude("ann"))
  expect is_allowed(history => history.exclude("bot"))
  expect not is_allowed(history => history.exclusions.put("ann", Exclusion { kept_through: none }))
  expect not is_allowed(history => history.exclusions.put("bot", spares_first_day))
  expect not is_allowed(history => history.exclusions.remove("bot"))
}
