// Compares the server's replies with a slow model, which keeps one list of events and forms the
// visits afresh for each question. Its times are in microseconds since 1970, and its days count
// from then too.
import time
import ./funnels { Funnel }
import ./visits { Event }

const one_minute = 60_000_000
const one_day = 24 * 60 * one_minute

type Person = ann | bob
type Page = land | form | done | help

data Click { person: Person, at: Int, page: Page }

// These share steps, and two of them disagree about the order.
const model_funnels: List<(FunnelName, List<Page>)> = [
  ("signup", [:land, :form, :done]),
  ("backward", [:help, :done, :form, :land]),
  ("single", [:form]),
]

// ## The model

type Model { counted: List<Click> = [], late: List<(Click, Int)> = [], last_final_day: Int? = none }

fn Model.is_final(self, day: Int) -> Bool { @last_final_day is some(last) and day <= last }

fn visits_of(clicks: [Click]) -> List<List<Click>> {
  var found = List<List<Click>>()
  for click in clicks.sorted_by(click => (Int(click.person), click.at)) {
    continues = found.last()?.last() is some(previous)
      and previous.person == click.person
      and click.at - previous.at <= 30 * one_minute
    if continues { found[found.size - 1].push(click) } else { found.push([click]) }
  }

  found
}

fn day_of(visit: [Click]) -> Int { visit[0].at.floor_div(one_day) }

fn Model.record(edit self, click: Click) -> Arrival {
  if @counted.has(click) or @late.any(((other, _)) => other == click) { return :repeated }
  if @last_final_day is not none {
    with_it = visits_of(@counted + [click])
    day = day_of(with_it.first_where(visit => visit.has(click)) else panic("it's in some visit"))
    if @is_final(day) {
      @late.push((click, day))
      return :late
    }
  }

  @counted.push(click)
  :accepted
}

// Replays the visit, with simultaneous clicks in the funnel's order.
fn times_of_steps(visit: [Click], steps: [Page]) -> List<Int> {
  var times = List<Int>()
  for click in visit.sorted_by(click => (click.at, steps.find(click.page) else 0)) {
    if steps.get(times.size) == click.page { times.push(click.at) }
  }

  times
}

fn Model.report(self, steps: [Page], first: Int, last: Int) -> Text {
  paths = visits_of(@counted)
    .filter(visit => first <= day_of(visit) <= last)
    .map(visit => times_of_steps(visit, steps))
  status = if @is_final(last) { "final" } else { "provisional" }
  var text = "OK {steps.size} {status} visits={paths.size}"
  for number, step in steps {
    reaching = paths.filter(path => path.size > number)
    text.add("\n{step.name} visits={reaching.size}")
    if number > 0 and not reaching.is_empty() {
      delays = reaching.map(path => path[number] - path[number - 1]).sorted()
      text.add(" median_ms={delays[delays.size.ceil_div(2) - 1].floor_div(1_000)}")
    }
  }

  text
}

fn Model.late_report(self, steps: [Page], first: Int, last: Int) -> Text {
  pages = @late.filter(((_, day)) => first <= day <= last).map(((click, _)) => click.page)
  var text = "OK {steps.size} events={pages.size}"
  for step in steps {
    text.add("\n{step.name} events={pages.count(page => page == step)}")
  }

  text
}

// ## The real code

fn date_of(day: Int) -> time.Date { time.date(Moment.epoch() + 24h * day) }

fn days(first: Int, last: Int) -> Period { Period { first: date_of(first), last: date_of(last) } }

fn new_state() -> State {
  var state = State.new()
  for (name, pages) in model_funnels {
    state.define(name, Funnel { steps: pages.map(page => page.name) })
  }

  state
}

fn record(edit state: State, click: Click) -> Arrival {
  at = Moment.epoch() + 1us * click.at
  state.history.record(Event { visitor: click.person.name, at, name: click.page.name })
}

fn finalize(edit state: State, day: Int) {
  state.history.finalize(date_of(day), Moment.epoch() + 24h * 100)
}

// ## Both, side by side

type Pair { state: State = new_state(), model: Model = Model {} }

fn Pair.send(edit self, clicks: [Click]) {
  for click in clicks { expect record(edit @state, click) == @model.record(click) }
}

fn Pair.finalize(edit self, day: Int) {
  finalize(edit @state, day)
  if not @model.is_final(day) { @model.last_final_day = day }
}

fn Pair.compare(self, first: Int, last: Int) {
  for (name, steps) in model_funnels {
    expect report(@state, name, days(first, last)) == @model.report(steps, first, last)
    expect late(@state, name, days(first, last)) == @model.late_report(steps, first, last)
  }
}

// ## One busy midnight

// Everything happens near the end of day 0, so that visits often meet, tie and cross it.
type Slot = Int where -9 <= it <= 9  // tens of minutes from midnight
type FirstTwoDays = Int where 0 <= it <= 1

data NightClick { person: Person, slot: Slot, page: Page }
data NightRound { clicks: List<NightClick>, then_finalize: FirstTwoDays? }

fn NightClick.click(self) -> Click {
  Click { person: @person, at: one_day + 10 * one_minute * @slot, page: @page }
}

test "every reply agrees with the model" (rounds: List<NightRound>) {
  var pair = Pair {}
  for round in rounds {
    pair.send(round.clicks.map(sent => sent.click()))
    if round.then_finalize is some(day) { pair.finalize(day) }
    for (first, last) in [(0, 0), (0, 1), (1, 1)] { pair.compare(first, last) }
  }
}

test "neither the order of arrivals nor repeats change the figures" (clicks: List<NightClick>) {
  var as_sent = new_state(), in_order = new_state()
  for sent in clicks + clicks { _ = record(edit as_sent, sent.click()) }
  for sent in clicks.sorted_by(sent => sent.slot) { _ = record(edit in_order, sent.click()) }
  for day in 0..=1 {
    expect report(as_sent, "signup", days(day, day)) == report(in_order, "signup", days(day, day))
  }
}

test "nothing that arrives changes a final day's report" (
  early: List<NightClick>,
  later: List<NightClick>,
) {
  var state = new_state()
  for sent in early { _ = record(edit state, sent.click()) }
  finalize(edit state, 0)
  declared = report(state, "signup", days(0, 0))
  for sent in later { _ = record(edit state, sent.click()) }
  expect report(state, "signup", days(0, 0)) == declared
}

// ## Several days, to the microsecond

type Day = Int where -2 <= it <= 2  // Times before 1970 are negative, so they round the other way.
type HalfHours = Int where -3 <= it <= 3

// These put a silence just over or under the limit, and a delay between two milliseconds.
table Nudge | micros: Int {
  exact     | 0
  sooner    | -1
  later     | 1
  half      | 500
  nearly    | 999
  long_past | 600_001_750
}

// A time near the midnight at which a day starts.
data Spot { day: Day, half_hours: HalfHours, nudge: Nudge }

fn Spot.at(self) -> Int {
  one_day * @day + 30 * one_minute * @half_hours + @nudge.micros
}

// Someone asks for help every half hour, which makes one visit that lasts for days.
data Stay { person: Person, start: Spot, is_over_two_days: Bool, is_sent_backward: Bool }

fn Stay.clicks(self) -> List<Click> {
  clicks = List.filled_by(if @is_over_two_days { 98 } else { 47 }, number => {
    Click { person: @person, at: @start.at() + 30 * one_minute * number, page: :help }
  })

  if @is_sent_backward { clicks.reversed() } else { clicks }
}

type Spots = List<(Person, Spot, Page)> where it.size <= 24

data LongRound { clicks: Spots, stay: Stay?, then_finalize: Day?, asked: (Day, Day) }
type LongRounds = List<LongRound> where it.size <= 4

test "every reply agrees with the model, over several days" (rounds: LongRounds) {
  set_time_limit(120s)
  var pair = Pair {}
  for round in rounds {
    pair.send(round.clicks.map(((person, spot, page)) => Click { person, at: spot.at(), page }))
    if round.stay is some(stay) { pair.send(stay.clicks()) }
    if round.then_finalize is some(day) { pair.finalize(day) }

    (one, other) = round.asked
    pair.compare(min(one, other), max(one, other))
    pair.compare(-3, 4)
  }
}

test "a visit that spans four days counts on the first, and so does what comes too late for it" {
  var pair = Pair {}
  start = Spot { day: 0, half_hours: -1, nudge: :exact }
  stay = Stay { person: :ann, start, is_over_two_days: true, is_sent_backward: true }
  pair.send(stay.clicks())
  pair.send([
    Click { person: :ann, at: -1, page: :land },
    Click { person: :ann, at: 2 * one_day + 998, page: :form },
  ])
  pair.finalize(-1)
  pair.send([Click { person: :ann, at: 2 * one_day + 30 * one_minute + 998, page: :done }])

  expect report(pair.state, "signup", days(-1, -1))
    == "OK 3 final visits=1\nland visits=1\nform visits=1 median_ms=172800000\ndone visits=0"
  expect late(pair.state, "signup", days(-1, -1))
    == "OK 3 events=1\nland events=0\nform events=0\ndone events=1"
  for first in -2..=3 {
    for last in first..=3 { pair.compare(first, last) }
  }
}
