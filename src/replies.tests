// Compares the server's replies with a slow model, which keeps one list of events and forms the
// visits afresh for each question. Its times are in minutes since 1970.
import time
import ./funnels { Funnel }
import ./visits { Event }

const minutes_per_day = 24 * 60

// Everything happens near one midnight, so that visits often meet, tie and cross it.
type Person = ann | bob
type Page = land | form | done | help
type Slot = Int where -9 <= it <= 9  // tens of minutes from the end of day 0
type DayNumber = Int where 0 <= it <= 1

data Click { person: Person, slot: Slot, page: Page }
data Round { clicks: List<Click>, then_finalize: DayNumber? }

const steps: [Page] = [:land, :form, :done]

fn Click.minute(self) -> Int { minutes_per_day + 10 * @slot }

// ## The model

type Model { counted: List<Click> = [], late: List<(Click, Int)> = [], last_final_day: Int = -1 }

fn visits_of(clicks: [Click]) -> List<List<Click>> {
  var found = List<List<Click>>()
  for click in clicks.sorted_by(click => (Int(click.person), click.minute())) {
    continues = found.last()?.last() is some(previous)
      and previous.person == click.person
      and click.minute() - previous.minute() <= 30
    if continues { found[found.size - 1].push(click) } else { found.push([click]) }
  }

  found
}

fn day_of(visit: [Click]) -> Int { visit[0].minute() / minutes_per_day }

fn Model.record(edit self, click: Click) -> Arrival {
  if @counted.has(click) or @late.any(((other, _)) => other == click) { return :repeated }
  with_it = visits_of(@counted + [click])
  day = day_of(with_it.first_where(visit => visit.has(click)) else panic("it's in some visit"))
  if day <= @last_final_day {
    @late.push((click, day))
    return :late
  }

  @counted.push(click)
  :accepted
}

// Replays the visit, with simultaneous clicks in the funnel's order.
fn minutes_of_steps(visit: [Click]) -> List<Int> {
  var minutes = List<Int>()
  for click in visit.sorted_by(click => (click.minute(), Int(click.page))) {
    if steps.get(minutes.size) == click.page { minutes.push(click.minute()) }
  }

  minutes
}

fn Model.report(self, first: Int, last: Int) -> Text {
  paths = visits_of(@counted)
    .filter(visit => first <= day_of(visit) <= last)
    .map(visit => minutes_of_steps(visit))
  status = if last <= @last_final_day { "final" } else { "provisional" }
  var text = "OK 3 {status} visits={paths.size}"
  for number, step in steps {
    reaching = paths.filter(path => path.size > number)
    text.add("\n{step.name} visits={reaching.size}")
    if number > 0 and not reaching.is_empty() {
      delays = reaching.map(path => path[number] - path[number - 1]).sorted()
      text.add(" median_ms={delays[delays.size.ceil_div(2) - 1] * 60_000}")
    }
  }

  text
}

fn Model.late_report(self, first: Int, last: Int) -> Text {
  pages = @late.filter(((_, day)) => first <= day <= last).map(((click, _)) => click.page)
  var text = "OK 3 events={pages.size}"
  for step in steps {
    text.add("\n{step.name} events={pages.count(page => page == step)}")
  }

  text
}

// ## The real code

fn date_of(day: Int) -> time.Date { time.date(Moment.epoch() + 24h * day) }

fn days(first: Int, last: Int) -> Period { Period { first: date_of(first), last: date_of(last) } }

fn new_state() -> State {
  var state = State.new()
  state.define("f", Funnel { steps: ["land", "form", "done"] })
  state
}

fn record(edit state: State, click: Click) -> Arrival {
  at = Moment.epoch() + 1m * click.minute()
  state.history.record(Event { visitor: click.person.name, at, name: click.page.name })
}

fn finalize(edit state: State, day: Int) {
  state.history.finalize(date_of(day), Moment.epoch() + 48h)
}

test "every reply agrees with the model" (rounds: List<Round>) {
  var state = new_state(), model = Model {}
  for round in rounds {
    for click in round.clicks { expect record(edit state, click) == model.record(click) }

    if round.then_finalize is some(day) {
      finalize(edit state, day)
      model.last_final_day = max(model.last_final_day, day)
    }

    for (first, last) in [(0, 0), (0, 1), (1, 1)] {
      expect report(state, "f", days(first, last)) == model.report(first, last)
      expect late(state, "f", days(first, last)) == model.late_report(first, last)
    }
  }
}

test "neither the order of arrivals nor repeats change the figures" (clicks: List<Click>) {
  var as_sent = new_state(), in_order = new_state()
  for click in clicks + clicks { _ = record(edit as_sent, click) }
  for click in clicks.sorted_by(click => click.minute()) { _ = record(edit in_order, click) }
  for day in 0..=1 {
    expect report(as_sent, "f", days(day, day)) == report(in_order, "f", days(day, day))
  }
}

test "nothing that arrives changes a final day's report" (early: List<Click>, later: List<Click>) {
  var state = new_state()
  for click in early { _ = record(edit state, click) }
  finalize(edit state, 0)
  declared = report(state, "f", days(0, 0))
  for click in later { _ = record(edit state, click) }
  expect report(state, "f", days(0, 0)) == declared
}
