// Compares the replies with those of the slow model in model.tests, and with one another.
import time { Date }
import ./funnels { Funnel }
import ./model {
  Click, Exclusions, LongRounds, Model, Page, Person, RoundNumber, Spot, Stay, model_funnels,
  one_day, one_minute,
}
import ./visits { Event }

// ## The real code

// The model's days are numbers, counted from 1970, and so are those in this file.
fn period_of(first: Int, last: Int) -> Period {
  Period { first: Date.from_day_number(first), last: Date.from_day_number(last) }
}

fn new_state() -> State {
  var state = State.new()
  for (name, pages) in model_funnels {
    state.define(name, Funnel { steps: pages.map(page => page.name) })
  }

  state
}

fn record(edit state: State, click: Click) -> Arrival {
  at = Moment.epoch() + 1us * click.at
  state.history.record_batch([Event { visitor: click.person.name, at, name: click.page.name }])[0]
}

fn finalize(edit state: State, day: Int) {
  state.history.finalize(Date.from_day_number(day), Moment.epoch() + 24h * 100)
}

// With no room for delays, a median takes several passes, as it does in a very large period.
fn report_in_passes(state: State, name: FunnelName, period: Period) -> Text {
  made = reports.report(state.history, state.funnel(name).steps, period, room: 0)
  figures_text(made.figures, "visits")
}

fn follow_in_passes(state: State, name: FunnelName, period: Period, days: Days) -> Text {
  made = follows.follow(state.history, state.funnel(name).steps, period, days, room: 0)
  figures_text(made.figures, "visitors")
}

// ## Inputs

// Everything happens near the end of day 0, so that visits often meet, tie and cross it.
type Slot = Int where -9 <= it <= 9  // tens of minutes from midnight
type FirstTwoDays = Int where 0 <= it <= 1

data NightClick { person: Person, slot: Slot, page: Page }
data NightRound { clicks: List<NightClick>, then_finalize: FirstTwoDays? }

fn NightClick.click(self) -> Click {
  Click { person: @person, at: one_day + 10 * one_minute * @slot, page: @page }
}

type Week = Int where 0 <= it <= 9
type UpToThirty = Int where 0 <= it <= 30

// The same click every day for a while, so that many attempts are open at once.
data Habit { person: Person, page: Page, week: Week, spot: Spot, repeats: UpToThirty }

type Habits = List<Habit> where it.size <= 12

fn Habit.clicks(self) -> List<Click> {
  List.filled_by(1 + @repeats, day => {
    Click { person: @person, at: @spot.at() + one_day * (7 * @week + day), page: @page }
  })
}

// ## Against the model

type Pair { state: State = new_state(), model: Model = Model {} }

fn Pair.send(edit self, clicks: [Click]) {
  for click in clicks { expect record(edit @state, click) == @model.record(click) }
}

fn Pair.finalize(edit self, day: Int) {
  finalize(edit @state, day)
  @model.finalize(day)
}

fn Pair.exclude(edit self, person: Person) {
  @state.history.exclude(person.name)
  @model.exclude(person)
}

fn Pair.compare(self, first: Int, last: Int) {
  for (name, steps) in model_funnels {
    expect report(@state, name, period_of(first, last)) == @model.report(steps, first, last)
    expect report_in_passes(@state, name, period_of(first, last))
      == @model.report(steps, first, last)
    expect late(@state, name, period_of(first, last)) == @model.late_report(steps, first, last)
  }

  for days in 0..=2 { @compare_follow(first, last, days) }
}

fn Pair.compare_follow(self, first: Int, last: Int, days: Days) {
  for (name, steps) in model_funnels {
    expected = @model.follow(steps, first, last, days)
    expect follow(@state, name, period_of(first, last), days) == expected
    expect follow_in_passes(@state, name, period_of(first, last), days) == expected
  }
}

test "every reply agrees with the model" (rounds: List<NightRound>) {
  set_time_limit(120s)
  var pair = Pair {}
  for round in rounds {
    pair.send(round.clicks.map(sent => sent.click()))
    if round.then_finalize is some(day) { pair.finalize(day) }
    for (first, last) in [(0, 0), (0, 1), (1, 1)] { pair.compare(first, last) }
  }
}

fn compare_over_rounds(rounds: LongRounds, exclusions: [(Person, RoundNumber)]) {
  var pair = Pair {}
  for number, round in rounds {
    pair.send(round.all_clicks())
    if round.then_finalize is some(day) { pair.finalize(day) }
    for (person, after) in exclusions {
      if after == number { pair.exclude(person) }
    }

    for (first, last) in round.periods() { pair.compare(first, last) }
  }
}

test "every reply agrees with the model, over several days" (rounds: LongRounds) {
  set_time_limit(120s)
  compare_over_rounds(rounds, [])
}

test "every reply agrees with the model, as visitors are excluded" (
  rounds: LongRounds,
  exclusions: Exclusions,
) {
  set_time_limit(120s)
  compare_over_rounds(rounds, exclusions)
}

test "a visit that spans four days counts on the first, and so does what comes too late for it" {
  var pair = Pair {}
  start = Spot { day: 0, half_hours: -1, nudge: :exact }
  stay = Stay { person: :ann, start, is_over_two_days: true, is_sent_backward: true }
  pair.send(stay.clicks())
  pair.send([
    Click { person: :ann, at: -1, page: :land },
    Click { person: :ann, at: 2 * one_day + 998, page: :form },
  ])
  pair.finalize(-1)
  pair.send([Click { person: :ann, at: 2 * one_day + 30 * one_minute + 998, page: :done }])

  expect report(pair.state, "signup", period_of(-1, -1))
    == "OK 3 final visits=1\nland visits=1\nform visits=1 median_ms=172800000\ndone visits=0"
  expect late(pair.state, "signup", period_of(-1, -1))
    == "OK 3 events=1\nland events=0\nform events=0\ndone events=1"
  for first in -2..=3 {
    for last in first..=3 { pair.compare(first, last) }
  }
}

test "FOLLOW agrees with the model, over two months" (
  habits: Habits,
  first: UpToThirty,
  length: UpToThirty,
  days: Days,
) {
  set_time_limit(120s)
  var pair = Pair {}
  for habit in habits { pair.send(habit.clicks()) }
  pair.compare_follow(first, first + length, days)
  pair.compare_follow(-3, 40, 30)
}

// ## What must not change the figures

test "neither the order of arrivals nor repeats change the figures" (clicks: List<NightClick>) {
  var as_sent = new_state(), in_order = new_state()
  for sent in clicks + clicks { _ = record(edit as_sent, sent.click()) }
  for sent in clicks.sorted_by(sent => sent.slot) { _ = record(edit in_order, sent.click()) }
  for day in 0..=1 {
    expect report(as_sent, "signup", period_of(day, day))
      == report(in_order, "signup", period_of(day, day))
  }
}

test "nothing that arrives changes a final day's report" (
  early: List<NightClick>,
  later: List<NightClick>,
) {
  var state = new_state()
  for sent in early { _ = record(edit state, sent.click()) }
  finalize(edit state, 0)
  declared = report(state, "signup", period_of(0, 0))
  for sent in later { _ = record(edit state, sent.click()) }
  expect report(state, "signup", period_of(0, 0)) == declared
}

// What REPORT and FOLLOW say of the period.
fn figures_of(state: State, period: Period, days: Days) -> List<Text> {
  model_funnels.map(((name, _)) => report(state, name, period) + follow(state, name, period, days))
}

test "the others are counted as if an excluded visitor had never come" (
  early: List<NightClick>,
  later: List<NightClick>,
) {
  set_time_limit(120s)
  var both = new_state(), just_ann = new_state()
  for sent in early { _ = record(edit both, sent.click()) }
  both.history.exclude("bob")
  for sent in later { _ = record(edit both, sent.click()) }
  for sent in early + later {
    if sent.person is :ann { _ = record(edit just_ann, sent.click()) }
  }

  for period in [period_of(0, 0), period_of(0, 1), period_of(1, 1)] {
    expect figures_of(both, period, 1) == figures_of(just_ann, period, 1)
  }
}

test "no EXCLUDE changes a final reply, whether it's new or a repeat" (clicks: List<NightClick>) {
  var state = new_state()
  for sent in clicks { _ = record(edit state, sent.click()) }
  state.history.exclude("bob")
  finalize(edit state, 0)
  declared = figures_of(state, period_of(0, 0), 0)
  for person in Person.all { state.history.exclude(person.name) }
  expect figures_of(state, period_of(0, 0), 0) == declared
}
