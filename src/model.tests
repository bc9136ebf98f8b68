// A slow model of the figures, which keeps one list of events and forms the visits afresh for each
// question. Its times are in microseconds since 1970, and a day is a number that counts from then
// too, and not a Date. It has to stay independent of the code.
import ./history { Arrival }
import ./names { FunnelName }

pub const one_minute = 60_000_000
pub const one_day = 24 * 60 * one_minute

pub type Person = ann | bob
pub type Page = land | form | done | help

pub data Click { person: Person, at: Int, page: Page }

// These share steps, and two of them disagree about the order.
pub const model_funnels: List<(FunnelName, List<Page>)> = [
  ("signup", [:land, :form, :done]),
  ("backward", [:help, :done, :form, :land]),
  ("single", [:form]),
]

// ## The model

pub data Model {
  counted: List<Click> = [],
  late: List<(Click, Int)> = [],
  last_final_day: Int? = none,
  excluded: List<Person> = [],
  spared: List<Click> = [],  // those of their clicks that were already in final figures
}

fn Model.is_final(self, day: Int) -> Bool { @last_final_day is some(last) and day <= last }

fn visits_of(clicks: [Click]) -> List<List<Click>> {
  var found = List<List<Click>>()
  for click in clicks.sorted_by(click => (Int(click.person), click.at)) {
    continues = found.last()?.last() is some(previous)
      and previous.person == click.person
      and click.at - previous.at <= 30 * one_minute
    if continues { found[found.size - 1].push(click) } else { found.push([click]) }
  }

  found
}

fn day_of(visit: [Click]) -> Int { visit[0].at.floor_div(one_day) }

pub fn Model.finalize(edit self, day: Int) {
  if not @is_final(day) { @last_final_day = day }
}

pub fn Model.exclude(edit self, person: Person) {
  if @excluded.has(person) { return }
  @excluded.push(person)
  for visit in visits_of(@counted) {
    if visit[0].person == person and @is_final(day_of(visit)) { @spared.extend(visit) }
  }
}

fn Model.shown(self) -> List<Click> {
  @counted.filter(click => not @excluded.has(click.person)) + @spared
}

pub fn Model.record(edit self, click: Click) -> Arrival {
  if @counted.has(click) or @late.any(((other, _)) => other == click) { return :repeated }
  if @last_final_day is not none {
    with_it = visits_of(@counted + [click])
    day = day_of(with_it.first_where(visit => visit.has(click)) else panic("it's in some visit"))
    if @is_final(day) {
      @late.push((click, day))
      return :late
    }
  }

  @counted.push(click)
  :accepted
}

// Replays the visit, with simultaneous clicks in the funnel's order.
fn times_of_steps(visit: [Click], steps: [Page]) -> List<Int> {
  var times = List<Int>()
  for click in visit.sorted_by(click => (click.at, steps.find(click.page) else 0)) {
    if steps.get(times.size) == click.page { times.push(click.at) }
  }

  times
}

pub fn Model.report(self, steps: [Page], first: Int, last: Int) -> Text {
  paths = visits_of(@shown())
    .filter(visit => first <= day_of(visit) <= last)
    .map(visit => times_of_steps(visit, steps))
  status = if @is_final(last) { "final" } else { "provisional" }
  var text = "OK {steps.size} {status} visits={paths.size}"
  for number, step in steps {
    reaching = paths.filter(path => path.size > number)
    text.add("\n{step.name} visits={reaching.size}")
    if number > 0 and not reaching.is_empty() {
      delays = reaching.map(path => path[number] - path[number - 1]).sorted()
      text.add(" median_ms={delays[delays.size.ceil_div(2) - 1].floor_div(1_000)}")
    }
  }

  text
}

// Returns the clicks at which the attempt of that day reached its steps. The visits are one
// person's.
fn attempt_on(day: Int, days: Int, visits: [List<Click>], steps: [Page]) -> List<Click> {
  var path = List<Click>()
  for step in steps {
    last_day = if path.is_empty() { day } else { day + days }
    taken = visits
      .filter(visit => day <= day_of(visit) <= last_day)
      .flat_map(visit => visit)
      .filter(click => click.page == step and path.all(before => before.at <= click.at))
    path.push(taken.min_by(click => click.at) else break)
  }

  path
}

pub fn Model.follow(self, steps: [Page], first: Int, last: Int, days: Int) -> Text {
  visits = visits_of(@shown())
  var paths = List<List<Click>>()
  for person in Person.all {
    theirs = visits.filter(visit => visit[0].person == person)
    tries = theirs
      .map(visit => day_of(visit))
      .filter(day => first <= day <= last)
      .map(day => (day, attempt_on(day, days, theirs, steps)))
    if tries.min_by(((day, path)) => (-path.size, day)) is some((_, path)) { paths.push(path) }
  }

  status = if @is_final(last + days) { "final" } else { "provisional" }
  var text = "OK {steps.size} {status} visitors={paths.size}"
  for number, step in steps {
    reaching = paths.filter(path => path.size > number)
    text.add("\n{step.name} visitors={reaching.size}")
    if number > 0 and not reaching.is_empty() {
      returned = reaching.count(path => {
        not visits.any(visit => visit.has(path[number - 1]) and visit.has(path[number]))
      })

      delays = reaching.map(path => path[number].at - path[number - 1].at).sorted()
      median = delays[delays.size.ceil_div(2) - 1].floor_div(1_000)
      text.add(" returned={returned} median_ms={median}")
    }
  }

  text
}

pub fn Model.late_report(self, steps: [Page], first: Int, last: Int) -> Text {
  pages = @late.filter(((_, day)) => first <= day <= last).map(((click, _)) => click.page)
  var text = "OK {steps.size} events={pages.size}"
  for step in steps {
    text.add("\n{step.name} events={pages.count(page => page == step)}")
  }

  text
}

// ## Inputs that cover several days, to the microsecond

// Times before 1970 are negative, so they round the other way.
pub type DayNumber = Int where -2 <= it <= 2
pub type HalfHours = Int where -3 <= it <= 3

// These put a silence just over or under the limit, and a delay between two milliseconds.
pub table Nudge | micros: Int {
  exact         | 0
  sooner        | -1
  later         | 1
  half          | 500
  nearly        | 999
  long_past     | 600_001_750
}

// A time near the midnight at which a day starts.
pub data Spot { day: DayNumber, half_hours: HalfHours, nudge: Nudge }

pub fn Spot.at(self) -> Int {
  one_day * @day + 30 * one_minute * @half_hours + @nudge.micros
}

// Someone asks for help every half hour, which makes one visit that lasts for days.
pub data Stay { person: Person, start: Spot, is_over_two_days: Bool, is_sent_backward: Bool }

pub fn Stay.clicks(self) -> List<Click> {
  clicks = List.filled_by(if @is_over_two_days { 98 } else { 47 }, number => {
    Click { person: @person, at: @start.at() + 30 * one_minute * number, page: :help }
  })

  if @is_sent_backward { clicks.reversed() } else { clicks }
}

pub type Spots = List<(Person, Spot, Page)> where it.size <= 24

pub data LongRound {
  clicks: Spots,
  stay: Stay?,
  then_finalize: DayNumber?,
  asked: (DayNumber, DayNumber),
}

pub fn LongRound.all_clicks(self) -> List<Click> {
  clicks = @clicks.map(((person, spot, page)) => Click { person, at: spot.at(), page })
  if @stay is some(stay) { clicks + stay.clicks() } else { clicks }
}

// The first and last days to ask about after this round: its own choice, and then all of them.
pub fn LongRound.periods(self) -> List<(Int, Int)> {
  (one, other) = @asked
  [(min(one, other), max(one, other)), (-3, 4)]
}

pub type LongRounds = List<LongRound> where it.size <= 4

pub type RoundNumber = Int where 0 <= it <= 3

// Who's excluded, and at the end of which round.
pub type Exclusions = List<(Person, RoundNumber)> where 1 <= it.size <= 3
