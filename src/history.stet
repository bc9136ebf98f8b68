// The events that have arrived, and the visits that they form. These tables keep growing, so
// they're on disk.
import time { Date }
import server/store
import ./names { EventName, Visitor }
import ./periods { Period }
import ./visits { Event, Visit }

// An event is nothing but its key, so one that's sent again is recognized.
data Seen {}

type VisitKey = (Visitor, Moment)  // who made the visit, and when it started
data VisitRow { end: Moment }
data VisitIndexes { day: store.Index<Date> }

VisitIndexes is store.Indexes<VisitKey, VisitRow> {
  fn add_keys(edit self, key: VisitKey, _row: VisitRow) { @day.add(time.date(key.1)) }
}

pub type History {
  events: store.Table<(Visitor, Moment, EventName), Seen, store.OnDisk> = store.Table(),
  visits: store.Table<VisitKey, VisitRow, store.OnDisk, VisitIndexes> = store.Table(),
}

pub History is store.Tables

pub fn History.new() -> History { History {} }

// What became of an event.
pub type Arrival = accepted | repeated

pub fn History.record(edit self, event: Event) -> Arrival {
  key = (event.visitor, event.at, event.name)
  if @events.has(key) { return :repeated }

  reaching = @visits_reaching(event.visitor, event.at)
  joined = visits.join(event.at, reaching)
  for visit in reaching {
    if visit.start != joined.start { @visits.remove((event.visitor, visit.start)) }
  }

  @visits.put((event.visitor, joined.start), VisitRow { end: joined.end })
  @events.insert(key, Seen {})
  :accepted
}

// A visitor's visits are separated by long silences, so at most two can reach one moment, and they
// are the last two that start early enough.
fn History.visits_reaching(self, visitor: Visitor, at: Moment) -> List<Visit> {
  early_enough = @visits.all().under(visitor).through((visitor, at + visits.max_silence))
  var reaching = List<Visit>()
  for ((_, start), row) in early_enough.reversed().limit(2).to_list() {
    visit = Visit { start, end: row.end }
    if visit.reaches(at) { reaching.push(visit) }
  }

  reaching
}

// Passes `read` the events of each visit that started in the period.
pub fn History.each_visit(self, period: Period, read: fn([Event])) {
  for visit in @visits.all_by(it => it.day).from(period.first).through(period.last) {
    (visitor, start) = visit.key()
    keys = @events.all().from((visitor, start)).through((visitor, visit.value().end)).keys()
    read(keys.map(((_, at, name)) => Event { visitor, at, name }))
  }
}
