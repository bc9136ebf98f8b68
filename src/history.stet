// The events that have arrived, and the visits that they form. These tables keep growing, so
// they're on disk.
import server/store
import ./names { EventName, Visitor }
import ./visits { Event, Visit }

// An event is nothing but its key, so one that's sent again is recognized.
data Seen {}

data VisitRow { end: Moment }

pub type History {
  events: store.Table<(Visitor, Moment, EventName), Seen, store.OnDisk> = store.Table(),
  // A visit's key has its start.
  visits: store.Table<(Visitor, Moment), VisitRow, store.OnDisk> = store.Table(),
}

pub History is store.Tables

pub fn History.new() -> History { History {} }

// What became of an event.
pub type Arrival = accepted | repeated

pub fn History.record(edit self, event: Event) -> Arrival {
  key = (event.visitor, event.at, event.name)
  if @events.has(key) { return :repeated }

  reaching = @visits_reaching(event.visitor, event.at)
  joined = visits.join(event.at, reaching)
  for visit in reaching {
    if visit.start != joined.start { @visits.remove((event.visitor, visit.start)) }
  }

  @visits.put((event.visitor, joined.start), VisitRow { end: joined.end })
  @events.insert(key, Seen {})
  :accepted
}

// A visitor's visits are separated by long silences, so at most two can reach one moment, and they
// are the last two that start early enough.
fn History.visits_reaching(self, visitor: Visitor, at: Moment) -> List<Visit> {
  early_enough = @visits.all().under(visitor).through((visitor, at + visits.max_silence))
  var reaching = List<Visit>()
  for ((_, start), row) in early_enough.reversed().limit(2).to_list() {
    visit = Visit { start, end: row.end }
    if visit.reaches(at) { reaching.push(visit) }
  }

  reaching
}
