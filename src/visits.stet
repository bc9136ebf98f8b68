// A visit is a run of one visitor's events with no long silence in it.
import time { Date }
import ./names { EventName, Visitor }

// The longest silence within a visit. The saved visits were formed with this value, so changing it
// takes a migration.
pub const max_silence = 30m

pub data Event { visitor: Visitor, at: Moment, name: EventName }

// These are the times of its first and last events.
pub data Visit { start: Moment, end: Moment } where start <= end

pub fn Visit.day(self) -> Date { time.date(@start) }

// Whether an event of the same visitor at this time belongs to the visit.
pub fn Visit.reaches(self, at: Moment) -> Bool {
  @start - at <= max_silence and at - @end <= max_silence
}

// Returns the visit that an event forms with those that reach it. With none, it's a new visit, and
// with two, the event is a bridge.
pub fn join(at: Moment, reaching: [Visit]) -> Visit {
  // It covers the event and those visits, and nothing more.
  claim result.start <= at <= result.end
  claim every visit in reaching { result.start <= visit.start and visit.end <= result.end }
  claim result.start == at or any visit in reaching { result.start == visit.start }
  claim result.end == at or any visit in reaching { result.end == visit.end }

  var joined = Visit { start: at, end: at }
  for visit in reaching {
    joined = Visit { start: min(joined.start, visit.start), end: max(joined.end, visit.end) }
  }

  joined
}
