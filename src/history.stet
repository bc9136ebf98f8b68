// The events that have arrived, the visits that they form, which days are final, and who's left out
// of the figures. The events and visits keep growing, so they're on disk.
//
// This file has just the tables. Each part does one job with them, and no other module can touch
// them.
part history_recording, history_finality, history_exclusions  // These change the tables.
part history_index, history_visits, history_late              // These read them.
part history_terms, history_proofs                            // These never run.

import time { Date }
import server/saved_state
import server/store
import ./funnels { Progress, Steps }
import ./names { EventName, Visitor }
import ./periods { Period }
import ./rejection { Rejection }
import ./visits { Event, Visit }

// An event is nothing but its key, so one that's sent again is recognized.
data Seen {}
type EventKey = (Visitor, Moment, EventName)

// The date is the final day that the event would have counted in.
type LateKey = (Date, Visitor, Moment, EventName)

type VisitKey = (Visitor, Moment)  // who made the visit, and when it started
data VisitRow { end: Moment }
data VisitIndexes { day: store.Index<Date> }

VisitIndexes is store.Indexes<VisitKey, VisitRow> {
  fn add_keys(edit self, key: VisitKey, _row: VisitRow) { @day.add(time.date(key.1)) }
}

// This is the last day that was final when the visitor was excluded. Their visits up to then stay
// in the figures, which could no longer change.
data Exclusion { kept_through: Date? }

pub type History {
  events: store.Table<EventKey, Seen, store.OnDisk> = store.Table(),
  visits: store.Table<VisitKey, VisitRow, store.OnDisk, VisitIndexes> = store.Table(),
  // These are in no visit, so they can't reach the figures.
  late_events: store.Table<LateKey, Seen, store.OnDisk> = store.Table(),
  final_through: Date? = none,
  // These are in memory, since only the team adds to them and a report looks here for every visit.
  exclusions: store.Table<Visitor, Exclusion> = store.Table(),
}

pub History is store.Tables

pub fn History.new() -> History { History {} }
