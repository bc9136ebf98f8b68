// Finds a period's visits, by the index of their days.
part of history

// Passes `read` each visit that started in the period and isn't left out. No claim can say that an
// index on disk misses none, so only the tests would notice one that's lost here or in `add_keys`.
pub fn History.each_visit(self, period: Period, read: fn(Visitor, Visit)) {
  for row in @visits.all_by(it => it.day).from(period.first).through(period.last) {
    (visitor, start) = row.key()
    if not @leaves_out(visitor, start) { read(visitor, Visit { start, end: row.value().end }) }
  }
}

// The index gives visits in this order: by their day, and then by their key.
pub type Place = (Date, Visitor, Moment)

// A proof doesn't know which visits an index on disk gives, so that's checked here.
pub fn checked_place(visitor: Visitor, visit: Visit, period: Period, previous: Place?) -> Place {
  day = visit.day()
  place: Place = (day, visitor, visit.start)
  is_next = if previous is some(last) { last < place } else { true }
  if not (is_next and period.first <= day <= period.last) {
    panic("the index gives just the period's visits, in order")
  }

  place
}
