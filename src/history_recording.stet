// Saves events as they arrive, and joins them into visits.
part of history

// What became of an event.
pub type Arrival = accepted | late | repeated

// The visits that reach one moment of a visitor's. The rows of visits that were joined stay in the
// store's files for a while, and a search has to step over them. So in a batch each search goes on
// from what the last one found, and steps over none of those rows again.
data Nearby { visitor: Visitor, at: Moment, visits: List<Visit> }

// Returns what became of each event, in order of visitor and time.
pub fn History.record_batch(edit self, events: [Event]) -> List<Arrival> {
  claim result.size == events.size and @final_through == old @final_through
  claim @keeps_events(old self) and identical(@exclusions, old @exclusions)
  claim if (old self).is_valid() { @is_valid() and @keeps_final_days(old self) }

  // **Batches.** What's saved depends only on which events are in the batch, and not on their order
  // or on repeats.
  claim if (old self).is_valid() { @adds_batch(old self, events) }

  in_order = events.sorted_by(event => (event.visitor[..], event.at))
  var arrivals = List<Arrival>(), nearby: Nearby? = none
  for done, event in in_order {
    invariant if (old self).is_valid() {
      @is_valid() and @keeps_final_days(old self) and @adds_batch(old self, in_order[..done])
    }

    spec before = self
    arrivals.push(@record(event, edit nearby))
    prove if (old self).is_valid() {
      @keeps_final_days(old self) and @adds_batch(old self, in_order[..done + 1])
    } by {
      final_days_stay_kept(old self, before, self)
      lateness_is_kept(old self, before)
    }
  }

  arrivals
}

// Leaves what it found in `nearby`, for the next event.
fn History.record(edit self, event: Event, edit nearby: Nearby?) -> Arrival {
  proved require if nearby is some(known) { @has_nearby(known) }
  claim if nearby is some(known) { @has_nearby(known) }

  // **Visits.** They stay the runs of the counted events, whatever order those arrive in.
  claim if (old self).is_valid() { @is_valid() }

  // **The answer.** An event that's new is accepted unless it's too late.
  claim if (old self).is_valid() { result == (old self).answer_to(event) }

  // It saves the event that it was given, in one place, and adds or drops no other.
  claim if result is :accepted {
    @adds_event(old self, event)
  } else {
    identical(@visits, old @visits) and identical(@events, old @events)
  }

  claim if result is :late {
    any day: Date { @adds_late_event(old self, event, day) }
  } else {
    identical(@late_events, old @late_events)
  }

  // **Finality.** No visit of a final day is added, extended, joined or removed.
  claim if (old self).is_valid() { @keeps_final_days(old self) }
  claim @final_through == old @final_through and identical(@exclusions, old @exclusions)

  key = (event.visitor, event.at, event.name)
  if @events.has(key) { return :repeated }

  reaching = @visits_reaching(event.visitor, event.at, nearby)
  joined = visits.join(event.at, reaching)
  day = joined.day()
  spec before = self
  prove if @is_valid() {
    @is_too_late(event.visitor, event.at) == @is_final(day) and every other: Date {
      @would_count_on(other, event.visitor, event.at) == (other == day)
    }
  } by {
    joined_visit_gives_the_day(self, event, joined)
  }

  if @is_final(day) {
    nearby = Nearby { visitor: event.visitor, at: event.at, visits: reaching }
    return @record_late(day, event)
  }

  nearby = Nearby { visitor: event.visitor, at: event.at, visits: [joined] }
  @replace_visits(event.visitor, reaching, joined)
  @events.insert(key, Seen {})
  prove if before.is_valid() { @is_valid() and @keeps_final_days(before) } by {
    // There's one lemma for each rule that has to be kept.
    joining_keeps_visits_apart(before, self, event, joined)
    joining_keeps_events_in_visits(before, self, event, joined)
    joining_keeps_visits_unbroken(before, self, event, joined)
    joining_keeps_late_events_in_place(before, self, event, joined)
    joining_keeps_final_days(before, self, event, joined)
  }

  :accepted
}

fn History.replace_visits(edit self, visitor: Visitor, parts: [Visit], joined: Visit) {
  claim identical(self, History { ..old self, visits: @visits })
  claim @end_of(visitor, joined.start) == joined.end
  claim every key: VisitKey {
    if key != (visitor, joined.start) {
      if key.0 == visitor and parts.any(visit => visit.start == key.1) {
        @visits.row(key) is none
      } else {
        @visits.row(key) == (old @visits).row(key)
      }
    }
  }

  for visit in parts {
    if visit.start != joined.start { @visits.remove((visitor, visit.start)) }
  }

  @visits.put((visitor, joined.start), VisitRow { end: joined.end })
}

fn History.record_late(edit self, day: Date, event: Event) -> Arrival {
  claim identical(self, History { ..old self, late_events: @late_events })
  claim @adds_late_event(old self, event, day)
  claim if (old self).lists_late(day, event.visitor, event.at, event.name) {
    result is :repeated and identical(self, old self)
  } else {
    result is :late
  }

  key = (day, event.visitor, event.at, event.name)
  if @late_events.has(key) { return :repeated }
  @late_events.insert(key, Seen {})
  :late
}

// A visitor's visits are separated by long silences, so at most two can reach one moment, and they
// are the last two that start early enough. One that started in time for an earlier moment can only
// reach this one if it reached that one too.
fn History.visits_reaching(self, visitor: Visitor, at: Moment, nearby: Nearby?) -> List<Visit> {
  proved require if nearby is some(known) { @has_nearby(known) }
  claim @has_nearby(Nearby { visitor, at, visits: result })

  limit = at + visits.max_silence
  var reaching = if nearby is some(known) and known.visitor == visitor and known.at <= at {
    @last_two_visits(visitor, known.at + visits.max_silence, limit) + known.visits
  } else {
    @last_two_visits(visitor, none, limit)
  }

  reaching.retain(visit => visit.reaches(at))
  reaching
}

// Returns the visitor's last two visits that started after `since` and by `limit`, the later one
// first.
fn History.last_two_visits(self, visitor: Visitor, since: Moment?, limit: Moment) -> List<Visit> {
  claim result.size <= 2 and if result.size == 2 { result[1].start < result[0].start }
  claim every visit in result {
    @end_of(visitor, visit.start) == visit.end and is_between(since, visit.start, limit)
  }

  claim every start: Moment {
    if @end_of(visitor, start) is not none and is_between(since, start, limit) {
      (any visit in result { visit.start == start })
        or (result.size == 2 and start < result[1].start)
    }
  }

  var started = @visits.all().under(visitor).through((visitor, limit))
  if since is some(at) { started = started.after(some((visitor, at))) }
  walk = started.reversed().limit(2)
  spec plan = walk.plan
  prove every start: Moment {
    if is_between(since, start, limit) {
      plan.rows.get((visitor, start)) == @visits.row((visitor, start))
    }
  }

  prove every key: VisitKey {
    if plan.rows.get(key) is some(row) {
      key.0 == visitor and is_between(since, key.1, limit) and @visits.row(key) == row
    }
  }

  rows = walk.to_list()
  prove every (key, row) in rows {
    key.0 == visitor and is_between(since, key.1, limit) and @visits.row(key) == row
  }

  prove if rows.size == 2 { rows[1].0.1 < rows[0].0.1 }
  prove every key: VisitKey {
    if plan.rows.get(key) is not none {
      (rows.size > 0 and rows[0].0 == key) or (rows.size == 2 and key <= rows[1].0)
    }
  }

  rows.map((((_, start), row)) => Visit { start, end: row.end })
}
