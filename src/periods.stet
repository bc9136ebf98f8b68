// Figures are for whole days, in UTC. A visit belongs to the day on which it starts.
import time { Date }

// Both days are included.
pub data Period { first: Date, last: Date } where first <= last

// It's negative if `to` is the earlier day.
pub fn days_between(from: Date, to: Date) -> Int { to.day_number() - from.day_number() }

// FOLLOW's allowance: how many days an attempt goes on for, after the one on which it starts. In
// this program, `days` always means that, and comes after the period that it goes with.
pub type Days = Int where 0 <= it <= 30
