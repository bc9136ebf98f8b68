// Leaves testers and bots out of the figures.
part of history

// Leaves the visitor out of the figures of every day that isn't final yet.
pub fn History.exclude(edit self, visitor: Visitor) {
  // **Excluding.** It leaves out the visitor's visits of every open day, even those yet to come. A
  // repeat changes nothing.
  claim @is_excluded(visitor) and @keeps_exclusions(old self)
  claim if (old self).is_excluded(visitor) {
    identical(self, old self)
  } else {
    every start: Moment { @hides(visitor, start) != @is_final(time.date(start)) }
  }

  // It touches no other visitor, no event or visit, and no final day's figures.
  claim every other: Visitor, start: Moment {
    if other != visitor { @hides(other, start) == (old self).hides(other, start) }
  }

  claim identical(self, History { ..old self, exclusions: @exclusions })
  claim @keeps_final_days(old self)

  if @exclusions.has(visitor) { return }
  @exclusions.insert(visitor, Exclusion { kept_through: @final_through })
}

// Whether a visit that starts at this time is left out of the figures.
fn History.leaves_out(self, visitor: Visitor, start: Moment) -> Bool {
  claim result == @hides(visitor, start)

  exclusion = @exclusions.get(visitor) else return false
  if exclusion.kept_through is some(last) { last < time.date(start) } else { true }
}
