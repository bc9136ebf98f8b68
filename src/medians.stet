// Finds the exact median of more delays than fit in memory, by going through them again if need be.
//
// A pass looks closely at one range of delays. If there are too many in it to keep, it still learns
// which band of that range has the median, and the next pass looks at just that band.

pub const max_room = 131_072

// How many delays a pass may keep.
pub type Room = Int where 0 <= it <= max_room

const longest_duration = 1us * (1 << 60)  // `forever` is shorter than some delays could be.

// Both ends are included.
data Range { least: Duration, most: Duration }

// The range is that of the delays that were seen, so if they're all the same, it's one value.
data Band { count: Int, range: Range }

pub type Pass {
  pub readonly delays: ProofOnly<List<Duration>> = proof_only([]),
  range: Range,
  room: Room,
  total: Int = 0,
  below_range: Int = 0,
  in_range: Int = 0,
  kept: List<Duration> = [],  // the first of those in the range
  bands: List<Band?> = [],
}
  // **Memory.** However many delays there are, it holds a limited amount.
  claim @kept.size <= @room and @bands.size <= 2_048

  claim @total == @delays.size and @kept.size <= @in_range
  claim @below_range == @delays.count(delay => delay < @range.least)
  claim @in_range == @delays.count(delay => @range.least <= delay <= @range.most)
  claim if @kept.size == @in_range {
    @kept == @delays.filter(delay => @range.least <= delay <= @range.most)
  }

// With an even number of delays, it's the shorter of the middle two.
pub spec fn is_median(typical: Duration?, delays: [Duration]) -> Bool {
  middle = typical else return delays.size == 0
  2 * delays.count(delay => delay < middle) < delays.size
    and 2 * delays.count(delay => delay > middle) <= delays.size
}

pub fn Pass.new(room: Room) -> Pass {
  claim result.delays == []

  Pass { range: Range { least: 0s, most: longest_duration }, room }
}

pub fn Pass.add(edit self, delay: Duration) {
  claim @delays == old @delays + [delay]

  @delays = proof_only(@delays + [delay])
  @total += 1
  if delay < @range.least {
    @below_range += 1
  } else if delay <= @range.most {
    @in_range += 1
    if @kept.size < @room { @kept.push(delay) }
    add_to_band(edit @bands, band_of(delay - @range.least), delay)
  }
}

fn add_to_band(edit bands: List<Band?>, number: Size, delay: Duration) {
  claim bands.size == max(old bands.size, number + 1)

  bands.grow_to(number + 1, none)
  band = bands[number] else Band { count: 0, range: Range { least: delay, most: delay } }
  range = Range { least: min(band.range.least, delay), most: max(band.range.most, delay) }
  bands[number] = Band { count: band.count + 1, range }
}

// Each doubling of the offset has 32 bands, so a pass narrows its range at least 32 times.
fn band_of(offset: Duration) -> Size {
  require offset >= 0s
  claim result < 2_048

  shift = max(offset.micros().bit_width() - 6, 0)
  32 * shift + (offset.micros() >> shift)
}

// The median's place among the delays in the range, counting from 0.
fn Pass.rank(self) -> Int { (@total - 1) / 2 - @below_range }

pub fn Pass.has_answer(self) -> Bool {
  knows_range = @kept.size == @in_range or @range.least == @range.most
  @total == 0 or (knows_range and 0 <= @rank() < @in_range)
}

// Returns none if there were no delays.
pub fn Pass.median(self) -> Duration? {
  require @has_answer()
  claim is_median(result, @delays)

  if @total == 0 { return none }
  middle = if @range.least == @range.most { @range.least } else { at_rank(@kept, @rank()) }
  proof counts_split_at_range(@delays, @range, middle)
  middle
}

fn at_rank(delays: [Duration], rank: Int) -> Duration {
  require 0 <= rank < delays.size
  claim delays.has(result)
  claim delays.count(delay => delay < result) <= rank
  claim delays.count(delay => delay > result) < delays.size - rank

  delays.sorted()[rank]
}

// Returns the pass to make after this one, which has to be given the same delays.
pub fn Pass.next(self) -> Pass {
  claim result.delays == []

  if @total == 0 { return Pass(@room) }
  var seen = 0
  for slot in @bands {
    band = slot else continue
    if seen <= @rank() < seen + band.count { return Pass { range: band.range, room: @room } }
    seen += band.count
  }

  panic("no delay is negative, and every pass is given the same ones")
}

pub proof fn there_is_one_median(one: Duration?, other: Duration?, delays: [Duration]) {
  require is_median(one, delays), is_median(other, delays)
  claim one == other

  if one is some(a) and other is some(b) and a != b {
    prove delays.count(delay => delay > min(a, b)) + delays.count(delay => delay < max(a, b))
      >= delays.size
  }
}

proof fn counts_split_at_range(delays: [Duration], range: Range, middle: Duration) {
  require range.least <= middle <= range.most

  spec below = delays.count(delay => delay < range.least)
  spec inside = delays.filter(delay => range.least <= delay <= range.most)
  claim delays.count(delay => delay < middle) == below + inside.count(delay => delay < middle)
  claim delays.count(delay => delay > middle)
    == delays.size - below - inside.size + inside.count(delay => delay > middle)
}
