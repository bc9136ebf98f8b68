// Returns the median, and how many passes it took.
fn search(delays: [Duration], room: Room) -> (Duration?, Int) {
  var pass = Pass(room), passes = 1
  loop {
    for delay in delays { pass.add(delay) }
    if pass.has_answer() { return (pass.median(), passes) }
    pass = pass.next()
    passes += 1
  }
}

fn median(delays: [Duration]) -> Duration? { search(delays, each(0, 2, 4)).0 }

expect median([]) is none
expect median([9s, 1s, 2s]) == 2s
expect median([9s, 1s, 3s, 2s]) == 2s
expect median([1us * (1 << 50)]) == 1us * (1 << 50)
expect median([longest_duration, longest_duration - 1us, 0s]) == longest_duration - 1us

type Scale = Int where 0 <= it <= 50
type SmallRoom = Int where 0 <= it <= 4

// Those with the same scale and a different nudge are hard to tell apart.
test "the passes end with the middle delay" (picks: List<(u8, Scale, u8)>, room: SmallRoom) {
  delays = picks.map(((size, scale, nudge)) => 1us * ((Int(size) << scale) + nudge))
  (found, passes) = search(delays, room)
  expect found == delays.sorted().get((delays.size - 1).floor_div(2))
  expect passes <= if delays.size <= room { 1 } else { 13 }
}

test "delays that are spread out, or are all the same, take two passes" {
  expect search(List.filled_by(10_000, i => 180ms * i), 200) == (180ms * 4_999, 2)
  expect search(List.filled(10_000, 5s), 200) == (5s, 2)
}
