// The text of the replies that say more than OK.
import ./history { Arrival }
import ./state { State }

pub fn receipt(arrivals: [Arrival]) -> Text {
  counts = Arrival.all.map(kind => "{kind.name}={arrivals.count(arrival => arrival == kind)}")
  "OK {counts.join(" ")}"
}

pub fn funnels(state: State) -> Text {
  listing(state.funnels.all().map(row => "{row.key()} {row.value().steps.join(" ")}"))
}

// The first line says how many more follow.
fn listing(lines: [Text]) -> Text {
  var reply = "OK {lines.size}"
  for line in lines { reply.add("\n{line}") }
  reply
}
