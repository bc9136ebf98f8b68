// The text of the replies that have several lines.
import ./state { State }

pub fn funnels(state: State) -> Text {
  listing(state.funnels.all().map(row => "{row.key()} {row.value().steps.join(" ")}"))
}

// The first line says how many more follow.
fn listing(lines: [Text]) -> Text {
  var reply = "OK {lines.size}"
  for line in lines { reply.add("\n{line}") }
  reply
}
