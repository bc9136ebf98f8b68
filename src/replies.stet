// The text of the replies that say more than OK.
import ./history { Arrival }
import ./names { FunnelName }
import ./periods { Period }
import ./reports { Figures }
import ./state { State }

pub fn receipt(arrivals: [Arrival]) -> Text {
  counts = Arrival.all.map(kind => "{kind.name}={arrivals.count(arrival => arrival == kind)}")
  "OK {counts.join(" ")}"
}

pub fn funnels(state: State) -> Text {
  listing(state.funnels.all().map(row => "{row.key()} {row.value().steps.join(" ")}"))
}

pub fn report(state: State, name: FunnelName, period: Period) -> Text {
  figures_text(reports.report(state.history, state.funnel(name).steps, period).figures)
}

fn figures_text(figures: Figures) -> Text {
  var lines = List<Text>()
  for step in figures.steps {
    var line = "{step.name} visits={step.visits}"
    if step.typical_delay is some(delay) { line.add(" median_ms={delay.ms()}") }
    lines.push(line)
  }

  status = if figures.is_final { "final" } else { "provisional" }
  listing(lines, " {status} visits={figures.visits}")
}

pub fn late(state: State, name: FunnelName, period: Period) -> Text {
  funnel = state.funnel(name)
  tally = state.history.late_tally(funnel.steps, period)
  var lines = List<Text>()
  for number, step in funnel.steps { lines.push("{step} events={tally.by_step[number]}") }
  listing(lines, " events={tally.total}")
}

// The first line says how many more follow, and then has the summary.
fn listing(lines: [Text], summary: Str = "") -> Text {
  var reply = "OK {lines.size}{summary}"
  for line in lines { reply.add("\n{line}") }
  reply
}
