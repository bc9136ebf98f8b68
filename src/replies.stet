// The text of the replies that say more than OK.
import ./figures { Figures, StepFigures }
import ./follows
import ./history { Arrival, History, LateTally }
import ./names { EventName, FunnelName }
import ./periods { Days, Period }
import ./reports
import ./state { State }

pub fn receipt(arrivals: [Arrival]) -> Text {
  counts = Arrival.all.map(kind => "{kind.name}={arrivals.count(arrival => arrival == kind)}")
  "OK {counts.join(" ")}"
}

pub fn funnels(state: State) -> Text {
  listing(state.funnels.all().map(row => "{row.key()} {row.value().steps.join(" ")}"))
}

pub fn report(state: State, name: FunnelName, period: Period) -> Text {
  // The reply gives the figures of the funnel and the period that were asked for.
  claim succeeds == (state.funnels.row(name) is not none)
  claim if succeeds {
    any reports.report(history, steps, read_period) returned made {
      identical(history, state.history)
        and state.funnels.row(name)?.steps == steps
        and read_period == period
        and result == figures_reply(made.figures, "visits")
    }
  }

  made = reports.report(state.history, state.funnel(name).steps, period)
  figures_text(made.figures, "visits")
}

pub fn follow(state: State, name: FunnelName, period: Period, days: Days) -> Text {
  claim succeeds == (state.funnels.row(name) is not none)
  claim if succeeds {
    any follows.follow(history, steps, read_period, read_days) returned made {
      identical(history, state.history)
        and state.funnels.row(name)?.steps == steps
        and read_period == period
        and read_days == days
        and result == figures_reply(made.figures, "visitors")
    }
  }

  made = follows.follow(state.history, state.funnel(name).steps, period, days)
  figures_text(made.figures, "visitors")
}

// The unit is the word for what was counted.
fn figures_text(figures: Figures, unit: Str) -> Text {
  claim result == figures_reply(figures, unit)

  lines = figures.steps.map(step => step_text(step, unit))
  status = if figures.is_final { "final" } else { "provisional" }
  listing(lines, " {status} {unit}={figures.total}")
}

fn step_text(step: StepFigures, unit: Str) -> Text {
  claim "\n".bytes + result.bytes == step_line(step, unit)

  var line = "{step.name} {unit}={step.reached}"
  if step.typical_delay is some(delay) {
    if step.returned is some(count) { line.add(" returned={count}") }
    line.add(" median_ms={delay.ms()}")
  }

  line
}

pub fn late(state: State, name: FunnelName, period: Period) -> Text {
  claim succeeds == (state.funnels.row(name) is not none)
  claim if succeeds {
    any History.late_tally(history, steps, read_period) returned tally {
      identical(history, state.history)
        and state.funnels.row(name)?.steps == steps
        and read_period == period
        and result == late_reply(steps, tally)
    }
  }

  funnel = state.funnel(name)
  late_text(funnel.steps, state.history.late_tally(funnel.steps, period))
}

fn late_text(steps: [EventName], tally: LateTally) -> Text {
  claim result == late_reply(steps, tally)

  lines = List.filled_by(steps.size, i => "{steps[i]} events={tally.by_step[i]}")
  prove lines.flat_map(line => "\n{line}".bytes) == late_lines(steps, tally).flat_map(line => line)
  listing(lines, " events={tally.total}")
}

// The first line says how many more follow, and then has the summary.
fn listing(lines: [Text], summary: Str = "") -> Text {
  claim result == "OK {lines.size}{summary}".bytes + lines.flat_map(line => "\n{line}".bytes)

  var reply = "OK {lines.size}{summary}"
  for line in lines { reply.add("\n{line}") }
  reply
}

// ## The replies, for claims

spec fn figures_reply(figures: Figures, unit: Str) -> [u8] {
  label = if figures.is_final { " final" } else { " provisional" }
  "OK {figures.steps.size}{label} {unit}={figures.total}".bytes
    + figures.steps.flat_map(step => step_line(step, unit))
}

spec fn step_line(step: StepFigures, unit: Str) -> [u8] {
  delay = step.typical_delay else return "\n{step.name} {unit}={step.reached}".bytes
  if step.returned is some(count) {
    "\n{step.name} {unit}={step.reached} returned={count} median_ms={delay.ms()}".bytes
  } else {
    "\n{step.name} {unit}={step.reached} median_ms={delay.ms()}".bytes
  }
}

spec fn late_reply(steps: [EventName], tally: LateTally) -> [u8] {
  "OK {steps.size} events={tally.total}".bytes + late_lines(steps, tally).flat_map(line => line)
}

spec fn late_lines(steps: [EventName], tally: LateTally) -> [[u8]] {
  range_list(0, steps.size).map(i => "\n{steps[i]} events={tally.by_step.get(i) else 0}".bytes)
}
