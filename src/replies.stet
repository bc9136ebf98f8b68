// The text of the replies that say more than OK.
import ./attempts { Days }
import ./follows
import ./history { Arrival, History, LateTally }
import ./names { EventName, FunnelName }
import ./periods { Period }
import ./reports { Figures, StepFigures }
import ./state { State }

pub fn receipt(arrivals: [Arrival]) -> Text {
  counts = Arrival.all.map(kind => "{kind.name}={arrivals.count(arrival => arrival == kind)}")
  "OK {counts.join(" ")}"
}

pub fn funnels(state: State) -> Text {
  listing(state.funnels.all().map(row => "{row.key()} {row.value().steps.join(" ")}"))
}

pub fn report(state: State, name: FunnelName, period: Period) -> Text {
  // The reply gives the figures of the funnel and the period that were asked for.
  claim succeeds == (state.funnels.row(name) is not none)
  claim if succeeds {
    any reports.report(history, steps, days) returned made {
      identical(history, state.history)
        and state.funnels.row(name)?.steps == steps
        and days == period
        and result == report_reply(made.figures)
    }
  }

  figures_text(reports.report(state.history, state.funnel(name).steps, period).figures)
}

fn figures_text(figures: Figures) -> Text {
  claim result == report_reply(figures)

  lines = figures.steps.map(step => step_text(step))
  status = if figures.is_final { "final" } else { "provisional" }
  listing(lines, " {status} visits={figures.visits}")
}

fn step_text(step: StepFigures) -> Text {
  claim "\n".bytes + result.bytes == step_line(step)

  var line = "{step.name} visits={step.visits}"
  if step.typical_delay is some(delay) { line.add(" median_ms={delay.ms()}") }
  line
}

pub fn follow(state: State, name: FunnelName, days: Days, period: Period) -> Text {
  claim succeeds == (state.funnels.row(name) is not none)
  claim if succeeds {
    any follows.follow(history, steps, over, more) returned made {
      identical(history, state.history)
        and state.funnels.row(name)?.steps == steps
        and over == period
        and more == days
        and result == follow_reply(made.figures)
    }
  }

  follow_text(follows.follow(state.history, state.funnel(name).steps, period, days).figures)
}

fn follow_text(figures: follows.Figures) -> Text {
  claim result == follow_reply(figures)

  lines = figures.steps.map(step => follow_step_text(step))
  status = if figures.is_final { "final" } else { "provisional" }
  listing(lines, " {status} visitors={figures.visitors}")
}

fn follow_step_text(step: follows.StepFigures) -> Text {
  claim "\n".bytes + result.bytes == follow_line(step)

  var line = "{step.name} visitors={step.visitors}"
  if step.typical_delay is some(delay) {
    line.add(" returned={step.returned} median_ms={delay.ms()}")
  }

  line
}

pub fn late(state: State, name: FunnelName, period: Period) -> Text {
  claim succeeds == (state.funnels.row(name) is not none)
  claim if succeeds {
    any History.late_tally(history, steps, days) returned tally {
      identical(history, state.history)
        and state.funnels.row(name)?.steps == steps
        and days == period
        and result == late_reply(steps, tally)
    }
  }

  funnel = state.funnel(name)
  late_text(funnel.steps, state.history.late_tally(funnel.steps, period))
}

fn late_text(steps: [EventName], tally: LateTally) -> Text {
  claim result == late_reply(steps, tally)

  lines = List.filled_by(steps.size, i => "{steps[i]} events={tally.by_step[i]}")
  prove lines.flat_map(line => "\n{line}".bytes) == late_lines(steps, tally).flat_map(line => line)
  listing(lines, " events={tally.total}")
}

// The first line says how many more follow, and then has the summary.
fn listing(lines: [Text], summary: Str = "") -> Text {
  claim result == "OK {lines.size}{summary}".bytes + lines.flat_map(line => "\n{line}".bytes)

  var reply = "OK {lines.size}{summary}"
  for line in lines { reply.add("\n{line}") }
  reply
}

// ## The replies, for claims

spec fn report_reply(figures: Figures) -> [u8] {
  label = if figures.is_final { " final" } else { " provisional" }
  "OK {figures.steps.size}{label} visits={figures.visits}".bytes
    + figures.steps.flat_map(step => step_line(step))
}

spec fn step_line(step: StepFigures) -> [u8] {
  if step.typical_delay is some(delay) {
    "\n{step.name} visits={step.visits} median_ms={delay.ms()}".bytes
  } else {
    "\n{step.name} visits={step.visits}".bytes
  }
}

spec fn follow_reply(figures: follows.Figures) -> [u8] {
  label = if figures.is_final { " final" } else { " provisional" }
  "OK {figures.steps.size}{label} visitors={figures.visitors}".bytes
    + figures.steps.flat_map(step => follow_line(step))
}

spec fn follow_line(step: follows.StepFigures) -> [u8] {
  if step.typical_delay is some(delay) {
    "\n{step.name} visitors={step.visitors} returned={step.returned} median_ms={delay.ms()}".bytes
  } else {
    "\n{step.name} visitors={step.visitors}".bytes
  }
}

spec fn late_reply(steps: [EventName], tally: LateTally) -> [u8] {
  "OK {steps.size} events={tally.total}".bytes + late_lines(steps, tally).flat_map(line => line)
}

spec fn late_lines(steps: [EventName], tally: LateTally) -> [[u8]] {
  range_list(0, steps.size).map(i => "\n{steps[i]} events={tally.by_step.get(i) else 0}".bytes)
}
