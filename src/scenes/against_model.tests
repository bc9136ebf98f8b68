// Compares the whole server with the slow model in ../model.tests.
import time { Date }
import server/scenarios
import /src/main { restart_after_power_loss, send, send_events, with_server }
import /src/model { Click, Exclusions, LongRounds, Model, Person, RoundNumber, model_funnels }

with scenarios

// Gives the clicks to the model, and to the server as one batch, whose receipt has to agree.
fn send_to_both(clicks: [Click], edit model: Model) {
  var arrivals = List<Text>()
  for click in clicks { arrivals.push(model.record(click).name) }
  counts =
    ["accepted", "late", "repeated"].map(kind => "{kind}={arrivals.count(name => name == kind)}")
  lines =
    clicks.map(click => "{click.person.name} {Moment.epoch() + 1us * click.at} {click.page.name}")
  expect send_events("team", lines) == "OK {counts.join(" ")}"
}

// This covers what the proofs stop short of: reading the requests, and the store's own index.
test "the whole server agrees with the model, through power failures" (rounds: LongRounds) {
  set_time_limit(120s)
  compare_with_model(rounds, [])
}

test "the whole server agrees with the model, as visitors are excluded" (
  rounds: LongRounds,
  exclusions: Exclusions,
) {
  set_time_limit(120s)
  compare_with_model(rounds, exclusions)
}

fn compare_with_model(rounds: LongRounds, exclusions: [(Person, RoundNumber)]) {
  with_server(() => {
    for (name, steps) in model_funnels {
      expect send("team", "DEFINE {name} {steps.map(step => step.name).join(" ")}") == "OK"
    }

    var model = Model {}
    for number, round in rounds {
      clicks = round.all_clicks()
      if not clicks.is_empty() { send_to_both(clicks, edit model) }
      if round.then_finalize is some(day) {
        expect send("team", "FINALIZE {Date.from_day_number(day)}") == "OK"
        model.finalize(day)
      }

      for (person, after) in exclusions {
        if after != number { continue }
        expect send("team", "EXCLUDE {person.name}") == "OK"
        model.exclude(person)
      }

      if number % 2 == 1 { restart_after_power_loss() }

      for (first, last) in round.periods() {
        period = "{Date.from_day_number(first)} {Date.from_day_number(last)}"
        for (name, steps) in model_funnels {
          expect send("team", "REPORT {name} {period}") == model.report(steps, first, last)
          expect send("team", "LATE {name} {period}") == model.late_report(steps, first, last)
          for days in 0..=2 {
            expect send("team", "FOLLOW {name} {days} {period}")
              == model.follow(steps, first, last, days)
          }
        }
      }
    }
  })
}
