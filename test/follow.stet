// Checks that the built server can follow many visitors, or one with many visits, in little memory.
// It then excludes many, and checks that they stay out after a crash.
import net
import tasks
import ./support/apps { check_apps_pass_a_report }
import ./support/client { expect_reply, send_batch }
import ./support/program { free_port, kill_server, start_server, stop_server }
import ./support/visitors { midnight }

// With 32 steps, there isn't room for all of a step's delays, so the median takes a second pass.
fn check_many_returns(port: net.Port, steps: [Text]) {
  // Visitor number n comes back after 30 days and n milliseconds.
  for batch in 0..10 {
    send_batch(port, batch, i => {
      (visitor, step) = (i / 2, i % 2)
      "visitor{visitor} {midnight + (24h * 30 + 1ms * visitor) * step} {steps[step]}"
    })
  }

  var reply: List<Text> = [
    "OK 32 provisional visitors=5000",
    "step0 visitors=5000",
    "step1 visitors=5000 returned=5000 median_ms=2592002499",
  ]
  for step in steps[2..] { reply.push("{step} visitors=0") }

  _ = tasks.map_index(3, _ => expect_reply(port, "FOLLOW long 30 2020-03-01 2020-03-31", reply))
}

// Twenty clients exclude the later half of those visitors, and as many of the longest tokens.
fn exclude_many(port: net.Port) {
  _ = tasks.map_index(2_500, max_tasks: 20, i => {
    expect_reply(port, "EXCLUDE visitor{2_500 + i}\nEXCLUDE {i.zero_pad(64)}", ["OK", "OK"])
  })
}

fn check_many_exclusions(port: net.Port) {
  expect_reply(port, "DEFINE short step0 step1", ["OK"])
  expect_reply(port, "REPORT short 2020-03-01 2020-03-31", [
    "OK 2 provisional visits=5000",
    "step0 visits=2500",
    "step1 visits=0",
  ])
  expect_reply(port, "FOLLOW short 30 2020-03-01 2020-03-31", [
    "OK 2 provisional visitors=2500",
    "step0 visitors=2500",
    "step1 visitors=2500 returned=2500 median_ms=2592001249",
  ])
}

// Someone takes the first step every hour for 500 days, and the second just once, an hour later.
fn check_endless_returns(port: net.Port, steps: [Text]) {
  start = midnight + 24h * 365
  for batch in 0..12 {
    send_batch(port, batch, i => "regular {start + 1h * i} {steps[Int(i == 11_999)]}")
  }

  var reply: List<Text> = [
    "OK 32 provisional visitors=1",
    "step0 visitors=1",
    "step1 visitors=1 returned=1 median_ms={(24h * 30 + 23h).ms()}",
  ]
  for step in steps[2..] { reply.push("{step} visitors=0") }
  expect_reply(port, "FOLLOW long 30 2021-03-01 9999-12-31", reply)
}

fn main() {
  port = free_port()
  server = start_server(port, "32M")
  steps = List.filled_by(32, i => "step{i}")
  expect_reply(port, "DEFINE long {steps.join(" ")}", ["OK"])
  check_many_returns(port, steps)
  check_endless_returns(port, steps)
  check_apps_pass_a_report(port, "FOLLOW long 30 2021-03-01 9999-12-31")
  exclude_many(port)
  kill_server(server)

  second = start_server(port, "32M")
  check_many_exclusions(port)
  stop_server(second)
}
