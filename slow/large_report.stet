// Checks that the built server can report on a day whose delays wouldn't all fit in its memory.
// Under `stet test` it takes over a minute, so it isn't in test/. README.md says how to run it.
import /test/support/client { expect_reply, send_batch }
import /test/support/program { free_port, start_server, stop_server }
import /test/support/visitors { midnight }

const step_count = 32
const visit_count = 32_000

fn main() {
  port = free_port()
  server = start_server(port, "32M")
  steps = List.filled_by(step_count, i => "step{i}")
  expect_reply(port, "DEFINE long {steps.join(" ")}", ["OK"])

  // Visitor number n takes n milliseconds over each step.
  for batch in 0..visit_count * step_count / 1_000 {
    send_batch(port, batch, i => {
      (visitor, step) = (i / step_count, i % step_count)
      "visitor{visitor} {midnight + 1ms * visitor * step} {steps[step]}"
    })
  }

  var report: List<Text> = ["OK 32 provisional visits=32000", "step0 visits=32000"]
  for step in steps[1..] { report.push("{step} visits=32000 median_ms=15999") }
  expect_reply(port, "REPORT long 2020-03-01", report)

  var follow: List<Text> = ["OK 32 provisional visitors=32000", "step0 visitors=32000"]
  for step in steps[1..] {
    follow.push("{step} visitors=32000 returned=0 median_ms=15999")
  }

  expect_reply(port, "FOLLOW long 30 2020-03-01", follow)
  stop_server(server)
}
