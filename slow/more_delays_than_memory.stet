// Checks that the built server can report on a day whose delays wouldn't all fit in its memory.
// Under `stet test` it takes over a minute, so it isn't in test/. README.md says how to run it.
import /test/support/client { expect_reply, send_batch }
import /test/support/long_funnel
import /test/support/program { free_port, start_server, stop_server }
import /test/support/visitors { midnight }

const visit_count = 32_000

fn main() {
  port = free_port()
  server = start_server(port, "32M")
  long_funnel.define(port)

  // Visitor number n takes n milliseconds over each step.
  step_count = long_funnel.steps.size
  for batch in 0..visit_count * step_count / 1_000 {
    send_batch(port, batch, i => {
      (visitor, step) = (i / step_count, i % step_count)
      "visitor{visitor} {midnight + 1ms * visitor * step} step{step}"
    })
  }

  median = 15_999ms
  expect_reply(port, "REPORT long 2020-03-01", long_funnel.report(visit_count, median))
  expect_reply(
    port,
    "FOLLOW long 30 2020-03-01",
    long_funnel.follow(visit_count, returned: 0, median: median),
  )
  stop_server(server)
}
