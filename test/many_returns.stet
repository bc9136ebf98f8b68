// Checks that the built server can follow many visitors, or one with many visits, in little memory.
import net
import tasks
import ./support/apps { check_apps_pass_a_report }
import ./support/client { expect_reply, send_batch }
import ./support/long_funnel
import ./support/program { free_port, start_server, stop_server }
import ./support/visitors { midnight, save_returning_visitors }

// With 32 steps, there isn't room for all of a step's delays, so the median takes a second pass.
fn check_many_returns(port: net.Port) {
  save_returning_visitors(port)
  reply = long_funnel.follow(5_000, returned: 5_000, median: 24h * 30 + 2_499ms, steps_taken: 2)
  _ = tasks.map_index(3, _ => expect_reply(port, "FOLLOW long 30 2020-03-01 2020-03-31", reply))
}

// Someone takes the first step every hour for 500 days, and the second just once, an hour later.
fn check_endless_returns(port: net.Port) {
  start = midnight + 24h * 365
  for batch in 0..12 {
    send_batch(port, batch, i => "regular {start + 1h * i} step{Int(i == 11_999)}")
  }

  reply = long_funnel.follow(1, returned: 1, median: 24h * 30 + 23h, steps_taken: 2)
  expect_reply(port, "FOLLOW long 30 2021-03-01 9999-12-31", reply)
}

fn main() {
  port = free_port()
  server = start_server(port, "32M")
  long_funnel.define(port)
  check_many_returns(port)
  check_endless_returns(port)
  check_apps_pass_a_report(port, "FOLLOW long 30 2021-03-01 9999-12-31")
  stop_server(server)
}
