// Checks that the built server can exclude many visitors in little memory, and that they stay out
// after a crash.
import net
import tasks
import ./support/client { expect_reply }
import ./support/program { free_port, kill_server, start_server, stop_server }
import ./support/visitors { save_returning_visitors }

// Twenty clients exclude the later half of the visitors, and as many of the longest tokens.
fn exclude_many(port: net.Port) {
  _ = tasks.map_index(2_500, max_tasks: 20, i => {
    expect_reply(port, "EXCLUDE visitor{2_500 + i}\nEXCLUDE {i.zero_pad(64)}", ["OK", "OK"])
  })
}

fn check_many_exclusions(port: net.Port) {
  expect_reply(port, "DEFINE short step0 step1", ["OK"])
  expect_reply(port, "REPORT short 2020-03-01 2020-03-31", [
    "OK 2 provisional visits=5000",
    "step0 visits=2500",
    "step1 visits=0",
  ])
  expect_reply(port, "FOLLOW short 30 2020-03-01 2020-03-31", [
    "OK 2 provisional visitors=2500",
    "step0 visitors=2500",
    "step1 visitors=2500 returned=2500 median_ms=2592001249",
  ])
}

fn main() {
  port = free_port()
  first = start_server(port, "32M")
  save_returning_visitors(port)
  exclude_many(port)
  kill_server(first)

  second = start_server(port, "32M")
  check_many_exclusions(port)
  stop_server(second)
}
