// Checks that the built server takes the largest batches, visit and list of funnels in little
// memory, and that final figures survive a crash.
import net
import tasks
import ./support/apps { check_apps_pass_a_report }
import ./support/client { expect_reply, send_batch }
import ./support/long_funnel
import ./support/program { free_port, kill_server, start_server, stop_server }
import ./support/visitors { midnight }

fn longest_word(number: Int) -> Text { number.zero_pad(64) }

// Twenty apps send the steps of 20,000 visits at once. The middle step comes last, as a bridge.
fn send_many_visits(port: net.Port) {
  expect_reply(port, "DEFINE signup land form done", ["OK"])
  for (step, delay) in [("done", 50m), ("land", 0m), ("form", 20m)] {
    _ = tasks.map_index(20, batch => send_batch(port, batch, visitor => {
      "visitor{visitor} {midnight + 1s * visitor + delay} {step}"
    }))
  }

  expect_reply(port, "FINALIZE 2020-03-01", ["OK"])
}

fn check_many_visits(port: net.Port) {
  expect_reply(port, "REPORT signup 2020-03-01", [
    "OK 3 final visits=20000",
    "land visits=20000",
    "form visits=20000 median_ms=1200000",
    "done visits=20000 median_ms=1800000",
  ])
}

// This visit's events wouldn't fit in the server's memory all at once.
fn check_endless_visit(port: net.Port) {
  steps = List.filled_by(32, i => longest_word(i))
  expect_reply(port, "DEFINE longest {steps.join(" ")}", ["OK"])
  for batch in 0..400 {
    send_batch(port, batch, i => "{longest_word(0)} {midnight + 24h + 1s * i} {steps[i % 32]}")
  }

  expect_reply(port, "REPORT longest 2020-03-02", long_funnel.report(1, median: 1s, names: steps))
  follow = long_funnel.follow(1, returned: 0, median: 1s, names: steps)
  expect_reply(port, "FOLLOW longest 30 2020-03-02", follow)
}

fn check_most_funnels(port: net.Port) {
  steps = List.filled_by(32, i => longest_word(i)).join(" ")
  funnels = List.filled_by(998, i => "{longest_word(i)} {steps}")
  _ = tasks.map(funnels, max_tasks: 20, funnel => expect_reply(port, "DEFINE {funnel}", ["OK"]))
  expect_reply(port, "DEFINE extra a", ["ERR full"])

  var listing: List<Text> = ["OK 1000"]
  listing.extend(funnels)
  listing.extend(["longest {steps}", "signup land form done"])

  // These replies wouldn't fit in the server's memory all at once.
  _ = tasks.map_index(150, _ => expect_reply(port, "FUNNELS", listing, pause: 1s))
}

fn main() {
  port = free_port()
  first = start_server(port, "128M")
  send_many_visits(port)
  check_many_visits(port)
  kill_server(first)

  second = start_server(port, "128M")
  check_endless_visit(port)
  check_apps_pass_a_report(port, "REPORT longest 2020-03-01 2020-03-02")
  check_most_funnels(port)
  check_many_visits(port)
  stop_server(second)
}
