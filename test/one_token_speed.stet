// Checks that one token's events can't make the built server's batches slow, since every app would
// wait for them.
import net
import random
import time
import ./support/client { expect_reply, send_events }
import ./support/program { free_port, start_server, stop_server }

const april = time.Date { year: 2026, month: 4, day: 1 }.start_of_day()

fn time_of_batch(port: net.Port, events: [Text], outcome: Str) -> Duration {
  started = Clock.monotonic()
  send_events(port, events, outcome)
  Clock.monotonic() - started
}

// A thousand new visitors, on a day that no report here asks for.
fn time_of_ordinary_batch(port: net.Port) -> Duration {
  events = List.filled_by(1_000, _ => "{Random.below(1 << 62)} 2026-03-21T10:00:00Z land")
  time_of_batch(port, events, "accepted")
}

// A busy machine can slow any batch. So one counts as slow only beside an ordinary batch that's
// sent right after it, and it takes three in a row to fail.
fn send_quickly(port: net.Port, visitor: Str, times: [Moment], outcome: Str = "accepted") {
  var ordinary = time_of_ordinary_batch(port), slow_batches = 0
  for batch in times.chunks(1_000) {
    taken = time_of_batch(port, batch.map(at => "{visitor} {at} land"), outcome)
    if taken > ordinary * 10 { ordinary = time_of_ordinary_batch(port) }
    slow_batches = if taken > ordinary * 10 { slow_batches + 1 } else { 0 }
    if slow_batches == 3 {
      panic("a batch of {visitor} took {taken}, and an ordinary one {ordinary}")
    }
  }
}

fn shuffled(take times: List<Moment>) -> List<Moment> {
  var rng = random.new(24)
  rng.shuffle(edit times)
  times
}

fn one_visit(label: Str) -> List<Text> {
  ["OK 3 {label} visits=1", "land visits=1", "form visits=0", "done visits=0"]
}

type Order = oldest_first | newest_first | shuffled

fn arranged(times: [Moment], order: Order) -> List<Moment> {
  match order {
    :oldest_first => copy times
    :newest_first => times.reversed()
    :shuffled => shuffled(times)
  }
}

// One visit's events come in two halves, each in any order. With the wider spacing, the first half
// is 30,000 visits and the second joins them. The same token then sends late events all through
// that visit, and new ones after it.
fn check_orders(port: net.Port) {
  var start = time.Date { year: 1900, month: 1, day: 1 }.start_of_day()
  for spacing in [1ms, 30m] {
    for first in Order.all {
      for second in Order.all {
        visitor = "{first.name}-{second.name}-{spacing}"
        half = List.filled_by(30_000, i => start + spacing * 2 * i)
        send_quickly(port, visitor, arranged(half, first))
        send_quickly(port, visitor, arranged(half.map(at => at + spacing), second))

        day = time.date(start)
        start += 24h * 1_500
        expect_reply(port, "FINALIZE {day}", ["OK"])
        send_quickly(port, visitor, shuffled(half)[..4_000].map(at => at + 1us), "late")
        send_quickly(port, visitor, List.filled_by(4_000, i => april - 24h * 20 + 1s * i))
        expect_reply(port, "REPORT signup {day} {time.date(start)}", one_visit("provisional"))
      }
    }
  }
}

fn check_shuffled_year(port: net.Port) {
  send_quickly(port, "s", shuffled(List.filled_by(525_600, i => april + 1m * i)))
  expect_reply(port, "REPORT signup 2026-04-01 2027-03-31", one_visit("provisional"))

  expect_reply(port, "FINALIZE 2026-04-01", ["OK"])
  batch = "EVENTS 2\ns 2026-09-01T12:00:30Z form\ns 2026-09-01T12:00:00Z land"
  expect_reply(port, batch, ["OK accepted=0 late=1 repeated=1"])
  late: List<Text> = ["OK 3 events=1", "land events=0", "form events=1", "done events=0"]
  expect_reply(port, "LATE signup 2026-04-01", late)
  expect_reply(port, "REPORT signup 2026-04-01", one_visit("final"))
}

fn main() {
  port = free_port()
  server = start_server(port, "1G")
  expect_reply(port, "DEFINE signup land form done", ["OK"])
  check_orders(port)
  check_shuffled_year(port)
  stop_server(server)
}
