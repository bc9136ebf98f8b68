// Making days final, and the events that then come too late.
import time
import server/scenarios
import /src/main { restart_after_power_loss, send, send_events, with_server }

with scenarios

test "a final day's figures don't change, though the next day's do" {
  with_server(() => {
    expect send("team", "DEFINE f land done") == "OK"
    _ = send_events("app", ["ann 2020-03-01T23:50:00Z land"])
    expect send("team", "FINALIZE 2020-03-01") == "OK"
    figures = "OK 2 final visits=1\nland visits=1\ndone visits=0"
    expect send("team", "REPORT f 2020-03-01") == figures

    restart_after_power_loss()
    batch: List<Text> = [
      "ann 2020-03-01T23:50:00Z land",
      "ann 2020-03-02T00:10:00Z done",
      "bob 2020-03-01T12:00:00Z land",
      "bob 2020-03-02T00:00:00Z land",
    ]
    expect send_events("team", batch) == "OK accepted=1 late=2 repeated=1"
    expect send_events("team", batch) == "OK accepted=0 late=0 repeated=4"
    expect send("team", "REPORT f 2020-03-01") == figures
    expect send("team", "REPORT f 2020-03-01 2020-03-02")
      == "OK 2 provisional visits=2\nland visits=2\ndone visits=0"
    expect send("team", "FINALIZE 9999-12-31") == "ERR early"
  })
}

test "a day can be made final once it's over by the server's clock, and no sooner" {
  with_server(() => {
    today = time.date(Clock.now())
    scenarios.move_clock(today.start_of_day() + 24h - 5s - Clock.now())
    expect send("team", "FINALIZE {today}") == "ERR early"
    scenarios.wait(5s)
    expect send("team", "FINALIZE {today}") == "OK"
  })
}

test "a late arrival is tallied once, under the day that it would have counted in" {
  with_server(() => {
    expect send("team", "DEFINE f land done") == "OK"
    _ = send_events("app", ["ann 2020-03-01T23:50:00Z land"])
    expect send("team", "FINALIZE 2020-03-01") == "OK"
    batch: List<Text> = [
      "ann 2020-03-02T00:10:00Z done",
      "bob 2020-03-01T12:00:00Z help",
      "cat 2020-02-29T12:00:00Z land",
    ]
    expect send_events("app", batch) == "OK accepted=0 late=3 repeated=0"
    expect send("team", "FINALIZE 2020-03-02") == "OK"
    expect send_events("app", batch) == "OK accepted=0 late=0 repeated=3"

    expect send("team", "LATE f 2020-03-01") == "OK 2 events=2\nland events=0\ndone events=1"
    expect send("team", "LATE f 2020-03-02") == "OK 2 events=0\nland events=0\ndone events=0"
    expect send("team", "LATE f 2020-02-01 2020-03-31")
      == "OK 2 events=3\nland events=1\ndone events=1"
  })
}

test "a late event extends no visit, so the next one starts its own" {
  with_server(() => {
    expect send("team", "DEFINE signup land form done") == "OK"
    expect send_events("team", ["n 2026-05-10T23:50:00Z land"]) == "OK accepted=1 late=0 repeated=0"
    expect send("team", "FINALIZE 2026-05-10") == "OK"
    expect send_events("team", ["n 2026-05-11T00:10:00Z form", "n 2026-05-11T00:30:00Z done"])
      == "OK accepted=1 late=1 repeated=0"
    expect send("team", "REPORT signup 2026-05-11")
      == "OK 3 provisional visits=1\nland visits=0\nform visits=0\ndone visits=0"
    expect send("team", "FOLLOW signup 1 2026-05-10")
      == "OK 3 provisional visitors=1\nland visitors=1\nform visitors=0\ndone visitors=0"
  })
}
