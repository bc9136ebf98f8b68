// What REPORT says of visits.
import server/scenarios
import /src/main { send, send_events, with_server }

with scenarios

test "a late event joins two visits, and the figures follow" {
  with_server(() => {
    expect send("team", "DEFINE signup land form done") == "OK"
    _ = send_events("app", ["ann 2020-03-01T10:50:00Z done", "ann 2020-03-01T10:00:00Z land"])
    expect send("team", "REPORT signup 2020-03-01")
      == "OK 3 provisional visits=2\nland visits=1\nform visits=0\ndone visits=0"

    _ = send_events("app", ["ann 2020-03-01T10:20:00Z form"])
    expect send("team", "REPORT signup 2020-03-01") == """
      OK 3 provisional visits=1
      land visits=1
      form visits=1 median_ms=1200000
      done visits=1 median_ms=1800000
      """
    expect send("team", "REPORT other 2020-03-01") == "ERR missing"
  })
}

test "a visit counts on the day that it starts, even in a funnel that's defined afterward" {
  with_server(() => {
    _ = send_events("app", ["ann 2020-03-02T00:00:00Z done", "bob 2020-03-02T00:00:00Z land"])
    _ = send_events("app", ["ann 2020-03-01T23:59:59Z land"])
    expect send("team", "DEFINE f land done") == "OK"
    expect send("team", "REPORT f 2020-03-01")
      == "OK 2 provisional visits=1\nland visits=1\ndone visits=1 median_ms=1000"
    expect send("team", "REPORT f 2020-03-02")
      == "OK 2 provisional visits=1\nland visits=1\ndone visits=0"
    expect send("team", "REPORT f 2020-03-01 2020-03-02")
      == "OK 2 provisional visits=2\nland visits=2\ndone visits=1 median_ms=1000"
  })
}

test "the earliest and latest times that can be written are counted" {
  with_server(() => {
    _ = send_events("app", ["ann 0000-01-01T00:00:00Z a", "ann 9999-12-31T23:59:59.999999Z a"])
    expect send("team", "DEFINE f a") == "OK"
    expect send("team", "REPORT f 0000-01-01 9999-12-31") == "OK 1 provisional visits=2\na visits=2"
  })
}

test "a report on the future shows the visits that a wrong clock sent there" {
  with_server(() => {
    expect send("team", "DEFINE signup land form done") == "OK"
    expect send_events("app", ["w 2026-04-05T10:00:00Z land", "w 2036-04-05T10:01:00Z form"])
      == "OK accepted=2 late=0 repeated=0"
    expect send("team", "REPORT signup 2030-01-01 9999-12-31")
      == "OK 3 provisional visits=1\nland visits=0\nform visits=0\ndone visits=0"
  })
}

test "a visit that goes through the funnel twice counts once, by its first time" {
  with_server(() => {
    expect send("team", "DEFINE signup land form done") == "OK"
    expect send_events("team", [
      "m 2026-05-05T10:00:00Z land",
      "m 2026-05-05T10:04:00Z form",
      "m 2026-05-05T10:09:00Z done",
      "m 2026-05-05T10:10:00Z land",
      "m 2026-05-05T10:11:00Z form",
      "m 2026-05-05T10:12:00Z done",
    ]) == "OK accepted=6 late=0 repeated=0"
    expect send("team", "REPORT signup 2026-05-05") == """
      OK 3 provisional visits=1
      land visits=1
      form visits=1 median_ms=240000
      done visits=1 median_ms=300000
      """
  })
}
