// What's saved of a batch of events, and what its receipt says.
import server/scenarios { close, write_bytes }
import /src/main { restart_after_power_loss, send, send_events, with_server }

with scenarios

test "an event that's sent again is recognized, even after a power failure" {
  with_server(() => {
    event = "ann 2020-03-01T10:00:00.000001Z land"
    expect send_events("app", [event, event]) == "OK accepted=1 late=0 repeated=1"

    restart_after_power_loss()
    expect send_events("team", [event, "ann 2020-03-01T10:00:00.000002Z land"])
      == "OK accepted=1 late=0 repeated=1"
  })
}

test "a batch with a bad event saves nothing, and none of its lines runs as a command" {
  with_server(() => {
    good = "ann 2020-03-01T10:00:00Z land"
    expect send_events("team", [good, "ann noon form", "DEFINE f a"]) == "ERR time event=2"
    expect send_events("app", [good]) == "OK accepted=1 late=0 repeated=0"
    expect send("team", "FUNNELS") == "OK 0"
  })
}

test "a batch that's cut off saves nothing" {
  with_server(() => {
    event = "ann 2020-03-01T10:00:00Z land"
    expect write_bytes("app", "EVENTS 2\n{event}\nann 2020-03-01T10:01:00Z fo", 1s).bytes() == ""
    close("app")
    expect send_events("app", [event]) == "OK accepted=1 late=0 repeated=0"
  })
}

test "one moment is one event, however it's written" {
  with_server(() => {
    expect send("team", "DEFINE signup land form done") == "OK"
    expect send_events("team", [
      "j 2026-05-02T01:00:00+02:00 land",
      "j 2026-05-01T23:00:00Z land",
      "j 2026-05-01T23:00:00.0000009Z land",
    ]) == "OK accepted=1 late=0 repeated=2"
    expect send("team", "REPORT signup 2026-05-01")
      == "OK 3 provisional visits=1\nland visits=1\nform visits=0\ndone visits=0"
    expect send("team", "REPORT signup 2026-05-02")
      == "OK 3 provisional visits=0\nland visits=0\nform visits=0\ndone visits=0"
  })
}

test "a leap second is the next day's first" {
  with_server(() => {
    expect send("team", "DEFINE signup land form done") == "OK"
    expect send_events("team", [
      "k 2026-06-30T23:59:60Z land",
      "k 2026-07-01T00:00:00Z land",
      "k 2026-07-01T00:00:01Z form",
    ]) == "OK accepted=2 late=0 repeated=1"
    expect send("team", "REPORT signup 2026-07-01")
      == "OK 3 provisional visits=1\nland visits=1\nform visits=1 median_ms=1000\ndone visits=0"
  })
}

test "lines may have Windows ends, tabs and extra spaces, and a reply's never do" {
  with_server(() => {
    expect send("team", "DEFINE signup land form done") == "OK"
    expect write_bytes("team", "EVENTS 1\r\n  p\t2026-05-12T10:00:00Z   land \r\n", 1s).bytes()
      == "OK accepted=1 late=0 repeated=0\n"
    expect write_bytes("team", "REPORT  signup\t2026-05-12\r\n", 1s).bytes()
      == "OK 3 provisional visits=1\nland visits=1\nform visits=0\ndone visits=0\n"
  })
}
