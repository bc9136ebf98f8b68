// What's saved of a batch of events, and what its receipt says.
import server/scenarios { close, write_bytes }
import /src/main { restart_after_power_loss, send, send_events, with_server }

with scenarios

test "an event that's sent again is recognized, even after a power failure" {
  with_server(() => {
    event = "ann 2020-03-01T10:00:00.000001Z land"
    expect send_events("app", [event, event]) == "OK accepted=1 late=0 repeated=1"

    restart_after_power_loss()
    expect send_events("team", [event, "ann 2020-03-01T10:00:00.000002Z land"])
      == "OK accepted=1 late=0 repeated=1"
  })
}

test "a batch with a bad event saves nothing, and none of its lines runs as a command" {
  with_server(() => {
    good = "ann 2020-03-01T10:00:00Z land"
    expect send_events("team", [good, "ann noon form", "DEFINE f a"]) == "ERR time event=2"
    expect send_events("app", [good]) == "OK accepted=1 late=0 repeated=0"
    expect send("team", "FUNNELS") == "OK 0"
  })
}

test "a batch that's cut off saves nothing" {
  with_server(() => {
    event = "ann 2020-03-01T10:00:00Z land"
    expect write_bytes("app", "EVENTS 2\n{event}\nann 2020-03-01T10:01:00Z fo", 1s).bytes() == ""
    close("app")
    expect send_events("app", [event]) == "OK accepted=1 late=0 repeated=0"
  })
}
