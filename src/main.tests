// These tests run the real main on a simulated network, disk and clock.
import tasks
import server/scenarios { close, power_loss, start, write_bytes }

with scenarios

fn with_server(scenario: fn()) {
  scenarios.run(main, settings: ["--listen", "127.0.0.1:8090"], scenario)
}

// Sends a request on the named connection, which stays open. Returns the reply, which is empty if
// there wasn't one.
fn send(connection: Str, request: Str) -> Text {
  write_bytes(connection, "{request}\n", 10s).bytes().utf8_lossy().trim_end()
}

fn send_events(connection: Str, events: [Str]) -> Text {
  send(connection, "EVENTS {events.size}\n{events.join("\n")}")
}

test "a funnel keeps its steps, even through a power failure" {
  with_server(() => {
    expect send("team", "DEFINE signup land form done") == "OK"
    expect send("team", "DEFINE signup land form done") == "OK"
    expect send("team", "DEFINE signup land done") == "ERR exists"
    expect send("team", "DEFINE invite open") == "OK"

    power_loss()
    start([])
    expect send("after", "FUNNELS") == "OK 2\ninvite open\nsignup land form done"
  })
}

test "when two clients define one name at once, only one succeeds" {
  with_server(() => {
    replies = simulate(only: [], () => tasks.map(["a", "b"], step => send(step, "DEFINE f {step}")))
    expect replies.sorted() == ["ERR exists", "OK"]
  })
}

test "a line that isn't a command closes the connection, and the lines after it aren't run" {
  with_server(() => {
    reply = write_bytes("stranger", "HELLO\nDEFINE f a\n", 1s)
    expect reply.bytes() == "ERR unknown\n"
    expect reply.is_closed()
    expect send("team", "FUNNELS") == "OK 0"
  })
}

test "a line that's too long closes the connection" {
  with_server(() => {
    reply = write_bytes("team", "DEFINE {"f".repeat(5_000)} a\n", 1s)
    expect reply.bytes() == "ERR long\n"
    expect reply.is_closed()
  })
}

test "an event that's sent again is recognized, even after a power failure" {
  with_server(() => {
    event = "ann 2020-03-01T10:00:00.000001Z land"
    expect send_events("app", [event, event]) == "OK accepted=1 repeated=1"

    power_loss()
    start([])
    expect send_events("after", [event, "ann 2020-03-01T10:00:00.000002Z land"])
      == "OK accepted=1 repeated=1"
  })
}

test "a batch with a bad event saves nothing, and none of its lines runs as a command" {
  with_server(() => {
    good = "ann 2020-03-01T10:00:00Z land"
    expect send_events("app", [good, "ann noon form", "DEFINE f a"]) == "ERR time event=2"
    expect send_events("app", [good]) == "OK accepted=1 repeated=0"
    expect send("app", "FUNNELS") == "OK 0"
  })
}

test "a batch that's cut off saves nothing" {
  with_server(() => {
    event = "ann 2020-03-01T10:00:00Z land"
    expect write_bytes("app", "EVENTS 2\n{event}\nann 2020-03-01T10:01:00Z fo", 1s).bytes() == ""
    close("app")
    expect send_events("app", [event]) == "OK accepted=1 repeated=0"
  })
}

test "a batch with no valid size closes the connection" {
  with_server(() => {
    reply = write_bytes("app", "EVENTS 1001\nFUNNELS\n", 1s)
    expect reply.bytes() == "ERR batch\n"
    expect reply.is_closed()
  })
}
