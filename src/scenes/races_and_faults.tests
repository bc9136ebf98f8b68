// Clients that act at once, and writes during which something fails.
import tasks
import server/scenarios { set_disk_fault }
import /src/main { restart_after_power_loss, send, send_events, sign_in, with_server }

with scenarios

// Without the bridge, the other two are separate visits.
const landing: Text = "ann 2020-03-01T10:00:00Z land"
const bridge: Text = "ann 2020-03-01T10:25:00Z help"
const finish: Text = "ann 2020-03-01T10:50:00Z done"

// What REPORT says of their day, after its label.
const report_when_bridged = "visits=1\nland visits=1\ndone visits=1 median_ms=3000000"
const report_when_apart = "visits=2\nland visits=1\ndone visits=0"
const report_when_excluded = "visits=0\nland visits=0\ndone visits=0"

// Sends the two ends of the visit, and leaves out the event that bridges them.
fn set_up_two_visits() {
  expect send("team", "DEFINE f land done") == "OK"
  _ = send_events("team", [landing, finish])
}

// ## Races

test "the parts of a visit that several apps send at once are joined" {
  with_server(() => {
    expect send("team", "DEFINE f land done") == "OK"
    events = [landing, bridge, finish, landing]
    _ = simulate(only: [], () => tasks.map_index(4, i => send_events("app{i}", [events[i]])))
    expect send("team", "REPORT f 2020-03-01") == "OK 2 provisional {report_when_bridged}"
  })
}

test "when two clients define one name at once, only one succeeds" {
  with_server(() => {
    for connection in ["a", "b"] { sign_in(connection) }
    replies = simulate(only: [], () => tasks.map(["a", "b"], step => send(step, "DEFINE f {step}")))
    expect replies.sorted() == ["ERR exists", "OK"]
  })
}

test "an event that races with FINALIZE is either in the figures or late" {
  with_server(() => {
    set_up_two_visits()
    (receipt, declared) = simulate(
      only: [],
      () => tasks.all(
        () => send_events("app", [bridge]),
        () => send("team", "FINALIZE 2020-03-01\nREPORT f 2020-03-01"),
      ),
    )

    is_late = receipt == "OK accepted=0 late=1 repeated=0"
    expect is_late or receipt == "OK accepted=1 late=0 repeated=0"
    figures = "OK 2 final {if is_late { report_when_apart } else { report_when_bridged }}"
    expect declared == "OK\n{figures}"
    expect send("team", "REPORT f 2020-03-01") == figures
    expect send("team", "LATE f 2020-03-01").starts_with("OK 2 events={Int(is_late)}\n")
  })
}

test "a return that races with FINALIZE is either in a final FOLLOW for good, or never" {
  with_server(() => {
    expect send("team", "DEFINE f land done") == "OK"
    _ = send_events("team", [landing])
    (receipt, declared) = simulate(
      only: [],
      () => tasks.all(
        () => send_events("app", ["ann 2020-03-02T10:00:00Z done"]),
        () => send("team", "FINALIZE 2020-03-02\nFOLLOW f 1 2020-03-01"),
      ),
    )

    is_late = receipt == "OK accepted=0 late=1 repeated=0"
    expect is_late or receipt == "OK accepted=1 late=0 repeated=0"
    done = if is_late { "0" } else { "1 returned=1 median_ms=86400000" }
    figures = "OK 2 final visitors=1\nland visitors=1\ndone visitors={done}"
    expect declared == "OK\n{figures}"
    expect send("team", "FOLLOW f 1 2020-03-01") == figures
  })
}

test "when EXCLUDE races with FINALIZE, a final report is still the same for good" {
  with_server(() => {
    set_up_two_visits()
    for connection in ["a", "b"] { sign_in(connection) }
    (one, other, declared) = simulate(
      only: [],
      () => tasks.all(
        () => send("a", "EXCLUDE ann"),
        () => send("b", "EXCLUDE ann"),
        () => send("team", "FINALIZE 2020-03-01\nREPORT f 2020-03-01"),
      ),
    )

    expect one == "OK" and other == "OK"
    figures = send("team", "REPORT f 2020-03-01")
    expect declared == "OK\n{figures}"
    expect figures == "OK 2 final {report_when_apart}"
      or figures == "OK 2 final {report_when_excluded}"
  })
}

// ## Faults

// This runs many times, each with a different fault inside `simulate`.
test "whatever fails, a batch is saved whole or not at all, and is safe to send again" {
  with_server(() => {
    set_up_two_visits()
    batch: List<Text> = [bridge, "ann 2020-03-01T10:01:00Z help"]
    reply = simulate(() => send_events("app", batch))

    retry = send_events("again", batch)
    was_dropped = retry == "OK accepted=2 late=0 repeated=0" and not reply.starts_with("OK")
    expect was_dropped or retry == "OK accepted=0 late=0 repeated=2"
    restart_after_power_loss()
    expect send("team", "REPORT f 2020-03-01") == "OK 2 provisional {report_when_bridged}"
  })
}

test "whatever fails, a day that was confirmed or shown as final stays so" {
  with_server(() => {
    set_up_two_visits()
    reply = simulate(() => send("team", "FINALIZE 2020-03-01"))
    sign_in("other")
    shown = send("other", "REPORT f 2020-03-01")
    is_final = shown == "OK 2 final {report_when_apart}"
    expect is_final or (shown == "OK 2 provisional {report_when_apart}" and reply != "OK")

    restart_after_power_loss()
    _ = send_events("team", [bridge])
    if is_final { expect send("team", "REPORT f 2020-03-01") == shown }
  })
}

test "whatever fails, an EXCLUDE that was confirmed is never lost, and is safe to send again" {
  with_server(() => {
    set_up_two_visits()
    reply = simulate(() => send("team", "EXCLUDE ann"))

    restart_after_power_loss()
    shown = send("team", "REPORT f 2020-03-01")
    was_dropped = shown == "OK 2 provisional {report_when_apart}" and reply != "OK"
    expect was_dropped or shown == "OK 2 provisional {report_when_excluded}"
    expect send("team", "EXCLUDE ann") == "OK"
    expect send("team", "REPORT f 2020-03-01") == "OK 2 provisional {report_when_excluded}"
  })
}

test "a batch that can't be saved is refused, and reads go on" {
  with_server(() => {
    set_up_two_visits()
    set_disk_fault(:full)
    expect send_events("app", [bridge]) == "ERR down"
    expect send("team", "REPORT f 2020-03-01") == "OK 2 provisional {report_when_apart}"

    set_disk_fault(:ok)
    expect send_events("app", [bridge]) == "OK accepted=1 late=0 repeated=0"
  })
}
