// These tests run the real main on a simulated network, disk and clock.
import tasks
import server/scenarios { power_loss, start, write_bytes }

with scenarios

fn with_server(scenario: fn()) {
  scenarios.run(main, settings: ["--listen", "127.0.0.1:8090"], scenario)
}

// Sends a request on the named connection, which stays open. Returns the reply, which is empty if
// there wasn't one.
fn send(connection: Str, request: Str) -> Text {
  write_bytes(connection, "{request}\n", 10s).bytes().utf8_lossy().trim_end()
}

test "a funnel keeps its steps, even through a power failure" {
  with_server(() => {
    expect send("team", "DEFINE signup land form done") == "OK"
    expect send("team", "DEFINE signup land form done") == "OK"
    expect send("team", "DEFINE signup land done") == "ERR exists"
    expect send("team", "DEFINE invite open") == "OK"

    power_loss()
    start([])
    expect send("after", "FUNNELS") == "OK 2\ninvite open\nsignup land form done"
  })
}

test "when two clients define one name at once, only one succeeds" {
  with_server(() => {
    replies = simulate(only: [], () => tasks.map(["a", "b"], step => send(step, "DEFINE f {step}")))
    expect replies.sorted() == ["ERR exists", "OK"]
  })
}

test "a line that isn't a command closes the connection, and the lines after it aren't run" {
  with_server(() => {
    reply = write_bytes("stranger", "HELLO\nDEFINE f a\n", 1s)
    expect reply.bytes() == "ERR unknown\n"
    expect reply.is_closed()
    expect send("team", "FUNNELS") == "OK 0"
  })
}

test "a line that's too long closes the connection" {
  with_server(() => {
    reply = write_bytes("team", "DEFINE {"f".repeat(5_000)} a\n", 1s)
    expect reply.bytes() == "ERR long\n"
    expect reply.is_closed()
  })
}
