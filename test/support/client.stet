// Sends requests to the built server, and checks its replies.
import net
import tasks
import server/listener
import ./program { token }

pub fn sign_in(socket: net.Conn) -> listener.Connection {
  var connection = listener.wrap_outgoing(socket.id(), 10m)
  connection.send("AUTH {token}\n")
  if connection.read_line(4_096) != "OK team" { panic("the team wasn't let in") }
  connection
}

// Sends a request as the team, and panics unless the reply has these lines. A pause after signing
// in lets many clients connect first, and then all ask at once.
pub fn expect_reply(port: net.Port, request: Str, expected: [Text], pause: Duration = 0s) {
  socket = net.connect("127.0.0.1", port)
  var connection = sign_in(socket)
  _ = tasks.sleep(pause)
  connection.send("{request}\n")
  expect_lines(edit connection, expected)
}

pub fn expect_lines(edit connection: listener.Connection, expected: [Text]) {
  for line in expected {
    reply = connection.read_line(4_096).utf8_lossy()
    if reply != line { panic("expected {line}, but got {reply}") }
  }
}

// Sends these events, and expects each of them to get this outcome.
pub fn send_events(port: net.Port, events: [Text], outcome: Str = "accepted") {
  counts = ["accepted", "late", "repeated"].map(
    name => "{name}={if name == outcome { events.size } else { 0 }}"
  )
  expect_reply(port, "EVENTS {events.size}\n{events.join("\n")}", ["OK {counts.join(" ")}"])
}

// Sends the largest batch, whose events are numbered from 1,000 times `batch`.
pub fn send_batch(port: net.Port, batch: Int, event: fn(Int) -> Text) {
  send_events(port, List.filled_by(1_000, i => event(batch * 1_000 + i)))
}
