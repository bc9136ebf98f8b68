// Starts the built server and talks to it, for the scripts in this folder.
import exec
import net
import tasks
import time
import server/listener

pub const token: Literal = "team-0123456789abcdef"
pub const midnight = time.Date { year: 2020, month: 3, day: 1 }.start_of_day()

pub fn sign_in(socket: net.Conn) -> listener.Connection {
  var connection = listener.wrap_outgoing(socket.id(), 10m)
  connection.send("AUTH {token}\n")
  if connection.read_line(4_096) != "OK team" { panic("the team wasn't let in") }
  connection
}

// Sends a request as the team, and panics unless the reply has these lines. A pause after signing
// in lets many clients connect first, and then all ask at once.
pub fn expect_reply(port: net.Port, request: Str, expected: [Text], pause: Duration = 0s) {
  socket = net.connect("127.0.0.1", port)
  var connection = sign_in(socket)
  _ = tasks.sleep(pause)
  connection.send("{request}\n")
  expect_lines(edit connection, expected)
}

pub fn expect_lines(edit connection: listener.Connection, expected: [Text]) {
  for line in expected {
    reply = connection.read_line(4_096).utf8_lossy()
    if reply != line { panic("expected {line}, but got {reply}") }
  }
}

// Sends the largest batch, whose events are numbered from 1,000 times `batch`.
pub fn send_batch(port: net.Port, batch: Int, event: fn(Int) -> Text) {
  lines = List.filled_by(1_000, i => event(batch * 1_000 + i))
  expect_reply(port, "EVENTS 1000\n{lines.join("\n")}", ["OK accepted=1000 late=0 repeated=0"])
}

// Saves this many thousands of visitors, who each take the three steps of `signup` on that day.
pub fn save_signups(port: net.Port, thousands: Int, day: Str) {
  expect_reply(port, "DEFINE signup land form done", ["OK"])
  steps = [("10:00", "land"), ("10:01", "form"), ("10:03", "done")]
  for batch in 0..3 * thousands {
    send_batch(port, batch, i => "v{i / 3} {day}T{steps[i % 3].0}:00Z {steps[i % 3].1}")
  }
}

// What REPORT says of those visitors.
pub fn signups_report(count: Int) -> List<Text> {
  [
    "OK 3 provisional visits={count}",
    "land visits={count}",
    "form visits={count} median_ms=60000",
    "done visits={count} median_ms=120000",
  ]
}

// Runs `work` while an app sends about 5,000 events a second, each from a new visitor on that day.
pub fn while_an_app_writes<E>(port: net.Port, day: Str, work: fn() fails E) {
  tasks.cancel_when(work, () => {
    var batch = 0
    while tasks.sleep(200ms) is :woke {
      send_batch(port, batch, i => "new{i} {day}T10:00:00Z land") catch _ {
        if not tasks.is_canceled() { panic("an app's batch got no reply") }
      }

      batch += 1
    }
  })
}

// Opens a connection for each request, sends them all, and returns when each was answered.
fn times_of_replies(port: net.Port, requests: [Text]) -> List<MonotonicTime> {
  sockets = requests.map(_ => net.connect("127.0.0.1", port))
  for i, request in requests { _ = Net.write(sockets[i], request) }
  tasks.map_index(requests.size, i => {
    var connection = listener.wrap_outgoing(sockets[i].id(), 60s)
    var reply = connection.read_line(4_096)
    if reply == "OK team" { reply = connection.read_line(4_096) }
    if not reply.starts_with("OK") { panic("a request was refused") }
    Clock.monotonic()
  })
}

pub fn check_apps_pass_a_report(port: net.Port, request: Str) {
  report = "AUTH {token}\n{request}\n"
  repeat = "EVENTS 1\nvisitor0 {midnight} land\n"
  for _ in 0..5 {
    times = times_of_replies(port, [report, repeat, repeat, repeat])
    if times[1..].any(at => at > times[0]) { panic("an app had to wait for a long report") }
  }
}

pub fn start_server(port: net.Port, memory: Setting) -> exec.Child {
  program = Env.get("PROGRAM") else panic("PROGRAM isn't set")
  command = exec.any_program(program, ["--listen", "127.0.0.1:{port}"])
  options = exec.Start {
    output: :pipe,
    error: :inherit,
    settings: [
      exec.EnvVar { name: "TOKENS", value: "team:{token}" },
      exec.EnvVar { name: "STET_MEMORY", value: memory },
    ],
  }

  :started(server) = exec.start(command, options) else panic("the server didn't start")
  if Exec.stream(server, :output)?.next() is none { panic("the server didn't listen") }
  server
}
