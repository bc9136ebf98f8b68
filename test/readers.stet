// Checks that the built server works for the readers who wait, and stops for those who leave.
import exec
import io
import net
import settings
import tasks
import server/listener
import ./client {
  expect_lines, expect_reply, save_signups, sign_in, signups_report, start_server, token,
  while_an_app_writes,
}

const report = "REPORT signup 2026-03-20"
const follow = "FOLLOW signup 1 2026-03-20"

// Unlike the time on a clock, this doesn't depend on what else the machine is doing.
fn cpu_time(server: exec.Child) -> Duration {
  fields = io.read("/proc/{Exec.pid(server)}/stat").words().map(word => word.to_int())
  10ms * fields[13..15].sum(ticks => ticks else panic("those are its user and system times"))
}

// Returns how much of the processor's time the server took.
fn check_report(server: exec.Child, port: net.Port) -> Duration {
  before = cpu_time(server)
  expect_reply(port, report, signups_report(100_000))
  cpu_time(server) - before
}

type Exit = close | reset

fn ask_and_leave(port: net.Port, request: Str, exit: Exit) {
  socket = net.connect("127.0.0.1", port)
  var connection = sign_in(socket)
  connection.send("{request}\n")
  if exit is :reset { Net.reset_on_close(socket) }
  Net.close(socket)
}

fn check_hang_ups(server: exec.Child, port: net.Port, alone: Duration) {
  readers: List<(Text, Exit)> = [(report, :close), (report, :reset), (follow, :close)]
  _ = tasks.map(readers, ((request, exit)) => {
    _ = tasks.map_index(30, _ => ask_and_leave(port, request, exit))
  })

  _ = tasks.sleep(7s)
  before = cpu_time(server)
  _ = tasks.sleep(1s)
  if cpu_time(server) - before > 100ms { panic("the server is working for readers who have left") }
  if check_report(server, port) > alone * 3 { panic("readers who have left slowed a report") }
}

// Sends everything at once, as a script would, and closes its sending side.
fn run_script(socket: net.Conn, requests: Str) -> listener.Connection {
  _ = Net.write(socket, "AUTH {token}\n{requests}\n")
  Net.shutdown(socket)
  listener.wrap_outgoing(socket.id(), 60s)
}

fn expect_closed(edit connection: listener.Connection) {
  _ = connection.read_some(1) catch :closed { return }
  panic("the server had more to say")
}

fn check_short_script(port: net.Port) {
  events = """
    EVENTS 5
    g 2026-03-10T09:00:00Z land
    g 2026-03-10T09:04:00Z form
    h 2026-03-10T10:00:00Z land
    h 2026-03-10T10:06:00Z form
    i 2026-03-10T15:00:00Z land
    """
  expect_reply(port, events, ["OK accepted=5 late=0 repeated=0"])

  socket = net.connect("127.0.0.1", port)
  var script = run_script(socket, "REPORT signup 2026-03-10\nLATE signup 2026-03-10")
  expect_lines(edit script, ["OK team", "OK 3 provisional visits=3", "land visits=3"])
  expect_lines(edit script, ["form visits=2 median_ms=240000", "done visits=0"])
  expect_lines(edit script, ["OK 3 events=0", "land events=0", "form events=0", "done events=0"])
  expect_closed(edit script)
}

// The readers ahead of it have about 15 seconds of work. They stay, so they get their figures.
fn check_long_script(port: net.Port, alone: Duration) {
  _ = tasks.all(
    () => tasks.map_index(
      15_000 / alone.ms(),
      _ => expect_reply(port, report, signups_report(100_000)),
    ),
    () => {
      _ = tasks.sleep(1s)
      socket = net.connect("127.0.0.1", port)
      started = Clock.monotonic()
      var script = run_script(socket, "{report}\nEXCLUDE v0")
      expect_lines(edit script, ["OK team"])
      if Clock.monotonic() - started > 3s { panic("a reply was held back for a long report") }
      expect_lines(edit script, ["ERR gone"])
      if not (5s <= Clock.monotonic() - started <= 8s) { panic("a script didn't get 5 seconds") }
      expect_closed(edit script)
    },
  )

  expect_reply(port, report, signups_report(100_000))
}

fn main() {
  port = settings.port("PORT") else panic("PORT isn't set")
  first = start_server(port, "4G")
  save_signups(port, 100, "2026-03-20")
  if exec.stop(first, :term, 10s) is not :exited(0) { panic("the server didn't stop cleanly") }

  server = start_server(port, "4G")
  while_an_app_writes(port, "2026-03-21", () => expect_reply(port, report, signups_report(100_000)))
  alone = check_report(server, port)
  check_short_script(port)
  check_hang_ups(server, port, alone)
  check_long_script(port, alone)
  if exec.stop(server, :term, 10s) is not :exited(0) { panic("the server didn't stop cleanly") }
}
