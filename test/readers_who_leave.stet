// Checks that the built server works for the readers who wait, and stops for those who leave.
import exec
import io
import net
import tasks
import server/listener
import ./support/apps { while_an_app_writes }
import ./support/client { expect_lines, expect_reply, send_events, sign_in }
import ./support/program { free_port, start_server, stop_server, token }
import ./support/visitors { save_signups, signups_report }

const report = "REPORT signup 2026-03-20"
const follow = "FOLLOW signup 1 2026-03-20"
const late = "LATE signup 2026-03-19"

// Unlike the time on a clock, this doesn't depend on what else the machine is doing.
fn cpu_time(server: exec.Child) -> Duration {
  fields = io.read("/proc/{Exec.pid(server)}/stat").words().map(word => word.to_int())
  10ms * fields[13..15].sum(ticks => ticks else panic("those are its user and system times"))
}

// Returns how much of the processor's time the server took.
fn check_report(server: exec.Child, port: net.Port) -> Duration {
  before = cpu_time(server)
  expect_reply(port, report, signups_report(100_000))
  cpu_time(server) - before
}

type Exit = close | reset

fn ask_and_leave(port: net.Port, request: Str, exit: Exit) {
  socket = net.connect("127.0.0.1", port)
  var connection = sign_in(socket)
  connection.send("{request}\n")
  if exit is :reset { Net.reset_on_close(socket) }
  Net.close(socket)
}

fn expect_idle(server: exec.Child) {
  before = cpu_time(server)
  _ = tasks.sleep(1s)
  if cpu_time(server) - before > 100ms { panic("the server is working for readers who have left") }
}

fn check_hang_ups(server: exec.Child, port: net.Port, alone: Duration) {
  for request in [report, follow, late] {
    for exit in Exit.all {
      _ = tasks.map_index(30, _ => ask_and_leave(port, request, exit))
    }
  }

  _ = tasks.sleep(7s)
  expect_idle(server)
  if check_report(server, port) > alone * 3 { panic("readers who have left slowed a report") }

  // None of these reads is long, but together they are.
  for exit in Exit.all {
    ask_and_leave(port, List.filled(2_000, late).join("\n"), exit)
  }

  _ = tasks.sleep(3s)
  expect_idle(server)
}

// Sends everything at once, as a script would.
fn start_script(socket: net.Conn, requests: Str) -> listener.Connection {
  _ = Net.write(socket, "AUTH {token}\n{requests}\n")
  listener.wrap_outgoing(socket.id(), 60s)
}

fn expect_closed(edit connection: listener.Connection) {
  _ = connection.read_some(1) catch :closed { return }
  panic("the server had more to say")
}

fn check_short_script(port: net.Port) {
  send_events(port, [
    "g 2026-03-10T09:00:00Z land",
    "g 2026-03-10T09:04:00Z form",
    "h 2026-03-10T10:00:00Z land",
    "h 2026-03-10T10:06:00Z form",
    "i 2026-03-10T15:00:00Z land",
  ])

  socket = net.connect("127.0.0.1", port)
  var script = start_script(socket, "REPORT signup 2026-03-10\nLATE signup 2026-03-10")
  Net.shutdown(socket)
  expect_lines(edit script, ["OK team", "OK 3 provisional visits=3", "land visits=3"])
  expect_lines(edit script, ["form visits=2 median_ms=240000", "done visits=0"])
  expect_lines(edit script, ["OK 3 events=0", "land events=0", "form events=0", "done events=0"])
  expect_closed(edit script)
}

fn save_late_events(port: net.Port) {
  expect_reply(port, "FINALIZE 2026-03-19", ["OK"])
  for batch in 0..100 {
    lines = List.filled_by(1_000, i => "v{batch * 1_000 + i} 2026-03-19T10:00:00Z land")
    send_events(port, lines, "late")
  }
}

// It closes its sending side after `delay`, and has to get 5 seconds from then.
fn check_long_script(port: net.Port, request: Str, delay: Duration) {
  socket = net.connect("127.0.0.1", port)
  var script = start_script(socket, "{request}\nEXCLUDE v0")
  _ = tasks.sleep(delay)
  closed_at = Clock.monotonic()
  Net.shutdown(socket)

  expect_lines(edit script, ["OK team"])
  if Clock.monotonic() - closed_at > 3s { panic("a reply was held back for a long read") }
  expect_lines(edit script, ["ERR gone"])
  waited = Clock.monotonic() - closed_at
  if not (5s <= waited <= 8s) { panic("a script got {waited}, and not 5 seconds") }
  expect_closed(edit script)
}

// How many readers it takes to keep those behind them waiting for about 15 seconds.
fn crowd_size(alone: Duration) -> Int { 15_000 / alone.ms() + 4 }

// The crowd stays, so it gets its figures. A LATE of this size is too quick to wait behind it.
fn check_long_scripts(port: net.Port, alone: Duration) {
  figures = signups_report(100_000)
  _ = tasks.all(
    () => tasks.map_index(crowd_size(alone), _ => expect_reply(port, report, figures)),
    () => tasks.map(
      [(report, 0s), (report, 2s), (follow, 0s), (follow, 2s)],
      ((request, delay)) => {
        _ = tasks.sleep(1s)
        check_long_script(port, request, delay)
      },
    ),
  )

  expect_reply(port, report, figures)
}

// A read that a shutdown ends gets ERR down, even if its reader's 5 seconds have begun.
fn check_shutdown(server: exec.Child, port: net.Port, alone: Duration) {
  crowd = List.filled_by(crowd_size(alone), _ => net.connect("127.0.0.1", port))
  for socket in crowd { _ = start_script(socket, report) }
  _ = tasks.sleep(1s)

  sockets = List.filled_by(2, _ => net.connect("127.0.0.1", port))
  var scripts = sockets.map(socket => start_script(socket, report))
  Net.shutdown(sockets[0])
  _ = tasks.sleep(500ms)
  stop_server(server)
  for edit script in scripts { expect_lines(edit script, ["OK team", "ERR down"]) }
}

fn main() {
  port = free_port()
  first = start_server(port, "4G")
  save_signups(port, 100, "2026-03-20")
  stop_server(first)

  server = start_server(port, "4G")
  while_an_app_writes(port, "2026-03-21", () => expect_reply(port, report, signups_report(100_000)))
  alone = check_report(server, port)
  check_short_script(port)
  save_late_events(port)
  check_hang_ups(server, port, alone)
  check_long_scripts(port, alone)
  check_shutdown(server, port, alone)
}
