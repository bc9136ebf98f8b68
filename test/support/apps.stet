// Apps that go on sending events while a reader waits for figures.
import net
import tasks
import server/listener
import ./client { send_batch }
import ./program { token }
import ./visitors { midnight }

// Runs `work` while an app sends about 5,000 events a second, each from a new visitor on that day.
pub fn while_an_app_writes<E>(port: net.Port, day: Str, work: fn() fails E) {
  tasks.cancel_when(work, () => {
    var batch = 0
    while tasks.sleep(200ms) is :woke {
      send_batch(port, batch, i => "new{i} {day}T10:00:00Z land") catch _ {
        if not tasks.is_canceled() { panic("an app's batch got no reply") }
      }

      batch += 1
    }
  })
}

// Opens a connection for each request, sends them all, and returns when each was answered.
fn times_of_replies(port: net.Port, requests: [Text]) -> List<MonotonicTime> {
  sockets = requests.map(_ => net.connect("127.0.0.1", port))
  for i, request in requests { _ = Net.write(sockets[i], request) }
  tasks.map_index(requests.size, i => {
    var connection = listener.wrap_outgoing(sockets[i].id(), 60s)
    var reply = connection.read_line(4_096)
    if reply == "OK team" { reply = connection.read_line(4_096) }
    if not reply.starts_with("OK") { panic("a request was refused") }
    Clock.monotonic()
  })
}

pub fn check_apps_pass_a_report(port: net.Port, request: Str) {
  report = "AUTH {token}\n{request}\n"
  repeat = "EVENTS 1\nvisitor0 {midnight} land\n"
  for _ in 0..5 {
    times = times_of_replies(port, [report, repeat, repeat, repeat])
    if times[1..].any(at => at > times[0]) { panic("an app had to wait for a long report") }
  }
}
