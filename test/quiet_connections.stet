// Checks that connections which do nothing can't shut others out of the built server.
import net
import tasks
import ./support/client { expect_reply, sign_in }
import ./support/program { free_port, start_server, stop_server }

const event = "ann 2020-03-01T10:00:00Z land"

// Opens more connections than the server has room for. Each sends this, and then goes quiet.
fn check_crowd(port: net.Port, opening: Str) {
  reader_socket = net.connect("127.0.0.1", port)
  var reader = sign_in(reader_socket)

  sockets = List.filled_by(300, _ => net.connect("127.0.0.1", port))
  for socket in sockets { _ = Net.write(socket, opening) }
  _ = tasks.sleep(6s)

  expect_reply(port, "FINALIZE 2020-01-01", ["OK"])
  reader.send("FUNNELS\n")
  if reader.read_line(4_096) != "OK 0" { panic("a connection that had signed in lost its place") }
}

fn main() {
  port = free_port()
  server = start_server(port, "128M")
  check_crowd(port, "EVENTS 1\n{event}\n")
  check_crowd(port, "EVENTS 2\n{event}\n")
  stop_server(server)
}
