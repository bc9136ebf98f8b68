// Starts and stops the built server. A script is run in an empty folder, with the program's path in
// PROGRAM and a free port in PORT.
import exec
import net
import settings

pub const token: Literal = "team-0123456789abcdef"

pub fn free_port() -> net.Port { settings.port("PORT") else panic("PORT isn't set") }

pub fn start_server(port: net.Port, memory: Setting) -> exec.Child {
  program = Env.get("PROGRAM") else panic("PROGRAM isn't set")
  command = exec.any_program(program, ["--listen", "127.0.0.1:{port}"])
  options = exec.Start {
    output: :pipe,
    error: :inherit,
    settings: [
      exec.EnvVar { name: "TOKENS", value: "team:{token}" },
      exec.EnvVar { name: "STET_MEMORY", value: memory },
    ],
  }

  :started(server) = exec.start(command, options) else panic("the server didn't start")
  if Exec.stream(server, :output)?.next() is none { panic("the server didn't listen") }
  server
}

pub fn stop_server(server: exec.Child) {
  if exec.stop(server, :term, 10s) is not :exited(0) { panic("the server didn't stop cleanly") }
}

pub fn kill_server(server: exec.Child) { _ = exec.stop(server, :kill, 10s) }
