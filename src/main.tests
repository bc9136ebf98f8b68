// Runs the real main on a simulated network, disk and clock. The tests that talk to it are in
// scenes/, and share these helpers.
import server/scenarios { close, power_loss, start, write_bytes }

pub const team_token = "team-0123456789abcdef"
pub const reader_token = "reader-0123456789abcdef"

// The connection named "team" is signed in.
pub fn with_server(scenario: fn()) {
  tokens = "TOKENS=team:{team_token},reader:{reader_token}"
  scenarios.run(main, settings: ["--listen", "127.0.0.1:8090", tokens], () => {
    sign_in("team")
    scenario()
  })
}

pub fn sign_in(connection: Str) { expect send(connection, "AUTH {team_token}") == "OK team" }

// Starts the server after it has stopped, and gives "team" a new connection that's signed in.
pub fn start_again() {
  start([])
  close("team")
  sign_in("team")
}

pub fn restart_after_power_loss() {
  power_loss()
  start_again()
}

// Sends a request on the named connection, which stays open. Returns the reply, which is empty if
// there wasn't one.
pub fn send(connection: Str, request: Str) -> Text {
  write_bytes(connection, "{request}\n", 10s).bytes().utf8_lossy().trim_end()
}

pub fn send_events(connection: Str, events: [Text]) -> Text {
  send(connection, "EVENTS {events.size}\n{events.join("\n")}")
}

test "the server doesn't start with a token that's for no role" with scenarios {
  scenarios.run(main, autostart: false, settings: ["TOKENS=admin:{team_token}"], () => {
    result = scenarios.run_command("--listen 127.0.0.1:8090")
    expect result.exit_code == 2 and result.stderr.contains("named team or reader")
  })
}
