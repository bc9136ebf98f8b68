// Malformed requests, and whether the connection outlives them.
import server/scenarios { write_bytes }
import /src/main { send, team_token, with_server }

with scenarios

test "a line that isn't a command closes the connection, and the lines after it aren't run" {
  with_server(() => {
    reply = write_bytes("stranger", "AUTH {team_token}\nHELLO\nDEFINE f a\n", 1s)
    expect reply.bytes() == "OK team\nERR unknown\n"
    expect reply.is_closed()
    expect send("team", "FUNNELS") == "OK 0"
  })
}

test "a line that's too long closes the connection" {
  with_server(() => {
    reply = write_bytes("team", "DEFINE {"f".repeat(5_000)} a\n", 1s)
    expect reply.bytes() == "ERR long\n"
    expect reply.is_closed()
  })
}

test "a batch with no valid size closes the connection" {
  with_server(() => {
    reply = write_bytes("app", "EVENTS 1001\nFUNNELS\n", 1s)
    expect reply.bytes() == "ERR batch\n"
    expect reply.is_closed()
  })
}
