// Malformed requests, and whether the connection outlives them.
import server/scenarios { write_bytes }
import /src/main { send, team_token, with_server }

with scenarios

test "a line that isn't a command closes the connection, and the lines after it aren't run" {
  with_server(() => {
    reply = write_bytes("stranger", "AUTH {team_token}\nHELLO\nDEFINE f a\n", 1s)
    expect reply.bytes() == "OK team\nERR unknown\n"
    expect reply.is_closed()
    expect send("team", "FUNNELS") == "OK 0"
  })
}

test "a line that's too long closes the connection" {
  with_server(() => {
    reply = write_bytes("team", "DEFINE {"f".repeat(5_000)} a\n", 1s)
    expect reply.bytes() == "ERR long\n"
    expect reply.is_closed()
  })
}

test "a batch with no valid size closes the connection" {
  with_server(() => {
    reply = write_bytes("app", "EVENTS 1001\nFUNNELS\n", 1s)
    expect reply.bytes() == "ERR batch\n"
    expect reply.is_closed()
  })
}

test "a stranger's request is parsed before it's denied, and only ERR unknown closes" {
  with_server(() => {
    refusals: List<(List<u8>, Text)> = [
      (concat(["EXCLUDE\n"]), "args"),
      (concat(["EXCLUDE q", [0xff], "\n"]), "name"),
      (concat(["REPORT signup 2026-02-30\n"]), "day"),
      (concat(["REPORT nope 2026-05-01\n"]), "denied"),
      (concat(["EVENTS 1\nq", [0xff], " 2026-05-12T10:00:00Z land\n"]), "name event=1"),
      (concat(["REPORT q", [0xff], " 2026-05-01\n"]), "unknown"),
    ]
    for (request, reason) in refusals {
      reply = write_bytes("stranger", request, 1s)
      expect reply.bytes() == "ERR {reason}\n" and reply.is_closed() == (reason == "unknown")
    }
  })
}
