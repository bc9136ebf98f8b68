// Requests that are refused, and whether the connection outlives them.
import server/scenarios { set_disk_fault, write_bytes }
import /src/main { send, team_token, with_server }
import /src/rejection { Rejection }

with scenarios

test "a line that isn't a command closes the connection, and the lines after it aren't run" {
  with_server(() => {
    reply = write_bytes("stranger", "AUTH {team_token}\nHELLO\nDEFINE f a\n", 1s)
    expect reply.bytes() == "OK team\nERR unknown\n"
    expect reply.is_closed()
    expect send("team", "FUNNELS") == "OK 0"
  })
}

test "a line that's too long closes the connection" {
  with_server(() => {
    reply = write_bytes("team", "DEFINE {"f".repeat(5_000)} a\n", 1s)
    expect reply.bytes() == "ERR long\n"
    expect reply.is_closed()
  })
}

test "a batch with no valid size closes the connection" {
  with_server(() => {
    reply = write_bytes("app", "EVENTS 1001\nFUNNELS\n", 1s)
    expect reply.bytes() == "ERR batch\n"
    expect reply.is_closed()
  })
}

test "a stranger's request is parsed before it's denied, and only ERR unknown closes" {
  with_server(() => {
    refusals: List<(List<u8>, Text)> = [
      (concat(["EXCLUDE\n"]), "args"),
      (concat(["EXCLUDE q", [0xff], "\n"]), "name"),
      (concat(["REPORT signup 2026-02-30\n"]), "day"),
      (concat(["REPORT nope 2026-05-01\n"]), "denied"),
      (concat(["EVENTS 1\nq", [0xff], " 2026-05-12T10:00:00Z land\n"]), "name event=1"),
      (concat(["REPORT q", [0xff], " 2026-05-01\n"]), "unknown"),
    ]
    for (request, reason) in refusals {
      reply = write_bytes("stranger", request, 1s)
      expect reply.bytes() == "ERR {reason}\n" and reply.is_closed() == (reason == "unknown")
    }
  })
}

// Of the rest, `denied` is tested above, and `full` and `gone` by the scripts. No scene can cause
// `busy`, since its address is local and its memory has no limit.
const refused_requests: List<(Rejection, Text)> = [
  (:unknown, "HELLO"),
  (:long, "f".repeat(5_000)),
  (:batch, "EVENTS 0"),
  (:args, "FUNNELS f"),
  (:name, "EXCLUDE é"),
  (:time, "EVENTS 1\nann noon land"),
  (:day, "FINALIZE today"),
  (:steps, "DEFINE g a a"),
  (:token, "AUTH guess"),
  (:missing, "REPORT g 2020-03-01"),
  (:exists, "DEFINE f b"),
  (:early, "FINALIZE 9999-12-31"),
  (:down, "DEFINE g a"),
]

test "a refusal closes the connection if the table says so, and only then" {
  (reason, request) = each(refused_requests)
  with_server(() => {
    expect send("team", "DEFINE f a") == "OK"
    if reason is :down { set_disk_fault(:full) }
    reply = write_bytes("team", "{request}\n", 10s)
    expect reply.bytes() == reason.reply(if reason is :time { " event=1" } else { "" })
    expect reply.is_closed() == reason.closes_connection
  })
}
