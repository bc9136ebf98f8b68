// Who may send which request, and what a stranger can learn.
import server/scenarios { write_bytes }
import /src/main { reader_token, send, send_events, team_token, with_server }

with scenarios

test "an app can only send events, and a reader can also read" {
  with_server(() => {
    expect send("team", "DEFINE f a") == "OK"
    expect send("reader", "AUTH {reader_token}") == "OK reader"
    for write in ["DEFINE g a", "FINALIZE 2020-03-01"] {
      for connection in ["app", "reader"] { expect send(connection, write) == "ERR denied" }
    }

    reads = [
      ("FUNNELS", "OK 1\nf a"),
      ("REPORT f 2020-03-01", "OK 1 provisional visits=0\na visits=0"),
      ("FOLLOW f 1 2020-03-01", "OK 1 provisional visitors=0\na visitors=0"),
      ("LATE f 2020-03-01", "OK 1 events=0\na events=0"),
    ]
    for (request, reply) in reads {
      expect send("app", request) == "ERR denied"
      expect send("reader", request) == reply
    }
  })
}

test "an app's replies don't depend on the funnels or on other visitors" {
  has_secrets = each(false, true)
  with_server(() => {
    if has_secrets {
      expect send("team", "DEFINE secret land done") == "OK"
      _ = send_events("team", ["ann 2020-03-01T23:50:00Z land", "ann 2020-03-02T10:00:00Z land"])
    }

    expect send("team", "FINALIZE 2020-03-01") == "OK"
    requests = [
      "FUNNELS",
      "REPORT secret 2020-03-01",
      "FOLLOW secret 1 2020-03-01",
      "LATE secret 2020-03-01",
      "DEFINE secret land",
      "FINALIZE 9999-12-31",
      "EXCLUDE ann",
    ]
    for request in requests { expect send("app", request) == "ERR denied" }

    batch: List<Text> = ["an 2020-03-02T00:10:00Z done", "anne 2020-03-02T10:00:00Z land"]
    expect send_events("app", batch) == "OK accepted=2 late=0 repeated=0"
  })
}

test "a wrong token closes the connection" {
  with_server(() => {
    reply = write_bytes("stranger", "AUTH guess\nAUTH {team_token}\n", 1s)
    expect reply.bytes() == "ERR token\n"
    expect reply.is_closed()
  })
}

test "a second AUTH replaces the role" {
  with_server(() => {
    expect send("team", "DEFINE signup land form done") == "OK"
    _ = send_events("team", ["m 2026-05-05T10:00:00Z land"])

    expect send("team", "AUTH {reader_token}") == "OK reader"
    expect send("team", "EXCLUDE m") == "ERR denied"
    expect send("team", "REPORT signup 2026-05-05")
      == "OK 3 provisional visits=1\nland visits=1\nform visits=0\ndone visits=0"

    expect send("team", "AUTH {team_token}") == "OK team"
    expect send("team", "DEFINE signup land form done") == "OK"
  })
}
