// What EXCLUDE leaves out of the figures, and what it spares.
import server/scenarios { write_bytes }
import /src/main { reader_token, restart_after_power_loss, send, send_events, with_server }

with scenarios

const events_with_tester: List<Text> = [
  "g 2026-03-10T09:00:00Z land",
  "g 2026-03-10T09:04:00Z form",
  "h 2026-03-10T10:00:00Z land",
  "h 2026-03-10T10:06:00Z form",
  "h 2026-03-11T10:06:00Z done",
  "qa 2026-03-10T11:00:00Z land",
  "qa 2026-03-10T11:00:01Z form",
  "qa 2026-03-10T11:00:02Z done",
  "qa 2026-03-10T12:00:00Z land",
  "qa 2026-03-10T12:00:01Z form",
  "qa2 2026-03-10T13:00:00Z land",
]

// What REPORT says of March 10, after its label, with the tester and without.
const report_with_tester = """
  visits=5
  land visits=5
  form visits=4 median_ms=1000
  done visits=1 median_ms=1000
  """

const report_without_tester =
  "visits=3\nland visits=3\nform visits=2 median_ms=240000\ndone visits=0"

fn with_tester(scenario: fn()) {
  with_server(() => {
    for write in ["DEFINE signup land form done", "FINALIZE 2026-03-02"] {
      expect send("team", write) == "OK"
    }

    expect send_events("team", events_with_tester) == "OK accepted=11 late=0 repeated=0"
    scenario()
  })
}

fn expect_no_tester(label: Str) {
  expect send("team", "REPORT signup 2026-03-10") == "OK 3 {label} {report_without_tester}"
  expect send("team", "FOLLOW signup 1 2026-03-10") == """
    OK 3 {label} visitors=3
    land visitors=3
    form visitors=2 returned=0 median_ms=240000
    done visitors=1 returned=1 median_ms=86400000
    """
}

test "an EXCLUDE that's refused changes nothing, and leaves the connection open" {
  with_tester(() => {
    expect send("reader", "AUTH {reader_token}") == "OK reader"
    refusals: List<(Text, List<u8>, Text)> = [
      ("reader", concat(["EXCLUDE qa\n"]), "denied"),
      ("app", concat(["EXCLUDE qa\n"]), "denied"),
      ("team", concat(["EXCLUDE\n"]), "args"),
      ("team", concat(["EXCLUDE qa qa2\n"]), "args"),
      ("team", concat(["EXCLUDE {"q".repeat(65)}\n"]), "name"),
      ("team", concat(["EXCLUDE qa", [0xff], "\n"]), "name"),
    ]
    for (connection, line, reason) in refusals {
      reply = write_bytes(connection, line, 1s)
      expect reply.bytes() == "ERR {reason}\n" and not reply.is_closed()
    }

    expect send("team", "REPORT signup 2026-03-10") == "OK 3 provisional {report_with_tester}"
  })
}

test "EXCLUDE leaves out just that token's visits, old and new, in every funnel and for good" {
  with_tester(() => {
    expect send("team", "EXCLUDE qa") == "OK"
    expect_no_tester("provisional")
    expect send_events("team", ["qa 2026-03-10T14:00:00Z land", "qa 2026-03-10T11:00:00Z land"])
      == "OK accepted=1 late=0 repeated=1"
    expect_no_tester("provisional")

    expect send("team", "EXCLUDE bot") == "OK"
    expect send_events("team", ["bot 2026-03-10T15:00:00Z land", "i 2026-03-10T15:00:00Z land"])
      == "OK accepted=2 late=0 repeated=0"
    request = "REPORT signup 2026-03-10"
    one_more = "visits=4\nland visits=4\nform visits=2 median_ms=240000\ndone visits=0"
    expect send("team", request) == "OK 3 provisional {one_more}"

    for token in ["QA2", "q"] { expect send("team", "EXCLUDE {token}") == "OK" }
    expect send("team", request) == "OK 3 provisional {one_more}"
    expect send("team", "EXCLUDE qa2") == "OK"
    expect send("team", request) == "OK 3 provisional {report_without_tester}"

    for write in ["DEFINE short land done", "EXCLUDE qa"] { expect send("team", write) == "OK" }
    short = "OK 2 provisional visits=3\nland visits=3\ndone visits=0"
    expect send("team", "REPORT short 2026-03-10") == short
    restart_after_power_loss()
    expect send("team", "REPORT short 2026-03-10") == short
  })
}

test "an excluded visitor stays out once the day is final, and LATE still counts them" {
  with_tester(() => {
    for write in ["EXCLUDE qa", "FINALIZE 2026-03-11"] { expect send("team", write) == "OK" }
    expect_no_tester("final")
    expect send("team", "EXCLUDE qa") == "OK"
    expect send_events("app", ["qa 2026-03-10T12:00:02Z done"]) == "OK accepted=0 late=1 repeated=0"
    expect_no_tester("final")
    expect send("team", "LATE signup 2026-03-10")
      == "OK 3 events=1\nland events=0\nform events=0\ndone events=1"
  })
}

test "a visit that was already final stays whole after an EXCLUDE, and later visits go" {
  with_server(() => {
    expect send("team", "DEFINE f land form done") == "OK"
    _ = send_events("app", [
      "qa 2020-03-01T23:59:59Z land",
      "qa 2020-03-02T00:00:00Z form",
      "qa 2020-03-02T10:00:00Z done",
    ])
    for write in ["FINALIZE 2020-03-01", "EXCLUDE qa"] { expect send("team", write) == "OK" }

    restart_after_power_loss()
    visit = "visits=1\nland visits=1\nform visits=1 median_ms=1000\ndone visits=0"
    expect send("team", "REPORT f 2020-03-01") == "OK 3 final {visit}"
    expect send("team", "REPORT f 2020-03-01 2020-03-02") == "OK 3 provisional {visit}"

    visitor = """
      visitors=1
      land visitors=1
      form visitors=1 returned=0 median_ms=1000
      done visitors=0
      """
    expect send("team", "FOLLOW f 0 2020-03-01") == "OK 3 final {visitor}"
    expect send("team", "FOLLOW f 1 2020-03-01") == "OK 3 provisional {visitor}"
    expect send("team", "FOLLOW f 0 2020-03-02")
      == "OK 3 provisional visitors=0\nland visitors=0\nform visitors=0\ndone visitors=0"
  })
}
