// These tests run the real main on a simulated network, disk and clock.
import sim
import tasks
import time
import server/scenarios { close, power_loss, set_disk_fault, start, write_bytes }
import ./model { Click, Exclusions, LongRounds, Model, Person, RoundNumber, model_funnels }

with scenarios

const team_token = "team-0123456789abcdef"
const reader_token = "reader-0123456789abcdef"

// The connection named "team" is signed in.
fn with_server(scenario: fn()) {
  tokens = "TOKENS=team:{team_token},reader:{reader_token}"
  scenarios.run(main, settings: ["--listen", "127.0.0.1:8090", tokens], () => {
    sign_in("team")
    scenario()
  })
}

fn sign_in(connection: Str) { expect send(connection, "AUTH {team_token}") == "OK team" }

// Starts the server after it has stopped, and gives "team" a new connection that's signed in.
fn start_again() {
  start([])
  close("team")
  sign_in("team")
}

fn restart_after_power_loss() {
  power_loss()
  start_again()
}

// Sends a request on the named connection, which stays open. Returns the reply, which is empty if
// there wasn't one.
fn send(connection: Str, request: Str) -> Text {
  write_bytes(connection, "{request}\n", 10s).bytes().utf8_lossy().trim_end()
}

fn send_events(connection: Str, events: [Text]) -> Text {
  send(connection, "EVENTS {events.size}\n{events.join("\n")}")
}

test "a funnel keeps its steps, even through a power failure" {
  with_server(() => {
    expect send("team", "DEFINE signup land form done") == "OK"
    expect send("team", "DEFINE signup land form done") == "OK"
    expect send("team", "DEFINE signup land done") == "ERR exists"
    expect send("team", "DEFINE invite open") == "OK"

    restart_after_power_loss()
    expect send("team", "FUNNELS") == "OK 2\ninvite open\nsignup land form done"
  })
}

test "when two clients define one name at once, only one succeeds" {
  with_server(() => {
    for connection in ["a", "b"] { sign_in(connection) }
    replies = simulate(only: [], () => tasks.map(["a", "b"], step => send(step, "DEFINE f {step}")))
    expect replies.sorted() == ["ERR exists", "OK"]
  })
}

test "a line that isn't a command closes the connection, and the lines after it aren't run" {
  with_server(() => {
    reply = write_bytes("stranger", "AUTH {team_token}\nHELLO\nDEFINE f a\n", 1s)
    expect reply.bytes() == "OK team\nERR unknown\n"
    expect reply.is_closed()
    expect send("team", "FUNNELS") == "OK 0"
  })
}

test "a line that's too long closes the connection" {
  with_server(() => {
    reply = write_bytes("team", "DEFINE {"f".repeat(5_000)} a\n", 1s)
    expect reply.bytes() == "ERR long\n"
    expect reply.is_closed()
  })
}

test "an event that's sent again is recognized, even after a power failure" {
  with_server(() => {
    event = "ann 2020-03-01T10:00:00.000001Z land"
    expect send_events("app", [event, event]) == "OK accepted=1 late=0 repeated=1"

    restart_after_power_loss()
    expect send_events("team", [event, "ann 2020-03-01T10:00:00.000002Z land"])
      == "OK accepted=1 late=0 repeated=1"
  })
}

test "a batch with a bad event saves nothing, and none of its lines runs as a command" {
  with_server(() => {
    good = "ann 2020-03-01T10:00:00Z land"
    expect send_events("team", [good, "ann noon form", "DEFINE f a"]) == "ERR time event=2"
    expect send_events("app", [good]) == "OK accepted=1 late=0 repeated=0"
    expect send("team", "FUNNELS") == "OK 0"
  })
}

test "a batch that's cut off saves nothing" {
  with_server(() => {
    event = "ann 2020-03-01T10:00:00Z land"
    expect write_bytes("app", "EVENTS 2\n{event}\nann 2020-03-01T10:01:00Z fo", 1s).bytes() == ""
    close("app")
    expect send_events("app", [event]) == "OK accepted=1 late=0 repeated=0"
  })
}

test "a batch with no valid size closes the connection" {
  with_server(() => {
    reply = write_bytes("app", "EVENTS 1001\nFUNNELS\n", 1s)
    expect reply.bytes() == "ERR batch\n"
    expect reply.is_closed()
  })
}

test "a late event joins two visits, and the figures follow" {
  with_server(() => {
    expect send("team", "DEFINE signup land form done") == "OK"
    _ = send_events("app", ["ann 2020-03-01T10:50:00Z done", "ann 2020-03-01T10:00:00Z land"])
    expect send("team", "REPORT signup 2020-03-01")
      == "OK 3 provisional visits=2\nland visits=1\nform visits=0\ndone visits=0"

    _ = send_events("app", ["ann 2020-03-01T10:20:00Z form"])
    expect send("team", "REPORT signup 2020-03-01") == """
      OK 3 provisional visits=1
      land visits=1
      form visits=1 median_ms=1200000
      done visits=1 median_ms=1800000
      """
    expect send("team", "REPORT other 2020-03-01") == "ERR missing"
  })
}

test "a visit counts on the day that it starts, even in a funnel that's defined afterward" {
  with_server(() => {
    _ = send_events("app", ["ann 2020-03-02T00:00:00Z done", "bob 2020-03-02T00:00:00Z land"])
    _ = send_events("app", ["ann 2020-03-01T23:59:59Z land"])
    expect send("team", "DEFINE f land done") == "OK"
    expect send("team", "REPORT f 2020-03-01")
      == "OK 2 provisional visits=1\nland visits=1\ndone visits=1 median_ms=1000"
    expect send("team", "REPORT f 2020-03-02")
      == "OK 2 provisional visits=1\nland visits=1\ndone visits=0"
    expect send("team", "REPORT f 2020-03-01 2020-03-02")
      == "OK 2 provisional visits=2\nland visits=2\ndone visits=1 median_ms=1000"
  })
}

test "the earliest and latest times that can be written are counted" {
  with_server(() => {
    _ = send_events("app", ["ann 0000-01-01T00:00:00Z a", "ann 9999-12-31T23:59:59.999999Z a"])
    expect send("team", "DEFINE f a") == "OK"
    expect send("team", "REPORT f 0000-01-01 9999-12-31") == "OK 1 provisional visits=2\na visits=2"
  })
}

test "a report on the future shows the visits that a wrong clock sent there" {
  with_server(() => {
    expect send("team", "DEFINE signup land form done") == "OK"
    expect send_events("app", ["w 2026-04-05T10:00:00Z land", "w 2036-04-05T10:01:00Z form"])
      == "OK accepted=2 late=0 repeated=0"
    expect send("team", "REPORT signup 2030-01-01 9999-12-31")
      == "OK 3 provisional visits=1\nland visits=0\nform visits=0\ndone visits=0"
  })
}

test "a final day's figures don't change, though the next day's do" {
  with_server(() => {
    expect send("team", "DEFINE f land done") == "OK"
    _ = send_events("app", ["ann 2020-03-01T23:50:00Z land"])
    expect send("team", "FINALIZE 2020-03-01") == "OK"
    figures = "OK 2 final visits=1\nland visits=1\ndone visits=0"
    expect send("team", "REPORT f 2020-03-01") == figures

    restart_after_power_loss()
    batch: List<Text> = [
      "ann 2020-03-01T23:50:00Z land",
      "ann 2020-03-02T00:10:00Z done",
      "bob 2020-03-01T12:00:00Z land",
      "bob 2020-03-02T00:00:00Z land",
    ]
    expect send_events("team", batch) == "OK accepted=1 late=2 repeated=1"
    expect send_events("team", batch) == "OK accepted=0 late=0 repeated=4"
    expect send("team", "REPORT f 2020-03-01") == figures
    expect send("team", "REPORT f 2020-03-01 2020-03-02")
      == "OK 2 provisional visits=2\nland visits=2\ndone visits=0"
    expect send("team", "FINALIZE 9999-12-31") == "ERR early"
  })
}

test "a day can be made final once it's over by the server's clock, and no sooner" {
  with_server(() => {
    today = time.date(Clock.now())
    scenarios.move_clock(today.start_of_day() + 24h - 5s - Clock.now())
    expect send("team", "FINALIZE {today}") == "ERR early"
    scenarios.wait(5s)
    expect send("team", "FINALIZE {today}") == "OK"
  })
}

test "a late arrival is tallied once, under the day that it would have counted in" {
  with_server(() => {
    expect send("team", "DEFINE f land done") == "OK"
    _ = send_events("app", ["ann 2020-03-01T23:50:00Z land"])
    expect send("team", "FINALIZE 2020-03-01") == "OK"
    batch: List<Text> = [
      "ann 2020-03-02T00:10:00Z done",
      "bob 2020-03-01T12:00:00Z help",
      "cat 2020-02-29T12:00:00Z land",
    ]
    expect send_events("app", batch) == "OK accepted=0 late=3 repeated=0"
    expect send("team", "FINALIZE 2020-03-02") == "OK"
    expect send_events("app", batch) == "OK accepted=0 late=0 repeated=3"

    expect send("team", "LATE f 2020-03-01") == "OK 2 events=2\nland events=0\ndone events=1"
    expect send("team", "LATE f 2020-03-02") == "OK 2 events=0\nland events=0\ndone events=0"
    expect send("team", "LATE f 2020-02-01 2020-03-31")
      == "OK 2 events=3\nland events=1\ndone events=1"
  })
}

test "an app can only send events, and a reader can also read" {
  with_server(() => {
    expect send("team", "DEFINE f a") == "OK"
    expect send("reader", "AUTH {reader_token}") == "OK reader"
    for write in ["DEFINE g a", "FINALIZE 2020-03-01"] {
      for connection in ["app", "reader"] { expect send(connection, write) == "ERR denied" }
    }

    reads = [
      ("FUNNELS", "OK 1\nf a"),
      ("REPORT f 2020-03-01", "OK 1 provisional visits=0\na visits=0"),
      ("FOLLOW f 1 2020-03-01", "OK 1 provisional visitors=0\na visitors=0"),
      ("LATE f 2020-03-01", "OK 1 events=0\na events=0"),
    ]
    for (request, reply) in reads {
      expect send("app", request) == "ERR denied"
      expect send("reader", request) == reply
    }
  })
}

test "an app's replies don't depend on the funnels or on other visitors" {
  has_secrets = each(false, true)
  with_server(() => {
    if has_secrets {
      expect send("team", "DEFINE secret land done") == "OK"
      _ = send_events("team", ["ann 2020-03-01T23:50:00Z land", "ann 2020-03-02T10:00:00Z land"])
    }

    expect send("team", "FINALIZE 2020-03-01") == "OK"
    requests = [
      "FUNNELS",
      "REPORT secret 2020-03-01",
      "FOLLOW secret 1 2020-03-01",
      "LATE secret 2020-03-01",
      "DEFINE secret land",
      "FINALIZE 9999-12-31",
      "EXCLUDE ann",
    ]
    for request in requests { expect send("app", request) == "ERR denied" }

    batch: List<Text> = ["an 2020-03-02T00:10:00Z done", "anne 2020-03-02T10:00:00Z land"]
    expect send_events("app", batch) == "OK accepted=2 late=0 repeated=0"
  })
}

test "a wrong token closes the connection" {
  with_server(() => {
    reply = write_bytes("stranger", "AUTH guess\nAUTH {team_token}\n", 1s)
    expect reply.bytes() == "ERR token\n"
    expect reply.is_closed()
  })
}

test "the server doesn't start with a token that's for no role" {
  scenarios.run(main, autostart: false, settings: ["TOKENS=admin:{team_token}"], () => {
    result = scenarios.run_command("--listen 127.0.0.1:8090")
    expect result.exit_code == 2 and result.stderr.contains("named team or reader")
  })
}

// ## Following visitors

const events_with_returns: List<Text> = [
  "a 2026-03-01T10:00:00Z land",
  "a 2026-03-01T10:02:00Z form",
  "a 2026-03-01T13:02:00Z done",
  "b 2026-03-01T11:00:00Z land",
  "b 2026-03-01T11:01:00Z form",
  "b 2026-03-02T09:01:00Z done",
  "c 2026-03-01T12:00:00Z land",
  "c 2026-03-04T12:00:00Z land",
  "c 2026-03-04T12:03:00Z form",
  "c 2026-03-04T12:04:00Z done",
  "d 2026-03-01T08:00:00Z form",
  "d 2026-03-01T14:00:00Z land",
  "d 2026-03-02T14:00:00Z done",
  "e 2026-03-01T15:00:00Z help",
  "f 2026-03-01T23:50:00Z land",
  "f 2026-03-02T00:10:00Z form",
  "f 2026-03-02T00:20:00Z done",
]

// What FOLLOW says of March 1, after its label, with 0 days and with 1.
const figures_allowing_0_days = """
  visitors=6
  land visitors=5
  form visitors=3 returned=0 median_ms=120000
  done visitors=2 returned=1 median_ms=600000
  """

const figures_allowing_1_day = """
  visitors=6
  land visitors=5
  form visitors=3 returned=0 median_ms=120000
  done visitors=3 returned=2 median_ms=10800000
  """

const unreached_steps = "land visitors=0\nform visitors=0\ndone visitors=0"

fn with_returning_visitors(scenario: fn()) {
  with_server(() => {
    expect send("team", "DEFINE signup land form done") == "OK"
    expect send_events("team", events_with_returns) == "OK accepted=17 late=0 repeated=0"
    scenario()
  })
}

test "FOLLOW counts someone who comes back the same day, and REPORT doesn't" {
  with_returning_visitors(() => {
    expect send("team", "FOLLOW signup 0 2026-03-01")
      == "OK 3 provisional {figures_allowing_0_days}"
    expect send("team", "REPORT signup 2026-03-01") == """
      OK 3 provisional visits=8
      land visits=5
      form visits=3 median_ms=120000
      done visits=1 median_ms=600000
      """
  })
}

test "more days bring in someone who comes back after the period" {
  with_returning_visitors(() => {
    for days in [1, 2] {
      expect send("team", "FOLLOW signup {days} 2026-03-01")
        == "OK 3 provisional {figures_allowing_1_day}"
    }
  })
}

test "a visitor with two attempts counts once, by the furthest and then the earliest" {
  with_returning_visitors(() => {
    for (days, returned) in [(1, 0), (3, 1)] {
      expect send("team", "FOLLOW signup {days} 2026-03-01 2026-03-04") == """
        OK 3 provisional visitors=6
        land visitors=5
        form visitors=4 returned={returned} median_ms=120000
        done visitors=4 returned=2 median_ms=600000
        """
    }
  })
}

test "a period can have visitors and no attempts, or be at the calendar's end" {
  with_returning_visitors(() => {
    expect send("team", "FOLLOW signup 1 2026-03-02")
      == "OK 3 provisional visitors=2\n{unreached_steps}"
    expect send("team", "FOLLOW signup 30 9999-12-31")
      == "OK 3 provisional visitors=0\n{unreached_steps}"
  })
}

test "a visitor is followed from the earliest time that can be written to the latest" {
  with_server(() => {
    expect send("team", "DEFINE f a b") == "OK"
    _ = send_events("app", [
      "ann 0000-01-01T00:00:00Z a",
      "ann 9999-12-30T23:59:59.999999Z a",
      "ann 9999-12-31T23:59:59.999999Z b",
    ])
    expect send("team", "FOLLOW f 30 0000-01-01 9999-12-31")
      == "OK 2 provisional visitors=1\na visitors=1\nb visitors=1 returned=1 median_ms=86400000"
  })
}

test "a FOLLOW is final once the days after its period are too, and then never changes" {
  with_returning_visitors(() => {
    expect send("team", "FINALIZE 2026-03-01") == "OK"
    expect send("team", "FOLLOW signup 0 2026-03-01") == "OK 3 final {figures_allowing_0_days}"
    request = "FOLLOW signup 1 2026-03-01"
    expect send("team", request) == "OK 3 provisional {figures_allowing_1_day}"

    expect send_events("team", ["d 2026-03-02T13:00:00Z form", "e 2026-03-01T14:59:00Z land"])
      == "OK accepted=1 late=1 repeated=0"
    figures = """
      visitors=6
      land visitors=5
      form visitors=4 returned=1 median_ms=120000
      done visitors=4 returned=3 median_ms=3600000
      """
    expect send("team", request) == "OK 3 provisional {figures}"

    expect send("team", "FINALIZE 2026-03-02") == "OK"
    expect send("team", request) == "OK 3 final {figures}"
    expect send_events("team", ["c 2026-03-02T12:00:00Z form"]) == "OK accepted=0 late=1 repeated=0"
    expect send("team", request) == "OK 3 final {figures}"

    restart_after_power_loss()
    expect send("team", request) == "OK 3 final {figures}"
    expect send("team", "FOLLOW signup 30 9999-12-31")
      == "OK 3 provisional visitors=0\n{unreached_steps}"
    expect send("reader", request) == "ERR denied"
    expect send("reader", "AUTH {reader_token}") == "OK reader"
    expect send("reader", request) == "OK 3 final {figures}"
  })
}

test "a FOLLOW that's refused leaves the connection open" {
  with_returning_visitors(() => {
    for days in ["31 ", "-1 ", ""] {
      expect send("team", "FOLLOW signup {days}2026-03-01") == "ERR args"
    }

    expect send("team", "FOLLOW nope 1 2026-03-01") == "ERR missing"
    expect send("team", "FOLLOW signup 1 2026-03-02 2026-03-01") == "ERR day"
    expect send("team", "FOLLOW signup 0 2026-03-01")
      == "OK 3 provisional {figures_allowing_0_days}"
  })
}

// ## Excluding visitors

const events_with_tester: List<Text> = [
  "g 2026-03-10T09:00:00Z land",
  "g 2026-03-10T09:04:00Z form",
  "h 2026-03-10T10:00:00Z land",
  "h 2026-03-10T10:06:00Z form",
  "h 2026-03-11T10:06:00Z done",
  "qa 2026-03-10T11:00:00Z land",
  "qa 2026-03-10T11:00:01Z form",
  "qa 2026-03-10T11:00:02Z done",
  "qa 2026-03-10T12:00:00Z land",
  "qa 2026-03-10T12:00:01Z form",
  "qa2 2026-03-10T13:00:00Z land",
]

// What REPORT says of March 10, after its label, with the tester and without.
const report_with_tester = """
  visits=5
  land visits=5
  form visits=4 median_ms=1000
  done visits=1 median_ms=1000
  """

const report_without_tester =
  "visits=3\nland visits=3\nform visits=2 median_ms=240000\ndone visits=0"

fn with_tester(scenario: fn()) {
  with_server(() => {
    for write in ["DEFINE signup land form done", "FINALIZE 2026-03-02"] {
      expect send("team", write) == "OK"
    }

    expect send_events("team", events_with_tester) == "OK accepted=11 late=0 repeated=0"
    scenario()
  })
}

fn expect_no_tester(label: Str) {
  expect send("team", "REPORT signup 2026-03-10") == "OK 3 {label} {report_without_tester}"
  expect send("team", "FOLLOW signup 1 2026-03-10") == """
    OK 3 {label} visitors=3
    land visitors=3
    form visitors=2 returned=0 median_ms=240000
    done visitors=1 returned=1 median_ms=86400000
    """
}

test "an EXCLUDE that's refused changes nothing, and leaves the connection open" {
  with_tester(() => {
    expect send("reader", "AUTH {reader_token}") == "OK reader"
    refusals: List<(Text, List<u8>, Text)> = [
      ("reader", concat(["EXCLUDE qa\n"]), "denied"),
      ("app", concat(["EXCLUDE qa\n"]), "denied"),
      ("team", concat(["EXCLUDE\n"]), "args"),
      ("team", concat(["EXCLUDE qa qa2\n"]), "args"),
      ("team", concat(["EXCLUDE {"q".repeat(65)}\n"]), "name"),
      ("team", concat(["EXCLUDE qa", [0xff], "\n"]), "name"),
    ]
    for (connection, line, reason) in refusals {
      reply = write_bytes(connection, line, 1s)
      expect reply.bytes() == "ERR {reason}\n" and not reply.is_closed()
    }

    expect send("team", "REPORT signup 2026-03-10") == "OK 3 provisional {report_with_tester}"
  })
}

test "EXCLUDE leaves out just that token's visits, old and new, in every funnel and for good" {
  with_tester(() => {
    expect send("team", "EXCLUDE qa") == "OK"
    expect_no_tester("provisional")
    expect send_events("team", ["qa 2026-03-10T14:00:00Z land", "qa 2026-03-10T11:00:00Z land"])
      == "OK accepted=1 late=0 repeated=1"
    expect_no_tester("provisional")

    expect send("team", "EXCLUDE bot") == "OK"
    expect send_events("team", ["bot 2026-03-10T15:00:00Z land", "i 2026-03-10T15:00:00Z land"])
      == "OK accepted=2 late=0 repeated=0"
    request = "REPORT signup 2026-03-10"
    one_more = "visits=4\nland visits=4\nform visits=2 median_ms=240000\ndone visits=0"
    expect send("team", request) == "OK 3 provisional {one_more}"

    for token in ["QA2", "q"] { expect send("team", "EXCLUDE {token}") == "OK" }
    expect send("team", request) == "OK 3 provisional {one_more}"
    expect send("team", "EXCLUDE qa2") == "OK"
    expect send("team", request) == "OK 3 provisional {report_without_tester}"

    for write in ["DEFINE short land done", "EXCLUDE qa"] { expect send("team", write) == "OK" }
    short = "OK 2 provisional visits=3\nland visits=3\ndone visits=0"
    expect send("team", "REPORT short 2026-03-10") == short
    restart_after_power_loss()
    expect send("team", "REPORT short 2026-03-10") == short
  })
}

test "an excluded visitor stays out once the day is final, and LATE still counts them" {
  with_tester(() => {
    for write in ["EXCLUDE qa", "FINALIZE 2026-03-11"] { expect send("team", write) == "OK" }
    expect_no_tester("final")
    expect send("team", "EXCLUDE qa") == "OK"
    expect send_events("app", ["qa 2026-03-10T12:00:02Z done"]) == "OK accepted=0 late=1 repeated=0"
    expect_no_tester("final")
    expect send("team", "LATE signup 2026-03-10")
      == "OK 3 events=1\nland events=0\nform events=0\ndone events=1"
  })
}

test "a visit that was already final stays whole after an EXCLUDE, and later visits go" {
  with_server(() => {
    expect send("team", "DEFINE f land form done") == "OK"
    _ = send_events("app", [
      "qa 2020-03-01T23:59:59Z land",
      "qa 2020-03-02T00:00:00Z form",
      "qa 2020-03-02T10:00:00Z done",
    ])
    for write in ["FINALIZE 2020-03-01", "EXCLUDE qa"] { expect send("team", write) == "OK" }

    restart_after_power_loss()
    visit = "visits=1\nland visits=1\nform visits=1 median_ms=1000\ndone visits=0"
    expect send("team", "REPORT f 2020-03-01") == "OK 3 final {visit}"
    expect send("team", "REPORT f 2020-03-01 2020-03-02") == "OK 3 provisional {visit}"

    visitor = """
      visitors=1
      land visitors=1
      form visitors=1 returned=0 median_ms=1000
      done visitors=0
      """
    expect send("team", "FOLLOW f 0 2020-03-01") == "OK 3 final {visitor}"
    expect send("team", "FOLLOW f 1 2020-03-01") == "OK 3 provisional {visitor}"
    expect send("team", "FOLLOW f 0 2020-03-02")
      == "OK 3 provisional visitors=0\nland visitors=0\nform visitors=0\ndone visitors=0"
  })
}

// ## Against the model

fn day_text(day: Int) -> Text { "{time.date(Moment.epoch() + 24h * day)}" }

// Sends the clicks as one batch, and checks the receipt.
fn send_clicks(clicks: [Click], edit model: Model) {
  var arrivals = List<Text>()
  for click in clicks { arrivals.push(model.record(click).name) }
  counts =
    ["accepted", "late", "repeated"].map(kind => "{kind}={arrivals.count(name => name == kind)}")
  lines =
    clicks.map(click => "{click.person.name} {Moment.epoch() + 1us * click.at} {click.page.name}")
  expect send_events("team", lines) == "OK {counts.join(" ")}"
}

// This covers what the proofs stop short of: reading the requests, and the store's own index.
test "the whole server agrees with the model, through power failures" (rounds: LongRounds) {
  set_time_limit(120s)
  compare_with_model(rounds, [])
}

test "the whole server agrees with the model, as visitors are excluded" (
  rounds: LongRounds,
  exclusions: Exclusions,
) {
  set_time_limit(120s)
  compare_with_model(rounds, exclusions)
}

fn compare_with_model(rounds: LongRounds, exclusions: [(Person, RoundNumber)]) {
  with_server(() => {
    for (name, steps) in model_funnels {
      expect send("team", "DEFINE {name} {steps.map(step => step.name).join(" ")}") == "OK"
    }

    var model = Model {}
    for number, round in rounds {
      clicks = round.all_clicks()
      if not clicks.is_empty() { send_clicks(clicks, edit model) }
      if round.then_finalize is some(day) {
        expect send("team", "FINALIZE {day_text(day)}") == "OK"
        model.finalize(day)
      }

      for (person, after) in exclusions {
        if after != number { continue }
        expect send("team", "EXCLUDE {person.name}") == "OK"
        model.exclude(person)
      }

      if number % 2 == 1 { restart_after_power_loss() }

      (one, other) = round.asked
      for (first, last) in [(min(one, other), max(one, other)), (-3, 4)] {
        for (name, steps) in model_funnels {
          asked = "{name} {day_text(first)} {day_text(last)}"
          expect send("team", "REPORT {asked}") == model.report(steps, first, last)
          expect send("team", "LATE {asked}") == model.late_report(steps, first, last)
          for days in 0..=2 {
            expect send("team", "FOLLOW {name} {days} {day_text(first)} {day_text(last)}")
              == model.follow(steps, days, first, last)
          }
        }
      }
    }
  })
}

// ## Races and failures

// Without the bridge, the other two are separate visits.
const landing: Text = "ann 2020-03-01T10:00:00Z land"
const bridge: Text = "ann 2020-03-01T10:25:00Z help"
const finish: Text = "ann 2020-03-01T10:50:00Z done"

// What REPORT says of their day, after its label.
const report_when_bridged = "visits=1\nland visits=1\ndone visits=1 median_ms=3000000"
const report_when_apart = "visits=2\nland visits=1\ndone visits=0"
const report_when_excluded = "visits=0\nland visits=0\ndone visits=0"

// Sends the two ends of the visit, and leaves out the event that bridges them.
fn set_up_two_visits() {
  expect send("team", "DEFINE f land done") == "OK"
  _ = send_events("team", [landing, finish])
}

test "the parts of a visit that several apps send at once are joined" {
  with_server(() => {
    expect send("team", "DEFINE f land done") == "OK"
    events = [landing, bridge, finish, landing]
    _ = simulate(only: [], () => tasks.map_index(4, i => send_events("app{i}", [events[i]])))
    expect send("team", "REPORT f 2020-03-01") == "OK 2 provisional {report_when_bridged}"
  })
}

test "an event that races with FINALIZE is either in the figures or late" {
  with_server(() => {
    set_up_two_visits()
    (receipt, declared) = simulate(
      only: [],
      () => tasks.all(
        () => send_events("app", [bridge]),
        () => send("team", "FINALIZE 2020-03-01\nREPORT f 2020-03-01"),
      ),
    )

    is_late = receipt == "OK accepted=0 late=1 repeated=0"
    expect is_late or receipt == "OK accepted=1 late=0 repeated=0"
    figures = "OK 2 final {if is_late { report_when_apart } else { report_when_bridged }}"
    expect declared == "OK\n{figures}"
    expect send("team", "REPORT f 2020-03-01") == figures
    expect send("team", "LATE f 2020-03-01").starts_with("OK 2 events={Int(is_late)}\n")
  })
}

test "a return that races with FINALIZE is either in a final FOLLOW for good, or never" {
  with_server(() => {
    expect send("team", "DEFINE f land done") == "OK"
    _ = send_events("team", [landing])
    (receipt, declared) = simulate(
      only: [],
      () => tasks.all(
        () => send_events("app", ["ann 2020-03-02T10:00:00Z done"]),
        () => send("team", "FINALIZE 2020-03-02\nFOLLOW f 1 2020-03-01"),
      ),
    )

    is_late = receipt == "OK accepted=0 late=1 repeated=0"
    expect is_late or receipt == "OK accepted=1 late=0 repeated=0"
    done = if is_late { "0" } else { "1 returned=1 median_ms=86400000" }
    figures = "OK 2 final visitors=1\nland visitors=1\ndone visitors={done}"
    expect declared == "OK\n{figures}"
    expect send("team", "FOLLOW f 1 2020-03-01") == figures
  })
}

test "when EXCLUDE races with FINALIZE, a final report is still the same for good" {
  with_server(() => {
    set_up_two_visits()
    for connection in ["a", "b"] { sign_in(connection) }
    (one, other, declared) = simulate(
      only: [],
      () => tasks.all(
        () => send("a", "EXCLUDE ann"),
        () => send("b", "EXCLUDE ann"),
        () => send("team", "FINALIZE 2020-03-01\nREPORT f 2020-03-01"),
      ),
    )

    expect one == "OK" and other == "OK"
    figures = send("team", "REPORT f 2020-03-01")
    expect declared == "OK\n{figures}"
    expect figures == "OK 2 final {report_when_apart}"
      or figures == "OK 2 final {report_when_excluded}"
  })
}

// This runs many times, each with a different fault inside `simulate`.
test "whatever fails, a batch is saved whole or not at all, and is safe to send again" {
  with_server(() => {
    set_up_two_visits()
    batch: List<Text> = [bridge, "ann 2020-03-01T10:01:00Z help"]
    reply = simulate(() => send_events("app", batch))

    retry = send_events("again", batch)
    was_dropped = retry == "OK accepted=2 late=0 repeated=0" and not reply.starts_with("OK")
    expect was_dropped or retry == "OK accepted=0 late=0 repeated=2"
    restart_after_power_loss()
    expect send("team", "REPORT f 2020-03-01") == "OK 2 provisional {report_when_bridged}"
  })
}

test "whatever fails, a day that was confirmed or shown as final stays so" {
  with_server(() => {
    set_up_two_visits()
    reply = simulate(() => send("team", "FINALIZE 2020-03-01"))
    sign_in("other")
    shown = send("other", "REPORT f 2020-03-01")
    is_final = shown == "OK 2 final {report_when_apart}"
    expect is_final or (shown == "OK 2 provisional {report_when_apart}" and reply != "OK")

    restart_after_power_loss()
    _ = send_events("team", [bridge])
    if is_final { expect send("team", "REPORT f 2020-03-01") == shown }
  })
}

test "whatever fails, an EXCLUDE that was confirmed is never lost, and is safe to send again" {
  with_server(() => {
    set_up_two_visits()
    reply = simulate(() => send("team", "EXCLUDE ann"))

    restart_after_power_loss()
    shown = send("team", "REPORT f 2020-03-01")
    was_dropped = shown == "OK 2 provisional {report_when_apart}" and reply != "OK"
    expect was_dropped or shown == "OK 2 provisional {report_when_excluded}"
    expect send("team", "EXCLUDE ann") == "OK"
    expect send("team", "REPORT f 2020-03-01") == "OK 2 provisional {report_when_excluded}"
  })
}

test "a batch that can't be saved is refused, and reads go on" {
  with_server(() => {
    set_up_two_visits()
    set_disk_fault(:full)
    expect send_events("app", [bridge]) == "ERR down"
    expect send("team", "REPORT f 2020-03-01") == "OK 2 provisional {report_when_apart}"

    set_disk_fault(:ok)
    expect send_events("app", [bridge]) == "OK accepted=1 late=0 repeated=0"
  })
}

// ## Long reads

type Read = report | follow | late

table request_for(read: Read) -> Str {
  :report => "REPORT f 2020-03-01 2020-03-02"
  :follow => "FOLLOW f 0 2020-03-01 2020-03-02"
  :late   => "LATE f 2020-03-01 2020-03-02"
}

// What it says of the saved crowd, in which this many of the second day's visitors aren't excluded.
table reply_to(read: Read, count: Int) -> Text {
  :report | _ => "OK 1 provisional visits={count}\nland visits={count}"
  :follow | _ => "OK 1 provisional visitors={count}\nland visitors={count}"
  :late   | _ => "OK 1 events=500\nland events=500"
}

// Saves 500 late events and 500 visits in the store's files, and restarts so that none is cached.
// A stalled disk can then make a read take as long as a test likes.
fn with_saved_crowd(scenario: fn()) {
  with_server(() => {
    for write in ["DEFINE f land", "FINALIZE 2020-03-01"] { expect send("team", write) == "OK" }
    events = List.filled_by(1_000, i => "v{i / 2} 2020-03-0{1 + i % 2}T10:00:00Z land")
    expect send_events("team", events) == "OK accepted=500 late=500 repeated=0"
    scenarios.wait(2m, jumps: 10)
    scenarios.send_sigterm()
    start_again()
    scenario()
  })
}

test "a reader who waits gets the figures of one moment, however long the read takes" {
  (read, delay, is_changed) = (each(Read.all), each(10s, 90s, 5m), each(false, true))
  with_saved_crowd(() => {
    sign_in("writer")
    set_disk_fault(:stalled("data/store"))
    expect send("team", request_for(read)) == ""
    if is_changed { _ = write_bytes("writer", "EXCLUDE v0\n", 1s) }
    scenarios.wait(delay)
    set_disk_fault(:ok)

    reply = write_bytes("team", "", 10s).bytes().utf8_lossy().trim_end()
    expect reply == reply_to(read, 500) or (is_changed and reply == reply_to(read, 499))
    expect send("team", "FUNNELS") == "OK 1\nf land"
  })
}

test "a read of damaged data gets ERR down at once" {
  sim.allow_panics(1)  // That's how the store ends the read, so a second try would fail this test.
  read = each(Read.all)
  with_saved_crowd(() => {
    scenarios.main_host().edit_disk(disk => {
      for name in disk.files.keys().filter(name => name.ends_with(".table")) {
        for edit byte in disk.files[name] { byte = ~byte }
      }
    })

    expect write_bytes("team", "{request_for(read)}\n", 500ms).bytes() == "ERR down\n"
  })
}
