// What FOLLOW says of visitors who come back.
import server/scenarios
import /src/main { reader_token, restart_after_power_loss, send, send_events, with_server }

with scenarios

const events_with_returns: List<Text> = [
  "a 2026-03-01T10:00:00Z land",
  "a 2026-03-01T10:02:00Z form",
  "a 2026-03-01T13:02:00Z done",
  "b 2026-03-01T11:00:00Z land",
  "b 2026-03-01T11:01:00Z form",
  "b 2026-03-02T09:01:00Z done",
  "c 2026-03-01T12:00:00Z land",
  "c 2026-03-04T12:00:00Z land",
  "c 2026-03-04T12:03:00Z form",
  "c 2026-03-04T12:04:00Z done",
  "d 2026-03-01T08:00:00Z form",
  "d 2026-03-01T14:00:00Z land",
  "d 2026-03-02T14:00:00Z done",
  "e 2026-03-01T15:00:00Z help",
  "f 2026-03-01T23:50:00Z land",
  "f 2026-03-02T00:10:00Z form",
  "f 2026-03-02T00:20:00Z done",
]

// What FOLLOW says of March 1, after its label, with 0 days and with 1.
const figures_allowing_0_days = """
  visitors=6
  land visitors=5
  form visitors=3 returned=0 median_ms=120000
  done visitors=2 returned=1 median_ms=600000
  """

const figures_allowing_1_day = """
  visitors=6
  land visitors=5
  form visitors=3 returned=0 median_ms=120000
  done visitors=3 returned=2 median_ms=10800000
  """

const unreached_steps = "land visitors=0\nform visitors=0\ndone visitors=0"

fn with_returning_visitors(scenario: fn()) {
  with_server(() => {
    expect send("team", "DEFINE signup land form done") == "OK"
    expect send_events("team", events_with_returns) == "OK accepted=17 late=0 repeated=0"
    scenario()
  })
}

test "FOLLOW counts someone who comes back the same day, and REPORT doesn't" {
  with_returning_visitors(() => {
    expect send("team", "FOLLOW signup 0 2026-03-01")
      == "OK 3 provisional {figures_allowing_0_days}"
    expect send("team", "REPORT signup 2026-03-01") == """
      OK 3 provisional visits=8
      land visits=5
      form visits=3 median_ms=120000
      done visits=1 median_ms=600000
      """
  })
}

test "more days bring in someone who comes back after the period" {
  with_returning_visitors(() => {
    for days in [1, 2] {
      expect send("team", "FOLLOW signup {days} 2026-03-01")
        == "OK 3 provisional {figures_allowing_1_day}"
    }
  })
}

test "a visitor with two attempts counts once, by the furthest and then the earliest" {
  with_returning_visitors(() => {
    for (days, returned) in [(1, 0), (3, 1)] {
      expect send("team", "FOLLOW signup {days} 2026-03-01 2026-03-04") == """
        OK 3 provisional visitors=6
        land visitors=5
        form visitors=4 returned={returned} median_ms=120000
        done visitors=4 returned=2 median_ms=600000
        """
    }
  })
}

test "a period can have visitors and no attempts, or be at the calendar's end" {
  with_returning_visitors(() => {
    expect send("team", "FOLLOW signup 1 2026-03-02")
      == "OK 3 provisional visitors=2\n{unreached_steps}"
    expect send("team", "FOLLOW signup 30 9999-12-31")
      == "OK 3 provisional visitors=0\n{unreached_steps}"
  })
}

test "a visitor is followed from the earliest time that can be written to the latest" {
  with_server(() => {
    expect send("team", "DEFINE f a b") == "OK"
    _ = send_events("app", [
      "ann 0000-01-01T00:00:00Z a",
      "ann 9999-12-30T23:59:59.999999Z a",
      "ann 9999-12-31T23:59:59.999999Z b",
    ])
    expect send("team", "FOLLOW f 30 0000-01-01 9999-12-31")
      == "OK 2 provisional visitors=1\na visitors=1\nb visitors=1 returned=1 median_ms=86400000"
  })
}

test "a FOLLOW is final once the days after its period are too, and then never changes" {
  with_returning_visitors(() => {
    expect send("team", "FINALIZE 2026-03-01") == "OK"
    expect send("team", "FOLLOW signup 0 2026-03-01") == "OK 3 final {figures_allowing_0_days}"
    request = "FOLLOW signup 1 2026-03-01"
    expect send("team", request) == "OK 3 provisional {figures_allowing_1_day}"

    expect send_events("team", ["d 2026-03-02T13:00:00Z form", "e 2026-03-01T14:59:00Z land"])
      == "OK accepted=1 late=1 repeated=0"
    figures = """
      visitors=6
      land visitors=5
      form visitors=4 returned=1 median_ms=120000
      done visitors=4 returned=3 median_ms=3600000
      """
    expect send("team", request) == "OK 3 provisional {figures}"

    expect send("team", "FINALIZE 2026-03-02") == "OK"
    expect send("team", request) == "OK 3 final {figures}"
    expect send_events("team", ["c 2026-03-02T12:00:00Z form"]) == "OK accepted=0 late=1 repeated=0"
    expect send("team", request) == "OK 3 final {figures}"

    restart_after_power_loss()
    expect send("team", request) == "OK 3 final {figures}"
    expect send("team", "FOLLOW signup 30 9999-12-31")
      == "OK 3 provisional visitors=0\n{unreached_steps}"
    expect send("reader", request) == "ERR denied"
    expect send("reader", "AUTH {reader_token}") == "OK reader"
    expect send("reader", request) == "OK 3 final {figures}"
  })
}

test "a FOLLOW that's refused leaves the connection open" {
  with_returning_visitors(() => {
    for days in ["31 ", "-1 ", ""] {
      expect send("team", "FOLLOW signup {days}2026-03-01") == "ERR args"
    }

    expect send("team", "FOLLOW nope 1 2026-03-01") == "ERR missing"
    expect send("team", "FOLLOW signup 1 2026-03-02 2026-03-01") == "ERR day"
    expect send("team", "FOLLOW signup 0 2026-03-01")
      == "OK 3 provisional {figures_allowing_0_days}"
  })
}
