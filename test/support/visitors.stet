// The crowds of visitors that several scripts save.
import net
import time
import ./client { expect_reply, send_batch }

// The start of the day that a script's visitors come on, unless it chooses another.
pub const midnight = time.Date { year: 2020, month: 3, day: 1 }.start_of_day()

// Saves this many thousands of visitors, who each take the three steps of `signup` on that day.
pub fn save_signups(port: net.Port, thousands: Int, day: Str) {
  expect_reply(port, "DEFINE signup land form done", ["OK"])
  steps = [("10:00", "land"), ("10:01", "form"), ("10:03", "done")]
  for batch in 0..3 * thousands {
    send_batch(port, batch, i => "v{i / 3} {day}T{steps[i % 3].0}:00Z {steps[i % 3].1}")
  }
}

// What REPORT says of those visitors.
pub fn signups_report(count: Int) -> List<Text> {
  [
    "OK 3 provisional visits={count}",
    "land visits={count}",
    "form visits={count} median_ms=60000",
    "done visits={count} median_ms=120000",
  ]
}

// Saves 5,000 visitors, who each take `step0` at `midnight`. Visitor number n comes back for
// `step1` after 30 days and n milliseconds.
pub fn save_returning_visitors(port: net.Port) {
  for batch in 0..10 {
    send_batch(port, batch, i => {
      (visitor, step) = (i / 2, i % 2)
      "visitor{visitor} {midnight + (24h * 30 + 1ms * visitor) * step} step{step}"
    })
  }
}
