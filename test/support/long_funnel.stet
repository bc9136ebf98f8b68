// A funnel with the most steps that are allowed, and what REPORT and FOLLOW say of it on days that
// aren't final.
import net
import ./client { expect_reply }

pub const steps: List<Text> = List.filled_by(32, i => "step{i}")

pub fn define(port: net.Port) { expect_reply(port, "DEFINE long {steps.join(" ")}", ["OK"]) }

// Every visit took all of the steps, with the same median delay before each.
pub fn report(visits: Int, median: Duration, names: [Text] = steps) -> List<Text> {
  reply("visits", visits, "median_ms={median.ms()}", names.size, names)
}

// Every visitor took the first `steps_taken` of the steps, with the same figures for each.
pub fn follow(
  visitors: Int,
  returned: Int,
  median: Duration,
  steps_taken: Int = 32,
  names: [Text] = steps,
) -> List<Text> {
  reply("visitors", visitors, "returned={returned} median_ms={median.ms()}", steps_taken, names)
}

fn reply(unit: Str, count: Int, delay: Str, steps_taken: Int, names: [Text]) -> List<Text> {
  var lines: List<Text> = ["OK 32 provisional {unit}={count}", "{names[0]} {unit}={count}"]
  for name in names[1..steps_taken] { lines.push("{name} {unit}={count} {delay}") }
  for name in names[steps_taken..] { lines.push("{name} {unit}=0") }
  lines
}
