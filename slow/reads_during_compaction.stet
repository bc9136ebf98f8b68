// Checks that the built server finishes long reports while the store compacts its files, which it
// does a minute after it starts. This takes some minutes. README.md says how to run it.
import tasks
import /test/support/apps { while_an_app_writes }
import /test/support/client { expect_reply }
import /test/support/program { free_port, start_server, stop_server }
import /test/support/visitors { save_signups, signups_report }

const follow: List<Text> = [
  "OK 3 provisional visitors=2000000",
  "land visitors=2000000",
  "form visitors=2000000 returned=0 median_ms=60000",
  "done visitors=2000000 returned=0 median_ms=120000",
]

fn main() {
  port = free_port()
  first = start_server(port, "1G")
  save_signups(port, 2_000, "2026-03-20")
  stop_server(first)

  second = start_server(port, "1G")
  started = Clock.monotonic()
  reads: List<(Text, List<Text>)> = [
    ("REPORT signup 2026-03-20", signups_report(2_000_000)),
    ("FOLLOW signup 1 2026-03-20", follow),
  ]
  while_an_app_writes(port, "2026-03-21", () => {
    _ = tasks.map(reads, ((request, reply)) => {
      while Clock.monotonic() - started < 80s { expect_reply(port, request, reply) }
    })
  })

  stop_server(second)
}
