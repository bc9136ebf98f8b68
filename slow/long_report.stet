// Checks that the built server finishes long reports while the store compacts its files, which it
// does a minute after it starts. This takes some minutes. README.md says how to run it.
import exec
import settings
import tasks
import /test/client {
  expect_reply, save_signups, signups_report, start_server, while_an_app_writes,
}

const follow: List<Text> = [
  "OK 3 provisional visitors=2000000",
  "land visitors=2000000",
  "form visitors=2000000 returned=0 median_ms=60000",
  "done visitors=2000000 returned=0 median_ms=120000",
]

fn main() {
  port = settings.port("PORT") else panic("PORT isn't set")
  first = start_server(port, "1G")
  save_signups(port, 2_000, "2026-03-20")
  if exec.stop(first, :term, 10s) is not :exited(0) { panic("the server didn't stop cleanly") }

  second = start_server(port, "1G")
  started = Clock.monotonic()
  reads: List<(Text, List<Text>)> = [
    ("REPORT signup 2026-03-20", signups_report(2_000_000)),
    ("FOLLOW signup 1 2026-03-20", follow),
  ]
  while_an_app_writes(port, "2026-03-21", () => {
    _ = tasks.map(reads, ((request, reply)) => {
      while Clock.monotonic() - started < 80s { expect_reply(port, request, reply) }
    })
  })

  if exec.stop(second, :term, 10s) is not :exited(0) { panic("the server didn't stop cleanly") }
}
