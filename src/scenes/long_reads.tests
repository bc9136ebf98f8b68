// Reads that are held up, or that meet damaged data.
import sim
import server/scenarios { set_disk_fault, write_bytes }
import /src/main { send, send_events, sign_in, start_again, with_server }

with scenarios

type Read = report | follow | late

table request_for(read: Read) -> Str {
  :report => "REPORT f 2020-03-01 2020-03-02"
  :follow => "FOLLOW f 0 2020-03-01 2020-03-02"
  :late   => "LATE f 2020-03-01 2020-03-02"
}

// What it says of the saved crowd, in which this many of the second day's visitors aren't excluded.
table reply_to(read: Read, count: Int) -> Text {
  :report | _ => "OK 1 provisional visits={count}\nland visits={count}"
  :follow | _ => "OK 1 provisional visitors={count}\nland visitors={count}"
  :late   | _ => "OK 1 events=500\nland events=500"
}

// Saves 500 late events and 500 visits in the store's files, and restarts so that none is cached.
// A stalled disk can then make a read take as long as a test likes.
fn with_saved_crowd(scenario: fn()) {
  with_server(() => {
    for write in ["DEFINE f land", "FINALIZE 2020-03-01"] { expect send("team", write) == "OK" }
    events = List.filled_by(1_000, i => "v{i / 2} 2020-03-0{1 + i % 2}T10:00:00Z land")
    expect send_events("team", events) == "OK accepted=500 late=500 repeated=0"
    scenarios.wait(2m, jumps: 10)
    scenarios.send_sigterm()
    start_again()
    scenario()
  })
}

test "a reader who waits gets the figures of one moment, however long the read takes" {
  (read, delay, is_changed) = (each(Read.all), each(10s, 90s, 5m), each(false, true))
  with_saved_crowd(() => {
    sign_in("writer")
    set_disk_fault(:stalled("data/store"))
    expect send("team", request_for(read)) == ""
    if is_changed { _ = write_bytes("writer", "EXCLUDE v0\n", 1s) }
    scenarios.wait(delay)
    set_disk_fault(:ok)

    reply = write_bytes("team", "", 10s).bytes().utf8_lossy().trim_end()
    expect reply == reply_to(read, 500) or (is_changed and reply == reply_to(read, 499))
    expect send("team", "FUNNELS") == "OK 1\nf land"
  })
}

test "a read of damaged data gets ERR down at once" {
  sim.allow_panics(1)  // That's how the store ends the read, so a second try would fail this test.
  read = each(Read.all)
  with_saved_crowd(() => {
    scenarios.main_host().edit_disk(disk => {
      for name in disk.files.keys().filter(name => name.ends_with(".table")) {
        for edit byte in disk.files[name] { byte = ~byte }
      }
    })

    expect write_bytes("team", "{request_for(read)}\n", 500ms).bytes() == "ERR down\n"
  })
}
