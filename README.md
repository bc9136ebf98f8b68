# Signup Funnel Counter
This server shows a product team where people abandon its signup. Apps send it anonymous events over TCP, late and in any order. It groups each visitor's events into visits, which end after more than 30 minutes of silence. It then counts how far the visits got through a *funnel*, which is a list of steps that the team defines.

Once the team declares a day final, that day's figures never change, and events that come too late for it are tallied separately. The server can also follow visitors from one visit to the next, and leave out testers and bots.

## Running it
Build the server and start it. It keeps its data in the folder that `--data` names.

    stet build
    TOKENS=team:change-this-team-token,reader:change-this-reader-token tmp/main --listen 127.0.0.1:7000 --data data

The team's token allows every request, and the reader's allows reading the figures. Apps need no token. For real use, make each token from 16 random bytes.

Any client that sends lines can talk to the server, such as `nc 127.0.0.1 7000`. To try it with bash alone, paste this into a second terminal:

    exec 3<>/dev/tcp/127.0.0.1/7000
    cat >&3 <<'END'
    AUTH change-this-team-token
    DEFINE signup land form done
    EVENTS 4
    k3f9 2026-03-01T10:45:00Z done
    k3f9 2026-03-01T10:00:00Z land
    x7a2 2026-03-01T11:00:00Z land
    x7a2 2026-03-01T11:01:00Z done
    EVENTS 1
    k3f9 2026-03-01T10:20:00Z form
    FINALIZE 2026-03-01
    EVENTS 1
    x7a2 2026-03-01T11:00:30Z form
    REPORT signup 2026-03-01
    LATE signup 2026-03-01
    END
    head -n 14 <&3

With a new data folder, it prints these replies:

    OK team
    OK
    OK accepted=4 late=0 repeated=0
    OK accepted=1 late=0 repeated=0
    OK
    OK accepted=0 late=1 repeated=0
    OK 3 final visits=2
    land visits=2
    form visits=1 median_ms=1200000
    done visits=1 median_ms=1500000
    OK 3 events=1
    land events=0
    form events=1
    done events=0

The second batch joined k3f9's two visits into one, which reached the form in 20 minutes and finished 25 minutes later. The third batch came after the day was final. So x7a2 still counts as having skipped the form, and only LATE shows that event.

### Taking a safe copy
1. Stop the server with SIGTERM, and wait until it has exited with code 0.
2. Copy the whole data folder, as with `cp -a data copy`, and check that the copy succeeded.
3. Start the server again. Apps can safely resend the batches that got no reply.

**Don't copy the folder of a server that's running, or that was killed.** After a crash, start it and stop it cleanly first. If such a copy's log is cut short, that looks just like a crash in mid-write, so the server may start from it without the later writes. Events and exclusions can then be missing, and **a final day can be provisional again, with other figures.** After a clean stop, the server notices a log that's cut short, and exits with code 4.

## The protocol
| Request | Who | What it does |
|-|-|-|
| `EVENTS n`, then n lines of `visitor time name` | anyone | Saves 1 to 1,000 events, all or none. A time is in RFC 3339. |
| `AUTH token` | anyone | Signs this connection in as `team` or `reader`. |
| `DEFINE funnel step…` | team | Defines a funnel of 1 to 32 different event names. It covers earlier days too, and can't be changed or removed. There can be 1,000. |
| `FINALIZE day` | team | Makes a day that's over final, with all the days before it. That can't be undone, so first leave time for delayed batches. |
| `EXCLUDE visitor` | team | Leaves a visitor out of REPORT and FOLLOW, on every day that isn't final yet. There's no request to undo it. |
| `FUNNELS` | team, reader | Lists the funnels and their steps. |
| `REPORT funnel day [last-day]` | team, reader | Gives the number of visits, and how many reached each step. The figures are `final` if all of the days are, and otherwise `provisional`. |
| `FOLLOW funnel days day [last-day]` | team, reader | Gives the number of different visitors, and how many reached each step if they're allowed 0 to 30 more days to come back. The figures are `final` if the period and those days after it all are. |
| `LATE funnel day [last-day]` | team, reader | Counts the events that came too late for those days, in all and for each step. |

- Names and visitors' tokens are 1 to 64 printable ASCII characters, with no spaces. A day is YYYY-MM-DD in UTC, and has the visits that started on it.
- A step counts at the first time that it's taken at or after the step before it. `median_ms` is the median delay between the two, rounded down. With an even number of visits, it's the shorter of the middle two.
- In a listing, the number after `OK` says how many lines follow.
- An event is *late* if it would have counted on a day that's already final. Only LATE counts it.

### Errors
A request that's refused gets `ERR` and one of these words. If an event is at fault, the reply gives its place in the batch, as in `ERR time event=2`.

| Word | What it means | Closes the connection |
|-|-|-|
| `unknown` | The line isn't a command, or it isn't UTF-8 and isn't an EXCLUDE. | yes |
| `long` | The line is over 4,096 bytes. | yes |
| `batch` | EVENTS isn't followed by a number from 1 to 1,000. | yes |
| `args` | A command or an event has too few or too many words, or FOLLOW's `days` isn't 0 to 30. | no |
| `name` | A name or a visitor's token is too long, or isn't printable ASCII. | no |
| `time` | An event's time isn't in RFC 3339. | no |
| `day` | A day isn't a date in the form YYYY-MM-DD, or a period ends before it starts. | no |
| `steps` | A funnel has no steps, has more than 32, or has one twice. | no |
| `token` | The token isn't one of the server's. | yes |
| `denied` | The connection's role doesn't allow the request. | no |
| `missing` | There's no funnel with that name. | no |
| `exists` | A funnel with other steps already has that name. | no |
| `full` | There are already 1,000 funnels. | no |
| `early` | The day can't be final, because it isn't over. | no |
| `busy` | There are too many connections, this address has tried too many wrong tokens, or there's no memory to spare. | yes |
| `down` | The server couldn't save or read its data, or it's shutting down. | no |
| `gone` | The reader closed its side, and the figures weren't ready 5 seconds later. | yes |

After `ERR down` or no reply, a write may or may not have been saved. Any other refusal changes nothing. Every request is safe to send again.

### Long reports
A REPORT, FOLLOW or LATE gets figures that are exact for one moment between the request and the reply. The store compacts its files a minute after it starts and then every 8 hours, and a long read that meets a compaction starts over, so it takes longer. Damaged or unreadable data gets `ERR down` on the first try, and so does a shutdown.

**A reader who keeps both sides of the connection open has no time limit.** The server can't tell one who has left from one who has only closed its sending side, as `nc -N` does. So both have the same rule, and so does a reset:
- A REPORT, FOLLOW or LATE gets 5 more seconds, from the close or from its own start, whichever is later. That includes any time that it spends waiting behind other long reads.
- If it's ready by then, it's answered as usual. Otherwise its work stops, and the server sends `ERR gone` and closes the connection, carrying out no request behind it.
- If it has to wait for memory, it may get `ERR busy` instead.
- TCP holds a close back behind unread requests. So if more than about 100 KB of them follow a read, the server doesn't see the close until that read is done.

### REPORT or FOLLOW?
Use REPORT to see how far people get in one sitting. Use FOLLOW to see who finishes in the end, above all if a step makes people wait or leave, as a verification mail does. REPORT shows someone who comes back an hour later as having abandoned, because the wait ended their visit.

**FOLLOW only helps if the app keeps a visitor's token between visits,** including on the page that a mail links to. With a new token, they're a new visitor.

This goes on from the first example, and `>` marks what the client sends:

    > EVENTS 3
    > m5q1 2026-03-02T10:00:00Z land
    > m5q1 2026-03-02T10:02:00Z form
    > m5q1 2026-03-03T09:02:00Z done
    OK accepted=3 late=0 repeated=0
    > FOLLOW signup 1 2026-03-02
    OK 3 provisional visitors=1
    land visitors=1
    form visitors=1 returned=0 median_ms=120000
    done visitors=1 returned=1 median_ms=82800000

- A visitor makes an attempt for each day of the period on which one of their visits has the first step. It starts at the earliest such step, and runs through their visits of that day and of the `days` days after it, even those after the period.
- Each visitor counts once, by the attempt that got furthest. Of those that got equally far, it's the earliest.
- The first line counts everyone who has a visit in the period, even with no attempt.
- `returned` is how many took the step in a later visit than the step before, which shows where people are sent away. The first step, and one that nobody reached, show only `visitors`.

### Leaving out testers and bots
`EXCLUDE qa` takes the visitor whose token is exactly `qa` out of every funnel's totals, counts, `returned` and medians. It covers the events that are already saved and those that come later, and the server needn't have seen the token. Sending it again changes nothing.

- **There's no request to undo it,** so check the token first.
- **Days that are already final keep their figures,** with that visitor in them, even as part of a longer period. So send EXCLUDE before FINALIZE. A day that becomes final afterward stays without them.
- Their batches are still saved and get the same receipts, and LATE still counts their late events.

## What's proved
The compiler proves these rules for every input, within the limits that the next section gives.

- **Visits.** Each event that wasn't late is in exactly one visit, and a visitor's visits are split at just the silences of more than 30 minutes. So the visits don't depend on the order in which those events came.
- **Final days.** No day becomes final before it's over by the server's clock. After that it stays final, with the same visits and events, and the same visits left out. A late event is in no visit, and is tallied under just one day.
- **Writes.** A batch saves all of its events and no others, in one change. No write succeeds until the store has confirmed it. No event is dropped, and no funnel or exclusion changes.
- **Exclusions.** EXCLUDE leaves out all of that visitor's visits on days that aren't final yet, and nobody else's.
- **Figures.** No step of a REPORT or a FOLLOW shows more than the step before it, and steps count only in order. Each count and median in the reply is exact for the visits or visitors that were found. The reply says `final` only if every day that it covers is. LATE counts each of its period's late events once.
- **Access.** A connection gets a role only with a token for that role, and only the team can define, finalize or exclude. A connection that hasn't signed in can reach the saved data only by sending events.

Two more rules are proved on the condition that no visit is missed. A final REPORT or FOLLOW never changes, and more days or a wider period never lower a FOLLOW's count at any step.

`stet prove --list-claims` prints every claim in full.

## What's only tested
- **That a REPORT misses none of its period's visits, and a FOLLOW none of its visitors, is only tested.** They're found by an index on disk, which a proof can't see into. So the proofs wouldn't notice figures that were too low, even if an EXCLUDE had made them skip someone else's visits.
- The proofs start from a parsed request, and show what it does to the data that it's given. Parsing it, passing it to the right function with the store's own data and the true time, and sending the reply are only tested.
- So are a receipt's counts, the listing of funnels, and that DEFINE adds no other funnel. So is that a reader or the team is let in, that the store has no other reason to refuse a write, and that a write which fails gets `ERR`.
- The proofs don't promise that a request finishes. They say nothing of speed, or of memory apart from the delays that are held for a median. The tests cover the largest requests, long reads, readers who leave and one token's events in any order. They also check that quiet connections shut nobody out, and that apps don't wait for a long read.
- Races between clients are only tested, and so is that confirmed writes survive crashes, power failures and a full disk.

The proofs assume that the store and the check of tokens work as documented, and that this server wrote the data folder. Nothing checks the visits in a folder as it's opened.

Some rules are also checked as the server runs. A REPORT or a FOLLOW is abandoned if the index gives it a visit twice, or one from outside its period. A write is refused if it would change a funnel, an exclusion or a final day.

### Running the tests
`stet prove` checks the proofs, and `stet test --scripts` runs the tests. Some of those compare the replies to EVENTS, REPORT, FOLLOW and LATE with a slow, separate model, even through power failures. The scripts in slow/ take minutes, so run them by hand after `stet build`:

    for script in slow/*.stet; do
      stet build $script --dev -o tmp/slow
      (export PROGRAM=$PWD/tmp/main PORT=7001; cd "$(mktemp -d)" && "$OLDPWD/tmp/slow")
    done

## Limits and warnings
- There's no TLS, so put it behind a proxy that has it if tokens cross a network.
- Anyone who can connect can send events, with no quota, since an app can't keep a secret. So they can skew an open day's figures, make its report slow, or fill the disk. Nothing that they send can be removed, and EXCLUDE only leaves it out of the figures, one token at a time.
- An address on the Internet can hold half of the connections by keeping them busy, and a private one can hold them all. So a proxy has to limit each client's connections itself.
- An event's time is believed, even if it's in the future, since the server can't know the true one. If an app's clock dates `land` in 2026 and the other steps in 2036, they're two visits. The first seems abandoned, and LATE shows nothing. A REPORT from tomorrow to 9999-12-31 shows such visits. Its first line counts them, even if they have no first step.
- Events are kept for good, at about 150 bytes each. That's how a repeat is recognized, and how a new funnel covers the past.
- One token's events can come in any order, but a batch steps once over those of its tokens' visits that were lately joined, until the store tidies its files. Just after 100,000 were joined, a batch took up to 5 times as long as an ordinary one, and after a million, up to 10 times. Other apps wait for that batch.
- Excluded tokens are kept in memory, and no request lists them. Once there is one, a release from before EXCLUDE won't open the data.
- A report reads every visit in its period, at about 70,000 a second, while the server goes on with other requests. With 3 million events saved, it took in about 13,000 a second. Other readers may have to wait for a long report or FOLLOW, and get `ERR busy` if memory is short.
- A FOLLOW takes two or three times as long as a report on the same visits. It reads a visit once for each step that its visitor's attempts are waiting for, so at worst 31 times.
- A report or a FOLLOW keeps at most 131,072 delays, shared equally among its steps. If a step has more than its share, the period is read again, usually once, so that the median is still exact.
