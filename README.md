# Signup Funnel Counter
A TCP server that shows where people abandon a signup. Apps send anonymous events, late and in any order. The server groups each visitor's events into visits, which end after more than 30 minutes of silence, and counts how far the visits got through steps that the team defines. It can also follow visitors from one visit to the next, and leave out testers and bots.

## Running it
    stet build
    TOKENS=team:change-this-team-token,reader:change-this-reader-token tmp/main --listen 127.0.0.1:7000 --data data

Make each token from 16 random bytes. Then connect with any client that sends lines, such as `nc 127.0.0.1 7000`. Here, `>` marks what the client sends:

    > AUTH change-this-team-token
    OK team
    > DEFINE signup land form done
    OK
    > EVENTS 4
    > k3f9 2026-03-01T10:45:00Z done
    > k3f9 2026-03-01T10:00:00Z land
    > x7a2 2026-03-01T11:00:00Z land
    > x7a2 2026-03-01T11:01:00Z done
    OK accepted=4 late=0 repeated=0
    > EVENTS 1
    > k3f9 2026-03-01T10:20:00Z form
    OK accepted=1 late=0 repeated=0
    > FINALIZE 2026-03-01
    OK
    > EVENTS 1
    > x7a2 2026-03-01T11:00:30Z form
    OK accepted=0 late=1 repeated=0
    > REPORT signup 2026-03-01
    OK 3 final visits=2
    land visits=2
    form visits=1 median_ms=1200000
    done visits=1 median_ms=1500000
    > LATE signup 2026-03-01
    OK 3 events=1
    land events=0
    form events=1
    done events=0

The second batch joined k3f9's two visits into one. The third came after the day was final, so x7a2 still counts as having skipped the form.

`stet test --scripts` runs the tests, apart from those in slow/. To run them after `stet build`:

    for script in slow/*.stet; do
      stet build $script --dev -o tmp/slow
      (export PROGRAM=$PWD/tmp/main PORT=7001; cd "$(mktemp -d)" && "$OLDPWD/tmp/slow")
    done

### Taking a safe copy
1. Stop the server with SIGTERM, and wait until it has exited with code 0.
2. Copy the whole data folder, as with `cp -a data copy`, and check that the copy succeeded.
3. Start the server again. Apps can safely resend the batches that got no reply.

**Don't copy the folder of a server that's running, or that was killed.** After a crash, start it and stop it cleanly first. If such a copy's log is cut short, that looks just like a crash in mid-write, so the server may start from it without the later writes. Events and exclusions can then be missing, and **a final day can be provisional again, with other figures.** After a clean stop, the server notices a log that's cut short, and exits with code 4.

## The protocol
| Request | Who | What it does |
|-|-|-|
| `EVENTS n`, then n lines of `visitor time name` | anyone | Saves 1 to 1,000 events, all or none. A time is in RFC 3339. |
| `AUTH token` | anyone | Signs this connection in as `team` or `reader`. |
| `DEFINE funnel step…` | team | Defines a funnel of 1 to 32 different event names. It covers earlier days too, and can't be changed or removed. There can be 1,000. |
| `FINALIZE day` | team | Makes a day that's over final, with all the days before it. That can't be undone, so first leave time for delayed batches. |
| `EXCLUDE visitor` | team | Leaves a visitor out of REPORT and FOLLOW, on every day that isn't final yet. There's no request to undo it. |
| `FUNNELS` | team, reader | Lists the funnels and their steps. |
| `REPORT funnel day [last-day]` | team, reader | Gives the number of visits, and how many reached each step. The figures are `final` if all of the days are, and otherwise `provisional`. |
| `FOLLOW funnel days day [last-day]` | team, reader | Gives the number of different visitors, and how many reached each step if they're allowed 0 to 30 more days to come back. The figures are `final` if the period and those days after it all are. |
| `LATE funnel day [last-day]` | team, reader | Counts the events that came too late for those days, in all and for each step. |

- Names and visitors' tokens are 1 to 64 printable ASCII characters, with no spaces. A day is YYYY-MM-DD in UTC, and has the visits that started on it.
- A step counts at the first time that it's taken at or after the step before it. `median_ms` is the median delay between the two, rounded down. With an even number of visits, it's the shorter of the middle two.
- In a listing, the number after `OK` says how many lines follow.
- A rejected request gets `ERR word` and changes nothing. src/rejection.stet explains the words. A bad event is named by its place in the batch, as in `ERR time event=2`.
- The server closes the connection after `ERR unknown`, `batch`, `token`, `busy` (too many connections or wrong tokens, or no memory to spare), `long` (a line over 4,096 bytes) and `gone` (see below).
- After `ERR down` or no reply, a write may or may not have been saved. Every request is safe to send again.

### Long reports
A REPORT, FOLLOW or LATE gets figures that are exact for one moment between the request and the reply. The store compacts its files a minute after it starts and then every 8 hours, and a long read that meets a compaction starts over, so it takes longer. Damaged data or a shutdown gets `ERR down`.

**A reader who keeps both sides of the connection open has no time limit.** The server can't tell one who has left from one who has only closed its sending side, as `nc -N` does. So both have the same rule, and so does a reset:
- A REPORT, FOLLOW or LATE gets 5 more seconds, from the close or from its own start, whichever is later. That includes any time that it spends waiting behind other long reads.
- If it's ready by then, it's answered as usual. Otherwise its work stops, and the server sends `ERR gone` and closes the connection, carrying out no request behind it.
- If it has to wait for memory, it may get `ERR busy` instead.
- TCP holds a close back behind unread requests. So if more than about 100 KB of them follow a read, the server doesn't see the close until that read is done.

### REPORT or FOLLOW?
Use REPORT to see how far people get in one sitting. Use FOLLOW to see who finishes in the end, above all if a step makes people wait or leave, as a verification mail does. REPORT shows someone who comes back an hour later as having abandoned, because the wait ended their visit.

**FOLLOW only helps if the app keeps a visitor's token between visits,** including on the page that a mail links to. With a new token, they're a new visitor.

    > EVENTS 3
    > m5q1 2026-03-02T10:00:00Z land
    > m5q1 2026-03-02T10:02:00Z form
    > m5q1 2026-03-03T09:02:00Z done
    OK accepted=3 late=0 repeated=0
    > FOLLOW signup 1 2026-03-02
    OK 3 provisional visitors=1
    land visitors=1
    form visitors=1 returned=0 median_ms=120000
    done visitors=1 returned=1 median_ms=82800000

- A visitor makes an attempt for each day of the period on which one of their visits has the first step. It starts at the earliest such step, and runs through their visits of that day and of the `days` days after it, even those after the period.
- Each visitor counts once, by the attempt that got furthest. Of those that got equally far, it's the earliest.
- The first line counts everyone who has a visit in the period, even with no attempt.
- `returned` is how many took the step in a later visit than the step before, which shows where people are sent away. The first step, and one that nobody reached, show only `visitors`.

### Leaving out testers and bots
`EXCLUDE qa` takes the visitor whose token is exactly `qa` out of every funnel's totals, counts, `returned` and medians. It covers the events that are already saved and those that come later, and the server needn't have seen the token. Sending it again changes nothing.

- **There's no request to undo it,** so check the token first.
- **Days that are already final keep their figures,** with that visitor in them, even as part of a longer period. So send EXCLUDE before FINALIZE. A day that becomes final afterward stays without them.
- Their batches are still saved and get the same receipts, and LATE still counts their late events.

## What's proved
Here a *counted* event is any that was saved and wasn't late, even an excluded visitor's. A visit is *left out* if EXCLUDE covers it.

**Of the saved data,** when it's new and after every change that the server can make:
- A visitor's visits are more than 30 minutes apart. Each starts and ends with an event, and has no silence of more than 30 minutes. Each counted event is in exactly one of them.
- So the visits depend only on which events are counted, and not on the order that they came in.
- A late event is in no visit. It's tallied under just one day: the final day that it would have counted in.
- A final day stays final. Its visits and their events stay the same, and so does which of those visits are left out.
- No event is dropped, no funnel changes, and no exclusion is changed or removed.

**Of a write:**
- A batch saves all of its events and no others, and neither their order nor repeats change which are saved or counted. A new event counts unless it's dated in a final day, or would have extended a final day's visit.
- A request records no event, finalizes no day and excludes no visitor but those that it asked for.
- No day becomes final before it's over by the server's clock. FINALIZE is accepted for any day that's over, and makes just that day and those before it final.
- DEFINE saves the funnel that it was given, unless the name already has other steps, or it's new and there are already 1,000 funnels. That it adds no other funnel is only tested.
- EXCLUDE leaves out all of that visitor's visits on days that aren't final yet, and nobody else's. It changes no saved event or visit, and a repeat changes nothing.
- A batch is saved in one change to the store. No write succeeds until the store has confirmed it.

**Of a report,** down to the text of the reply:
- No step shows more visits than the step before it, and no visit that's left out is counted.
- Each count and median is exact for the visits that were read. A step counts if the visit's counted events have it in order, and only then. Its delay runs from the step before.
- However many visits there are, it holds a limited number of delays for each step.
- It says `final` if every one of its days is, and only then.
- If no visit is missed (see below), a final report never changes, and the counts and medians depend only on which events are counted and which visits are left out.
- LATE counts each of the period's late events once, in all and under its step.

**Of a FOLLOW,** down to the text of the reply:
- No step shows more visitors than the step before it, and no visitor counts twice. A visit that's left out counts for nothing.
- Each count, `returned` and median is exact for the visitors that were found. A visitor's attempt is made of their counted events, in order and within its days, with each step at the first such time. No other way of taking the steps gets further, or as far from an earlier day.
- However many visitors there are, it holds a limited number of delays for each step.
- It says `final` if the period's last day and the `days` after it all are, and only then.
- If no visitor is missed (see below), more days or a wider period never lower the number of visitors at any step, and a final reply never changes.

**Of access:**
- A connection gets a role only with a token that TOKENS lists for that role. Only the team can define, finalize or exclude.
- A connection that hasn't signed in reaches the saved data only by sending events.
- Whether an event is accepted, late or repeated doesn't depend on any other visitor's events, or on who's excluded. That the batch's receipt gives those answers is only tested.

src/history_terms.stet, src/reports_proofs.stet, src/attempts_terms.stet and src/follows_proofs.stet define the terms that these claims use.

### Where the proofs stop
- **That a report misses none of its period's visits, and a FOLLOW none of its visitors, is only tested.** They're found by an index on disk, which a proof can't see into. So the proofs wouldn't notice figures that were too low, even if an EXCLUDE had made them skip someone else's visits.
- The proofs start from a request that has been parsed. Parsing it, passing it to the right function and sending the reply are only tested. So are the listing of funnels, that a reader or the team is let in, and that a write which fails gets `ERR` and not `OK`.
- They show what a write does to the data that it's given. That it's given the store's own data and the true time, and that the store has no other reason to refuse it, is only tested.
- They assume that the store and the check of tokens work as documented, and that the data folder was written by this server. Nothing checks the visits in a folder as it's opened.
- They don't promise that a request finishes. That a long REPORT, FOLLOW or LATE gets its figures, and that the search for a median ends, is only tested. They say nothing of speed, or of memory apart from the delays that are held.

**Checked on every report and FOLLOW,** which is abandoned if it's false: each visit that it takes from the index is in the period, and comes only once.

**Checked on every write,** as well as proved: a funnel never changes, a final day is never reopened, and neither its visits nor their events change. An exclusion spares the days that are final, and never changes.

**Tested against a slow model:** the replies to EVENTS, REPORT, FOLLOW and LATE, from the whole server and through power failures. That has three funnels, visits that last for days, excluded visitors, and times to the microsecond. FOLLOW's figures are also compared over two months of daily returns.

**Only tested:**
- Races between clients, and the largest requests.
- That confirmed writes survive crashes, power failures and a full disk.
- That a read stops when its reader has left, and starts over when the store cuts it short.
- That one token's events, in any order, don't make batches slow.
- That a crowd of quiet connections shuts nobody out, and that apps don't wait for a long report or FOLLOW. Other readers may wait, and get `ERR busy` if memory is short.

## What it leaves out
- There's no TLS, so put it behind a proxy that has it if tokens cross a network.
- Anyone who can connect can send events, since an app can't keep a secret. So they can skew an open day's figures, make its report slow, or fill the disk.
- An address on the Internet can hold half of the connections by keeping them busy, and a private one can hold them all. So a proxy has to limit each client's connections itself.
- An event's time is believed, since the server can't know the true one. If an app's clock dates `land` in 2026 and the other steps in 2036, they're two visits. The first seems abandoned, and LATE shows nothing. A REPORT from tomorrow to 9999-12-31 shows such visits. Its first line counts them, even if they have no first step.
- Events are kept for good, at about 150 bytes each. That's how a repeat is recognized, and how a new funnel covers the past.
- One token's events can come in any order, but a batch steps once over those of its tokens' visits that were lately joined, until the store tidies its files. Just after 100,000 were joined, a batch took up to 5 times as long as an ordinary one, and after a million, up to 10 times. Other apps wait for that batch.
- Excluded tokens are kept in memory, and no request lists them. Once there is one, a release from before EXCLUDE won't open the data.
- A report reads every visit in its period, at about 70,000 a second, while the server goes on with other requests. With 3 million events saved, it took in about 13,000 a second.
- A FOLLOW takes two or three times as long as a report on the same visits. It reads a visit once for each step that its visitor's attempts are waiting for, so at worst 31 times.
- A report or a FOLLOW keeps at most 131,072 delays, shared equally among its steps. If a step has more than its share, the period is read again, usually once, so that the median is still exact.
