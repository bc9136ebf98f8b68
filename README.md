# Signup Funnel Counter
A TCP server that shows where people abandon a signup. Apps send anonymous events, late and in any order. The server groups each visitor's events into visits, which end after more than 30 minutes of silence, and counts how far the visits got through steps that the team defines.

## Running it
    stet build
    TOKENS=team:change-this-team-token,reader:change-this-reader-token tmp/main --listen 127.0.0.1:7000 --data data

Make each token from 16 random bytes. Then connect with any client that sends lines, such as `nc 127.0.0.1 7000`. Here, `>` marks what the client sends:

    > AUTH change-this-team-token
    OK team
    > DEFINE signup land form done
    OK
    > EVENTS 4
    > k3f9 2026-03-01T10:45:00Z done
    > k3f9 2026-03-01T10:00:00Z land
    > x7a2 2026-03-01T11:00:00Z land
    > x7a2 2026-03-01T11:01:00Z done
    OK accepted=4 late=0 repeated=0
    > EVENTS 1
    > k3f9 2026-03-01T10:20:00Z form
    OK accepted=1 late=0 repeated=0
    > FINALIZE 2026-03-01
    OK
    > EVENTS 1
    > x7a2 2026-03-01T11:00:30Z form
    OK accepted=0 late=1 repeated=0
    > REPORT signup 2026-03-01
    OK 3 final visits=2
    land visits=2
    form visits=1 median_ms=1200000
    done visits=1 median_ms=1500000
    > LATE signup 2026-03-01
    OK 3 events=1
    land events=0
    form events=1
    done events=0

The second batch joined k3f9's two visits into one. The third came after the day was final, so x7a2 still counts as having skipped the form.

## The protocol
| Request | Who | What it does |
|-|-|-|
| `EVENTS n`, then n lines of `visitor time name` | anyone | Saves 1 to 1,000 events, all or none. A time is in RFC 3339. |
| `AUTH token` | anyone | Signs this connection in as `team` or `reader`. |
| `DEFINE funnel step…` | team | Defines a funnel of 1 to 32 different event names. It covers earlier days too, and can't be changed or removed. There can be 1,000. |
| `FINALIZE day` | team | Makes a day that's over final, with all the days before it. That can't be undone, so first leave time for delayed batches. |
| `FUNNELS` | team, reader | Lists the funnels and their steps. |
| `REPORT funnel day [last-day]` | team, reader | Gives the number of visits, and how many reached each step. The figures are `final` if all of the days are, and otherwise `provisional`. |
| `LATE funnel day [last-day]` | team, reader | Counts the events that came too late for those days, in all and for each step. |

- Names and visitors' tokens are 1 to 64 printable ASCII characters, with no spaces. A day is YYYY-MM-DD in UTC, and has the visits that started on it.
- A step counts at the first time that it's taken at or after the step before it. `median_ms` is the median delay between the two, rounded down. With an even number of visits, it's the shorter of the middle two.
- In a listing, the number after `OK` says how many lines follow.
- A rejected request gets `ERR word` and changes nothing. src/rejection.stet explains the words. A bad event is named by its place in the batch, as in `ERR time event=2`.
- The server closes the connection after `ERR unknown`, `batch`, `token`, `busy` (too many connections or wrong tokens) and `long` (a line over 4,096 bytes).
- After `ERR down` or no reply, a write may or may not have been saved. Every request is safe to send again.

## What's proved
- No step shows more visits than the step before it, and a visit adds one to just the steps that it reached.
- Among the events that are read for a visit, a step counts if it was taken in order, and only then. Finding a day's visits and their events is only tested, as is the text of a reply.
- The typical delay is a median of the delays that were collected. Collecting them is only tested.
- A final day stays final, and recording an event never adds, extends, joins or removes one of its visits.
- Every recorded event is kept, either for the figures or as a late arrival. A late one touches nothing that the figures come from. An event that's dated in a final day is never accepted, and any other is late only if it would have extended a final day's visit.
- DEFINE and FINALIZE run only on a connection that has the team's role. That a token gives the right role, and who may read, are only tested.

The proofs about saved data assume that the store works as documented.

**Checked on every write,** which is refused if it would break one: a funnel never changes, a final day is never reopened, and neither its visits nor their events change. A report is worked out from only those.

**Only tested:** that visits are split and joined correctly in any order of arrival, that repeats count once, and the late tallies, all against a slow model. So are races between clients, and that confirmed writes survive crashes, power failures and a full disk.

## What it leaves out
- There's no TLS, so put it behind a proxy that has it if tokens cross a network.
- Anyone who can connect can send events, since an app can't keep a secret. So they can skew an open day's figures, or fill the disk.
- Events are kept for good, at about 150 bytes each. That's how a repeat is recognized, and how a new funnel covers the past.
- A report reads every visit in its period, at about 70,000 a second, while the server goes on with other requests. With 3 million events saved, it took in about 13,000 a second.
