# Notes

## Open questions about the spec
None.

## Rules that must always hold
1. No step ever shows more visits than the step before it, or in FOLLOW more visitors.
2. Steps taken out of order don't count as progress, and steps taken in order always do, in REPORT and in FOLLOW.
3. Once a day is declared final, its figures never change.
4. An event that comes too late for the figures is tallied separately, and only once.
5. Until a day is final, it makes no difference in what order events arrive, or how often. An event that bridges two visits makes them one.
6. What the server has confirmed is never lost, and a batch is saved whole or not at all.
7. Only the team can define steps or declare a day final, and only the team and readers can see funnels or figures.
8. A visitor's visits are more than 30 minutes apart, and each counted event is in exactly one of them. No event is counted that nobody sent.
9. However many events a period or one visitor has, a REPORT or a FOLLOW needs only a few megabytes of memory, and apps don't wait for it.
10. In FOLLOW, allowing more days or widening the period never lowers the number of visitors at any step.
11. Once a FOLLOW has said `final`, the same request gets the same reply for good.
12. Excluding one visitor never changes how any other visitor is counted.
13. Only the team can exclude a visitor, and an EXCLUDE that got `OK` is never lost.
14. A reader who stays connected to a healthy server gets exact figures, all from one moment between the request and the reply, and never partial ones.
15. A reader who leaves costs the others only a few seconds, and changes no saved data.
16. However one token's events are ordered, a batch of them takes at most about ten times as long as an ordinary one. README.md gives the limit.

## Other rules that a user would notice
- Apps need no key and have no quota. So anyone can add made-up visits to an open day or fill the disk, and nothing that they send can be removed. EXCLUDE only leaves it out of the figures, one token at a time.
- A receipt says how many events were late or repeated, and needs no token. So anyone can learn from one which days are final. Someone who knows a visitor's token can also learn whether an event of theirs was already sent, or whether a final day's visit ran on past midnight.
- The team declares UTC days final, and nothing becomes final by itself. FINALIZE has no waiting time, so it's accepted as soon as the day is over.
- A visit ends after more than 30 minutes of silence. That isn't a setting, since the saved visits depend on it.
- A visit belongs whole to the day that it began. Once that day is final, an event that would extend the visit is a late arrival, even if its own day is still open. So a FINALIZE just after midnight cuts off visits that are still going on, and the rest of one can count as a second visit.
- Steps with the same time are in order. So steps that were out of order within one tick of the app's clock, or within one microsecond, do count.
- Limiting each client's connections is a proxy's job.
- In FOLLOW, a visitor makes one attempt for each day of the period on which one of their visits has the first step. It starts at the earliest such step, and runs through their visits of that day and of the `days` days after it, even those after the period. Late events count for nothing.
- FOLLOW counts a visitor once, by their attempt that got furthest. Of those that got equally far, it uses the earliest.
- A FOLLOW is `final` if the period's last day and the `days` days after it are all final. One that looks past 9999-12-31 never is.
- A FOLLOW whose `days` isn't digits alone, or is over 30, gets `ERR args`, whatever else is wrong with it. Leading zeros are allowed.
- EXCLUDE leaves out each of the visitor's visits that began on a day that wasn't final when they were first excluded. Those stay out once their day is final. A visit of a day that was already final stays whole, even if it ran past midnight.
- EXCLUDE doesn't reach days that were already final, even where they're part of a provisional reply.
- FOLLOW sees the same visits as REPORT. So it follows an excluded visitor through the days that were already final, and no further.
- A request is parsed before its role is checked, so a malformed EXCLUDE gets `ERR args` or `ERR name` from anyone. A token that isn't UTF-8 gets `ERR name`, but one that takes the line over 4,096 bytes gets `ERR long`.
- Two events with the same visitor, time and name are one event. Times are kept to the microsecond, and a leap second counts as the next day's first.
- An event's time is believed, even if it's in the future. It counts on the day that it gives.
- Every event keeps a visit going, whether or not it's a step of any funnel.
- A visit has no longest length, and counts once in a funnel however often it goes through it.
- An event is also late if it's dated in a final day but would have joined an open day's visit. That visit stays as it was.
- A late event extends no visit, so it doesn't make the events after it late. If their day is open, they form a new visit.
- A day that isn't final can lose visits as well as gain them, when two are joined or one turns out to have begun the day before.
- A read that the store cuts short starts over a second later, as often as it takes. The store doesn't tell that apart from a slow disk, so a reader waits for that too. Damaged or unreadable data gets `ERR down` on the first try.
- If requests are sent without waiting for their replies, a reply may be held back until the later ones are done, but not while a REPORT, FOLLOW or LATE is worked out. If it can't be delivered then, that read and the requests behind it are dropped.
- A connection is closed after a minute of silence, or if one request takes over a minute to arrive.
- When the server is full, a newcomer takes the place of a connection that hasn't signed in, and has been silent for 5 seconds or sent under 16 KB of its request in that time.
