# Notes

## Open questions about the spec
None.

## Rules that must always hold
1. No step ever shows more visits than the step before it, or in FOLLOW more visitors.
2. Steps taken out of order don't count as progress, and steps taken in order always do, in REPORT and in FOLLOW.
3. Once a day is declared final, its figures never change. So a REPORT or a FOLLOW that has said `final` gets the same reply for good.
4. An event that comes too late for the figures is tallied separately, and only once.
5. Until a day is final, it makes no difference in what order events arrive, or how often. An event that bridges two visits makes them one.
6. No write that the server has confirmed is ever lost, and a batch is saved whole or not at all.
7. Only the team can define steps, declare a day final or exclude a visitor, and only the team and readers can see funnels or figures.
8. A visitor's visits are more than 30 minutes apart, and each counted event is in exactly one of them. No event is counted that nobody sent.
9. However many events a period or one visitor has, a REPORT or a FOLLOW needs only a few megabytes of memory, and apps don't wait for it.
10. In FOLLOW, allowing more days or widening the period never lowers the number of visitors at any step.
11. Excluding one visitor never changes how any other visitor is counted.
12. A reader who stays connected to a healthy server gets exact figures, all from one moment between the request and the reply, and never partial ones.
13. A reader who leaves costs the others only a few seconds, and changes no saved data.
14. However one token's events are ordered, a batch of them takes at most about ten times as long as an ordinary one. README.md gives the limit.

## Other rules that a user would notice

### Events and visits
- Two events with the same visitor, time and name are one event. Times are kept to the microsecond, and a leap second counts as the next day's first.
- Every event keeps a visit going, whether or not it's a step of any funnel.
- The 30 minutes of silence aren't a setting, since the saved visits depend on them.
- A visit has no longest length, and counts once in a funnel however often it goes through it.
- Steps with the same time are in order. So steps that were out of order within one tick of the app's clock, or within one microsecond, do count.
- A day that isn't final can lose visits as well as gain them, when two are joined or one turns out to have begun the day before.

### Final days
- Nothing becomes final by itself. FINALIZE has no waiting time, so it's accepted as soon as the day is over.
- Once a visit's day is final, an event that would extend the visit is late, even if its own day is still open. So a FINALIZE just after midnight cuts off visits that are still going on, and the rest of one can count as a second visit.
- An event is also late if it's dated in a final day but would have joined an open day's visit. That visit stays as it was.
- A late event extends no visit, so it doesn't make the events after it late. If their day is open, they form a new visit.
- A visit of a day that was final before its visitor was excluded stays whole, even if it ran past midnight. FOLLOW follows that visitor through those days, and no further.
- A FOLLOW that looks past 9999-12-31 is never final.
- A receipt needs no token, so anyone can learn from one which days are final. Someone who knows a visitor's token can also learn whether an event of theirs was already sent, or whether a final day's visit ran on past midnight.

### Requests and connections
- A request is parsed before its role is checked, so a malformed one gets the same error from anyone.
- A FOLLOW whose `days` isn't digits alone, or is over 30, gets `ERR args`, even if its name or its period is wrong too. Leading zeros are allowed.
- The store doesn't tell a slow disk from a compaction, so a reader waits for that too. The read starts over a second later, as often as it takes.
- If requests are sent without waiting for their replies, a reply may be held back until the later ones are done, but not while a REPORT, FOLLOW or LATE is worked out. If it can't be delivered then, that read and the requests behind it are dropped.
- A connection is closed after a minute of silence, or if one request takes over a minute to arrive.
- When the server is full, a newcomer takes the place of a connection that hasn't signed in, and has been silent for 5 seconds or sent under 16 KB of its request in that time.
