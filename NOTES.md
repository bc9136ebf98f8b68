# Notes

## Open questions about the spec
- **Who declares a period final, and how long is it?** A period is a UTC day, and the team declares it. Nothing becomes final by itself, because that can't be undone.
- **How long is the inactivity that ends a visit?** More than 30 minutes. It isn't a setting, since the saved visits depend on it.
- **Are two steps with the same time in order?** Yes. Nothing shows that they weren't, and a coarse clock would otherwise lose real progress.
- **Which period has a visit that crosses midnight?** The day that it began. Once that day is final, an event that would extend the visit is a late arrival, even if its own day is still open.

## Rules that must always hold
1. No step ever shows more visits than the step before it.
2. Steps taken out of order don't count as progress, and steps taken in order always do.
3. Once a day is declared final, its figures never change.
4. An event that comes too late for the figures is tallied separately, and only once.
5. Until a day is final, it makes no difference in what order events arrive, or how often. An event that bridges two visits makes them one.
6. What the server has confirmed is never lost, and a batch is saved whole or not at all.
7. Only the team can define steps or declare a day final, and only the team and readers can see funnels or figures.
8. A visitor's visits are more than 30 minutes apart, and each counted event is in exactly one of them. No event is counted that nobody sent.

## Other rules that a user would notice
- Two events with the same visitor, time and name are one event. Times are kept to the microsecond.
- An event's time is believed, even if it's in the future. It counts on the day that it gives.
- Every event keeps a visit going, whether or not it's a step of any funnel.
- A visit has no longest length, and counts once in a funnel however often it goes through it.
- An event is also late if it's dated in a final day but would have joined an open day's visit. That visit stays as it was.
- A late event extends no visit, so it doesn't make the events after it late. If their day is open, they form a new visit.
- A day that isn't final can lose visits as well as gain them, when two are joined or one turns out to have begun the day before.
- A receipt needs no token, so anyone can learn from one which days are final. Someone who knows a visitor's token can also learn whether an event of theirs was already sent, or whether a final day's visit ran on past midnight.
- A connection is closed after a minute of silence, or if one request takes over a minute to arrive.
- When the server is full, a newcomer takes the place of a connection that hasn't signed in, and has been silent for 5 seconds or sent under 16 KB of its request in that time.
