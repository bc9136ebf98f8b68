# Reviews

## 2027-01-07, at 0138aa0
**No bug found.** All of this was tried on the built server:
- About 15,000 random requests, checked against a separate model written from README.md and NOTES.md, with kills and restarts. They had ties, silences of 30 minutes give or take a microsecond, midnights, a leap day, days before 1970, look-alike tokens, and EXCLUDE around FINALIZE.
- Odd times and text, the calendar's ends, long lines, requests cut off or sent without waiting, commands inside a batch, strangers and wrong tokens.
- 900,000 visitors and 32 steps in 128 MB, while another million events arrived. Every count and median was exact.
- Eight apps writing through twelve kills and stops. No confirmed batch was lost, and none was saved in part.
- Data files cut short, damaged, removed or replaced in use, a second server on the folder or on a link to it, and writes that fail for lack of room.

### For the owner to decide
None of these is counted as a bug, but each could hurt a user. README.md and NOTES.md don't mention the first three.

1. **A healthy server can abandon a long REPORT or FOLLOW with `ERR down`.** With 2 million visitors saved, restart it, send `FOLLOW f 7 2026-03-01` at once, and have apps send some 5,000 events a second. It failed 70 s after the start, and worked when it was sent again. At lower rates it didn't fail. Twelve readers who asked for a REPORT of 300,000 visits just after a restart in 128 MB, with one event arriving a second, all got `ERR down` at 70 s, in both of two runs. The log suggests the store's compaction, which by its documentation comes back every 8 hours. Should long reads survive it, or should README.md tell readers to retry?
2. **If the log is cut short after a crash, a final day can reopen.** Send 20 batches of 10 visitors, EXCLUDE one, FINALIZE, kill the server, and cut data/state.1 to half of its text. The server starts, and `final visits=199` becomes `provisional visits=80`. The only sign is a logged line about an incomplete write. After a clean stop, the same cut is refused with exit code 4. A crash alone never did this, but a bad copy of a running server's folder could.
3. **A stranger can slow everyone's writes.** Send one token's events, one for each minute of a year, shuffled, in batches of 1,000. After about 100,000 events a batch takes up to 2.7 s instead of 0.03 s, and another app's single event waited 1.8 s. It then recovered.
4. **Strangers can lock the team out.** In 128 MB, 256 connections from a private address, each repeating one event every 2 s, left the team's AUTH with `ERR busy`. README.md leaves this to a proxy.
5. **What's wrong in a day when it becomes final stays wrong.** Anyone can add made-up visits to an open day, and a tester who's excluded after FINALIZE stays in that day's figures (the open question in NOTES.md).
6. **A FINALIZE soon after midnight turns a finished signup into an abandoned one.** Send `land` at 23:55 and `form` at 00:05, finalize the first day, and send `done` at 00:10. It's late, so both REPORT and `FOLLOW f 1` show nobody as done. NOTES.md says so. Should FINALIZE have a waiting time?
7. **A receipt tells a stranger which days are final,** and whether a visitor whose token they know has sent a given event. NOTES.md says so.

## 2027-01-07, at 68ef1f2
**No bug found.** This review looked where the one above didn't, again on the built server:
- Data written by two earlier releases (46ed964 and 0b43a59), after a clean stop and after a kill. The figures were the same after an upgrade, and after going back. Once there was an exclusion, the old releases refused the data and left it intact.
- A 32-step funnel whose medians were tied or a microsecond apart, with too many delays for one pass. Four readers asked for it while 4,000 EXCLUDEs and a FINALIZE arrived. Each of the 157 replies was exact for one moment during its request.
- 2.5 million visits and 2 million late events in 256 MB. REPORT, FOLLOW and LATE were exact, no app waited over 0.2 s, and requests queued behind a four-minute FOLLOW were answered.
- 2 million exclusions in 128 MB, and a kill. One visitor with 87,600 visits and up to 31 attempts open at different steps.
- One token's events newest first, and 100,000 of its visits bridged forward, backward and shuffled. No batch took over 1.7 s, so item 3 above got no worse.
- 900 apps with full batches at once, 250 in 128 MB, 60 in 32 MB, and a limit of 256 open files. In 32 MB, two tries in three were cut off with no reply, but every batch counted just once when it was sent again.
- Half-closed connections, a stream of batches that never paused between requests, a batch sent too slowly, a browser's HTTP request, changing roles on one connection, odd TOKENS, leap seconds and short offsets.

### For the owner to decide
The seven items above still stand, and neither of these is counted as a bug. Item 1 happened again with just one reader, in a REPORT that failed 70 s after a restart. The next two worked.

8. **A report goes on after its reader has left, so retries pile up.** With no memory limit set, a REPORT of 600,000 visits took 7 s alone. After 30 readers had each asked for it and hung up, it took 185 s. In 128 MB it took 20 s, but a REPORT of a single visit first waited 13 s. A reset connection doesn't stop the work either. Apps weren't held up, and it takes a token, but a dashboard that times out and retries would do this to itself. README.md doesn't mention it. Should a report stop when its reader goes? A client that only closes its sending side gets its reply today.
9. **A wrong clock turns a finished signup into an abandoned one, with no sign.** Send `land` on 2026-03-01, and `form` and `done` dated 2036-03-01. All three are accepted. The first day shows a visit that stopped at `land`, and its LATE shows nothing. NOTES.md says that a time is believed. Should one that's far in the future be refused, or tallied?
