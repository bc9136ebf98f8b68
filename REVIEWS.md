# Reviews

## 2027-01-07, at 0138aa0
**No bug found.** All of this was tried on the built server:
- About 15,000 random requests, checked against a separate model written from README.md and NOTES.md, with kills and restarts. They had ties, silences of 30 minutes give or take a microsecond, midnights, a leap day, days before 1970, look-alike tokens, and EXCLUDE around FINALIZE.
- Odd times and text, the calendar's ends, long lines, requests cut off or sent without waiting, commands inside a batch, strangers and wrong tokens.
- 900,000 visitors and 32 steps in 128 MB, while another million events arrived. Every count and median was exact.
- Eight apps writing through twelve kills and stops. No confirmed batch was lost, and none was saved in part.
- Data files cut short, damaged, removed or replaced in use, a second server on the folder or on a link to it, and writes that fail for lack of room.

### For the owner to decide
None of these is counted as a bug, but each could hurt a user. README.md and NOTES.md don't mention the first three.

1. **A healthy server can abandon a long REPORT or FOLLOW with `ERR down`.** With 2 million visitors saved, restart it, send `FOLLOW f 7 2026-03-01` at once, and have apps send some 5,000 events a second. It failed 70 s after the start, and worked when it was sent again. At lower rates it didn't fail. Twelve readers who asked for a REPORT of 300,000 visits just after a restart in 128 MB, with one event arriving a second, all got `ERR down` at 70 s, in both of two runs. The log suggests the store's compaction, which by its documentation comes back every 8 hours. Should long reads survive it, or should README.md tell readers to retry?
2. **If the log is cut short after a crash, a final day can reopen.** Send 20 batches of 10 visitors, EXCLUDE one, FINALIZE, kill the server, and cut data/state.1 to half of its text. The server starts, and `final visits=199` becomes `provisional visits=80`. The only sign is a logged line about an incomplete write. After a clean stop, the same cut is refused with exit code 4. A crash alone never did this, but a bad copy of a running server's folder could.
3. **A stranger can slow everyone's writes.** Send one token's events, one for each minute of a year, shuffled, in batches of 1,000. After about 100,000 events a batch takes up to 2.7 s instead of 0.03 s, and another app's single event waited 1.8 s. It then recovered.
4. **Strangers can lock the team out.** In 128 MB, 256 connections from a private address, each repeating one event every 2 s, left the team's AUTH with `ERR busy`. README.md leaves this to a proxy.
5. **What's wrong in a day when it becomes final stays wrong.** Anyone can add made-up visits to an open day, and a tester who's excluded after FINALIZE stays in that day's figures (the open question in NOTES.md).
6. **A FINALIZE soon after midnight turns a finished signup into an abandoned one.** Send `land` at 23:55 and `form` at 00:05, finalize the first day, and send `done` at 00:10. It's late, so both REPORT and `FOLLOW f 1` show nobody as done. NOTES.md says so. Should FINALIZE have a waiting time?
7. **A receipt tells a stranger which days are final,** and whether a visitor whose token they know has sent a given event. NOTES.md says so.
