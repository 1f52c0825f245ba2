# Reviews

## 2027-01-08, after the ticket on a faulty sensor's jumps (d83d641)

**No bug found.**

What was tried, on the released C library and both sample callers:
- 30,000 random gauges, against a new model in exact fractions. They had extreme times, levels and settings, bad flags, outages, flushes and late readings. Every point, join, refusal, largest error, level read back and report agreed.
- Twelve patterns of three million readings, some made to slow the search, with `max_pending` at 3,600 and at its largest. Pushes averaged 34 to 116 ns. The reporter gave a year's hourly reports from a million stored lines in 0.7 s.
- The daemon on repeated input, CR LF, odd numbers, its own output, closed streams and a full disk. Forty stops while it was busy, each with two signals, stored just what ending the input there does.
- The gaps that README.md and NOTES.md name. Those that could hurt are below.

### For the owner to decide
Each of these follows the written rules.

1. **A restart can leave a gauge's whole file without reports.** Give the daemon `schie` at two true times, and then at a wrong one 50 s ahead. Restart it, appending to the same file, and give it the true time. Both runs exit with 0. The reporter then refuses that gauge for every period, even earlier ones, until someone edits the file, because one point isn't later than the one before. A reading that's sent again after a restart does the same. So would NOTES.md's advice to make a new gauge after the clock is set back. Should a restart refuse times that are already stored, or is a warning enough?
2. **A faulty sensor near a warning level is still stored at almost every jump.** Two hours of `schie` with quality 1, up to 50 mm either side of -320, took 4,570 points. Alternating between -270 and -370 took all 7,200, where the ticket's case 8 takes 3. This is the open question in NOTES.md.
3. **A failed poll can add a pump start.** `vliet 0 -420 0 1`, `vliet 1 - 0 0` and `vliet 2 -420 0 1` report 1 start, though the pump may never have stopped. Only NOTES.md tells callers to repeat the last known pumps. Should README.md say so too?
4. **A hangup loses the pending readings without a word.** After 3,000 readings of a slowly rising `vliet`, SIGHUP left just the first one stored. README.md covers this as "another fatal signal", but closing a terminal is enough to cause it. Should it stop the daemon as SIGTERM does?

The owner has already settled one more, which is still as README.md warns. If a stored file ends in the unfinished `vli`, and the daemon appends to it, the reporter counts a 1,000 s outage as good time and exits with 0.
