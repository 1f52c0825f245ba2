# Reviews

## 2027-01-08, after the ticket on a faulty sensor's jumps (d83d641)

**No bug found.**

What was tried, on the released C library and both sample callers:
- 30,000 random gauges, against a new model in exact fractions. They had extreme times, levels and settings, bad flags, outages, flushes and late readings. Every point, join, refusal, largest error, level read back and report agreed.
- Twelve patterns of three million readings, some made to slow the search, with `max_pending` at 3,600 and at its largest. Pushes averaged 34 to 116 ns. The reporter gave a year's hourly reports from a million stored lines in 0.7 s.
- The daemon on repeated input, CR LF, odd numbers, its own output, closed streams and a full disk. Forty stops while it was busy, each with two signals, stored just what ending the input there does.
- The gaps that README.md and NOTES.md name. Those that could hurt are below.

### For the owner to decide
Each of these follows the written rules.

1. **A restart can leave a gauge's whole file without reports.** Give the daemon `schie` at two true times, and then at a wrong one 50 s ahead. Restart it, appending to the same file, and give it the true time. Both runs exit with 0. The reporter then refuses that gauge for every period, even earlier ones, until someone edits the file, because one point isn't later than the one before. A reading that's sent again after a restart does the same. So would NOTES.md's advice to make a new gauge after the clock is set back. Should a restart refuse times that are already stored, or is a warning enough?
2. **A faulty sensor near a warning level is still stored at almost every jump.** Two hours of `schie` with quality 1, up to 50 mm either side of -320, took 4,570 points. Alternating between -270 and -370 took all 7,200, where the ticket's case 8 takes 3. This is the open question in NOTES.md.
3. **A failed poll can add a pump start.** `vliet 0 -420 0 1`, `vliet 1 - 0 0` and `vliet 2 -420 0 1` report 1 start, though the pump may never have stopped. Only NOTES.md tells callers to repeat the last known pumps. Should README.md say so too?
4. **A hangup loses the pending readings without a word.** After 3,000 readings of a slowly rising `vliet`, SIGHUP left just the first one stored. README.md covers this as "another fatal signal", but closing a terminal is enough to cause it. Should it stop the daemon as SIGTERM does?

The owner has already settled one more, which is still as README.md warns. If a stored file ends in the unfinished `vli`, and the daemon appends to it, the reporter counts a 1,000 s outage as good time and exits with 0.

## 2027-01-08, a second look at the same code (9d768a4)

**No bug found.**

What was tried, where the review above didn't look:
- The released library in other hosts: C99, C++, static, link-time optimized, and in a shared object loaded by Python. Eight threads pushed to their own gauges and read one history at once. Gauges were moved in memory, handed between threads and used after a fork, and the settings and points that were passed in were overwritten. Every build gave the same answers, and the address, undefined-behavior and thread sanitizers and helgrind found nothing.
- A search for repeating levels that slow a push. With the daemon's tolerances it found none. With tolerance 10,000, repeating 0, -13334, -10001 took 5 µs a push, about 40 times README.md's slowest figure. With tolerance 1,000,000, repeating 0, -1000000, 666667, -1000001 took 0.9 s for a day's readings, or 7.8 s with `max_pending` at its largest. Those levels are picked to fit the tolerance. Of about 1,300 runs of noise and waves, the slowest averaged 176 ns.
- The daemon on a terminal, a connection that's reset in mid-line, a non-blocking pipe, and Ctrl-C in a pipeline. The reporter on extreme arguments and unreadable input.
- Stored files that are still being written, split by day, joined again, doubled, mended by hand, or shared by two daemons.

### For the owner to decide
Each of these follows the written rules. The four above are still open.

5. **If stored lines go missing, the reporter can count an outage as good time.** A `line` point is joined to whichever point comes before it in the input. Give `vliet` level -420 with pump 0 running, at times 0 to 9 and 1010 to 1019. That reports 20 s good and 1,000 s with no level. Damage the line for 1010, and delete it when the reporter names it. The report is then 1,020 s good, with 1,020 s of pumping, and exit code 0. Likewise, with three days' points split by day and the second day's left out, that day was reported as 86,400 s good, though 60,000 s of it was an outage. Changing the gauge's next `line` to `move` would break the false line. Should README.md say so?
6. **A report on a running daemon's file shows pending readings as an outage.** Give `vliet` times 0 to 3599 at level -420 + time / 20, and leave the daemon running. That hour reports 3,599 s with no level, and a highest level of -420. After a stop, it reports 3,600 s good, and -241. If the gauge falls silent, the first answer stays: it was the same after a week of `schie` readings. A file that's cut at midnight has such a hole at each end (3,599 s and 1,600 s in my test). README.md mentions pending readings for a kill, but doesn't warn of them under reports. Should it, or should the daemon flush on a timer?
7. **Ctrl-C on a pipeline loses the pending readings, and the daemon exits with 0.** Run `daemon | tee FILE`, give it 3,000 readings of `vliet` at one level, and send SIGINT to both, as a terminal does. In 30 tries of 30, the last point never reached FILE, and the daemon said nothing. The signal also ends `tee`, so the pipe accepts points that nobody reads. `tee -i` and `> FILE` kept it every time. Should README.md's advice on stopping say so?
8. **Calm water at a warning level is hardly thinned.** A day of `schie`, at -300 or -299 at random, took 64,805 points. At -310 or -309 it took 25. NOTES.md says that there's no dead band. Is that storage acceptable?
9. **Three warnings in README.md can each make a report far off,** and the report doesn't show it. Is a warning enough?
   - A watched level that isn't a warning level: `vliet` at -420 at times 0 and 3599, and -411 between, is reported as 0 s above -415. The readings were above it for 3,598 s.
   - `BAD_FLAGS` of 0: the first hour of the ticket's case 8 is reported as all good, with lowest and mean -370. Half of its readings were -470.
   - Pump time in an outage: the undamaged file in 5 gives 20 s, though the pump may have run for all 1,020.

Gap 1 also needs no wrong time. If a new daemon stores a point before the old one has been stopped, the old one's last point comes after it in the file. Both exit with 0, and the reporter refuses that gauge.

## What the owner decided

Gaps 1, 4 and 5 are fixed, and README.md now warns of 6 and 7. The others are accepted, so crossings and pump switches among bad readings are still stored.
