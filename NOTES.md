# Notes

## Rules that must always hold
1. The redrawn trend, and the level that's read back from a flushed gauge's points, are within tolerance of every reading that isn't bad, and within the tighter one near a warning level. A reading is bad if it has any of its gauge's `bad_flags`. No tolerance applies to a bad one, and the others give exactly the points and joins that they give with no bad flags.
2. No line is drawn across an outage or a change of quality, and no level is read back inside an outage.
3. The readings on both sides of a warning level crossing, a pump switch, an outage or a change of quality are kept, even if they're bad.
4. Every kept point is a reading that was really pushed, given once and in order of time.
5. The reported error is the largest that the thinning introduced over the readings that aren't bad, and is never understated.
6. Neighboring points are joined wherever rule 2 allows, and each line goes as far as rules 1 to 3, `max_pending` and the caller's flushes allow. So a stretch of bad readings with the same quality keeps just its first and its last, besides what those require.
7. Readings only wait while some slope could represent them all.
8. A refused reading changes nothing, and the refusal gives the time of the last accepted one.
9. A gauge keeps the settings that it was made with.
10. While memory lasts, no readings, settings, points or question can crash the caller. One that drops its gauges and its lists of points leaks no memory.
11. Any times and levels that a gauge accepts can be read back. A list of points is refused, at the first wrong one, exactly when a point isn't later than the one before, or is joined though it or the one before is missing or their qualities differ. The first point's join is ignored.
12. Thinning changes no count. Watching the gauge's own warning levels, a report has exactly the counts that keeping every reading would give.
13. Two adjoining periods' counts add up to those of the whole.
14. A question's cost doesn't grow with the period's length in time, or much with the points outside it.
15. The sample daemon stores nothing after a failed write. It says so and stops at once, with exit code 1.
16. The sample daemon takes no reading from a line that lacks its newline or holds a zero byte, even the last line. Nor does it take one, missing or not, that's more than 60 seconds ahead of the system clock when its line is taken. It stores exactly what it would if the line had never come, reports the line, goes on, and ends with exit code 1.
17. Stopping the sample daemon by SIGTERM, SIGINT or a hangup that isn't ignored stores exactly what ending its input at that place would, with the same exit code. It waits for no more input, and neither slow storage nor a second signal changes the outcome.
18. No restart of the sample daemon, and no second one, puts a gauge's points out of order in the file that they're given. They remove nothing from it.
19. Given a damaged or malformed line, or a refused point, the sample reporter names the line, prints no report, and exits with 1.
20. Deleting lines from a sound file whose joins all have their times never makes the sample reporter draw a line that the daemon didn't.

## Other rules
- Touching a warning level is a crossing. Below, on and above are three sides, and any move between them is kept. There's no dead band, so ripple there is kept too.
- Any change in a reading's `pumps` is a pump switch. Nothing is guessed from the level.
- Any change in the quality flags breaks the line, even from one bad quality to another.
- Of a stretch of missing readings, the first and the last are kept, and one every `max_pending`. So is a pump switch among them.
- A silence is only noticed at the next push, since the library has no clock. Until then the readings before it stay pending, unless the caller flushes.
- The reported error covers the gauge's whole life, and is never reset.
- After the caller's clock is set back, readings are refused until it catches up. To go on at once, flush the gauge and make a new one, whose reported error starts again from 0. Store its points apart from the old ones: the sample daemon needs a new file.
- The mean is that of the exact line, and not of the rounded levels. It's exact whenever that's a whole number of thousandths.
- The first point of a list is never a pump start, since it has no point before. The point before a period's first may lie outside the period.
- The sample daemon gives one reason for refusing a line, the first that applies: damaged, malformed or of no known gauge, too far in the future, or not later than the reading before.
- The sample daemon's file has to be a regular one, since a pipe or a device can't be read back. It's held by `flock`, under any of its names, which keeps out no program that doesn't ask for that lock. More than one argument makes the daemon exit with 2.
- In that file, a point is a line that the reporter would read as one, even if it's out of order or wrongly joined. A line with a zero byte isn't.
- If the sample daemon reads from a terminal, closing that terminal is a hangup and no failure to read, unless hangups are ignored.
- The sample reporter names only the first wrong line. A damaged `#` line is wrong too, and so are a blank line and a malformed line of another gauge. Other gauges' points aren't checked for their order or joins.
- The sample reporter names the points that it takes as `move` even outside the periods that were asked for, but not if it refuses the input.
- The sample reporter leaves out a pump that has no time and no starts. A name that has no points gets reports without any level.
