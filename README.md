# Water Level Trend Thinner

A library for C that reduces a stream of water levels to the few readings that are needed to redraw it within a tolerance. The tolerance is tighter near warning levels. Crossings of those levels, pump switches, outages and changes of quality are always kept. No tolerance applies to readings that are flagged as bad, so a faulty sensor's jumps aren't followed. It also reads levels and reports back from the kept points.

For each gauge it narrows the range of slopes that could represent the pending readings. When none remains, it keeps the furthest reading that a line can reach within tolerance, and starts again from there.

## Build it and try it

```sh
stet release thinner.stet --lib c -o dist/c
cc -O2 -iquote dist/c hosts/c/daemon.c dist/c/libthinner.a -o dist/daemon
dist/daemon < hosts/c/sample.txt
```

[hosts/c/daemon.c](hosts/c/daemon.c) is a small caller with two gauges, which both count quality flag 1 as bad. It reads lines of `GAUGE TIME LEVEL QUALITY PUMPS`, and prints those that are kept. Each ends in `line T` if it's joined to the gauge's point before, whose time is T, or else in `move`. It reports bad or damaged lines and goes on, but stops if it can't store a point.

Given a file, as in `dist/daemon points.txt`, it creates that file or appends to it, in place of standard output. It refuses a reading that isn't later than all of its gauge's points there, so a restart keeps them in order. A run's first point is always a `move`. It removes nothing from the file: it first ends an unfinished last line with a newline, and then passes over any line that isn't a point. If it can't open or read the file, or another daemon was given it and still runs, it says so, changes nothing and exits with 1. So stop the old daemon before you start the new one.

**With no argument, a restart is unguarded.** A daemon that's run as `dist/daemon >> points.txt` knows nothing of that file's points, or of other daemons. If it stores a point that isn't later than its gauge's last, the reporter refuses that gauge for every period. The guard also covers just the one file, and not earlier ones that you join to it for a report.

Its times are seconds since the start of 1970, UTC. It refuses a reading that's more than 60 seconds ahead of the system clock, so keep that clock right. A wrong time that isn't that far ahead is still believed, and its gauge then refuses the true readings up to that time, even after a restart on the same file. That's at most a minute of live readings, but may be all the rest of an old file. No time is refused for its age.

To stop it, end its input, or send it SIGTERM, SIGINT or SIGHUP, as closing its terminal does. If it was started with hangups ignored, as by `nohup`, it still ignores them. A signal ends the input at what the daemon has read so far, which may be in mid-line. It then stores each gauge's pending trend and largest error, and exits with 0, or with 1 if it refused a line or couldn't read or store. It waits for slow storage, but not for more input, and a second signal changes nothing. Lines that were sent but not yet read don't count, so to keep those too, end the input instead.

**Ctrl-C on `dist/daemon | tee FILE` loses the pending readings,** and the daemon may still exit with 0. The signal ends `tee` too, and the daemon can't know that nobody read its last points. Closing the terminal does the same, even with `tee -i`. To be safe, run `dist/daemon FILE`, and watch it with `tail -f FILE`. If you need a pipeline, stop it by ending the daemon's input, or by signaling the daemon alone.

A kill (SIGKILL, or another fatal signal) or a power cut still loses the largest errors, any lines that were read but not yet taken, and each gauge's readings since its last stored point. That's up to 3,600 readings a gauge, or an hour at one a second. There's no flush on a timer, so a silent gauge's may be much older. The daemon doesn't sync its output, so a power cut also loses the points that storage hadn't yet made safe.

## Call it

```c
#include "thinner.h"
#include <inttypes.h>
#include <stdio.h>

static void store(thinner_PointList points) {
  for (size_t i = 0; i < points.size; i++) {
    thinner_Point point = points.data[i];
    printf("%s to %" PRId32 " at %" PRId64 "\n", point.is_joined ? "line" : "move",
           point.reading.level, point.reading.time);
  }
  thinner_drop_PointList(&points);
}

int main(void) {
  thinner_Warning high = {.level = -300, .margin = 20, .tolerance = 1};
  thinner_Settings settings = {
    .tolerance = 5, .warnings = {.data = &high, .size = 1}, .max_gap = 5, .max_pending = 3600};
  thinner_Gauge gauge;
  thinner_Gauge_new(&settings, &gauge);

  for (int second = 0; second < 100; second++) {
    thinner_Reading reading = {.time = second, .level = -401 + 2 * second};
    thinner_PointListOrOutOfOrder result = thinner_Gauge_push(&gauge, &reading);
    if (result.kind == thinner_PointListOrOutOfOrder_ok) store(result.ok);
    else fprintf(stderr, "refused: not after %" PRId64 "\n", result.failed.latest);
  }

  store(thinner_Gauge_flush(&gauge));
  printf("largest error: %" PRId64 "/1000\n", thinner_Gauge_largest_error_thousandths(&gauge));
  thinner_drop_Gauge(&gauge);
}
```
```text
move to -401 at 0
line to -301 at 50
line to -299 at 51
line to -203 at 99
largest error: 0/1000
```

Times and levels are whole numbers, in units of your choice. A reading also has `quality` (your own flags), `pumps` (a bit for each that runs) and `is_missing` (the poll gave no level, so don't draw that point).

| Setting | Meaning |
|-|-|
| `tolerance` | How far above or below a reading its line may pass |
| `warnings` | Each has a `level`, and a `tolerance` for readings within its `margin`. The smallest tolerance that applies counts |
| `max_gap` | A longer time between two readings is an outage. If it's left at 0, no lines are drawn |
| `max_pending` | A point is kept as soon as this many readings wait, at 24 bytes each. If it's left at 0, every reading is kept |
| `bad_flags` | A reading is bad if its `quality` has any of these flags. If it's left at 0, no reading is bad |

No tolerance applies to a bad reading, even near a warning level, and it doesn't count toward the largest error. Of a stretch of bad readings with the same quality, the first and the last are kept, joined by a line. An outage ends a stretch, and a flush or `max_pending` still keeps a point in it. So do a pump switch and a warning level crossing, on both sides, so **a faulty sensor's jumps across a warning level are still stored.** The other readings give the same points whatever `bad_flags` is.

Check each time against your own clock before you push it, as the daemon does, since one that's far in the future makes the gauge refuse the true readings after it.

Flush a gauge before you drop it, or its pending readings are lost. Drop each list of points once, and use a gauge from one thread at a time. Running out of memory aborts the process.

On a year of readings, one each second, a push took 45 to 135 ns on average, depending on the noise. A push that keeps a point takes longer, since it goes over the pending readings again.

## Read the points back

```sh
cc -O2 -iquote dist/c hosts/c/reporter.c dist/c/libthinner.a -o dist/reporter
dist/daemon < hosts/c/sample.txt | dist/reporter schie 0 30 15 1 -300
```
```text
schie from 0 to 15
  seconds: 15 good, 0 flagged, 0 with no level
  mm: lowest -340.000, highest -293.000, mean -312.800
  level -300: 5 s above, 10 s below
  pump 0: ran 1 s, starts 1
schie from 15 to 30
  seconds: 6 good, 3 flagged, 6 with no level
  mm: lowest -317.000, highest -294.000, mean -305.250
  level -300: 3 s above, 3 s below
  pump 0: ran 9 s, starts 0
```

[hosts/c/reporter.c](hosts/c/reporter.c) is a second small caller, which reads the daemon's stored lines. Its arguments are `GAUGE START END LENGTH BAD_FLAGS`, and then any levels to watch. It reports on periods of `LENGTH` seconds (86400 for days) from `START`, and cuts the last one off at `END`. A pump with no time and no starts is left out. It passes over `#` lines and other gauges' points. Given a damaged or malformed line, or a refused point, it names the line, prints no report, and exits with 1. Wrong arguments make it exit with 2.

It only draws a `line T` if the gauge's point before it in the input has time T. Otherwise it takes the point as `move`, names its line on standard error, and still prints its reports and exits with 0. The gauge's first point is never named for this. So if you delete a damaged line or leave out a day's points, the time that they covered has no level. A pump's starts are still counted against whichever point comes before.

**A bare `line`, as in old files, has no such guard.** It's drawn from whichever of the gauge's points comes before it, so after lost lines an outage can be reported as good time. If you delete points there, change that gauge's next `line` to `move`.

A failed write or a power cut can leave an unfinished last line, which the daemon ends when it's next given that file. If the reporter then refuses that line, delete it while no daemon runs on the file. One that was cut just after `line` is read as a bare `line`. Before you append by `>>`, remove the unfinished line yourself, or the next point runs into it and is lost.

**A report shows readings that aren't stored yet as time with no level,** just like an outage. A running daemon holds back each gauge's readings since its last stored point. That's up to 3,599 readings: an hour at one a second, or five hours at one every 5 seconds. There's no flush on a timer, so a silent gauge's stay absent until its next reading or the daemon's stop, however long that takes. A file that's cut at midnight loses the line across the cut, so a day's file can lack that much at each end.

For a complete report, first stop the daemon, or wait until it has stored a point of that gauge at or after `END`. Then give the reporter all the lines from the gauge's last point before `START` to that point, or to the stop. For a day, that means joining its file to those before and after it, in order, as by `cat`.

**A level that's read back in a bad stretch may be far from the readings,** so a report should count at least the gauge's bad flags as bad. The points don't say which those were. For the sample daemon's, give the reporter a `BAD_FLAGS` that includes 1.

**Lowest, highest and mean describe the redrawn trend,** and not the readings, so a peak that was within tolerance may not show. **Pump time in an outage isn't counted,** even if the pump ran on both sides of it. The times above and below one of the gauge's own warning levels are just what keeping every reading would give. For another level, they too describe the redrawn trend.

From C, open one gauge's points, oldest first, and then ask any number of questions:

```c
#include "thinner.h"
#include <inttypes.h>
#include <stdio.h>

int main(void) {
  thinner_Point points[] = {
    {.reading = {.time = 0, .level = -340}},
    {.reading = {.time = 9, .level = -303}, .is_joined = true},
    {.reading = {.time = 10, .level = -299}, .is_joined = true},
  };
  thinner_HistoryOrWrongPoint opened = thinner_History_open((thinner_PointSlice){points, 3});
  if (opened.kind != thinner_HistoryOrWrongPoint_ok) {
    fprintf(stderr, "point %" PRId64 " is wrong\n", opened.failed.position);
    return 1;
  }

  thinner_LevelOrNone level = thinner_History_level_at(&opened.ok, 5);
  if (level.is_some) printf("level at 5: %" PRId64 "/1000\n", level.value.thousandths);

  int32_t high = -300;
  thinner_Query query = {.start = 0, .end = 60, .watched = {.data = &high, .size = 1}};
  thinner_ReportOrEndBeforeStart result = thinner_History_report(&opened.ok, &query);
  if (result.kind == thinner_ReportOrEndBeforeStart_ok) {
    thinner_Report *report = &result.ok;
    printf("above: %" PRIu64 " of %" PRIu64 "\n", report->watched.data[0].above, report->good);
    if (report->levels.is_some) printf("mean: %" PRId64 "/1000\n", report->levels.value.mean);
    thinner_drop_Report(report);
  }

  thinner_drop_History(&opened.ok);
}
```
```text
level at 5: -319444/1000
above: 1 of 11
mean: -319455/1000
```

A history has its own copy of the points, at 32 bytes each. They're refused if one isn't later than the one before, or is joined though either is missing or their qualities differ. The first point's join is ignored.

There's a level at each point that isn't missing, and on each line. It has the quality and pumps of the last point at or before that time. Answers are in thousandths of a unit, rounded to the nearest, with halves upward. Only the mean may be rounded either way.

A period is every whole time from `start` up to, but without, `end`. An end before the start is refused.

| A report's field | Meaning |
|-|-|
| `good`, `flagged`, `no_level` | How many times have a level with none of the query's `bad_flags`, one with any of them, and no level |
| `levels` | The `lowest`, `highest` and `mean` level over the good times, if there are any. Each time weighs the same |
| `watched` | For each of the query's levels, which are in whole units, how many good times are `above` it and `below` it, before rounding. On it is neither |
| `pump_times` | For each of the 32 pumps, at how many good or flagged times it ran |
| `pump_starts` | For each pump, the points in the period where it runs and didn't at the point before, even if they're unjoined, flagged or missing |

A question takes a binary search, and a report also takes a step for each point in its period and each watched level. From a million points, a report for each hour of a year took 0.35 s in all, with 8 watched levels and every pump busy.

## What's proved

An *event* is a warning level crossing, a pump switch, a change of quality, or the start or end of an outage.

For one gauge, with any settings and any sequence of pushes and flushes:
- Each line passes within the applicable tolerance of every reading along it that isn't bad. A reading that has a level is only dropped where a line is drawn.
- No line touches a missing reading, or bridges a silence longer than `max_gap` or a change of quality. Everywhere else, neighboring points are joined.
- The readings on both sides of an event are kept, even if they're bad. Both have been returned once the second is pushed. A flush keeps the latest reading.
- Each line goes as far as the tolerances, events, flushes and `max_pending` allow, whatever is pushed later. That doesn't always give the fewest points overall.
- After a flush, the readings that aren't bad have given exactly the points and joins that they would with no bad flags.
- A bad reading is only kept as the gauge's first, beside an event, at a flush, or when `max_pending` readings have come since the point before.
- The points are readings that were pushed, each given once, in order of time. After a flush they run from the first reading to the last.
- The reported error is the largest vertical distance between a line and a reading along it that isn't bad, rounded up to a thousandth of a unit.
- A reading is refused exactly when it isn't later than the last accepted one. The refusal's `latest` is that one's time, and nothing changes.
- A gauge keeps the settings that it was made with. The C header lists this as proved for `push` and `flush`, the only calls that change a gauge, so ignore its "not proved" for `every method`.
- No more than `max_pending` readings wait between calls. They only wait while one straight line from the last point could be within tolerance of all those that aren't bad.
- Every push and flush ends, and no call panics.

The rules are the claims in [trend.stet](trend.stet), [settings.stet](settings.stet) and [thinner.stet](thinner.stet), which ties them to the calls. [longest.stet](longest.stet) defines how far a line may go, and [laws/bad_readings.stet](laws/bad_readings.stet) has the two rules about bad readings.

For any points that are read back, and any question:
- A list is refused exactly when it has a wrong point, and with the position of the first. A period is refused exactly when it ends before it starts.
- A level is given exactly where there's a line or a point that isn't missing. It's the exact level, rounded as above, with the right quality and pumps.
- A report's counts, lowest level and highest level are what looking at every time and point in the period would give. The mean is the exact one, rounded up or down.
- Two adjoining periods' counts add up to those of the whole.
- No call panics.

For all the points of one flushed gauge, read back:
- They're never refused. Each reading that has a level and isn't bad is read back within its tolerance. No level is given at a missing reading, between it and its neighbors, or in a silence longer than `max_gap`.
- Watching the gauge's own warning levels, a report has exactly the counts that keeping every reading would give.

Those rules are the claims in [history.stet](history.stet) and [laws/](laws). [redrawn.stet](redrawn.stet), [counts.stet](counts.stet) and [summary.stet](summary.stet) define their terms.

Where the proofs stop:
- **A restart makes a new gauge,** which knows nothing of the points that are already stored. If its first point isn't later than the last of those, a list that has both is refused. The sample daemon guards against that in a file that it's given, which is only tested.
- The rules about tolerance and error cover the readings that the library doesn't count as bad. That it only counts those with one of the `bad_flags` as bad is tested, and no claim says so.
- A reading that still waits has no line yet, so the rules about lines and error only cover it once a later point is returned.
- The proofs cover the library's Stet source, and no C. They assume that memory lasts, and that the caller keeps the duties at the top of the header.

No rule rests on a check at run time.

## What's only tested

- That a report which counts at least the gauge's bad flags as bad is the same as if the gauge had none. tests/bad_readings.tests compares the two.
- The C interface and the callers. test/library.sh checks a year of readings from C. test/daemon.sh runs the daemon, and cuts the daemon's input, damages it and fails its output, at each byte in turn.
- That a line from the future changes nothing that's stored. test/daemon.sh sets the daemon's clock, and puts such a line before each of the others.
- That SIGTERM, SIGINT and SIGHUP store just what ending the input would, and that an ignored hangup changes nothing. test/stop.sh signals the daemon at each byte of its input and of its output, and closes its terminal. It needs Linux.
- That gauges and lists of points leak no memory, and that a gauge doesn't grow with age. test/library.sh counts the library's blocks from C, and test/valgrind.sh runs that test and the daemon under valgrind, if it's installed.
- The reporter, which test/reporter.sh runs on the daemon's output, on wrong lines and on a million points. test/valgrind.sh checks that it leaks nothing, and so that histories and reports don't.
- That lost lines never make the reporter draw a line that the daemon didn't. test/lost_lines.sh deletes lines at random from 200 stored files, and checks each second's report.
- That no restart and no second daemon puts a file's points out of order. test/restart.sh tries 200 runs whose times overlap, a file that's cut at each byte, and daemons that start at once. test/daemon.sh fails the reading of the file at each byte.
- How much a report on a running daemon's points can lack, and that a stop completes it, which test/live_reports.sh checks.
- What a question costs. test/library.sh requires a year's hourly reports from a million points within a second, and the tests report on the longest period that there is.
- The commands and the C examples above, which test/readme.sh runs as they're written.

As a check on the claims themselves, a slow model in tests/ is compared with every call's answer, among flushes and refused readings. Another, in exact fractions, is compared with levels and reports. The time that a push takes was measured by hand, and nothing checks it.
