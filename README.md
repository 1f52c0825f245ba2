# Water Level Trend Thinner

This is a library for C programs that record water levels. It reduces a stream of readings to the few points that are needed to redraw it within a tolerance, which is tighter near warning levels. It always keeps the readings on both sides of an *event*: a warning level crossing, a pump switch, a change of quality, or the start or end of an outage. It also reads levels and reports back from the kept points.

Before you rely on it, read the [limits and warnings](#limits-and-warnings).

## Try it

Build the library and its two sample callers:

```sh
stet release thinner.stet --lib c -o dist/c
cc -O2 -iquote dist/c hosts/c/daemon.c dist/c/libthinner.a -o dist/daemon
cc -O2 -iquote dist/c hosts/c/reporter.c dist/c/libthinner.a -o dist/reporter
```

The [daemon](hosts/c/daemon.c) has two gauges, `schie` and `vliet`. It reads lines of `GAUGE TIME LEVEL QUALITY PUMPS`, with `-` for a missing level, and prints those that are kept. Here the water rises past a warning level at -300 mm:

```sh
dist/daemon <<END
schie 0 -315 0 0
schie 1 -311 0 0
schie 2 -306 0 0
schie 3 -303 0 0
schie 4 -299 0 0
schie 5 -297 0 0
schie 6 -295 0 0
schie 7 -293 0 0
END
```
```text
schie 0 -315 0 0 move
schie 3 -303 0 0 line 0
schie 4 -299 0 0 line 3
schie 7 -293 0 0 line 4
# schie: largest error 1.000 mm
# vliet: largest error 0.000 mm
```

A point ends in `line T` if it's joined to the gauge's point before, whose time is T, or else in `move`. To store the points in a file, run `dist/daemon FILE`.

## Thin readings from C

Make a gauge, push each reading to it, and store the points that come back. This program builds as the daemon does:

```c
#include "thinner.h"
#include <inttypes.h>
#include <stdio.h>

static void store(thinner_PointList points) {
  for (size_t i = 0; i < points.size; i++) {
    thinner_Point point = points.data[i];
    printf("%s to %" PRId32 " at %" PRId64 "\n", point.is_joined ? "line" : "move",
           point.reading.level, point.reading.time);
  }
  thinner_drop_PointList(&points);
}

int main(void) {
  thinner_Warning high = {.level = -300, .margin = 20, .tolerance = 1};
  thinner_Settings settings = {
    .tolerance = 5, .warnings = {.data = &high, .size = 1}, .max_gap = 5, .max_pending = 3600};
  thinner_Gauge gauge;
  thinner_Gauge_new(&settings, &gauge);

  for (int second = 0; second < 100; second++) {
    thinner_Reading reading = {.time = second, .level = -401 + 2 * second};
    thinner_PointListOrOutOfOrder result = thinner_Gauge_push(&gauge, &reading);
    if (result.kind == thinner_PointListOrOutOfOrder_ok) store(result.ok);
    else fprintf(stderr, "refused: not after %" PRId64 "\n", result.failed.latest);
  }

  store(thinner_Gauge_flush(&gauge));
  printf("largest error: %" PRId64 "/1000\n", thinner_Gauge_largest_error_thousandths(&gauge));
  thinner_drop_Gauge(&gauge);
}
```
```text
move to -401 at 0
line to -301 at 50
line to -299 at 51
line to -203 at 99
largest error: 0/1000
```

Times and levels are whole numbers, in units of your choice. A reading also has `quality` (your own flags), `pumps` (a bit for each that runs) and `is_missing` (the poll gave no level, which is an outage, so don't draw that point).

| Setting | Meaning |
|-|-|
| `tolerance` | How far above or below a reading its line may pass |
| `warnings` | Each has a `level`, and a `tolerance` for readings within its `margin`. The smallest tolerance that applies counts |
| `max_gap` | A longer time between two readings is an outage. If it's left at 0, no lines are drawn |
| `max_pending` | A point is kept as soon as this many readings wait, at 24 bytes each. If it's left at 0, every reading is kept |
| `bad_flags` | A reading is bad if its `quality` has any of these flags. No tolerance applies to it, even near a warning level. If it's left at 0, no reading is bad |

## Read the points back

The [reporter](hosts/c/reporter.c) reads the daemon's points. Its arguments are `GAUGE START END LENGTH BAD_FLAGS`, and then any levels to watch. It reports on periods of `LENGTH` seconds from `START`, and cuts the last one off at `END`.

```sh
dist/daemon < hosts/c/sample.txt | dist/reporter schie 0 30 15 1 -300
```
```text
schie from 0 to 15
  seconds: 15 good, 0 flagged, 0 with no level
  mm: lowest -340.000, highest -293.000, mean -312.800
  level -300: 5 s above, 10 s below
  pump 0: ran 1 s, starts 1
schie from 15 to 30
  seconds: 6 good, 3 flagged, 6 with no level
  mm: lowest -317.000, highest -294.000, mean -305.250
  level -300: 3 s above, 3 s below
  pump 0: ran 9 s, starts 0
```

From C, open one gauge's points, oldest first, and then ask any number of questions:

```c
#include "thinner.h"
#include <inttypes.h>
#include <stdio.h>

int main(void) {
  thinner_Point points[] = {
    {.reading = {.time = 0, .level = -340}},
    {.reading = {.time = 9, .level = -303}, .is_joined = true},
    {.reading = {.time = 10, .level = -299}, .is_joined = true},
  };
  thinner_HistoryOrWrongPoint opened = thinner_History_open((thinner_PointSlice){points, 3});
  if (opened.kind != thinner_HistoryOrWrongPoint_ok) {
    fprintf(stderr, "point %" PRId64 " is wrong\n", opened.failed.position);
    return 1;
  }

  thinner_LevelOrNone level = thinner_History_level_at(&opened.ok, 5);
  if (level.is_some) printf("level at 5: %" PRId64 "/1000\n", level.value.thousandths);

  int32_t high = -300;
  thinner_Query query = {.start = 0, .end = 60, .watched = {.data = &high, .size = 1}};
  thinner_ReportOrEndBeforeStart result = thinner_History_report(&opened.ok, &query);
  if (result.kind == thinner_ReportOrEndBeforeStart_ok) {
    thinner_Report *report = &result.ok;
    printf("above: %" PRIu64 " of %" PRIu64 "\n", report->watched.data[0].above, report->good);
    if (report->levels.is_some) printf("mean: %" PRId64 "/1000\n", report->levels.value.mean);
    thinner_drop_Report(report);
  }

  thinner_drop_History(&opened.ok);
}
```
```text
level at 5: -319444/1000
above: 1 of 11
mean: -319455/1000
```

There's a level at each point that isn't missing, and on each line. It has the quality and pumps of the last point at or before that time. Answers are in thousandths of a unit, rounded to the nearest, with halves upward. A period is every whole time from `start` up to, but without, `end`.

| A report's field | Meaning |
|-|-|
| `good`, `flagged`, `no_level` | How many times have a level with none of the query's `bad_flags`, one with any of them, and no level |
| `levels` | The `lowest`, `highest` and `mean` level over the good times, if there are any. Each time weighs the same |
| `watched` | For each of the query's levels, which are in whole units, how many good times are `above` it and `below` it, before rounding. On it is neither |
| `pump_times` | For each of the 32 pumps, at how many good or flagged times it ran |
| `pump_starts` | For each pump, the points in the period where it runs and didn't at the point before, even if they're unjoined, flagged or missing |

## What's proved

These hold for one gauge, with any settings and any sequence of pushes and flushes. Their claims are in [thinner.stet](thinner.stet), [trend.stet](trend.stet), [settings.stet](settings.stet) and [laws/](laws).
- Each line passes within the applicable tolerance of every reading along it that isn't bad. A reading that has a level is only dropped where a line is drawn.
- No line touches a missing reading, or bridges a silence longer than `max_gap` or a change of quality. Everywhere else, neighboring points are joined.
- The readings on both sides of an event are returned by the time the second is pushed, even if they're bad. A flush keeps the latest reading.
- Each line goes as far as the tolerances, events, flushes and `max_pending` allow, whatever is pushed later. That doesn't always give the fewest points overall.
- A bad reading is only kept as the gauge's first, beside an event, at a flush, or when `max_pending` readings have come since the point before. After a flush, the other readings have given exactly the points and joins that they would with no bad flags.
- The points are readings that were pushed, each given once, in order of time. After a flush they run from the first reading to the last.
- The reported error is the largest vertical distance between a line and a reading along it that isn't bad, rounded up to a thousandth of a unit.
- A reading is refused exactly when it isn't later than the last accepted one. The refusal's `latest` is that one's time, and nothing changes.
- A gauge keeps the settings that it was made with. The C header lists this as proved for `push` and `flush`, the only calls that change a gauge, so ignore its "not proved" for `every method`.
- No more than `max_pending` readings wait between calls. They only wait while one straight line from the last point could be within tolerance of all those that aren't bad.
- Every push and flush ends, and no call panics.

These hold for points that are read back. Their claims are in [history.stet](history.stet) and [laws/](laws).
- A list is refused exactly when a point isn't later than the one before, or is joined to it though either is missing or their qualities differ. The refusal gives the first such position, and the first point's join is ignored. A period is refused exactly when it ends before it starts.
- A level is given exactly where there's a line or a point that isn't missing. It's the exact level, rounded as above, with the right quality and pumps.
- A report's counts, lowest level and highest level are what looking at every time and point in the period would give. The mean is the exact one, rounded up or down.
- Two adjoining periods' counts add up to those of the whole.
- All the points of one flushed gauge are accepted as a list, and each reading that has a level and isn't bad is read back from them within its tolerance. No level is given at a missing reading, between it and its neighbors, or in a silence longer than `max_gap`.
- A report on those points that watches the gauge's own warning levels has exactly the counts that keeping every reading would give.
- No call panics.

No rule rests on a check at run time. The rules about lines and error only cover a waiting reading once a later point is returned. The proofs cover the library's Stet source and no C, and assume that memory lasts and that the caller keeps the duties at the top of the header.

## What's only tested

The command `stet test --scripts` runs the Stet tests and the scripts in [test/](test). They check these things, which aren't proved:
- Only readings with one of the `bad_flags` count as bad. A report that counts at least those flags as bad is the same as if the gauge had none.
- The C interface is right for a year of readings, and gives a year's hourly reports from a million points within a second.
- The library and the callers leak no memory, and a gauge doesn't grow with age. Part of that check is skipped if valgrind isn't installed.
- The daemon stores nothing false when its input is cut or damaged, its storage fails, or a time is in the future. A stop stores just what ending the input would, and an ignored hangup changes nothing. The tests of stops need Linux.
- No restart and no second daemon puts the points of the file that it's given out of order.
- The reporter refuses wrong lines, and lost lines never make it draw a `line T` that the daemon didn't. A report on a running daemon lacks no more than is said below.
- The examples above print what's shown.

As a check on the claims themselves, two slow models in [tests/](tests) are compared with a gauge's answers and a history's.

## Limits and warnings

### Calling the library

- **Flush a gauge before you drop it,** or its pending readings are lost. Drop each list of points once, and use a gauge from one thread at a time. Running out of memory aborts the process.
- **Check each time against your own clock before you push it.** One that's far in the future makes the gauge refuse the true readings after it.
- **If a poll fails, repeat the last known `pumps`** in the missing reading. Otherwise a pump that ran all along seems to stop, and reports count a false start.
- **A faulty sensor's jumps across a warning level are still stored,** since each is an event.
- **A restart makes a new gauge,** which knows nothing of the stored points, and never joins its first point to them. If that point isn't later than the last of those, a list that has both is refused.
- A push took 45 to 135 ns on average over a year of readings, depending on the noise. That was measured by hand, and nothing checks it. A push that keeps a point takes longer, since it goes over the pending readings again.
- A history copies its points, at 32 bytes each. A question takes a binary search, and a report also takes a step for each point in its period and each watched level.

### What a report means

- **Lowest, highest and mean describe the redrawn trend,** so a peak that was within tolerance may not show. So do the times above and below a level that isn't one of the gauge's warning levels.
- **Pump time in an outage isn't counted,** even if the pump ran on both sides of it.
- **A level that's read back among bad readings may be far from them,** so a report should count at least the gauge's bad flags as bad. The points don't say which those were. The daemon's bad flag is 1.
- **Readings that aren't stored yet show as time with no level,** just like an outage. The daemon holds back up to 3,599 readings of each gauge, which is an hour at one a second, or five hours at one every 5 seconds. There's no flush on a timer, so a silent gauge's are held until its next reading or the daemon's stop, however long that takes.
- **A file that's cut at midnight loses the line across the cut,** so a day's file can lack that much at each end. For a complete report, first stop the daemon, or wait until it has stored a point of the gauge at or after `END`. Then give the reporter all the lines from the gauge's last point before `START` onward, joining files in order if need be.

### Running the daemon

- It reports a bad or damaged line and goes on, but stops if it can't store a point. It exits with 1 if it refused a line or couldn't read or store, and otherwise with 0.
- Its times are seconds since the start of 1970, UTC. It refuses a reading that's more than 60 seconds ahead of the system clock, so keep that clock right. No time is refused for its age.
- A wrong time that isn't that far ahead is believed, and its gauge then refuses the true readings up to that time, even after a restart on the same file. That's at most a minute of live readings, but may be all the rest of an old file.
- Given a file, it creates it or appends to it, and refuses a reading that isn't later than all of its gauge's points there. It removes nothing, and passes over lines that aren't points. If it can't open or read the file, or another daemon has it, it says so, changes nothing and exits with 1. So stop the old daemon before you start the new one.
- **With no argument, a restart is unguarded.** A daemon that's run as `dist/daemon >> FILE` knows nothing of that file's points, or of other daemons. One point that's out of order makes the reporter refuse that gauge for every period. Even with an argument, the guard doesn't cover earlier files that you join to that one.
- To stop it, end its input, or send it SIGTERM, SIGINT or SIGHUP, as closing its terminal does. Hangups stay ignored if it was started that way, as by `nohup`. It then stores each gauge's pending trend and largest error. It waits for slow storage, and a second signal changes nothing.
- A signal ends the input at what the daemon has read so far, which may be in mid-line. To keep the lines that were sent but not yet read, end the input instead.
- **Ctrl-C on `dist/daemon | tee FILE` loses the pending readings,** since it ends `tee` too, and the daemon may still exit with 0. Closing the terminal does the same, even with `tee -i`. Run `dist/daemon FILE` instead, and watch it with `tail -f FILE`. If you need a pipeline, stop it by ending the daemon's input, or by signaling the daemon alone.
- **A fatal signal such as SIGKILL, or a power cut, loses the pending readings,** which are up to 3,600 a gauge. It also loses the largest errors, and any lines that were read but not yet taken. The daemon doesn't sync its output, so a power cut loses the points that storage hadn't yet made safe too.

### Damaged files and lost lines

- Given a damaged or malformed line, or a refused point, the reporter names the line, prints no report, and exits with 1. It passes over `#` lines and other gauges' points. Wrong arguments make it exit with 2.
- It only draws a `line T` if the gauge's point before it has time T. Otherwise it takes the point as `move`, names its line on standard error unless it's the gauge's first, and still reports and exits with 0. So the time that deleted lines covered has no level. A pump's starts are still counted against whichever point comes before.
- **A bare `line`, as in old files, has no such guard,** so after lost lines an outage can be reported as good time. If you delete points there, change that gauge's next `line` to `move`.
- A failed write or a power cut can leave an unfinished last line, which the daemon ends when it's next given that file. If the reporter then refuses that line, delete it while no daemon runs on the file. One that was cut just after `line` is read as a bare `line`. Before you append by `>>`, remove the unfinished line yourself, or the next point runs into it and is lost.
