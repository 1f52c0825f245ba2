# Water Level Trend Thinner

A library for C that reduces a stream of water levels to the few readings that are needed to redraw it within a tolerance. The tolerance is tighter near warning levels. Crossings of those levels, pump switches, outages and changes of quality are always kept.

For each gauge it narrows the range of slopes that could represent the pending readings. When none remains, it keeps the furthest reading that a line can reach within tolerance, and starts again from there.

## Build it and try it

```sh
stet release thinner.stet --lib c -o dist/c
cc -O2 -iquote dist/c hosts/c/daemon.c dist/c/libthinner.a -o dist/daemon
dist/daemon < hosts/c/sample.txt
```

[hosts/c/daemon.c](hosts/c/daemon.c) is a small caller with two gauges. It reads lines of `GAUGE TIME LEVEL QUALITY PUMPS`, and prints those that are kept. Each ends in `line` if it's joined to the gauge's point before, or else in `move`. It reports bad or damaged lines and goes on, but stops if it can't store a point.

Its times are seconds since the start of 1970, UTC. It refuses a reading that's more than 60 seconds ahead of the system clock, so keep that clock right. A wrong time that isn't that far ahead is still believed, and its gauge then refuses the true readings up to that time. That's at most a minute of live readings, but may be all the rest of an old file. No time is refused for its age.

To stop it, end its input, or send it SIGTERM or SIGINT. A signal ends the input at what the daemon has read so far, which may be in mid-line. It then stores each gauge's pending trend and largest error, and exits with 0, or with 1 if it refused a line or couldn't read or store. It waits for slow storage, but not for more input, and a second signal changes nothing. Lines that were sent but not yet read don't count, so to keep those too, end the input instead.

A kill (SIGKILL, or another fatal signal) or a power cut still loses the largest errors, any lines that were read but not yet taken, and each gauge's readings since its last stored point. That's up to 3,600 readings a gauge, or an hour at one a second. There's no flush on a timer, so a silent gauge's may be much older. The daemon doesn't sync its output, so a power cut also loses the points that storage hadn't yet made safe.

## Call it

```c
#include "thinner.h"
#include <inttypes.h>
#include <stdio.h>

static void store(thinner_PointList points) {
  for (size_t i = 0; i < points.size; i++) {
    thinner_Point point = points.data[i];
    printf("%s to %" PRId32 " at %" PRId64 "\n", point.is_joined ? "line" : "move",
           point.reading.level, point.reading.time);
  }
  thinner_drop_PointList(&points);
}

int main(void) {
  thinner_Warning high = {.level = -300, .margin = 20, .tolerance = 1};
  thinner_Settings settings = {
    .tolerance = 5, .warnings = {.data = &high, .size = 1}, .max_gap = 5, .max_pending = 3600};
  thinner_Gauge gauge;
  thinner_Gauge_new(&settings, &gauge);

  for (int second = 0; second < 100; second++) {
    thinner_Reading reading = {.time = second, .level = -401 + 2 * second};
    thinner_PointListOrOutOfOrder result = thinner_Gauge_push(&gauge, &reading);
    if (result.kind == thinner_PointListOrOutOfOrder_ok) store(result.ok);
    else fprintf(stderr, "refused: not after %" PRId64 "\n", result.failed.latest);
  }

  store(thinner_Gauge_flush(&gauge));
  printf("largest error: %" PRId64 "/1000\n", thinner_Gauge_largest_error_thousandths(&gauge));
  thinner_drop_Gauge(&gauge);
}
```
```text
move to -401 at 0
line to -301 at 50
line to -299 at 51
line to -203 at 99
largest error: 0/1000
```

Times and levels are whole numbers, in units of your choice. A reading also has `quality` (your own flags), `pumps` (a bit for each that runs) and `is_missing` (the poll gave no level, so don't draw that point).

| Setting | Meaning |
|-|-|
| `tolerance` | How far above or below a reading its line may pass |
| `warnings` | Each has a `level`, and a `tolerance` for readings within its `margin`. The smallest tolerance that applies counts |
| `max_gap` | A longer time between two readings is an outage. If it's left at 0, no lines are drawn |
| `max_pending` | A point is kept as soon as this many readings wait, at 24 bytes each. If it's left at 0, every reading is kept |

Check each time against your own clock before you push it, as the daemon does, since one that's far in the future makes the gauge refuse the true readings after it.

Flush a gauge before you drop it, or its pending readings are lost. Drop each list of points once, and use a gauge from one thread at a time. Running out of memory aborts the process.

On a year of readings, one each second, a push took 45 to 135 ns on average, depending on the noise. A push that keeps a point takes longer, since it goes over the pending readings again.

## What's proved

For any settings, and any sequence of pushes and flushes:
- Each line passes within the applicable tolerance of every reading along it, and a reading that has a level is only dropped where a line is drawn.
- No line touches a missing reading, or bridges a silence longer than `max_gap` or a change of quality. Everywhere else, neighboring points are joined.
- The readings on both sides of a crossing, a pump switch, a change of quality, or the start or end of an outage are kept. They've been returned by the time that the second has been pushed.
- Each line goes as far as it may. A line to any later reading, even one that's pushed afterward, would pass too far from a reading, drop `max_pending` or more of them, or drop one that has to be kept. Those are the two sides of each event above, and the latest reading at each flush. The longest line each time doesn't always give the fewest points overall.
- The points are readings that were pushed, each given once, in order of time. After a flush they run from the first reading to the last.
- The reported error is the largest vertical distance between a line and a reading along it, rounded up to a thousandth of a unit.
- A reading is refused exactly when it isn't later than the last accepted one. The refusal's `latest` is that one's time, and nothing changes.
- A gauge keeps the settings that it was made with. The released header lists this as proved under `push` and under `flush`. It lists the same rule for `every method` as not proved, though `stet prove` does prove it of each method.
- Readings only wait while some slope from the last point is within tolerance of them all. Between calls, no more than `max_pending` wait.
- Every push and flush ends, and no call panics.

The rules are the claims in [trend.stet](trend.stet), [settings.stet](settings.stet) and [thinner.stet](thinner.stet), which ties them to the calls. [longest.stet](longest.stet) defines how far a line may go.

The proofs stop at the library's Stet source. They assume that memory lasts, and that the daemon keeps the duties at the top of the header. A reading that still waits has no line yet, so the rules about lines and the reported error only cover it once a later point is returned. No rule rests on a check at run time.

## What's only tested

- The C interface and the caller. test/hosts.sh runs the daemon, and checks a year of readings from C. It also cuts the daemon's input, damages it and fails its output, at each byte in turn.
- That a line from the future changes nothing that's stored. test/hosts.sh sets the daemon's clock, and puts such a line before each of the others.
- That SIGTERM and SIGINT store just what ending the input would. test/hosts.sh signals the daemon at each byte of its input and of its output, and test/stop.sh stops the built program. Both need Linux.
- That gauges and lists of points leak no memory, and that a gauge doesn't grow with age. test/hosts.sh counts the library's blocks from C, and test/valgrind.sh runs that test and the daemon under valgrind, if it's installed.
- The commands and the C example above, which test/readme.sh runs as they're written.

As a check on the claims themselves, a slow model in tests/ is compared with every call's answer, among flushes and refused readings. The time that a push takes was measured by hand, and nothing checks it.
