// Pushes a year of readings, one each second, through the built library, and checks SPEC.md's
// promises on each line as it comes back.

#include "thinner.h"

#include <assert.h>
#include <inttypes.h>
#include <stdio.h>
#include <stdlib.h>

enum { hour = 3600, day = 24 * hour, year = 365 * day };
enum { tolerance = 5, warning_level = -300, margin = 20, tight_tolerance = 2 };

// Each day the water rises for 16 hours, a little past the warning level, and is pumped out in 8.
static thinner_Reading reading_at(int64_t time) {
  int64_t second = time % day;
  bool is_pumping = second >= 16 * hour;
  int64_t height = is_pumping ? (day - second) / 180 : second / 360;

  uint64_t hash = (uint64_t)time * 0x9e3779b97f4a7c15;
  hash = (hash ^ hash >> 32) * 0x9e3779b97f4a7c15;
  int ripple = (int)((hash >> 32) % 3) - 1;

  return (thinner_Reading){
    .time = time,
    .level = -450 + height + ripple,
    .quality = time % 700001 > 699000 ? 0x40 : 0,
    .pumps = is_pumping,
    .is_missing = time % 900001 > 895000,
  };
}

// Now and then the daemon itself is down.
static bool is_polled(int64_t time) { return time % 500009 < 499000; }

static int side(thinner_Reading reading) {
  return (reading.level > warning_level) - (reading.level < warning_level);
}

// Whether there's no switch, crossing or change of quality from one reading to another.
static bool is_alike(thinner_Reading a, thinner_Reading b) {
  return a.quality == b.quality && a.pumps == b.pumps && a.is_missing == b.is_missing &&
         (a.is_missing || side(a) == side(b));
}

typedef struct {
  thinner_Reading last;
  int64_t point_count, largest_error;
} Audit;

static void check_line(Audit *audit, thinner_Reading from, thinner_Reading to) {
  int64_t duration = to.time - from.time;
  for (int64_t time = from.time; time <= to.time; time++) {
    thinner_Reading reading = reading_at(time);
    assert(is_polled(time) && !reading.is_missing && reading.quality == to.quality);

    int64_t drawn = from.level * (to.time - time) + to.level * (time - from.time);
    int64_t error = (llabs(drawn - reading.level * duration) * 1000 + duration - 1) / duration;
    bool is_near = abs(reading.level - warning_level) <= margin;
    assert(error <= (is_near ? tight_tolerance : tolerance) * 1000);
    if (error > audit->largest_error) audit->largest_error = error;
  }
}

static void check_point(Audit *audit, thinner_Point point) {
  thinner_Reading from = audit->last, to = point.reading, pushed = reading_at(to.time);
  assert(is_polled(to.time) && to.level == pushed.level && is_alike(to, pushed));
  audit->last = to;
  if (audit->point_count++ == 0) {
    assert(to.time == 0 && !point.is_joined);
    return;
  }

  assert(from.time < to.time);
  int64_t dropped = 0;
  for (int64_t time = from.time + 1; time < to.time; time++) {
    if (!is_polled(time)) continue;
    assert(is_alike(from, reading_at(time)) && is_alike(reading_at(time), to));
    dropped++;
  }

  bool has_silence = dropped < to.time - from.time - 1;
  assert(!has_silence || dropped == 0);
  bool is_broken = has_silence || from.is_missing || to.is_missing || from.quality != to.quality;
  assert(point.is_joined == !is_broken);
  if (point.is_joined) check_line(audit, from, to);
}

static void check_points(Audit *audit, thinner_PointList points) {
  for (size_t i = 0; i < points.size; i++) check_point(audit, points.data[i]);
  thinner_drop_PointList(&points);
}

int main(void) {
  thinner_Warning warning = {.level = warning_level, .margin = margin, .tolerance = tight_tolerance};
  thinner_Settings settings = {
    .tolerance = tolerance,
    .warnings = {.data = &warning, .size = 1},
    .max_gap = 5,
    .max_pending = hour,
  };
  thinner_Gauge gauge;
  thinner_Gauge_new(&settings, &gauge);
  warning.level = 0;  // The gauge has its own copy, so this changes nothing.

  Audit audit = {0};
  for (int64_t time = 0; time <= year; time++) {
    if (!is_polled(time)) continue;
    thinner_Reading reading = reading_at(time);
    thinner_PointListOrOutOfOrder result = thinner_Gauge_push(&gauge, &reading);
    assert(result.kind == thinner_PointListOrOutOfOrder_ok);
    check_points(&audit, result.ok);
    assert(time - audit.last.time < settings.max_pending);
  }
  check_points(&audit, thinner_Gauge_flush(&gauge));

  assert(audit.last.time == year);
  assert(audit.largest_error == thinner_Gauge_largest_error_thousandths(&gauge));
  assert(audit.point_count < year / 50);
  thinner_drop_Gauge(&gauge);
  printf("kept %" PRId64 " points for %d seconds\n", audit.point_count, year);
}
