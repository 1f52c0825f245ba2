// Asks a history of a million points about each hour of a year, through the built library. The
// answers have to add up to the whole year's, and come quickly.

#include "thinner.h"

#include <assert.h>
#include <stdio.h>
#include <stdlib.h>
#include <time.h>

enum { hour = 3600, year = 365 * 24 * hour, point_count = 1000000, level_count = 8 };

// These make hard work for a report: most lines cross most watched levels, and every pump is busy.
static thinner_Point point_at(int64_t position) {
  uint64_t hash = (uint64_t)position * 0x9e3779b97f4a7c15;
  hash = (hash ^ hash >> 32) * 0x9e3779b97f4a7c15;
  return (thinner_Point){
    .reading = {.time = position * year / point_count,
                .level = (position % 2 ? -200 : -500) + (int)(hash >> 58),
                .quality = position / 1000 % 50 == 7,
                .pumps = hash >> 16,
                .is_missing = position % 1000 == 0},
    .is_joined = position % 1000 > 1,
  };
}

// The caller's points are freed at once, since the history has its own copy.
static thinner_History open_history(void) {
  thinner_Point *points = malloc(point_count * sizeof *points);
  assert(points);
  for (int i = 0; i < point_count; i++) points[i] = point_at(i);
  thinner_HistoryOrWrongPoint opened =
    thinner_History_open((thinner_PointSlice){.data = points, .size = point_count});
  free(points);
  assert(opened.kind == thinner_HistoryOrWrongPoint_ok);
  return opened.ok;
}

static thinner_Report report_on(const thinner_History *history, int64_t start, int64_t end) {
  int32_t levels[level_count] = {-550, -480, -400, -350, -300, -250, -180, 0};
  thinner_Query query = {
    .start = start, .end = end, .watched = {.data = levels, .size = level_count}, .bad_flags = 1};
  thinner_ReportOrEndBeforeStart result = thinner_History_report(history, &query);
  assert(result.kind == thinner_ReportOrEndBeforeStart_ok);
  return result.ok;
}

static void subtract(thinner_Report *rest, const thinner_Report *part) {
  rest->good -= part->good;
  rest->flagged -= part->flagged;
  rest->no_level -= part->no_level;
  for (int i = 0; i < level_count; i++) {
    rest->watched.data[i].above -= part->watched.data[i].above;
    rest->watched.data[i].below -= part->watched.data[i].below;
  }
  for (int pump = 0; pump < thinner_pump_count; pump++) {
    rest->pump_times.data[pump] -= part->pump_times.data[pump];
    rest->pump_starts.data[pump] -= part->pump_starts.data[pump];
  }
}

static void expect_nothing_left(const thinner_Report *rest) {
  assert(rest->good == 0 && rest->flagged == 0 && rest->no_level == 0);
  for (int i = 0; i < level_count; i++) {
    assert(rest->watched.data[i].above == 0 && rest->watched.data[i].below == 0);
  }
  for (int pump = 0; pump < thinner_pump_count; pump++) {
    assert(rest->pump_times.data[pump] == 0 && rest->pump_starts.data[pump] == 0);
  }
}

// It's the processor's time, so other work on the machine doesn't count.
static double seconds_since(clock_t start) { return (double)(clock() - start) / CLOCKS_PER_SEC; }

static void test_each_hour(const thinner_History *history) {
  thinner_Report rest = report_on(history, 0, year);
  assert(rest.good + rest.flagged + rest.no_level == year && rest.good > year * 0.9);

  clock_t start = clock();
  for (int64_t time = 0; time < year; time += hour) {
    thinner_Report report = report_on(history, time, time + hour);
    subtract(&rest, &report);
    thinner_drop_Report(&report);
  }
  double seconds = seconds_since(start);
  printf("a report for each hour of a year took %.2f s\n", seconds);
  assert(seconds < 1);

  expect_nothing_left(&rest);
  thinner_drop_Report(&rest);
}

// A search from either end of the points would take minutes.
static void test_level_at_each_point(const thinner_History *history) {
  clock_t start = clock();
  for (int i = 0; i < point_count; i++) {
    thinner_Reading reading = point_at(i).reading;
    thinner_LevelOrNone level = thinner_History_level_at(history, reading.time);
    assert(level.is_some == !reading.is_missing);
    if (level.is_some) assert(level.value.thousandths == reading.level * 1000);
  }
  double seconds = seconds_since(start);
  printf("a million levels took %.2f s\n", seconds);
  assert(seconds < 5);
}

int main(void) {
  thinner_History history = open_history();
  test_each_hour(&history);
  test_level_at_each_point(&history);

  thinner_Query backward = {.start = 6, .end = 5};
  assert(thinner_History_report(&history, &backward).kind == thinner_ReportOrEndBeforeStart_failed);
  thinner_drop_History(&history);
}
