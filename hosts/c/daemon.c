// A stand-in for the water authority's daemon. It polls standard input, where each line is
//
//     GAUGE TIME LEVEL QUALITY PUMPS
//
// with "-" for a missing level, and it stores the kept points in the file that it's given, or else
// on standard output. SIGTERM, SIGINT and a hangup that isn't ignored end its input.

#include "lines.h"
#include "stop.h"
#include "storage.h"
#include "thinner.h"

#include <stdio.h>
#include <stdlib.h>
#include <string.h>
#include <time.h>

static const char usage[] = "usage: daemon [FILE]\n";

enum { exit_usage = 2 };

// Levels are in millimeters above NAP, and times are in seconds since the start of 1970, UTC.
static thinner_Warning schie_warnings[] = {
  {.level = -300, .margin = 20, .tolerance = 1},
  {.level = -550, .margin = 20, .tolerance = 1},
};

// The quality flag of a reading from a faulty sensor.
enum { faulty = 1 };

typedef struct {
  const char *name;
  thinner_Settings settings;
  thinner_Gauge gauge;
  // The time of its latest stored point, which may be from an earlier run.
  bool has_stored;
  int64_t stored_time;
} Station;

static Station stations[] = {
  {.name = "schie",
   .settings = {.tolerance = 5,
                .warnings = {.data = schie_warnings, .size = 2},
                .max_gap = 5,
                .max_pending = 3600,
                .bad_flags = faulty}},
  {.name = "vliet",
   .settings = {.tolerance = 10, .max_gap = 5, .max_pending = 3600, .bad_flags = faulty}},
};

enum { station_count = sizeof stations / sizeof stations[0] };

static Station *find_station(const char *name) {
  for (int i = 0; i < station_count; i++) {
    if (strcmp(name, stations[i].name) == 0) return &stations[i];
  }
  return NULL;
}

static bool is_after_stored(const Station *station, int64_t time) {
  return !station->has_stored || time > station->stored_time;
}

static void note_stored(Station *station, int64_t time) {
  if (is_after_stored(station, time)) station->stored_time = time;
  station->has_stored = true;
}

static void note_earlier_point(void *context, const StoredPoint *stored) {
  (void)context;
  Station *station = find_station(stored->gauge);
  if (station) note_stored(station, stored->point.reading.time);
}

// Stores the points, and frees their list.
static void store(Storage *storage, Station *station, thinner_PointList points) {
  for (size_t i = 0; i < points.size; i++) {
    thinner_Point point = points.data[i];
    StoredPoint stored = {.gauge = station->name,
                          .point = point,
                          .has_start = point.is_joined,
                          .start = station->stored_time};
    store_point(storage, &stored);
    note_stored(station, point.reading.time);
  }
  thinner_drop_PointList(&points);
}

static bool is_too_far_ahead(int64_t time) {
  enum { max_seconds_ahead = 60 };
  struct timespec now;  // The call time() can lag behind this clock, just after a second starts.
  clock_gettime(CLOCK_REALTIME, &now);
  return time > (int64_t)now.tv_sec + max_seconds_ahead;
}

// Returns why the line was refused, or NULL if it wasn't.
static const char *take_line(Storage *storage, Line *line) {
  const char *damage = find_damage(line);
  if (damage) return damage;

  thinner_Reading reading;
  const char *name = parse_reading(line, &reading);
  Station *station = name ? find_station(name) : NULL;
  if (!station) return "not a reading of a known gauge";

  // A gauge that took such a time would refuse every true reading until then.
  if (is_too_far_ahead(reading.time)) return "too far in the future";

  // The gauge only knows this run's readings.
  static const char not_later[] = "not later than the reading before";
  if (!is_after_stored(station, reading.time)) return not_later;

  thinner_PointListOrOutOfOrder result = thinner_Gauge_push(&station->gauge, &reading);
  if (result.kind != thinner_PointListOrOutOfOrder_ok) return not_later;
  store(storage, station, result.ok);
  return NULL;
}

static void shut_down(Storage *storage, Station *station) {
  store(storage, station, thinner_Gauge_flush(&station->gauge));
  int64_t error = thinner_Gauge_largest_error_thousandths(&station->gauge);
  store_largest_error(storage, station->name, error);
  thinner_drop_Gauge(&station->gauge);
}

int main(int count, char **arguments) {
  if (count > 2) {
    fputs(usage, stderr);
    return exit_usage;
  }

  Stops stops;
  if (!prepare_stops(&stops)) {
    perror("couldn't prepare for a stop");
    return EXIT_FAILURE;
  }

  Storage storage = {.file = stdout, .stops = &stops};
  if (count == 2) {
    const char *problem = store_in_file(&storage, arguments[1], note_earlier_point, NULL);
    if (problem) {
      fprintf(stderr, "%s: %s\n", arguments[1], problem);
      return EXIT_FAILURE;
    }
  }

  for (int i = 0; i < station_count; i++) {
    thinner_Gauge_new(&stations[i].settings, &stations[i].gauge);
  }

  int status = EXIT_SUCCESS;
  Line line = {0};
  for (size_t number = 1; !has_failed(&storage) && read_until_stopped(&stops, &line); number++) {
    const char *refusal = take_line(&storage, &line);
    if (refusal) {
      fprintf(stderr, "line %zu: %s\n", number, refusal);
      status = EXIT_FAILURE;
    }
  }
  free(line.text);
  finish_reading();

  for (int i = 0; i < station_count; i++) shut_down(&storage, &stations[i]);
  if (!close_storage(&storage) || ferror(stdin)) {
    fputs("couldn't read all the readings, or store all the points\n", stderr);
    status = EXIT_FAILURE;
  }
  return status;
}
