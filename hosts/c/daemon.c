// A stand-in for the water authority's daemon. It polls standard input for readings, pushes each to
// its gauge, and stores the kept points in the file that it's given, or else on standard output.
//
// All of its calls to the library are here. The form of its lines is in lines.h, its signals are in
// stop.h, and its file is in storage.h.

#include "lines.h"
#include "stop.h"
#include "storage.h"
#include "thinner.h"

#include <stdio.h>
#include <stdlib.h>
#include <string.h>
#include <time.h>

static const char usage[] = "usage: daemon [FILE]\n";

enum { exit_usage = 2 };

// Levels are in millimeters above NAP, and times are in seconds since the start of 1970, UTC.
static thinner_Warning schie_warnings[] = {
  {.level = -300, .margin = 20, .tolerance = 1},
  {.level = -550, .margin = 20, .tolerance = 1},
};

// The quality flag of a reading from a faulty sensor.
enum { faulty = 1 };

typedef struct {
  const char *name;
  thinner_Settings settings;
} Canal;

static const Canal canals[] = {
  {.name = "schie",
   .settings = {.tolerance = 5,
                .warnings = {.data = schie_warnings, .size = 2},
                .max_gap = 5,
                .max_pending = 3600,
                .bad_flags = faulty}},
  {.name = "vliet",
   .settings = {.tolerance = 10, .max_gap = 5, .max_pending = 3600, .bad_flags = faulty}},
};

enum { canal_count = sizeof canals / sizeof canals[0] };

// What one run of the daemon knows of a canal.
typedef struct {
  const Canal *canal;
  thinner_Gauge gauge;
  // The latest time that earlier runs stored, which the gauge doesn't know of.
  bool has_old_points;
  int64_t latest_old_time;
  // The time of the gauge's last point, which is where its next line starts.
  int64_t line_start;
} Station;

static Station *find_station(Station *stations, const char *name) {
  for (int i = 0; i < canal_count; i++) {
    if (strcmp(name, stations[i].canal->name) == 0) return &stations[i];
  }
  return NULL;
}

static bool is_after_old_points(const Station *station, int64_t time) {
  return !station->has_old_points || time > station->latest_old_time;
}

// A file's points may be out of order, after an unguarded restart.
static void note_old_point(void *stations, const StoredPoint *stored) {
  Station *station = find_station(stations, stored->gauge);
  int64_t time = stored->point.reading.time;
  if (!station || !is_after_old_points(station, time)) return;
  station->has_old_points = true;
  station->latest_old_time = time;
}

static bool is_too_far_ahead(int64_t time) {
  enum { max_seconds_ahead = 60 };
  struct timespec now;  // The call time() can lag behind this clock, just after a second starts.
  clock_gettime(CLOCK_REALTIME, &now);
  return time > (int64_t)now.tv_sec + max_seconds_ahead;
}

// Stores the points, and frees their list.
static void store(Storage *storage, Station *station, thinner_PointList points) {
  for (size_t i = 0; i < points.size; i++) {
    StoredPoint stored = {.gauge = station->canal->name,
                          .point = points.data[i],
                          .has_start = points.data[i].is_joined,
                          .start = station->line_start};
    store_point(storage, &stored);
    station->line_start = stored.point.reading.time;
  }
  thinner_drop_PointList(&points);
}

// Returns why the line was refused, or NULL if it wasn't.
static const char *take_line(Storage *storage, Station *stations, Line *line) {
  const char *damage = find_damage(line);
  if (damage) return damage;

  thinner_Reading reading;
  const char *name = parse_reading(line, &reading);
  Station *station = name ? find_station(stations, name) : NULL;
  if (!station) return "not a reading of a known gauge";

  // A gauge that took such a time would refuse every true reading until then.
  if (is_too_far_ahead(reading.time)) return "too far in the future";

  static const char not_later[] = "not later than the reading before";
  if (!is_after_old_points(station, reading.time)) return not_later;

  thinner_PointListOrOutOfOrder result = thinner_Gauge_push(&station->gauge, &reading);
  if (result.kind != thinner_PointListOrOutOfOrder_ok) return not_later;
  store(storage, station, result.ok);
  return NULL;
}

// Takes lines until the input ends or storage fails. Returns false if it refused any.
static bool take_input(const Stops *stops, Storage *storage, Station *stations) {
  bool took_all = true;
  Line line = {0};
  for (size_t number = 1; !has_failed(storage) && read_until_stopped(stops, &line); number++) {
    const char *refusal = take_line(storage, stations, &line);
    if (refusal) {
      fprintf(stderr, "line %zu: %s\n", number, refusal);
      took_all = false;
    }
  }
  free(line.text);
  finish_reading();
  return took_all;
}

static void shut_down(Storage *storage, Station *station) {
  store(storage, station, thinner_Gauge_flush(&station->gauge));
  int64_t error = thinner_Gauge_largest_error_thousandths(&station->gauge);
  store_largest_error(storage, station->canal->name, error);
  thinner_drop_Gauge(&station->gauge);
}

int main(int count, char **arguments) {
  if (count > 2) {
    fputs(usage, stderr);
    return exit_usage;
  }

  Stops stops;
  if (!prepare_stops(&stops)) {
    perror("couldn't prepare for a stop");
    return EXIT_FAILURE;
  }

  Station stations[canal_count];
  for (int i = 0; i < canal_count; i++) stations[i] = (Station){.canal = &canals[i]};

  Storage storage = {.file = stdout, .stops = &stops};
  if (count == 2) {
    const char *problem = store_in_file(&storage, arguments[1], note_old_point, stations);
    if (problem) {
      fprintf(stderr, "%s: %s\n", arguments[1], problem);
      return EXIT_FAILURE;
    }
  }

  for (int i = 0; i < canal_count; i++) thinner_Gauge_new(&canals[i].settings, &stations[i].gauge);
  bool took_all = take_input(&stops, &storage, stations);
  for (int i = 0; i < canal_count; i++) shut_down(&storage, &stations[i]);

  if (!close_storage(&storage) || ferror(stdin)) {
    fputs("couldn't read all the readings, or store all the points\n", stderr);
    return EXIT_FAILURE;
  }
  return took_all ? EXIT_SUCCESS : EXIT_FAILURE;
}
