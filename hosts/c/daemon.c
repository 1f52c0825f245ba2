// A stand-in for the water authority's daemon. It polls standard input, where each line is
//
//     GAUGE TIME LEVEL QUALITY PUMPS
//
// with "-" for a missing level, and it stores the kept points in the file that it's given, or else
// on standard output. SIGTERM, SIGINT and a hangup that isn't ignored end its input.

#include "descriptors.h"
#include "lines.h"
#include "stop.h"
#include "thinner.h"

#include <errno.h>
#include <fcntl.h>
#include <stdio.h>
#include <stdlib.h>
#include <string.h>
#include <sys/file.h>
#include <sys/stat.h>
#include <time.h>
#include <unistd.h>

static const char usage[] = "usage: daemon [FILE]\n";

enum { exit_usage = 2 };

// Levels are in millimeters above NAP, and times are in seconds since the start of 1970, UTC.
static thinner_Warning schie_warnings[] = {
  {.level = -300, .margin = 20, .tolerance = 1},
  {.level = -550, .margin = 20, .tolerance = 1},
};

// The quality flag of a reading from a faulty sensor.
enum { faulty = 1 };

typedef struct {
  const char *name;
  thinner_Settings settings;
  thinner_Gauge gauge;
  // The time of its latest stored point, which may be from an earlier run.
  bool has_stored;
  int64_t stored_time;
} Station;

static Station stations[] = {
  {.name = "schie",
   .settings = {.tolerance = 5,
                .warnings = {.data = schie_warnings, .size = 2},
                .max_gap = 5,
                .max_pending = 3600,
                .bad_flags = faulty}},
  {.name = "vliet",
   .settings = {.tolerance = 10, .max_gap = 5, .max_pending = 3600, .bad_flags = faulty}},
};

enum { station_count = sizeof stations / sizeof stations[0] };

static Station *find_station(const char *name) {
  for (int i = 0; i < station_count; i++) {
    if (strcmp(name, stations[i].name) == 0) return &stations[i];
  }
  return NULL;
}

static bool is_after_stored(const Station *station, int64_t time) {
  return !station->has_stored || time > station->stored_time;
}

static void note_stored(Station *station, int64_t time) {
  if (is_after_stored(station, time)) station->stored_time = time;
  station->has_stored = true;
}

static FILE *storage;
static Stops stops;

// Returns false after a failed write. Nothing is stored then, since it could run into an unfinished
// line. A stop waits for a write, since not all storage restarts one that's interrupted.
static bool begin_write(void) {
  if (ferror(storage)) return false;
  hold_stops(&stops);
  return true;
}

static void end_write(void) {
  fflush(storage);
  allow_stops(&stops);
}

static void store_point(const StoredPoint *stored) {
  if (!begin_write()) return;
  write_point(storage, stored);
  end_write();
}

static void store_largest_error(const char *gauge, int64_t thousandths) {
  if (!begin_write()) return;
  write_largest_error(storage, gauge, thousandths);
  end_write();
}

// Stores the points, and frees their list.
static void store(Station *station, thinner_PointList points) {
  for (size_t i = 0; i < points.size; i++) {
    thinner_Point point = points.data[i];
    store_point(&(StoredPoint){.gauge = station->name,
                               .point = point,
                               .has_start = point.is_joined,
                               .start = station->stored_time});
    note_stored(station, point.reading.time);
  }
  thinner_drop_PointList(&points);
}

// Notes the points that storage already has, and ends an unfinished last line, which counts like
// any other. Returns false, with nothing stored, if it can't read them all.
static bool resume_storage(void) {
  Line line = {0};
  bool is_unfinished = false;
  while (!ferror(storage) && read_line(storage, &line)) {
    is_unfinished = is_cut_short(&line);
    StoredPoint stored;
    if (has_zero_byte(&line) || !parse_point(&line, &stored)) continue;
    Station *station = find_station(stored.gauge);
    if (station) note_stored(station, stored.point.reading.time);
  }
  free(line.text);
  if (ferror(storage) || !feof(storage)) return false;

  if (is_unfinished) {
    putc('\n', storage);
    fflush(storage);
  }
  return true;
}

// Makes the file this daemon's storage. Returns why it can't, or NULL if it did.
static const char *open_storage(const char *path) {
  int file = above_standard_streams(open(path, O_RDWR | O_CREAT | O_APPEND | O_NOCTTY, 0666));
  if (file == -1) return strerror(errno);

  struct stat facts;
  const char *problem = NULL;
  if (fstat(file, &facts) == 0 && !S_ISREG(facts.st_mode)) {
    // A pipe or a device doesn't give back what was stored, and reading it may never end.
    problem = "not a regular file";
  } else if (flock(file, LOCK_EX | LOCK_NB) == -1) {
    // The lock is taken before the points are read, and the system frees it however a daemon ends.
    problem = errno == EWOULDBLOCK ? "in use by another daemon" : strerror(errno);
  } else if (!(storage = fdopen(file, "r+"))) {
    problem = strerror(errno);
  } else if (!resume_storage()) {
    fclose(storage);
    return "couldn't be read";
  }
  if (problem) close(file);
  return problem;
}

static bool is_too_far_ahead(int64_t time) {
  enum { max_seconds_ahead = 60 };
  struct timespec now;  // The call time() can lag behind this clock, just after a second starts.
  clock_gettime(CLOCK_REALTIME, &now);
  return time > (int64_t)now.tv_sec + max_seconds_ahead;
}

// Returns why the line was refused, or NULL if it wasn't.
static const char *take_line(Line *line) {
  const char *damage = find_damage(line);
  if (damage) return damage;

  thinner_Reading reading;
  const char *name = parse_reading(line, &reading);
  Station *station = name ? find_station(name) : NULL;
  if (!station) return "not a reading of a known gauge";

  // A gauge that took such a time would refuse every true reading until then.
  if (is_too_far_ahead(reading.time)) return "too far in the future";

  // The gauge only knows this run's readings.
  static const char not_later[] = "not later than the reading before";
  if (!is_after_stored(station, reading.time)) return not_later;

  thinner_PointListOrOutOfOrder result = thinner_Gauge_push(&station->gauge, &reading);
  if (result.kind != thinner_PointListOrOutOfOrder_ok) return not_later;
  store(station, result.ok);
  return NULL;
}

static void shut_down(Station *station) {
  store(station, thinner_Gauge_flush(&station->gauge));
  store_largest_error(station->name, thinner_Gauge_largest_error_thousandths(&station->gauge));
  thinner_drop_Gauge(&station->gauge);
}

int main(int count, char **arguments) {
  if (count > 2) {
    fputs(usage, stderr);
    return exit_usage;
  }

  if (!prepare_stops(&stops)) {
    perror("couldn't prepare for a stop");
    return EXIT_FAILURE;
  }

  storage = stdout;
  if (count == 2) {
    // A stop waits for this too, as it does for a write.
    hold_stops(&stops);
    const char *problem = open_storage(arguments[1]);
    allow_stops(&stops);
    if (problem) {
      fprintf(stderr, "%s: %s\n", arguments[1], problem);
      return EXIT_FAILURE;
    }
  }

  for (int i = 0; i < station_count; i++) {
    thinner_Gauge_new(&stations[i].settings, &stations[i].gauge);
  }

  int status = EXIT_SUCCESS;
  Line line = {0};
  for (size_t number = 1; !ferror(storage) && read_until_stopped(&stops, &line); number++) {
    const char *refusal = take_line(&line);
    if (refusal) {
      fprintf(stderr, "line %zu: %s\n", number, refusal);
      status = EXIT_FAILURE;
    }
  }
  free(line.text);
  finish_reading();

  for (int i = 0; i < station_count; i++) shut_down(&stations[i]);
  bool has_failed = ferror(storage) || ferror(stdin);
  if (storage != stdout && fclose(storage) != 0) has_failed = true;
  if (has_failed) {
    fputs("couldn't read all the readings, or store all the points\n", stderr);
    status = EXIT_FAILURE;
  }
  return status;
}
