// Reads the daemon's stored lines on standard input, and prints one gauge's reports.

#include "lines.h"
#include "thinner.h"

#include <inttypes.h>
#include <stdio.h>
#include <stdlib.h>
#include <string.h>

static const char usage[] =
  "usage: reporter GAUGE START END LENGTH BAD_FLAGS [LEVEL]...\n"
  "Reports on periods of LENGTH seconds, at least 1, from START up to END, which mustn't be\n"
  "earlier. It watches each LEVEL. All numbers are whole and decimal.\n";

enum { exit_usage = 2 };

static void *resize(void *block, size_t count, size_t size) {
  block = realloc(block, count * size);
  if (block) return block;
  fputs("out of memory\n", stderr);
  exit(EXIT_FAILURE);
}

typedef struct {
  const char *gauge;
  // It covers all the periods.
  thinner_Query query;
  int64_t length;
} Request;

// The caller frees the query's watched levels, even if this returns false.
static bool parse_arguments(int count, char **arguments, Request *request) {
  enum { first_level = 6 };
  if (count < first_level) return false;
  request->gauge = arguments[1];

  thinner_Query *query = &request->query;
  int64_t number;
  bool is_valid = parse_number(arguments[2], INT64_MIN, INT64_MAX, &query->start) &&
                  parse_number(arguments[3], query->start, INT64_MAX, &query->end) &&
                  parse_number(arguments[4], 1, INT64_MAX, &request->length) &&
                  parse_number(arguments[5], 0, UINT32_MAX, &number);
  if (!is_valid) return false;
  query->bad_flags = number;

  query->watched.data = resize(NULL, count, sizeof *query->watched.data);
  for (int i = first_level; i < count; i++) {
    if (!parse_number(arguments[i], INT32_MIN, INT32_MAX, &number)) return false;
    query->watched.data[query->watched.size++] = number;
  }
  return true;
}

typedef struct {
  size_t line_number;
  // Its line starts at some other point than the one before it in the input, so it isn't drawn.
  bool has_lost_start;
} Origin;

// One gauge's points, and where each came from.
typedef struct {
  thinner_Point *points;
  Origin *origins;
  size_t size, capacity;
} Extract;

static void add_point(Extract *extract, const StoredPoint *stored, size_t line_number) {
  bool has_lost_start = stored->has_start && extract->size > 0 &&
                        stored->start != extract->points[extract->size - 1].reading.time;
  thinner_Point point = stored->point;
  if (has_lost_start) point.is_joined = false;

  if (extract->size == extract->capacity) {
    extract->capacity = 2 * extract->capacity + 1;
    extract->points = resize(extract->points, extract->capacity, sizeof point);
    extract->origins = resize(extract->origins, extract->capacity, sizeof(Origin));
  }
  extract->points[extract->size] = point;
  extract->origins[extract->size++] = (Origin){line_number, has_lost_start};
}

static void name_lost_starts(const Extract *extract) {
  for (size_t i = 0; i < extract->size; i++) {
    if (!extract->origins[i].has_lost_start) continue;
    fprintf(stderr, "line %zu: taken as a move, since its start isn't the gauge's point before\n",
            extract->origins[i].line_number);
  }
}

// Returns why the line was refused, or NULL if it wasn't.
static const char *take_line(Line *line, size_t number, const char *gauge, Extract *extract) {
  // This comes first, since a damaged comment may hide a point.
  const char *damage = find_damage(line);
  if (damage) return damage;
  if (is_comment(line)) return NULL;

  StoredPoint stored;
  if (!parse_point(line, &stored)) return "not a point";
  if (strcmp(stored.gauge, gauge) == 0) add_point(extract, &stored, number);
  return NULL;
}

// Reads all the input. If any line is wrong, it names the first such line and returns false.
static bool read_history(const char *gauge, thinner_History *history) {
  Extract extract = {0};
  const char *refusal = NULL;
  Line line = {0};
  size_t number = 0;
  while (!refusal && read_line(stdin, &line)) refusal = take_line(&line, ++number, gauge, &extract);
  free(line.text);
  if (!refusal && (ferror(stdin) || !feof(stdin))) {
    refusal = "couldn't be read";
    number++;
  }

  // A point that's refused comes before any line that stopped the reading.
  thinner_HistoryOrWrongPoint opened =
    thinner_History_open((thinner_PointSlice){.data = extract.points, .size = extract.size});
  if (opened.kind != thinner_HistoryOrWrongPoint_ok) {
    refusal = "not later than the gauge's point before, or wrongly joined to it";
    number = extract.origins[opened.failed.position].line_number;
  } else if (refusal) {
    thinner_drop_History(&opened.ok);
  } else {
    *history = opened.ok;
    name_lost_starts(&extract);
  }
  free(extract.points);
  free(extract.origins);

  if (refusal) fprintf(stderr, "line %zu: %s\n", number, refusal);
  return !refusal;
}

static void print_level(const char *label, int64_t thousandths) {
  const char *sign = thousandths < 0 ? "-" : "";
  int64_t size = imaxabs(thousandths);
  printf("%s %s%" PRId64 ".%03" PRId64, label, sign, size / 1000, size % 1000);
}

static void print_report(const char *gauge, const thinner_Query *query,
                         const thinner_Report *report) {
  printf("%s from %" PRId64 " to %" PRId64 "\n", gauge, query->start, query->end);
  printf("  seconds: %" PRIu64 " good, %" PRIu64 " flagged, %" PRIu64 " with no level\n",
         report->good, report->flagged, report->no_level);

  if (report->levels.is_some) {
    print_level("  mm: lowest", report->levels.value.lowest);
    print_level(", highest", report->levels.value.highest);
    print_level(", mean", report->levels.value.mean);
    putchar('\n');
  } else {
    puts("  mm: none");
  }

  for (size_t i = 0; i < report->watched.size; i++) {
    printf("  level %" PRId32 ": %" PRIu64 " s above, %" PRIu64 " s below\n",
           query->watched.data[i], report->watched.data[i].above, report->watched.data[i].below);
  }

  for (int pump = 0; pump < thinner_pump_count; pump++) {
    uint64_t time = report->pump_times.data[pump], starts = report->pump_starts.data[pump];
    if (time == 0 && starts == 0) continue;
    printf("  pump %d: ran %" PRIu64 " s, starts %" PRIu64 "\n", pump, time, starts);
  }
}

// The last period is cut off at the request's end.
static void print_reports(const Request *request, const thinner_History *history) {
  thinner_Query period = request->query;
  for (; period.start < request->query.end && !ferror(stdout); period.start = period.end) {
    uint64_t left = (uint64_t)request->query.end - (uint64_t)period.start;
    period.end =
      left > (uint64_t)request->length ? period.start + request->length : request->query.end;

    thinner_ReportOrEndBeforeStart result = thinner_History_report(history, &period);
    if (result.kind != thinner_ReportOrEndBeforeStart_ok) abort();  // Its end is after its start.
    print_report(request->gauge, &period, &result.ok);
    thinner_drop_Report(&result.ok);
  }
}

static int run(const Request *request) {
  thinner_History history;
  if (!read_history(request->gauge, &history)) return EXIT_FAILURE;
  print_reports(request, &history);
  thinner_drop_History(&history);

  if (fflush(stdout) == 0 && !ferror(stdout)) return EXIT_SUCCESS;
  fputs("couldn't print all the reports\n", stderr);
  return EXIT_FAILURE;
}

int main(int count, char **arguments) {
  Request request = {0};
  int status = exit_usage;
  if (parse_arguments(count, arguments, &request)) status = run(&request);
  else fputs(usage, stderr);
  free(request.query.watched.data);
  return status;
}
