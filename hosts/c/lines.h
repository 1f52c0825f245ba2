// The lines that the sample callers read and write. The daemon's input has one for each reading:
//
//     GAUGE TIME LEVEL QUALITY PUMPS
//
// with "-" for a missing level. A stored point has the same words, and then "move", or "line" and
// the time of the point that it's joined to. A stored line that begins with "#" is a comment.

#pragma once

#include "thinner.h"

#include <errno.h>
#include <inttypes.h>
#include <stdio.h>
#include <stdlib.h>
#include <string.h>

// It starts as {0}, and its owner frees `text`. Parsing a line cuts its text up into words.
typedef struct {
  char *text;
  size_t size, capacity;
} Line;

// Returns false if there's no more to read.
static inline bool read_line(FILE *file, Line *line) {
  ssize_t size = getline(&line->text, &line->capacity, file);
  if (size == -1) return false;
  line->size = size;
  return true;
}

static inline bool is_cut_short(const Line *line) { return line->text[line->size - 1] != '\n'; }

static inline bool has_zero_byte(const Line *line) { return memchr(line->text, '\0', line->size); }

// Returns how the line is damaged, or NULL if it isn't. Part of a line can look like a whole one,
// and parsing stops at a zero byte.
static inline const char *find_damage(const Line *line) {
  return is_cut_short(line) || has_zero_byte(line) ? "cut short, or holds a zero byte" : NULL;
}

// The words that the line lacks are NULL.
static inline void split_words(Line *line, const char **words, int count) {
  for (int i = 0; i < count; i++) words[i] = strtok(i == 0 ? line->text : NULL, " \t\r\n");
}

static inline bool parse_number(const char *word, int64_t low, int64_t high, int64_t *number) {
  if (!word) return false;
  char *end;
  errno = 0;
  *number = strtoll(word, &end, 10);
  return errno == 0 && end != word && *end == '\0' && low <= *number && *number <= high;
}

// Reads the four words after the gauge's name.
static inline bool parse_reading_words(const char **words, thinner_Reading *reading) {
  int64_t time, level = 0, quality, pumps;
  bool is_missing = words[2] && strcmp(words[2], "-") == 0;
  bool is_valid = parse_number(words[1], INT64_MIN, INT64_MAX, &time) &&
                  (is_missing || parse_number(words[2], INT32_MIN, INT32_MAX, &level)) &&
                  parse_number(words[3], 0, UINT32_MAX, &quality) &&
                  parse_number(words[4], 0, UINT32_MAX, &pumps);
  if (!is_valid) return false;

  *reading = (thinner_Reading){
    .time = time, .level = level, .quality = quality, .pumps = pumps, .is_missing = is_missing};
  return true;
}

// Returns the gauge's name, which is left in the line, or NULL if the line isn't a reading.
static inline const char *parse_reading(Line *line, thinner_Reading *reading) {
  const char *words[6];
  split_words(line, words, 6);
  return parse_reading_words(words, reading) && !words[5] ? words[0] : NULL;
}

typedef struct {
  const char *gauge;
  thinner_Point point;
  // The time that its line starts at. A "move" has none, and nor has a "line" in an old file.
  bool has_start;
  int64_t start;
} StoredPoint;

static inline void write_point(FILE *file, const StoredPoint *stored) {
  const thinner_Reading *reading = &stored->point.reading;
  char level[12] = "-", start[22] = "";
  if (!reading->is_missing) snprintf(level, sizeof level, "%" PRId32, reading->level);
  if (stored->has_start) snprintf(start, sizeof start, " %" PRId64, stored->start);
  const char *join = stored->point.is_joined ? "line" : "move";
  fprintf(file, "%s %" PRId64 " %s %" PRIu32 " %" PRIu32 " %s%s\n", stored->gauge, reading->time,
          level, reading->quality, reading->pumps, join, start);
}

// Returns false if the line isn't a point. The gauge's name is left in the line.
static inline bool parse_point(Line *line, StoredPoint *stored) {
  const char *words[8];
  split_words(line, words, 8);
  *stored = (StoredPoint){.gauge = words[0], .has_start = words[6] != NULL};
  if (!parse_reading_words(words, &stored->point.reading) || !words[5] || words[7]) return false;

  stored->point.is_joined = strcmp(words[5], "line") == 0;
  if (!stored->point.is_joined) return strcmp(words[5], "move") == 0 && !stored->has_start;
  return !stored->has_start || parse_number(words[6], INT64_MIN, INT64_MAX, &stored->start);
}

// It's written as a comment.
static inline void write_largest_error(FILE *file, const char *gauge, int64_t thousandths) {
  fprintf(file, "# %s: largest error %" PRId64 ".%03" PRId64 " mm\n", gauge, thousandths / 1000,
          thousandths % 1000);
}

static inline bool is_comment(const Line *line) { return line->text[0] == '#'; }
