// Reads the words that the daemon's input and its stored points both begin with:
//
//     GAUGE TIME LEVEL QUALITY PUMPS
//
// A point then has "move", or "line" and the time of the point that it's joined to.

#pragma once

#include "thinner.h"

#include <errno.h>
#include <stdlib.h>
#include <string.h>

static const char blanks[] = " \t\r\n";

// Fills `words` from the line, which it cuts up. Those that the line lacks are NULL.
static void split_words(char *line, const char **words, int count) {
  for (int i = 0; i < count; i++) words[i] = strtok(i == 0 ? line : NULL, blanks);
}

static bool parse_number(const char *word, int64_t low, int64_t high, int64_t *number) {
  if (!word) return false;
  char *end;
  errno = 0;
  *number = strtoll(word, &end, 10);
  return errno == 0 && end != word && *end == '\0' && low <= *number && *number <= high;
}

// Reads the four words after the gauge's name. A level of "-" is missing.
static bool parse_reading(const char **words, thinner_Reading *reading) {
  int64_t time, level = 0, quality, pumps;
  bool is_missing = words[2] && strcmp(words[2], "-") == 0;
  bool is_valid = parse_number(words[1], INT64_MIN, INT64_MAX, &time) &&
                  (is_missing || parse_number(words[2], INT32_MIN, INT32_MAX, &level)) &&
                  parse_number(words[3], 0, UINT32_MAX, &quality) &&
                  parse_number(words[4], 0, UINT32_MAX, &pumps);
  if (!is_valid) return false;

  *reading = (thinner_Reading){
    .time = time, .level = level, .quality = quality, .pumps = pumps, .is_missing = is_missing};
  return true;
}

typedef struct {
  const char *gauge;
  thinner_Point point;
  // A "line" in an old file doesn't say where it starts.
  bool has_start;
  int64_t start;
} StoredPoint;

// Returns false if the line isn't a point. The gauge's name is left in the line, which it cuts up.
static bool parse_point(char *line, StoredPoint *stored) {
  const char *words[8];
  split_words(line, words, 8);
  *stored = (StoredPoint){.gauge = words[0], .has_start = words[6] != NULL};
  if (!parse_reading(words, &stored->point.reading) || !words[5] || words[7]) return false;

  stored->point.is_joined = strcmp(words[5], "line") == 0;
  if (!stored->point.is_joined) return strcmp(words[5], "move") == 0 && !stored->has_start;
  return !stored->has_start || parse_number(words[6], INT64_MIN, INT64_MAX, &stored->start);
}
