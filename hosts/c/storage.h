// Where the daemon's points go: standard output, or a file that one daemon has at a time.

#pragma once

#include "descriptors.h"
#include "lines.h"
#include "stop.h"

#include <errno.h>
#include <fcntl.h>
#include <stdio.h>
#include <stdlib.h>
#include <string.h>
#include <sys/file.h>
#include <sys/stat.h>

typedef struct {
  FILE *file;
  // A stop waits for storage, since not all of it restarts a call that's interrupted.
  const Stops *stops;
} Storage;

static inline bool has_failed(const Storage *storage) { return ferror(storage->file); }

// Returns false after a failed write. Nothing is stored then, since it could run into an unfinished
// line.
static inline bool begin_write(Storage *storage) {
  if (has_failed(storage)) return false;
  hold_stops(storage->stops);
  return true;
}

static inline void end_write(Storage *storage) {
  fflush(storage->file);
  allow_stops(storage->stops);
}

static inline void store_point(Storage *storage, const StoredPoint *stored) {
  if (!begin_write(storage)) return;
  write_point(storage->file, stored);
  end_write(storage);
}

static inline void store_largest_error(Storage *storage, const char *gauge, int64_t thousandths) {
  if (!begin_write(storage)) return;
  write_largest_error(storage->file, gauge, thousandths);
  end_write(storage);
}

// Returns why the daemon can't have the file to itself, or NULL if it now does. The system frees
// the lock however the daemon ends.
static inline const char *lock_file(int descriptor) {
  // A pipe or a device doesn't give back what was stored, and reading it may never end.
  struct stat facts;
  if (fstat(descriptor, &facts) == 0 && !S_ISREG(facts.st_mode)) return "not a regular file";

  if (flock(descriptor, LOCK_EX | LOCK_NB) == 0) return NULL;
  return errno == EWOULDBLOCK ? "in use by another daemon" : strerror(errno);
}

// It's called with each point that a file already has, and with the caller's own `context`.
typedef void NotePoint(void *context, const StoredPoint *stored);

// Notes the file's points, and ends an unfinished last line, which counts like any other. Returns
// false, with nothing stored, if it can't read them all.
static inline bool resume_file(FILE *file, NotePoint *note, void *context) {
  Line line = {0};
  bool is_unfinished = false;
  while (!ferror(file) && read_line(file, &line)) {
    is_unfinished = is_cut_short(&line);
    StoredPoint stored;
    if (!has_zero_byte(&line) && parse_point(&line, &stored)) note(context, &stored);
  }
  free(line.text);
  if (ferror(file) || !feof(file)) return false;

  if (is_unfinished) {
    putc('\n', file);
    fflush(file);
  }
  return true;
}

static inline const char *open_file(const char *path, FILE **file, NotePoint *note, void *context) {
  int descriptor = above_standard_streams(open(path, O_RDWR | O_CREAT | O_APPEND | O_NOCTTY, 0666));
  FILE *opened = as_stream(descriptor, "r+");
  if (!opened) return strerror(errno);

  // The lock comes first, so that no other daemon adds a point after they've been read.
  const char *problem = lock_file(descriptor);
  if (!problem && !resume_file(opened, note, context)) problem = "couldn't be read";

  if (problem) fclose(opened);
  else *file = opened;
  return problem;
}

// Stores in a file from now on, after noting the points that it has. Returns why it can't, or NULL.
static inline const char *store_in_file(Storage *storage, const char *path, NotePoint *note,
                                        void *context) {
  hold_stops(storage->stops);
  const char *problem = open_file(path, &storage->file, note, context);
  allow_stops(storage->stops);
  return problem;
}

// Returns whether everything was stored.
static inline bool close_storage(Storage *storage) {
  bool is_whole = !has_failed(storage);
  if (storage->file != stdout && fclose(storage->file) != 0) is_whole = false;
  return is_whole;
}
