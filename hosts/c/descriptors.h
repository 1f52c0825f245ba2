// Steps in setting up a descriptor. Each takes over the one that it's given, and closes it on a
// failure. Given -1, it fails too, and leaves errno as it was.

#pragma once

#include <fcntl.h>
#include <stdio.h>
#include <unistd.h>

// Moves a descriptor, so that it doesn't stand in for a standard stream that was left closed.
// Returns -1 if that fails.
static inline int above_standard_streams(int descriptor) {
  if (descriptor == -1) return -1;
  int moved = fcntl(descriptor, F_DUPFD, STDERR_FILENO + 1);
  close(descriptor);
  return moved;
}

// Returns NULL if it fails.
static inline FILE *as_stream(int descriptor, const char *mode) {
  if (descriptor == -1) return NULL;
  FILE *stream = fdopen(descriptor, mode);
  if (!stream) close(descriptor);
  return stream;
}
