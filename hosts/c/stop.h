// How the daemon is stopped. SIGTERM, SIGINT and a hangup that isn't ignored end its standard input
// at what has been read so far.

#pragma once

#include "descriptors.h"
#include "lines.h"

#include <errno.h>
#include <poll.h>
#include <signal.h>
#include <stdbool.h>
#include <stdio.h>
#include <unistd.h>

// What stops the daemon.
typedef struct {
  sigset_t signals;
  // Whether the input is a terminal, and hangups aren't ignored.
  bool input_can_hang_up;
} Stops;

// A signal handler can only reach globals. No other file uses these two.
static volatile sig_atomic_t is_stopping;
static int ended_input;  // A descriptor that's always at its end.

// A stop really ends the input. What was read is still in stdin's buffer, and the next read finds
// the end. A flag alone would miss a signal that came between its test and the read.
static inline void end_input(int signal_number) {
  (void)signal_number;
  int saved_errno = errno;
  is_stopping = true;
  dup2(ended_input, STDIN_FILENO);
  errno = saved_errno;
}

// A stop that comes between these two calls waits for the second.
static inline void hold_stops(const Stops *stops) { sigprocmask(SIG_BLOCK, &stops->signals, NULL); }

static inline void allow_stops(const Stops *stops) {
  sigprocmask(SIG_UNBLOCK, &stops->signals, NULL);
}

static inline void stop_at_signal(Stops *stops, int signal_number) {
  struct sigaction action = {.sa_handler = end_input, .sa_flags = SA_RESTART};
  sigemptyset(&action.sa_mask);
  sigaction(signal_number, &action, NULL);
  sigaddset(&stops->signals, signal_number);
}

static inline bool are_hangups_ignored(void) {
  struct sigaction action;
  sigaction(SIGHUP, NULL, &action);
  return action.sa_handler == SIG_IGN;
}

// Sets up all of the daemon's signals. Returns false if the system has no descriptors to spare.
static inline bool prepare_stops(Stops *stops) {
  int ends[2];
  if (pipe(ends) == -1) return false;
  ended_input = above_standard_streams(ends[0]);
  close(ends[1]);
  if (ended_input == -1) return false;

  bool stops_at_hangup = !are_hangups_ignored();
  stops->input_can_hang_up = stops_at_hangup && isatty(fileno(stdin));
  sigemptyset(&stops->signals);
  stop_at_signal(stops, SIGTERM);
  stop_at_signal(stops, SIGINT);
  if (stops_at_hangup) stop_at_signal(stops, SIGHUP);
  allow_stops(stops);

  // A write to a closed pipe, or past a file's size limit, then fails like any other.
  signal(SIGPIPE, SIG_IGN);
  signal(SIGXFSZ, SIG_IGN);
  return true;
}

// Whether a read only failed because the daemon is being stopped.
static inline bool is_stop(const Stops *stops, int error) {
  // Some reads fail in spite of SA_RESTART, such as one from a socket with a time limit.
  if (error == EINTR) return is_stopping;

  // Closing a terminal fails the read that waits on it, before any SIGHUP comes.
  struct pollfd input = {.fd = STDIN_FILENO};
  return error == EIO && stops->input_can_hang_up && poll(&input, 1, 0) == 1 &&
         (input.revents & POLLHUP);
}

// Reads a line of standard input. Returns false at its end, whether or not a stop made that.
static inline bool read_until_stopped(const Stops *stops, Line *line) {
  bool has_line = read_line(stdin, line);
  if (ferror(stdin) && is_stop(stops, errno)) clearerr(stdin);
  return has_line;
}

// Call this after the last read. A stop changes nothing from then on.
static inline void finish_reading(void) { close(ended_input); }
