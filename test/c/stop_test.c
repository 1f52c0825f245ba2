// Runs the daemon's own main in a child process, and stops it by a signal at each byte of its input
// and of its output. It has to print and exit just as if its input had ended there.

#define _GNU_SOURCE  // For fopencookie, F_SETPIPE_SZ and terminals.

#define main daemon_main
#include "daemon.c"
#undef main

#include <assert.h>
#include <fcntl.h>
#include <signal.h>
#include <sys/ioctl.h>
#include <sys/socket.h>
#include <sys/wait.h>
#include <termios.h>
#include <unistd.h>

// A crossing, a pump switch, an outage and a refusal, with readings pending at both gauges.
static const char readings[] =
  "schie 10 -340 0 12\n"
  "vliet 10 -420 16 0\n"
  "schie 11 -310 0 12\n"
  "schie 12 -280 0 12\n"
  "vliet 12 -421 16 0\n"
  "schie 13 -281 0 128\n"
  "schie 14 - 0 128\n"
  "schie 15 -340 0 128\n"
  "vliet 12 -420 16 0\n"
  "schie 16 -341 0 128\n"
  "vliet 16 -429 16 0\n";

enum { readings_size = sizeof readings - 1 };

typedef struct {
  int reader, writer;
} Channel;

// The socket has time limits, since the system then restarts no call that a signal interrupts.
static Channel open_channel(bool is_socket) {
  int ends[2];
  assert((is_socket ? socketpair(AF_UNIX, SOCK_STREAM, 0, ends) : pipe(ends)) == 0);
  if (is_socket) {
    struct timeval limit = {.tv_sec = 600};
    assert(setsockopt(ends[0], SOL_SOCKET, SO_RCVTIMEO, &limit, sizeof limit) == 0);
    assert(setsockopt(ends[1], SOL_SOCKET, SO_SNDTIMEO, &limit, sizeof limit) == 0);
  }
  return (Channel){.reader = ends[0], .writer = ends[1]};
}

typedef struct {
  // Its points and its complaints both go to `output`, after `filler_size` bytes of the test's.
  Channel input, output;
  size_t filler_size;
  // If it's not 0, this signal comes just before the read that follows `unread_size` bytes.
  int signal_before_read;
  size_t unread_size;
  bool ignores_hangups;
  // Whether its input is its own terminal, which sends it SIGHUP on being closed.
  bool owns_terminal;
  pid_t pid;
} Daemon;

static Daemon prepare(size_t input_size, bool is_socket) {
  Daemon daemon = {
    .input = open_channel(is_socket), .output = open_channel(is_socket), .unread_size = input_size};
  assert(write(daemon.input.writer, readings, input_size) == (ssize_t)input_size);
  return daemon;
}

static ssize_t read_after_signal(void *cookie, char *into, size_t room) {
  Daemon *daemon = cookie;
  if (daemon->unread_size == 0) raise(daemon->signal_before_read);
  ssize_t size = read(STDIN_FILENO, into, room);
  if (size > 0) daemon->unread_size -= size;
  return size;
}

static void start(Daemon *daemon) {
  daemon->pid = fork();
  assert(daemon->pid != -1);
  if (daemon->pid == 0) {
    alarm(20);  // This ends a daemon that doesn't stop.
    signal(SIGHUP, daemon->ignores_hangups ? SIG_IGN : SIG_DFL);
    if (daemon->owns_terminal) {
      assert(setsid() != -1 && ioctl(daemon->input.reader, TIOCSCTTY, 0) == 0);
    }
    dup2(daemon->input.reader, STDIN_FILENO);
    dup2(daemon->output.writer, STDOUT_FILENO);
    dup2(daemon->output.writer, STDERR_FILENO);
    close(daemon->input.writer);
    if (daemon->signal_before_read) {
      stdin = fopencookie(daemon, "r", (cookie_io_functions_t){.read = read_after_signal});
    }
    exit(daemon_main(1, (char *[]){"daemon", NULL}));
  }
  close(daemon->output.writer);
}

// Returns once the daemon is waiting to read or write, or has ended.
static void await_rest(const Daemon *daemon) {
  char path[32], state;
  sprintf(path, "/proc/%d/stat", daemon->pid);
  do {
    usleep(100);
    FILE *file = fopen(path, "r");
    assert(file && fscanf(file, "%*d %*s %c", &state) == 1);
    fclose(file);
  } while (state != 'S' && state != 'Z');
}

typedef struct {
  char printed[1024];
  int status;
} Outcome;

// Takes the daemon's output until it exits.
static Outcome finish(const Daemon *daemon) {
  Outcome outcome = {0};
  FILE *output = fdopen(daemon->output.reader, "r");
  for (size_t i = 0; i < daemon->filler_size; i++) assert(getc(output) == 0);
  size_t size = fread(outcome.printed, 1, sizeof outcome.printed - 1, output);
  assert(feof(output) && size == strlen(outcome.printed));
  assert(waitpid(daemon->pid, &outcome.status, 0) == daemon->pid);
  fclose(output), close(daemon->input.reader), close(daemon->input.writer);
  return outcome;
}

static void close_input(Daemon *daemon) {
  close(daemon->input.writer);
  daemon->input.writer = -1;
}

static Outcome outcome_of_ending(size_t input_size) {
  Daemon daemon = prepare(input_size, false);
  close_input(&daemon);
  start(&daemon);
  Outcome outcome = finish(&daemon);
  assert(WIFEXITED(outcome.status) && strstr(outcome.printed, "# vliet: largest error"));
  return outcome;
}

static void expect_outcome(const Daemon *daemon, const Outcome *expected) {
  Outcome outcome = finish(daemon);
  assert(strcmp(outcome.printed, expected->printed) == 0 && outcome.status == expected->status);
}

static void test_stop_at_each_byte_of_input(int signal, bool is_socket) {
  for (size_t size = 0; size <= readings_size; size++) {
    Outcome expected = outcome_of_ending(size);

    // The input is silent.
    Daemon daemon = prepare(size, is_socket);
    start(&daemon);
    await_rest(&daemon);
    kill(daemon.pid, signal);
    expect_outcome(&daemon, &expected);

    // The signal comes too late for any test before the read, and too early to interrupt it.
    daemon = prepare(size, is_socket);
    daemon.signal_before_read = signal;
    start(&daemon);
    expect_outcome(&daemon, &expected);

    // The input doesn't pause. The daemon is frozen while the signal and more input both arrive.
    daemon = prepare(size, is_socket);
    start(&daemon);
    await_rest(&daemon);
    kill(daemon.pid, SIGSTOP);
    assert(waitpid(daemon.pid, NULL, WUNTRACED) == daemon.pid);
    kill(daemon.pid, signal);
    assert(write(daemon.input.writer, readings, readings_size) == readings_size);
    kill(daemon.pid, SIGCONT);
    expect_outcome(&daemon, &expected);
  }
}

static void test_ignored_hangup_at_each_byte_of_input(bool is_socket) {
  Outcome expected = outcome_of_ending(readings_size);
  for (size_t size = 0; size <= readings_size; size++) {
    Daemon daemon = prepare(size, is_socket);
    daemon.ignores_hangups = true;
    start(&daemon);
    await_rest(&daemon);
    kill(daemon.pid, SIGHUP);
    await_rest(&daemon);
    ssize_t rest = readings_size - size;
    assert(write(daemon.input.writer, readings + size, rest) == rest);
    close_input(&daemon);
    expect_outcome(&daemon, &expected);
  }
}

// The terminal passes on each byte as it comes, and they're all ready before the daemon starts.
static Daemon prepare_terminal(const char *input, size_t input_size) {
  int writer = posix_openpt(O_RDWR | O_NOCTTY);
  assert(writer != -1 && grantpt(writer) == 0 && unlockpt(writer) == 0);
  int reader = open(ptsname(writer), O_RDWR | O_NOCTTY);
  struct termios mode;
  assert(tcgetattr(reader, &mode) == 0);
  cfmakeraw(&mode);
  assert(tcsetattr(reader, TCSANOW, &mode) == 0);

  assert(write(writer, input, input_size) == (ssize_t)input_size);
  for (int ready = 0; (size_t)ready < input_size; usleep(100)) {
    assert(ioctl(reader, FIONREAD, &ready) == 0);
  }
  return (Daemon){.input = {.reader = reader, .writer = writer}, .output = open_channel(false)};
}

// The daemon is reading from the terminal. If that's a shell's, SIGHUP only comes later, if at all.
static void test_terminal_closed_at_each_byte_of_input(bool owns_terminal) {
  for (size_t size = 0; size <= readings_size; size++) {
    Outcome expected = outcome_of_ending(size);
    Daemon daemon = prepare_terminal(readings, size);
    daemon.owns_terminal = owns_terminal;
    start(&daemon);
    await_rest(&daemon);
    close_input(&daemon);
    expect_outcome(&daemon, &expected);
  }
}

// With hangups ignored, that's a failure to read. The pending readings are still stored.
static void test_terminal_closed_with_hangups_ignored(bool owns_terminal) {
  static const char input[] = "vliet 0 -420 0 0\nvliet 1 -420 0 0\n";
  Daemon daemon = prepare_terminal(input, sizeof input - 1);
  daemon.owns_terminal = owns_terminal;
  daemon.ignores_hangups = true;
  start(&daemon);
  await_rest(&daemon);
  close_input(&daemon);

  Outcome expected = {.printed = "vliet 0 -420 0 0 move\n"
                                 "# schie: largest error 0.000 mm\n"
                                 "vliet 1 -420 0 0 line 0\n"
                                 "# vliet: largest error 0.000 mm\n"
                                 "couldn't read all the readings, or store all the points\n",
                      .status = W_EXITCODE(1, 0)};
  expect_outcome(&daemon, &expected);
}

static void fill_pipe(Daemon *daemon, size_t room) {
  int capacity = fcntl(daemon->output.writer, F_SETPIPE_SZ, 1);
  assert(capacity > (int)room);
  daemon->filler_size = capacity - room;
  char *filler = calloc(daemon->filler_size, 1);
  assert(write(daemon->output.writer, filler, daemon->filler_size) == (ssize_t)daemon->filler_size);
  free(filler);
}

static void fill_socket(Daemon *daemon) {
  while (send(daemon->output.writer, "", 1, MSG_DONTWAIT) == 1) daemon->filler_size++;
}

// Storage takes nothing more until both signals have come.
static void expect_outcome_of_two_signals(Daemon *daemon, int first, int second,
                                          const Outcome *expected) {
  start(daemon);
  await_rest(daemon);
  kill(daemon->pid, first);
  await_rest(daemon);
  kill(daemon->pid, second);
  await_rest(daemon);
  expect_outcome(daemon, expected);
}

// The daemon has read all its input at once, so whole lines are still waiting to be taken.
static void test_stop_while_storage_is_slow(size_t input_size, int first, int second) {
  Outcome expected = outcome_of_ending(input_size);
  for (size_t room = 0; room <= strlen(expected.printed); room++) {
    Daemon daemon = prepare(input_size, false);
    fill_pipe(&daemon, room);
    expect_outcome_of_two_signals(&daemon, first, second, &expected);
  }

  Daemon daemon = prepare(input_size, true);
  fill_socket(&daemon);
  expect_outcome_of_two_signals(&daemon, first, second, &expected);
}

int main(void) {
  static const int signals[] = {SIGTERM, SIGINT, SIGHUP};
  enum { signal_count = sizeof signals / sizeof *signals };
  size_t size_before_refusal = strstr(readings, "vliet 12 -420") - readings;
  for (int i = 0; i < signal_count; i++) {
    test_stop_at_each_byte_of_input(signals[i], false);
    test_stop_at_each_byte_of_input(signals[i], true);
    for (int j = 0; j < signal_count; j++) {
      test_stop_while_storage_is_slow(size_before_refusal, signals[i], signals[j]);
      test_stop_while_storage_is_slow(readings_size - 2, signals[i], signals[j]);
    }
  }

  test_ignored_hangup_at_each_byte_of_input(false);
  test_ignored_hangup_at_each_byte_of_input(true);
  test_terminal_closed_at_each_byte_of_input(true);
  test_terminal_closed_at_each_byte_of_input(false);
  test_terminal_closed_with_hangups_ignored(true);
  test_terminal_closed_with_hangups_ignored(false);
}
