// Runs the daemon's own main on streams that fail or are damaged at each byte in turn, and on wrong
// times. Whatever goes wrong, it mustn't store a false trend, and it has to say that something did.

#define _GNU_SOURCE  // For fopencookie.

#include <stdio.h>

static FILE *fdopen_with_faults(int descriptor, const char *mode);

#define main daemon_main
#define fdopen fdopen_with_faults
#include "daemon.c"
#undef fdopen
#undef main

#include <assert.h>
#include <inttypes.h>
#include <time.h>

// A crossing, a pump switch, an outage and a change of quality, with readings pending at the end.
static const char readings[] =
  "schie 10 -340 0 12\n"
  "vliet 10 -420 16 0\n"
  "schie 11 -310 0 12\n"
  "schie 12 -280 0 12\n"
  "vliet 12 -421 16 0\n"
  "schie 13 -281 0 128\n"
  "schie 14 - 0 128\n"
  "schie 15 -340 0 128\n"
  "vliet 15 -420 0 0\n"
  "schie 16 -341 0 128\n"
  "vliet 16 -423 0 0\n";

enum { readings_size = sizeof readings - 1 };

static int64_t system_clock = 1800000000;

// This takes the place of the C library's. The second is nearly over, which mustn't round it up.
int clock_gettime(clockid_t clock, struct timespec *now) {
  assert(clock == CLOCK_REALTIME);
  *now = (struct timespec){.tv_sec = system_clock, .tv_nsec = 999999999};
  return 0;
}

typedef struct {
  const char *bytes;
  size_t size, position;
  // Whether a read fails after those bytes, in place of reporting their end.
  bool ends_in_error;
  // How far the clock moves while each line is awaited.
  int64_t seconds_per_line;
} Input;

// It gives one byte at a time, so `position` shows just how far the daemon has got.
static ssize_t read_input(void *cookie, char *into, size_t room) {
  Input *input = cookie;
  if (room > 0 && input->position < input->size) {
    *into = input->bytes[input->position++];
    if (*into == '\n') system_clock += input->seconds_per_line;
    return 1;
  }

  if (!input->ends_in_error) return 0;
  errno = EIO;
  return -1;
}

// If it's set, the daemon's file is read from this instead.
static Input *faulty_file;
// The real file stays open meanwhile, so that the daemon can lock it.
static int real_descriptor;

static ssize_t forbid_write(void *cookie, const char *bytes, size_t size) {
  (void)cookie, (void)bytes, (void)size;
  abort();
}

static int close_real_file(void *cookie) {
  (void)cookie;
  return close(real_descriptor);
}

static FILE *fdopen_with_faults(int descriptor, const char *mode) {
  if (!faulty_file) return fdopen(descriptor, mode);
  real_descriptor = descriptor;
  cookie_io_functions_t calls = {
    .read = read_input, .write = forbid_write, .close = close_real_file};
  return fopencookie(faulty_file, mode, calls);
}

typedef struct {
  Input input;
  // The daemon's argument, if it has one.
  char *path;
  // If set, the write that would go past `room` bytes fails there. Later ones work again.
  bool will_fill;
  size_t room, position_when_full;
  char stored[1024], errors[1024];
  size_t stored_size;
  int status;
} Run;

static ssize_t write_output(void *cookie, const char *bytes, size_t size) {
  Run *run = cookie;
  if (run->will_fill && run->stored_size + size > run->room) {
    size = run->room - run->stored_size;
    run->will_fill = false;
    run->position_when_full = run->input.position;
    errno = ENOSPC;
  }

  assert(run->stored_size + size < sizeof run->stored);
  memcpy(run->stored + run->stored_size, bytes, size);
  run->stored_size += size;
  return size;
}

static void run_daemon(Run *run) {
  FILE *real_in = stdin, *real_out = stdout, *real_errors = stderr;
  stdin = fopencookie(&run->input, "r", (cookie_io_functions_t){.read = read_input});
  stdout = fopencookie(run, "w", (cookie_io_functions_t){.write = write_output});
  stderr = fmemopen(run->errors, sizeof run->errors, "w");

  run->status = daemon_main(run->path ? 2 : 1, (char *[]){"daemon", run->path, NULL});

  fclose(stdin), fclose(stdout), fclose(stderr);
  stdin = real_in, stdout = real_out, stderr = real_errors;
}

static bool has_complained(const Run *run) { return run->status == 1 && run->errors[0] != '\0'; }

static Run sound_run(const char *bytes, size_t size) {
  Run run = {.input = {.bytes = bytes, .size = size}};
  run_daemon(&run);
  assert(run.status == 0 && run.errors[0] == '\0' && run.input.position == size);
  return run;
}

// What's stored is the true trend up to the failure, with no hole in it, and the daemon takes no
// more readings that it couldn't store.
static void test_disk_that_fills_for_a_moment(void) {
  Run sound = sound_run(readings, readings_size);
  for (size_t room = 0; room < sound.stored_size; room++) {
    Run run = {
      .input = {.bytes = readings, .size = readings_size}, .will_fill = true, .room = room};
    run_daemon(&run);
    assert(memcmp(run.stored, sound.stored, run.stored_size) == 0 && run.stored_size >= room);
    assert(has_complained(&run) && run.input.position == run.position_when_full);
  }
}

static bool starts_line(size_t position) { return position == 0 || readings[position - 1] == '\n'; }

// What's stored when the lines that overlap the bytes from `start` up to `end` never come.
static Run run_without(size_t start, size_t end) {
  while (!starts_line(start)) start--;
  while (!starts_line(end)) end++;

  char rest[readings_size];
  memcpy(rest, readings, start);
  memcpy(rest + start, readings + end, readings_size - end);
  return sound_run(rest, start + readings_size - end);
}

// The whole lines are stored, pending ones included, and the part of a line counts for nothing.
static void test_input_cut_short(bool ends_in_error) {
  for (size_t size = 0; size <= readings_size; size++) {
    Run run = {.input = {.bytes = readings, .size = size, .ends_in_error = ends_in_error}};
    run_daemon(&run);
    Run sound = run_without(size, readings_size);
    assert(strcmp(run.stored, sound.stored) == 0);
    assert(ends_in_error || !starts_line(size) ? has_complained(&run) : run.status == 0);
  }
}

// The lines around the damage are stored. One that lost the newline before it is damaged too.
static void test_input_with_zeros(void) {
  for (size_t start = 0; start < readings_size; start++) {
    for (size_t end = start + 1; end <= readings_size; end++) {
      char damaged[readings_size];
      memcpy(damaged, readings, readings_size);
      memset(damaged + start, 0, end - start);

      Run run = {.input = {.bytes = damaged, .size = readings_size}};
      run_daemon(&run);
      Run sound = run_without(start, end < readings_size ? end + 1 : end);
      assert(strcmp(run.stored, sound.stored) == 0 && has_complained(&run));
    }
  }
}

// Whatever the line holds and wherever it comes, what's stored is as if it had never come.
static void test_line_from_the_future(int64_t time) {
  static const char *const levels_and_flags[] = {"-340 0 12", "-200 0 12", "-420 16 1", "- 0 128"};
  Run sound = sound_run(readings, readings_size);
  for (int at = 0, number = 0; at <= readings_size; at++) {
    if (!starts_line(at)) continue;
    char complaint[64], input[1024];
    sprintf(complaint, "line %d: too far in the future\n", ++number);

    for (int gauge = 0; gauge < canal_count; gauge++) {
      for (size_t i = 0; i < sizeof levels_and_flags / sizeof *levels_and_flags; i++) {
        int size = sprintf(input, "%.*s%s %" PRId64 " %s\n%s", at, readings, canals[gauge].name,
                           time, levels_and_flags[i], readings + at);
        Run run = {.input = {.bytes = input, .size = size}};
        run_daemon(&run);
        assert(strcmp(run.stored, sound.stored) == 0);
        assert(strcmp(run.errors, complaint) == 0 && run.status == 1);
      }
    }
  }
}

static void test_believable_time(int64_t time) {
  char input[64], point[64];
  Run run = sound_run(input, sprintf(input, "vliet %" PRId64 " -420 0 0\n", time));
  assert(memcmp(run.stored, point, sprintf(point, "vliet %" PRId64 " -420 0 0 move\n", time)) == 0);
}

// Times on both sides of the limit, at distances of every size, before and after the year 2038.
static void test_times_by_the_clock(void) {
  static const int64_t clocks[] = {0, 1800000000, INT32_MAX - 60, 5000000000};
  for (size_t i = 0; i < sizeof clocks / sizeof *clocks; i++) {
    system_clock = clocks[i];
    for (int bit = 0; bit < 63; bit++) {
      test_line_from_the_future(system_clock + 60 + (INT64_C(1) << bit));
      test_believable_time(system_clock + 61 - (INT64_C(1) << bit));
    }
    test_line_from_the_future(INT64_MAX);
    test_believable_time(INT64_MIN);
  }
}

// The clock starts at 1800000000, and no reading is thinned away.
static void expect_run(int64_t seconds_per_line, const char *input, const char *points,
                       const char *errors) {
  system_clock = 1800000000;
  Run run = {
    .input = {.bytes = input, .size = strlen(input), .seconds_per_line = seconds_per_line}};
  run_daemon(&run);

  char stored[sizeof run.stored];
  sprintf(stored, "%s# schie: largest error 0.000 mm\n# vliet: largest error 0.000 mm\n", points);
  assert(strcmp(run.stored, stored) == 0 && strcmp(run.errors, errors) == 0);
  assert(run.status == (errors[0] != '\0'));
}

static void test_examples_of_times(void) {
  expect_run(0, "vliet 1800000061 - 0 0\nvliet 1800000060 -420 0 0\n",
             "vliet 1800000060 -420 0 0 move\n", "line 1: too far in the future\n");
  expect_run(0, "vliet -9223372036854775808 -420 0 0\nvliet 1000000000 -400 0 0\n",
             "vliet -9223372036854775808 -420 0 0 move\nvliet 1000000000 -400 0 0 move\n", "");

  // Each line is judged by the clock when it's taken, which may have gone on or been set back.
  expect_run(100, "vliet 1800000160 0 0 0\nvliet 1800000261 0 0 0\nvliet 1800000360 0 0 0\n",
             "vliet 1800000160 0 0 0 move\nvliet 1800000360 0 0 0 move\n",
             "line 2: too far in the future\n");
  expect_run(-100, "vliet 1799999960 0 0 0\nvliet 1799999861 0 0 0\n",
             "vliet 1799999960 0 0 0 move\n", "line 2: too far in the future\n");

  // A damaged or malformed line is reported as that, whatever its time.
  expect_run(0, "amstel 99999999999 0 0 0\nvliet 99999999999 0 0\nvliet 99999999999 0 0 0", "",
             "line 1: not a reading of a known gauge\n"
             "line 2: not a reading of a known gauge\n"
             "line 3: cut short, or holds a zero byte\n");
}

// A daemon that doesn't know all the stored points takes no reading, and doesn't even end a line.
static void test_file_that_fails_to_be_read(char *path) {
  static const char points[] = "vliet 5 -420 0 0 move\nvliet 9 -420 0 0 line 5\n";
  for (size_t size = 0; size < sizeof points; size++) {
    faulty_file = &(Input){.bytes = points, .size = size, .ends_in_error = true};
    Run run = {.input = {.bytes = readings, .size = readings_size}, .path = path};
    run_daemon(&run);
    assert(has_complained(&run) && run.input.position == 0 && run.stored_size == 0);
    assert(strstr(run.errors, ": couldn't be read\n") && faulty_file->position == size);
  }
  faulty_file = NULL;
}

// Takes the path of a file that the daemon may create.
int main(int count, char **arguments) {
  assert(count == 2);
  test_disk_that_fills_for_a_moment();
  test_input_cut_short(false);
  test_input_cut_short(true);
  test_input_with_zeros();
  test_times_by_the_clock();
  test_examples_of_times();
  test_file_that_fails_to_be_read(arguments[1]);
}
