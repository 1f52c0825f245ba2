// Counts the library's memory through an allocator of its own, to check that a daemon which drops
// what it's given leaks nothing, and that a gauge doesn't grow with age.

#include "thinner.h"

#include <assert.h>
#include <stdio.h>
#include <stdlib.h>
#include <string.h>

// This comes before each block, and keeps it aligned as malloc's are.
typedef union {
  size_t size;
  max_align_t alignment;
} Header;

static size_t live_blocks, live_bytes, peak_bytes;

static void *allocate_zeros(size_t size) {
  Header *header = calloc(1, sizeof *header + size);
  assert(header);
  header->size = size;
  live_blocks++;
  live_bytes += size;
  if (live_bytes > peak_bytes) peak_bytes = live_bytes;
  return header + 1;
}

static size_t size_of(const void *block) { return ((const Header *)block - 1)->size; }

static void release(void *block) {
  if (!block) return;
  assert(live_blocks > 0);
  live_blocks--;
  live_bytes -= size_of(block);
  free((Header *)block - 1);
}

// It always moves the block, so that a stale pointer shows under valgrind.
static void *resize(void *block, size_t size) {
  void *moved = allocate_zeros(size);
  if (block) memcpy(moved, block, size < size_of(block) ? size : size_of(block));
  release(block);
  return moved;
}

enum { max_pending = 100 };

// The caller's warnings are freed at once, since the gauge has its own copy.
static void open_gauge(thinner_Gauge *gauge, size_t warning_count) {
  thinner_Warning *warnings = warning_count ? malloc(warning_count * sizeof *warnings) : NULL;
  for (size_t i = 0; i < warning_count; i++) {
    warnings[i] = (thinner_Warning){.level = 100 * (i + 1), .margin = 10, .tolerance = 1};
  }

  thinner_Settings settings = {
    .tolerance = 5,
    .warnings = {.data = warnings, .size = warning_count},
    .max_gap = 5,
    .max_pending = max_pending,
  };
  thinner_Gauge_new(&settings, gauge);
  free(warnings);
}

static thinner_PointList push(thinner_Gauge *gauge, thinner_Reading reading) {
  thinner_PointListOrOutOfOrder result = thinner_Gauge_push(gauge, &reading);
  assert(result.kind == thinner_PointListOrOutOfOrder_ok);
  return result.ok;
}

static void drop_points(thinner_PointList points) { thinner_drop_PointList(&points); }

static void test_unused_gauge(size_t warning_count) {
  thinner_Gauge gauge;
  open_gauge(&gauge, warning_count);
  drop_points(thinner_Gauge_flush(&gauge));
  thinner_drop_Gauge(&gauge);
  assert(live_blocks == 0);
}

static void test_gauge_dropped_with_pending_readings(size_t warning_count) {
  thinner_Gauge gauge;
  open_gauge(&gauge, warning_count);
  for (int time = 0; time < max_pending; time++) {
    drop_points(push(&gauge, (thinner_Reading){.time = time}));
  }

  assert(live_bytes >= max_pending * sizeof(thinner_Reading));  // The count does see them.
  thinner_drop_Gauge(&gauge);
  assert(live_blocks == 0);
}

static void test_points_outlive_their_gauge(size_t warning_count) {
  thinner_Gauge gauge;
  open_gauge(&gauge, warning_count);
  thinner_PointList points = push(&gauge, (thinner_Reading){.time = 7, .level = 42});
  thinner_drop_Gauge(&gauge);

  assert(live_blocks == 1);
  assert(points.size == 1 && points.data[0].reading.level == 42);
  thinner_drop_PointList(&points);
  assert(live_blocks == 0);
}

// Still water, slopes, noise and each kind of event, with flushes and refusals among them.
static void test_long_life(size_t warning_count) {
  thinner_Gauge gauge;
  open_gauge(&gauge, warning_count);
  peak_bytes = 0;

  for (int i = 0; i < 200000; i++) {
    int phase = i % 1000;
    thinner_Reading reading = {
      .time = i + i / 3001 * 60,
      .level = phase < 400 ? 0 : phase < 800 ? phase - 400 : i * 7 % 23,
      .quality = i % 1709 > 1600,
      .pumps = i % 1301 > 900,
      .is_missing = i % 2003 > 1800,
    };
    drop_points(push(&gauge, reading));
    if (i % 499 < 2) drop_points(thinner_Gauge_flush(&gauge));

    if (i % 7 == 0) {
      // A refusal has nothing to drop.
      size_t held = live_bytes;
      thinner_Reading late = {.time = reading.time - i % 3};
      thinner_PointListOrOutOfOrder result = thinner_Gauge_push(&gauge, &late);
      assert(result.kind == thinner_PointListOrOutOfOrder_failed);
      assert(result.failed.latest == reading.time && live_bytes == held);
    }
  }

  // A list may have room for twice what it holds, and its old block is still there as it grows.
  assert(peak_bytes <= 3 * (max_pending + 1) * sizeof(thinner_Reading));
  thinner_drop_Gauge(&gauge);
  assert(live_blocks == 0);
}

int main(void) {
  static const thinner_Allocator counting = {
    .allocate = allocate_zeros,
    .allocate_zeros = allocate_zeros,
    .resize = resize,
    .release = release,
  };
  thinner_use_allocator(&counting);

  for (size_t warning_count = 0; warning_count <= 3; warning_count += 3) {
    test_unused_gauge(warning_count);
    test_gauge_dropped_with_pending_readings(warning_count);
    test_points_outlive_their_gauge(warning_count);
    test_long_life(warning_count);
  }

  printf("nothing leaked, and a gauge peaked at %zu bytes\n", peak_bytes);
}
