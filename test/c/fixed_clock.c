// A program that's linked with this reads the time from FIXED_CLOCK, in its environment.

#include <assert.h>
#include <stdlib.h>
#include <time.h>

// This takes the place of the C library's. The second is nearly over, which mustn't round it up.
int clock_gettime(clockid_t clock, struct timespec *now) {
  const char *seconds = getenv("FIXED_CLOCK");
  assert(clock == CLOCK_REALTIME && seconds);
  *now = (struct timespec){.tv_sec = atoll(seconds), .tv_nsec = 999999999};
  return 0;
}
