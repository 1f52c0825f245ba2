// Searches for the longest line from a kept reading to a later one.

import ./reading { Reading, dropped, is_in_order }
import ./settings { Settings }
import ./slopes {
  Slope, SlopeRange, empty_range_has_nothing, line_stays_near, lowest_slope_passes_near,
  near_line_is_in_range,
}

// A search through a run of readings, whose first is where the line starts.
pub data Fan {
  // How many of the readings it has looked at.
  seen: Size,
  // The slopes of the lines that are within tolerance of all of those.
  slopes: SlopeRange,
  // The position of the last of them that a line can end on.
  end: Size,
}

// Whether the fields say what they should about `run`.
pub spec fn Fan.describes(self, run: [Reading], settings: Settings) -> Bool {
  @end < @seen <= run.size
    and (@end > 0 or self == Fan.new())
    and every i in 1..@seen {
      @slopes.stays_near(run[0], run[i], settings.tolerance_for(run[i]))
    }
    and every i in 1..@end { settings.tolerates(run[0], run[@end], run[i]) }
}

// Whether the search has passed over no line. None can end between `end` and `seen`, and one that
// goes further is either among `slopes` or too far from a reading that was seen.
pub spec fn Fan.is_thorough(self, run: [Reading], settings: Settings) -> Bool {
  @seen <= run.size
    and every i in @end + 1..@seen { settings.misses(run[0], run[i], run) }
    and every to: Reading {
      if @seen > 0 and run[0].time <= run[@seen - 1].time < to.time {
        @slopes.has(Slope.between(run[0], to)) or settings.misses(run[0], to, run)
      }
    }
}

pub spec fn Fan.has_room(self, settings: Settings) -> Bool { @seen <= max(settings.max_pending, 1) }

// Whether some line from the first of `run` is within tolerance of all the rest.
pub spec fn has_slope(run: [Reading], settings: Settings) -> Bool {
  any slope: Slope {
    every i in 1..run.size {
      slope.passes_near(run[0], run[i], settings.tolerance_for(run[i]))
    }
  }
}

pub fn Fan.new() -> Fan { Fan { seen: 1, slopes: SlopeRange.all(), end: 0 } }

// Looks at the readings that it hasn't seen yet. Returns true once the search is over, because no
// slope remains or too many readings are pending.
pub fn Fan.advance(edit self, run: [Reading], settings: Settings) -> Bool {
  proved require is_in_order(run) and @describes(run, settings) and @has_room(settings)
  proved require @is_thorough(run, settings) and not @slopes.is_empty()
  claim @describes(run, settings) and @is_thorough(run, settings)
  claim run.size == 1 or @end > 0
  claim @end <= max(settings.max_pending, 1)
  claim result or (@seen == run.size and @has_room(settings))
  claim result or (not @slopes.is_empty() and has_slope(run, settings))

  // No line can end on a later reading of the run.
  claim every i in @end + 1..run.size { settings.rules_out(run[0], run[i], run) }

  // The search is only over once none can end on a reading that's still to come.
  claim every to: Reading {
    if result and to.time > run[@seen - 1].time { settings.rules_out(run[0], to, run) }
  }

  while @seen < run.size {
    decreases run.size - @seen

    @narrow(run, settings)
    if @slopes.is_empty() or @seen > settings.max_pending {
      prove every to: Reading {
        if to.time > run[@seen - 1].time { settings.rules_out(run[0], to, run) }
      } by {
        if @slopes.is_empty() {
          empty_range_has_nothing(@slopes, Slope.between(run[0], to))
        } else {
          drops_at_least(run, @seen - 1, to)
        }
      }

      return true
    }
  }

  prove every i in 1..run.size {
    @slopes.low.passes_near(run[0], run[i], settings.tolerance_for(run[i]))
  } by {
    lowest_slope_passes_near(@slopes, run[0], run[i], settings.tolerance_for(run[i]))
  }

  false
}

fn Fan.narrow(edit self, run: [Reading], settings: Settings) {
  proved require is_in_order(run) and @describes(run, settings) and @seen < run.size
  proved require @is_thorough(run, settings)
  claim @describes(run, settings) and @seen == old @seen + 1
  claim @is_thorough(run, settings)

  (start, reading) = (run[0], run[@seen])

  // It isn't enough that some slope remains, as it is for the classic swinging door. The line will
  // be drawn to this very reading, so its own slope has to be one of them.
  if @slopes.has(Slope.between(start, reading)) {
    prove every i in 1..@seen { settings.tolerates(start, reading, run[i]) } by {
      line_stays_near(@slopes, start, reading, run[i], settings.tolerance_for(run[i]))
    }

    @end = @seen
  }

  allowed = SlopeRange.around(start, reading, settings.tolerance_for(reading))
  prove every to: Reading {
    if to.time > reading.time {
      allowed.has(Slope.between(start, to)) or settings.misses(start, to, run)
    }
  } by {
    if reading.is_missing or settings.is_bad(reading) {
      settings.ignores_missing_or_bad(start, to, reading)
    }

    if settings.tolerates(start, to, reading) {
      near_line_is_in_range(start, to, reading, settings.tolerance_for(reading))
    }
  }

  @slopes = @slopes.intersection(allowed)
  @seen += 1

  // Narrowing the range keeps it near all the earlier readings.
  prove every i in 1..@seen {
    @slopes.stays_near(start, run[i], settings.tolerance_for(run[i]))
  }
}

// A line from the first of `run` to beyond `run[count]` drops the readings up to that one.
proof fn drops_at_least(run: [Reading], count: Size, to: Reading) {
  require is_in_order(run) and count < run.size and run[count].time < to.time
  claim dropped(run[0], to, run) >= count
}
