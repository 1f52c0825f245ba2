// Searches for the longest line from a kept reading to a later one.

import ./reading { Reading, is_in_order }
import ./settings { Settings }
import ./slopes { Slope, SlopeRange, line_stays_near }

// A search through a run of readings, whose first is where the line starts.
pub data Fan {
  // How many of the readings it has looked at.
  seen: Size,
  // The slopes of the lines that are within tolerance of all of those.
  slopes: SlopeRange,
  // The position of the last of them that a line can end on.
  end: Size,
}

// Whether the fields say what they should about `run`.
pub spec fn Fan.describes(self, run: [Reading], settings: Settings) -> Bool {
  @end < @seen <= run.size
    and (@end > 0 or self == Fan.new())
    and every i in 1..@seen {
      @slopes.stays_near(run[0], run[i], settings.tolerance_for(run[i]))
    }
    and every i in 1..@end { settings.tolerates(run[0], run[@end], run[i]) }
}

pub spec fn Fan.has_room(self, settings: Settings) -> Bool { @seen <= max(settings.max_pending, 1) }

pub fn Fan.new() -> Fan { Fan { seen: 1, slopes: SlopeRange.all(), end: 0 } }

// Looks at the readings that it hasn't seen yet. Returns true once the search is over, because no
// slope remains or too many readings are pending.
pub fn Fan.advance(edit self, run: [Reading], settings: Settings) -> Bool {
  proved require is_in_order(run) and @describes(run, settings) and @has_room(settings)
  claim @describes(run, settings)
  claim run.size == 1 or @end > 0
  claim result or (@seen == run.size and @has_room(settings))

  while @seen < run.size {
    decreases run.size - @seen

    @narrow(run, settings)
    if @slopes.is_empty() or @seen > settings.max_pending { return true }
  }

  false
}

fn Fan.narrow(edit self, run: [Reading], settings: Settings) {
  proved require is_in_order(run) and @describes(run, settings) and @seen < run.size
  claim @describes(run, settings) and @seen == old @seen + 1

  (start, reading) = (run[0], run[@seen])

  // It isn't enough that some slope remains, as it is for the classic swinging door. The line will
  // be drawn to this very reading, so its own slope has to be one of them.
  if @slopes.has(Slope.between(start, reading)) {
    prove every i in 1..@seen { settings.tolerates(start, reading, run[i]) } by {
      line_stays_near(@slopes, start, reading, run[i], settings.tolerance_for(run[i]))
    }

    @end = @seen
  }

  allowed = SlopeRange.around(start, reading, settings.tolerance_for(reading))
  @slopes = @slopes.intersection(allowed)
  @seen += 1

  // Narrowing the range keeps it near all the earlier readings.
  prove every i in 1..@seen {
    @slopes.stays_near(start, run[i], settings.tolerance_for(run[i]))
  }
}
