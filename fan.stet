// Searches for the longest line from a kept reading to a later one.

import ./reading { Reading }
import ./settings { Settings }
import ./slopes { Slope, SlopeRange }

// A search through a run of readings, whose first is where the line starts.
pub data Fan {
  // How many of the readings it has looked at.
  seen: Size,
  // The slopes of the lines that are within tolerance of all of those.
  slopes: SlopeRange,
  // The position of the last of them that a line can end on.
  end: Size,
}

pub fn Fan.new() -> Fan { Fan { seen: 1, slopes: SlopeRange.all(), end: 0 } }

// Looks at the readings that it hasn't seen yet. Returns true once the search is over, because no
// slope remains or too many readings are pending.
pub fn Fan.advance(edit self, run: [Reading], settings: Settings) -> Bool {
  while @seen < run.size {
    @narrow(run, settings)
    if @slopes.is_empty() or @seen > settings.max_pending { return true }
  }

  false
}

fn Fan.narrow(edit self, run: [Reading], settings: Settings) {
  (start, reading) = (run[0], run[@seen])

  // It isn't enough that some slope remains, as it is for the classic swinging door. The line will
  // be drawn to this very reading, so its own slope has to be one of them.
  if @slopes.has(Slope.between(start, reading)) { @end = @seen }
  @slopes = @slopes.intersection(SlopeRange.around(start, reading, settings.tolerance_for(reading)))
  @seen += 1
}
