// Makes the points of a redrawn trend, and measures how far it strays from the readings.

import ./reading { Point, Reading }

pub type Trend {
  // In thousandths of a level's unit, rounded up.
  pub readonly largest_error: Int = 0,
}

pub fn Trend.new() -> Trend { Trend {} }

// Drops the readings between the first of `run`, which is already kept, and its last.
pub fn Trend.span(edit self, run: [Reading]) -> Point {
  reading = run[run.size - 1]
  if reading.has_level() { @largest_error = max(@largest_error, line_error(run)) }
  Point { reading, is_joined: reading.has_level() }
}

// The largest error of the line from the first of `run` to its last.
fn line_error(run: [Reading]) -> Int {
  (from, to) = (run[0], run[run.size - 1])
  (rise, duration) = (i128(to.level) - from.level, i128(to.time) - from.time)

  // Distances are multiplied by the duration, which keeps them whole.
  var largest = i128(0)
  for reading in run {
    drawn = rise * (i128(reading.time) - from.time)
    measured = (i128(reading.level) - from.level) * duration
    largest = max(largest, (drawn - measured).abs())
  }

  Int((largest * 1000 + duration - 1) / duration)
}
