// Slopes as exact fractions, so that no rounding can let a line out of its tolerance.

import ./reading { Reading, passes_within }

// A difference between two levels, give or take a tolerance, is smaller than this.
const max_rise = 1 << 33

type Rise = Int where -max_rise <= it <= max_rise
type Elapsed = u64 where it > 0

pub data Slope { rise: Rise, duration: Elapsed }

pub fn Slope.between(from: Reading, to: Reading) -> Slope {
  require from.time < to.time

  Slope { rise: Int(to.level) - from.level, duration: u64(i128(to.time) - from.time) }
}

fn Slope.is_at_most(self, other: Slope) -> Bool {
  i128(@rise) * other.duration <= i128(other.rise) * @duration
}

// The slopes from `low` to `high`, inclusive.
pub data SlopeRange { low: Slope, high: Slope }

pub fn SlopeRange.all() -> SlopeRange {
  SlopeRange {
    low: Slope { rise: -max_rise, duration: 1 },
    high: Slope { rise: max_rise, duration: 1 },
  }
}

// The slopes of the lines that start at `from` and pass within `tolerance` of `reading`.
pub fn SlopeRange.around(from: Reading, reading: Reading, tolerance: u32) -> SlopeRange {
  require from.time < reading.time
  claim result.stays_near(from, reading, tolerance)

  exact = Slope.between(from, reading)
  SlopeRange {
    low: Slope { ..exact, rise: exact.rise - tolerance },
    high: Slope { ..exact, rise: exact.rise + tolerance },
  }
}

pub fn SlopeRange.has(self, slope: Slope) -> Bool {
  @low.is_at_most(slope) and slope.is_at_most(@high)
}

pub fn SlopeRange.is_empty(self) -> Bool { not @low.is_at_most(@high) }

pub fn SlopeRange.intersection(self, other: SlopeRange) -> SlopeRange {
  SlopeRange {
    low: if @low.is_at_most(other.low) { other.low } else { @low },
    high: if other.high.is_at_most(@high) { other.high } else { @high },
  }
}

// Whether every line from `from` with one of these slopes passes within `tolerance` of `reading`.
pub spec fn SlopeRange.stays_near(self, from: Reading, reading: Reading, tolerance: Int) -> Bool {
  opaque
  (rise, duration) = (reading.level - from.level, reading.time - from.time)
  duration > 0
    and (rise - tolerance) * @low.duration <= @low.rise * duration
    and @high.rise * duration <= (rise + tolerance) * @high.duration
}

pub proof fn line_stays_near(
  slopes: SlopeRange,
  from: Reading,
  to: Reading,
  reading: Reading,
  tolerance: Int,
) {
  require from.time < to.time and slopes.has(Slope.between(from, to))
  require slopes.stays_near(from, reading, tolerance)
  claim passes_within(from, to, reading, tolerance * 1000)
}

// A range leaves out no line that's within its tolerance.
pub proof fn near_line_is_in_range(from: Reading, to: Reading, reading: Reading, tolerance: u32) {
  require from.time < reading.time and from.time < to.time
  require passes_within(from, to, reading, tolerance * 1000)
  claim SlopeRange.around(from, reading, tolerance).has(Slope.between(from, to))
}

pub proof fn empty_range_has_nothing(slopes: SlopeRange, slope: Slope) {
  require slopes.is_empty()
  claim not slopes.has(slope)
}

// Whether the line from `from` with this slope passes within `tolerance` of `reading`.
pub spec fn Slope.passes_near(self, from: Reading, reading: Reading, tolerance: Int) -> Bool {
  opaque
  drawn = @rise * (reading.time - from.time)
  measured = (reading.level - from.level) * @duration
  -tolerance * @duration <= drawn - measured <= tolerance * @duration
}

pub proof fn lowest_slope_passes_near(
  slopes: SlopeRange,
  from: Reading,
  reading: Reading,
  tolerance: Int,
) {
  require not slopes.is_empty() and slopes.stays_near(from, reading, tolerance)
  claim slopes.low.passes_near(from, reading, tolerance)
}
