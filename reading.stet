// What the daemon pushes, and what it gets back.

// One poll of a gauge.
pub data Reading {
  // In a unit of the caller's choice, such as seconds since 1970.
  time: Int,
  // In a unit of the caller's choice, such as millimeters above NAP.
  level: i32,
  // The daemon's own quality flags. Any difference in them is a change of quality.
  quality: u32 = 0,
  // One bit for each pump that's running.
  pumps: u32 = 0,
  // The poll gave no usable level, so `level` means nothing. That's an outage.
  is_missing: Bool = false,
}

pub fn Reading.has_level(self) -> Bool { not @is_missing }

export const pump_count = 32

// Whether a reading's `pumps` say that this one runs.
pub spec fn is_running(pumps: u32, pump: Int) -> Bool {
  0 <= pump < pump_count and ((pumps >> pump) & 1) == 1
}

// A reading that was kept.
pub data Point {
  reading: Reading,
  // Whether to draw a line to here from the point before.
  is_joined: Bool,
}

pub spec fn is_in_order(readings: [Reading]) -> Bool {
  every i in 0..readings.size {
    every j in i + 1..readings.size { readings[i].time < readings[j].time }
  }
}

// How many of `readings` a line from `from` to `to` passes without keeping.
pub spec fn dropped(from: Reading, to: Reading, readings: [Reading]) -> Int {
  readings.count(reading => from.time < reading.time < to.time)
}

// Whether the line from `from` to `to` passes within so many thousandths of a unit of `reading`.
// Both sides are multiplied by the line's duration, so nothing is rounded.
pub spec fn passes_within(from: Reading, to: Reading, reading: Reading, thousandths: Int) -> Bool {
  opaque
  duration = to.time - from.time
  drawn = (to.level - from.level) * (reading.time - from.time)
  measured = (reading.level - from.level) * duration
  -thousandths * duration <= (drawn - measured) * 1000 <= thousandths * duration
}

pub proof fn larger_bound_holds(
  from: Reading,
  to: Reading,
  reading: Reading,
  small: Int,
  large: Int,
) {
  about passes_within(from, to, reading, small), passes_within(from, to, reading, large)
  claim if from.time < to.time and small <= large and passes_within(from, to, reading, small) {
    passes_within(from, to, reading, large)
  }
}
