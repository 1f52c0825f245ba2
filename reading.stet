// What the daemon pushes, and what it gets back.

// One poll of a gauge.
pub data Reading {
  // In a unit of the caller's choice, such as seconds since 1970.
  time: Int,
  // In a unit of the caller's choice, such as millimeters above NAP.
  level: i32,
  // The daemon's own quality flags. Any difference in them is a change of quality.
  quality: u32 = 0,
  // One bit for each pump that's running.
  pumps: u32 = 0,
  // The poll gave no usable level, so `level` means nothing. That's an outage.
  is_missing: Bool = false,
}

pub fn Reading.has_level(self) -> Bool { not @is_missing }

// A reading that was kept.
pub data Point {
  reading: Reading,
  // Whether to draw a line to here from the point before.
  is_joined: Bool,
}
