// What the daemon pushes, and what it gets back.

// A `suspect` level is thinned like a `good` one, but on lines of its own. A `missing` reading is a
// poll that gave no usable level.
pub type Quality = good | suspect | missing

// One poll of a gauge.
pub data Reading {
  // In a unit of the caller's choice, such as seconds since 1970.
  time: Int,
  // In a unit of the caller's choice, such as millimeters above NAP. It means nothing if the
  // quality is `missing`.
  level: i32,
  quality: Quality = :good,
  // One bit for each pump that's running.
  pumps: u32 = 0,
}

pub fn Reading.has_level(self) -> Bool { @quality is not :missing }

// A reading that was kept.
pub data Point {
  reading: Reading,
  // Whether to draw a line to here from the point before.
  is_joined: Bool,
}
