// What several test files share: a way to thin readings, and ways to make them.

import random
import /reading { Point, Reading }
import /settings { Settings, Warning }
import /thinner { Gauge }

// All of a gauge's points, and its largest error in thousandths.
pub data Outcome { points: List<Point> = [], error: Int = 0 }

// Pushes each reading to a new gauge. Flushes after each of the times in `flushes`, and at the end.
pub fn thin(settings: Settings, readings: [Reading], flushes: [Int] = []) -> Outcome {
  var gauge = Gauge.new(settings), points = List<Point>()
  for reading in readings {
    points += gauge.push(reading)
    if flushes.has(reading.time) { points += gauge.flush() }
  }

  points += gauge.flush()
  Outcome { points, error: gauge.largest_error_thousandths() }
}

// The times of the points, with a dash for each line, as in "0-4 5-9".
pub fn Outcome.sketch(self) -> Text {
  var text = ""
  for point in @points {
    text.add(if point.is_joined { "-" } else { " " })
    text.add_int(point.reading.time)
  }

  text.trim()
}

pub fn each_second(levels: [i32], quality: u32 = 0) -> List<Reading> {
  List.filled_by(levels.size, time => Reading { time, level: levels[time], quality })
}

// Sorts readings and keeps one for each time, so that a gauge refuses none.
pub fn in_order(drawn: [Reading]) -> List<Reading> {
  var readings = drawn.sorted_by(reading => reading.time)
  readings.dedup_by(reading => reading.time)
  readings
}

// Noisy water that drifts, with uneven polling and now and then an event.
pub fn canal_readings(edit rng: random.Rng, count: Size) -> List<Reading> {
  noise = rng.below(6)
  var readings = List<Reading>(), reading = Reading { time: -100, level: 0 }, tenths = 0, drift = 0
  for _ in 0..count {
    if rng.chance(0.03) { drift = rng.below(21) - 10 }
    if rng.chance(0.01) { reading.pumps = u32(rng.below(4)) }
    if rng.chance(0.01) { reading.quality = u32(rng.below(4)) }
    if rng.chance(0.02) { reading.is_missing = rng.chance(0.3) }
    tenths += drift
    reading.time += 1 + rng.below(if rng.chance(0.03) { 6 } else { 2 })
    reading.level = i32(tenths / 10 + rng.below(2 * noise + 1) - noise)
    readings.push(reading)
  }

  readings
}

pub fn canal_settings(edit rng: random.Rng) -> Settings {
  warnings = List.filled_by(rng.below(4), _ => {
    Warning {
      level: i32(rng.below(81) - 40),
      margin: u32(rng.below(20)),
      tolerance: u32(rng.below(5)),
    }
  })

  Settings {
    tolerance: u32(rng.below(9)),
    warnings,
    max_gap: 3,
    max_pending: u32(rng.below(80)),
    bad_flags: u32(rng.below(4)),
  }
}
