// Compares the library with a slow model, which tries every line and knows nothing of slopes.

import random
import /reading { Point, Reading }
import /settings { Settings, Warning }
import /thinner { Gauge }

data Outcome { points: List<Point> = [], error: Int = 0 }

fn thin(settings: Settings, readings: [Reading]) -> Outcome {
  var gauge = Gauge.new(settings), points = List<Point>()
  for reading in readings { points += gauge.push(reading) }
  points += gauge.flush()
  Outcome { points, error: gauge.largest_error_thousandths() }
}

// How far a line is from a reading, in thousandths, rounded up.
fn miss(from: Reading, to: Reading, reading: Reading) -> Int {
  (since, until) = (i128(reading.time) - from.time, i128(to.time) - reading.time)
  weighted = until * from.level + since * to.level - (since + until) * reading.level
  Int(-(weighted.abs() * -1000).floor_div(since + until))
}

fn is_close_enough(settings: Settings, reading: Reading, error: Int) -> Bool {
  if reading.is_missing { return true }
  error <= Int(settings.tolerance) * 1000 and settings.warnings.all(warning => {
    (Int(reading.level) - warning.level).abs() > warning.margin
      or error <= Int(warning.tolerance) * 1000
  })
}

fn is_interrupted(settings: Settings, a: Reading, b: Reading) -> Bool {
  (a.quality, a.is_missing) != (b.quality, b.is_missing) or b.time > i128(a.time) + settings.max_gap
}

fn must_keep_both(settings: Settings, a: Reading, b: Reading) -> Bool {
  if is_interrupted(settings, a, b) or a.pumps != b.pumps { return true }
  not a.is_missing
    and a.level != b.level
    and settings.warnings.any(
      warning => min(a.level, b.level) <= warning.level <= max(a.level, b.level)
    )
}

// The furthest reading that a line from `start` may go to.
fn furthest(settings: Settings, readings: [Reading], start: Int) -> Int {
  var best = start + 1
  for end in start + 1..min(readings.size, start + settings.max_pending + 1) {
    if must_keep_both(settings, readings[end - 1], readings[end]) { break }
    fits = readings[start..end].all(reading => {
      is_close_enough(settings, reading, miss(readings[start], readings[end], reading))
    })

    if fits { best = end }
  }

  best
}

fn model(settings: Settings, readings: [Reading]) -> Outcome {
  first = readings.first() else return Outcome {}
  var outcome = Outcome { points: [Point { reading: first, is_joined: false }] }, start = 0
  while start < readings.size - 1 {
    end = furthest(settings, readings, start)
    (from, to) = (readings[start], readings[end])
    is_joined = not to.is_missing and not is_interrupted(settings, readings[end - 1], to)
    outcome.points.push(Point { reading: to, is_joined })
    if is_joined {
      for reading in readings[start..end] {
        outcome.error = max(outcome.error, miss(from, to, reading))
      }
    }

    start = end
  }

  outcome
}

test "agrees with the model on every short series of a few levels" {
  settings = Settings {
    tolerance: each(0, 1, 2),
    warnings: [Warning { level: 4, margin: 1, tolerance: 0 }],
    max_gap: 1,
    max_pending: 9,
  }

  for digits in 0..5.pow(5) {
    readings = List.filled_by(5, time => Reading { time, level: i32(digits / 5.pow(time) % 5) })
    expect thin(settings, readings) == model(settings, readings)
  }
}

// Noisy water that drifts, with uneven polling and now and then an event.
fn canal_readings(edit rng: random.Rng, count: Size) -> List<Reading> {
  noise = rng.below(6)
  var readings = List<Reading>(), reading = Reading { time: -100, level: 0 }, tenths = 0, drift = 0
  for _ in 0..count {
    if rng.chance(0.03) { drift = rng.below(21) - 10 }
    if rng.chance(0.01) { reading.pumps = u32(rng.below(4)) }
    if rng.chance(0.01) { reading.quality = u32(rng.below(3)) }
    if rng.chance(0.02) { reading.is_missing = rng.chance(0.3) }
    tenths += drift
    reading.time += 1 + rng.below(if rng.chance(0.03) { 6 } else { 2 })
    reading.level = i32(tenths / 10 + rng.below(2 * noise + 1) - noise)
    readings.push(reading)
  }

  readings
}

test "agrees with the model on a noisy canal" (seed: u64) {
  var rng = random.new(seed)
  warnings = List.filled_by(rng.below(4), _ => {
    Warning {
      level: i32(rng.below(81) - 40),
      margin: u32(rng.below(20)),
      tolerance: u32(rng.below(5)),
    }
  })

  settings = Settings {
    tolerance: u32(rng.below(9)),
    warnings,
    max_gap: 3,
    max_pending: u32(rng.below(80)),
  }

  readings = canal_readings(edit rng, 200)
  expect thin(settings, readings) == model(settings, readings)
}

test "agrees with the model on any settings and readings" (
  settings: Settings,
  drawn: List<Reading>,
) {
  var readings = drawn.sorted_by(reading => reading.time)
  readings.dedup_by(reading => reading.time)
  expect thin(settings, readings) == model(settings, readings)
}

test "agrees with the model on lines of any size" (tolerance: u32, levels: Map<Int, i32>) {
  settings = Settings { tolerance, max_gap: u64.max_value(), max_pending: u32.max_value() }
  readings = levels.map((time, level) => Reading { time, level }).sorted_by(reading => reading.time)
  expect thin(settings, readings) == model(settings, readings)
}
