// Compares a gauge with a slow model, which tries every line and keeps no range of slopes.

import random
import ./helpers { Outcome, canal_readings, canal_settings, each_second, in_order, thin }
import /reading { Point, Reading }
import /settings { Settings, Warning }
import /thinner { Gauge, OutOfOrder }

// How far a line is from a reading, in thousandths, rounded up.
fn miss(from: Reading, to: Reading, reading: Reading) -> Int {
  (since, until) = (i128(reading.time) - from.time, i128(to.time) - reading.time)
  weighted = until * from.level + since * to.level - (since + until) * reading.level
  Int(-(weighted.abs() * -1000).floor_div(since + until))
}

// Whether a reading has a level, and none of the bad flags.
fn is_believed(settings: Settings, reading: Reading) -> Bool {
  not reading.is_missing and (reading.quality & ~settings.bad_flags) == reading.quality
}

fn is_close_enough(settings: Settings, reading: Reading, error: Int) -> Bool {
  if not is_believed(settings, reading) { return true }
  error <= Int(settings.tolerance) * 1000 and settings.warnings.all(warning => {
    (Int(reading.level) - warning.level).abs() > warning.margin
      or error <= Int(warning.tolerance) * 1000
  })
}

fn is_interrupted(settings: Settings, a: Reading, b: Reading) -> Bool {
  (a.quality, a.is_missing) != (b.quality, b.is_missing) or b.time > i128(a.time) + settings.max_gap
}

fn must_keep_both(settings: Settings, a: Reading, b: Reading) -> Bool {
  if is_interrupted(settings, a, b) or a.pumps != b.pumps { return true }
  not a.is_missing
    and a.level != b.level
    and settings.warnings.any(
      warning => min(a.level, b.level) <= warning.level <= max(a.level, b.level)
    )
}

// The furthest reading that a line from `start` may go to.
fn furthest(settings: Settings, readings: [Reading], start: Int) -> Int {
  var best = start + 1
  for end in start + 1..min(readings.size, start + settings.max_pending + 1) {
    if must_keep_both(settings, readings[end - 1], readings[end]) { break }
    fits = readings[start..end].all(reading => {
      is_close_enough(settings, reading, miss(readings[start], readings[end], reading))
    })

    if fits { best = end }
  }

  best
}

// Keeps the furthest reading that a line from `start` may go to, and returns its position.
fn Outcome.keep_furthest(edit self, settings: Settings, readings: [Reading], start: Int) -> Int {
  end = furthest(settings, readings, start)
  (from, to) = (readings[start], readings[end])
  is_joined = not to.is_missing and not is_interrupted(settings, readings[end - 1], to)
  @points.push(Point { reading: to, is_joined })
  if is_joined {
    for reading in readings[start..end] {
      if is_believed(settings, reading) { @error = max(@error, miss(from, to, reading)) }
    }
  }

  end
}

fn model(settings: Settings, readings: [Reading]) -> Outcome {
  first = readings.first() else return Outcome {}
  var outcome = Outcome { points: [Point { reading: first, is_joined: false }] }, start = 0
  while start < readings.size - 1 { start = outcome.keep_furthest(settings, readings, start) }
  outcome
}

test "thinning agrees with the model on every short series of a few levels" {
  settings = Settings {
    tolerance: each(0, 1, 2),
    warnings: [Warning { level: 4, margin: 1, tolerance: 0 }],
    max_gap: 1,
    max_pending: 9,
  }

  for digits in 0..5.pow(5) {
    readings = each_second(List.filled_by(5, place => i32(digits / 5.pow(place) % 5)))
    expect thin(settings, readings) == model(settings, readings)
  }
}

test "thinning agrees with the model on a noisy canal" (seed: u64) {
  var rng = random.new(seed)
  settings = canal_settings(edit rng)
  readings = canal_readings(edit rng, 200)
  expect thin(settings, readings) == model(settings, readings)
}

test "thinning agrees with the model on any settings and readings" (
  settings: Settings,
  drawn: List<Reading>,
) {
  readings = in_order(drawn)
  expect thin(settings, readings) == model(settings, readings)
}

test "thinning agrees with the model on lines of any size" (tolerance: u32, levels: Map<Int, i32>) {
  settings = Settings { tolerance, max_gap: u64.max_value(), max_pending: u32.max_value() }
  readings = in_order(levels.map((time, level) => Reading { time, level }))
  expect thin(settings, readings) == model(settings, readings)
}

// The tests above compare whole streams. The rest compare each call, as a daemon makes them.

type Call = push(Reading) | flush
type Reply = points(List<Point>) | refused(Int)

fn reply_to(edit gauge: Gauge, call: Call) -> Reply {
  :push(reading) = call else return :points(gauge.flush())
  points = gauge.push(reading) catch OutOfOrder(refusal) { return :refused(refusal.latest) }
  :points(points)
}

// Whether one straight line from `from` can be close enough to all of `readings`. It can, unless
// the lowest that it may pass at one of them is too high for another.
fn can_pass_all(settings: Settings, from: Reading, readings: [Reading]) -> Bool {
  gates = readings.filter(reading => is_believed(settings, reading)).map(reading => {
    near = settings.warnings.filter(it => (Int(reading.level) - it.level).abs() <= it.margin)
    slack = min(settings.tolerance, near.map(it => it.tolerance).min() else settings.tolerance)
    rise = i128(reading.level) - from.level
    (rise - slack, rise + slack, i128(reading.time) - from.time)
  })

  gates.all(((lowest, _, time)) => {
    gates.all(((_, highest, other_time)) => lowest * other_time <= highest * time)
  })
}

data ModelGauge {
  settings: Settings,
  accepted: List<Reading> = [],
  // The position of the last reading that was kept.
  start: Int = 0,
  outcome: Outcome = Outcome {},
}

fn ModelGauge.can_wait(self) -> Bool {
  pending = @accepted[@start + 1..]
  pending.size < @settings.max_pending
    and not must_keep_both(@settings, @accepted[@accepted.size - 2], @accepted[@accepted.size - 1])
    and can_pass_all(@settings, @accepted[@start], pending)
}

fn ModelGauge.reply_to(edit self, call: Call) -> Reply {
  given = @outcome.points.size
  if call is :push(reading) {
    if @accepted.last() is some(last) and reading.time <= last.time { return :refused(last.time) }
    if @accepted.is_empty() { @outcome.points.push(Point { reading, is_joined: false }) }
    @accepted.push(reading)
  }

  while @start < @accepted.size - 1 and (call is :flush or not @can_wait()) {
    @start = @outcome.keep_furthest(@settings, @accepted, @start)
  }

  :points(copy @outcome.points[given..])
}

// Makes the calls and a last flush, and compares each reply and the error after it.
fn expect_agreement(settings: Settings, calls: List<Call>) {
  var gauge = Gauge.new(settings), slow = ModelGauge { settings }
  for call in calls + [Call.flush] {
    expect reply_to(edit gauge, call) == slow.reply_to(call)
    expect gauge.largest_error_thousandths() == slow.outcome.error
  }
}

test "each gauge call agrees with the model in every short series of pushes, repeats and flushes" {
  settings = Settings { tolerance: 1, max_gap: 1, max_pending: each(0, 3, 9) }
  for digits in 0..6.pow(5) {
    var calls = List<Call>(), time = 0
    for place in 0..5 {
      digit = digits / 6.pow(place) % 6
      if digit < 4 { time += 1 }
      calls.push(if digit == 5 { :flush } else { :push(Reading { time, level: i32(digit) }) })
    }

    expect_agreement(settings, calls)
  }
}

test "each gauge call agrees with the model on a noisy canal, with flushes and late readings" (
  seed: u64,
) {
  var rng = random.new(seed), calls = List<Call>()
  settings = canal_settings(edit rng)
  flush_chance = F64(rng.below(4)) / 20.0
  for reading in canal_readings(edit rng, 200) {
    calls.push(:push(reading))
    while rng.chance(flush_chance) { calls.push(:flush) }

    // If any of this one got in, it would be an event.
    late = Reading { time: reading.time - rng.below(3), level: 999, quality: 7, pumps: 7 }
    if rng.chance(0.1) { calls.push(:push(late)) }
  }

  expect_agreement(settings, calls)
}

test "each gauge call agrees with the model on any settings and calls" (
  settings: Settings,
  calls: List<Call>,
) {
  expect_agreement(settings, calls)
}

test "each gauge call agrees with the model on lines of any size, with flushes" (
  tolerance: u32,
  polls: Map<Int, (i32, u8)>,
) {
  var calls = List<Call>()
  for poll in polls.entry_list().sorted_by(poll => poll.key) {
    (level, dice) = poll.value
    calls.push(:push(Reading { time: poll.key, level }))
    if dice % 5 == 1 { calls.push(:flush) }
  }

  settings = Settings { tolerance, max_gap: u64.max_value(), max_pending: u32.max_value() }
  expect_agreement(settings, calls)
}
