// Compares a history with a slow model, which looks at each time by itself, in exact fractions.

import big { Integer }
import random
import /history { History, Level, WrongPoint }
import /line { Sides }
import /reading { Point, Reading }
import /report { Query, Report }
import /summary { Summary }

// A level in thousandths. Its `bottom` is positive.
data Fraction { top: Integer, bottom: Integer }

fn wide(number: i128) -> Integer { Integer.from_i128(number) }

fn fraction(top: i128, bottom: i128 = 1) -> Fraction {
  Fraction { top: wide(top), bottom: wide(bottom) }
}

fn Fraction.add(self, other: Fraction, weight: i128 = 1) -> Fraction {
  top = @top.mul(other.bottom).add(other.top.mul(@bottom).mul(wide(weight)))
  Fraction { top, bottom: @bottom.mul(other.bottom) }
}

fn Fraction.divided(self, by: i128, rounding: Round) -> Int {
  @top.div_rounded(@bottom.mul(wide(by)), rounding)?.to_int() else panic("it's no level")
}

fn Fraction.nearest(self) -> Int { @add(fraction(1, 2)).divided(1, :floor) }

fn Fraction.side_of(self, level: i32) -> Int { @add(fraction(level), weight: -1000).top.sign() }

fn exact_level(points: [Point], time: Int) -> Fraction? {
  for i, point in points {
    to = point.reading
    if to.time == time and not to.is_missing { return fraction(i128(to.level) * 1000) }
    if i > 0 and point.is_joined and points[i - 1].reading.time < time < to.time {
      from = points[i - 1].reading
      (since, until) = (i128(time) - from.time, i128(to.time) - time)
      return fraction((until * from.level + since * to.level) * 1000, since + until)
    }
  }

  none
}

fn model_level(points: [Point], time: Int) -> Level? {
  exact = try exact_level(points, time)
  last = (try points.last_where(point => point.reading.time <= time)).reading
  Level { thousandths: exact.nearest(), quality: last.quality, pumps: last.pumps }
}

fn has_bit(bits: u32, bit: Int) -> Bool { Int(bits) / 2.pow(bit) % 2 == 1 }

fn expect_mean(summary: Summary, total: Fraction, count: i128) {
  expect total.divided(count, :floor) <= summary.mean <= total.divided(count, :ceiling)
  expect summary.lowest <= summary.mean <= summary.highest
}

fn expect_report(report: Report, points: [Point], query: Query) {
  var good = List<Fraction>(), flagged = 0, no_level = 0, pumps = List<u32>()
  for time in query.start..query.end {
    level = model_level(points, time) else {
      no_level += 1
      continue
    }

    pumps.push(level.pumps)
    if (level.quality & query.bad_flags) != 0 {
      flagged += 1
    } else {
      good.push(exact_level(points, time) else panic("it has a level"))
    }
  }

  expect report.good == good.size and report.flagged == flagged and report.no_level == no_level
  expect report.watched == query.watched.map(level => {
    sides = good.map(exact => exact.side_of(level))
    Sides { above: u64(sides.count(it => it > 0)), below: u64(sides.count(it => it < 0)) }
  })

  rounded = good.map(exact => exact.nearest())
  expect report.levels?.lowest == rounded.min() and report.levels?.highest == rounded.max()
  if report.levels is some(summary) {
    var total = fraction(0)
    for exact in good { total = total.add(exact) }
    expect_mean(summary, total, good.size)
  }

  for pump in 0..32 {
    var starts = 0
    for i in 1..points.size {
      (before, reading) = (points[i - 1].reading, points[i].reading)
      is_start = has_bit(reading.pumps, pump) and not has_bit(before.pumps, pump)
      if is_start and query.start <= reading.time < query.end { starts += 1 }
    }

    expect report.pump_starts[pump] == starts
    expect report.pump_times[pump] == pumps.count(bits => has_bit(bits, pump))
  }
}

fn expect_agreement(points: [Point], query: Query) {
  history = History.open(points)
  for time in query.start..=query.end { expect history.level_at(time) == model_level(points, time) }
  expect_report(history.report(query), points, query)
}

fn is_wrongly_joined(before: Point, point: Point) -> Bool {
  point.is_joined
    and (before.reading.is_missing
      or point.reading.is_missing
      or before.reading.quality != point.reading.quality)
}

// Puts any points in order, and breaks the joins that would be refused.
fn mended(drawn: [Point]) -> List<Point> {
  var points = drawn.sorted_by(point => point.reading.time)
  points.dedup_by(point => point.reading.time)
  for i in 1..points.size {
    if is_wrongly_joined(points[i - 1], points[i]) { points[i].is_joined = false }
  }

  points
}

// Points that are close enough to meet the same times, levels and flags often.
fn crowded_points(edit rng: random.Rng) -> List<Point> {
  List.filled_by(rng.below(10), _ => {
    reading = Reading {
      time: rng.below(41) - 20,
      level: i32(rng.below(13) - 6),
      quality: if rng.chance(0.2) { u32(rng.below(4)) << 30 } else { 0 },
      pumps: u32(rng.below(1 << 32)),
      is_missing: rng.chance(0.1),
    }

    Point { reading, is_joined: rng.chance(0.8) }
  })
}

test "a list of points is refused at the model's first wrong point" (seed: u64) {
  var rng = random.new(seed)
  points = crowded_points(edit rng).sorted_by(point => point.reading.time / 2)
  for position in 1..points.size {
    (before, point) = (points[position - 1], points[position])
    if point.reading.time <= before.reading.time or is_wrongly_joined(before, point) {
      expect History.open(points) fails WrongPoint { position }
      return
    }
  }

  expect_agreement(points, Query { start: -3, end: 3 })
}

test "a history agrees with the model on every period of every short line" {
  from = Point { reading: Reading { time: 0, level: 0 }, is_joined: false }
  to = Point { reading: Reading { time: each(1..7), level: i32(each(-4..=4)) }, is_joined: true }
  for start in -1..to.reading.time + 2 {
    for end in start..=to.reading.time + 2 {
      expect_agreement([from, to], Query { start, end, watched: [-4, -2, -1, 0, 1, 3] })
    }
  }
}

test "a history agrees with the model on crowded points" (seed: u64) {
  var rng = random.new(seed)
  points = mended(crowded_points(edit rng))
  (a, b) = (rng.below(51) - 25, rng.below(51) - 25)
  watched = List.filled_by(rng.below(4), _ => i32(rng.below(13) - 6))
  bad_flags = u32(rng.below(4)) << 30
  expect_agreement(points, Query { start: min(a, b), end: max(a, b), watched, bad_flags })
}

test "a history agrees with the model around any points and any time" (
  drawn: List<Point>,
  time: Int,
  watched: List<i32>,
  bad_flags: u32,
) {
  points = mended(drawn)
  for middle in points.first_items(4).map(point => point.reading.time) + [time] {
    (start, end) = (middle.saturating_sub(3), middle.saturating_add(3))
    expect_agreement(points, Query { start, end, watched, bad_flags })
  }
}

// These periods are too long to look at each time, so the model sums each line as a series.
test "the mean is right on lines and periods of any size" (levels: Map<Int, i32>, a: Int, b: Int) {
  points = mended(levels.map((time, level) => {
    Point { reading: Reading { time, level }, is_joined: true }
  }))

  (start, end) = (min(a, b), max(a, b))
  var total = fraction(0), count = i128(0)
  for i, point in points {
    first = max(point.reading.time, start)
    until = if points.get(i + 1) is some(next) {
      i128(next.reading.time)
    } else {
      i128(point.reading.time) + 1
    }

    times = min(until, end) - first
    if times <= 0 { continue }
    for time in [first, Int(first + times - 1)] {
      total = total.add(exact_level(points, time) else panic("it's on a line"), weight: times)
    }

    count += times
  }

  summary = History.open(points).report(Query { start, end }).levels
  expect (summary is none) == (count == 0)
  if summary is some(found) { expect_mean(found, total, 2 * count) }
}
