// What a gauge stores while its sensor is faulty.

import random
import ./helpers { canal_readings, canal_settings, each_second, in_order, thin }
import /history { History }
import /reading { Reading }
import /report { Query }
import /settings { Settings, Warning }

// The sample daemon's first gauge.
const schie = Settings {
  tolerance: 5,
  warnings: [
    Warning { level: -300, margin: 20, tolerance: 1 },
    Warning { level: -550, margin: 20, tolerance: 1 },
  ],
  max_gap: 5,
  max_pending: 3600,
  bad_flags: 1,
}

const trusting = Settings { ..schie, bad_flags: 0 }

// Bad readings that alternate between two levels.
fn jumps(count: Size) -> List<Reading> {
  each_second(List.filled_by(count, time => if time % 2 == 0 { i32(-370) } else { -470 }), 1)
}

fn short_fault() -> List<Reading> {
  var readings = each_second([-400, -401, -400, -450, -360, -480, -390, -402, -402], 0)
  for i in 3..7 { readings[i].quality = 1 }
  readings
}

test "just the first and the last of a bad stretch are stored" {
  expect thin(schie, short_fault()).sketch() == "0-2 3-6 7-8"
  expect thin(schie, short_fault()).error == 1000
  expect thin(trusting, short_fault()).sketch() == "0-2 3-4-5-6 7-8"
}

test "a bad stretch is read back as its line, and a report leaves it out" {
  history = History.open(thin(schie, short_fault()).points)
  expect history.level_at(4) is some(level) and level.thousandths == -430_000 and level.quality == 1

  query = Query { start: 0, end: 9, bad_flags: 1 }
  report = history.report(query)
  expect report.good == 5 and report.flagged == 4
  expect report.levels is some(levels)
    and (levels.lowest, levels.highest, levels.mean) == (-402_000, -400_000, -400_800)

  expect History.open(thin(trusting, short_fault()).points).report(query) == report
}

test "near a warning level, a bad reading has no tolerance, and one with only other flags does" {
  levels: List<i32> = [-310, -302, -318, -303, -310]
  stored = thin(schie, each_second(levels, each(1, 3)))
  expect stored.sketch() == "0-4" and stored.error == 0
  expect thin(schie, each_second(levels, 2)).sketch() == "0-1-2-3-4"
}

test "a bad reading doesn't count toward the error, and one with only other flags does" {
  readings = each_second([-400, -396, -400], 1)
  expect thin(each(schie, trusting), readings).sketch() == "0-2"
  expect thin(schie, readings).error == 0
  expect thin(trusting, readings).error == 4000
  expect thin(schie, each_second([-400, -396, -400], 2)).error == 4000
}

test "another bad quality ends a stretch" {
  var readings = jumps(6)
  for i in 3..6 { readings[i].quality = 3 }
  expect thin(schie, readings).sketch() == "0-2 3-5"
}

test "a silence ends a stretch" {
  var readings = jumps(6)
  for i in 3..6 { readings[i].time += 5 }
  expect thin(schie, readings).sketch() == "0-2 8-10"
}

test "a missing reading ends a stretch" {
  var readings = jumps(7)
  readings[3].is_missing = true
  expect thin(schie, readings).sketch() == "0-2 3 4-6"
}

test "max_pending and a flush still store a point in a bad stretch" {
  expect thin(Settings { ..schie, max_pending: 3 }, jumps(8)).sketch() == "0-3-6-7"
  expect thin(schie, jumps(8), flushes: [4]).sketch() == "0-4-7"
}

test "both sides of a crossing are still stored in a bad stretch" {
  readings = each_second([-370, -470, -360, -480, -250, -200, -290, -210], 1)
  expect thin(schie, readings).sketch() == "0-3-4-7"
}

test "both sides of a pump switch are still stored in a bad stretch" {
  var readings = jumps(8)
  for i in 4..8 { readings[i].pumps = 1 }
  expect thin(schie, readings).sketch() == "0-3-4-7"
}

test "the highest flag can be bad, and no jump is too large to drop" {
  settings = Settings { ..schie, warnings: [], tolerance: 0, bad_flags: 0x8000_0000 }
  stored =
    thin(settings, each_second([i32.min_value(), i32.max_value(), i32.min_value()], 0x8000_0000))
  expect stored.sketch() == "0-2" and stored.error == 0
}

// Compares a gauge with one that has no bad flags, and is otherwise the same.
fn expect_good_readings_unchanged(settings: Settings, readings: [Reading], flushes: [Int]) {
  wary = thin(settings, readings, flushes)
  plain = thin(Settings { ..settings, bad_flags: 0 }, readings, flushes)
  expect wary.points.filter(point => (point.reading.quality & settings.bad_flags) == 0)
    == plain.points.filter(point => (point.reading.quality & settings.bad_flags) == 0)

  // The error is what it would be if the bad readings had no level.
  blanked = readings.map(reading => {
    Reading { ..reading, is_missing: reading.is_missing or settings.is_bad(reading) }
  })

  expect wary.error == thin(Settings { ..settings, bad_flags: 0 }, blanked, flushes).error

  // A report that counts at least those flags as bad can't tell the two apart, at any level.
  query = Query {
    start: Int.min_value(),
    end: Int.max_value(),
    watched: readings.first_items(20).map(reading => reading.level),
    bad_flags: settings.bad_flags | each(0, 2),
  }

  expect History.open(wary.points).report(query) == History.open(plain.points).report(query)
}

test "bad flags change nothing for the other readings of a noisy canal" (seed: u64) {
  var rng = random.new(seed)
  settings = canal_settings(edit rng)
  readings = canal_readings(edit rng, 400)
  flushes = List.filled_by(rng.below(20), _ => rng.below(600) - 100)
  expect_good_readings_unchanged(settings, readings, flushes)
}

test "bad flags change nothing for the other readings, with any settings and readings" (
  settings: Settings,
  drawn: List<Reading>,
  flushes: List<Int>,
) {
  expect_good_readings_unchanged(settings, in_order(drawn), flushes)
}

test "a bad stretch of any levels and times takes two points" (levels: Map<Int, i32>) {
  settings = Settings { ..schie, warnings: [], tolerance: 0, max_gap: u64.max_value() }
  readings = levels.map((time, level) => Reading { time, level, quality: 1 })
  stored = thin(settings, in_order(readings))
  expect stored.points.size == min(levels.size, 2) and stored.error == 0
}
