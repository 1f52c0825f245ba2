// Thins readings and reads them back, and compares the answers with the readings themselves.

import random
import ./helpers { canal_readings, canal_settings, in_order, thin }
import /history { History }
import /reading { Reading }
import /report { Query, Report }
import /settings { Settings }

fn expect_readings_back(history: History, settings: Settings, readings: [Reading]) {
  for i, reading in readings {
    found = history.level_at(reading.time)
    expect (found is none) == reading.is_missing
    if found is some(level) {
      error = (level.thousandths - Int(reading.level) * 1000).abs()
      expect error <= Int(settings.tolerance_for(reading)) * 1000
      expect level.quality == reading.quality and level.pumps == reading.pumps
    }

    next = readings.get(i + 1) else break
    gap = i128(next.time) - reading.time
    if gap > 1 and (reading.is_missing or next.is_missing or gap > settings.max_gap) {
      for time in [reading.time + 1, Int(reading.time + gap / 2), next.time - 1] {
        expect history.level_at(time) is none
      }
    }
  }
}

fn counts(report: Report) -> List<u64> {
  var all: List<u64> = [report.good, report.flagged, report.no_level]
  for sides in report.watched { all.extend([sides.above, sides.below]) }
  all.extend(report.pump_times)
  all.extend(report.pump_starts)
  all
}

// `times` are the start of a period, a time to split it at, and its end, in any order.
fn expect_same_counts(
  thinned: History,
  settings: Settings,
  readings: [Reading],
  times: [Int; 3],
  bad_flags: u32,
) {
  [start, middle, end] = times.sorted() else panic("there are three")
  query = Query { start, end, watched: settings.warnings.map(warning => warning.level), bad_flags }
  whole = counts(thinned.report(query))

  every_time = readings.map(reading => reading.time)
  unthinned = History.open(thin(settings, readings, flushes: every_time).points)
  expect whole == counts(unthinned.report(query))

  early = counts(thinned.report(Query { ..query, end: middle }))
  late = counts(thinned.report(Query { ..query, start: middle }))
  expect whole == List.filled_by(early.size, i => early[i] + late[i])
}

test "a noisy canal reads back, and neither thinning nor a split changes a count" (seed: u64) {
  var rng = random.new(seed)
  settings = canal_settings(edit rng)
  readings = canal_readings(edit rng, 200)
  flushes = readings.chunks(1 + rng.below(300)).map(chunk => chunk[chunk.size - 1].time)
  history = History.open(thin(settings, readings, flushes).points)
  expect_readings_back(history, settings, readings)
  for _ in 0..5 {
    times = [rng.below(350) - 110, rng.below(350) - 110, rng.below(350) - 110]
    expect_same_counts(history, settings, readings, times, u32(rng.below(4)))
  }
}

fn expect_round_trip(settings: Settings, drawn: [Reading], times: [Int; 3], bad_flags: u32) {
  readings = in_order(drawn)
  history = History.open(thin(settings, readings).points)
  expect_readings_back(history, settings, readings)
  expect_same_counts(history, settings, readings, times, bad_flags)
}

test "any readings read back, and neither thinning nor a split changes a count" (
  settings: Settings,
  readings: List<Reading>,
  times: [Int; 3],
  bad_flags: u32,
) {
  expect_round_trip(settings, readings, times, bad_flags)
}

test "lines of any size read back, and neither thinning nor a split changes a count" (
  settings: Settings,
  levels: Map<Int, i32>,
  times: [Int; 3],
) {
  unbroken = Settings { ..settings, max_gap: u64.max_value(), max_pending: u32.max_value() }
  expect_round_trip(unbroken, levels.map((time, level) => Reading { time, level }), times, 0)
}
