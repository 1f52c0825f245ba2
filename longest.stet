// The rule that each line goes as far as it may. Nothing here runs.

import ./reading { Point, Reading, dropped, is_in_order }
import ./settings { Settings }

// Whether every line from `from` that goes further than `end` would break a rule. It could go to
// one of `readings`, or to any reading that might come after them. It mustn't drop one of
// `required`.
pub spec fn is_longest(
  settings: Settings,
  from: Reading,
  end: Reading,
  readings: [Reading],
  required: [Reading],
) -> Bool {
  opaque
  every to: Reading {
    if to.time > end.time and (readings.has(to) or is_after(to, readings)) {
      settings.rules_out(from, to, readings)
        or any reading in required { from.time < reading.time < to.time }
    }
  }
}

spec fn is_after(later: Reading, readings: [Reading]) -> Bool {
  every reading in readings { reading.time < later.time }
}

// Whether that's so between each two neighbors of `points`.
pub spec fn are_longest(
  settings: Settings,
  points: [Point],
  readings: [Reading],
  required: [Reading],
) -> Bool {
  every i in 1..points.size {
    is_longest(settings, points[i - 1].reading, points[i].reading, readings, required)
  }
}

// Whether each line stops in time, before it drops `max_pending` of `readings`. It may always go
// to the next one.
pub spec fn are_within_limit(settings: Settings, points: [Point], readings: [Reading]) -> Bool {
  opaque
  every i in 1..points.size {
    dropped(points[i - 1].reading, points[i].reading, readings) < max(settings.max_pending, 1)
  }
}

pub spec fn is_kept(points: [Point], reading: Reading) -> Bool {
  any point in points { point.reading == reading }
}

// A new line from the last point only drops readings that came after it.
pub proof fn stay_within_limit(
  settings: Settings,
  points: [Point],
  readings: [Reading],
  later: [Reading],
  point: Point,
) {
  require are_within_limit(settings, points, readings) and is_in_order(readings + later)
  require every kept in points { readings.has(kept.reading) }
  require points.is_empty() or readings.last() == points[points.size - 1].reading
  require later.last() == point.reading and later.size <= max(settings.max_pending, 1)
  claim are_within_limit(settings, points + [point], readings + later)
}

// Later readings allow no longer line, and nor does having to keep more.
pub proof fn stay_longest(
  settings: Settings,
  points: [Point],
  readings: [Reading],
  required: [Reading],
  later: [Reading],
  also_required: [Reading],
) {
  require are_longest(settings, points, readings, required)
  require every reading in later { is_after(reading, readings) }
  claim are_longest(settings, points, readings + later, required + also_required)
}

// A line that ends on a required reading can't go further.
pub proof fn required_end_is_longest(
  settings: Settings,
  from: Reading,
  end: Reading,
  readings: [Reading],
  required: [Reading],
) {
  require from.time < end.time and required.has(end)
  claim is_longest(settings, from, end, readings, required)
}

// The longest line in the last of the readings is the longest of all, if none can go beyond them.
pub proof fn longest_in_run_is_longest(
  settings: Settings,
  readings: [Reading],
  required: [Reading],
  run: [Reading],
  end: Int,
) {
  require 0 < end < run.size <= readings.size and run == readings[readings.size - run.size..]
  require is_in_order(readings)
  require every i in end + 1..run.size { settings.rules_out(run[0], run[i], run) }
  require required.has(run[run.size - 1]) or every to: Reading {
    if to.time > run[run.size - 1].time { settings.rules_out(run[0], to, run) }
  }

  claim is_longest(settings, run[0], run[end], readings, required)

  prove readings == readings[..readings.size - run.size] + run
}
