// The rules on what a gauge's bad flags change, and what they leave alone. Nothing here runs.

part proofs/bad_readings

import ./proofs/spans { is_span, source, span_is_alike, span_join_follows_step }
import ./round_trip { kept_points_are_sound }
import /longest { is_longest }
import /reading { Point, Reading, dropped }
import /redrawn { sound_points_are_in_order }
import /settings { Settings }
import /thinner { Gauge }
import /trend { Trend }

spec fn is_flushed(gauge: Gauge) -> Bool { gauge.pushed() == gauge.trend.readings }

// Whether two gauges were given the same readings and flushes, and only their bad flags differ.
spec fn are_twins(a: Gauge, b: Gauge) -> Bool {
  is_flushed(a)
    and is_flushed(b)
    and a.trend.readings == b.trend.readings
    and a.required == b.required
    and a.trend.settings == Settings { ..b.trend.settings, bad_flags: a.trend.settings.bad_flags }
}

// Bad flags change no event, so the same calls do leave two gauges with the same `required`.
pub proof fn bad_flags_change_no_event(
  settings: Settings,
  bad_flags: u32,
  before: Reading,
  after: Reading,
) {
  claim Settings { ..settings, bad_flags }.is_event(before, after)
    == settings.is_event(before, after)
}

// The readings that aren't bad give exactly the points and joins that they give with no bad flags.
pub proof fn bad_flags_change_no_other_point(wary: Gauge, plain: Gauge, point: Point) {
  require are_twins(wary, plain) and plain.trend.settings.bad_flags == 0
  require (point.reading.quality & wary.trend.settings.bad_flags) == 0
  claim wary.trend.points.has(point) == plain.trend.points.has(point)

  if wary.trend.points.find(point) is some(i) { twin_has_point(wary, plain, i) }
  if plain.trend.points.find(point) is some(i) { twin_has_point(plain, wary, i) }
}

// Nothing but `max_pending` stores a bad reading that isn't required. So a bad stretch has no other
// points than its first and last, those of crossings and pump switches, and those of flushes.
pub proof fn bad_readings_are_dropped(gauge: Gauge, i: Int) {
  require is_flushed(gauge) and 0 < i < gauge.trend.points.size - 1

  spec (from, end) = (gauge.trend.points[i - 1].reading, gauge.trend.points[i].reading)

  require (end.quality & gauge.trend.settings.bad_flags) != 0 and not gauge.required.has(end)

  claim gauge.trend.readings.count(reading => from.time < reading.time <= end.time)
    == max(gauge.trend.settings.max_pending, 1)

  bad_line_is_full(gauge, i)
}
