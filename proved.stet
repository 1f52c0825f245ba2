// The rules that tie several calls together. Nothing here runs.
//
// A gauge's trend has the points that it returned and, after a flush, all the readings that it
// took.

part proofs/bad_readings, proofs/round_trip, proofs/unthinned

import ./counts { Kind, is_kind, is_start, starts, starts_add_up, starts_between, times }
import ./history { History }
import ./longest { is_longest }
import ./proofs/spans { is_span, source, span_has_no_event, span_is_alike, span_join_follows_step }
import ./reading { Point, Reading, dropped, passes_within, pump_count }
import ./redrawn { drawn_at, is_sound, last_at, sound_points_are_in_order }
import ./report { Query, Report }
import ./settings { Settings }
import ./thinner { Gauge }
import ./trend { Trend }

spec fn add_up_to(early: Report, late: Report, whole: Report) -> Bool {
  early.good + late.good == whole.good
    and early.flagged + late.flagged == whole.flagged
    and early.no_level + late.no_level == whole.no_level
    and early.watched.size == late.watched.size == whole.watched.size
    and every i in 0..whole.watched.size {
      early.watched[i].above + late.watched[i].above == whole.watched[i].above
        and early.watched[i].below + late.watched[i].below == whole.watched[i].below
    }
    and every pump in 0..pump_count {
      early.pump_times[pump] + late.pump_times[pump] == whole.pump_times[pump]
        and early.pump_starts[pump] + late.pump_starts[pump] == whole.pump_starts[pump]
    }
}

// Two adjoining periods' counts add up to those of the whole.
pub proof fn counts_add_up(history: History, query: Query, middle: Int) {
  require query.start <= middle <= query.end and Int.min_value() <= middle <= Int.max_value()
  claim add_up_to(
    history.report(Query { ..query, end: middle }),
    history.report(Query { ..query, start: middle }),
    history.report(query),
  )

  prove every kind: Kind {
    times(history.points, query.bad_flags, kind, query.start, query.end)
      == times(history.points, query.bad_flags, kind, query.start, middle)
        + times(history.points, query.bad_flags, kind, middle, query.end)
  }

  prove every pump in 0..pump_count {
    starts(history.points, pump, query.start, query.end)
      == starts(history.points, pump, query.start, middle)
        + starts(history.points, pump, middle, query.end)
  }
}

// A gauge's points are never refused.
pub proof fn kept_points_are_sound(trend: Trend) { claim is_sound(trend.points) }

// Each reading that has a level is read back within its tolerance, which for a bad one is no limit.
pub proof fn readings_come_back(trend: Trend, history: History, reading: Reading) {
  require history.points == trend.points and trend.readings.has(reading) and not reading.is_missing
  claim history.level_at(reading.time) is some(level)
    and (level.thousandths - reading.level * 1000).abs()
      <= trend.settings.tolerance_for(reading) * 1000

  reading_is_drawn(trend, reading)
}

// There's no level at a missing reading, or between it and a neighbor, or in a long silence.
pub proof fn outages_have_no_level(trend: Trend, history: History, j: Int, time: Int) {
  require history.points == trend.points and 0 <= j < trend.readings.size
  require Int.min_value() <= time <= Int.max_value() and is_outage(trend, j, time)
  claim history.level_at(time) is none

  outage_is_not_drawn(trend, j, time)
}

// Whether a time from reading `j` up to the next is in an outage.
spec fn is_outage(trend: Trend, j: Int, time: Int) -> Bool {
  before = trend.readings.get(j) else return false
  if time == before.time { return before.is_missing }
  after = trend.readings.get(j + 1) else return false
  before.time < time < after.time
    and (before.is_missing or after.is_missing or after.time - before.time > trend.settings.max_gap)
}

// Whether those are the points that keeping all of a trend's readings would give.
spec fn is_unthinned(all: [Point], trend: Trend) -> Bool {
  all.size == trend.readings.size
    and every j in 0..all.size { all[j].reading == trend.readings[j] }
    and every j in 1..all.size {
      (before, after) = (trend.readings[j - 1], trend.readings[j])
      all[j].is_joined
        == (not before.is_missing
          and not after.is_missing
          and before.quality == after.quality
          and after.time - before.time <= trend.settings.max_gap)
    }
}

spec fn is_warning_level(trend: Trend, level: i32) -> Bool {
  any warning in trend.settings.warnings { warning.level == level }
}

// Watching the gauge's own warning levels, thinning changes no count.
pub proof fn thinning_changes_no_count(
  trend: Trend,
  thinned: History,
  whole: History,
  query: Query,
) {
  require thinned.points == trend.points and is_unthinned(whole.points, trend)
  require query.start <= query.end
    and every level in query.watched { is_warning_level(trend, level) }

  spec (a, b) = (thinned.report(query), whole.report(query))
  claim a.good == b.good and a.flagged == b.flagged and a.no_level == b.no_level
  claim a.watched == b.watched and a.pump_times == b.pump_times and a.pump_starts == b.pump_starts

  prove every kind: Kind {
    if is_preserved(trend, kind) {
      query.times(trend.points, kind, query.end) == query.times(whole.points, kind, query.end)
    }
  } by {
    same_times(trend, whole.points, query.bad_flags, kind, query.start, query.end)
  }

  prove every pump in 0..pump_count {
    starts(trend.points, pump, query.start, query.end)
      == starts(whole.points, pump, query.start, query.end)
  } by {
    same_starts(trend, whole.points, pump, query.start, query.end)
  }
}

spec fn is_flushed(gauge: Gauge) -> Bool { gauge.pushed() == gauge.trend.readings }

// Whether two gauges were given the same readings and flushes, and only their bad flags differ.
spec fn are_twins(a: Gauge, b: Gauge) -> Bool {
  is_flushed(a)
    and is_flushed(b)
    and a.trend.readings == b.trend.readings
    and a.required == b.required
    and a.trend.settings == Settings { ..b.trend.settings, bad_flags: a.trend.settings.bad_flags }
}

// Bad flags change no event, so the same calls do leave two gauges with the same `required`.
pub proof fn bad_flags_change_no_event(
  settings: Settings,
  bad_flags: u32,
  before: Reading,
  after: Reading,
) {
  claim Settings { ..settings, bad_flags }.is_event(before, after)
    == settings.is_event(before, after)
}

// The readings that aren't bad give exactly the points and joins that they give with no bad flags.
pub proof fn bad_flags_change_no_other_point(wary: Gauge, plain: Gauge, point: Point) {
  require are_twins(wary, plain) and plain.trend.settings.bad_flags == 0
  require (point.reading.quality & wary.trend.settings.bad_flags) == 0
  claim wary.trend.points.has(point) == plain.trend.points.has(point)

  if wary.trend.points.find(point) is some(i) { twin_has_point(wary, plain, i) }
  if plain.trend.points.find(point) is some(i) { twin_has_point(plain, wary, i) }
}

// Nothing but `max_pending` stores a bad reading that isn't required. So a bad stretch has no other
// points than its first and last, those of crossings and pump switches, and those of flushes.
pub proof fn bad_readings_are_dropped(gauge: Gauge, i: Int) {
  require is_flushed(gauge) and 0 < i < gauge.trend.points.size - 1

  spec (from, end) = (gauge.trend.points[i - 1].reading, gauge.trend.points[i].reading)

  require (end.quality & gauge.trend.settings.bad_flags) != 0 and not gauge.required.has(end)

  claim gauge.trend.readings.count(reading => from.time < reading.time <= end.time)
    == max(gauge.trend.settings.max_pending, 1)

  bad_line_is_full(gauge, i)
}
