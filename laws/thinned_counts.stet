// The rule that thinning changes none of a report's counts. Nothing here runs.

part proofs/thinned_counts

import ./proofs/spans { is_span, source, span_has_no_event, span_is_alike, span_join_follows_step }
import ./round_trip { kept_points_are_sound }
import /counts { Kind, is_kind, is_start, starts, starts_add_up, starts_between, times }
import /history { History }
import /reading { Point, pump_count }
import /redrawn { drawn_at, is_sound, last_at, sound_points_are_in_order }
import /report { Query }
import /trend { Trend }

// Whether those are the points that keeping all of a trend's readings would give.
spec fn is_unthinned(all: [Point], trend: Trend) -> Bool {
  all.size == trend.readings.size
    and every j in 0..all.size { all[j].reading == trend.readings[j] }
    and every j in 1..all.size {
      (before, after) = (trend.readings[j - 1], trend.readings[j])
      all[j].is_joined
        == (not before.is_missing
          and not after.is_missing
          and before.quality == after.quality
          and after.time - before.time <= trend.settings.max_gap)
    }
}

spec fn is_warning_level(trend: Trend, level: i32) -> Bool {
  any warning in trend.settings.warnings { warning.level == level }
}

// Watching the gauge's own warning levels, thinning changes no count.
pub proof fn thinning_changes_no_count(
  trend: Trend,
  thinned: History,
  whole: History,
  query: Query,
) {
  require thinned.points == trend.points and is_unthinned(whole.points, trend)
  require query.start <= query.end
    and every level in query.watched { is_warning_level(trend, level) }

  spec (a, b) = (thinned.report(query), whole.report(query))
  claim a.good == b.good and a.flagged == b.flagged and a.no_level == b.no_level
  claim a.watched == b.watched and a.pump_times == b.pump_times and a.pump_starts == b.pump_starts

  prove every kind: Kind {
    if is_preserved(trend, kind) {
      query.times(trend.points, kind, query.end) == query.times(whole.points, kind, query.end)
    }
  } by {
    same_times(trend, whole.points, query.bad_flags, kind, query.start, query.end)
  }

  prove every pump in 0..pump_count {
    starts(trend.points, pump, query.start, query.end)
      == starts(whole.points, pump, query.start, query.end)
  } by {
    same_starts(trend, whole.points, pump, query.start, query.end)
  }
}
