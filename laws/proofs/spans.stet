// What holds of a span: the readings from one of a trend's points to the next. Nothing here runs.

import /reading { Reading }
import /redrawn { sound_points_are_in_order }
import /trend { Trend }

// Whether two readings have the same quality and pumps, and are both missing or on the same side of
// each warning level.
pub spec fn are_alike(trend: Trend, a: Reading, b: Reading) -> Bool {
  a.quality == b.quality
    and a.pumps == b.pumps
    and a.is_missing == b.is_missing
    and (a.is_missing or every warning in trend.settings.warnings {
      (a.level > warning.level) == (b.level > warning.level)
        and (a.level < warning.level) == (b.level < warning.level)
    })
}

// Whether points `i - 1` and `i` are readings `from` and `to`.
pub spec fn is_span(trend: Trend, i: Int, from: Int, to: Int) -> Bool {
  0 < i < trend.points.size
    and 0 <= from < to < trend.readings.size
    and trend.points[i - 1].reading == trend.readings[from]
    and trend.points[i].reading == trend.readings[to]
}

// The position among the readings of point `i`.
pub spec fn source(trend: Trend, i: Int) -> Int {
  claim if 0 <= i < trend.points.size {
    0 <= result < trend.readings.size and trend.readings[result] == trend.points[i].reading
  }

  point = trend.points.get(i) else return 0
  trend.readings.find_where(reading => reading == point.reading) else 0
}

// Where a reading was dropped, there's no event.
pub proof fn span_has_no_event(trend: Trend, i: Int, from: Int, to: Int, j: Int) {
  require is_span(trend, i, from, to) and to > from + 1 and from < j <= to
  claim not trend.settings.is_event(trend.readings[j - 1], trend.readings[j])

  sound_points_are_in_order(trend.points)
}

// Where a reading was dropped, all those of the span are alike.
pub proof fn span_is_alike(trend: Trend, i: Int, from: Int, to: Int, j: Int) {
  decreases j - from
  require is_span(trend, i, from, to) and to > from + 1 and from <= j <= to
  claim are_alike(trend, trend.readings[from], trend.readings[j])

  if j > from {
    span_is_alike(trend, i, from, to, j - 1)
    span_has_no_event(trend, i, from, to, j)
  }
}

// A span's points are joined just if any one step along it would have been.
pub proof fn span_join_follows_step(trend: Trend, i: Int, from: Int, to: Int, j: Int) {
  require is_span(trend, i, from, to) and from < j <= to
  claim trend.points[i].is_joined
    == (not trend.readings[j].is_missing
      and not trend.settings.is_break(trend.readings[j - 1], trend.readings[j]))

  if to > from + 1 {
    prove every k in from..to + 1 { are_alike(trend, trend.readings[from], trend.readings[k]) } by {
      span_is_alike(trend, i, from, to, k)
    }

    prove every k in from + 1..to + 1 {
      not trend.settings.is_break(trend.readings[k - 1], trend.readings[k])
    } by {
      span_has_no_event(trend, i, from, to, k)
    }
  }
}
