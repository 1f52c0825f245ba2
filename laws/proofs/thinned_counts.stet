// Why a trend's points say the same of each time as all of its readings would.

part of thinned_counts

spec fn is_preserved(trend: Trend, kind: Kind) -> Bool {
  match kind {
    :above(level) | :below(level) => is_warning_level(trend, level)
    else => true
  }
}

// A line whose ends are on one side of a level stays on that side.
proof fn stays_on_side(points: [Point], time: Int, level: Int) {
  spec i = last_at(points, time)

  require 0 <= i < points.size - 1 and points[i + 1].is_joined

  spec (a, b) = (points[i].reading.level, points[i + 1].reading.level)

  require (a > level) == (b > level) and (a < level) == (b < level)

  claim drawn_at(points, time) is some(drawn)
    and (drawn.top > level * drawn.bottom) == (a > level)
    and (drawn.top < level * drawn.bottom) == (a < level)
}

// The reading that a time follows is on the span that the time is in.
proof fn same_place(trend: Trend, all: [Point], time: Int) {
  require is_unthinned(all, trend)

  spec (i, j) = (last_at(trend.points, time), last_at(all, time))
  claim (i < 0) == (j < 0)
  claim if i >= 0 { source(trend, i) <= j }
  claim if i >= 0 and i == trend.points.size - 1 { source(trend, i) == j == all.size - 1 }
  claim if 0 <= i < trend.points.size - 1 {
    j < source(trend, i + 1) and is_span(trend, i + 1, source(trend, i), source(trend, i + 1))
  }
}

proof fn same_kind(trend: Trend, all: [Point], bad_flags: u32, kind: Kind, time: Int) {
  require is_unthinned(all, trend) and is_preserved(trend, kind)
  claim is_kind(drawn_at(trend.points, time), bad_flags, kind)
    == is_kind(drawn_at(all, time), bad_flags, kind)

  same_place(trend, all, time)
  (i, j) = (last_at(trend.points, time), last_at(all, time))
  if 0 <= i < trend.points.size - 1 {
    (from, to) = (source(trend, i), source(trend, i + 1))
    span_join_follows_step(trend, i + 1, from, to, j + 1)
    if to == from + 1 {
      prove drawn_at(trend.points, time) == drawn_at(all, time)
    } else {
      span_is_alike(trend, i + 1, from, to, j)
      span_is_alike(trend, i + 1, from, to, j + 1)
      span_is_alike(trend, i + 1, from, to, to)
      span_has_no_event(trend, i + 1, from, to, j + 1)
      prove all[j + 1].is_joined == not trend.readings[from].is_missing
      if all[j + 1].is_joined and kind is :above(level) | :below(level) {
        stays_on_side(trend.points, time, level)
        stays_on_side(all, time, level)
      }
    }
  }
}

proof fn same_times(trend: Trend, all: [Point], bad_flags: u32, kind: Kind, start: Int, end: Int) {
  require is_unthinned(all, trend) and is_preserved(trend, kind)
  claim times(trend.points, bad_flags, kind, start, end) == times(all, bad_flags, kind, start, end)

  prove every time in start..end {
    is_kind(drawn_at(trend.points, time), bad_flags, kind)
      == is_kind(drawn_at(all, time), bad_flags, kind)
  } by {
    same_kind(trend, all, bad_flags, kind, time)
  }
}

spec fn starts_at(points: [Point], pump: Int, time: Int) -> Bool {
  i = last_at(points, time)
  is_start(points, pump, i) and points[i].reading.time == time
}

proof fn starts_at_one_time(points: [Point], pump: Int, time: Int) {
  require is_sound(points)
  claim starts(points, pump, time, time + 1) == Int(starts_at(points, pump, time))

  sound_points_are_in_order(points)
  i = last_at(points, time)
  if i >= 1 and points[i].reading.time == time {
    starts_between(points, pump, time, time + 1, i, i + 1)
  }
}

proof fn same_start(trend: Trend, all: [Point], pump: Int, time: Int) {
  require is_unthinned(all, trend)
  claim starts_at(trend.points, pump, time) == starts_at(all, pump, time)

  same_place(trend, all, time)
  same_place(trend, all, time - 1)
  (i, j) = (last_at(trend.points, time), last_at(all, time))
  if j >= 1 and all[j].reading.time == time {
    before = last_at(trend.points, time - 1)
    prove last_at(all, time - 1) == j - 1
    (from, to) = (source(trend, before), source(trend, before + 1))
    if to > from + 1 {
      span_is_alike(trend, before + 1, from, to, j - 1)
      span_is_alike(trend, before + 1, from, to, j)
    }
  }
}

proof fn same_starts(trend: Trend, all: [Point], pump: Int, start: Int, end: Int) {
  decreases end - start
  require is_unthinned(all, trend) and is_sound(all) and start <= end
  claim starts(trend.points, pump, start, end) == starts(all, pump, start, end)

  if start < end {
    kept_points_are_sound(trend)
    same_starts(trend, all, pump, start, end - 1)
    same_start(trend, all, pump, end - 1)
    starts_add_up(trend.points, pump, start, end - 1, end)
    starts_add_up(all, pump, start, end - 1, end)
    starts_at_one_time(trend.points, pump, end - 1)
    starts_at_one_time(all, pump, end - 1)
  }
}
