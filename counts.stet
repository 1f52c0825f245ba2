// What a report's counts mean, one time at a time. Nothing here runs.

import ./reading { Point, is_running }
import ./redrawn { Drawn, drawn_at }

// A kind of time that a report counts.
pub type Kind = good | flagged | no_level | above(i32) | below(i32) | running(Int)

pub spec fn is_kind(found: Drawn?, bad_flags: u32, kind: Kind) -> Bool {
  drawn = found else return kind is :no_level
  is_good = (drawn.quality & bad_flags) == 0
  match kind {
    :good => is_good
    :flagged => not is_good
    :no_level => false
    :above(level) => is_good and drawn.top > level * drawn.bottom
    :below(level) => is_good and drawn.top < level * drawn.bottom
    :running(pump) => is_running(drawn.pumps, pump)
  }
}

// How many of the times from `start` up to, but without, `end` are of a kind.
pub spec fn times(points: [Point], bad_flags: u32, kind: Kind, start: Int, end: Int) -> Int {
  opaque

  claim 0 <= result <= max(end - start, 0)

  range_list(start, end).count(time => is_kind(drawn_at(points, time), bad_flags, kind))
}

// At how many of the points in that period a pump runs, and didn't at the point before.
pub spec fn starts(points: [Point], pump: Int, start: Int, end: Int) -> Int {
  range_list(1, points.size)
    .count(i => start <= points[i].reading.time < end and is_start(points, pump, i))
}

pub spec fn is_start(points: [Point], pump: Int, i: Int) -> Bool {
  0 < i < points.size
    and is_running(points[i].reading.pumps, pump)
    and not is_running(points[i - 1].reading.pumps, pump)
}

pub proof fn times_add_up(
  points: [Point],
  bad_flags: u32,
  kind: Kind,
  start: Int,
  middle: Int,
  end: Int,
) {
  require start <= middle <= end
  claim times(points, bad_flags, kind, start, end)
    == times(points, bad_flags, kind, start, middle) + times(points, bad_flags, kind, middle, end)
}

pub proof fn starts_add_up(points: [Point], pump: Int, start: Int, middle: Int, end: Int) {
  require start <= middle <= end
  claim starts(points, pump, start, end)
    == starts(points, pump, start, middle) + starts(points, pump, middle, end)
}

pub proof fn each_time_counts_once(points: [Point], bad_flags: u32, start: Int, end: Int) {
  require start <= end
  claim times(points, bad_flags, :good, start, end)
      + times(points, bad_flags, :flagged, start, end)
      + times(points, bad_flags, :no_level, start, end)
    == end - start
}

// Moves a period's end on to `end`, where the new times of a kind are those from `low` to `high`.
pub proof fn times_grow(
  points: [Point],
  bad_flags: u32,
  kind: Kind,
  start: Int,
  middle: Int,
  end: Int,
  low: Int,
  high: Int,
) {
  require start <= middle <= low <= high <= end
  require every time in middle..end {
    is_kind(drawn_at(points, time), bad_flags, kind) == (low <= time < high)
  }

  claim times(points, bad_flags, kind, start, end)
    == times(points, bad_flags, kind, start, middle) + high - low

  times_add_up(points, bad_flags, kind, start, middle, end)
  times_add_up(points, bad_flags, kind, middle, low, end)
  times_add_up(points, bad_flags, kind, low, high, end)
  prove times(points, bad_flags, kind, middle, low) == 0
  prove times(points, bad_flags, kind, low, high) == high - low
}

// Only the points from position `low` up to `high` need a look, if they're those in the period.
pub proof fn starts_between(points: [Point], pump: Int, start: Int, end: Int, low: Int, high: Int) {
  require 1 <= low and high <= points.size
  require every i in 1..points.size { (start <= points[i].reading.time < end) == (low <= i < high) }
  claim starts(points, pump, start, end)
    == range_list(low, high).count(i => is_start(points, pump, i))

  if low < high {
    range_list_join(1, low, points.size)
    range_list_join(low, high, points.size)
  }
}
