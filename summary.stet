// The lowest, highest and mean level at a period's good times.

part proofs/summary

import ./counts { is_kind }
import ./line { Line, max_millionths }
import ./reading { Point }
import ./redrawn { drawn_at, nearest_thousandths }

// Levels in thousandths of a unit.
pub data Summary {
  // These two are rounded to the nearest, with halves upward.
  lowest: Int,
  highest: Int,
  // Each time weighs the same. It may be rounded up or down.
  mean: Int,
}

// The exact level at a good time, rounded down to a millionth.
pub spec fn good_level(points: [Point], bad_flags: u32, time: Int) -> Int? {
  drawn = drawn_at(points, time) else return none
  if is_kind(drawn, bad_flags, :good) { drawn.millionths() } else { none }
}

// Whether those are the lowest and the highest level at the good times from `start` up to `end`.
pub spec fn are_extremes(
  points: [Point],
  bad_flags: u32,
  start: Int,
  end: Int,
  lowest: Int,
  highest: Int,
) -> Bool {
  every time in start..end {
    if good_level(points, bad_flags, time) is some(level) {
      lowest <= nearest_thousandths(level) <= highest
    }
  }
    and reaches(points, bad_flags, start, end, lowest)
    and reaches(points, bad_flags, start, end, highest)
}

pub spec fn reaches(
  points: [Point],
  bad_flags: u32,
  start: Int,
  end: Int,
  thousandths: Int,
) -> Bool {
  any time in start..end {
    good_level(points, bad_flags, time) is some(level) and nearest_thousandths(level) == thousandths
  }
}

// The sum of the good times' levels, each rounded down to a millionth.
pub spec fn good_total(points: [Point], bad_flags: u32, start: Int, end: Int) -> Int {
  range_list(start, end).sum(time => good_level(points, bad_flags, time) else 0)
}

// Whether it sums up a period that has `good` good times. The mean is at most 0.502 thousandths
// from the exact one, so it's that one rounded up or down.
pub spec fn Summary.is_right(
  self,
  points: [Point],
  bad_flags: u32,
  start: Int,
  end: Int,
  good: Int,
) -> Bool {
  are_extremes(points, bad_flags, start, end, @lowest, @highest)
    and -501 * good <= @mean * 1000 * good - good_total(points, bad_flags, start, end) <= 501 * good
}

// The levels at the good times that have been added so far.
pub data Spread {
  lowest: Int = Int.max_value(),
  highest: Int = Int.min_value(),
  // Their sum. Each counts less than a millionth too low.
  total_millionths: i128 = 0,
}

// Whether it has the levels of a period that has `good` good times.
pub spec fn Spread.describes(
  self,
  points: [Point],
  bad_flags: u32,
  start: Int,
  end: Int,
  good: Int,
) -> Bool {
  opaque
  -max_millionths * good <= @total_millionths <= max_millionths * good
    and -good <= @total_millionths - good_total(points, bad_flags, start, end) <= good
    and if good > 0 {
      are_extremes(points, bad_flags, start, end, @lowest, @highest)
    } else {
      self == Spread {} and every time in start..end { good_level(points, bad_flags, time) is none }
    }
}

pub spec fn Spread.has_added(self, before: Spread, line: Line, first: Int, last: Int) -> Bool {
  at_first = nearest_thousandths(line.drawn_at(first).millionths())
  at_last = nearest_thousandths(line.drawn_at(last).millionths())
  (added, count) = (@total_millionths - before.total_millionths, last - first + 1)
  @lowest == min(before.lowest, min(at_first, at_last))
    and @highest == max(before.highest, max(at_first, at_last))
    and -max_millionths <= min(at_first, at_last)
    and max(at_first, at_last) <= max_millionths
    and added == line.exact_mean(first, last) * count
    and -max_millionths * count <= added <= max_millionths * count
}

// Adds the times on a line from `first` to `last`, inclusive.
pub fn Spread.add(edit self, line: Line, first: Int, last: Int) {
  proved require first <= last and line.covers(first) and line.covers(last)
  proved require -(1 << 120) <= @total_millionths <= 1 << 120 and last - first < u64.max_value()
  claim @has_added(old self, line, first, last)

  (at_first, at_last) = (line.thousandths_at(first), line.thousandths_at(last))
  @lowest = min(@lowest, min(at_first, at_last))
  @highest = max(@highest, max(at_first, at_last))
  @total_millionths += i128(line.mean_millionths(first, last)) * (i128(last) - first + 1)
}

// `good` is how many times were added.
pub fn Spread.summary(self, good: u64) -> Summary? {
  proved require -max_millionths * good <= @total_millionths <= max_millionths * good
  claim (result is none) == (good == 0)
  claim if result is some(summary) {
    summary.lowest == @lowest
      and summary.highest == @highest
      and -500 * good <= summary.mean * 1000 * good - @total_millionths <= 500 * good
  }

  if good == 0 { return none }

  // The exact sum can need more than 128 bits. This one's mean is less than a millionth too low,
  // so rounding it to the nearest gives the exact mean, rounded either up or down.
  mean = Int((@total_millionths + 500 * i128(good)).floor_div(1000 * i128(good)))
  Summary { lowest: @lowest, highest: @highest, mean }
}
