// One straight piece of a redrawn trend, in exact arithmetic.

import ./reading { Point, Reading }
import ./redrawn { Drawn, drawn_at, nearest_thousandths }
import ./slopes { Slope }

// It covers `slope.duration` whole times, the first of which is that of `from`.
pub data Line { from: Reading, slope: Slope }

// The line of a point that no other is joined to, which covers just that point's time.
pub fn Line.dot(reading: Reading) -> Line {
  Line { from: reading, slope: Slope { rise: 0, duration: 1 } }
}

pub fn Line.end(self) -> i128 { i128(@from.time) + @slope.duration }

pub spec fn Line.covers(self, time: Int) -> Bool {
  @from.time <= time < @from.time + @slope.duration
}

pub spec fn Line.drawn_at(self, time: Int) -> Drawn {
  top = @from.level * @slope.duration + @slope.rise * (time - @from.time)
  Drawn { top, bottom: @slope.duration, quality: @from.quality, pumps: @from.pumps }
}

// Whether it's what `points` draw at each time from `first` to `last`.
pub spec fn Line.is_drawn(self, points: [Point], first: Int, last: Int) -> Bool {
  first <= last
    and @covers(first)
    and @covers(last)
    and every time in first..last + 1 { drawn_at(points, time) == @drawn_at(time) }
}

// The level at a time, multiplied by the slope's duration, which keeps it whole.
fn Line.height(self, time: Int) -> i128 {
  proved require @covers(time)
  claim result == @drawn_at(time).top
  claim -(1 << 34) * @slope.duration <= result <= (1 << 34) * @slope.duration

  i128(@from.level) * @slope.duration + i128(@slope.rise) * (i128(time) - @from.time)
}

// The level at a time, rounded to the nearest thousandth, with halves upward.
pub fn Line.thousandths_at(self, time: Int) -> Int {
  proved require @covers(time)
  claim @drawn_at(time).rounds_to(result)
  claim result == nearest_thousandths(@drawn_at(time).millionths())
  claim -max_millionths <= result <= max_millionths

  (@mean_millionths(time, time) + 500).floor_div(1000)
}

// No level on a line is this far from 0.
pub const max_millionths = 1 << 54

pub spec fn Line.exact_mean(self, first: Int, last: Int) -> Int {
  (500_000 * (@drawn_at(first).top + @drawn_at(last).top)).floor_div(@slope.duration)
}

// The mean of the exact levels from `first` to `last`, in millionths, rounded down.
pub fn Line.mean_millionths(self, first: Int, last: Int) -> Int {
  proved require @covers(first) and @covers(last)
  claim -max_millionths <= result <= max_millionths
  claim result == @exact_mean(first, last)

  Int((500_000 * (@height(first) + @height(last))).floor_div(@slope.duration))
}

// How many times are above a level, and how many below. A time that's on it is neither.
pub data Sides { above: u64 = 0, below: u64 = 0 }

// Whether just so many of the times from `first` to `last` are above a level, all at the line's
// high end, and so many below it, all at the low end.
pub spec fn Line.has_sides(self, level: i32, first: Int, last: Int, sides: Sides) -> Bool {
  sides.above <= last - first + 1
    and sides.below <= last - first + 1
    and every time in first..last + 1 {
      (@drawn_at(time).top > level * @slope.duration)
        == if @slope.rise >= 0 { last - time < sides.above } else { time - first < sides.above }
    }
    and every time in first..last + 1 {
      (@drawn_at(time).top < level * @slope.duration)
        == if @slope.rise >= 0 { time - first < sides.below } else { last - time < sides.below }
    }
}

// Judges the times from `first` to `last` by their exact levels.
pub fn Line.sides(self, level: i32, first: Int, last: Int) -> Sides {
  proved require first <= last and @covers(first) and @covers(last)
  claim @has_sides(level, first, last, result)

  mark = i128(level) * @slope.duration
  (at_first, at_last) = (@height(first) - mark, @height(last) - mark)
  (low, high) = (min(at_first, at_last), max(at_first, at_last))
  (step, count) = (@slope.rise.abs(), u64(i128(last) - first + 1))
  Sides { above: count_positive(high, step, count), below: count_positive(-low, step, count) }
}

// How many of `count` numbers are above 0, if they begin at `top` and go down by `step`.
fn count_positive(top: i128, step: Int, count: u64) -> u64 {
  proved require 0 <= step <= 1 << 33 and count > 0
  claim result <= count
  claim every i in 0..Int(count) { (top - step * i > 0) == (i < result) }

  if top <= 0 { return 0 }
  if top > i128(step) * (i128(count) - 1) { return count }
  u64((top - 1) / step + 1)
}
