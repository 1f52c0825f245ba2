// One straight piece of a redrawn trend, in exact arithmetic.

import ./reading { Reading }
import ./redrawn { Drawn }
import ./slopes { Slope }

// It covers `slope.run` whole times, the first of which is that of `from`.
pub data Line { from: Reading, slope: Slope }

// The line of a point that no other is joined to, which covers just that point's time.
pub fn Line.dot(reading: Reading) -> Line {
  Line { from: reading, slope: Slope { rise: 0, run: 1 } }
}

pub fn Line.end(self) -> i128 { i128(@from.time) + @slope.run }

pub fn Line.covers(self, time: Int) -> Bool { @from.time <= time < @end() }

pub spec fn Line.drawn_at(self, time: Int) -> Drawn {
  top = @from.level * @slope.run + @slope.rise * (time - @from.time)
  Drawn { top, bottom: @slope.run, quality: @from.quality, pumps: @from.pumps }
}

// The level at a time, multiplied by the slope's run, which keeps it whole.
fn Line.height(self, time: Int) -> i128 {
  proved require @covers(time)
  claim result == @drawn_at(time).top
  claim -(1 << 34) * @slope.run <= result <= (1 << 34) * @slope.run

  i128(@from.level) * @slope.run + i128(@slope.rise) * (i128(time) - @from.time)
}

// The level at a time, rounded to the nearest thousandth, with halves upward.
pub fn Line.thousandths_at(self, time: Int) -> Int {
  proved require @covers(time)
  claim @drawn_at(time).rounds_to(result)

  Int((2000 * @height(time) + @slope.run).floor_div(2 * i128(@slope.run)))
}

// The mean of the exact levels from `first` to `last`, in millionths, rounded down.
pub fn Line.mean_millionths(self, first: Int, last: Int) -> Int {
  proved require @covers(first) and @covers(last)

  Int((500_000 * (@height(first) + @height(last))).floor_div(@slope.run))
}

// How many times are above a level, and how many below. A time that's on it is neither.
pub data Sides { above: u64 = 0, below: u64 = 0 }

// Judges the times from `first` to `last` by their exact levels.
pub fn Line.sides(self, level: i32, first: Int, last: Int) -> Sides {
  proved require first <= last and @covers(first) and @covers(last)

  mark = i128(level) * @slope.run
  (at_first, at_last) = (@height(first) - mark, @height(last) - mark)
  (low, high) = (min(at_first, at_last), max(at_first, at_last))
  (step, count) = (@slope.rise.abs(), u64(i128(last) - first + 1))
  Sides { above: count_positive(high, step, count), below: count_positive(-low, step, count) }
}

// How many of `count` numbers are above 0, if they begin at `top` and go down by `step`.
fn count_positive(top: i128, step: Int, count: u64) -> u64 {
  if top <= 0 { return 0 }
  if top > i128(step) * (i128(count) - 1) { return count }
  u64((top - 1) / step + 1)
}
