// What a report on a period says, and how it's added up a line at a time.

import ./line { Line, Sides }
import ./reading { pump_count, runs }

// What to report on. The period is every whole time from `start` up to, but without, `end`.
pub data Query {
  start: Int,
  end: Int,
  // Levels to count the times above and below, in whole units, as a warning's level is.
  watched: List<i32> = [],
  // A time is flagged if its level has any of these quality flags.
  bad_flags: u32 = 0,
}

// Levels in thousandths of a unit.
pub data Summary {
  // These two are rounded to the nearest, with halves upward.
  lowest: Int,
  highest: Int,
  // Each time weighs the same. It may be rounded up or down.
  mean: Int,
}

pub data Report {
  // How many of the period's times have a level with no bad flag, one with a bad flag, and none.
  good: u64,
  flagged: u64,
  no_level: u64,
  // The levels at the good times, or none if there are no such times.
  levels: Summary?,
  // The good times on each side of each watched level, in the query's order.
  watched: List<Sides>,
  // For each pump, at how many good or flagged times it ran. Pump 0 is the lowest bit.
  pump_times: [u64; pump_count],
  // For each pump, the points in the period where it runs, and didn't at the point before.
  pump_starts: [u64; pump_count],
}

// The figures for the part of a period that has been added so far.
pub data Tally {
  good: u64 = 0,
  flagged: u64 = 0,
  lowest: Int = Int.max_value(),
  highest: Int = Int.min_value(),
  // The sum of the good times' levels, in millionths. Each counts less than one too low.
  total_millionths: i128 = 0,
  watched: List<Sides>,
  pump_times: [u64; pump_count] = [0; pump_count],
}

pub fn Tally.new(query: Query) -> Tally {
  Tally { watched: List.filled(query.watched.size, Sides {}) }
}

// Adds the times on a line from `first` to `last`, inclusive.
pub fn Tally.add(edit self, query: Query, line: Line, first: Int, last: Int) {
  proved require first <= last and line.covers(first) and line.covers(last)

  count = u64(i128(last) - first + 1)
  add_to_pumps(edit @pump_times, line.from.pumps, count)
  if (line.from.quality & query.bad_flags) != 0 {
    @flagged += count
    return
  }

  @good += count
  (at_first, at_last) = (line.thousandths_at(first), line.thousandths_at(last))
  @lowest = min(@lowest, min(at_first, at_last))
  @highest = max(@highest, max(at_first, at_last))
  @total_millionths += i128(line.mean_millionths(first, last)) * count
  for i, level in query.watched {
    sides = line.sides(level, first, last)
    @watched[i].above += sides.above
    @watched[i].below += sides.below
  }
}

// Adds `count` to the total of each pump that has its bit in `pumps`.
pub fn add_to_pumps(edit totals: [u64; pump_count], pumps: u32, count: u64) {
  if pumps == 0 { return }

  // A branch on each bit is several times slower.
  for pump in 0..pump_count { totals[pump] += count * u64(runs(pumps, pump)) }
}

// The report, once all of the period's lines have been added.
pub fn Tally.finish(self, query: Query, pump_starts: [u64; pump_count]) -> Report {
  Report {
    good: @good,
    flagged: @flagged,
    no_level: u64(i128(query.end) - query.start - @good - @flagged),
    levels: @summary(),
    watched: @watched,
    pump_times: @pump_times,
    pump_starts,
  }
}

fn Tally.summary(self) -> Summary? {
  if @good == 0 { return none }

  // The exact sum can need more than 128 bits. This one's mean is less than a millionth too low,
  // so rounding it to the nearest gives the exact mean, rounded either up or down.
  mean = Int((@total_millionths + 500 * i128(@good)).floor_div(1000 * i128(@good)))
  Summary { lowest: @lowest, highest: @highest, mean }
}
