// What a report on a period says, and how it's added up a line at a time.

import ./line { Line }
import ./reading { pump_count, runs }

// What to report on. The period is every whole time from `start` up to, but without, `end`.
pub data Query {
  start: Int,
  end: Int,
  // A time is flagged if its level has any of these quality flags.
  bad_flags: u32 = 0,
}

pub data Report {
  // How many of the period's times have a level with no bad flag, one with a bad flag, and none.
  good: u64,
  flagged: u64,
  no_level: u64,
  // For each pump, at how many good or flagged times it ran. Pump 0 is the lowest bit.
  pump_times: [u64; pump_count],
  // For each pump, the points in the period where it runs, and didn't at the point before.
  pump_starts: [u64; pump_count],
}

// The figures for the part of a period that has been added so far.
pub data Tally { good: u64 = 0, flagged: u64 = 0, pump_times: [u64; pump_count] = [0; pump_count] }

// Adds the times on a line from `first` to `last`, inclusive.
pub fn Tally.add(edit self, query: Query, line: Line, first: Int, last: Int) {
  proved require first <= last and line.covers(first) and line.covers(last)

  count = u64(i128(last) - first + 1)
  add_to_pumps(edit @pump_times, line.from.pumps, count)
  if (line.from.quality & query.bad_flags) != 0 {
    @flagged += count
    return
  }

  @good += count
}

// Adds `count` to the total of each pump that has its bit in `pumps`.
pub fn add_to_pumps(edit totals: [u64; pump_count], pumps: u32, count: u64) {
  if pumps == 0 { return }
  for pump in 0..pump_count {
    if runs(pumps, pump) { totals[pump] += count }
  }
}

// The report, once all of the period's lines have been added.
pub fn Tally.finish(self, query: Query, pump_starts: [u64; pump_count]) -> Report {
  Report {
    good: @good,
    flagged: @flagged,
    no_level: u64(i128(query.end) - query.start - @good - @flagged),
    pump_times: @pump_times,
    pump_starts,
  }
}
