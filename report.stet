// What a report on a period says, and how it's added up a line at a time.

part proofs/report

import ./counts { Kind, times, times_grow }
import ./line { Line, Sides, max_millionths }
import ./reading { Point, is_running, pump_count }
import ./redrawn { drawn_at }
import ./summary { Spread, Summary }

// What to report on. The period is every whole time from `start` up to, but without, `end`.
pub data Query {
  start: Int,
  end: Int,
  // Levels to count the times above and below, in whole units, as a warning's level is.
  watched: List<i32> = [],
  // A time is flagged if its level has any of these quality flags.
  bad_flags: u32 = 0,
}

pub data Report {
  // How many of the period's times have a level with no bad flag, one with a bad flag, and none.
  good: u64,
  flagged: u64,
  no_level: u64,
  // The levels at the good times, or none if there are no such times.
  levels: Summary?,
  // The good times on each side of each watched level, in the query's order.
  watched: List<Sides>,
  // For each pump, at how many good or flagged times it ran. Pump 0 is the lowest bit.
  pump_times: [u64; pump_count],
  // For each pump, the points in the period where it runs, and didn't at the point before.
  pump_starts: [u64; pump_count],
}

// The figures for the part of a period that has been added so far.
pub data Tally {
  good: u64 = 0,
  flagged: u64 = 0,
  spread: Spread = Spread {},
  watched: List<Sides>,
  pump_times: [u64; pump_count] = [0; pump_count],
}

// How many times of a kind the period has before `until`.
pub spec fn Query.times(self, points: [Point], kind: Kind, until: Int) -> Int {
  times(points, @bad_flags, kind, @start, until)
}

// Whether it has the figures for the period's times before `until`.
pub spec fn Tally.describes(self, points: [Point], query: Query, until: Int) -> Bool {
  query.start <= until <= query.end
    and @good == query.times(points, :good, until)
    and @flagged == query.times(points, :flagged, until)
    and are_watched_counts(@watched, points, query, until)
    and every pump in 0..pump_count {
      @pump_times[pump] == query.times(points, :running(pump), until)
    }
    and @spread.describes(points, query.bad_flags, query.start, until, @good)
}

// Whether those are the counts above and below each watched level, over the period before `until`.
pub spec fn are_watched_counts(
  watched: [Sides],
  points: [Point],
  query: Query,
  until: Int,
) -> Bool {
  watched.size == query.watched.size and every i in 0..watched.size {
    watched[i].above == query.times(points, :above(query.watched[i]), until)
      and watched[i].below == query.times(points, :below(query.watched[i]), until)
  }
}

pub fn Tally.new(query: Query) -> Tally {
  Tally { watched: List.filled(query.watched.size, Sides {}) }
}

// Adds the times on a line from `first` to `last`, inclusive.
pub fn Tally.add(
  edit self,
  query: Query,
  line: Line,
  first: Int,
  last: Int,
  points: ProofOnly<[Point]>,
) {
  proved require line.is_drawn(points, first, last) and last < query.end
  proved require @describes(points, query, first)
  claim @describes(points, query, last + 1)

  proof line_adds(points, query, line, first, last)
  count = u64(i128(last) - first + 1)
  add_to_pumps(edit @pump_times, line.from.pumps, count)
  if (line.from.quality & query.bad_flags) != 0 {
    proof flagged_line_adds_no_sides(points, query, line, first, last, @watched)
    proof @spread.skip(points, query.bad_flags, query.start, first, last + 1, @good)
    @flagged += count
    return
  }

  spec before = @spread
  @spread.add(line, first, last)
  proof before.grows(@spread, points, query.bad_flags, query.start, line, first, last, @good)
  @good += count
  add_sides(edit @watched, query, line, first, last, points)
}

fn add_sides(
  edit watched: [Sides],
  query: Query,
  line: Line,
  first: Int,
  last: Int,
  points: ProofOnly<[Point]>,
) {
  proved require query.start <= first and last < query.end and line.is_drawn(points, first, last)
  proved require (line.from.quality & query.bad_flags) == 0
  proved require are_watched_counts(watched, points, query, first)
  claim are_watched_counts(watched, points, query, last + 1)

  for i, level in query.watched {
    sides = line.sides(level, first, last)
    proof line_adds_sides(points, query, line, first, last, level, sides)
    watched[i].above += sides.above
    watched[i].below += sides.below
  }
}

// Adds `count` to the total of each pump that has its bit in `pumps`.
pub fn add_to_pumps(edit totals: [u64; pump_count], pumps: u32, count: u64) {
  proved require every pump in 0..pump_count { totals[pump] + count <= u64.max_value() }
  claim every pump in 0..pump_count {
    totals[pump] == (old totals)[pump] + if is_running(pumps, pump) { count } else { 0 }
  }

  if pumps == 0 { return }

  // A branch on each bit is several times slower.
  for pump in 0..pump_count { totals[pump] += count * ((pumps >> pump) & 1) }
}

// The report, once all of the period's lines have been added.
pub fn Tally.finish(self, query: Query, pump_starts: [u64; pump_count]) -> Report {
  proved require @good + @flagged <= query.end - query.start
  proved require -max_millionths * @good <= @spread.total_millionths <= max_millionths * @good

  Report {
    good: @good,
    flagged: @flagged,
    no_level: u64(i128(query.end) - query.start - @good - @flagged),
    levels: @spread.summary(@good),
    watched: @watched,
    pump_times: @pump_times,
    pump_starts,
  }
}
