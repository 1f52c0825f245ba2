// Reads levels and reports back from the points that a gauge kept.

// A panic would abort the caller.
must not panic

import ./counts { each_time_counts_once, is_start, starts, starts_between }
import ./line { Line }
import ./reading { Point, pump_count }
import ./redrawn { drawn_at, is_sound, is_wrong, last_at, sound_points_are_in_order }
import ./report { Query, Report, Tally, add_to_pumps, are_watched_counts }
import ./slopes { Slope }

// A list of points was refused. The first wrong one is at `position`, counted from 0.
pub data WrongPoint { position: Size }

// A query was refused, because its period ends before it starts.
pub data EndBeforeStart {}

// The redrawn trend at one time.
pub data Level {
  // In thousandths of a level's unit, rounded to the nearest, with halves upward.
  thousandths: Int,
  // These two are those of the last point at or before that time.
  quality: u32,
  pumps: u32,
}

// One gauge's stored points.
pub type History { pub readonly points: List<Point> }
  claim is_sound(@points)

fn can_follow(before: Point, point: Point) -> Bool {
  (from, to) = (before.reading, point.reading)
  can_join = from.has_level() and to.has_level() and from.quality == to.quality
  from.time < to.time and (can_join or not point.is_joined)
}

// Makes a history, with its own copy of one gauge's points, oldest first. The first point's join is
// ignored, since an extract may begin anywhere.
export fn History.open(points: [Point]) -> History fails WrongPoint {
  claim fails == not is_sound(points)
  claim if succeeds { result.points == points }
  claim every i in 1..points.size {
    if is_sound(points[..i]) and is_wrong(points[i - 1], points[i]) {
      fails WrongPoint { position: i }
    }
  }

  for position in 1..points.size {
    if not can_follow(points[position - 1], points[position]) { fail WrongPoint { position } }
  }

  History { points: copy points }
}

// The level at a time, or none if there's neither a line nor a point that has a level.
export fn History.level_at(self, time: Int) -> Level? {
  claim (result is none) == (drawn_at(@points, time) is none)
  claim if result is some(level) and drawn_at(@points, time) is some(drawn) {
    drawn.rounds_to(level.thousandths)
      and level.quality == drawn.quality
      and level.pumps == drawn.pumps
  }

  proof sound_points_are_in_order(@points)
  later = @points.partition_point(point => point.reading.time <= time)
  if later == 0 { return none }

  line = try @line_from(later - 1)
  if time >= line.end() { return none }
  Level {
    thousandths: line.thousandths_at(time),
    quality: line.from.quality,
    pumps: line.from.pumps,
  }
}

// Reports on a period. That takes a binary search, and then one step for each point in the period.
export fn History.report(self, query: Query) -> Report fails EndBeforeStart {
  claim fails == (query.end < query.start)
  claim if succeeds {
    result.good == query.times(@points, :good, query.end)
      and result.flagged == query.times(@points, :flagged, query.end)
      and result.no_level == query.times(@points, :no_level, query.end)
      and are_watched_counts(result.watched, @points, query, query.end)
  }

  claim if succeeds {
    every pump in 0..pump_count {
      result.pump_times[pump] == query.times(@points, :running(pump), query.end)
        and result.pump_starts[pump] == starts(@points, pump, query.start, query.end)
    }
  }

  claim if succeeds { (result.levels is none) == (result.good == 0) }
  claim if succeeds and result.levels is some(levels) {
    levels.is_right(@points, query.bad_flags, query.start, query.end, result.good)
  }

  if query.end < query.start { fail EndBeforeStart {} }

  proof each_time_counts_once(@points, query.bad_flags, query.start, query.end)
  @tally(query).finish(query, @pump_starts(query.start, query.end))
}

// The time of the point at a position, or the nearer end of the period if it's outside it.
spec fn History.reached(self, query: Query, position: Int) -> Int {
  if 0 <= position < @points.size {
    min(max(@points[position].reading.time, query.start), query.end)
  } else {
    query.end
  }
}

fn History.tally(self, query: Query) -> Tally {
  proved require query.start <= query.end
  claim result.describes(@points, query, query.end)

  // The line from the last point before the period may reach into it.
  (low, high) = (max(@count_before(query.start) - 1, 0), @count_before(query.end))
  var tally = Tally.new(query)
  proof tally.skip(@points, query, query.start, @reached(query, low))
  for position in low..high {
    // The tally has all of the period's times before this point.
    invariant tally.describes(@points, query, @reached(query, position))

    @add_line(edit tally, query, position)
  }

  tally
}

// Adds the period's times from one point up to, but without, the next.
fn History.add_line(self, edit tally: Tally, query: Query, position: Size) {
  proved require position < @points.size
    and tally.describes(@points, query, @reached(query, position))
  claim tally.describes(@points, query, @reached(query, position + 1))

  spec var done = @reached(query, position)
  proof sound_points_are_in_order(@points)
  if @line_from(position) is some(line) {
    (start, end) = (max(line.from.time, query.start), Int(min(line.end(), query.end)))
    if start < end {
      tally.add(query, line, start, end - 1, proof_only(@points))
      spec done = end
    }
  }

  proof tally.skip(@points, query, done, @reached(query, position + 1))
}

fn History.count_before(self, time: Int) -> Size {
  claim result <= @points.size
  claim every i in 0..@points.size { (i < result) == (@points[i].reading.time < time) }

  proof sound_points_are_in_order(@points)
  @points.partition_point(point => point.reading.time < time)
}

// How often each pump starts at the points in a period.
fn History.pump_starts(self, start: Int, end: Int) -> [u64; pump_count] {
  claim every pump in 0..pump_count { result[pump] == starts(@points, pump, start, end) }

  var totals: [u64; pump_count] = [0; pump_count]
  (low, high) = (max(@count_before(start), 1), @count_before(end))
  for position in low..high {
    invariant every pump in 0..pump_count {
      totals[pump] == range_list(low, position).count(i => is_start(@points, pump, i))
    }

    started = @points[position].reading.pumps & ~@points[position - 1].reading.pumps
    add_to_pumps(edit totals, started, 1)
  }

  prove every pump in 0..pump_count { totals[pump] == starts(@points, pump, start, end) } by {
    starts_between(@points, pump, start, end, low, high)
  }

  totals
}

// What's drawn from one point up to, but without, the next.
fn History.line_from(self, position: Size) -> Line? {
  proved require position < @points.size
  claim if result is some(line) { line.from == @points[position].reading }
  claim if result is some(line) and position + 1 < @points.size {
    line.from.time + line.slope.duration <= @points[position + 1].reading.time
  }

  claim every time: Int {
    if last_at(@points, time) == position {
      drawn_at(@points, time)
        == if result is some(line) and line.covers(time) { line.drawn_at(time) } else { none }
    }
  }

  from = @points[position].reading
  if from.is_missing { return none }
  if @points.get(position + 1) is some(next) and next.is_joined {
    return Line { from, slope: Slope.between(from, next.reading) }
  }

  Line.dot(from)
}
