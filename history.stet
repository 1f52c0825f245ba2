// Reads levels and reports back from the points that a gauge kept.

// A panic would abort the caller.
must not panic

import ./line { Line }
import ./reading { Point, pump_count }
import ./redrawn { drawn_at, is_sound, is_wrong, last_at, sound_points_are_in_order }
import ./report { Query, Report, Tally, add_to_pumps }
import ./slopes { Slope }

// A list of points was refused. The first wrong one is at `position`, counted from 0.
pub data WrongPoint { position: Size }

// A query was refused, because its period ends before it starts.
pub data EndBeforeStart {}

// The redrawn trend at one time.
pub data Level {
  // In thousandths of a level's unit, rounded to the nearest, with halves upward.
  thousandths: Int,
  // These two are those of the last point at or before that time.
  quality: u32,
  pumps: u32,
}

// One gauge's stored points.
pub type History { points: List<Point> }
  claim is_sound(@points)

fn can_follow(before: Point, point: Point) -> Bool {
  (from, to) = (before.reading, point.reading)
  can_join = from.has_level() and to.has_level() and from.quality == to.quality
  from.time < to.time and (can_join or not point.is_joined)
}

// Makes a history, with its own copy of one gauge's points, oldest first. The first point's join is
// ignored, since an extract may begin anywhere.
export fn History.open(points: [Point]) -> History fails WrongPoint {
  claim fails == not is_sound(points)
  claim if succeeds { result.points == points }
  claim every i in 1..points.size {
    if is_sound(points[..i]) and is_wrong(points[i - 1], points[i]) {
      fails WrongPoint { position: i }
    }
  }

  for position in 1..points.size {
    if not can_follow(points[position - 1], points[position]) { fail WrongPoint { position } }
  }

  History { points: copy points }
}

// The level at a time, or none if there's neither a line nor a point that has a level.
export fn History.level_at(self, time: Int) -> Level? {
  claim (result is none) == (drawn_at(@points, time) is none)
  claim if result is some(level) and drawn_at(@points, time) is some(drawn) {
    drawn.rounds_to(level.thousandths)
      and level.quality == drawn.quality
      and level.pumps == drawn.pumps
  }

  proof sound_points_are_in_order(@points)
  later = @points.partition_point(point => point.reading.time <= time)
  if later == 0 { return none }

  line = try @line_from(later - 1)
  if not line.covers(time) { return none }
  Level {
    thousandths: line.thousandths_at(time),
    quality: line.from.quality,
    pumps: line.from.pumps,
  }
}

// Reports on a period. That takes a binary search, and then one step for each point in the period.
export fn History.report(self, query: Query) -> Report fails EndBeforeStart {
  if query.end < query.start { fail EndBeforeStart {} }

  // The line from the last point before the period may reach into it.
  (low, high) = (@count_before(query.start), @count_before(query.end))
  var tally = Tally.new(query)
  for position in max(low - 1, 0)..high {
    line = @line_from(position) else continue
    (start, end) = (max(line.from.time, query.start), Int(min(line.end(), query.end)))
    if start < end { tally.add(query, line, start, end - 1) }
  }

  tally.finish(query, @pump_starts(low, high))
}

fn History.count_before(self, time: Int) -> Size {
  @points.partition_point(point => point.reading.time < time)
}

// How often each pump starts at the points from position `low` up to, but without, `high`.
fn History.pump_starts(self, low: Size, high: Size) -> [u64; pump_count] {
  proved require high <= @points.size

  var starts: [u64; pump_count] = [0; pump_count]
  for position in max(low, 1)..high {
    started = @points[position].reading.pumps & ~@points[position - 1].reading.pumps
    add_to_pumps(edit starts, started, 1)
  }

  starts
}

// What's drawn from one point up to, but without, the next.
fn History.line_from(self, position: Size) -> Line? {
  proved require position < @points.size
  claim if result is some(line) { line.from == @points[position].reading }
  claim if result is some(line) and position + 1 < @points.size {
    line.end() <= @points[position + 1].reading.time
  }

  claim every time: Int {
    if last_at(@points, time) == position {
      drawn_at(@points, time)
        == if result is some(line) and line.covers(time) { line.drawn_at(time) } else { none }
    }
  }

  from = @points[position].reading
  if from.is_missing { return none }
  if @points.get(position + 1) is some(next) and next.is_joined {
    return Line { from, slope: Slope.between(from, next.reading) }
  }

  Line.dot(from)
}
