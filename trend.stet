// Makes the points of a redrawn trend, and measures how far it strays from the readings.

import ./longest { are_within_limit, stay_within_limit }
import ./reading { Point, Reading, is_in_order, passes_within }
import ./settings { Settings }

pub type Trend {
  // Over the readings that aren't bad, in thousandths of a level's unit, rounded up.
  pub readonly largest_error: Int = 0,
  pub readonly settings: Settings,
  // Every reading that has been kept or dropped so far, and every point that was made.
  pub readonly readings: ProofOnly<List<Reading>> = proof_only([]),
  pub readonly points: ProofOnly<List<Point>> = proof_only([]),
}
  // **Real points.** The points are readings, in order, from the first reading to the last.
  claim is_in_order(@readings)
  claim every point in @points { @readings.has(point.reading) }
  claim every i in 1..@points.size { @points[i - 1].reading.time < @points[i].reading.time }
  claim @points.is_empty() == @readings.is_empty()
  claim if not @points.is_empty() and not @readings.is_empty() {
    @points[0].reading == @readings[0]
      and @points[@points.size - 1].reading == @readings[@readings.size - 1]
  }
  // **Tolerance.** A line is within the applicable tolerance of each reading along it.
  claim every i in 1..@points.size {
    every reading in @readings {
      if is_between(@points[i - 1], reading, @points[i]) {
        @settings.tolerates(@points[i - 1].reading, @points[i].reading, reading)
      }
    }
  }
  // **Coverage.** A reading that has a level is only dropped where a line is drawn.
  claim every i in 1..@points.size {
    every reading in @readings {
      if @points[i - 1].reading.time < reading.time < @points[i].reading.time {
        @points[i].is_joined or reading.is_missing
      }
    }
  }
  // **No bridges.** The readings along a line all have a level, and the same quality.
  claim every i in 1..@points.size {
    every reading in @readings {
      if @points[i].is_joined and is_between(@points[i - 1], reading, @points[i]) {
        not reading.is_missing and reading.quality == @points[i].reading.quality
      }
    }
  }
  // **No bridges.** There's no silence along a line, and no line comes before the first point.
  claim every i in 1..@points.size {
    every j in 1..@readings.size {
      if @points[i].is_joined
          and @points[i - 1].reading.time < @readings[j].time <= @points[i].reading.time {
        @readings[j].time - @readings[j - 1].time <= @settings.max_gap
      }
    }
  }
  claim if @points.first() is some(first) { not first.is_joined }
  // **Joined.** Nothing but an outage or a change of quality leaves two neighbors without a line.
  claim every i in 1..@points.size {
    @points[i].is_joined or any j in 1..@readings.size {
      @points[i - 1].reading.time < @readings[j].time <= @points[i].reading.time
        and (@readings[j - 1].is_missing
          or @readings[j].is_missing
          or @readings[j - 1].quality != @readings[j].quality
          or @readings[j].time - @readings[j - 1].time > @settings.max_gap)
    }
  }
  // **Events.** The readings on both sides of each event are kept.
  claim every j in 1..@readings.size {
    if @settings.is_event(@readings[j - 1], @readings[j]) {
      any i in 1..@points.size {
        @points[i - 1].reading == @readings[j - 1] and @points[i].reading == @readings[j]
      }
    }
  }
  // **Limit.** No line drops `max_pending` readings or more, if it drops any.
  claim are_within_limit(@settings, @points, @readings)
  // **Error.** No line is further than `largest_error` from a reading along it that isn't bad.
  claim every i in 1..@points.size {
    every reading in @readings {
      if @points[i].is_joined
          and is_between(@points[i - 1], reading, @points[i])
          and not @settings.is_bad(reading) {
        passes_within(@points[i - 1].reading, @points[i].reading, reading, @largest_error)
      }
    }
  }
  // **Error.** No smaller number would do.
  claim @largest_error >= 0
  claim @largest_error == 0 or any i in 1..@points.size {
    any reading in @readings {
      @points[i].is_joined
        and is_between(@points[i - 1], reading, @points[i])
        and not @settings.is_bad(reading)
        and not passes_within(
          @points[i - 1].reading,
          @points[i].reading,
          reading,
          @largest_error - 1,
        )
    }
  }

spec fn is_between(from: Point, reading: Reading, to: Point) -> Bool {
  from.reading.time <= reading.time <= to.reading.time
}

pub fn Trend.new(settings: Settings) -> Trend { Trend { settings } }

// Keeps the reading that comes straight after `previous`, which is already kept.
pub fn Trend.step(edit self, previous: Reading?, reading: Reading) -> Point {
  proved require previous == @readings.last()
  proved require if previous is some(before) { before.time < reading.time }
  claim @readings == old @readings + [reading] and @points == old @points + [result]
  claim @settings == old @settings

  is_joined =
    previous is some(before) and reading.has_level() and not @settings.is_break(before, reading)
  point = Point { reading, is_joined }
  proof stay_within_limit(@settings, @points, @readings, [reading], point)
  @readings = proof_only(@readings + [reading])
  @points = proof_only(@points + [point])
  point
}

// Drops the readings between the first of `run`, which is already kept, and its last.
pub fn Trend.span(edit self, run: [Reading]) -> Point {
  proved require run.size >= 2 and is_in_order(run) and @readings.last() == run[0]
  proved require @settings.is_uneventful(run) and run.size - 1 <= max(@settings.max_pending, 1)
  proved require every i in 1..run.size - 1 {
    @settings.tolerates(run[0], run[run.size - 1], run[i])
  }

  claim @readings == old @readings + run[1..] and @points == old @points + [result]
  claim @settings == old @settings

  reading = run[run.size - 1]

  // A run has one quality, so all of its readings are bad or none is.
  proof @settings.uneventful_is_alike(run)
  if reading.has_level() and not @settings.is_bad(reading) {
    @largest_error = max(@largest_error, line_error(run))
  }

  point = Point { reading, is_joined: reading.has_level() }
  proof stay_within_limit(@settings, @points, @readings, run[1..], point)
  @readings = proof_only(@readings + run[1..])
  @points = proof_only(@points + [point])
  point
}

// The largest error of the line from the first of `run` to its last.
fn line_error(run: [Reading]) -> Int {
  proved require run.size >= 2 and is_in_order(run)
  claim every reading in run { passes_within(run[0], run[run.size - 1], reading, result) }
  claim any reading in run {
    not passes_within(run[0], run[run.size - 1], reading, result - 1)
  }

  (from, to) = (run[0], run[run.size - 1])
  (rise, duration) = (i128(to.level) - from.level, i128(to.time) - from.time)

  // Distances are multiplied by the duration, which keeps them whole.
  var largest = i128(0)
  for reading in run {
    drawn = rise * (i128(reading.time) - from.time)
    measured = (i128(reading.level) - from.level) * duration
    largest = max(largest, (drawn - measured).abs())
  }

  Int((largest * 1000 + duration - 1) / duration)
}
