// Thins a stream of water levels to the few readings that are needed to redraw it.

import ./fan { Fan }
import ./reading { Point, Reading }
import ./settings { Settings }
import ./trend { Trend }

// A reading was refused because it wasn't later than the one before, which was at `latest`.
pub data OutOfOrder { latest: Int }

// One gauge's state.
pub type Gauge {
  settings: Settings,
  // The last reading that was kept, and then the pending ones.
  run: List<Reading> = [],
  fan: Fan,
  trend: Trend,
}

// Makes a gauge, with its own copy of the settings.
export fn Gauge.new(settings: Settings) -> Gauge {
  Gauge { settings, fan: Fan.new(), trend: Trend.new() }
}

// Takes the next reading, and returns the points to store, oldest first. Usually there are none.
export fn Gauge.push(edit self, reading: Reading) -> List<Point> fails OutOfOrder {
  previous = @run.last() else return [@restart(reading, is_joined: false)]
  if reading.time <= previous.time { fail OutOfOrder { latest: previous.time } }

  if @settings.is_event(previous, reading) {
    is_joined = reading.has_level() and not @settings.is_break(previous, reading)
    var points = @flush()
    points.push(@restart(reading, is_joined))
    return points
  }

  @run.push(reading)
  @settle(is_final: false)
}

// Returns the points that cover all the pending readings. Call it before dropping the gauge, or
// whenever storage has to be up to date. Later readings carry on from the last point.
export fn Gauge.flush(edit self) -> List<Point> { @settle(is_final: true) }

// The furthest that any line so far passes above or below a reading, in thousandths of a level's
// unit, rounded up. Pending readings don't count until a line covers them.
export fn Gauge.largest_error_thousandths(self) -> Int { @trend.largest_error }

// Keeps a reading, and starts a new run from it.
fn Gauge.restart(edit self, reading: Reading, is_joined: Bool) -> Point {
  @run = [reading]
  Point { reading, is_joined }
}

// Keeps the end of each line that can't get longer. If `is_final`, none can.
fn Gauge.settle(edit self, is_final: Bool) -> List<Point> {
  var points = List<Point>(), start = 0
  while start < @run.size - 1 {
    rest = @run[start..]
    is_over = @fan.advance(rest, @settings)
    if not is_over and not is_final { break }

    points.push(@trend.span(rest[..@fan.end + 1]))

    // The fan may have seen readings past its end. The next one looks at those again.
    start += @fan.end
    @fan = Fan.new()
  }

  if start > 0 { @run.remove_range(0, start) }
  points
}
