// What a list of points says about each time. Nothing here runs.

import ./reading { Point }

// Whether a point can't come straight after the one before.
pub spec fn is_wrong(before: Point, point: Point) -> Bool {
  point.reading.time <= before.reading.time
    or (point.is_joined
      and (before.reading.is_missing
        or point.reading.is_missing
        or before.reading.quality != point.reading.quality))
}

pub spec fn is_sound(points: [Point]) -> Bool {
  every i in 1..points.size { not is_wrong(points[i - 1], points[i]) }
}

pub proof fn sound_points_are_in_order(points: [Point]) {
  require is_sound(points)
  claim every i in 0..points.size {
    every j in i + 1..points.size { points[i].reading.time < points[j].reading.time }
  }
}

// The position of the last point at or before a time, or -1 if there's none.
pub spec fn last_at(points: [Point], time: Int) -> Int {
  claim -1 <= result < points.size
  claim result < 0 or points[result].reading.time <= time
  claim every i in result + 1..points.size { time < points[i].reading.time }

  last = points.last() else return -1
  if last.reading.time <= time { points.size - 1 } else { last_at(points[..points.size - 1], time) }
}

// The redrawn trend at one time. Its exact level is `top / bottom`.
pub spec data Drawn { top: Int, bottom: Int, quality: u32, pumps: u32 }

pub spec fn drawn_at(points: [Point], time: Int) -> Drawn? {
  opaque
  i = last_at(points, time)
  if i < 0 { return none }

  from = points[i].reading
  if i + 1 < points.size and points[i + 1].is_joined {
    to = points[i + 1].reading
    top = from.level * (to.time - time) + to.level * (time - from.time)
    return Drawn { top, bottom: to.time - from.time, quality: from.quality, pumps: from.pumps }
  }

  if from.time != time or from.is_missing { return none }
  Drawn { top: from.level, bottom: 1, quality: from.quality, pumps: from.pumps }
}

// Whether that's the nearest number of thousandths to the level, with halves upward.
pub spec fn Drawn.rounds_to(self, thousandths: Int) -> Bool {
  (2 * thousandths - 1) * @bottom <= 2000 * @top < (2 * thousandths + 1) * @bottom
}

// The level, rounded down to a millionth.
pub spec fn Drawn.millionths(self) -> Int {
  claim if @bottom > 0 {
    result * @bottom <= 1_000_000 * @top < (result + 1) * @bottom
  }

  claim if @bottom > 0 { @rounds_to(nearest_thousandths(result)) }

  if @bottom > 0 { (1_000_000 * @top).floor_div(@bottom) } else { 0 }
}

pub spec fn nearest_thousandths(millionths: Int) -> Int { (millionths + 500).floor_div(1000) }
