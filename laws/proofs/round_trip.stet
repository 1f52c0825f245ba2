// How a trend's points are drawn at the times of its readings, and between them.

part of round_trip

proof fn reading_is_drawn(trend: Trend, reading: Reading) {
  require trend.readings.has(reading) and not reading.is_missing

  spec tolerance = trend.settings.tolerance_for(reading)
  claim drawn_at(trend.points, reading.time) is some(drawn)
    and drawn.bottom > 0
    and (reading.level - tolerance) * drawn.bottom
      <= drawn.top
      <= (reading.level + tolerance) * drawn.bottom

  i = last_at(trend.points, reading.time)
  if trend.points[i].reading.time == reading.time {
    prove trend.points[i].reading == reading
  } else {
    prove i + 1 < trend.points.size and trend.points[i + 1].is_joined
    prove passes_within(
      trend.points[i].reading,
      trend.points[i + 1].reading,
      reading,
      tolerance * 1000,
    )
  }
}

proof fn outage_is_not_drawn(trend: Trend, j: Int, time: Int) {
  require 0 <= j < trend.readings.size and is_outage(trend, j, time)
  claim drawn_at(trend.points, time) is none

  i = last_at(trend.points, time)
  if i >= 0 {
    prove trend.readings.has(trend.points[i].reading)
    prove trend.points[i].reading.time <= trend.readings[j].time
    if i + 1 < trend.points.size {
      prove trend.readings.has(trend.points[i + 1].reading)
      prove not trend.points[i + 1].is_joined
    }
  }
}
