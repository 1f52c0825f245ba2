// Why bad flags only change the points of bad readings.

part of bad_readings

spec fn is_good_for_both(a: Gauge, b: Gauge, reading: Reading) -> Bool {
  not a.trend.settings.is_bad(reading) and not b.trend.settings.is_bad(reading)
}

// Where a reading was dropped, the whole line has its quality.
proof fn line_has_one_quality(trend: Trend, i: Int, inner: Reading) {
  require 0 < i < trend.points.size and trend.readings.has(inner)

  spec (from, to) = (trend.points[i - 1].reading, trend.points[i].reading)

  require from.time < inner.time < to.time

  claim every reading in trend.readings {
    if from.time <= reading.time <= to.time { reading.quality == from.quality }
  }

  (first, last) = (source(trend, i - 1), source(trend, i))
  prove is_span(trend, i, first, last) and last > first + 1
  prove every j in first..last + 1 { trend.readings[j].quality == from.quality } by {
    span_is_alike(trend, i, first, last, j)
  }
}

proof fn drops_no_required(gauge: Gauge, i: Int) {
  require 0 < i < gauge.trend.points.size
  claim every reading in gauge.required {
    not (gauge.trend.points[i - 1].reading.time < reading.time < gauge.trend.points[i].reading.time)
  }

  kept_points_are_sound(gauge.trend)
  sound_points_are_in_order(gauge.trend.points)
}

// A line that one twin may draw, the other may too, so it doesn't stop short of that.
proof fn goes_as_far(a: Gauge, b: Gauge, i: Int, k: Int) {
  require are_twins(a, b) and 0 < i < a.trend.points.size and 0 < k < b.trend.points.size

  spec (from, end) = (a.trend.points[i - 1].reading, a.trend.points[i].reading)
  spec to = b.trend.points[k].reading

  require b.trend.points[k - 1].reading == from and is_good_for_both(a, b, from)

  claim to.time <= end.time

  if end.time < to.time {
    readings = a.trend.readings
    line_has_one_quality(b.trend, k, end)
    drops_no_required(b, k)
    prove every reading in readings {
      if from.time < reading.time < to.time { a.trend.settings.tolerates(from, to, reading) }
    } by {
      prove is_good_for_both(a, b, reading)
      prove b.trend.settings.tolerates(from, to, reading)
      prove a.trend.settings.tolerance_for(reading) == b.trend.settings.tolerance_for(reading)
    }

    prove 0 < dropped(from, to, readings) < max(a.trend.settings.max_pending, 1)
    prove not a.trend.settings.rules_out(from, to, readings)
    prove is_longest(a.trend.settings, from, end, readings, a.required)
    prove readings.has(to)
  }
}

// The position among a trend's points of a reading that was kept, or else -1.
spec fn place(trend: Trend, reading: Reading) -> Int {
  trend.points.find_where(point => point.reading == reading) else -1
}

proof fn twin_keeps_reading(a: Gauge, b: Gauge, i: Int) {
  decreases i
  require are_twins(a, b) and 0 <= i < a.trend.points.size
  require is_good_for_both(a, b, a.trend.points[i].reading)
  claim any point in b.trend.points { point.reading == a.trend.points[i].reading }

  if i > 0 {
    (from, to) = (a.trend.points[i - 1].reading, a.trend.points[i].reading)
    j = source(a.trend, i)
    prove source(a.trend, i - 1) < j
    before = a.trend.readings[j - 1]
    if before.quality != to.quality {
      prove b.trend.settings.is_event(b.trend.readings[j - 1], b.trend.readings[j])
    } else {
      if from.time < before.time { line_has_one_quality(a.trend, i, before) }
      prove from.quality == to.quality
      twin_keeps_reading(a, b, i - 1)
      k = place(b.trend, from) + 1
      prove 0 < k < b.trend.points.size and b.trend.points[k - 1].reading == from
      goes_as_far(a, b, i, k)
      goes_as_far(b, a, k, i)
      prove b.trend.points[k].reading == to
    }
  }
}

proof fn twin_has_point(a: Gauge, b: Gauge, i: Int) {
  require are_twins(a, b) and 0 <= i < a.trend.points.size
  require is_good_for_both(a, b, a.trend.points[i].reading)
  claim b.trend.points.has(a.trend.points[i])

  twin_keeps_reading(a, b, i)
  (j, k) = (source(a.trend, i), place(b.trend, a.trend.points[i].reading))
  prove (i > 0) == (j > 0) and (k > 0) == (j > 0)
  if j > 0 {
    span_join_follows_step(a.trend, i, source(a.trend, i - 1), j, j)
    span_join_follows_step(b.trend, k, source(b.trend, k - 1), j, j)
  }

  prove b.trend.points[k] == a.trend.points[i]
}

// A line to the reading after its end would only drop bad ones, so it has to drop too many.
proof fn bad_line_is_full(gauge: Gauge, i: Int) {
  require is_flushed(gauge) and 0 < i < gauge.trend.points.size - 1

  spec (from, end) = (gauge.trend.points[i - 1].reading, gauge.trend.points[i].reading)

  require gauge.trend.settings.is_bad(end) and not gauge.required.has(end)

  claim gauge.trend.readings.count(reading => from.time < reading.time <= end.time)
    == max(gauge.trend.settings.max_pending, 1)

  (settings, readings) = (gauge.trend.settings, gauge.trend.readings)
  j = source(gauge.trend, i)
  prove j < source(gauge.trend, i + 1)
  next = readings[j + 1]
  prove every reading in readings { (reading.time < next.time) == (reading.time <= end.time) }
  prove every reading in readings {
    if from.time < reading.time < end.time { settings.is_bad(reading) }
  } by {
    line_has_one_quality(gauge.trend, i, reading)
  }

  prove not settings.misses(from, next, readings)
  drops_no_required(gauge, i)
  prove every reading in gauge.required { readings.has(reading) }
  prove every reading in gauge.required { not (from.time < reading.time < next.time) }
  prove is_longest(settings, from, end, readings, gauge.required)
  prove settings.rules_out(from, next, readings)
  count_differs_at(
    readings,
    j,
    reading => from.time < reading.time < next.time,
    reading => from.time < reading.time < end.time,
  )

  count_same(
    readings,
    reading => from.time < reading.time < next.time,
    reading => from.time < reading.time <= end.time,
  )

  prove dropped(from, end, readings) < max(settings.max_pending, 1)
}
