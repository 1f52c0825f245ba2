// What a gap or a line adds to a tally.

part of report

// Times that have no level add nothing.
pub proof fn Tally.skip(self, points: [Point], query: Query, from: Int, until: Int) {
  require @describes(points, query, from) and from <= until <= query.end
  require every time in from..until { drawn_at(points, time) is none }
  claim @describes(points, query, until)

  @spread.skip(points, query.bad_flags, query.start, from, until, @good)
  prove every kind: Kind {
    if kind is not :no_level {
      query.times(points, kind, until) == query.times(points, kind, from)
    }
  }
}

// What a line adds to each count.
proof fn line_adds(points: [Point], query: Query, line: Line, first: Int, last: Int) {
  require query.start <= first and last < query.end and line.is_drawn(points, first, last)

  spec is_good = (line.from.quality & query.bad_flags) == 0
  spec count = last - first + 1
  claim query.times(points, :good, last + 1)
      == query.times(points, :good, first) + if is_good { count } else { 0 } by {
    times_grow(
      points,
      query.bad_flags,
      :good,
      query.start,
      first,
      last + 1,
      first,
      if is_good { last + 1 } else { first },
    )
  }

  claim query.times(points, :flagged, last + 1)
      == query.times(points, :flagged, first) + if is_good { 0 } else { count } by {
    times_grow(
      points,
      query.bad_flags,
      :flagged,
      query.start,
      first,
      last + 1,
      first,
      if is_good { first } else { last + 1 },
    )
  }

  claim every pump in 0..pump_count {
    query.times(points, :running(pump), last + 1)
      == query.times(points, :running(pump), first)
        + if is_running(line.from.pumps, pump) { count } else { 0 }
  } by {
    times_grow(
      points,
      query.bad_flags,
      :running(pump),
      query.start,
      first,
      last + 1,
      first,
      if is_running(line.from.pumps, pump) { last + 1 } else { first },
    )
  }
}

proof fn line_adds_sides(
  points: [Point],
  query: Query,
  line: Line,
  first: Int,
  last: Int,
  level: i32,
  sides: Sides,
) {
  require query.start <= first and last < query.end and line.is_drawn(points, first, last)
  require (line.from.quality & query.bad_flags) == 0 and line.has_sides(level, first, last, sides)
  claim query.times(points, :above(level), last + 1)
    == query.times(points, :above(level), first) + sides.above
  claim query.times(points, :below(level), last + 1)
    == query.times(points, :below(level), first) + sides.below

  (flags, end) = (query.bad_flags, last + 1)
  if line.slope.rise >= 0 {
    times_grow(points, flags, :above(level), query.start, first, end, end - sides.above, end)
    times_grow(points, flags, :below(level), query.start, first, end, first, first + sides.below)
  } else {
    times_grow(points, flags, :above(level), query.start, first, end, first, first + sides.above)
    times_grow(points, flags, :below(level), query.start, first, end, end - sides.below, end)
  }
}

proof fn flagged_line_adds_no_sides(
  points: [Point],
  query: Query,
  line: Line,
  first: Int,
  last: Int,
  watched: [Sides],
) {
  require query.start <= first and last < query.end and line.is_drawn(points, first, last)
  require (line.from.quality & query.bad_flags) != 0
    and are_watched_counts(watched, points, query, first)
  claim are_watched_counts(watched, points, query, last + 1)

  prove every kind: Kind {
    if kind is :above(_) | :below(_) {
      query.times(points, kind, last + 1) == query.times(points, kind, first)
    }
  } by {
    times_grow(points, query.bad_flags, kind, query.start, first, last + 1, first, first)
  }
}
