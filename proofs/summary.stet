// What a gap or a line adds to a spread.

part of summary

proof fn totals_add_up(points: [Point], bad_flags: u32, start: Int, middle: Int, end: Int) {
  require start <= middle <= end
  claim good_total(points, bad_flags, start, end)
    == good_total(points, bad_flags, start, middle) + good_total(points, bad_flags, middle, end)
}

// Times that aren't good add nothing.
pub proof fn Spread.skip(
  self,
  points: [Point],
  bad_flags: u32,
  start: Int,
  from: Int,
  until: Int,
  good: Int,
) {
  require start <= from <= until and @describes(points, bad_flags, start, from, good)
  require every time in from..until { good_level(points, bad_flags, time) is none }
  claim @describes(points, bad_flags, start, until, good)

  totals_add_up(points, bad_flags, start, from, until)
}

spec fn is_good_line(points: [Point], bad_flags: u32, line: Line, first: Int, last: Int) -> Bool {
  every time in first..last + 1 {
    good_level(points, bad_flags, time) == line.drawn_at(time).millionths()
  }
}

// The levels on a line are an arithmetic series.
proof fn line_total(points: [Point], bad_flags: u32, line: Line, first: Int, last: Int) {
  decreases last - first
  require first <= last and is_good_line(points, bad_flags, line, first, last)

  spec total = good_total(points, bad_flags, first, last + 1)
  spec count = last - first + 1
  claim total * line.slope.duration
    <= 500_000 * (line.drawn_at(first).top + line.drawn_at(last).top) * count
    < (total + count) * line.slope.duration

  totals_add_up(points, bad_flags, first, last, last + 1)
  prove good_total(points, bad_flags, last, last + 1) == line.drawn_at(last).millionths()
  if first < last { line_total(points, bad_flags, line, first, last - 1) }
}

proof fn close_multiples(exact: Int, duration: Int, count: Int, mean: Int, total: Int) {
  require duration > 0 and count > 0 and mean * duration <= exact < (mean + 1) * duration
  require total * duration <= exact * count < (total + count) * duration
  claim -count <= mean * count - total <= count
}

proof fn ends_are_extreme(line: Line, first: Int, time: Int, last: Int) {
  require first <= time <= last

  spec (a, b) = (line.drawn_at(first).millionths(), line.drawn_at(last).millionths())
  claim min(a, b) <= line.drawn_at(time).millionths() <= max(a, b)

  (x, y, z) = (line.drawn_at(first).top, line.drawn_at(time).top, line.drawn_at(last).top)
  prove x <= y <= z or z <= y <= x by { cases line.slope.rise >= 0 }
}

pub proof fn Spread.grows(
  self,
  after: Spread,
  points: [Point],
  bad_flags: u32,
  start: Int,
  line: Line,
  first: Int,
  last: Int,
  good: Int,
) {
  require start <= first and good >= 0 and @describes(points, bad_flags, start, first, good)
  require line.is_drawn(points, first, last) and (line.from.quality & bad_flags) == 0
  require after.has_added(self, line, first, last)
  claim after.describes(points, bad_flags, start, last + 1, good + last - first + 1)

  line_total(points, bad_flags, line, first, last)
  totals_add_up(points, bad_flags, start, first, last + 1)
  close_multiples(
    500_000 * (line.drawn_at(first).top + line.drawn_at(last).top),
    line.slope.duration,
    last - first + 1,
    line.exact_mean(first, last),
    good_total(points, bad_flags, first, last + 1),
  )
  prove every time in first..last + 1 {
    after.lowest <= nearest_thousandths(line.drawn_at(time).millionths()) <= after.highest
  } by {
    ends_are_extreme(line, first, time, last)
  }

  prove reaches(
    points,
    bad_flags,
    start,
    last + 1,
    nearest_thousandths(line.drawn_at(first).millionths()),
  )
  prove reaches(
    points,
    bad_flags,
    start,
    last + 1,
    nearest_thousandths(line.drawn_at(last).millionths()),
  )
  prove are_extremes(points, bad_flags, start, last + 1, after.lowest, after.highest)
}
