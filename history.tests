import ./reading { Reading }
import ./summary { Summary }

// Reads points that are written `TIME LEVEL QUALITY PUMPS`, and then `line` or `move`.
fn points_of(lines: [Str]) -> List<Point> {
  lines.map(line => {
    [time, level, quality, pumps, join] = line.words().list() else panic("not a point")
    reading = Reading {
      time: number(time),
      level: if level == "-" { 0 } else { i32(number(level)) },
      quality: u32(number(quality)),
      pumps: u32(number(pumps)),
      is_missing: level == "-",
    }

    Point { reading, is_joined: join == "line" }
  })
}

fn number(word: Str) -> Int { word.to_int() else panic("not a number") }

fn history_of(lines: [Str]) -> History { History.open(points_of(lines)) }

// What the sample daemon stores for schie from its sample input.
fn schie() -> History {
  history_of([
    "0 -340 0 0 move",
    "9 -303 0 0 line",
    "10 -299 0 0 line",
    "13 -293 0 0 line",
    "14 -293 0 1 line",
    "17 -296 0 1 line",
    "18 - 0 1 move",
    "21 - 0 1 move",
    "22 -310 1 1 move",
    "24 -313 1 1 line",
    "25 -314 0 1 move",
    "27 -317 0 1 line",
  ])
}

fn two_pumps() -> History {
  history_of([
    "0 -400 0 1 move",
    "4 -400 0 2147483648 line",
    "20 -400 0 2147483649 move",
    "22 -400 0 2147483649 line",
  ])
}

fn widest_line() -> History {
  history_of([
    "-9223372036854775808 -2147483648 0 0 move",
    "9223372036854775807 2147483647 0 0 line",
  ])
}

test "a level is a point's own, or on the line between two" {
  history = schie()
  for (time, thousandths) in [(0, -340000), (1, -335889), (5, -319444), (17, -296000)] {
    expect history.level_at(time)?.thousandths == thousandths
  }

  expect history.level_at(27)?.thousandths == -317000
  expect history.level_at(23) == Level { thousandths: -311500, quality: 1, pumps: 1 }
}

test "there's no level before the first point, in an outage or after the last point" {
  expect schie().level_at(each(-1, 18, 19, 21, 28)) is none
  expect two_pumps().level_at(10) is none
  expect History.open([]).level_at(0) is none
}

test "half a thousandth is rounded upward" {
  expect history_of(["0 -420 0 0 move", "16 -419 0 0 line"]).level_at(1)?.thousandths == -419937
  expect history_of(["0 420 0 0 move", "16 419 0 0 line"]).level_at(1)?.thousandths == 419938
}

test "a line has the pumps of the point that it starts from" {
  expect two_pumps().level_at(3)?.pumps == 1
  expect two_pumps().level_at(4)?.pumps == 2147483648
}

test "a line may span all times and all levels" {
  history = widest_line()
  expect history.level_at(0)?.thousandths == -500
  expect history.level_at(Int.min_value())?.thousandths == -2147483648000
  expect history.level_at(Int.max_value())?.thousandths == 2147483647000
}

test "a point that's out of order or wrongly joined is refused" {
  wrong = each("0 -400 0 0 move", "-1 -400 0 0 move", "5 - 0 0 line", "5 -400 2 0 line")
  expect history_of(["0 -400 0 0 move", wrong]) fails WrongPoint { position: 1 }
  expect history_of(["0 - 0 0 move", "5 -400 0 0 line"]) fails WrongPoint { position: 1 }
}

test "a refusal names the first wrong point" {
  lines = ["0 1 0 0 move", "1 1 0 0 line", "2 1 1 0 line", "2 1 1 0 move"]
  expect history_of(lines) fails WrongPoint { position: 2 }
}

test "the first point's join is ignored" {
  history = history_of([each("5 -400 0 0 line", "5 - 0 0 line"), "6 -400 0 0 move"])
  expect history.level_at(4) is none and history.level_at(6)?.thousandths == -400000
}

fn Report.times(self) -> (u64, u64, u64) { (@good, @flagged, @no_level) }

// The number, time and starts of each pump that has any.
fn Report.pumps(self) -> List<(Int, u64, u64)> {
  List
    .filled_by(pump_count, pump => (pump, @pump_times[pump], @pump_starts[pump]))
    .filter(((_, time, starts)) => time > 0 or starts > 0)
}

fn schie_report(start: Int, end: Int, bad_flags: u32 = 1) -> Report {
  schie().report(Query { start, end, watched: [-300], bad_flags })
}

test "each time in a period is good, flagged or without a level" {
  expect schie_report(0, 30).times() == (21, 3, 6)
  expect schie_report(0, 30, bad_flags: each(0, 2)).times() == (24, 0, 6)
  expect schie_report(0, 14).times() == (14, 0, 0)
  expect schie_report(14, 30).times() == (7, 3, 6)
  expect schie_report(3, 6).times() == (3, 0, 0)
  expect schie_report(18, 25).times() == (0, 3, 4)
  expect two_pumps().report(Query { start: 0, end: 23 }).times() == (8, 0, 15)
  expect History.open([]).report(Query { start: 0, end: 30 }).times() == (0, 0, 30)
}

test "a pump's time is counted wherever there's a level" {
  expect schie_report(0, 30, bad_flags: each(0, 1)).pumps() == [(0, 10, 1)]
  expect schie_report(0, 14).pumps() == []
  expect schie_report(14, 30).pumps() == [(0, 10, 1)]
  expect schie_report(3, 6).pumps() == []
  expect schie_report(18, 25).pumps() == [(0, 3, 0)]
  expect two_pumps().report(Query { start: 0, end: 23 }).pumps() == [(0, 7, 1), (31, 4, 1)]
}

test "a pump starts even at a missing point, but not at the first point" {
  history = history_of(["0 1 0 1 move", "1 - 0 3 move", "2 1 4 7 move"])
  expect history.report(Query { start: 0, end: 2 }).pumps() == [(0, 1, 0), (1, 0, 1)]
}

test "a period may be empty, but mayn't end before it starts" {
  report = schie_report(5, 5)
  expect report.times() == (0, 0, 0) and report.pumps() == []
  expect schie_report(14, 14).pumps() == []
  expect schie_report(6, 5) fails EndBeforeStart {}
}

test "a period may span all times" {
  query = Query { start: Int.min_value(), end: Int.max_value() }
  expect widest_line().report(query).times() == (18446744073709551615, 0, 0)
  expect History.open([]).report(query).times() == (0, 0, 18446744073709551615)
}

fn Report.has_levels(self, lowest: Int, highest: Int, means: [Int]) -> Bool {
  means.any(mean => @levels == Summary { lowest, highest, mean })
}

test "the lowest, highest and mean level are those of the good times" {
  expect schie_report(0, 30).has_levels(-340000, -293000, [-310643, -310642])
  expect schie_report(0, 30, bad_flags: 0).has_levels(-340000, -293000, [-310750])
  expect schie_report(0, 14).has_levels(-340000, -293000, [-314215, -314214])
  expect schie_report(14, 30).has_levels(-317000, -293000, [-303500])
  expect schie_report(3, 6).has_levels(-327667, -319444, [-323556, -323555])

  query = Query { start: Int.min_value(), end: Int.max_value() }
  expect widest_line().report(query).has_levels(-2147483648000, 2147483647000, [-501, -500])
}

test "without a good time there's no lowest, highest or mean" {
  expect schie_report(18, 25).levels is none and schie_report(5, 5).levels is none
}

fn Report.sides(self) -> List<(u64, u64)> { @watched.map(sides => (sides.above, sides.below)) }

test "good times are counted above and below a watched level" {
  expect schie_report(0, 30).sides() == [(8, 13)]
  expect schie_report(0, 30, bad_flags: 0).sides() == [(8, 16)]
  expect schie_report(0, 14).sides() == [(4, 10)]
  expect schie_report(14, 30).sides() == [(4, 3)]
  expect schie_report(3, 6).sides() == [(0, 3)]
  expect schie_report(18, 25).sides() == [(0, 0)]
  expect schie_report(5, 5).sides() == [(0, 0)]

  query = Query { start: Int.min_value(), end: Int.max_value(), watched: [0] }
  expect widest_line().report(query).sides() == [(9223372034707292158, 9223372039002259456)]
}

test "watched levels keep their order, and a time on one is on neither side" {
  query = Query { start: 0, end: 23, watched: [-399, -400, -401, -399] }
  expect two_pumps().report(query).sides() == [(0, 8), (0, 0), (8, 0), (0, 8)]
}

test "a side is judged before rounding" {
  history = history_of(["0 -300 0 0 line", "10000 -299 0 0 line"])
  report = history.report(Query { start: 0, end: 3, watched: [-300] })
  expect report.has_levels(-300000, -300000, [-300000, -299999]) and report.sides() == [(2, 0)]
}
