import ./settings { Warning }

const canal = Settings {
  tolerance: 5,
  warnings: [Warning { level: 100, margin: 10, tolerance: 1 }],
  max_gap: 3,
  max_pending: 3600,
}

fn each_second(levels: [i32]) -> List<Reading> {
  List.filled_by(levels.size, time => Reading { time, level: levels[time] })
}

// The times of the kept points, with a dash for each line, as in "0-4 5-9".
fn sketch(readings: [Reading]) -> Text {
  var gauge = Gauge.new(canal), points = List<Point>(), text = ""
  for reading in readings { points += gauge.push(reading) }
  points += gauge.flush()

  for point in points {
    text.add(if point.is_joined { "-" } else { " " })
    text.add_int(point.reading.time)
  }

  text.trim()
}

test "only the ends and the corners of straight lines are kept" {
  expect sketch([]) == ""
  expect sketch(each_second([7])) == "0"
  expect sketch(each_second([0, 20, 40, 60, 40, 20, 20, 20])) == "0-3-5-7"
}

test "a bump that's dropped elsewhere is kept near a warning level" {
  expect sketch(each_second([50, 50, 53, 50, 50])) == "0-4"
  expect sketch(each_second([90, 90, 93, 90, 90])) == "0-1-2-3-4"
}

test "both sides of a crossing are kept, even on a straight line" {
  expect sketch(each_second([95, 97, 99, 101, 103, 105])) == "0-2-3-5"
  expect sketch(each_second([106, 104, 102, 100, 98, 96, 94])) == "0-2-3-4-6"
}

test "both sides of a pump switch are kept, and joined" {
  var readings = each_second([0; 9])
  for i in 3..6 { readings[i].pumps = 0b10 }
  expect sketch(readings) == "0-2-3-5-6-8"
}

test "flagged readings get lines of their own" {
  var readings = each_second([0; 9])
  for i in 3..6 { readings[i].quality = 0x40 }
  expect sketch(readings) == "0-2 3-5 6-8"
}

test "missing readings get no line, whatever their levels" {
  var readings = each_second([0, 0, 0, i32.min_value(), i32.max_value(), i32.min_value(), 0, 0, 0])
  for i in 3..6 { readings[i].is_missing = true }
  expect sketch(readings) == "0-2 3 5 6-8"
}

test "no line bridges a silence that's longer than max_gap" {
  expect sketch([0, 1, 4, 8, 12, 13, 14].map(time => Reading { time, level: 0 })) == "0-4 8 12-14"
}

test "still water gives a point every max_pending readings" {
  expect sketch(each_second(List.filled(8000, i32(0)))) == "0-3600-7200-7999"
}

test "a crossing is returned by the push that makes it" {
  var gauge = Gauge.new(canal)
  for reading in each_second([99, 99, 99]) { _ = gauge.push(reading) }
  expect gauge.push(Reading { time: 3, level: 101 }).map(point => point.reading.time) == [2, 3]
}

test "a flush repeats no point, and doesn't break the line" {
  var gauge = Gauge.new(canal)
  for reading in each_second([0, 0, 0]) { _ = gauge.push(reading) }
  expect gauge.flush().size == 1 and gauge.flush().is_empty()

  reading = Reading { time: 3, level: 0 }
  expect gauge.push(reading).is_empty() and gauge.flush() == [Point { reading, is_joined: true }]
}

test "a reading that isn't later than the last is refused, and changes nothing" {
  var gauge = Gauge.new(canal)
  for reading in each_second([0, 0, 0]) { _ = gauge.push(reading) }
  expect gauge.push(Reading { time: each(2, 1, Int.min_value()), level: 500 }) fails OutOfOrder {
    latest: 2,
  }

  expect gauge.flush() == [Point { reading: Reading { time: 2, level: 0 }, is_joined: true }]
}

fn error_of(readings: [Reading]) -> Int {
  var gauge = Gauge.new(canal)
  for reading in readings { _ = gauge.push(reading) }
  _ = gauge.flush()
  gauge.largest_error_thousandths()
}

test "the error is the largest of any line, rounded up" {
  expect error_of([]) == 0
  expect error_of(each_second([0, 3, 6])) == 0
  expect error_of(each_second([0, 0, 1, 1])) == 334
  expect error_of(each_second([0, -5, 0, 500, 502, 500])) == 5000
}

test "a flagged level counts toward the error, and a missing one doesn't" {
  readings = each_second([0, 4, 0])
  expect error_of(readings.map(reading => Reading { ..reading, quality: 0x40 })) == 4000
  expect error_of(readings.map(reading => Reading { ..reading, is_missing: true })) == 0
}
