import ./settings { Warning }
import ./tests/helpers { each_second, thin }

const canal = Settings {
  tolerance: 5,
  warnings: [Warning { level: 100, margin: 10, tolerance: 1 }],
  max_gap: 3,
  max_pending: 3600,
}

test "only the ends and the corners of straight lines are kept" {
  expect thin(canal, []).sketch() == ""
  expect thin(canal, each_second([7])).sketch() == "0"
  expect thin(canal, each_second([0, 20, 40, 60, 40, 20, 20, 20])).sketch() == "0-3-5-7"
}

test "a bump that's dropped elsewhere is kept near a warning level" {
  expect thin(canal, each_second([50, 50, 53, 50, 50])).sketch() == "0-4"
  expect thin(canal, each_second([90, 90, 93, 90, 90])).sketch() == "0-1-2-3-4"
}

test "both sides of a crossing are kept, even on a straight line" {
  expect thin(canal, each_second([95, 97, 99, 101, 103, 105])).sketch() == "0-2-3-5"
  expect thin(canal, each_second([106, 104, 102, 100, 98, 96, 94])).sketch() == "0-2-3-4-6"
}

test "both sides of a pump switch are kept, and joined" {
  var readings = each_second([0; 9])
  for i in 3..6 { readings[i].pumps = 0b10 }
  expect thin(canal, readings).sketch() == "0-2-3-5-6-8"
}

test "flagged readings get lines of their own" {
  var readings = each_second([0; 9])
  for i in 3..6 { readings[i].quality = 0x40 }
  expect thin(canal, readings).sketch() == "0-2 3-5 6-8"
}

test "missing readings get no line, whatever their levels" {
  var readings = each_second([0, 0, 0, i32.min_value(), i32.max_value(), i32.min_value(), 0, 0, 0])
  for i in 3..6 { readings[i].is_missing = true }
  expect thin(canal, readings).sketch() == "0-2 3 5 6-8"
}

test "no line bridges a silence that's longer than max_gap" {
  expect thin(canal, [0, 1, 4, 8, 12, 13, 14].map(time => Reading { time, level: 0 })).sketch()
    == "0-4 8 12-14"
}

test "still water gives a point every max_pending readings" {
  expect thin(canal, each_second(List.filled(8000, i32(0)))).sketch() == "0-3600-7200-7999"
}

test "a crossing is returned by the push that makes it" {
  var gauge = Gauge.new(canal)
  for reading in each_second([99, 99, 99]) { _ = gauge.push(reading) }
  expect gauge.push(Reading { time: 3, level: 101 }).map(point => point.reading.time) == [2, 3]
}

test "a flush repeats no point, and doesn't break the line" {
  var gauge = Gauge.new(canal)
  for reading in each_second([0, 0, 0]) { _ = gauge.push(reading) }
  expect gauge.flush().size == 1 and gauge.flush().is_empty()

  reading = Reading { time: 3, level: 0 }
  expect gauge.push(reading).is_empty() and gauge.flush() == [Point { reading, is_joined: true }]
}

test "a reading that isn't later than the last is refused, and changes nothing" {
  var gauge = Gauge.new(canal)
  for reading in each_second([0, 0, 0]) { _ = gauge.push(reading) }
  expect gauge.push(Reading { time: each(2, 1, Int.min_value()), level: 500 }) fails OutOfOrder {
    latest: 2,
  }

  expect gauge.flush() == [Point { reading: Reading { time: 2, level: 0 }, is_joined: true }]
}

test "the error is the largest of any line, rounded up" {
  expect thin(canal, []).error == 0
  expect thin(canal, each_second([0, 3, 6])).error == 0
  expect thin(canal, each_second([0, 0, 1, 1])).error == 334
  expect thin(canal, each_second([0, -5, 0, 500, 502, 500])).error == 5000
}

test "a flagged level counts toward the error, and a missing one doesn't" {
  readings = each_second([0, 4, 0])
  expect thin(canal, readings.map(reading => Reading { ..reading, quality: 0x40 })).error == 4000
  expect thin(canal, readings.map(reading => Reading { ..reading, is_missing: true })).error == 0
}
