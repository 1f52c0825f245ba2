const origin = Reading { time: 0, level: 0 }

fn near(time: Int, level: i32, tolerance: u32) -> SlopeRange {
  SlopeRange.around(origin, Reading { time, level }, tolerance)
}

test "a range includes both of its ends" {
  slopes = near(3, 10, 2)
  expect slopes.has(Slope { rise: each(16, 24), duration: 6 })
  expect not slopes.has(Slope { rise: each(15, 25), duration: 6 })
}

test "ranges that touch leave one slope, and ranges that don't leave none" {
  touching = near(1, 0, 1).intersection(near(2, 3, 1))
  expect not touching.is_empty() and touching.has(Slope { rise: 1, duration: 1 })
  expect near(1, 0, 1).intersection(near(2, each(4, -4), 1)).is_empty()
}

test "the longest and the steepest lines don't overflow" {
  from = Reading { time: Int.min_value(), level: i32.min_value() }
  to = Reading { time: each(Int.min_value() + 1, Int.max_value()), level: i32.max_value() }
  slopes = SlopeRange.all().intersection(SlopeRange.around(from, to, u32.max_value()))
  expect slopes.has(Slope.between(from, to))
}
