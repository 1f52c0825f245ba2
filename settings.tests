const canal = Settings {
  tolerance: 10,
  warnings: [
    Warning { level: 100, margin: 5, tolerance: 1 },
    Warning { level: -400, margin: 0, tolerance: 0 },
    Warning { level: 100, margin: 20, tolerance: 4 },
    Warning { level: 500, margin: 20, tolerance: 99 },
  ],
  max_gap: 5,
  max_pending: 3600,
}

fn tolerance_at(level: i32) -> u32 { canal.tolerance_for(Reading { time: 0, level }) }

test "the tolerance tightens up to the edge of a margin, on both sides" {
  expect tolerance_at(each(79, 121, -399, -401)) == 10
  expect tolerance_at(each(80, 94, 106, 120)) == 4
  expect tolerance_at(each(95, 100, 105)) == 1
  expect tolerance_at(-400) == 0
}

test "a warning never loosens the tolerance" { expect tolerance_at(500) == 10 }

test "a missing reading's level asks nothing of a line" {
  expect canal.tolerance_for(Reading { time: 0, level: 100, is_missing: true }) == 0xffff_ffff
}

test "a reading is bad if it has any of the bad flags" {
  wary = Settings { ..canal, bad_flags: 0x8000_0005 }
  expect wary.is_bad(Reading { time: 0, level: 0, quality: each(1, 4, 5, 3, 0x8000_0000) })
  expect not wary.is_bad(Reading { time: 0, level: 0, quality: each(0, 2, 0x7fff_fffa) })
  expect not canal.is_bad(Reading { time: 0, level: 0, quality: 0xffff_ffff })
}

test "a bad reading's level asks nothing of a line, even at a warning level" {
  wary = Settings { ..canal, bad_flags: 1 }
  expect wary.tolerance_for(Reading { time: 0, level: each(0, 100), quality: 1 }) == 0xffff_ffff
  expect wary.tolerance_for(Reading { time: 0, level: 100, quality: 2 }) == 1
}

fn is_crossing(before: i32, after: i32) -> Bool {
  canal.is_event(Reading { time: 0, level: before }, Reading { time: 1, level: after })
}

test is_crossing {
  99, 101    => true
  101, 99    => true
  99, 100    => true
  101, 100   => true
  100, 101   => true
  -399, -401 => true
  100, 100   => false
  101, 499   => false
}

test "a silence is an outage once it's longer than max_gap" {
  first = Reading { time: -1, level: 0 }
  expect not canal.is_event(first, Reading { time: 4, level: 0 })
  expect canal.is_break(first, Reading { time: each(5, Int.max_value()), level: 0 })
}

test "a change of quality breaks the line, and a pump switch doesn't" {
  first = Reading { time: 0, level: 0, pumps: 0b01 }
  expect canal.is_break(first, Reading { ..first, time: 1, quality: each(1, 0x8000_0000) })
  expect canal.is_break(first, Reading { ..first, time: 1, is_missing: true })

  switched = Reading { ..first, time: 1, pumps: 0b10 }
  expect canal.is_event(first, switched) and not canal.is_break(first, switched)
}

test "missing readings cross no warning level" {
  first = Reading { time: 0, level: 0, is_missing: true }
  expect not canal.is_event(first, Reading { ..first, time: 1, level: 9999 })
}
