const canal = Settings {
  tolerance: 10,
  warnings: [
    Warning { level: 100, margin: 5, tolerance: 1 },
    Warning { level: -400, margin: 0, tolerance: 0 },
    Warning { level: 100, margin: 20, tolerance: 4 },
    Warning { level: 500, margin: 20, tolerance: 99 },
  ],
}

fn tolerance_at(level: i32) -> u32 { canal.tolerance_for(Reading { time: 0, level }) }

test "the tolerance tightens up to the edge of a margin, on both sides" {
  expect tolerance_at(each(79, 121, -399, -401)) == 10
  expect tolerance_at(each(80, 94, 106, 120)) == 4
  expect tolerance_at(each(95, 100, 105)) == 1
  expect tolerance_at(-400) == 0
}

test "a warning never loosens the tolerance" { expect tolerance_at(500) == 10 }

test "a missing reading's level asks nothing of a line" {
  expect canal.tolerance_for(Reading { time: 0, level: 100, quality: :missing }) == 0xffff_ffff
}
