import ./tests/helpers { each_second }

// Whether the search is over, and where its line ends.
fn search(levels: [i32], tolerance: u32, max_pending: u32 = 99) -> (Bool, Int) {
  var fan = Fan.new()
  is_over = fan.advance(each_second(levels), Settings { tolerance, max_gap: 1, max_pending })
  (is_over, fan.end)
}

test "a straight line goes on until it bends" {
  expect search([0, 3, 6, 9], 0) == (false, 3)
  expect search([0, 3, 6, 9, 9, 15], 0) == (true, 3)
}

test "a line doesn't end on a reading that would pull it out of tolerance" {
  expect search([0, 0, -2, 2], 2) == (false, 2)
  expect search([0, 0, -2, 2, 50], 2) == (true, 2)
}

test "the search goes on past a reading that no line can end on, while a slope remains" {
  expect search([0, 0, -2, 2, 0], 2) == (false, 4)
}

test "the search is over when max_pending readings wait" {
  expect search([0, 0, 0], 2, max_pending: 3) == (false, 2)
  expect search([0, 0, 0, 0, 0], 2, max_pending: 3) == (true, 3)
  expect search([0, 0, 0], 2, max_pending: each(0, 1)) == (true, 1)
}
