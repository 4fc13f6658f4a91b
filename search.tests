import ./unfold { with_tolerance }

fn has_shortcut(periods: [Int], tolerance: Int, high: Int) -> Bool {
  prepare(with_tolerance(periods, tolerance), Range { low: 0, high })?.shortcut is not none
}

// The other tests would pass without a shortcut, since the search gives the same answers.
test "errors under a quarter of the common factor need no search" {
  expect has_shortcut([300, 400, 500], 24, 5900)
  expect not has_shortcut([300, 400, 500], 25, 5900)
  expect has_shortcut([600, 1000, 1500], 124, 2500)
}

test "a few wraps of unrelated periods need no search" {
  expect has_shortcut([1327, 1619, 2003], 33, 12_000)
}
