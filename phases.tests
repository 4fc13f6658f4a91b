import ./unfold { with_tolerance }

fn repeats<n>(periods: [Int], tolerance: Int, reach: Int) -> Int? {
  Formula<n>.new(with_tolerance(periods, tolerance), Range { low: -reach, high: reach })?.repeats
}

// The other tests would pass without a formula, since the search gives the same answers.
test "errors under a quarter of the common factor leave one window to check" {
  expect repeats<1>([2400, 3200], 199, 4500) == 1
  expect repeats<1>([2400, 3200], 200, 4500) == 3
  expect repeats<2>([1200, 1600, 2000], 99, 9000) == 1
  expect repeats<3>([200, 300, 500, 700], 24, 10_000) == 1
}

test "unrelated periods are joined by a ratio that's close enough" {
  expect repeats<2>([1327, 1619, 2003], 60, 6000) == 2
  expect repeats<1>([1_000_003, 618_041], 22, 1_000_000_000) == 3
}

test "large numbers, large errors and many repeats are left to the search" {
  expect repeats<1>([max_period, max_period + 1], 0, 9) is none
  expect repeats<1>([max_period, max_period - 1], 0, max_value + 1) is none
  expect repeats<1>([300, 400], 100, 9) is none
  expect repeats<1>([300, 400], 10, 5000) is none
}

test "the weights recover each number from its sectors, even if their counts share a factor" {
  ratios = [
    Ratio { turns: 5, sectors: each(2, 4, 6, 9) },
    Ratio { turns: 7, sectors: each(1, 4, 10) },
    Ratio { turns: 11, sectors: each(3, 8, 15) },
  ]

  weights = weights_of(ratios)
  var cycle = 1
  while ratios.any(ratio => cycle % ratio.sectors != 0) { cycle += 1 }
  for number in 0..cycle {
    var sum = 0
    for i, ratio in ratios { sum += number * ratio.turns % ratio.sectors * weights[i] }
    expect sum % cycle == number
  }
}
