import ../unfold { Range, Sensor, SetupError, Unfolder, max_magnitude, with_tolerance }

test "two noisy remainders give the values that fit both" {
  unfolder = Unfolder.new(with_tolerance([300, 400], 10), Range { low: 0, high: 1100 })

  // The true value is 950, and the errors are 7 and -4.
  expect unfolder.resolve([57, 146]) == :within(Range { low: 947, high: 956 })
}

test "an error may carry a reading across its wrap" {
  unfolder = Unfolder.new(with_tolerance([300, 400], 10), Range { low: 0, high: 1100 })

  // The true value is 598, whose remainders are 298 and 198.
  expect unfolder.resolve([3, 195]) == :within(Range { low: 593, high: 605 })
}

test "readings conflict once their windows no longer touch" {
  unfolder = Unfolder.new(with_tolerance([300, 400], 10), Range { low: 0, high: 1100 })
  expect unfolder.resolve([60, 140]) == :within(Range { low: 950, high: 950 })
  expect unfolder.resolve([61, 140]) == :conflict
}

test "an answer is cut to the range, and one outside it is a conflict" {
  unfolder = Unfolder.new(with_tolerance([300, 400], 10), Range { low: -500, high: 500 })
  expect unfolder.resolve([205, 105]) == :within(Range { low: 495, high: 500 })
  expect unfolder.resolve([-205, -105]) == :within(Range { low: -500, high: -495 })
  expect unfolder.resolve([0, 200]) == :conflict
}

test "a range as long as the common period is ambiguous at its ends" {
  unfolder = Unfolder.new(with_tolerance([300, 400], 10), Range { low: 0, high: 1199 })
  expect unfolder.resolve([2, 2]) == :ambiguous
  expect unfolder.resolve([10, 2]) == :within(Range { low: 0, high: 12 })
}

test "with a large tolerance, some readings are ambiguous and others aren't" {
  unfolder = Unfolder.new(with_tolerance([300, 400], 30), Range { low: 0, high: 1100 })
  expect unfolder.resolve([150, 100]) == :ambiguous
  expect unfolder.resolve([150, 150]) == :within(Range { low: 120, high: 180 })
}

test "a sensor whose tolerance covers its period rules out nothing" {
  range = Range { low: -5, high: 50 }
  expect Unfolder.new(with_tolerance([7], each(3, Int.max_value())), range).resolve([0])
    == :within(range)
  expect Unfolder.new(with_tolerance([8], 3), range).resolve([0]) == :ambiguous
}

test "a setup that makes no sense is refused" {
  range = Range { low: 0, high: 9 }
  expect Unfolder.new([], range) fails :no_sensors
  expect Unfolder.new(
    with_tolerance([5, each(-5, 0, 1, max_magnitude + 1)], 0),
    range,
  ) fails :bad_period(1)
  expect Unfolder.new(with_tolerance([5], -1), range) fails :bad_tolerance(0)
}

test "a range that's empty or too far out is refused" {
  (low, high) = each((1, 0), (0, max_magnitude + 1), (-max_magnitude - 1, 0))
  expect Unfolder.new(with_tolerance([5], 0), Range { low, high }) fails :bad_range
}

expect "{SetupError.bad_period(1)}" == "the period of sensor 1 isn't from 2 to 2^60"
