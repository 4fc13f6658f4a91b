// Tries readings that are easy to resolve, among billions of windows. A search that goes through
// those windows runs into the tests' limit on steps.
import ../unfold { Range, Sensor, Unfolder, max_magnitude, noise_limit }

// These times are in nanoseconds.
const minute = 60 * 1_000_000_000
const hour = 60 * minute
const day = 24 * hour

// With errors of 1, values that are one period apart already read alike.
test "the limit is found for three periods in a row" {
  period = 1 << each(21, 22, 24, 32)
  expect noise_limit([period - 1, period, period + 1], Range { low: 0, high: max_magnitude }) == 0
}

test "clocks that are hours apart conflict, however fine another sensor is" {
  sensors = [
    Sensor { period: 100, tolerance: 2 },
    Sensor { period: day, tolerance: 10 * minute },
    Sensor { period: 7 * day, tolerance: 10 * minute },
  ]

  unfolder = Unfolder.new(sensors, Range { low: 0, high: 30 * day })
  expect unfolder.resolve([0, 6 * hour, 12 * hour]) == :conflict
}

test "a clock that's too coarse for a fine sensor is ambiguous, even at the top of the range" {
  sensors = [Sensor { period: 2, tolerance: 0 }, Sensor { period: day, tolerance: hour }]
  unfolder = Unfolder.new(sensors, Range { low: 0, high: 12 * hour })
  expect unfolder.resolve([0, 12 * hour]) == :ambiguous
}
