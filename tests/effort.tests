// Tries readings that are easy to resolve, among billions of windows. A search that goes through
// those windows runs into the tests' limit on steps. Readings that are easy because a few of the
// sensors conflict among themselves are in conflicts.tests.
import random
import ../unfold { Range, Sensor, Unfolder, max_magnitude, noise_limit }
import ./plain
import ./setups { day, hour, mixed_sensors, pick }

test "the limit is found for three periods in a row" {
  period = 1 << each(21, 22, 24, 32)
  expect noise_limit([period - 1, period, period + 1], Range { low: 0, high: max_magnitude }) == 0
}

test "a clock that's too coarse for a fine sensor is ambiguous, even at the top of the range" {
  sensors = [Sensor { period: 2, tolerance: 0 }, Sensor { period: day, tolerance: hour }]
  unfolder = Unfolder.new(sensors, Range { low: 0, high: 12 * hour })
  expect unfolder.resolve([0, 12 * hour]) == :ambiguous
}

test "what's easy for the plain version is easy for the package" (seed: u64) {
  var rng = random.new(seed), easy_cases = 0
  while easy_cases < 10 {
    sensors = mixed_sensors(edit rng, rng.between(2, 5))
    span = rng.below(max_magnitude >> rng.below(20))
    low = pick(edit rng, -max_magnitude, max_magnitude - span)
    range = Range { low, high: low + span }
    value = low + (rng.below(span + 1) >> rng.below(60))
    readings = sensors.map(sensor => {
      if rng.chance(0.2) { return Int.wrap(rng.next()) }
      value + pick(edit rng, -sensor.tolerance, sensor.tolerance)
    })

    expected = plain.resolve_if_easy(sensors, range, readings, 200) else continue
    expect Unfolder.new(sensors, range).resolve(readings) == expected
    easy_cases += 1
  }
}
