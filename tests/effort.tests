// Tries readings that are easy to resolve, among billions of windows. A search that goes through
// those windows runs into the tests' limit on steps.
import random
import ../unfold { Range, Sensor, Unfolder, max_magnitude, noise_limit }
import ./plain
import ./setups { pick }

// These times are in nanoseconds.
const minute = 60 * 1_000_000_000
const hour = 60 * minute
const day = 24 * hour

// With errors of 1, values that are one period apart already read alike.
test "the limit is found for three periods in a row" {
  period = 1 << each(21, 22, 24, 32)
  expect noise_limit([period - 1, period, period + 1], Range { low: 0, high: max_magnitude }) == 0
}

test "clocks that are hours apart conflict, however fine another sensor is" {
  sensors = [
    Sensor { period: 100, tolerance: 2 },
    Sensor { period: day, tolerance: 10 * minute },
    Sensor { period: 7 * day, tolerance: 10 * minute },
  ]

  unfolder = Unfolder.new(sensors, Range { low: 0, high: 30 * day })
  expect unfolder.resolve([0, 6 * hour, 12 * hour]) == :conflict
}

test "a clock that's too coarse for a fine sensor is ambiguous, even at the top of the range" {
  sensors = [Sensor { period: 2, tolerance: 0 }, Sensor { period: day, tolerance: hour }]
  unfolder = Unfolder.new(sensors, Range { low: 0, high: 12 * hour })
  expect unfolder.resolve([0, 12 * hour]) == :ambiguous
}

test "two fine sensors that disagree conflict, however coarse another is" {
  fine = Sensor { period: 100, tolerance: 2 }
  counter = Sensor { period: 1 << 48, tolerance: hour }
  unfolder = Unfolder.new([fine, fine, counter], Range { low: 0, high: 30 * day })
  expect unfolder.resolve([0, 50, 6 * hour]) == :conflict
}

// Makes sensors of any size and any noise. Some have nearly the same period as the one before.
fn mixed_sensors(edit rng: random.Rng, count: Size) -> List<Sensor> {
  var sensors = List<Sensor>()
  for _ in 0..count {
    period = if sensors.last() is some(last) and rng.chance(0.4) {
      max(last.period + rng.between(-3, 3), 2)
    } else {
      2 + rng.below(1 << rng.between(1, 56))
    }

    sensors.push(Sensor { period, tolerance: rng.below(period / 2) >> rng.below(8) })
  }

  sensors
}

test "what's easy for the plain version is easy for the package" (seed: u64) {
  var rng = random.new(seed), easy_cases = 0
  while easy_cases < 10 {
    sensors = mixed_sensors(edit rng, rng.between(2, 5))
    span = rng.below(max_magnitude >> rng.below(20))
    low = pick(edit rng, -max_magnitude, max_magnitude - span)
    range = Range { low, high: low + span }
    value = low + (rng.below(span + 1) >> rng.below(60))
    readings = sensors.map(sensor => {
      if rng.chance(0.2) { return Int.wrap(rng.next()) }
      value + pick(edit rng, -sensor.tolerance, sensor.tolerance)
    })

    expected = plain.resolve_if_easy(sensors, range, readings, 200) else continue
    expect Unfolder.new(sensors, range).resolve(readings) == expected
    easy_cases += 1
  }
}

test "two sensors that conflict by themselves are easy among any others" (seed: u64) {
  var rng = random.new(seed), conflicts = 0
  while conflicts < 10 {
    factor = 2 + rng.below(1 << rng.between(1, 30))
    pair = List.filled_by(2, _ => {
      Sensor { period: factor * rng.between(1, 6), tolerance: rng.below(factor / 2) }
    })

    // Their readings repeat within this range, so a conflict here is a conflict anywhere.
    pair_readings = pair.map(_ => Int.wrap(rng.next()))
    if plain.resolve_by_windows(pair, Range { low: 0, high: 30 * factor }, pair_readings)
        is not :conflict {
      continue
    }

    var sensors = mixed_sensors(edit rng, rng.between(1, 3))
    var readings = sensors.map(_ => Int.wrap(rng.next()))
    for i, sensor in pair {
      at = rng.below(sensors.size + 1)
      sensors.insert(at, sensor)
      readings.insert(at, pair_readings[i])
    }

    range = Range { low: 0, high: rng.below(max_magnitude >> rng.below(20)) }
    expect Unfolder.new(sensors, range).resolve(readings) == :conflict
    conflicts += 1
  }
}
