// Tries readings that are easy to resolve, among billions of windows. A search that goes through
// those windows runs into the tests' limit on steps.
import random
import ../unfold { Range, Sensor, Unfolder, max_magnitude, noise_limit }
import ./plain
import ./setups { pick }

// These times are in nanoseconds.
const minute = 60 * 1_000_000_000
const hour = 60 * minute
const day = 24 * hour

// With errors of 1, values that are one period apart already read alike.
test "the limit is found for three periods in a row" {
  period = 1 << each(21, 22, 24, 32)
  expect noise_limit([period - 1, period, period + 1], Range { low: 0, high: max_magnitude }) == 0
}

test "clocks that are hours apart conflict, however fine another sensor is" {
  sensors = [
    Sensor { period: 100, tolerance: 2 },
    Sensor { period: day, tolerance: 10 * minute },
    Sensor { period: 7 * day, tolerance: 10 * minute },
  ]

  unfolder = Unfolder.new(sensors, Range { low: 0, high: 30 * day })
  expect unfolder.resolve([0, 6 * hour, 12 * hour]) == :conflict
}

test "a clock that's too coarse for a fine sensor is ambiguous, even at the top of the range" {
  sensors = [Sensor { period: 2, tolerance: 0 }, Sensor { period: day, tolerance: hour }]
  unfolder = Unfolder.new(sensors, Range { low: 0, high: 12 * hour })
  expect unfolder.resolve([0, 12 * hour]) == :ambiguous
}

test "two fine sensors that disagree conflict, however coarse another is" {
  fine = Sensor { period: 100, tolerance: 2 }
  counter = Sensor { period: 1 << 48, tolerance: hour }
  unfolder = Unfolder.new([fine, fine, counter], Range { low: 0, high: 30 * day })
  expect unfolder.resolve([0, 50, 6 * hour]) == :conflict
}

// Makes sensors of any size and any noise. Some have nearly the same period as the one before.
fn mixed_sensors(edit rng: random.Rng, count: Size) -> List<Sensor> {
  var sensors = List<Sensor>()
  for _ in 0..count {
    period = if sensors.last() is some(last) and rng.chance(0.4) {
      max(last.period + rng.between(-3, 3), 2)
    } else {
      2 + rng.below(1 << rng.between(1, 56))
    }

    sensors.push(Sensor { period, tolerance: rng.below(period / 2) >> rng.below(8) })
  }

  sensors
}

// Puts the given sensors and readings anywhere among `count` others, whose readings are junk.
fn among_others(
  edit rng: random.Rng,
  given: [Sensor],
  given_readings: [Int],
  count: Size,
) -> (List<Sensor>, List<Int>) {
  var sensors = mixed_sensors(edit rng, count)
  var readings = sensors.map(_ => Int.wrap(rng.next()))
  for i, sensor in given {
    at = rng.below(sensors.size + 1)
    sensors.insert(at, sensor)
    readings.insert(at, given_readings[i])
  }

  (sensors, readings)
}

test "what's easy for the plain version is easy for the package" (seed: u64) {
  var rng = random.new(seed), easy_cases = 0
  while easy_cases < 10 {
    sensors = mixed_sensors(edit rng, rng.between(2, 5))
    span = rng.below(max_magnitude >> rng.below(20))
    low = pick(edit rng, -max_magnitude, max_magnitude - span)
    range = Range { low, high: low + span }
    value = low + (rng.below(span + 1) >> rng.below(60))
    readings = sensors.map(sensor => {
      if rng.chance(0.2) { return Int.wrap(rng.next()) }
      value + pick(edit rng, -sensor.tolerance, sensor.tolerance)
    })

    expected = plain.resolve_if_easy(sensors, range, readings, 200) else continue
    expect Unfolder.new(sensors, range).resolve(readings) == expected
    easy_cases += 1
  }
}

test "two sensors that conflict by themselves are easy among any others" (seed: u64) {
  var rng = random.new(seed), conflicts = 0
  while conflicts < 10 {
    factor = 2 + rng.below(1 << rng.between(1, 30))
    pair = List.filled_by(2, _ => {
      Sensor { period: factor * rng.between(1, 6), tolerance: rng.below(factor / 2) }
    })

    // Their readings repeat within this range, so a conflict here is a conflict anywhere.
    pair_readings = pair.map(_ => Int.wrap(rng.next()))
    if plain.resolve_by_windows(pair, Range { low: 0, high: 30 * factor }, pair_readings)
        is not :conflict {
      continue
    }

    (sensors, readings) = among_others(edit rng, pair, pair_readings, rng.between(1, 3))
    range = Range { low: 0, high: rng.below(max_magnitude >> rng.below(20)) }
    expect Unfolder.new(sensors, range).resolve(readings) == :conflict
    conflicts += 1
  }
}

// Makes two sensors whose periods are near multiples of one factor, and their readings. Modulo that
// factor, their windows drift toward each other, but only meet outside the range.
fn drifting_pair(edit rng: random.Rng, range: Range) -> (List<Sensor>, List<Int>) {
  drift = rng.between(-3, 3)
  factor = (16 + rng.below(16)) * ((range.high - range.low).isqrt() + 16) / 4
  sensors = [0, drift].map(extra => {
    Sensor {
      period: factor * rng.between(1, 3) + extra,
      tolerance: rng.below(factor / 8) >> rng.below(8),
    }
  })

  start = range.low + rng.below(factor)
  (sensors, [start, start + factor / 2])
}

fn long_range(edit rng: random.Rng) -> Range {
  span = rng.below((2 * max_magnitude) >> rng.below(8))
  low = pick(edit rng, -max_magnitude, max_magnitude - span)
  Range { low, high: low + span }
}

test "two sensors that conflict only within the range are easy among any others" (seed: u64) {
  var rng = random.new(seed)
  for _ in 0..10 {
    range = long_range(edit rng)
    (pair, pair_readings) = drifting_pair(edit rng, range)
    (sensors, readings) = among_others(edit rng, pair, pair_readings, rng.between(0, 8))
    expect Unfolder.new(sensors, range).resolve(readings) == :conflict
  }
}

test "with one sensor beside two that conflict, it's easy to see that it isn't the suspect" (
  seed: u64,
) {
  var rng = random.new(seed)
  for _ in 0..10 {
    range = long_range(edit rng)
    (pair, pair_readings) = drifting_pair(edit rng, range)
    (sensors, readings) = among_others(edit rng, pair, pair_readings, 1)
    if Unfolder.new(sensors, range).suspect(readings) is some(named) {
      expect pair.has(sensors[named])
    }
  }
}

test "two pairs that each conflict have no suspect, and are easy among any others" (seed: u64) {
  var rng = random.new(seed)
  for _ in 0..10 {
    range = long_range(edit rng)
    (one, other) = (drifting_pair(edit rng, range), drifting_pair(edit rng, range))
    (sensors, readings) = among_others(edit rng, one.0 + other.0, one.1 + other.1, rng.below(8))
    expect Unfolder.new(sensors, range).suspect(readings) is none
  }
}

test "two pairs that each conflict are easy among a thousand others" {
  var rng = random.new(1)
  range = Range { low: 0, high: max_magnitude }
  (one, other) = (drifting_pair(edit rng, range), drifting_pair(edit rng, range))

  // The others agree on a value, and come first, so the pairs are the last to be compared.
  others = List.filled_by(1000, i => Sensor { period: 500 + i, tolerance: 200 })
  readings = others.map(_ => 0) + one.1 + other.1
  unfolder = Unfolder.new(others + one.0 + other.0, range)
  expect unfolder.resolve(readings) == :conflict
  expect unfolder.suspect(readings) is none
}

// Makes `count` sensors whose periods are multiples of one factor, and their readings. Modulo that
// factor, their windows are spread so evenly that every two overlap, but no value is in them all.
fn fine_ring(edit rng: random.Rng, count: Size) -> (List<Sensor>, List<Int>) {
  spacing = 20 + rng.below(1 << rng.between(1, 12))
  factor = count * spacing
  sensors = List.filled_by(count, _ => {
    gap = spacing + 2 + rng.below(spacing / 4)
    Sensor { period: factor * rng.between(1, 6), tolerance: (factor - gap) / 2 }
  })

  start = rng.below(max_magnitude)
  (sensors, List.filled_by(count, i => start + i * spacing))
}

test "up to eight fine sensors that conflict are easy among any coarser ones" (seed: u64) {
  var rng = random.new(seed)
  for count in 3..=8 {
    range = long_range(edit rng)
    var (sensors, readings) = fine_ring(edit rng, count)
    longest = sensors.map(sensor => sensor.period).max() else panic("there are sensors")
    expect Unfolder.new(sensors, range).resolve(readings) == :conflict

    // These agree on a value, so that they can't end the search by themselves.
    value = pick(edit rng, range.low, range.high)
    for _ in 0..rng.between(1, 6) {
      period = longest + 1 + rng.below(1 << rng.between(1, 59))
      at = rng.below(sensors.size + 1)
      sensors.insert(at, Sensor { period, tolerance: rng.below(period / 2) >> rng.below(24) })
      readings.insert(at, value)
    }

    expect Unfolder.new(sensors, range).resolve(readings) == :conflict
  }
}
