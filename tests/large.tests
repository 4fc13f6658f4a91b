// Tries numbers up to the package's limits, and ranges that wrap far too often to scan.
import random
import ../unfold { Range, Sensor, Unfolder, max_magnitude }
import ./plain
import ./setups { honest_readings, pick, widest_range }

test "huge periods and readings agree with the plain version" (seed: u64) {
  var rng = random.new(seed)
  for _ in 0..20 {
    factor = pick(edit rng, max_magnitude / 64, max_magnitude / 16)
    low = pick(edit rng, -max_magnitude, max_magnitude)
    range = Range { low, high: pick(edit rng, low, max_magnitude) }
    sensors = List.filled_by(1 + rng.below(4), _ => {
      period = factor * pick(edit rng, 1, 16) - Int(rng.chance(0.3)) * rng.below(1000)
      Sensor { period, tolerance: pick(edit rng, 0, (period / 2 - 1) >> rng.below(64)) }
    })

    var readings = honest_readings(edit rng, sensors, pick(edit rng, range.low, range.high))
    if rng.chance(0.3) {
      readings[0] = [Int.min_value(), Int.max_value(), Int.wrap(rng.next())][rng.below(3)]
    }

    expect Unfolder.new(sensors, range).resolve(readings)
      == plain.resolve_by_windows(sensors, range, readings)
  }
}

test "unrelated periods that wrap a hundred times agree with the plain version" (seed: u64) {
  var rng = random.new(seed)
  for _ in 0..10 {
    scale = 1 << (4 + rng.below(50))
    sensors = List.filled_by(2 + rng.below(3), _ => {
      Sensor { period: scale + rng.below(scale), tolerance: rng.below(30) }
    })

    range = Range { low: -rng.below(100 * scale), high: rng.below(100 * scale) }
    var readings = honest_readings(edit rng, sensors, pick(edit rng, range.low, range.high))
    if rng.chance(0.3) { readings[0] += rng.below(100) }
    expect Unfolder.new(sensors, range).resolve(readings)
      == plain.resolve_by_windows(sensors, range, readings)
  }
}

// The robust Chinese remainder theorem says that errors under a quarter of the common factor leave
// just one answer, so it has to be the one near the true value.
test "the widest range is unfolded from coprime multiples of a factor" (seed: u64) {
  var rng = random.new(seed)
  multiples: List<List<Int>> = [
    [(1 << 27) - 1, 1 << 27],
    [1_000_003, 1_000_033, 1_000_037],
    [2, 3, 5, 7, 11, 13, 17, 19, 23, 29, 31, 37, 41, 43],
  ]

  for list in multiples {
    sensors = list.map(multiple => Sensor { period: 201 * multiple, tolerance: 50 })
    value = pick(edit rng, widest_range.low, widest_range.high)
    readings = honest_readings(edit rng, sensors, value)
    near = Range {
      low: max(value - 100, widest_range.low),
      high: min(value + 100, widest_range.high),
    }

    expect Unfolder.new(sensors, widest_range).resolve(readings)
      == plain.resolve_by_values(sensors, near, readings)
  }
}

test "short periods in the widest range don't need a visit to each repeat" {
  unfolder = Unfolder.new(List.filled(4, Sensor { period: 10, tolerance: 3 }), widest_range)
  expect unfolder.resolve([0, 3, 6, 8]) == :conflict
  expect unfolder.resolve([0, 3, 3, 3]) == :ambiguous
}

// Starting from the finest sensor, the search would have billions of windows to try.
test "a ladder of unrelated periods is climbed down from the coarsest" (seed: u64) {
  var rng = random.new(seed)
  sensors = List.filled_by(16, i => {
    period = 10.pow(i + 2) + 2 * rng.below(10) + 1
    Sensor { period, tolerance: period / 50 }
  })

  range = Range { low: 0, high: 9 * 10.pow(16) }
  var readings = honest_readings(edit rng, sensors, pick(edit rng, range.low, range.high))
  if rng.chance(0.3) { readings[rng.below(16)] = 0 }
  expect Unfolder.new(sensors, range).resolve(readings)
    == plain.resolve_by_windows(sensors, range, readings)
}

test "a common period far beyond 64 bits is no trouble" {
  sensors = [
    Sensor { period: 16 * 3, tolerance: 0 },
    Sensor { period: 16 * (1 << 40), tolerance: 2 },
    Sensor { period: 16 * ((1 << 40) + 1), tolerance: 2 },
  ]

  value = each(-max_magnitude, 987_654_321_987_654_321, max_magnitude)
  readings = [
    value % sensors[0].period,
    value % sensors[1].period + 2,
    value % sensors[2].period - 2,
  ]
  unfolder = Unfolder.new(sensors, widest_range)
  expect unfolder.resolve(readings) == :within(Range { low: value, high: value })
}

test "a thousand sensors agree with the plain version" {
  var rng = random.new(1)
  sensors = List.filled_by(1000, i => Sensor { period: 500 + i, tolerance: 200 })
  range = Range { low: -50_000, high: 50_000 }
  readings = honest_readings(edit rng, sensors, 31_415)
  expect Unfolder.new(sensors, range).resolve(readings)
    == plain.resolve_by_windows(sensors, range, readings)
}
