// Tries conflicts that a few of the sensors have among themselves. A search through the windows of
// all the sensors runs into the tests' limit on steps. Examples come first, and then drawn setups.
import random
import ../unfold { Range, Sensor, Unfolder, max_magnitude }
import ./expectations { Report, expect_answer, expect_suspect, up_to, within }
import ./plain
import ./setups { day, hour, minute, mixed_sensors, pick }

test "clocks that are hours apart conflict, however fine another sensor is" {
  sensors = [
    Sensor { period: 100, tolerance: 2 },
    Sensor { period: day, tolerance: 10 * minute },
    Sensor { period: 7 * day, tolerance: 10 * minute },
  ]

  unfolder = Unfolder.new(sensors, Range { low: 0, high: 30 * day })
  expect unfolder.resolve([0, 6 * hour, 12 * hour]) == :conflict
}

test "two fine sensors that disagree conflict, however coarse another is" {
  fine = Sensor { period: 100, tolerance: 2 }
  counter = Sensor { period: 1 << 48, tolerance: hour }
  unfolder = Unfolder.new([fine, fine, counter], Range { low: 0, high: 30 * day })
  expect unfolder.resolve([0, 50, 6 * hour]) == :conflict
}

// Two clocks that wrap about every 2 s, in nanoseconds, and a fine one.
fn clocks(second_reading: Int) -> List<Report> {
  [(2_000_000_000, 20_000_000, 0), (2_000_000_001, 20_000_000, second_reading), (1000, 2, 0)]
}

test "two clocks that agree only outside the range conflict beside a fine one" {
  expect_answer(clocks(1_000_000_000), up_to(10.pow(18)), :conflict)
  expect_answer(clocks(0), up_to(10.pow(18)), :ambiguous)
}

test "two such sensors conflict in a range of 2^60" {
  reports: List<Report> = each(
    [(1 << 31, 1 << 26, 0), ((1 << 31) + 1, 1 << 26, 1 << 29), (1000, 2, 0)],
    [
      (3_048_244_339, 10_884_855, 1_807_261_869),
      (3_048_244_338, 253_577, 733_744_681),
      (5415, 0, 5307),
    ],
  )

  expect_answer(reports, up_to(max_magnitude), :conflict)
}

test "one of those two clocks is the suspect" {
  expect_suspect(clocks(1_000_000_000), up_to(10.pow(18)), (2_000_000_000, 20_000_000, 0))
}

test "there's no suspect if two fine sensors conflict as well" {
  reports = clocks(1_000_000_000) + [(1000, 2, 500)]
  expect_answer(reports, up_to(10.pow(18)), :conflict)
  expect_suspect(reports, up_to(10.pow(18)), none)
}

test "a conflict ends just where the range reaches a value that fits" {
  reports: List<Report> = [(200_000, 2000, 0), (200_001, 2000, 100_000), (10, 0, 0)]
  first = 19_200_198_000
  expect_answer(reports, up_to(first - 1), :conflict)
  expect_answer(reports, up_to(first), within(first, first))
  expect_answer(reports, up_to(19_200_398_000), :ambiguous)
}

// Three fine sensors and a coarse counter, in nanoseconds.
fn with_counter(first: Int, second: Int, third: Int) -> List<Report> {
  counter = (1 << 48, 3_600_000_000_000, 21_600_000_000_000)
  [(1200, 70, first), (1600, 70, second), (2000, 70, third), counter]
}

test "three fine sensors conflict beside a coarse counter, though every two agree" {
  month = 2_592_000_000_000_000
  expect_answer(with_counter(0, 133, 266), up_to(month), :conflict)
  expect_suspect(with_counter(0, 133, 266), up_to(month), (1200, 70, 0))
  expect_answer(with_counter(0, 0, 0), up_to(month), :ambiguous)
}

// Puts the given sensors and readings anywhere among `count` others, whose readings are junk.
fn among_others(
  edit rng: random.Rng,
  given: [Sensor],
  given_readings: [Int],
  count: Size,
) -> (List<Sensor>, List<Int>) {
  var sensors = mixed_sensors(edit rng, count)
  var readings = sensors.map(_ => Int.wrap(rng.next()))
  for i, sensor in given {
    at = rng.below(sensors.size + 1)
    sensors.insert(at, sensor)
    readings.insert(at, given_readings[i])
  }

  (sensors, readings)
}

test "two sensors that conflict by themselves are easy among any others" (seed: u64) {
  var rng = random.new(seed), conflicts = 0
  while conflicts < 10 {
    factor = 2 + rng.below(1 << rng.between(1, 30))
    pair = List.filled_by(2, _ => {
      Sensor { period: factor * rng.between(1, 6), tolerance: rng.below(factor / 2) }
    })

    // Their readings repeat within this range, so a conflict here is a conflict anywhere.
    pair_readings = pair.map(_ => Int.wrap(rng.next()))
    if plain.resolve_by_windows(pair, Range { low: 0, high: 30 * factor }, pair_readings)
        is not :conflict {
      continue
    }

    (sensors, readings) = among_others(edit rng, pair, pair_readings, rng.between(1, 3))
    range = Range { low: 0, high: rng.below(max_magnitude >> rng.below(20)) }
    expect Unfolder.new(sensors, range).resolve(readings) == :conflict
    conflicts += 1
  }
}

// Makes two sensors whose periods are near multiples of one factor, and their readings. Modulo that
// factor, their windows drift toward each other, but only meet outside the range.
fn drifting_pair(edit rng: random.Rng, range: Range) -> (List<Sensor>, List<Int>) {
  drift = rng.between(-3, 3)
  factor = (16 + rng.below(16)) * ((range.high - range.low).isqrt() + 16) / 4
  sensors = [0, drift].map(extra => {
    Sensor {
      period: factor * rng.between(1, 3) + extra,
      tolerance: rng.below(factor / 8) >> rng.below(8),
    }
  })

  start = range.low + rng.below(factor)
  (sensors, [start, start + factor / 2])
}

fn long_range(edit rng: random.Rng) -> Range {
  span = rng.below((2 * max_magnitude) >> rng.below(8))
  low = pick(edit rng, -max_magnitude, max_magnitude - span)
  Range { low, high: low + span }
}

test "two sensors that conflict only within the range are easy among any others" (seed: u64) {
  var rng = random.new(seed)
  for _ in 0..10 {
    range = long_range(edit rng)
    (pair, pair_readings) = drifting_pair(edit rng, range)
    (sensors, readings) = among_others(edit rng, pair, pair_readings, rng.between(0, 8))
    expect Unfolder.new(sensors, range).resolve(readings) == :conflict
  }
}

test "with one sensor beside two that conflict, it's easy to see that it isn't the suspect" (
  seed: u64,
) {
  var rng = random.new(seed)
  for _ in 0..10 {
    range = long_range(edit rng)
    (pair, pair_readings) = drifting_pair(edit rng, range)
    (sensors, readings) = among_others(edit rng, pair, pair_readings, 1)
    if Unfolder.new(sensors, range).suspect(readings) is some(named) {
      expect pair.has(sensors[named])
    }
  }
}

test "two pairs that each conflict have no suspect, and are easy among any others" (seed: u64) {
  var rng = random.new(seed)
  for _ in 0..10 {
    range = long_range(edit rng)
    (one, other) = (drifting_pair(edit rng, range), drifting_pair(edit rng, range))
    (sensors, readings) = among_others(edit rng, one.0 + other.0, one.1 + other.1, rng.below(8))
    expect Unfolder.new(sensors, range).suspect(readings) is none
  }
}

test "two pairs that each conflict are easy among a thousand others" {
  var rng = random.new(1)
  range = Range { low: 0, high: max_magnitude }
  (one, other) = (drifting_pair(edit rng, range), drifting_pair(edit rng, range))

  // The others agree on a value, and come first, so the pairs are the last to be compared.
  others = List.filled_by(1000, i => Sensor { period: 500 + i, tolerance: 200 })
  readings = others.map(_ => 0) + one.1 + other.1
  unfolder = Unfolder.new(others + one.0 + other.0, range)
  expect unfolder.resolve(readings) == :conflict
  expect unfolder.suspect(readings) is none
}

// Makes `count` sensors whose periods are multiples of one factor, and their readings. Modulo that
// factor, their windows are spread so evenly that every two overlap, but no value is in them all.
fn fine_ring(edit rng: random.Rng, count: Size) -> (List<Sensor>, List<Int>) {
  spacing = 20 + rng.below(1 << rng.between(1, 12))
  factor = count * spacing
  sensors = List.filled_by(count, _ => {
    gap = spacing + 2 + rng.below(spacing / 4)
    Sensor { period: factor * rng.between(1, 6), tolerance: (factor - gap) / 2 }
  })

  start = rng.below(max_magnitude)
  (sensors, List.filled_by(count, i => start + i * spacing))
}

test "up to eight fine sensors that conflict are easy among any coarser ones" (seed: u64) {
  var rng = random.new(seed)
  for count in 3..=8 {
    range = long_range(edit rng)
    var (sensors, readings) = fine_ring(edit rng, count)
    longest = sensors.map(sensor => sensor.period).max() else panic("there are sensors")
    expect Unfolder.new(sensors, range).resolve(readings) == :conflict

    // These agree on a value, so that they can't end the search by themselves.
    value = pick(edit rng, range.low, range.high)
    for _ in 0..rng.between(1, 6) {
      period = longest + 1 + rng.below(1 << rng.between(1, 59))
      at = rng.below(sensors.size + 1)
      sensors.insert(at, Sensor { period, tolerance: rng.below(period / 2) >> rng.below(24) })
      readings.insert(at, value)
    }

    expect Unfolder.new(sensors, range).resolve(readings) == :conflict
  }
}
