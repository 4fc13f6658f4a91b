// Tries asking which sensor to suspect.
import random
import ../unfold { Range, Sensor, Unfolder, max_magnitude, with_tolerance }
import ./plain
import ./setups { example_radar, pick, widest_range }

fn rig() -> Unfolder {
  Unfolder.new(with_tolerance([1200, 1600, 2000, 2800, 4400], 90), Range { low: -6000, high: 6000 })
}

fn expect_conflict(unfolder: Unfolder, readings: [Int], suspect: Int?) {
  expect unfolder.resolve(readings) == :conflict
  expect unfolder.suspect(readings) == suspect
}

test "readings that have a range have no suspect" {
  expect rig().resolve([-90, -120, 705, -880, 290]) == :within(Range { low: 4630, high: 4770 })
  expect rig().suspect([-90, -120, 705, -880, 290]) is none
}

test "the sensor with the one bad reading is the suspect" {
  expect_conflict(rig(), [-90, -120, 100, -880, 290], 2)
  expect_conflict(rig(), [500, -120, 705, -880, 290], 0)
  expect_conflict(rig(), [-90, -120, 705, -880, 2000], 4)
}

test "a conflict that no one sensor explains has no suspect" {
  expect_conflict(rig(), [500, -120, 100, -880, 290], none)
}

test "the other readings may fit separate answers" {
  radar = example_radar(60)
  expect radar.resolve([0, 0, 120]) == :within(Range { low: 60, high: 60 })
  expect radar.suspect([0, 0, 120]) is none
  expect_conflict(radar, [0, 0, 121], 2)
  expect plain.candidates(radar.sensors[..2], radar.range, [0, 0]).size == 3
}

test "ambiguous readings have no suspect" {
  expect example_radar(150).resolve([-55, -139, 845]) == :ambiguous
  expect example_radar(150).suspect([-55, -139, 845]) is none
}

test "a missing set has no suspect, though its readings would conflict" {
  radar = example_radar(60, marker: 200)
  expect radar.resolve([0, 0, 200]) == :missing
  expect radar.suspect([0, 0, 200]) is none
  expect_conflict(radar, [0, 0, 2200], 2)
}

test "a lone sensor that conflicts is the suspect" {
  expect_conflict(Unfolder.new(with_tolerance([100], 2), Range { low: 0, high: 9 }), [50], 0)
}

test "a sensor that rules out nothing is never the suspect" {
  sensors = [
    Sensor { period: 5, tolerance: each(2, Int.max_value()) },
    Sensor { period: 100, tolerance: 2 },
  ]

  expect_conflict(Unfolder.new(sensors, Range { low: 0, high: 9 }), [0, 50], 1)
}

// Going through the windows would run into the tests' limit on steps.
test "the widest range is answered at once" {
  unfolder = Unfolder.new(example_radar(60).sensors, widest_range)
  expect_conflict(unfolder, [0, 200, 0], 1)
  expect_conflict(unfolder, [0, 133, 266], none)
}

test "the largest periods and readings don't overflow" {
  unfolder = Unfolder.new(with_tolerance([max_magnitude; 3], 0), widest_range)
  expect_conflict(unfolder, [Int.min_value(), Int.max_value(), 0], 1)
}

// Leaving out either sensor ends the conflict, whichever is listed first.
fn expect_first_of_pair(first: Sensor, reading: Int, second: Sensor, other_reading: Int) {
  range = Range { low: 0, high: 999 }
  expect plain.suspects([first, second], range, none, [reading, other_reading]) == [0, 1]
  expect_conflict(Unfolder.new([first, second], range), [reading, other_reading], 0)
  expect_conflict(Unfolder.new([second, first], range), [other_reading, reading], 1)
}

test "among several, the period decides, then the tolerance, then the reading's remainder" {
  sensor = Sensor { period: 100, tolerance: 2 }
  expect_first_of_pair(sensor, 70, Sensor { period: 200, tolerance: 1 }, 20)
  expect_first_of_pair(sensor, 70, Sensor { period: 100, tolerance: 3 }, 20)
  expect_first_of_pair(sensor, each(20, -80, 920), sensor, each(70, -30))
}

test "a true value that's out of range can get a sound sensor blamed" {
  // These are exact readings of 9600.
  expect_conflict(example_radar(60), [0, 0, 1600], 0)
}

// Some sensors are listed twice, and some readings are junk.
fn faulty_case(edit rng: random.Rng, bits: Int) -> (Unfolder, List<Int>) {
  setup = setups.near_multiples(edit rng, 1 << bits, 16 << bits)
  sensors = List.filled_by(rng.between(1, 6), _ => setup.sensors[rng.below(setup.sensors.size)])
  unfolder = Unfolder.new(sensors, setup.range)
  var readings = setups.readings(edit rng, unfolder)
  for _ in 0..rng.below(3) { readings[rng.below(readings.size)] = Int.wrap(rng.next()) }
  marker: Int? = if rng.chance(0.2) { readings[0] ^ rng.below(2) } else { none }
  (setups.with_marker(unfolder, marker), readings)
}

test "suspects agree with the plain version" (seed: u64) {
  var rng = random.new(seed)
  for bits in [4, 6, 10, 28, 40, 56].repeat(4) {
    (unfolder, readings) = faulty_case(edit rng, bits)
    allowed = plain.suspects(unfolder.sensors, unfolder.range, unfolder.marker, readings)
    if unfolder.suspect(readings) is some(named) {
      expect allowed.has(named)
    } else {
      expect allowed.is_empty()
    }
  }
}

test "reordering the sensors never changes which one is the suspect" (seed: u64) {
  var rng = random.new(seed)
  for bits in [4, 6, 10, 28, 40, 56].repeat(4) {
    (unfolder, readings) = faulty_case(edit rng, bits)
    other = setups.shuffled(edit rng, unfolder, readings)
    expect other.unfolder.suspect(other.readings).map(at => other.old_places[at])
      == unfolder.suspect(readings)
  }
}

test "no sensor is blamed for errors that are within tolerance" (seed: u64) {
  var rng = random.new(seed)
  for bits in [4, 6, 10, 28, 40, 56].repeat(4) {
    unfolder = setups.near_multiples(edit rng, 1 << bits, 16 << bits)
    value = pick(edit rng, unfolder.range.low, unfolder.range.high)
    expect unfolder.suspect(setups.honest_readings(edit rng, unfolder.sensors, value)) is none
  }
}

test "over a sweep, nearly all of the blame goes to the rig's bad member" {
  unfolder = rig()
  bad = each(0..5)
  var rng = random.new(1), conflicts = 0, blamed = 0
  for _ in 0..2000 {
    value = rng.between(-6000, 6000)
    var readings = unfolder.sensors.map(_ => value + rng.between(-90, 90))
    if rng.chance(0.25) { readings[bad] = rng.below(unfolder.sensors[bad].period) }
    conflicts += Int(unfolder.resolve(readings) is :conflict)
    blamed += Int(unfolder.suspect(readings) == bad)
  }

  expect conflicts > 300 and 100 * blamed >= 95 * conflicts
}

test "a small error in the last reading can get the first sensor blamed" {
  expect_conflict(example_radar(60), [-30, 0, 100], 0)
}

// Each sensor's percentage of the blame, if the last one reads 50 too high.
fn blame_for_bias(unfolder: Unfolder) -> List<Int> {
  var rng = random.new(1), blame = List.filled(unfolder.sensors.size, 0)
  while blame.sum() < 200_000 {
    value = rng.between(unfolder.range.low, unfolder.range.high)
    var readings = unfolder.sensors.map(s => value + rng.between(-s.tolerance, s.tolerance))
    readings[readings.size - 1] += 50
    if unfolder.suspect(readings) is some(named) { blame[named] += 1 }
  }

  blame.map(count => (count + 1000) / 2000)
}

test "README's shares of the blame for a small bias hold" {
  expect blame_for_bias(example_radar(60)) == [42, 42, 16]
  expect blame_for_bias(rig())[4] == 28
}
