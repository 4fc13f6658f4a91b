// Compares the package with the plain version, on numbers that are small enough to try them all.
import random
import ../unfold { Range, Sensor, Unfolder }
import ./plain
import ./setups

// Near 0, most small setups have a formula in phases. Out here, they all go to the search.
const far_away = 1 << 40

test "every pair of small sensors agrees with the plain version on all readings" {
  (low, high) = each((0, 0), (1, 7), (-9, 20))
  origin = each(0, far_away)
  range = Range { low: origin + low, high: origin + high }
  first_period = each(2..=9)
  for second_period in 2..=9 {
    for first in sensors_with_period(first_period) {
      for second in sensors_with_period(second_period) {
        unfolder = Unfolder.new([first, second], range)
        for n in 0..first.period * second.period {
          readings = [n % first.period, n / first.period]
          expect unfolder.resolve(readings)
            == plain.resolve_by_values([first, second], range, readings)
        }
      }
    }
  }
}

// One for each tolerance, up to the first that rules out nothing.
fn sensors_with_period(period: Int) -> List<Sensor> {
  List.filled_by(period / 2 + 1, tolerance => Sensor { period, tolerance })
}

data Case { sensors: List<Sensor>, range: Range, value: Int, readings: List<Int> }

// Makes sensors that often share a factor, and readings of `value` that are within tolerance.
fn small_case(edit rng: random.Rng, origin: Int) -> Case {
  factor = 1 + rng.below(12)
  low = origin + rng.below(400) - 300
  range = Range { low, high: low + rng.below(1 << rng.below(11)) }
  value = low + rng.below(range.high - low + 1)
  sensors = List.filled_by(1 + rng.below(5), _ => {
    period = factor * (2 + rng.below(11)) + Int(rng.chance(0.1))
    Sensor { period, tolerance: rng.below(1 + (period >> (1 + rng.below(5)))) }
  })

  Case { sensors, range, value, readings: setups.honest_readings(edit rng, sensors, value) }
}

test "up to five sensors agree with the plain version, even if one is faulty" (seed: u64) {
  var rng = random.new(seed)
  for origin in [0, far_away].repeat(20) {
    var case = small_case(edit rng, origin)
    if rng.chance(0.5) {
      case.readings[rng.below(case.readings.size)] = rng.below(200)
    }

    expect Unfolder.new(case.sensors, case.range).resolve(case.readings)
      == plain.resolve_by_values(case.sensors, case.range, case.readings)
  }
}

test "the true value is never ruled out" (seed: u64) {
  var rng = random.new(seed)
  for origin in [0, far_away].repeat(20) {
    case = small_case(edit rng, origin)
    answer = Unfolder.new(case.sensors, case.range).resolve(case.readings)
    expect answer is not :conflict
    if answer is :within(found) { expect found.low <= case.value <= found.high }
  }
}

test "reordering the sensors never changes the answer" (seed: u64) {
  var rng = random.new(seed)
  for origin in [0, far_away].repeat(20) {
    var case = small_case(edit rng, origin)
    if rng.chance(0.5) { case.readings[0] = rng.below(200) }
    unfolder = Unfolder.new(case.sensors, case.range)
    other = setups.shuffled(edit rng, unfolder, case.readings)
    expect other.unfolder.resolve(other.readings) == unfolder.resolve(case.readings)
  }
}
