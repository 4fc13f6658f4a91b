// Compares the package with the plain version, on numbers that are small enough to try them all.
import random
import ../unfold { Range, Sensor, Unfolder }
import ./plain

// Near 0, most small setups have a formula in phases. Out here, they all go to the search.
const far_away = 1 << 40

test "every pair of small sensors agrees with the plain version on all readings" {
  (low, high) = each((0, 0), (1, 7), (-9, 20))
  origin = each(0, far_away)
  range = Range { low: origin + low, high: origin + high }
  first_period = each(2..=9)
  for second_period in 2..=9 {
    for first in sensors_with_period(first_period) {
      for second in sensors_with_period(second_period) {
        unfolder = Unfolder.new([first, second], range)
        for n in 0..first.period * second.period {
          readings = [n % first.period, n / first.period]
          expect unfolder.resolve(readings)
            == plain.resolve_by_values([first, second], range, readings)
        }
      }
    }
  }
}

// One for each tolerance, up to the first that rules out nothing.
fn sensors_with_period(period: Int) -> List<Sensor> {
  List.filled_by(period / 2 + 1, tolerance => Sensor { period, tolerance })
}

data Case { sensors: List<Sensor>, range: Range, value: Int, readings: List<Int> }

// Makes sensors that often share a factor, and readings of `value` that are within tolerance.
fn small_case(edit rng: random.Rng, origin: Int) -> Case {
  factor = 1 + rng.below(12)
  low = origin + rng.below(400) - 300
  range = Range { low, high: low + rng.below(1 << rng.below(11)) }
  value = low + rng.below(range.high - low + 1)
  var sensors = List<Sensor>(), readings = List<Int>()
  for _ in 0..1 + rng.below(5) {
    period = factor * (2 + rng.below(11)) + Int(rng.chance(0.1))
    tolerance = rng.below(1 + (period >> (1 + rng.below(5))))
    error = rng.below(2 * tolerance + 1) - tolerance
    sensors.push(Sensor { period, tolerance })
    readings.push((value + error).floor_mod(period) - period * rng.below(2))
  }

  Case { sensors, range, value, readings }
}

test "up to five sensors agree with the plain version, even if one is faulty" (seed: u64) {
  var rng = random.new(seed)
  for origin in [0, far_away].repeat(20) {
    var case = small_case(edit rng, origin)
    if rng.chance(0.5) {
      case.readings[rng.below(case.readings.size)] = rng.below(200)
    }

    expect Unfolder.new(case.sensors, case.range).resolve(case.readings)
      == plain.resolve_by_values(case.sensors, case.range, case.readings)
  }
}

test "the true value is never ruled out" (seed: u64) {
  var rng = random.new(seed)
  for origin in [0, far_away].repeat(20) {
    case = small_case(edit rng, origin)
    answer = Unfolder.new(case.sensors, case.range).resolve(case.readings)
    expect answer is not :conflict
    if answer is :within(found) { expect found.low <= case.value <= found.high }
  }
}

test "reordering the sensors never changes the answer" (seed: u64) {
  var rng = random.new(seed)
  for origin in [0, far_away].repeat(20) {
    var case = small_case(edit rng, origin)
    if rng.chance(0.5) { case.readings[0] = rng.below(200) }
    var order = List.filled_by(case.sensors.size, i => i)
    rng.shuffle(edit order)
    reordered = Unfolder.new(order.map(i => case.sensors[i]), case.range)
    expect reordered.resolve(order.map(i => case.readings[i]))
      == Unfolder.new(case.sensors, case.range).resolve(case.readings)
  }
}
