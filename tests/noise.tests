import random
import ../unfold { Range, Sensor, Unfolder, max_magnitude, noise_limit, with_tolerance }
import ./expectations { up_to }
import ./plain
import ./setups { widest_range }

test "errors under a quarter of the common factor are survived" {
  expect noise_limit([300, 400], up_to(1100)) == 24
  expect noise_limit([303, 404, 505], up_to(5900)) == 25
}

test "periods that share larger factors in pairs survive more" {
  // The multiples that come closest, such as 1000, 1200 and 1500, are spread over 4 * 125.
  expect noise_limit([600, 1000, 1500], up_to(2500)) == 124
}

test "a shorter range survives more" {
  expect noise_limit([1000, 1300], up_to(12_000)) == 24
  expect noise_limit([1000, 1300], up_to(3000)) == 74
}

test "the range has to stop short of the common period, by twice the noise" {
  expect noise_limit([300, 400], up_to(1151)) == 24
  expect noise_limit([300, 400], up_to(1152)) == 23
  expect noise_limit([300, 400], up_to(1199)) == 0
  expect noise_limit([300, 400], up_to(1200)) is none
}

test "the limit stops where the shortest sensor would rule out nothing" {
  expect noise_limit([300, 401], up_to(0)) == 149
}

test "the limit is found for the widest range" {
  expect noise_limit([201 * ((1 << 27) - 1), 201 << 27], widest_range) == 50
  expect noise_limit([max_magnitude, max_magnitude / 4 * 3], widest_range) == (1 << 56) - 1
}

test "a setup that makes no sense has no limit" {
  expect noise_limit([], up_to(9)) fails :no_sensors
  expect noise_limit([5, 1], up_to(9)) fails :bad_period(1)
  expect noise_limit([5], up_to(-1)) fails :bad_range
}

test "can_be_ambiguous agrees with trying every set of readings" (seed: u64) {
  var rng = random.new(seed)
  for _ in 0..5 {
    sensors = List.filled_by(1 + rng.below(3), _ => {
      period = 2 + rng.below(11)
      Sensor { period, tolerance: rng.below(1 + (period >> (1 + rng.below(3)))) }
    })

    range = Range { low: -rng.below(10), high: rng.below(1 << rng.below(6)) }
    expected = plain.can_be_ambiguous(sensors, range)
    expect Unfolder.new(sensors, range).can_be_ambiguous() == expected
    expect (plain.find_ambiguous_readings(sensors, range) is not none) == expected
  }
}

test "no readings are ambiguous up to the limit, and some are just past it" (seed: u64) {
  var rng = random.new(seed)
  periods = List.filled_by(1 + rng.below(2), _ => 2 + rng.below(30))
  range = Range { low: -rng.below(10), high: rng.below(1 << rng.below(8)) }
  limit = noise_limit(periods, range) else -1
  for tolerance in 0..=limit {
    expect not plain.can_be_ambiguous(with_tolerance(periods, tolerance), range)
  }

  if periods.all(period => 2 * (limit + 1) + 1 < period) {
    expect plain.can_be_ambiguous(with_tolerance(periods, limit + 1), range)
  }
}

// Makes one to six periods at or near multiples of a factor, and a range that wraps a few times.
fn large_setup(edit rng: random.Rng) -> (List<Int>, Range) {
  factor = 4 + rng.below(1 << rng.between(4, 54))
  periods = List.filled_by(1 + rng.below(6), _ => {
    factor * rng.between(2, 12) + Int(rng.chance(0.5)) * (rng.below(factor) >> rng.below(20))
  })

  span = rng.below(factor << rng.between(1, 6))
  low = setups.pick(edit rng, -max_magnitude, max_magnitude - span)
  (periods, Range { low, high: low + span })
}

test "the limit is exact for periods of any size" (seed: u64) {
  var rng = random.new(seed)
  for _ in 0..5 {
    (periods, range) = large_setup(edit rng)
    limit = noise_limit(periods, range) else -1
    if limit >= 0 {
      for tolerance in [limit, rng.below(limit + 1)] {
        expect plain.find_ambiguous_readings(with_tolerance(periods, tolerance), range) is none
      }
    }

    if periods.all(period => 2 * (limit + 1) + 1 < period) {
      too_noisy = with_tolerance(periods, limit + 1)
      readings = plain.find_ambiguous_readings(too_noisy, range) else panic("the limit is too low")
      expect Unfolder.new(too_noisy, range).resolve(readings) == :ambiguous
    }
  }
}

test "can_be_ambiguous is exact for large periods with their own tolerances" (seed: u64) {
  var rng = random.new(seed)
  for _ in 0..5 {
    (periods, range) = large_setup(edit rng)
    sensors = periods.map(period => {
      Sensor { period, tolerance: setups.pick(edit rng, 0, period >> rng.between(1, 6)) }
    })

    expect Unfolder.new(sensors, range).can_be_ambiguous()
      == (plain.find_ambiguous_readings(sensors, range) is not none)
  }
}
