// Tries the spread limit.
import random
import ../unfold { Range, Sensor, Unfolder, max_magnitude, with_tolerance }
import ./plain
import ./setups { example_radar, widest_range }

test "more noise brings candidates closer" {
  expect example_radar(99).spread_limit() is none
  expect example_radar(100).spread_limit() == 3099
  expect example_radar(150).spread_limit() == 3049
  expect example_radar(250).spread_limit() == 749
  expect setups.noisy_pair().spread_limit() == 1299
}

test "one sensor has a limit once the range can cross its gap" {
  (high, expected): (Int, Int?) = each((0, none), (5, none), (6, 2), (7, 2), (99, 2))
  expect Unfolder.new(with_tolerance([10], 2), Range { low: 0, high }).spread_limit() == expected
}

test "the limit is 0 for a gap of one value, and there's none without a gap" {
  expect Unfolder.new(with_tolerance([10], 4), widest_range).spread_limit() == 0
  expect Unfolder.new(with_tolerance([10], 5), widest_range).spread_limit() is none
}

test "the spread limit is found for the widest range" {
  expect Unfolder.new(example_radar(60).sensors, widest_range).spread_limit() == 11_939

  sensors = with_tolerance([max_magnitude / 2, max_magnitude / 4 * 3], 0)
  expect Unfolder.new(sensors, widest_range).spread_limit() == max_magnitude / 4 * 3 - 1
}

test "a marker doesn't change the spread limit" {
  expect example_radar(150, marker: each(0, -32_768)).spread_limit() == 3049

  // The only guess that could be within 3 of two candidates is the marker.
  unfolder = Unfolder.new(with_tolerance([10], 2), Range { low: 0, high: 6 }, marker: 3)
  expect unfolder.spread_limit() == 2
}

test "the spread limit agrees with trying every set of readings" (seed: u64) {
  var rng = random.new(seed)
  for _ in 0..5 {
    sensors = List.filled_by(1 + rng.below(3), _ => {
      period = 2 + rng.below(11)
      Sensor { period, tolerance: rng.below(1 + (period >> (1 + rng.below(3)))) }
    })

    range = Range { low: -rng.below(10), high: rng.below(1 << rng.below(7)) }
    expect Unfolder.new(sensors, range).spread_limit() == plain.spread_limit(sensors, range)
  }
}
