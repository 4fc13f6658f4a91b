// Compares the package with the plain version, on the setups that it resolves in closed form.
import random
import ../unfold { Unfolder }
import ./plain
import ./setups

fn expect_plain_answer(unfolder: Unfolder, readings: [Int]) {
  expect unfolder.resolve(readings)
    == plain.resolve_by_windows(unfolder.sensors, unfolder.range, readings)
}

test "three weather radars agree with the plain version" (seed: u64) {
  var rng = random.new(seed)
  for kind in setups.Radar.all {
    unfolder = setups.radar(kind)
    for _ in 0..20 {
      expect_plain_answer(unfolder, setups.readings(edit rng, unfolder))
    }
  }
}

test "periods near multiples of a factor agree with the plain version" (seed: u64) {
  var rng = random.new(seed)
  for bits in [5, 7, 10, 20, 28, 29] {
    unfolder = setups.near_multiples(edit rng, 1 << bits, (1 << 31) + rng.below(2))
    for _ in 0..10 {
      expect_plain_answer(unfolder, setups.readings(edit rng, unfolder))
    }
  }
}

test "a reading may be any number of periods away" (seed: u64) {
  var rng = random.new(seed)
  unfolder = setups.near_multiples(edit rng, 1 << 28, 1 << 31)
  for far in [1 << 31, 1 << 32, 1 << 36, 1 << 42, 1 << 50, 1 << 62] {
    var readings = setups.readings(edit rng, unfolder)
    for i, sensor in unfolder.sensors {
      readings[i] += rng.between(-1, 1) * (far - 1).round_down(sensor.period)
    }

    expect_plain_answer(unfolder, readings)
    readings[rng.below(readings.size)] = [Int.min_value(), Int.max_value()][rng.below(2)]
    expect_plain_answer(unfolder, readings)
  }
}
