import random
import ./unfold { Sensor, with_tolerance }

fn short_formula(periods: [Int], low: Int, high: Int) -> ShortFormula<1>? {
  formula = Formula<1>.new(with_tolerance(periods, 0), Range { low, high })
    else panic("these periods have a formula")
  ShortFormula.new(formula)
}

// The other tests would pass without vectors, since the answers are the same a set at a time.
test "a formula is shortened only if its numbers fit" {
  expect short_formula([2400, 3200], -4500, 4500) is not none
  expect short_formula([12_288, 16_384], -32_768, -1) is not none
  expect short_formula([12_288, 16_384], -1, 32_766) is not none
  expect short_formula([12_288, 16_385], 0, 100) is none
  expect short_formula([12_288, 16_384], -32_769, -100) is none
  expect short_formula([12_288, 16_384], -32_768, 0) is none
  expect short_formula([12_288, 16_384], 100, 32_767) is none
}

// The error is largest for the longest periods, and the values that are farthest from 0.
test "a short phase gives the exact remainder" (seed: u64) {
  var rng = random.new(seed)
  for period in [2, 3, max_period - rng.below(100), rng.between(2, max_period)] {
    sensor = Sensor { period, tolerance: rng.below(period / 4 + 1) }
    short = Formula<1>.new([Sensor { period, tolerance: 0 }, sensor], Range { low: 0, high: 0 })
      else panic("one window needs no search")
    dial = ShortDial.new(short.terms[0].dial) else panic("the period is short enough")
    for _ in 0..50 {
      far = i16(32_767 - rng.below(1000))
      (reading, value) = [(far, ~far), (~far, far), (i16.wrap(rng.next()), far)][rng.below(3)]
      expect dial.units(dial.phase(reading) +% dial.lead -% dial.phase(value))
        == (Int(reading) + dial.width / 2 - value).floor_mod(period)
    }
  }
}
