// Tries guesses, one set at a time.
import random
import ../unfold { Answer, Range, Unfolder, with_tolerance }
import ./expectations { chosen }
import ./plain
import ./setups { example_radar, gaussian, widest_range }

// With a tolerance of 150, its candidates are -5005 to -5005, and 4695 to 4811.
const set_a = [-55, -139, 845]

fn guess_at_set_a(guess: Int, spread: Int) -> Answer {
  example_radar(150).resolve_with_guess(set_a, guess, spread)
}

test "the only near candidate is chosen whole" {
  expect guess_at_set_a(each(3195, 4000, 6311), 1500) == chosen(4695, 4811)
  expect guess_at_set_a(-4000, 1500) == chosen(-5005, -5005)
  expect guess_at_set_a(4700, each(0, 9704)) == chosen(4695, 4811)
}

test "a set stays ambiguous if no candidate is near, or several are" {
  expect guess_at_set_a(each(3194, 6312, 28_000), 1500) == :ambiguous
  expect guess_at_set_a(4700, 9705) == :ambiguous
}

// The wind is 4700, and the last reading is off by 260.
test "if an error is past its tolerance, a larger spread can choose wrongly" {
  radar = example_radar(250)
  expect radar.resolve_with_guess([-350, -330, 960], 4700, 1500) == :ambiguous
  expect radar.resolve_with_guess([-350, -330, 960], 4700, 3000) == chosen(3000, 3120)
}

test "README's shares of good and bad winds hold for Gaussian errors" {
  (spread, percent_good, bad_in_100_000) = each((1500, 98, 40), (3000, 94, 70))
  radar = example_radar(250)
  var rng = random.new(1), good = 0, bad = 0
  for _ in 0..100_000 {
    wind = rng.between(-9000, 9000)
    readings = radar.sensors.map(_ => wind + gaussian(edit rng, 100.0))
    answer = radar.resolve_with_guess(readings, wind + gaussian(edit rng, 500.0), spread)
    if answer is :within(found) | :chosen(found) {
      if ((found.low + found.high) / 2 - wind).abs() <= 500 { good += 1 } else { bad += 1 }
    }
  }

  expect (good + 500) / 1000 == percent_good
  expect (bad - bad_in_100_000).abs() <= 20  // That's two or three standard deviations.
}

test "readings that are only noise can be chosen, and then have no suspect" {
  expect example_radar(250).resolve_with_guess([100, 900, 1700], -3000, 1500)
    == chosen(-2550, -2050)
  expect example_radar(250).suspect([100, 900, 1700]) is none
}

test "README's shares of noise that becomes a wind hold" {
  (noisy, quiet) = (example_radar(250), example_radar(60))
  var rng = random.new(1), guided = 0, unguided = 0
  for _ in 0..100_000 {
    readings = noisy.sensors.map(sensor => rng.below(sensor.period))
    answer = noisy.resolve_with_guess(readings, rng.between(-9000, 9000), 1500)
    expect answer is not :conflict
    guided += Int(answer is :chosen(_))
    unguided += Int(quiet.resolve(readings) is :within(_))
  }

  expect (guided + 500) / 1000 == 46
  expect 20_000 <= unguided <= 21_000
}

test "a bad guess changes no other answer" {
  radar = example_radar(150)
  expect radar.resolve_with_guess([-55, -139, 745], -8000, 1500)
    == :within(Range { low: 4595, high: 4811 })
  expect radar.resolve_with_guess([0, 0, 400], -8000, 1500) == :conflict
}

test "the largest guesses and spreads don't overflow" {
  expect guess_at_set_a(Int.max_value(), Int.max_value()) == chosen(4695, 4811)
  expect guess_at_set_a(Int.min_value(), Int.max_value()) == chosen(-5005, -5005)
  expect guess_at_set_a(0, Int.max_value()) == :ambiguous
  expect guess_at_set_a(each(Int.min_value(), Int.max_value()), 0) == :ambiguous
}

test "a guess that equals the marker is no guess" {
  expect guess_at_set_a(0, 4800) == chosen(4695, 4811)

  radar = example_radar(150, marker: 0)
  expect radar.resolve_with_guess(set_a, 0, 4800) == :ambiguous
  expect radar.resolve_with_guess(set_a, 1, 4800) == chosen(4695, 4811)
  expect radar.resolve_with_guess([-55, 0, 845], 1, 4800) == :missing
}

test "one sensor's candidates stop at the ends of the range" {
  unfolder = Unfolder.new(with_tolerance([10], 2), Range { low: 0, high: 99 })
  expect unfolder.resolve_with_guess([0], -5, 5) == chosen(0, 2)
  expect unfolder.resolve_with_guess([0], -5, 4) == :ambiguous
  expect unfolder.resolve_with_guess([0], 14, 3) == chosen(8, 12)
  expect unfolder.resolve_with_guess([0], 15, 3) == :ambiguous
}

// Passing the candidates below it would run into the tests' limit on steps.
test "a guess far up a huge range chooses at once" {
  unfolder = Unfolder.new(example_radar(60).sensors, widest_range)
  expect unfolder.resolve_with_guess([-55, -139, 745], 240_000_000_000_004_000, 1500)
    == chosen(240_000_000_000_004_685, 240_000_000_000_004_721)

  // These errors are too large for a closed form.
  noisier = Unfolder.new(example_radar(250).sensors, widest_range)
  expect noisier.resolve_with_guess([-55, -139, 745], 240_000_000_000_004_000, 1500)
    == chosen(240_000_000_000_004_495, 240_000_000_000_004_911)
  expect noisier.resolve_with_guess([-55, -139, 745], 1 << 59, 1 << 58) == :ambiguous
}

test "guesses agree with the plain version, with the sensors in any order" (seed: u64) {
  var rng = random.new(seed)
  for bits in [4, 6, 10, 28, 40, 56].repeat(5) {
    setup = setups.degraded(edit rng, setups.near_multiples(edit rng, 1 << bits, 16 << bits))
    readings = setups.readings(edit rng, setup)
    spread = setups.some_spread(edit rng, setup)
    guess = setups.some_guess(edit rng, setup, readings, spread)
    marker: Int? = if rng.chance(0.2) {
      [guess, guess ^ 1, readings[0]][rng.below(3)]
    } else {
      none
    }

    other = setups.shuffled(edit rng, setups.with_marker(setup, marker), readings)
    expect other.unfolder.resolve_with_guess(other.readings, guess, spread)
      == plain.resolve_with_guess(setup.sensors, setup.range, marker, readings, guess, spread)
  }
}
