// Compares every answer, alone and in a sweep, with the plain version, in a real build.
// test/sweeps.sh runs it. The argument is a seed.
import random
import ../unfold { Answer, Range, Unfolder, with_tolerance }
import ./plain
import ./setups

data WrongAnswer { unfolder: Text, marker: Int?, readings: List<Int> }
data WrongChoice { set: WrongAnswer, guess: Int, spread: Int }

// This is enough for four cores, and leaves the last with less than a block of vectors.
const long_sweep = 3 * 16_384 + 37

fn check_sweep(edit rng: random.Rng, unfolder: Unfolder, count: Size) {
  sets = setups.sweep(edit rng, unfolder, count)
  var answers = List<Answer?>.filled(count, none)
  unfolder.resolve_all(sets.flatten().map(reading => i16(reading)), edit answers, a => some(a))
  for i, readings in sets {
    expected =
      plain.resolve_with_marker(unfolder.sensors, unfolder.range, unfolder.marker, readings)
    if answers[i] != expected or unfolder.resolve(readings) != expected {
      setup = "{unfolder.sensors} in {unfolder.range}"
      fail WrongAnswer { unfolder: setup, marker: unfolder.marker, readings }
    }
  }
}

fn check_guesses(edit rng: random.Rng, unfolder: Unfolder, spread: Int, count: Size) {
  sets = setups.sweep(edit rng, unfolder, count)
  guesses = setups.guesses(edit rng, unfolder, sets, spread)
  var answers = List<Answer?>.filled(count, none)
  sweep = sets.flatten().map(reading => i16(reading))
  unfolder.resolve_all_with_guesses(sweep, guesses, spread, edit answers, a => some(a))

  (sensors, range, marker) = (unfolder.sensors, unfolder.range, unfolder.marker)
  for i, readings in sets {
    guess = guesses[i]
    expected = plain.resolve_with_guess(sensors, range, marker, readings, guess, spread)
    if answers[i] != expected or unfolder.resolve_with_guess(readings, guess, spread) != expected {
      set = WrongAnswer { unfolder: "{sensors} in {range}", marker, readings }
      fail WrongChoice { set, guess, spread }
    }
  }
}

// Checks one sweep with no marker named, and another with this one.
fn check_sweeps(edit rng: random.Rng, unfolder: Unfolder, marker: Int, count: Size) {
  check_sweep(edit rng, unfolder, count)
  check_sweep(edit rng, setups.with_marker(unfolder, marker), count)
}

fn main() {
  var rng = random.new(Env.args().first()?.to_u64() else 0)
  for kind in setups.Radar.all {
    check_sweeps(edit rng, setups.radar(kind), -32_768, long_sweep)
  }

  // Four sensors with one window to check, four with repeats, and five that need the search.
  others: List<List<Int>> = [
    [200, 300, 500, 700],
    [1327, 1619, 2003, 2477],
    [200, 300, 500, 700, 1100],
  ]
  for periods in others {
    unfolder = Unfolder.new(with_tolerance(periods, 24), Range { low: -10_000, high: 10_000 })
    check_sweeps(edit rng, unfolder, -32_768, long_sweep)
  }

  for _ in 0..1000 {
    unfolder = setups.near_short_limits(edit rng)
    check_sweeps(edit rng, unfolder, setups.some_marker(edit rng), rng.between(64, 200))
  }

  for radar in [setups.example_radar(250), setups.noisy_pair(), setups.radar(:unrelated)] {
    check_guesses(edit rng, setups.with_marker(radar, -32_768), 1500, long_sweep)
  }

  for _ in 0..2000 {
    unfolder = setups.ambiguous_near_short_limits(edit rng)
    check_guesses(edit rng, unfolder, setups.some_spread(edit rng, unfolder), rng.between(64, 200))
  }
}
