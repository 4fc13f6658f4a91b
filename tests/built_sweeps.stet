// Compares every answer of `resolve_all` and `resolve` with the plain version, in a real build.
// test/sweeps.sh runs it. The argument is a seed.
import random
import ../unfold { Answer, Range, Unfolder, with_tolerance }
import ./plain
import ./setups

data WrongAnswer { unfolder: Text, marker: Int?, readings: List<Int> }

// This is enough for four cores, and leaves the last with less than a block of vectors.
const long_sweep = 3 * 16_384 + 37

fn check_sweep(edit rng: random.Rng, unfolder: Unfolder, count: Size) {
  sets = setups.sweep(edit rng, unfolder, count)
  var answers = List<Answer?>.filled(count, none)
  unfolder.resolve_all(sets.flatten().map(reading => i16(reading)), edit answers, a => some(a))
  for i, readings in sets {
    expected =
      plain.resolve_with_marker(unfolder.sensors, unfolder.range, unfolder.marker, readings)
    if answers[i] != expected or unfolder.resolve(readings) != expected {
      setup = "{unfolder.sensors} in {unfolder.range}"
      fail WrongAnswer { unfolder: setup, marker: unfolder.marker, readings }
    }
  }
}

// Checks one sweep with no marker named, and another with this one.
fn check_sweeps(edit rng: random.Rng, unfolder: Unfolder, marker: Int, count: Size) {
  check_sweep(edit rng, unfolder, count)
  check_sweep(edit rng, setups.with_marker(unfolder, marker), count)
}

fn main() {
  var rng = random.new(Env.args().first()?.to_u64() else 0)
  for number in 0..3 {
    check_sweeps(edit rng, setups.radar(number), -32_768, long_sweep)
  }

  // Four sensors with one window to check, four with repeats, and five that need the search.
  others: List<List<Int>> = [
    [200, 300, 500, 700],
    [1327, 1619, 2003, 2477],
    [200, 300, 500, 700, 1100],
  ]
  for periods in others {
    unfolder = Unfolder.new(with_tolerance(periods, 24), Range { low: -10_000, high: 10_000 })
    check_sweeps(edit rng, unfolder, -32_768, long_sweep)
  }

  for _ in 0..1000 {
    unfolder = setups.near_short_limits(edit rng)
    check_sweeps(edit rng, unfolder, setups.some_marker(edit rng), rng.between(64, 200))
  }
}
