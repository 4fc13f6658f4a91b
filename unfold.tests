import random
import ./tests/plain
import ./tests/setups

fn uses_vectors(unfolder: Unfolder, guesses: Guesses? = none) -> Bool {
  readings = List<i16>.filled(64 * unfolder.sensors.size, 0)
  var answers = List<Answer>.filled(64, :conflict)
  match unfolder.method {
    :two(formula) =>
      lanes.try_resolve_all(formula, unfolder.marker, readings, guesses, edit answers, a => a)
    :three(formula) =>
      lanes.try_resolve_all(formula, unfolder.marker, readings, guesses, edit answers, a => a)
    :four(formula) =>
      lanes.try_resolve_all(formula, unfolder.marker, readings, guesses, edit answers, a => a)
    :search(_) | :whole_range => false
  }
}

// The proofs and the other tests would pass if every setup went to the search.
test "radars with two to four sensors are resolved in vectors, with or without a marker" {
  marker: Int? = each(none, -32_768, 32_768)
  for kind in setups.Radar.all {
    expect uses_vectors(setups.with_marker(setups.radar(kind), marker))
  }

  periods: List<Int> = each([200, 300, 500, 700], [1327, 1619, 2003, 2477])
  expect uses_vectors(
    Unfolder.new(with_tolerance(periods, 24), Range { low: -10_000, high: 10_000 }, marker)
  )
}

test "a radar that gets vectors keeps them with guesses, whatever the spread" {
  radar = each(
    setups.radar(:three_four),
    setups.radar(:three_four_five),
    setups.radar(:unrelated),
    setups.noisy_pair(),
  )
  unfolder = setups.with_marker(radar, each(none, -32_768))
  values = List<i16>.filled(64, 0)
  expect uses_vectors(unfolder, Guesses { values, spread: each(0, 1500, Int.max_value()) })
}

// The smaller setups mostly get a formula, and the larger ones go to the search.
test "a part of the range is resolved as if it were the whole" (seed: u64) {
  var rng = random.new(seed)
  for bits in [5, 10, 28, 40, 56].repeat(5) {
    unfolder = setups.near_multiples(edit rng, 1 << bits, 16 << bits)
    readings = setups.readings(edit rng, unfolder)
    low = setups.pick(edit rng, unfolder.range.low, unfolder.range.high)
    part = Range { low, high: setups.pick(edit rng, low, unfolder.range.high) }
    expect unfolder.resolve_present(readings, part)
      == plain.resolve_by_windows(unfolder.sensors, part, readings)
  }
}

test "a part's first window may begin past the largest range" {
  top = Range { low: max_magnitude, high: max_magnitude }
  unfolder = Unfolder.new(with_tolerance([300, 400], each(10, 40)), Range { ..top, low: 0 })
  expect unfolder.resolve_present([max_magnitude + 100, max_magnitude + 100], top) == :conflict
}
