// Compares `resolve_all` with the plain version.
import random
import ../unfold { Answer, Range, Unfolder, with_tolerance }
import ./plain
import ./setups

fn expect_plain_answers(edit rng: random.Rng, unfolder: Unfolder, count: Size) {
  sets = setups.sweep(edit rng, unfolder, count)
  var answers = List<Answer?>.filled(count, none)
  unfolder.resolve_all(sets.flatten().map(reading => i16(reading)), edit answers, a => some(a))
  for i, set in sets {
    expect answers[i]
      == plain.resolve_with_marker(unfolder.sensors, unfolder.range, unfolder.marker, set)
  }
}

test "each radar's rays agree with the plain version, whatever their length" {
  var rng = random.new(1)
  expect_plain_answers(
    edit rng,
    setups.radar(each(setups.Radar.all)),
    each(0, 1, 31, 32, 33, 63, 64, 65, 1000),
  )
}

test "periods near multiples of a factor agree with the plain version" (seed: u64) {
  var rng = random.new(seed)
  expect_plain_answers(edit rng, setups.near_short_limits(edit rng), 65)
}

test "rays with missing gates agree with the plain version, whatever their length" {
  var rng = random.new(1)
  unfolder = setups.with_marker(setups.radar(each(setups.Radar.all)), -32_768)
  expect_plain_answers(edit rng, unfolder, each(0, 1, 63, 64, 65, 1000))
}

test "sweeps with any marker agree with the plain version" (seed: u64) {
  var rng = random.new(seed)
  unfolder = setups.with_marker(setups.near_short_limits(edit rng), setups.some_marker(edit rng))
  expect_plain_answers(edit rng, unfolder, 65)
}

// The rounding of 16-bit weights adds up over a cycle. The first of these just has room for it.
test "a long cycle agrees with the plain version" {
  var rng = random.new(1)
  period = each(251, 301, 1001)
  range = Range { low: 0, high: 30 * period - 1 }
  expect_plain_answers(edit rng, Unfolder.new(with_tolerance([30, period], 0), range), 200)
}

test "sensors that have no formula agree with the plain version" {
  var rng = random.new(1)
  (periods, tolerance): (List<Int>, Int) =
    each(([700], 5), ([300, 400], 120), ([300, 400], 200), ([300, 400, 500, 700, 1100], 10))

  unfolder = Unfolder.new(with_tolerance(periods, tolerance), Range { low: -500, high: 500 })
  expect_plain_answers(edit rng, unfolder, 70)
}

test "each answer of a long sweep is stored in its own place" {
  unfolder = Unfolder.new(with_tolerance([2400, 3200], 0), Range { low: 0, high: 8999 })
  values = List.filled_by(33_000, i => i % 9000)
  readings = List.filled_by(2 * values.size, i => i16(values[i / 2] % [2400, 3200][i % 2]))
  var found = List.filled(values.size, -1)
  unfolder.resolve_all(readings, edit found, a => if a is :within(range) { range.low } else { -1 })
  expect found == values
}
