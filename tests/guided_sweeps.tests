// Tries sweeps that have a guess for each set.
import random
import ../unfold { Answer, Range, Unfolder }
import ./plain
import ./setups

fn answers_for(unfolder: Unfolder, readings: [i16], guesses: [i16], spread: Int) -> List<Answer?> {
  var answers = List<Answer?>.filled(guesses.size, none)
  unfolder.resolve_all_with_guesses(readings, guesses, spread, edit answers, answer => some(answer))
  answers
}

// The first and third of the guesses choose `upper` and `lower`.
fn expect_long_sweep(radar: Unfolder, set: [i16], upper: Range, lower: Range) {
  pattern: List<i16> = [4000, -32_768, -5500, 1500]
  expected: List<Answer> = [:chosen(upper), :ambiguous, :chosen(lower), :ambiguous]
  guesses = List.filled_by(100_001, i => pattern[i % 4])
  answers = answers_for(setups.with_marker(radar, -32_768), set.repeat(guesses.size), guesses, 1500)
  expect answers.size.all_below(i => answers[i] == expected[i % 4])
  expect answers.count(answer => answer is some(:chosen(_))) == 50_001
}

test "each set of a long sweep gets its own guess, with three sensors" {
  (upper, lower) = (Range { low: 4495, high: 4911 }, Range { low: -5105, high: -5005 })
  expect_long_sweep(setups.example_radar(250), [-55, -139, 745], upper, lower)
}

test "each set of a long sweep gets its own guess, with two sensors" {
  (upper, lower) = (Range { low: 4400, high: 4799 }, Range { low: -4799, high: -4600 })
  expect_long_sweep(setups.noisy_pair(), [-100, 1500], upper, lower)
}

// The candidates are -4799 to -4600, and 4400 to 4799.
test "a sweep's spread may be too large for 16 bits" {
  lower = Answer.chosen(Range { low: -4799, high: -4600 })
  (spread, expected): (Int, Answer) = each(
    (27_968, :ambiguous),
    (27_969, lower),
    (37_167, lower),
    (37_168, :ambiguous),
    (65_536 + 30_000, :ambiguous),
    (Int.max_value(), :ambiguous),
  )

  // This marker equals no 16-bit guess.
  radar = setups.with_marker(setups.noisy_pair(), 32_768)
  answers = answers_for(radar, [i16(-100), 1500].repeat(70), [i16(-32_768)].repeat(70), spread)
  expect answers.all(answer => answer == expected)
}

test "convert never sees that a chosen set was ambiguous" {
  var results = List.filled(each(1, 70), false)
  (readings, guesses) = ([i16(-100), 1500].repeat(results.size), [i16(4000)].repeat(results.size))
  setups.noisy_pair().resolve_all_with_guesses(readings, guesses, 1500, edit results, answer => {
    if answer is not :chosen(_) { panic("the guess was left out") }
    true
  })

  expect not results.has(false)
}

fn expect_plain_guided_answers(edit rng: random.Rng, unfolder: Unfolder, count: Size) {
  sets = setups.sweep(edit rng, unfolder, count)
  spread = setups.some_spread(edit rng, unfolder)
  guesses = setups.guesses(edit rng, unfolder, sets, spread)
  answers = answers_for(unfolder, sets.flatten().map(reading => i16(reading)), guesses, spread)
  (sensors, range, marker) = (unfolder.sensors, unfolder.range, unfolder.marker)
  for i, set in sets {
    expect answers[i] == plain.resolve_with_guess(sensors, range, marker, set, guesses[i], spread)
  }
}

test "guided rays agree with the plain version, whatever their length" {
  var rng = random.new(1)
  radar = each(setups.noisy_pair(), setups.example_radar(250), setups.radar(:unrelated))
  marker: Int? = each(none, -32_768, 0)
  expect_plain_guided_answers(
    edit rng,
    setups.with_marker(radar, marker),
    each(0, 1, 63, 64, 65, 300),
  )
}

test "guided sweeps agree with the plain version" (seed: u64) {
  var rng = random.new(seed)
  expect_plain_guided_answers(edit rng, setups.ambiguous_near_short_limits(edit rng), 65)
}
