// The rules in NOTES.md, as laws about the package's public calls. Rules 12 and 13 are about time
// and README.md, and have no law.

part proofs/orders

import ./ambiguity
import ./proofs/answers { answer_is_unique, guided_answer_is_unique }
import ./proofs/candidates
import ./proofs/multiples
import ./rules
import ./unfold { Answer, Guess, Range, Sensor, Unfolder }

// The reading is the true value, plus an error that's within tolerance, plus whole periods.
spec fn is_honest(sensor: Sensor, reading: Int, truth: Int, error: Int) -> Bool {
  -sensor.tolerance <= error <= sensor.tolerance
    and sensor.period > 0
    and (reading - truth - error) % sensor.period == 0
}

// This ties `rules.allows`, which all the other claims rest on, to the spec's own words.
pub proof fn allowed_means_honest(sensor: Sensor, reading: Int, truth: Int) {
  require rules.is_valid(sensor)

  claim rules.allows(sensor, reading, truth)
    == any error: Int { is_honest(sensor, reading, truth, error) }

  distance = reading + sensor.tolerance - truth
  least = distance.floor_mod(sensor.period) - sensor.tolerance
  prove if rules.allows(sensor, reading, truth) { is_honest(sensor, reading, truth, least) }
}

// This ties `is_near` to the words of README.md.
pub proof fn near_means_within_spread(seen: rules.Observation, guess: Guess, run: Range) {
  require seen.is_candidate(run)

  claim seen.is_near(guess, run)
    == any value in run.low..run.high + 1 { (value - guess.value).abs() <= guess.spread }

  value = candidates.nearest(run, guess)
  prove if seen.is_near(guess, run) { (value - guess.value).abs() <= guess.spread }
}

// Rule 1. Readings that some value in the range fits are never said to conflict.
pub proof fn conflicts_are_real(unfolder: Unfolder, readings: [Int], guess: Guess, value: Int) {
  require readings.size == unfolder.sensors.size, unfolder.observation(readings).fits(value)

  claim unfolder.resolve(readings) is not :conflict
  claim unfolder.resolve_with_guess(readings, guess.value, guess.spread) is not :conflict
}

// Rule 1, for a true value in range and errors within tolerance. That value is never ruled out.
pub proof fn truth_is_kept(unfolder: Unfolder, readings: [Int], truth: Int, errors: [Int]) {
  require readings.size == unfolder.sensors.size, errors.size == readings.size
  require unfolder.range.low <= truth <= unfolder.range.high
  require every i, sensor in unfolder.sensors { is_honest(sensor, readings[i], truth, errors[i]) }
  require not unfolder.observation(readings).is_missing(unfolder.marker)

  claim unfolder.resolve(readings) is :within(_) | :ambiguous
  claim if unfolder.resolve(readings) is :within(found) { found.low <= truth <= found.high }

  prove every i in 0..readings.size { rules.allows(unfolder.sensors[i], readings[i], truth) }
}

// Rule 1, for suspects. No sensor is blamed for such readings.
pub proof fn honest_sensors_are_not_blamed(
  unfolder: Unfolder,
  readings: [Int],
  truth: Int,
  errors: [Int],
) {
  require readings.size == unfolder.sensors.size, errors.size == readings.size
  require unfolder.range.low <= truth <= unfolder.range.high
  require every i, sensor in unfolder.sensors { is_honest(sensor, readings[i], truth, errors[i]) }

  claim unfolder.suspect(readings) is none

  prove every i in 0..readings.size { rules.allows(unfolder.sensors[i], readings[i], truth) }
}

// Rule 2. Readings that fit separate answers are called ambiguous.
pub proof fn separate_answers_are_ambiguous(
  unfolder: Unfolder,
  readings: [Int],
  low: Int,
  gap: Int,
  high: Int,
) {
  spec seen = unfolder.observation(readings)

  require readings.size == unfolder.sensors.size, not seen.is_missing(unfolder.marker)
  require low < gap < high, seen.fits(low), not seen.fits(gap), seen.fits(high)

  claim unfolder.resolve(readings) is :ambiguous
}

// Rule 3. One answer always gets a range, and every value in a range fits.
pub proof fn one_answer_gets_a_range(unfolder: Unfolder, readings: [Int], value: Int) {
  spec seen = unfolder.observation(readings)

  require readings.size == unfolder.sensors.size, not seen.is_missing(unfolder.marker)

  claim if seen.fits(value) and not seen.is_ambiguous() { unfolder.resolve(readings) is :within(_) }
  claim if unfolder.resolve(readings) is :within(found) and found.low <= value <= found.high {
    seen.fits(value)
  }
}

// Each sensor, with its reading.
spec fn pairs(sensors: [Sensor], readings: [Int]) -> [(Sensor, Int)] {
  require readings.size == sensors.size

  claim result.size == sensors.size
    and every i in 0..sensors.size { result[i] == (sensors[i], readings[i]) }

  range_list(0, sensors.size).map(i => (sensors[i], readings[i]))
}

// Rule 4. Listing the sensors and their readings in another order never changes the answer.
pub proof fn order_is_ignored(
  one: Unfolder,
  readings: [Int],
  other: Unfolder,
  reordered: [Int],
  guess: Guess,
) {
  require readings.size == one.sensors.size, reordered.size == other.sensors.size
  require one.range == other.range, one.marker == other.marker
  require is_permutation(pairs(one.sensors, readings), pairs(other.sensors, reordered))

  claim one.resolve(readings) == other.resolve(reordered)
  claim one.resolve_with_guess(readings, guess.value, guess.spread)
    == other.resolve_with_guess(reordered, guess.value, guess.spread)

  prove every value: Int {
    one.observation(readings).fits(value) == other.observation(reordered).fits(value)
  } by {
    fits_by_pairs(one.observation(readings), value)
    fits_by_pairs(other.observation(reordered), value)
  }

  missing_by_pairs(one.observation(readings), one.marker)
  missing_by_pairs(other.observation(reordered), one.marker)
  answer_is_unique(
    one.observation(readings),
    one.resolve(readings),
    other.observation(reordered),
    other.resolve(reordered),
    one.marker,
  )
  guided_answer_is_unique(
    one.observation(readings),
    one.resolve_with_guess(readings, guess.value, guess.spread),
    other.observation(reordered),
    other.resolve_with_guess(reordered, guess.value, guess.spread),
    one.marker,
    guess,
  )
}

// Rule 4, for suspects. In any order, it's the same sensor, with the same reading.
pub proof fn order_keeps_suspect(
  one: Unfolder,
  readings: [Int],
  other: Unfolder,
  reordered: [Int],
) {
  require readings.size == one.sensors.size, reordered.size == other.sensors.size
  require one.range == other.range, one.marker == other.marker
  require is_permutation(pairs(one.sensors, readings), pairs(other.sensors, reordered))

  claim one.suspect(readings).map(i => (one.sensors[i], readings[i]))
    == other.suspect(reordered).map(i => (other.sensors[i], reordered[i]))

  seen = one.observation(readings)
  shuffled = other.observation(reordered)
  order_is_ignored(one, readings, other, reordered, Guess { value: 0, spread: 0 })

  // Each order's suspect may be blamed in the other, so neither ranks after the other.
  if one.suspect(readings) is some(named) { blame_moves(seen, shuffled, one.marker, named) }
  if other.suspect(reordered) is some(rival) {
    blame_moves(shuffled, seen, one.marker, rival)
    if one.suspect(readings) is some(named) {
      prove seen.may_blame(one.marker, new_place(shuffled, seen, rival))
      ranks_differ(shuffled, one.marker, new_place(seen, shuffled, named), rival)
    }
  }
}

// Rule 5. No readings are ambiguous if each sensor's tolerance is at or below the noise limit.
pub proof fn noise_limit_is_safe(
  unfolder: Unfolder,
  periods: [Int],
  readings: [Int],
  limit: Int,
  guess: Guess,
) {
  require readings.size == unfolder.sensors.size, periods.size == readings.size
  require unfold.noise_limit(periods, unfolder.range) returns found and found == limit
  require every i, sensor in unfolder.sensors {
    sensor.period == periods[i] and sensor.tolerance <= limit
  }

  claim unfolder.resolve(readings) is not :ambiguous
  claim unfolder.resolve_with_guess(readings, guess.value, guess.spread) is :within(_)
    | :conflict
    | :missing

  ambiguity.more_noise_stays_ambiguous(
    unfolder.observation(readings),
    rules.all_with(periods, limit),
  )
}

// Rule 6. A set gets the same answer among many as it does alone.
pub fn same_among_many(unfolder: Unfolder, readings: [i16], count: Size, number: Size) -> Bool {
  require readings.size == count * unfolder.sensors.size, number < count

  claim result
  claim never panics except ["deep recursion"]
  claim terminates

  var answers = List<Answer>.filled(count, :conflict)
  unfolder.resolve_all(readings, edit answers, answer => answer)

  size = unfolder.sensors.size
  set = readings.chunk(number, size).map(reading => Int(reading))
  spec seen = rules.set_at(unfolder.sensors, unfolder.range, readings, number)
  alone = unfolder.resolve(set)
  proof answer_is_unique(seen, answers[number], seen, alone, unfolder.marker)
  answers[number] == alone
}

// Rule 6, with guesses.
pub fn same_among_many_guesses(
  unfolder: Unfolder,
  readings: [i16],
  guesses: [i16],
  spread: Int,
  number: Size,
) -> Bool {
  require readings.size == guesses.size * unfolder.sensors.size, spread >= 0, number < guesses.size

  claim result
  claim never panics except ["deep recursion"]
  claim terminates

  var answers = List<Answer>.filled(guesses.size, :conflict)
  unfolder.resolve_all_with_guesses(readings, guesses, spread, edit answers, answer => answer)

  set = readings.chunk(number, unfolder.sensors.size).map(reading => Int(reading))
  spec seen = unfolder.set_at(readings, number)
  spec guess = Guess { value: guesses[number], spread }
  alone = unfolder.resolve_with_guess(set, guesses[number], spread)
  proof guided_answer_is_unique(seen, answers[number], seen, alone, unfolder.marker, guess)
  answers[number] == alone
}

// Rule 7. A set is called missing just when a marker is named, and one of its readings equals it.
pub proof fn missing_means_marked(unfolder: Unfolder, readings: [Int], guess: Guess) {
  require readings.size == unfolder.sensors.size

  claim (unfolder.resolve(readings) is :missing)
    == (unfolder.marker is some(marker) and readings.has(marker))
  claim (unfolder.resolve_with_guess(readings, guess.value, guess.spread) is :missing)
    == (unfolder.marker is some(marker) and readings.has(marker))
}

// Rule 7, for other sets. Naming a marker never changes the answer for a set that doesn't hold it.
pub proof fn other_sets_are_unchanged(
  unmarked: Unfolder,
  marked: Unfolder,
  marker: Int,
  readings: [Int],
  guess: Guess,
) {
  spec seen = unmarked.observation(readings)

  require unmarked.sensors == marked.sensors, unmarked.range == marked.range
  require unmarked.marker is none, marked.marker == marker
  require readings.size == unmarked.sensors.size, not readings.has(marker)

  claim marked.resolve(readings) == unmarked.resolve(readings)
  claim marked.suspect(readings) == unmarked.suspect(readings)
  claim if guess.value != marker {
    marked.resolve_with_guess(readings, guess.value, guess.spread)
      == unmarked.resolve_with_guess(readings, guess.value, guess.spread)
  }

  answer_is_unique(seen, marked.resolve(readings), seen, unmarked.resolve(readings), marker)
}

// Rule 8. If the guess is within its spread of the true value too, a chosen range contains it.
pub proof fn choice_keeps_truth(
  unfolder: Unfolder,
  readings: [Int],
  guess: Guess,
  truth: Int,
  errors: [Int],
) {
  require readings.size == unfolder.sensors.size, errors.size == readings.size
  require unfolder.range.low <= truth <= unfolder.range.high
  require every i, sensor in unfolder.sensors { is_honest(sensor, readings[i], truth, errors[i]) }
  require (guess.value - truth).abs() <= guess.spread

  claim if unfolder.resolve_with_guess(readings, guess.value, guess.spread) is :chosen(run) {
    run.low <= truth <= run.high
  }

  prove every i in 0..readings.size { rules.allows(unfolder.sensors[i], readings[i], truth) }

  if unfolder.resolve_with_guess(readings, guess.value, guess.spread) is :chosen(run) {
    candidates.holds_all_near(unfolder.observation(readings), guess, run)
  }
}

// Rule 9. A guess changes an answer only from ambiguous to chosen, and does so just when exactly
// one candidate is near.
pub proof fn guess_only_chooses(unfolder: Unfolder, readings: [Int], guess: Guess) {
  spec seen = unfolder.observation(readings)

  require readings.size == unfolder.sensors.size

  spec has_one_near = unfolder.marker != guess.value
    and any run: Range { seen.is_only_near(guess, run) }
  claim if unfolder.resolve(readings) is :ambiguous and has_one_near {
    unfolder.resolve_with_guess(readings, guess.value, guess.spread) is :chosen(run)
      and seen.is_only_near(guess, run)
  } else {
    unfolder.resolve_with_guess(readings, guess.value, guess.spread) == unfolder.resolve(readings)
  }
}

// Rule 10. At or below the spread limit, a set with a near candidate is never left ambiguous.
pub proof fn spread_limit_is_safe(unfolder: Unfolder, readings: [Int], guess: Guess, run: Range) {
  spec seen = unfolder.observation(readings)

  require readings.size == unfolder.sensors.size
  require unfolder.marker != guess.value, seen.is_near(guess, run)
  require if unfolder.spread_limit() is some(limit) { guess.spread <= limit }

  claim unfolder.resolve_with_guess(readings, guess.value, guess.spread) is not :ambiguous

  if unfolder.spread_limit() is some(limit) {
    widest = Guess { value: guess.value, spread: limit }
    prove not seen.has_two_near(widest)
  }
}

// Rule 11. A sensor is named only if the readings conflict, and the others fit without it.
pub proof fn suspect_explains_conflict(unfolder: Unfolder, readings: [Int]) {
  require readings.size == unfolder.sensors.size

  claim if unfolder.suspect(readings) is some(named) {
    named < readings.size
      and unfolder.resolve(readings) is :conflict
      and unfolder.observation(readings).others_fit(named)
  }
}

// Rule 11 would hold if no sensor were ever named. But one is, if leaving one out ends a conflict.
pub proof fn suspect_is_found(unfolder: Unfolder, readings: [Int], left_out: Size, value: Int) {
  require readings.size == unfolder.sensors.size, left_out < readings.size
  require unfolder.resolve(readings) is :conflict
  require unfolder.observation(readings).fits_without(left_out, value)

  claim unfolder.suspect(readings) is not none
}
