// The rules in NOTES.md, as laws about the package's public calls. Rules 1 to 3 are about sets with
// no missing reading.

import ./proofs/multiples
import ./rules
import ./search
import ./unfold { Answer, Sensor, Unfolder }

// The reading is the true value, plus an error that's within tolerance, plus whole periods.
spec fn is_honest(sensor: Sensor, reading: Int, truth: Int, error: Int) -> Bool {
  -sensor.tolerance <= error <= sensor.tolerance
    and sensor.period > 0
    and (reading - truth - error) % sensor.period == 0
}

// This ties `rules.allows`, which all the other claims rest on, to the spec's own words.
pub proof fn allowed_means_honest(sensor: Sensor, reading: Int, truth: Int) {
  require rules.is_valid(sensor)

  claim rules.allows(sensor, reading, truth)
    == any error: Int { is_honest(sensor, reading, truth, error) }

  distance = reading + sensor.tolerance - truth
  least = distance.floor_mod(sensor.period) - sensor.tolerance
  prove if rules.allows(sensor, reading, truth) { is_honest(sensor, reading, truth, least) }
}

// Rule 1. If the true value is in range and the errors are within tolerance, it's never ruled out.
pub proof fn truth_is_kept(unfolder: Unfolder, readings: [Int], truth: Int, errors: [Int]) {
  require readings.size == unfolder.sensors.size, errors.size == readings.size
  require unfolder.range.low <= truth <= unfolder.range.high
  require every i, sensor in unfolder.sensors { is_honest(sensor, readings[i], truth, errors[i]) }
  require not unfolder.observation(readings).is_missing(unfolder.marker)

  claim unfolder.resolve(readings) is :within(_) | :ambiguous
  claim if unfolder.resolve(readings) is :within(found) { found.low <= truth <= found.high }

  prove every i in 0..readings.size { rules.allows(unfolder.sensors[i], readings[i], truth) }
}

// Rule 2. Readings that fit separate answers are called ambiguous.
pub proof fn separate_answers_are_ambiguous(
  unfolder: Unfolder,
  readings: [Int],
  low: Int,
  gap: Int,
  high: Int,
) {
  spec seen = unfolder.observation(readings)

  require readings.size == unfolder.sensors.size, not seen.is_missing(unfolder.marker)
  require low < gap < high, seen.fits(low), not seen.fits(gap), seen.fits(high)

  claim unfolder.resolve(readings) is :ambiguous
}

// Rule 3. One answer always gets a range, and every value in a range fits.
pub proof fn one_answer_gets_a_range(unfolder: Unfolder, readings: [Int], value: Int) {
  spec seen = unfolder.observation(readings)

  require readings.size == unfolder.sensors.size, not seen.is_missing(unfolder.marker)

  claim if seen.fits(value) and not seen.is_ambiguous() { unfolder.resolve(readings) is :within(_) }
  claim if unfolder.resolve(readings) is :within(found) and found.low <= value <= found.high {
    seen.fits(value)
  }
}

// Each sensor, with its reading.
spec fn pairs(sensors: [Sensor], readings: [Int]) -> [(Sensor, Int)] {
  require readings.size == sensors.size

  claim result.size == sensors.size
    and every i in 0..sensors.size { result[i] == (sensors[i], readings[i]) }

  range_list(0, sensors.size).map(i => (sensors[i], readings[i]))
}

// Rule 4. Listing the sensors and their readings in another order never changes the answer.
pub proof fn order_is_ignored(one: Unfolder, readings: [Int], other: Unfolder, reordered: [Int]) {
  require readings.size == one.sensors.size, reordered.size == other.sensors.size
  require one.range == other.range, one.marker == other.marker
  require is_permutation(pairs(one.sensors, readings), pairs(other.sensors, reordered))

  claim one.resolve(readings) == other.resolve(reordered)

  prove every value: Int {
    one.observation(readings).fits(value) == other.observation(reordered).fits(value)
  } by {
    fits_by_pairs(one.observation(readings), value)
    fits_by_pairs(other.observation(reordered), value)
  }

  missing_by_pairs(one.observation(readings), one.marker)
  missing_by_pairs(other.observation(reordered), one.marker)
  rules.answer_is_unique(
    one.observation(readings),
    one.resolve(readings),
    other.observation(reordered),
    other.resolve(reordered),
    one.marker,
  )
}

proof fn missing_by_pairs(seen: rules.Observation, marker: Int?) {
  require seen.readings.size == seen.sensors.size

  claim seen.is_missing(marker)
    == any pair in pairs(seen.sensors, seen.readings) { marker == pair.1 }
}

proof fn fits_by_pairs(seen: rules.Observation, value: Int) {
  require seen.readings.size == seen.sensors.size

  claim seen.fits(value)
    == (seen.range.low <= value <= seen.range.high
      and every pair in pairs(seen.sensors, seen.readings) { rules.allows(pair.0, pair.1, value) })
}

// Rule 5. No readings are ambiguous if each sensor's tolerance is at or below the noise limit.
pub proof fn noise_limit_is_safe(unfolder: Unfolder, periods: [Int], readings: [Int], limit: Int) {
  require readings.size == unfolder.sensors.size, periods.size == readings.size
  require unfold.noise_limit(periods, unfolder.range) returns found and found == limit
  require every i, sensor in unfolder.sensors {
    sensor.period == periods[i] and sensor.tolerance <= limit
  }

  claim unfolder.resolve(readings) is not :ambiguous

  search.more_noise_stays_ambiguous(unfolder.observation(readings), rules.all_with(periods, limit))
}

// Rule 6. A set gets the same answer among many as it does alone.
pub fn same_among_many(unfolder: Unfolder, readings: [i16], count: Size, number: Size) -> Bool {
  require readings.size == count * unfolder.sensors.size, number < count

  claim result
  claim never panics except ["deep recursion"]
  claim terminates

  var answers = List<Answer>.filled(count, :conflict)
  unfolder.resolve_all(readings, edit answers, answer => answer)

  size = unfolder.sensors.size
  set = readings.chunk(number, size).map(reading => Int(reading))
  spec seen = rules.set_at(unfolder.sensors, unfolder.range, readings, number)
  alone = unfolder.resolve(set)
  proof rules.answer_is_unique(seen, answers[number], seen, alone, unfolder.marker)
  answers[number] == alone
}

// Rule 7. A set is called missing just when a marker is named, and one of its readings equals it.
pub proof fn missing_means_marked(unfolder: Unfolder, readings: [Int]) {
  require readings.size == unfolder.sensors.size

  claim (unfolder.resolve(readings) is :missing)
    == (unfolder.marker is some(marker) and readings.has(marker))
}

// Rule 8. Naming a marker never changes the answer for a set that doesn't hold it.
pub proof fn other_sets_are_unchanged(
  unmarked: Unfolder,
  marked: Unfolder,
  marker: Int,
  readings: [Int],
) {
  spec seen = unmarked.observation(readings)

  require unmarked.sensors == marked.sensors, unmarked.range == marked.range
  require unmarked.marker is none, marked.marker == marker
  require readings.size == unmarked.sensors.size, not readings.has(marker)

  claim marked.resolve(readings) == unmarked.resolve(readings)

  rules.answer_is_unique(seen, marked.resolve(readings), seen, unmarked.resolve(readings), marker)
}
