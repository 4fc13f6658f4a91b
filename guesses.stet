// What a caller roughly knows about the true values, and the candidate that it leads to.

import ./proofs/candidates
import ./rules { Observation }
import ./unfold { Range, Sensor }
import ./windows { ValidRange, has_gaps, intersection, next_window }

// The spread is how far off the value may be.
pub data Guess { value: Int, spread: Int where it >= 0 }

// The values in the range that are near the guess, if there are any.
internal fn Guess.near_part(self, range: ValidRange) -> ValidRange? {
  spec near = candidates.near_part(range, self)

  claim if result is some(part) { part == near } else { near.low > near.high }

  // Saturating loses nothing, since no range reaches the ends of an Int.
  low = max(@value.saturating_sub(@spread), range.low)
  high = min(@value.saturating_add(@spread), range.high)
  ValidRange.of(Range { low, high })
}

// One guess for each set of a sweep.
pub data Guesses { values: [i16], spread: Int where it >= 0 }

internal inline fn Guesses.at(self, number: Size) -> Guess {
  Guess { value: @values[number], spread: @spread }
}

internal inline fn Guesses.part(self, start: Size, count: Size) -> Guesses {
  Guesses { values: @values[start..start + count], spread: @spread }
}

// The whole run of values that fit, around one that does.
internal fn candidate_around(
  sensors: [Sensor],
  range: Range,
  readings: [Int],
  value: Int,
) -> Range {
  spec seen = Observation { sensors, range, readings }
  proved require rules.is_valid_setup(sensors, range) and seen.fits(value)

  claim seen.is_candidate(result) and result.low <= value <= result.high
  claim never panics

  var run = range
  for i, sensor in sensors {
    invariant candidates.is_run_around(seen, value, run, i)

    if has_gaps(sensor) {
      run = intersection(run, next_window(sensor, readings[i], value))
    }
  }

  run
}
