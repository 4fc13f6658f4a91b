// What a caller roughly knows about the true values.

import ./proofs/candidates
import ./search { ValidRange }
import ./unfold { Range }

// The spread is how far off the value may be.
pub data Guess { value: Int, spread: Int where it >= 0 }

// The values in the range that are near the guess, if there are any.
internal fn Guess.near_part(self, range: ValidRange) -> ValidRange? {
  spec near = candidates.near_part(range, self)

  claim if result is some(part) { part == near } else { near.low > near.high }

  // Saturating loses nothing, since no range reaches the ends of an Int.
  low = max(@value.saturating_sub(@spread), range.low)
  high = min(@value.saturating_add(@spread), range.high)
  ValidRange.of(Range { low, high })
}

// One guess for each set of a sweep.
pub data Guesses { values: [i16], spread: Int where it >= 0 }

internal inline fn Guesses.at(self, number: Size) -> Guess {
  Guess { value: @values[number], spread: @spread }
}

internal inline fn Guesses.part(self, start: Size, count: Size) -> Guesses {
  Guesses { values: @values[start..start + count], spread: @spread }
}
