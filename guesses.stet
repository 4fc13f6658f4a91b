// What a caller roughly knows about the true values.

import ./modular { Natural }
import ./search { ValidRange }
import ./unfold { Range }

// The spread is how far off the value may be.
pub data Guess { value: Int, spread: Natural }

// The values in the range that are near the guess, if there are any.
internal fn Guess.near_part(self, range: ValidRange) -> ValidRange? {
  // Saturating loses nothing, since no range reaches the ends of an Int.
  low = max(@value.saturating_sub(@spread), range.low)
  high = min(@value.saturating_add(@spread), range.high)
  ValidRange.of(Range { low, high })
}
