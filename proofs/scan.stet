// Lemmas for code that goes up through the repeats of one window, and adds each to its answer.

import ../rules { Observation }
import ../unfold { Answer, Range }

// The answer once another part is found. A part is empty if its low is above its high.
pub spec fn with_part(answer: Answer, part: Range) -> Answer {
  if part.low > part.high {
    answer
  } else if answer is :conflict {
    :within(part)
  } else {
    :ambiguous
  }
}

// `part` has exactly the values that fit in the window that begins at `start`.
pub spec fn is_part(seen: Observation, part: Range, start: Int, width: Int) -> Bool {
  every value: Int {
    (part.low <= value <= part.high) == (start <= value <= start + width and seen.fits(value))
  }
}

// The answer is right for the values below `start`, and all the others that fit are in the window
// that begins there, or in its repeats.
pub spec fn has_reached(
  seen: Observation,
  answer: Answer,
  start: Int,
  width: Int,
  stride: Int,
) -> Bool {
  opaque

  0 <= width
    and width + 1 < stride
    and (every value: Int {
      if value >= start and seen.fits(value) { (value - start).floor_mod(stride) <= width }
    })
    and match answer {
      :within(found) => found.low <= found.high and found.high + 1 < start and every value: Int {
        (value < start and seen.fits(value)) == (found.low <= value <= found.high)
      }
      :ambiguous => seen.is_ambiguous()
      :conflict => every value: Int { value >= start or not seen.fits(value) }
      :missing | :chosen(_) => false
    }
}

pub proof fn begin(seen: Observation, start: Int, width: Int, stride: Int) {
  require 0 <= width, width + 1 < stride
  require every value: Int {
    if seen.fits(value) {
      value >= start and (value - start).floor_mod(stride) <= width
    }
  }

  claim has_reached(seen, :conflict, start, width, stride)
}

pub proof fn step(
  seen: Observation,
  answer: Answer,
  part: Range,
  start: Int,
  width: Int,
  stride: Int,
) {
  require has_reached(seen, answer, start, width, stride), is_part(seen, part, start, width)

  claim has_reached(seen, with_part(answer, part), start + stride, width, stride)

  if part.low <= part.high {
    prove start <= part.low and seen.fits(part.low) and part.high <= start + width
    if answer is :within(found) {
      prove seen.fits(found.high) and not seen.fits(found.high + 1)
    }
  }
}

pub proof fn finish(seen: Observation, answer: Answer, start: Int, width: Int, stride: Int) {
  require has_reached(seen, answer, start, width, stride)
  require start > seen.range.high or answer is :ambiguous

  claim seen.has_answer(answer)
}
