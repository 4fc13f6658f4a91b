// Lemmas for code that goes up through the repeats of one window, and adds each to its answer.

import ../guesses { Guess }
import ../rules { Observation }
import ../unfold { Answer, Range }
import ./candidates { narrowed, near_part }

// The answer once another part is found. A part is empty if its low is above its high.
pub spec fn with_part(answer: Answer, part: Range) -> Answer {
  if part.low > part.high {
    answer
  } else if answer is :conflict {
    :within(part)
  } else {
    :ambiguous
  }
}

// `part` has exactly the values that fit in the window that begins at `start`.
pub spec fn is_part(seen: Observation, part: Range, start: Int, width: Int) -> Bool {
  every value: Int {
    (part.low <= value <= part.high) == (start <= value <= start + width and seen.fits(value))
  }
}

// The answer is right for the values below `start`, and all the others that fit are in the window
// that begins there, or in its repeats.
pub spec fn has_reached(
  seen: Observation,
  answer: Answer,
  start: Int,
  width: Int,
  stride: Int,
) -> Bool {
  opaque

  0 <= width
    and width + 1 < stride
    and not seen.fits(start - 1)
    and (every value: Int {
      if value >= start and seen.fits(value) { (value - start).floor_mod(stride) <= width }
    })
    and match answer {
      :within(found) => found.low <= found.high and found.high + 1 < start and every value: Int {
        (value < start and seen.fits(value)) == (found.low <= value <= found.high)
      }
      :ambiguous => seen.is_ambiguous()
      :conflict => every value: Int { value >= start or not seen.fits(value) }
      :missing | :chosen(_) => false
    }
}

pub proof fn begin(seen: Observation, start: Int, width: Int, stride: Int) {
  require 0 <= width, width + 1 < stride
  require every value: Int {
    if seen.fits(value) {
      value >= start and (value - start).floor_mod(stride) <= width
    }
  }

  claim has_reached(seen, :conflict, start, width, stride)
}

pub proof fn step(
  seen: Observation,
  answer: Answer,
  part: Range,
  start: Int,
  width: Int,
  stride: Int,
) {
  require has_reached(seen, answer, start, width, stride), is_part(seen, part, start, width)

  claim has_reached(seen, with_part(answer, part), start + stride, width, stride)

  if part.low <= part.high {
    prove start <= part.low and seen.fits(part.low) and part.high <= start + width
    if answer is :within(found) {
      prove seen.fits(found.high) and not seen.fits(found.high + 1)
    }
  }
}

pub proof fn finish(seen: Observation, answer: Answer, start: Int, width: Int, stride: Int) {
  require has_reached(seen, answer, start, width, stride)
  require start > seen.range.high or answer is :ambiguous

  claim seen.has_answer(answer)
}

// Counting the candidates, and those that are near a guess.

// `found` is a near candidate if there is one, and otherwise any candidate.
pub spec data Count { all: Int, near: Int, found: Range }

pub spec fn Count.plus(self, part: Range, guess: Guess) -> Count {
  if part.low > part.high { return self }
  is_near = part.low - guess.spread <= guess.value <= part.high + guess.spread
  found = if is_near or @near == 0 { part } else { @found }
  Count { all: @all + 1, near: @near + Int(is_near), found }
}

spec fn counted(count: Int, found: Range) -> Answer {
  if count == 1 { :within(found) } else if count == 0 { :conflict } else { :ambiguous }
}

// This is two scans at once, of which one only sees the values that are near the guess.
pub spec fn has_counted(
  seen: Observation,
  guess: Guess,
  count: Count,
  start: Int,
  width: Int,
  stride: Int,
) -> Bool {
  opaque

  near = counted(count.near, near_part(count.found, guess))
  0 <= count.near <= count.all
    and has_reached(seen, counted(count.all, count.found), start, width, stride)
    and has_reached(narrowed(seen, guess), near, start, width, stride)
    and (count.all == 0 or seen.is_candidate(count.found))
}

// The count gives the readings' own answer, and says which candidate the guess would choose.
pub spec fn Count.is_right(self, seen: Observation, guess: Guess) -> Bool {
  seen.has_answer(counted(@all, @found))
    and candidates.is_choice(seen, guess, if @near == 1 { @found } else { none })
}

pub proof fn begin_count(
  seen: Observation,
  guess: Guess,
  count: Count,
  start: Int,
  width: Int,
  stride: Int,
) {
  require has_reached(seen, :conflict, start, width, stride), count.all == 0, count.near == 0

  claim has_counted(seen, guess, count, start, width, stride)
}

proof fn part_is_candidate(
  seen: Observation,
  answer: Answer,
  part: Range,
  start: Int,
  width: Int,
  stride: Int,
) {
  require has_reached(seen, answer, start, width, stride), is_part(seen, part, start, width)
  require part.low <= part.high

  claim seen.is_candidate(part)

  prove start <= part.low and seen.fits(part.low) and part.high <= start + width
}

pub proof fn step_count(
  seen: Observation,
  guess: Guess,
  count: Count,
  part: Range,
  start: Int,
  width: Int,
  stride: Int,
) {
  require has_counted(seen, guess, count, start, width, stride), is_part(seen, part, start, width)

  claim has_counted(seen, guess, count.plus(part, guess), start + stride, width, stride)

  all = counted(count.all, count.found)
  near = counted(count.near, near_part(count.found, guess))
  step(seen, all, part, start, width, stride)
  step(narrowed(seen, guess), near, near_part(part, guess), start, width, stride)
  if part.low <= part.high { part_is_candidate(seen, all, part, start, width, stride) }
}

pub proof fn finish_count(
  seen: Observation,
  guess: Guess,
  count: Count,
  start: Int,
  width: Int,
  stride: Int,
) {
  require has_counted(seen, guess, count, start, width, stride), start > seen.range.high

  claim count.is_right(seen, guess)

  near = counted(count.near, near_part(count.found, guess))
  if near is :within(part) {
    candidates.one_is_near(seen, guess, part, count.found)
  } else {
    candidates.none_is_chosen(seen, guess, near)
  }
}
