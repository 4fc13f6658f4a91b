// Why looking only at the values near a guess tells how many candidates are near it.

import ../guesses { Guess }
import ../rules { Observation }
import ../unfold { Answer, Range }

// The values in the range that are near the guess. If none are, low is above high.
pub spec fn near_part(range: Range, guess: Guess) -> Range {
  Range {
    low: max(range.low, guess.value - guess.spread),
    high: min(range.high, guess.value + guess.spread),
  }
}

pub spec fn narrowed(seen: Observation, guess: Guess) -> Observation {
  Observation { ..seen, range: near_part(seen.range, guess) }
}

pub proof fn narrowed_fits(seen: Observation, guess: Guess) {
  claim every value: Int {
    narrowed(seen, guess).fits(value)
      == (seen.fits(value) and guess.value - guess.spread <= value <= guess.value + guess.spread)
  }
}

spec fn run_start(seen: Observation, value: Int) -> Int {
  require seen.fits(value)
  decreases value - seen.range.low

  claim seen.range.low <= result <= value and not seen.fits(result - 1)
  claim every other in result..value + 1 { seen.fits(other) }

  if seen.fits(value - 1) { run_start(seen, value - 1) } else { value }
}

spec fn run_end(seen: Observation, value: Int) -> Int {
  require seen.fits(value)
  decreases seen.range.high - value

  claim value <= result <= seen.range.high and not seen.fits(result + 1)
  claim every other in value..result + 1 { seen.fits(other) }

  if seen.fits(value + 1) { run_end(seen, value + 1) } else { value }
}

// Each value that fits is in a candidate.
pub spec fn around(seen: Observation, value: Int) -> Range {
  require seen.fits(value)

  claim seen.is_candidate(result) and result.low <= value <= result.high

  Range { low: run_start(seen, value), high: run_end(seen, value) }
}

// The first `count` sensors allow the values in the run, and no value fits just outside it.
pub spec fn is_run_around(seen: Observation, middle: Int, run: Range, count: Int) -> Bool {
  seen.range.low <= run.low <= middle <= run.high <= seen.range.high
    and not seen.fits(run.low - 1)
    and not seen.fits(run.high + 1)
    and every value in run.low..run.high + 1 {
      every i in 0..count { rules.allows(seen.sensors[i], seen.readings[i], value) }
    }
}

pub proof fn are_apart(seen: Observation, one: Range, other: Range) {
  require seen.is_candidate(one), seen.is_candidate(other)

  claim one == other or one.high + 1 < other.low or other.high + 1 < one.low
}

// The value of a candidate that's nearest to the guess.
pub spec fn nearest(run: Range, guess: Guess) -> Int { min(max(guess.value, run.low), run.high) }

// `choice` is the only near candidate, or none if there isn't exactly one.
pub spec fn is_choice(seen: Observation, guess: Guess, choice: Range?) -> Bool {
  if choice is some(run) {
    seen.is_only_near(guess, run)
  } else {
    every run: Range { not seen.is_only_near(guess, run) }
  }
}

pub proof fn one_is_near(seen: Observation, guess: Guess, part: Range, run: Range) {
  require narrowed(seen, guess).has_answer(:within(part))
  require seen.is_candidate(run), run.low <= part.low <= run.high

  claim seen.is_only_near(guess, run)

  narrowed_fits(seen, guess)
  prove narrowed(seen, guess).fits(part.low)
  prove every other: Range {
    if seen.is_near(guess, other) { other == run }
  }
}

pub proof fn none_is_chosen(seen: Observation, guess: Guess, answer: Answer) {
  require narrowed(seen, guess).has_answer(answer), answer is not :within(_)

  claim is_choice(seen, guess, none)

  prove every run: Range { not seen.is_only_near(guess, run) } by {
    if seen.is_only_near(guess, run) {
      holds_all_near(seen, guess, run)
      prove narrowed(seen, guess).fits(nearest(run, guess))
    }
  }
}

pub proof fn holds_all_near(seen: Observation, guess: Guess, run: Range) {
  require seen.is_only_near(guess, run)

  claim every value: Int {
    if seen.fits(value) and guess.value - guess.spread <= value <= guess.value + guess.spread {
      run.low <= value <= run.high
    }
  } by {
    prove seen.is_near(guess, around(seen, value))
  }
}
