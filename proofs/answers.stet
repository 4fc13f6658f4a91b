// Why a set of readings has only one right answer.

import ../guesses { Guess }
import ../rules { Observation }
import ../unfold { Answer, Range }

// The answer depends on nothing but which values fit, and whether a reading is missing.
pub proof fn answer_is_unique(
  one: Observation,
  answer: Answer,
  other: Observation,
  same: Answer,
  marker: Int?,
) {
  require one.has_marked_answer(marker, answer), other.has_marked_answer(marker, same)
  require one.is_missing(marker) == other.is_missing(marker)
  require every value: Int { one.fits(value) == other.fits(value) }

  claim answer == same

  if answer is :within(found) { prove one.fits(found.low) and one.fits(found.high) }
  if same is :within(found) { prove other.fits(found.low) and other.fits(found.high) }
}

// The same holds with a guess.
pub proof fn guided_answer_is_unique(
  one: Observation,
  answer: Answer,
  other: Observation,
  same: Answer,
  marker: Int?,
  guess: Guess,
) {
  require one.has_guided_answer(marker, guess, answer), other.has_guided_answer(marker, guess, same)
  require one.is_missing(marker) == other.is_missing(marker)
  require every value: Int { one.fits(value) == other.fits(value) }

  claim answer == same

  prove every run: Range { one.is_near(guess, run) == other.is_near(guess, run) }

  if not one.is_decided_by(marker, guess) { answer_is_unique(one, answer, other, same, marker) }
}
