// What the right answer is. The package's claims are made in these terms, which call none of its
// code.

import ./guesses { Guess, Guesses }
import ./unfold { Answer, Range, Sensor }

pub spec fn is_valid(sensor: Sensor) -> Bool {
  2 <= sensor.period <= 1 << 60 and sensor.tolerance >= 0
}

pub spec fn is_valid_range(range: Range) -> Bool {
  -(1 << 60) <= range.low <= range.high <= 1 << 60
}

pub spec fn is_part_of(part: Range, whole: Range) -> Bool {
  whole.low <= part.low <= part.high <= whole.high
}

pub spec fn is_valid_setup(sensors: [Sensor], range: Range) -> Bool {
  sensors.size > 0 and is_valid_range(range) and every sensor in sensors { is_valid(sensor) }
}

// Whether a value is within the sensor's tolerance of its reading, give or take whole periods.
pub spec fn allows(sensor: Sensor, reading: Int, value: Int) -> Bool {
  sensor.period > 0
    and (reading + sensor.tolerance - value).floor_mod(sensor.period) <= 2 * sensor.tolerance
}

// One reading from each sensor, of a value that should be in the range.
pub spec data Observation { sensors: List<Sensor>, range: Range, readings: List<Int> }

pub spec fn Observation.fits(self, value: Int) -> Bool {
  @range.low <= value <= @range.high
    and @readings.size == @sensors.size
    and every i in 0..@sensors.size { allows(@sensors[i], @readings[i], value) }
}

// Two values fit, and one between them doesn't.
pub spec fn Observation.is_ambiguous(self) -> Bool {
  any low: Int {
    @fits(low) and any high: Int {
      @fits(high) and any gap in low..high { not @fits(gap) }
    }
  }
}

// What the readings say, taking none of them as missing.
pub spec fn Observation.has_answer(self, answer: Answer) -> Bool {
  match answer {
    :within(found) => found.low <= found.high
      and every value: Int { @fits(value) == (found.low <= value <= found.high) }
    :ambiguous => @is_ambiguous()
    :conflict => every value: Int { not @fits(value) }
    :missing | :chosen(_) => false
  }
}

pub spec fn Observation.is_missing(self, marker: Int?) -> Bool {
  marker is some(named) and any i in 0..@readings.size { @readings[i] == named }
}

// The right answer for a caller who may have named a marker.
pub spec fn Observation.has_marked_answer(self, marker: Int?, answer: Answer) -> Bool {
  if @is_missing(marker) { answer is :missing } else { @has_answer(answer) }
}

// A whole unbroken run of values that fit.
pub spec fn Observation.is_candidate(self, run: Range) -> Bool {
  run.low <= run.high
    and not @fits(run.low - 1)
    and not @fits(run.high + 1)
    and every value in run.low..run.high + 1 { @fits(value) }
}

// A candidate that has a value within the spread of the guess.
pub spec fn Observation.is_near(self, guess: Guess, run: Range) -> Bool {
  @is_candidate(run) and run.low - guess.spread <= guess.value <= run.high + guess.spread
}

pub spec fn Observation.is_only_near(self, guess: Guess, run: Range) -> Bool {
  @is_near(guess, run) and every other: Range { other == run or not @is_near(guess, other) }
}

// Whether the guess changes the answer.
pub spec fn Observation.is_decided_by(self, marker: Int?, guess: Guess) -> Bool {
  not @is_missing(marker)
    and marker != guess.value
    and @is_ambiguous()
    and any run: Range { @is_only_near(guess, run) }
}

// The right answer for a caller who may also have a guess.
pub spec fn Observation.has_guided_answer(
  self,
  marker: Int?,
  guess: Guess?,
  answer: Answer,
) -> Bool {
  if guess is some(given) and @is_decided_by(marker, given) {
    answer is :chosen(run) and @is_only_near(given, run)
  } else {
    @has_marked_answer(marker, answer)
  }
}

// The value is in range, and fits the reading at `index`.
pub spec fn Observation.fits_one(self, index: Int, value: Int) -> Bool {
  @range.low <= value <= @range.high
    and 0 <= index < @sensors.size == @readings.size
    and allows(@sensors[index], @readings[index], value)
}

// These two sensors don't conflict by themselves.
pub spec fn Observation.both_fit(self, one: Int, other: Int) -> Bool {
  any value: Int { @fits_one(one, value) and @fits_one(other, value) }
}

// The value is in range, and fits every reading but the one at `left_out`.
pub spec fn Observation.fits_without(self, left_out: Int, value: Int) -> Bool {
  @range.low <= value <= @range.high
    and @readings.size == @sensors.size
    and every i in 0..@sensors.size { i == left_out or allows(@sensors[i], @readings[i], value) }
}

pub spec fn Observation.others_fit(self, left_out: Int) -> Bool {
  any value: Int { @fits_without(left_out, value) }
}

// The readings conflict, and the others fit without this sensor's.
pub spec fn Observation.may_blame(self, marker: Int?, index: Int) -> Bool {
  0 <= index < @sensors.size and @has_marked_answer(marker, :conflict) and @others_fit(index)
}

// Shorter periods come first, then smaller tolerances, and then smaller remainders.
pub spec fn Observation.rank(self, index: Int) -> (Int, Int, Int) {
  require 0 <= index < @sensors.size, index < @readings.size, @sensors[index].period > 0

  sensor = @sensors[index]
  (sensor.period, sensor.tolerance, @readings[index].floor_mod(sensor.period))
}

// The suspect is the first in rank of the sensors that may be blamed, if there are any.
pub spec fn Observation.has_suspect(self, marker: Int?, suspect: Int?) -> Bool {
  require @readings.size == @sensors.size, is_valid_setup(@sensors, @range)

  if suspect is some(named) {
    @may_blame(marker, named)
      and every i in 0..@sensors.size { not @may_blame(marker, i) or @rank(named) <= @rank(i) }
  } else {
    every i in 0..@sensors.size { not @may_blame(marker, i) }
  }
}

// The observation of one set, among many whose readings follow one another.
pub spec fn set_at(sensors: [Sensor], range: Range, readings: [i16], number: Int) -> Observation {
  claim result.sensors == sensors and result.range == range and result.readings.size == sensors.size

  set = range_list(0, sensors.size).map(i => Int(readings.get(number * sensors.size + i) else 0))
  Observation { sensors, range, readings: set }
}

// The guess for one set of a sweep.
pub spec fn nth_guess(guesses: Guesses, number: Int) -> Guess {
  Guess { value: guesses.values.get(number) else 0, spread: guesses.spread }
}

// The same, for a sweep that may have no guesses.
pub spec fn guess_at(guesses: Guesses?, number: Int) -> Guess? { nth_guess(try guesses, number) }

// The result is what `convert` makes of the right answer.
pub spec fn is_converted<T>(
  stored: T,
  seen: Observation,
  marker: Int?,
  guess: Guess?,
  convert: pure fn(Answer) -> T,
) -> Bool {
  any answer: Answer {
    seen.has_guided_answer(marker, guess, answer) and identical(stored, convert(answer))
  }
}

pub spec fn can_be_ambiguous(sensors: [Sensor], range: Range) -> Bool {
  any readings: List<Int> { Observation { sensors, range, readings }.is_ambiguous() }
}

pub spec fn Observation.has_two_near(self, guess: Guess) -> Bool {
  any one: Range {
    @is_near(guess, one) and any other: Range { other != one and @is_near(guess, other) }
  }
}

// Whether any readings and any guess with this spread leave two candidates near.
pub spec fn two_can_be_near(sensors: [Sensor], range: Range, spread: Int) -> Bool {
  any readings: List<Int> {
    any guess: Guess {
      guess.spread == spread and Observation { sensors, range, readings }.has_two_near(guess)
    }
  }
}

// A sensor for each period, all with the same tolerance.
pub spec fn all_with(periods: [Int], tolerance: Int) -> [Sensor] {
  claim result.size == periods.size
  claim every i in 0..periods.size { result[i] == Sensor { period: periods[i], tolerance } }

  periods.map(period => Sensor { period, tolerance })
}
