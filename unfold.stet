// Recovers a large measurement from several noisy readings that wrap around.
//
// A value fits a reading if it's within the sensor's tolerance of that reading, give or take whole
// periods. An Unfolder finds the values in its range that fit all of the readings.

pub module

import ./ambiguity
import ./guesses { Guesses, candidate_around }
import ./lanes
import ./phases { Formula }
import ./proofs/candidates
import ./proofs/multiples
import ./proofs/sweeps
import ./rules { guess_at, is_valid_setup }
import ./search { Plan }
import ./suspects
import ./windows { ValidRange }

// Claims describe the answers in terms of these. A caller only needs them for proofs.
pub type Observation = rules.Observation
pub type Guess = guesses.Guess

// The largest period, and the farthest that a range can reach from 0. The search adds up several
// such numbers, and the sum has to fit in 64 bits.
pub const max_magnitude = 1 << 60

// `resolve_all` hands out this many sets at a time, which is enough work to be worth a thread.
const sets_for_a_core = 1 << 14

// A sensor's readings repeat every `period` units, and are off by at most `tolerance` either way.
pub data Sensor { period: Int, tolerance: Int }

// Both ends are included.
pub data Range { low: Int, high: Int }

pub type Answer =
  | within(Range)  // These values fit the readings, and no others do.
  | ambiguous      // Two values fit, and one between them doesn't.
  | conflict       // No value fits.
  | missing        // A reading is the marker for missing data.
  | chosen(Range)  // The readings are ambiguous, but only this run of values is near the guess.

// The number in a case is the sensor's position in its list.
pub type SetupError = no_sensors | bad_period(Size) | bad_tolerance(Size) | bad_range

SetupError is Shown {
  fn text(self) -> Text {
    match self {
      :no_sensors => "there are no sensors"
      :bad_period(index) => "the period of sensor {index} isn't from 2 to 2^60"
      :bad_tolerance(index) => "the tolerance of sensor {index} is negative"
      :bad_range => "the range is empty, or reaches farther than 2^60 from 0"
    }
  }
}

pub type Unfolder {
  pub readonly sensors: List<Sensor>,
  pub readonly range: Range,
  pub readonly marker: Int?,
  method: Method,
} where method.takes(sensors.size) and -max_magnitude <= range.low <= range.high <= max_magnitude
  claim is_valid_setup(@sensors, @range) and @method.is_for(@sensors, @range)

// Each count of sensors has its own formula, so that the loops over them are unrolled.
type Method = two(Formula<1>) | three(Formula<2>) | four(Formula<3>) | search(Plan) | whole_range

fn Method.takes(self, count: Size) -> Bool {
  match self {
    :two(_) => count == 2
    :three(_) => count == 3
    :four(_) => count == 4
    :search(_) | :whole_range => true
  }
}

spec fn Method.is_for(self, sensors: [Sensor], range: Range) -> Bool {
  match self {
    :two(formula) => formula.is_for(sensors, range)
    :three(formula) => formula.is_for(sensors, range)
    :four(formula) => formula.is_for(sensors, range)
    :search(plan) => plan.is_for(sensors, range)
    :whole_range => not sensors.any(windows.has_gaps)
  }
}

fn Method.new(sensors: [Sensor], range: Range) -> Method {
  proved require is_valid_setup(sensors, range)

  claim result.takes(sensors.size) and result.is_for(sensors, range)
  claim never panics
  claim terminates

  if sensors.size == 2 and Formula<1>.new(sensors, range) is some(formula) { return :two(formula) }
  if sensors.size == 3 and Formula<2>.new(sensors, range) is some(formula) {
    return :three(formula)
  }

  if sensors.size == 4 and Formula<3>.new(sensors, range) is some(formula) { return :four(formula) }
  if search.prepare(sensors, range) is some(plan) { :search(plan) } else { :whole_range }
}

// Studies the sensors once, for true values that lie in the range. A reading that equals the marker
// is missing, so choose one that no sensor gives.
pub fn Unfolder.new(sensors: [Sensor], range: Range, marker: Int? = none) -> Unfolder
    fails SetupError {
  claim succeeds == is_valid_setup(sensors, range)
  claim if succeeds {
    result.sensors == sensors and result.range == range and result.marker == marker
  }

  claim never panics
  claim terminates

  check_setup(sensors, range)
  Unfolder { sensors, range, marker, method: Method.new(sensors, range) }
}

// Takes one reading from each sensor, in the order that the sensors were given. Unless a reading is
// the marker, only its remainder matters, so it may be signed or unsigned.
pub fn Unfolder.resolve(self, readings: [Int]) -> Answer {
  require readings.size == @sensors.size

  claim @observation(readings).has_marked_answer(@marker, result)
  claim never allocates
  claim never panics except ["deep recursion"]
  claim terminates

  if holds(readings, @marker) { :missing } else { @resolve_present(readings, @range) }
}

// Like `resolve`, but if the readings are ambiguous, and just one unbroken run of the values that
// fit comes within `spread` of the guess, all of that run is chosen. The marker means no guess.
pub fn Unfolder.resolve_with_guess(self, readings: [Int], guess: Int, spread: Int) -> Answer {
  require readings.size == @sensors.size, spread >= 0

  claim @observation(readings).has_guided_answer(@marker, Guess { value: guess, spread }, result)
  claim never allocates
  claim never panics except ["deep recursion"]
  claim terminates

  @guided(readings, Guess { value: guess, spread }, @resolve(readings))
}

// What becomes of the readings' own answer, if there's a guess.
inline fn Unfolder.guided(self, readings: [Int], guess: Guess?, answer: Answer) -> Answer {
  proved require readings.size == @sensors.size
  proved require @observation(readings).has_marked_answer(@marker, answer)

  claim @observation(readings).has_guided_answer(@marker, guess, result)

  if answer is :ambiguous and guess is some(given) and @marker != given.value {
    if @only_near(readings, given) is some(run) { return :chosen(run) }
  }

  answer
}

// Returns none unless exactly one candidate is near. Each one that's near leaves its own run in the
// near part of the range, so only that part is searched.
fn Unfolder.only_near(self, readings: [Int], guess: Guess) -> Range? {
  spec seen = @observation(readings)
  proved require readings.size == @sensors.size

  claim candidates.is_choice(seen, guess, result)

  near = if guess.near_part(@range) is some(part) {
    @resolve_present(readings, part)
  } else {
    :conflict
  }

  :within(values) = near else {
    proof candidates.none_is_chosen(seen, guess, near)
    return none
  }

  run = candidate_around(@sensors, @range, readings, values.low)
  proof candidates.one_is_near(seen, guess, values, run)
  run
}

inline fn holds(readings: [Int], marker: Int?) -> Bool {
  marker is some(named) and readings.any(reading => reading == named)
}

// Takes none of the readings as missing, and only looks at the values in `range`.
inline fn Unfolder.resolve_present(self, readings: [Int], range: ValidRange) -> Answer {
  require readings.size == @sensors.size
  proved require rules.is_part_of(range, @range)

  claim Observation { sensors: @sensors, range, readings }.has_answer(result)

  match @method {
    :two(formula) => formula.resolve(readings, range)
    :three(formula) => formula.resolve(readings, range)
    :four(formula) => formula.resolve(readings, range)
    :search(plan) => plan.resolve(readings, range)
    :whole_range => :within(range)
  }
}

// If the readings conflict, returns the position of a sensor without which the others fit some
// value in the range, if there is one. It's only a hint, since a true value that's out of range
// makes conflicts too. This may study the sensors again for each one that it leaves out.
pub fn Unfolder.suspect(self, readings: [Int]) -> Size? {
  require readings.size == @sensors.size

  claim @observation(readings).has_suspect(@marker, result)
  claim never panics except ["deep recursion"]
  claim terminates

  answer = @resolve(readings)
  prove if answer is :within(found) { @observation(readings).fits(found.low) }
  if answer is :conflict { suspects.find(@sensors, @range, readings) } else { none }
}

// Resolves many sets, whose readings follow one another in `readings`, and stores what `convert`
// makes of each answer. The answers are those of `resolve`, but it uses vectors and all the cores.
pub fn Unfolder.resolve_all<T: Owned>(
  self,
  readings: [i16],
  edit results: [T],
  convert: pure fn(Answer) -> T,
) {
  require readings.size == results.size * @sensors.size

  claim every k in 0..results.size {
    rules.is_converted(results[k], @set_at(readings, k), @marker, none, convert)
  }

  @resolve_sweep(readings, none, edit results, convert)
}

// Like `resolve_all`, but the answers are those of `resolve_with_guess`, with a guess for each set.
pub fn Unfolder.resolve_all_with_guesses<T: Owned>(
  self,
  readings: [i16],
  guesses: [i16],
  spread: Int,
  edit results: [T],
  convert: pure fn(Answer) -> T,
) {
  require readings.size == results.size * @sensors.size, guesses.size == results.size, spread >= 0

  claim every k in 0..results.size {
    guess = Guess { value: guesses[k], spread }
    rules.is_converted(results[k], @set_at(readings, k), @marker, guess, convert)
  }

  @resolve_sweep(readings, Guesses { values: guesses, spread }, edit results, convert)
}

fn Unfolder.resolve_sweep<T: Owned>(
  self,
  readings: [i16],
  guesses: Guesses?,
  edit results: [T],
  convert: pure fn(Answer) -> T,
) {
  require readings.size == results.size * @sensors.size
  proved require if guesses is some(given) { given.values.size == results.size }

  claim every k in 0..results.size {
    rules.is_converted(results[k], @set_at(readings, k), @marker, guess_at(guesses, k), convert)
  }

  size = @sensors.size
  results.parallel_chunks(sets_for_a_core, (start, edit part) => {
    proof sweeps.part_has_same_sets(@sensors, @range, readings, start, part.size)
    sets = readings[start * size..(start + part.size) * size]
    @resolve_part(sets, guesses?.part(start, part.size), edit part, convert)
  })
}

fn Unfolder.resolve_part<T: Owned>(
  self,
  readings: [i16],
  guesses: Guesses?,
  edit results: [T],
  convert: pure fn(Answer) -> T,
) {
  require readings.size == results.size * @sensors.size
  proved require if guesses is some(given) { given.values.size == results.size }

  claim every k in 0..results.size {
    rules.is_converted(results[k], @set_at(readings, k), @marker, guess_at(guesses, k), convert)
  }

  is_done = match @method {
    :two(formula) =>
      lanes.try_resolve_all(formula, @marker, readings, guesses, edit results, convert)
    :three(formula) =>
      lanes.try_resolve_all(formula, @marker, readings, guesses, edit results, convert)
    :four(formula) =>
      lanes.try_resolve_all(formula, @marker, readings, guesses, edit results, convert)
    :search(_) | :whole_range => false
  }

  if is_done { return }

  // Each call gets its own copy of the loop, so that a sweep only pays for what it has.
  if guesses is not none {
    @resolve_each(@marker, readings, guesses, edit results, convert)
  } else if @marker is none {
    @resolve_each(none, readings, none, edit results, convert)
  } else {
    @resolve_each(@marker, readings, none, edit results, convert)
  }
}

inline fn Unfolder.resolve_each<T: Owned>(
  self,
  marker: Int?,
  readings: [i16],
  guesses: Guesses?,
  edit results: [T],
  convert: pure fn(Answer) -> T,
) {
  require readings.size == results.size * @sensors.size
  proved require marker == @marker
  proved require if guesses is some(given) { given.values.size == results.size }

  claim every k in 0..results.size {
    rules.is_converted(results[k], @set_at(readings, k), marker, guess_at(guesses, k), convert)
  }

  var set = List.filled(@sensors.size, 0)
  for number in 0..results.size {
    invariant set.size == @sensors.size
    invariant every k in 0..number {
      rules.is_converted(results[k], @set_at(readings, k), marker, guess_at(guesses, k), convert)
    }

    proof multiples.product_grows(number + 1, results.size, set.size)
    for i, reading in readings.chunk(number, set.size) { set[i] = reading }
    prove @observation(set) == @set_at(readings, number)
    answer = if holds(set, marker) { :missing } else { @resolve_present(set, @range) }
    results[number] = convert(@guided(set, guesses?.at(number), answer))
  }
}

pub spec fn Unfolder.observation(self, readings: [Int]) -> Observation {
  Observation { sensors: @sensors, range: @range, readings }
}

pub spec fn Unfolder.set_at(self, readings: [i16], number: Int) -> Observation {
  rules.set_at(@sensors, @range, readings, number)
}

// Whether any readings at all would be ambiguous. This is a search, so ask it once.
pub fn Unfolder.can_be_ambiguous(self) -> Bool {
  claim result == rules.can_be_ambiguous(@sensors, @range)
  claim never panics except ["deep recursion"]
  claim terminates

  ambiguity.can_be_ambiguous(@sensors, @range)
}

// Returns the largest spread at which two candidates can never both be near a guess. Returns none
// if any spread will do, because no readings are ambiguous. This is a search, so ask it once.
pub fn Unfolder.spread_limit(self) -> Int? {
  claim (result is not none) == rules.can_be_ambiguous(@sensors, @range)
  claim if result is some(limit) {
    limit >= 0
      and not rules.two_can_be_near(@sensors, @range, limit)
      and rules.two_can_be_near(@sensors, @range, limit + 1)
  }

  claim never panics except ["deep recursion"]
  claim terminates

  if not @can_be_ambiguous() { return none }

  // Only the distance between two candidates matters, so the values that are near a guess may as
  // well be at the bottom of the range. From this spread up, they'd be all of it.
  covering = (@range.high - @range.low + 1) / 2
  safe = covering.partition_point(spread => {
    not ambiguity.can_be_ambiguous(@sensors, Range { ..@range, high: @range.low + 2 * spread })
  })

  // One value is never ambiguous, so 0 is safe. The search tried both sides of the limit.
  prove safe > 0
  proof ambiguity.near_pair_is_ambiguity(@sensors, @range, safe - 1)
  proof ambiguity.near_pair_is_ambiguity(@sensors, @range, safe)
  safe - 1
}

// Returns the largest tolerance, the same for every sensor, up to which no readings are ambiguous.
// Returns none if even exact readings can be, because the range is longer than the common period.
// The limit stays under half the shortest period, so that every sensor rules out something.
pub fn noise_limit(periods: [Int], range: Range) -> Int? fails SetupError {
  claim succeeds == is_valid_setup(rules.all_with(periods, 0), range)
  claim if succeeds and result is some(limit) {
    limit >= 0
      and (every period in periods { 2 * limit + 1 < period })
      and not rules.can_be_ambiguous(rules.all_with(periods, limit), range)
  }

  // It's the largest, since the next tolerance can be ambiguous, or leaves a sensor with no gaps.
  claim if succeeds {
    next = (result else -1) + 1
    rules.can_be_ambiguous(rules.all_with(periods, next), range)
      or any period in periods { 2 * next + 1 >= period }
  }

  claim never panics except ["deep recursion"]
  claim terminates

  check_setup(with_tolerance(periods, 0), range)

  // Past these tolerances, the shortest sensor would rule out nothing. Among them, more noise never
  // removes an ambiguity, so the safe ones come first.
  tolerances = (try periods.min()) / 2
  safe = tolerances.partition_point(tolerance => {
    not ambiguity.can_be_ambiguous(with_tolerance(periods, tolerance), range)
  })

  if safe == 0 { none } else { safe - 1 }
}

// Returns a sensor for each period.
pub fn with_tolerance(periods: [Int], tolerance: Int) -> List<Sensor> {
  claim result == rules.all_with(periods, tolerance)

  periods.map(period => Sensor { period, tolerance })
}

fn check_setup(sensors: [Sensor], range: Range) fails SetupError {
  claim succeeds == is_valid_setup(sensors, range)

  if sensors.is_empty() { fail :no_sensors }
  for index, sensor in sensors {
    if not (2 <= sensor.period <= max_magnitude) { fail :bad_period(index) }
    if sensor.tolerance < 0 { fail :bad_tolerance(index) }
  }

  if not (-max_magnitude <= range.low <= range.high <= max_magnitude) { fail :bad_range }
}
