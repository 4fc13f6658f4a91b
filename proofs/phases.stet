// Why a formula's answers are right. The lemmas that take `whole` serve 16-bit phases too.

part of phases

const whole_turn: i128 = 1 << 64

// No window that a formula checks begins farther from 0 than this.
const max_start = 3 << 32

// What makes a formula sound.

// The rate is right, and there's a gap between the windows.
pub spec fn Dial.is_round(self) -> Bool {
  0 <= @rate * @period - whole_turn < @period and @width + 1 < @period
}

// The phase of the middle of a unit.
pub spec fn Dial.phase_at(self, distance: Int) -> Int {
  (distance * @rate + @rate / 2).floor_mod(whole_turn)
}

pub spec fn Dial.is_for(self, sensors: [Sensor], origin: Int) -> Bool {
  @index < sensors.size
    and @period == sensors[@index].period
    and @width == 2 * sensors[@index].tolerance
    and @is_round()
    and @lead == @phase_at(@width / 2 - origin)
}

pub spec fn Ratio.exact_head_start(self, last_window: Int) -> Int {
  if @sectors < 1 { 0 } else { (max(-@drift * last_window, 0) + @sectors - 1) / @sectors }
}

// Each sector holds the span of the errors, and the drift over the range.
pub spec fn Ratio.suits(self, base: Int, other: Int, error_span: Int, last_window: Int) -> Bool {
  1 <= @sectors <= other
    and 0 <= @exact_head_start(last_window) <= other
    and (@sectors == 1
      or (@sectors * base == @turns * other + @drift
        and @sectors * (@exact_head_start(last_window) + error_span + 1)
          <= other - max(@drift * last_window, 0)))
}

// How many steps the first `count` terms turn the cycle by, from one window to the next.
spec fn steps_of(ratios: [Ratio], weights: [Int], count: Int) -> Int {
  if count <= 0 or count > ratios.size or count > weights.size { return 0 }
  steps_of(ratios, weights, count - 1) + ratios[count - 1].turns * weights[count - 1]
}

// Whole turns of a sensor's sectors change nothing, and each window is one step past the last.
spec fn are_weights(ratios: [Ratio], weights: [Int], count: Int, cycle: Int) -> Bool {
  cycle >= 1
    and count <= ratios.size
    and count <= weights.size
    and (every i in 0..count {
      0 <= weights[i] < cycle and weights[i] * ratios[i].sectors % cycle == 0
    })
    and (steps_of(ratios, weights, count) - 1) % cycle == 0
}

pub spec fn Formula.last_window<n>(self) -> Int { (@high - @low + @base.width) / @base.period }

pub spec fn Formula.head_start<n>(self, i: Int) -> Int {
  if 0 <= i < n { @ratios[i].exact_head_start(@last_window()) } else { 0 }
}

pub spec fn Formula.has_sound_term<n>(self, i: Int) -> Bool {
  if not (0 <= i < n) { return false }
  term = @terms[i]
  error_span = @base.width + term.dial.width
  term.dial.is_for(@sensors, 0)
    and term.dial.index == index_of_other(@base.index, i)
    and error_span < term.dial.period
    and @ratios[i].suits(@base.period, term.dial.period, error_span, @last_window())
    and term.is_from(@ratios[i], @last_window(), @weights[i], @cycle)
}

spec fn index_of_other(base: Int, i: Int) -> Int {
  if i < base { i } else { i + 1 }
}

spec fn Term.is_from(self, ratio: Ratio, last_window: Int, weight: Int, cycle: Int) -> Bool {
  @sectors == ratio.sectors
    and @lead == @dial.phase_at(@dial.width / 2 + ratio.exact_head_start(last_window))
    and 0 < @weight * cycle - weight * whole_turn <= cycle
}

pub spec fn Formula.is_sound<n>(self) -> Bool {
  opaque

  @sensors.size == n + 1
    and @low <= @high
    and @base.is_for(@sensors, @low)
    and @cycle * @base.period <= max_stride
    and @repeats == @last_window() / @cycle + 1
    and (every i in 0..n { @terms[i].dial.index <= n and @has_sound_term(i) })
    and are_weights(@ratios, @weights, n, @cycle)
}

pub spec fn Formula.is_for<n>(self, sensors: [Sensor], range: Range) -> Bool {
  @is_sound() and @sensors == sensors and @low == range.low and @high == range.high
}

pub spec fn Formula.range<n>(self) -> Range { Range { low: @low, high: @high } }

pub spec fn Formula.observation<n>(self, readings: [Int], range: Range) -> Observation {
  Observation { sensors: @sensors, range, readings }
}

pub spec fn Formula.set_at<n>(self, readings: [i16], number: Int) -> Observation {
  rules.set_at(@sensors, @range(), readings, number)
}

// A 64-bit phase is exact enough.

proof fn phase_is_exact(dial: Dial, distance: Int) {
  require dial.is_round(), -(1 << 34) <= distance <= 1 << 34

  claim turns.part_of(dial.phase_at(distance), dial.period, whole_turn)
    == distance.floor_mod(dial.period)

  error = dial.rate * dial.period - whole_turn
  prove -(1 << 62) <= distance * error <= 1 << 62
  turns.gives_remainder(distance * dial.rate + dial.rate / 2, distance, dial.period, whole_turn)
}

// Which values fit, in the formula's own terms.

// How far it is from `value` up to the end of one of this sensor's windows.
pub spec fn Dial.to_end(self, reading: Int, value: Int) -> Int {
  claim 0 <= result < @period

  (reading + @width / 2 - value).floor_mod(@period)
}

// A window that begins at `first` is the lowest that doesn't end below the range.
pub spec fn Formula.is_first<n>(self, first: Int) -> Bool {
  0 <= first + @base.width - @low < @base.period
}

pub spec fn Formula.others_allow<n>(self, others: [Int], value: Int, count: Int) -> Bool {
  count <= n and others.size == n and every i in 0..count {
    @terms[i].dial.to_end(others[i], value) <= @terms[i].dial.width
  }
}

pub spec fn Formula.fits<n>(self, first: Int, others: [Int], value: Int) -> Bool {
  @low <= value <= @high
    and (value - first).floor_mod(@base.period) <= @base.width
    and @others_allow(others, value, n)
}

pub spec fn Formula.window_of<n>(self, first: Int, value: Int) -> Int {
  (value - first).floor_div(@base.period)
}

pub spec fn Formula.has_same_remainders<n>(
  self,
  readings: [Int],
  base: Int,
  others: [Int],
) -> Bool {
  others.size == n
    and @base.index < readings.size
    and (readings[@base.index] - base) % @base.period == 0
    and every i in 0..n {
      @terms[i].dial.index < readings.size
        and (readings[@terms[i].dial.index] - others[i]) % @terms[i].dial.period == 0
    }
}

pub spec fn Formula.describes<n>(self, seen: Observation, first: Int, others: [Int]) -> Bool {
  rules.is_part_of(seen.range, @range()) and every value: Int {
    seen.fits(value) == (seen.range.low <= value <= seen.range.high and @fits(first, others, value))
  }
}

pub proof fn same_values_fit<n>(
  formula: Formula<n>,
  readings: [Int],
  range: Range,
  base: Int,
  others: [Int],
  first: Int,
) {
  require formula.is_sound(), readings.size == n + 1, rules.is_part_of(range, formula.range())
  require formula.has_same_remainders(readings, base, others)
  require first == formula.low - formula.base.width + formula.base.to_end(base, formula.low)

  claim formula.is_first(first)
    and formula.describes(formula.observation(readings, range), first, others)

  prove every value: Int {
    formula.observation(readings, range).fits(value)
      == (range.low <= value <= range.high and formula.fits(first, others, value))
  } by {
    same_value_fits(formula, readings, range, base, others, first, value)
  }
}

proof fn same_value_fits<n>(
  formula: Formula<n>,
  readings: [Int],
  range: Range,
  base: Int,
  others: [Int],
  first: Int,
  value: Int,
) {
  require formula.is_sound(), readings.size == n + 1, rules.is_part_of(range, formula.range())
  require formula.has_same_remainders(readings, base, others)
  require first == formula.low - formula.base.width + formula.base.to_end(base, formula.low)

  claim formula.observation(readings, range).fits(value)
    == (range.low <= value <= range.high and formula.fits(first, others, value))

  dial = formula.base
  dial_allows(dial, formula.sensors[dial.index], readings[dial.index], base, value)
  multiples.from_either_end(base + dial.width / 2, formula.low, value, dial.period, dial.width)
  prove every i in 0..n {
    rules.allows(
      formula.sensors[formula.terms[i].dial.index],
      readings[formula.terms[i].dial.index],
      value,
    ) == (formula.terms[i].dial.to_end(others[i], value) <= formula.terms[i].dial.width)
  } by {
    other = formula.terms[i].dial
    dial_allows(other, formula.sensors[other.index], readings[other.index], others[i], value)
  }

  if formula.fits(first, others, value) {
    prove every at in 0..n + 1 { rules.allows(formula.sensors[at], readings[at], value) }
  }
}

proof fn dial_allows(dial: Dial, sensor: Sensor, reading: Int, small: Int, value: Int) {
  require dial.period == sensor.period,
    dial.width == 2 * sensor.tolerance,
    (reading - small) % dial.period == 0

  claim rules.allows(sensor, reading, value) == (dial.to_end(small, value) <= dial.width)
}

// The overlap with one of the base's windows.

// Where the overlap with the first `count` sensors' windows begins and ends, measured from `start`.
pub spec fn Formula.low_offset<n>(self, others: [Int], start: Int, count: Int) -> Int {
  claim result >= 0

  if count <= 0 or count > n or count > others.size { return 0 }
  dial = @terms[count - 1].dial
  max(@low_offset(others, start, count - 1), dial.to_end(others[count - 1], start) - dial.width)
}

pub spec fn Formula.high_offset<n>(self, others: [Int], start: Int, count: Int) -> Int {
  claim 0 <= result <= @base.width

  if count <= 0 or count > n or count > others.size { return @base.width }
  min(
    @high_offset(others, start, count - 1),
    @terms[count - 1].dial.to_end(others[count - 1], start),
  )
}

pub spec fn Formula.is_overlap<n>(
  self,
  others: [Int],
  range: Range,
  start: Int,
  part: Range,
) -> Bool {
  every value: Int {
    (part.low <= value <= part.high)
      == (start <= value <= start + @base.width
        and range.low <= value <= range.high
        and @others_allow(others, value, n))
  }
}

pub proof fn offsets_overlap<n>(
  formula: Formula<n>,
  others: [Int],
  range: Range,
  start: Int,
  part: Range,
) {
  require formula.is_sound(), others.size == n
  require part.low == max(start + formula.low_offset(others, start, n), range.low)
  require part.high == min(start + formula.high_offset(others, start, n), range.high)

  claim formula.is_overlap(others, range, start, part)

  prove every value: Int {
    (formula.low_offset(others, start, n) <= value - start <= formula.high_offset(others, start, n))
      == (0 <= value - start <= formula.base.width and formula.others_allow(others, value, n))
  } by {
    offsets_allow(formula, others, start, value, n)
  }
}

proof fn offsets_allow<n>(formula: Formula<n>, others: [Int], start: Int, value: Int, count: Int) {
  require formula.is_sound(), others.size == n, 0 <= count <= n
  decreases count

  claim (formula.low_offset(others, start, count)
      <= value - start
      <= formula.high_offset(others, start, count))
    == (0 <= value - start <= formula.base.width and formula.others_allow(others, value, count))

  if count > 0 {
    offsets_allow(formula, others, start, value, count - 1)
    unfold formula.is_sound()
    prove formula.has_sound_term(count - 1)
  }
}

// The number of the window.

// How far the rounded weights of the first `count` terms can turn the cycle.
pub spec fn Formula.slack<n>(self, count: Int) -> Int {
  if count <= 0 or count > n { return 0 }
  @slack(count - 1) + (@terms[count - 1].sectors - 1) * @cycle
}

proof fn slack_is_small<n>(formula: Formula<n>, count: Int) {
  require formula.is_sound(), 0 <= count <= n
  decreases count

  claim formula.slack(count) <= count * (1 << 60)

  if count > 0 { slack_is_small(formula, count - 1) }
}

pub spec fn Formula.has_turned<n>(
  self,
  first: Int,
  others: [Int],
  count: Int,
  turn: Int,
  whole: Int,
) -> Bool {
  opaque

  every value: Int {
    if @fits(first, others, value) {
      turns.points_at(
        turn,
        @window_of(first, value) * steps_of(@ratios, @weights, count),
        @cycle,
        @slack(count),
        whole,
      )
    }
  }
}

pub spec fn Formula.is_number<n>(self, first: Int, others: [Int], number: Int) -> Bool {
  0 <= number < @cycle and every value: Int {
    if @fits(first, others, value) { @window_of(first, value).floor_mod(@cycle) == number }
  }
}

pub proof fn turn_begins<n>(formula: Formula<n>, first: Int, others: [Int], whole: Int) {
  require whole > 0

  claim formula.has_turned(first, others, 0, 0, whole)
}

pub proof fn turn_advances<n>(
  formula: Formula<n>,
  first: Int,
  others: [Int],
  i: Int,
  turn: Int,
  whole: Int,
  phase: Int,
  weight: Int,
) {
  require formula.is_sound(),
    formula.is_first(first),
    others.size == n,
    0 <= i < n,
    0 <= phase < whole
  require formula.has_turned(first, others, i, turn, whole), formula.slack(i + 1) < whole
  require turns.part_of(phase, formula.terms[i].dial.period, whole)
    == formula.terms[i].dial.to_end(others[i] + formula.head_start(i), first)
  require 0 < weight * formula.cycle - formula.weights[i] * whole <= formula.cycle

  claim formula.has_turned(
    first,
    others,
    i + 1,
    (turn + turns.part_of(phase, formula.terms[i].sectors, whole) * weight).floor_mod(whole),
    whole,
  )

  sector = turns.part_of(phase, formula.terms[i].sectors, whole)
  next = (turn + sector * weight).floor_mod(whole)
  before = steps_of(formula.ratios, formula.weights, i)
  after = steps_of(formula.ratios, formula.weights, i + 1)
  prove every value: Int {
    if formula.fits(first, others, value) {
      turns.points_at(
        next,
        formula.window_of(first, value) * after,
        formula.cycle,
        formula.slack(i + 1),
        whole,
      )
    }
  } by {
    window = formula.window_of(first, value)
    sector_tells_window(formula, first, others, i, whole, phase, value)
    turns.adds_weight(
      turn,
      window * before,
      formula.cycle,
      formula.slack(i),
      whole,
      sector,
      weight,
      formula.weights[i],
      window * after,
      formula.slack(i + 1),
    )
  }
}

proof fn sector_tells_window<n>(
  formula: Formula<n>,
  first: Int,
  others: [Int],
  i: Int,
  whole: Int,
  phase: Int,
  value: Int,
) {
  require formula.is_sound(),
    formula.is_first(first),
    others.size == n,
    0 <= i < n,
    0 <= phase < whole
  require turns.part_of(phase, formula.terms[i].dial.period, whole)
    == formula.terms[i].dial.to_end(others[i] + formula.head_start(i), first)
  require formula.fits(first, others, value)

  spec sector = turns.part_of(phase, formula.terms[i].sectors, whole)
  claim 0 <= sector < formula.terms[i].sectors
  claim (sector - formula.window_of(first, value) * formula.ratios[i].turns) * formula.weights[i]
      % formula.cycle
    == 0

  prove formula.has_sound_term(i)
  dial = formula.terms[i].dial
  ratio = formula.ratios[i]
  window = formula.window_of(first, value)
  window_is_in_range(formula, first, others, value)
  offset = (value - first).floor_mod(formula.base.period) + dial.to_end(others[i], value)
  distance = offset + formula.head_start(i) + window * formula.base.period
  multiples.same_remainder(
    others[i] + formula.head_start(i) + dial.width / 2 - first,
    distance,
    dial.period,
  )
  turns.part_is_in_range(phase, ratio.sectors, whole)
  if ratio.sectors > 1 {
    drift_stays_in_sector(
      ratio,
      formula.base.period,
      dial.period,
      formula.base.width + dial.width,
      formula.last_window(),
      window,
      offset,
    )
    turns.gives_sector(phase, distance, dial.period, ratio.sectors, window * ratio.turns, whole)
  }

  multiples.product(sector - window * ratio.turns, ratio.sectors, formula.weights[i], formula.cycle)
}

proof fn drift_stays_in_sector(
  ratio: Ratio,
  base: Int,
  other: Int,
  error_span: Int,
  last_window: Int,
  window: Int,
  offset: Int,
) {
  require ratio.suits(base, other, error_span, last_window), ratio.sectors > 1
  require 0 <= window <= last_window, 0 <= offset <= error_span

  spec distance = offset + ratio.exact_head_start(last_window) + window * base
  claim window * ratio.turns * other <= distance * ratio.sectors
  claim (distance + 1) * ratio.sectors <= (window * ratio.turns + 1) * other

  prove min(ratio.drift * last_window, 0)
    <= ratio.drift * window
    <= max(ratio.drift * last_window, 0)
}

pub proof fn window_is_in_range<n>(formula: Formula<n>, first: Int, others: [Int], value: Int) {
  require formula.is_first(first), formula.fits(first, others, value), formula.base.is_round()

  claim 0 <= formula.window_of(first, value) <= formula.last_window()
}

pub proof fn turn_ends<n>(formula: Formula<n>, first: Int, others: [Int], turn: Int, whole: Int) {
  require formula.is_sound(), formula.has_turned(first, others, n, turn, whole)
  require formula.slack(n) < whole, 0 <= turn < whole

  claim formula.is_number(first, others, turns.part_of(turn, formula.cycle, whole))

  unfold formula.is_sound()
  steps = steps_of(formula.ratios, formula.weights, n)
  prove every value: Int {
    if formula.fits(first, others, value) {
      formula.window_of(first, value).floor_mod(formula.cycle)
        == turns.part_of(turn, formula.cycle, whole)
    }
  } by {
    window = formula.window_of(first, value)
    turns.gives_number(turn, window * steps, formula.cycle, formula.slack(n), whole)
    multiples.scaled(steps - 1, window, formula.cycle)
  }
}

// Going through the repeats of that window.

pub spec fn Formula.start_of<n>(self, first: Int, number: Int, repeat: Int) -> Int {
  first + (number + repeat * @cycle) * @base.period
}

// The answer is right for the first `done` repeats, and the others hold all else that fits.
pub spec fn Formula.has_scanned<n>(
  self,
  seen: Observation,
  first: Int,
  number: Int,
  done: Int,
  answer: Answer,
) -> Bool {
  scan.has_reached(seen, answer, @start_of(first, number, done), @base.width, @cycle * @base.period)
}

pub proof fn begin_scan<n>(
  formula: Formula<n>,
  seen: Observation,
  first: Int,
  others: [Int],
  number: Int,
) {
  require formula.is_sound(), formula.is_first(first), formula.describes(seen, first, others)
  require formula.is_number(first, others, number)

  claim formula.has_scanned(seen, first, number, 0, :conflict)

  unfold formula.is_sound()
  period = formula.base.period
  start = formula.start_of(first, number, 0)
  stride = formula.cycle * period
  prove every value: Int {
    if seen.fits(value) {
      value >= start and (value - start).floor_mod(stride) <= formula.base.width
    }
  } by {
    window_is_in_range(formula, first, others, value)
  }
}

pub proof fn step_scan<n>(
  formula: Formula<n>,
  seen: Observation,
  first: Int,
  others: [Int],
  number: Int,
  done: Int,
  answer: Answer,
  part: Range,
) {
  require formula.is_sound(), formula.describes(seen, first, others)
  require formula.has_scanned(seen, first, number, done, answer)
  require formula.is_overlap(others, seen.range, formula.start_of(first, number, done), part)

  claim formula.has_scanned(seen, first, number, done + 1, scan.with_part(answer, part))

  start = formula.start_of(first, number, done)

  scan.step(seen, answer, part, start, formula.base.width, formula.cycle * formula.base.period)
}

pub proof fn finish_scan<n>(
  formula: Formula<n>,
  seen: Observation,
  first: Int,
  number: Int,
  done: Int,
  answer: Answer,
) {
  require formula.is_sound(), formula.is_first(first), seen.range.high <= formula.high, number >= 0
  require formula.has_scanned(seen, first, number, done, answer),
    done == formula.repeats or answer is :ambiguous

  claim seen.has_answer(answer)
}

proof fn repeat_is_near<n>(formula: Formula<n>, first: Int, number: Int, repeat: Int) {
  require formula.is_sound(),
    formula.is_first(first),
    0 <= number < formula.cycle,
    0 <= repeat < formula.repeats

  claim -max_start <= formula.start_of(first, number, repeat) <= max_start

  multiples.product_grows(number, formula.cycle, formula.base.period)
}
