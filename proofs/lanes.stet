// Why each lane of a vector gets the right answer. Most of the work is in the lemmas of
// phases.stet.

part of lanes

const short_turn = 1 << 16

// What makes a short formula sound.

spec fn nearest(phase: Int) -> Int { (phase + (1 << 47)).floor_div(1 << 48).floor_mod(short_turn) }

// The phase of one unit, in units of 2^-32 of a turn.
spec fn ShortDial.rate(self) -> Int { Int(@whole) * short_turn + @fraction }

spec fn ShortDial.is_from(self, dial: Dial) -> Bool {
  @index == dial.index
    and @period == dial.period
    and @width == dial.width
    and -(1 << 31) <= @rate() * (1 << 32) - dial.rate <= 1 << 31
    and @lead == nearest(dial.lead)
}

spec fn ShortTerm.is_from(self, term: phases.Term) -> Bool {
  @dial.is_from(term.dial)
    and @sectors == term.sectors
    and @lead == nearest(term.lead)
    and @weight == (Int(term.weight) / (1 << 48) + 1) % short_turn
}

spec fn ShortFormula.is_sound<n>(self) -> Bool {
  opaque

  @long.is_sound()
    and @low == @long.low
    and @high == @long.high
    and @high < i16.max_value()
    and @lowest_start == @long.low - @long.base.width
    and @base.is_from(@long.base)
    and (every i in 0..n { @terms[i].is_from(@long.terms[i]) })
    and @cycle == @long.cycle
    and @long.slack(n) < short_turn
    and @last_window == @long.last_window()
    and @repeats == @long.repeats
    and (@repeats == 1 or @stride == @long.cycle * @long.base.period)
}

proof fn stride_is_short<n>(formula: Formula<n>) {
  require formula.is_sound()

  claim formula.repeats == 1
    or formula.cycle * formula.base.period <= formula.high - formula.low + formula.base.width

  unfold formula.is_sound()
  if formula.repeats > 1 {
    multiples.product_grows(formula.cycle, formula.last_window(), formula.base.period)
  }
}

proof fn indexes_are_in_set<n>(short: ShortFormula<n>) {
  require short.is_sound()

  claim short.base.index <= n and every i in 0..n { short.terms[i].dial.index <= n }
  claim short.long.sensors.size == n + 1

  unfold short.is_sound()
  unfold short.long.is_sound()
}

// A 16-bit phase is exact enough.

spec fn ShortDial.phase_at(self, value: Int) -> Int {
  (value * @rate()).floor_div(short_turn).floor_mod(short_turn)
}

// `lead` stands for `extra` units.
proof fn phase_is_exact(
  short: ShortDial,
  dial: Dial,
  reading: i16,
  value: i16,
  extra: Int,
  phase: Int,
) {
  require dial.is_round(), short.is_from(dial), -(1 << 17) <= extra <= 1 << 17
  require phase
    == (short.phase_at(reading) - short.phase_at(value) + nearest(dial.phase_at(extra))).floor_mod(
      short_turn
    )

  claim turns.part_of(phase, short.period, short_turn)
    == (Int(reading) - value + extra).floor_mod(dial.period)

  apart = Int(reading) - value
  distance = apart + extra
  lead = extra * dial.rate + dial.rate / 2
  unwrapped = (reading * short.rate()).floor_div(short_turn)
    - (value * short.rate()).floor_div(short_turn)
    + (lead + (1 << 47)).floor_div(1 << 48)
  prove nearest(dial.phase_at(extra)) == nearest(lead)

  // In units of 2^-64 of a turn, these are the rounded rate's error, and then the sum of all three.
  drift = apart * (short.rate() * (1 << 32) - dial.rate)
  error = unwrapped * (1 << 48) - distance * dial.rate - dial.rate / 2
  prove -65_535 * (1 << 31) <= drift <= 65_535 * (1 << 31)
  prove -max_error <= error <= max_error
  prove -max_error * max_period <= error * dial.period <= max_error * max_period
  prove -(1 << 32) <= distance * (dial.rate * dial.period - (1 << 64)) <= 1 << 32
  prove (1 << 64) - dial.period <= 2 * (dial.rate / 2 * dial.period) <= (1 << 64) + dial.period
  turns.gives_remainder(unwrapped, distance, dial.period, short_turn)
}

const max_error = (1 << 49) - 3 * (1 << 31)

proof fn weight_is_rounded_up(weight: Int, steps: Int, cycle: Int) {
  require 0 <= steps < cycle < short_turn, 0 < weight * cycle - steps * (1 << 64) <= cycle

  claim 0 < (weight / (1 << 48) + 1) % short_turn * cycle - steps * short_turn <= cycle

  prove 0 <= weight % (1 << 48) * cycle <= ((1 << 48) - 1) * cycle
}

// One lane of a block.

spec fn reading_at(block: [i16], size: Int, k: Int, index: Int) -> i16 {
  block.get(k * size + index) else 0
}

spec fn ShortDial.has_phases(self, row: Row<u16>, block: [i16], size: Int) -> Bool {
  every k in 0..block_size { row[k] == @phase_at(reading_at(block, size, k, @index)) }
}

spec fn ShortFormula.has_phases<n>(self, rows: [Row<u16>; n], block: [i16]) -> Bool {
  every i in 0..n { @terms[i].dial.has_phases(rows[i], block, n + 1) }
}

spec fn ShortFormula.others<n>(self, block: [i16], k: Int) -> [Int] {
  opaque

  claim result.size == n and every i in 0..n {
    result[i] == reading_at(block, n + 1, k, @terms[i].dial.index)
  }

  range_list(0, n).map(i => Int(reading_at(block, n + 1, k, @terms[i].dial.index)))
}

// Where the base's lowest window begins. That may be past the largest i16.
spec fn ShortFormula.first<n>(self, block: [i16], k: Int) -> Int {
  @long.low
    - @long.base.width
    + @long.base.to_end(reading_at(block, n + 1, k, @base.index), @long.low)
}

spec fn saturated(value: Int) -> Int { min(value, 32_767) }

proof fn block_has_same_sets<n>(short: ShortFormula<n>, readings: [i16], at: Int) {
  require short.is_sound(), at >= 0, (at + block_size) * (n + 1) <= readings.size

  claim every k in at..at + block_size {
    short.long.set_at(readings, k)
      == short.long.set_at(readings[at * (n + 1)..(at + block_size) * (n + 1)], k - at)
  }

  indexes_are_in_set(short)
  sweeps.part_has_same_sets(short.long.sensors, short.long.range(), readings, at, block_size)
}

proof fn markers_are_in_block<n>(short: ShortFormula<n>, marker: Int?, block: [i16]) {
  require short.is_sound()

  claim every k in 0..block_size {
    short.long.set_at(block, k).is_missing(marker)
      == (marker is some(named) and any i in 0..n + 1 { reading_at(block, n + 1, k, i) == named })
  }

  indexes_are_in_set(short)
}

proof fn first_is_exact<n>(short: ShortFormula<n>, block: [i16], k: Int) {
  require short.is_sound()

  spec phase = (
    short.base.phase_at(reading_at(block, n + 1, k, short.base.index)) + short.base.lead
  ).floor_mod(short_turn)
  claim short.first(block, k)
    == short.lowest_start + turns.part_of(phase, short.base.period, short_turn)

  unfold short.is_sound()
  unfold short.long.is_sound()
  dial = short.long.base
  phase_is_exact(
    short.base,
    dial,
    reading_at(block, n + 1, k, dial.index),
    0,
    dial.width / 2 - short.long.low,
    phase,
  )
}

// The number of the window.

// If the first window is past the largest i16 then nothing fits, and any turn will do.
spec fn ShortFormula.has_turned<n>(self, block: [i16], k: Int, count: Int, turn: Int) -> Bool {
  opaque

  @first(block, k) > 32_767
    or @long.has_turned(@first(block, k), @others(block, k), count, turn, short_turn)
}

proof fn lane_turn_begins<n>(short: ShortFormula<n>, block: [i16], k: Int) {
  claim short.has_turned(block, k, 0, 0)

  phases.turn_begins(short.long, short.first(block, k), short.others(block, k), short_turn)
  unfold short.has_turned(block, k, 0, 0)
}

proof fn slack_grows<n>(formula: Formula<n>, count: Int) {
  require formula.is_sound(), 0 <= count <= n
  decreases n - count

  claim formula.slack(count) <= formula.slack(n)

  if count < n {
    slack_grows(formula, count + 1)
    unfold formula.is_sound()
    prove formula.has_sound_term(count) and formula.terms[count].sectors >= 1
  }
}

proof fn lane_turn_advances<n>(
  short: ShortFormula<n>,
  block: [i16],
  k: Int,
  i: Int,
  turn: Int,
  phase: Int,
) {
  require short.is_sound(), 0 <= i < n, short.has_turned(block, k, i, turn)

  spec term = short.terms[i]
  spec reading = reading_at(block, n + 1, k, term.dial.index)
  spec first = short.first(block, k)

  require phase
    == (term.dial.phase_at(reading) - term.dial.phase_at(saturated(first)) + term.lead).floor_mod(
      short_turn
    )

  spec next =
    (turn + turns.part_of(phase, term.sectors, short_turn) * term.weight).floor_mod(short_turn)
  claim short.has_turned(block, k, i + 1, next)

  unfold short.has_turned(block, k, i, turn)
  unfold short.has_turned(block, k, i + 1, next)
  if first <= 32_767 {
    unfold short.is_sound()
    unfold short.long.is_sound()
    long = short.long
    prove long.has_sound_term(i) and term.is_from(long.terms[i])
    phase_is_exact(
      term.dial,
      long.terms[i].dial,
      reading,
      i16(first),
      long.terms[i].dial.width / 2 + long.head_start(i),
      phase,
    )
    weight_is_rounded_up(long.terms[i].weight, long.weights[i], long.cycle)
    slack_grows(long, i + 1)
    phases.turn_advances(
      long,
      first,
      short.others(block, k),
      i,
      turn,
      short_turn,
      phase,
      term.weight,
    )
  }
}

spec fn ShortFormula.number_of<n>(self, turn: u16) -> Int {
  claim 0 <= result <= @last_window

  min(turns.part_of(turn, @cycle, short_turn), @last_window)
}

spec fn ShortFormula.has_start<n>(self, block: [i16], k: Int, number: Int, start: Int) -> Bool {
  opaque

  @long.is_number(@first(block, k), @others(block, k), number)
    and start == saturated(@long.start_of(@first(block, k), number, 0))
}

proof fn lane_turn_ends<n>(short: ShortFormula<n>, block: [i16], k: Int, turn: u16) {
  require short.is_sound(), short.has_turned(block, k, n, turn)

  spec first = short.first(block, k)
  spec number = short.number_of(turn)
  spec start = saturated(saturated(first) + number * short.base.period)
  claim 0 <= number * short.base.period <= 32_767 and short.has_start(block, k, number, start)

  unfold short.is_sound()
  unfold short.long.is_sound()
  unfold short.has_turned(block, k, n, turn)
  unfold short.has_start(block, k, number, start)
  long = short.long
  others = short.others(block, k)
  turns.part_is_in_range(turn, long.cycle, short_turn)
  multiples.product_grows(number, short.last_window, short.base.period)
  if first <= 32_767 { phases.turn_ends(long, first, others, turn, short_turn) }
  prove every value: Int {
    if long.fits(first, others, value) {
      long.window_of(first, value).floor_mod(long.cycle) == number
    }
  } by {
    phases.window_is_in_range(long, first, others, value)
    prove value >= first
    prove long.window_of(first, value).floor_mod(long.cycle) <= long.window_of(first, value)
  }
}

// The overlap with one of the base's windows.

spec fn ShortFormula.has_offsets<n>(
  self,
  block: [i16],
  k: Int,
  start: Int,
  count: Int,
  low: Int,
  high: Int,
) -> Bool {
  low == @long.low_offset(@others(block, k), start, count)
    and high == @long.high_offset(@others(block, k), start, count)
}

proof fn offsets_advance<n>(
  short: ShortFormula<n>,
  block: [i16],
  k: Int,
  start: i16,
  i: Int,
  low: Int,
  high: Int,
  phase: Int,
) {
  require short.is_sound(), 0 <= i < n, short.has_offsets(block, k, start, i, low, high)

  spec dial = short.terms[i].dial
  spec reading = reading_at(block, n + 1, k, dial.index)

  require phase == (dial.phase_at(reading) - dial.phase_at(start) + dial.lead).floor_mod(short_turn)

  spec end = turns.part_of(phase, dial.period, short_turn)
  claim short.has_offsets(block, k, start, i + 1, max(low, end - dial.width), min(high, end))

  unfold short.is_sound()
  unfold short.long.is_sound()
  prove short.long.has_sound_term(i) and dial.is_from(short.long.terms[i].dial)
  phase_is_exact(
    dial,
    short.long.terms[i].dial,
    reading,
    start,
    short.long.terms[i].dial.width / 2,
    phase,
  )
}

spec fn ShortFormula.is_overlap<n>(self, block: [i16], k: Int, start: Int, part: Range) -> Bool {
  opaque

  @long.is_overlap(@others(block, k), @long.range(), start, part)
}

proof fn offsets_end<n>(
  short: ShortFormula<n>,
  block: [i16],
  k: Int,
  start: i16,
  low: i16,
  high: i16,
) {
  require short.is_sound(), short.has_offsets(block, k, start, n, low, high)

  spec part = Range {
    low: max(saturated(Int(start) + low), short.low),
    high: min(saturated(Int(start) + high), short.high),
  }

  claim low >= 0 and high >= 0 and short.is_overlap(block, k, start, part)

  unfold short.is_sound()
  unfold short.is_overlap(block, k, start, part)
  phases.offsets_overlap(short.long, short.others(block, k), short.long.range(), start, Range {
    low: max(Int(start) + low, short.low),
    high: part.high,
  })
}

// Counting the candidates in the repeats of that window.

spec fn Tally.at(self, k: Int) -> scan.Count {
  if not (0 <= k < block_size) {
    return scan.Count { all: 0, near: 0, found: Range { low: 0, high: 0 } }
  }

  scan.Count {
    all: @counts[k],
    near: @near_counts[k],
    found: Range { low: @lows[k], high: @highs[k] },
  }
}

spec fn are_for_block(guesses: Guesses?) -> Bool {
  if guesses is some(given) { given.values.size == block_size }
}

// Having no guess is like having one that no 16-bit value is near.
spec fn lane_guess(guesses: Guesses?, k: Int) -> Guess {
  guess_at(guesses, k) else Guess { value: 1 << 16, spread: 0 }
}

spec fn part_at(lows: Row<i16>, highs: Row<i16>, k: Int) -> Range {
  Range { low: lows.get(k) else 0, high: highs.get(k) else 0 }
}

spec fn first_count(part: Range, guess: Guess) -> scan.Count {
  scan.Count { all: 0, near: 0, found: part }.plus(part, guess)
}

// The first `done` repeats have been counted, and the last of them began at `start`.
spec fn ShortFormula.has_counted<n>(
  self,
  block: [i16],
  guess: Guess,
  k: Int,
  number: Int,
  done: Int,
  start: Int,
  count: scan.Count,
) -> Bool {
  opaque

  number >= 0
    and start == saturated(@long.start_of(@first(block, k), number, done - 1))
    and @has_counted_below(block, guess, k, @long.start_of(@first(block, k), number, done), count)
}

spec fn ShortFormula.has_counted_below<n>(
  self,
  block: [i16],
  guess: Guess,
  k: Int,
  start: Int,
  count: scan.Count,
) -> Bool {
  stride = @long.cycle * @long.base.period
  scan.has_counted(@long.set_at(block, k), guess, count, start, @long.base.width, stride)
}

proof fn lane_describes<n>(short: ShortFormula<n>, block: [i16], k: Int) {
  require short.is_sound()

  claim short.long.is_first(short.first(block, k))
  claim short.long.describes(
    short.long.set_at(block, k),
    short.first(block, k),
    short.others(block, k),
  )

  unfold short.is_sound()
  indexes_are_in_set(short)
  long = short.long
  readings = long.set_at(block, k).readings
  prove every index in 0..n + 1 { readings[index] == reading_at(block, n + 1, k, index) }
  prove every i in 0..n {
    long.terms[i].dial.index <= n
      and readings[long.terms[i].dial.index] == short.others(block, k)[i]
  }

  phases.same_values_fit(
    long,
    readings,
    long.range(),
    readings[long.base.index],
    short.others(block, k),
    short.first(block, k),
  )
}

// A start that saturated is above the range, and so is the true one.
proof fn count_steps<n>(
  short: ShortFormula<n>,
  block: [i16],
  guess: Guess,
  k: Int,
  number: Int,
  done: Int,
  count: scan.Count,
  part: Range,
) {
  spec exact = short.long.start_of(short.first(block, k), number, done)

  require short.is_sound(), number >= 0, short.is_overlap(block, k, saturated(exact), part)
  require short.has_counted_below(block, guess, k, exact, count)

  claim short.has_counted(
    block,
    guess,
    k,
    number,
    done + 1,
    saturated(exact),
    count.plus(part, guess),
  )

  unfold short.is_sound()
  unfold short.is_overlap(block, k, saturated(exact), part)
  lane_describes(short, block, k)
  long = short.long
  stride = long.cycle * long.base.period
  prove stride > 0 and long.start_of(short.first(block, k), number, done + 1) == exact + stride
  scan.step_count(long.set_at(block, k), guess, count, part, exact, long.base.width, stride)
  unfold short.has_counted(
    block,
    guess,
    k,
    number,
    done + 1,
    saturated(exact),
    count.plus(part, guess),
  )
}

proof fn count_begins<n>(
  short: ShortFormula<n>,
  block: [i16],
  guess: Guess,
  k: Int,
  number: Int,
  start: Int,
  part: Range,
) {
  require short.is_sound(),
    short.has_start(block, k, number, start),
    short.is_overlap(block, k, start, part)

  claim short.has_counted(block, guess, k, number, 1, start, first_count(part, guess))

  unfold short.is_sound()
  unfold short.has_start(block, k, number, start)
  lane_describes(short, block, k)
  long = short.long
  seen = long.set_at(block, k)
  phases.begin_scan(long, seen, short.first(block, k), short.others(block, k), number)
  exact = long.start_of(short.first(block, k), number, 0)
  empty = scan.Count { all: 0, near: 0, found: part }
  scan.begin_count(seen, guess, empty, exact, long.base.width, long.cycle * long.base.period)
  count_steps(short, block, guess, k, number, 0, empty, part)
}

proof fn count_goes_on<n>(
  short: ShortFormula<n>,
  block: [i16],
  guess: Guess,
  k: Int,
  number: Int,
  done: Int,
  start: i16,
  count: scan.Count,
  part: Range,
) {
  spec next = start.saturating_add(short.stride)

  require short.is_sound(), 1 <= done < short.repeats, short.is_overlap(block, k, next, part)
  require short.has_counted(block, guess, k, number, done, start, count)

  claim short.has_counted(block, guess, k, number, done + 1, next, count.plus(part, guess))

  unfold short.is_sound()
  unfold short.has_counted(block, guess, k, number, done, start, count)
  prove short.stride > 0
  prove next == saturated(short.long.start_of(short.first(block, k), number, done))
  count_steps(short, block, guess, k, number, done, count, part)
}

proof fn count_ends<n>(
  short: ShortFormula<n>,
  block: [i16],
  guess: Guess,
  k: Int,
  number: Int,
  start: Int,
  count: scan.Count,
) {
  require short.is_sound(), short.has_counted(block, guess, k, number, short.repeats, start, count)

  claim count.is_right(short.long.set_at(block, k), guess)

  unfold short.is_sound()
  unfold short.long.is_sound()
  unfold short.has_counted(block, guess, k, number, short.repeats, start, count)
  long = short.long
  exact = long.start_of(short.first(block, k), number, short.repeats)
  stride = long.cycle * long.base.period
  scan.finish_count(long.set_at(block, k), guess, count, exact, long.base.width, stride)
}
