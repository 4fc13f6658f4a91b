// Runs a formula on many sets of 16-bit readings at once, with one set in each lane of a vector.
//
// The steps are those of phases.stet, but a phase here is in units of 2^-16 of a turn. Adding to a
// value saturates, which is exact because the largest i16 is always above the range.

part proofs/lanes

import ./guesses { Guess, Guesses }
import ./phases { Dial, Formula, Repeats }
import ./proofs/multiples
import ./proofs/scan
import ./proofs/sweeps
import ./proofs/turns
import ./rules { Observation, guess_at }
import ./unfold { Answer, Range }

// A block fills two of the widest vectors, so that one is worked on while the other waits.
const block_size = 64

// The phase from a value to a reading is off by less than 2: by 0.5 for the rounded rate, 1 for the
// dropped fractions and 0.5 for the rounded lead. That's half a unit of this period. See
// `phase_is_exact` in proofs/lanes.stet.
const max_period = 1 << 14

// Readings are fetched from memory this many sets ahead, a cache line at a time.
const fetch_ahead = 1024
const readings_in_a_line = 32

type Row<T> = [T; block_size]
type Period = u16 where 2 <= it <= max_period
type Units = i16 where 0 <= it < max_period

// The phase of one unit is `whole + fraction / 2^16`.
data ShortDial { index: Size, period: Period, width: Units, whole: u16, fraction: i16, lead: u16 }

data ShortTerm { dial: ShortDial, sectors: u16, lead: u16, weight: u16 }

type ShortFormula<n> {
  low: i16,
  high: i16,
  lowest_start: i16,  // Of a window that reaches the range.
  base: ShortDial,
  terms: [ShortTerm; n],
  cycle: u16,
  last_window: u16,
  stride: i16,
  repeats: Repeats,
  long: ProofOnly<Formula<n>>,  // What it was made from.
}
  where last_window * Int(base.period) <= i16.max_value()
    and base.index <= n
    and terms.all(term => term.dial.index <= n)

// How many candidates each set of a block has, and how many of those are near its guess. The ends
// are those of a near one if there is one, and otherwise of any. With no guesses, none is near.
data Tally { counts: Row<u16>, near_counts: Row<u16>, lows: Row<i16>, highs: Row<i16> }

// Returns false, and does nothing, if there's less than a block or the formula needs more bits.
internal fn try_resolve_all<n, T: Owned>(
  formula: Formula<n>,
  marker: Int?,
  readings: [i16],
  guesses: Guesses?,
  edit results: [T],
  convert: pure fn(Answer) -> T,
) -> Bool {
  require readings.size == results.size * (n + 1)
  proved require if guesses is some(given) { given.values.size == results.size }
  proved require formula.is_sound()

  claim if result {
    every k in 0..results.size {
      rules.is_converted(
        results[k],
        formula.set_at(readings, k),
        marker,
        guess_at(guesses, k),
        convert,
      )
    }
  }

  if results.size < block_size { return false }
  short = ShortFormula.new(formula) else return false
  short.resolve_all(marker, readings, guesses, edit results, convert)
  true
}

// Returns none if the formula needs more than 16 bits.
fn ShortFormula.new<n>(formula: Formula<n>) -> ShortFormula<n>? {
  proved require formula.is_sound()

  claim if result is some(short) { short.is_sound() and short.long == formula }
  claim never panics

  proof unfold formula.is_sound()
  base = try ShortDial.new(formula.base)
  lowest_start = try i16.of(formula.low - base.width)
  reach = try i16.of(formula.high - lowest_start)
  if formula.high >= i16.max_value() { return none }

  var terms = [ShortTerm { dial: base, sectors: 1, lead: 0, weight: 0 }; n], weight_error = 0
  for i, term in formula.terms {
    invariant every j in 0..i { terms[j].is_from(formula.terms[j]) }
    invariant weight_error * formula.cycle == formula.slack(i)
      and 0 <= weight_error <= i * max_period

    prove formula.has_sound_term(i)
    terms[i] = ShortTerm {
      dial: try ShortDial.new(term.dial),
      sectors: u16(term.sectors),
      lead: rounded(term.lead),
      weight: u16(term.weight >> 48) +% 1,
    }

    weight_error += Int(term.sectors) - 1
  }

  // Each weight was rounded up, and together they mustn't turn the cycle by a whole window.
  if weight_error * formula.cycle >= 1 << 16 { return none }

  proof stride_is_short(formula)
  short = ShortFormula {
    low: i16(formula.low),
    high: i16(formula.high),
    lowest_start,
    base,
    terms,
    cycle: try u16.of(formula.cycle),
    last_window: u16(reach) / base.period,
    stride: if formula.repeats > 1 { i16(formula.cycle * base.period) } else { 0 },
    repeats: formula.repeats,
    long: proof_only(formula),
  }

  prove short.is_sound() by { unfold short.is_sound() }
  short
}

fn ShortDial.new(dial: Dial) -> ShortDial? {
  proved require dial.is_round()

  claim if result is some(short) { short.is_from(dial) }
  claim never panics

  if dial.period > max_period { return none }

  rate = (dial.rate + (1 << 31)) >> 32
  ShortDial {
    index: dial.index,
    period: u16(dial.period),
    width: i16(dial.width),
    whole: u16((rate + (1 << 15)) >> 16),
    fraction: i16.wrap(rate),
    lead: rounded(dial.lead),
  }
}

// The nearest 16-bit phase.
fn rounded(phase: u64) -> u16 {
  claim result == nearest(phase)

  u16((phase +% (1 << 47)) >> 48)
}

// Which of `count` equal parts of a turn the phase is in.
inline fn part_of(phase: u16, count: u16) -> u16 {
  claim result == turns.part_of(phase, count, short_turn)

  u16((u32(phase) * u32(count)) >> 16)
}

inline fn ShortDial.phase(self, value: i16) -> u16 {
  claim result == @phase_at(value)

  u16.wrap(value) *% @whole +% u16.wrap((i32(value) * i32(@fraction)) >> 16)
}

inline fn ShortDial.units(self, phase: u16) -> Units {
  claim result == turns.part_of(phase, @period, short_turn)

  i16(part_of(phase, @period))
}

// The phases of this sensor's readings in a block.
inline fn ShortDial.phases<n>(self, block: [i16]) -> Row<u16> {
  proved require @index <= n and block.size == block_size * (n + 1)

  claim @has_phases(result, block, n + 1)
  claim never panics

  column = block[@index..=@index + (block_size - 1) * (n + 1)]
  var readings = [i16(0); block_size], phases = [u16(0); block_size]
  for k in 0..block_size { readings[k] = column[k * (n + 1)] }
  for k in 0..block_size { phases[k] = @phase(readings[k]) }
  phases
}

// The same for each sensor other than the base.
inline fn ShortFormula.other_phases<n>(self, block: [i16]) -> [Row<u16>; n] {
  proved require block.size == block_size * (n + 1)

  claim @has_phases(result, block)
  claim never panics

  var others = [[u16(0); block_size]; n]
  for i in 0..n {
    invariant every j in 0..i { @terms[j].dial.has_phases(others[j], block, n + 1) }

    others[i] = @terms[i].dial.phases<n>(block)
  }

  others
}

simd fn ShortFormula.resolve_all<n, T: Owned>(
  self,
  marker: Int?,
  readings: [i16],
  guesses: Guesses?,
  edit results: [T],
  convert: pure fn(Answer) -> T,
) {
  require readings.size == results.size * (n + 1), results.size >= block_size
  proved require if guesses is some(given) { given.values.size == results.size }
  proved require @is_sound()

  claim every k in 0..results.size {
    rules.is_converted(results[k], @long.set_at(readings, k), marker, guess_at(guesses, k), convert)
  }

  formula = copy self  // A local can stay in registers while the results are written.
  for next in 0..results.size by block_size {
    invariant every k in 0..min(next, results.size) {
      rules.is_converted(
        results[k],
        @long.set_at(readings, k),
        marker,
        guess_at(guesses, k),
        convert,
      )
    }

    // A last block that would be short overlaps the one before it.
    at = min(next, results.size - block_size)
    for line in 0..block_size * (n + 1) / readings_in_a_line {
      readings.prefetch((at + fetch_ahead) * (n + 1) + line * readings_in_a_line)
    }

    block = readings[at * (n + 1)..(at + block_size) * (n + 1)]

    // Each call gets its own copy of the code, so that a sweep only pays for what it has. With only
    // AVX2, sharing the last two made a plain sweep 4% slower, and sharing all three up to 20%.
    if guesses?.part(at, block_size) is some(given) {
      formula.resolve_block(marker, block, given, edit results[at..at + block_size], convert)
    } else if marker is none {
      formula.resolve_block(none, block, none, edit results[at..at + block_size], convert)
    } else {
      formula.resolve_block(marker, block, none, edit results[at..at + block_size], convert)
    }

    proof block_has_same_sets(self, readings, at)
    prove every k in at..at + block_size {
      rules.is_converted(
        results[k],
        @long.set_at(readings, k),
        marker,
        guess_at(guesses, k),
        convert,
      )
    } by {
      prove rules.is_converted(
        results[at..at + block_size][k - at],
        @long.set_at(block, k - at),
        marker,
        guess_at(guesses, k),
        convert,
      )
    }
  }
}

inline fn ShortFormula.resolve_block<n, T: Owned>(
  self,
  marker: Int?,
  block: [i16],
  guesses: Guesses?,
  edit results: [T],
  convert: pure fn(Answer) -> T,
) {
  proved require @is_sound() and block.size == block_size * (n + 1)
  proved require are_for_block(guesses) and results.size == block_size

  claim every k in 0..block_size {
    rules.is_converted(results[k], @long.set_at(block, k), marker, guess_at(guesses, k), convert)
  }

  tally = @tally(block, guesses)
  proof markers_are_in_block(self, marker, block)

  // A marker that doesn't fit in 16 bits equals no reading and no guess.
  var marked = [u16(0); block_size], unguided = [u16(guesses is none); block_size]
  if marker is some(named) and i16.of(named) is some(short_marker) {
    marked = find_marked<n>(block, short_marker)
    if guesses is some(given) {
      for k in 0..block_size { unguided[k] = u16(given.values[k] == short_marker) }
    }
  }

  for k in 0..block_size {
    invariant every j in 0..k {
      rules.is_converted(results[j], @long.set_at(block, j), marker, guess_at(guesses, j), convert)
    }

    // The loop isn't vectorized if the choice is made inside one call of `convert`.
    found = Range { low: tally.lows[k], high: tally.highs[k] }
    results[k] = if marked[k] != 0 {
      convert(:missing)
    } else if tally.counts[k] > 1 and tally.near_counts[k] == 1 and unguided[k] == 0 {
      convert(:chosen(found))
    } else {
      convert(phases.answer(tally.counts[k], found))
    }
  }
}

// For each set, returns 1 if any of its readings is the marker, and otherwise 0.
inline fn find_marked<n>(block: [i16], marker: i16) -> Row<u16> {
  proved require block.size == block_size * (n + 1)

  claim every k in 0..block_size {
    (result[k] != 0) == any i in 0..n + 1 { reading_at(block, n + 1, k, i) == marker }
  }

  claim never panics

  var marked = [u16(0); block_size]
  for i in 0..n + 1 {
    for k in 0..block_size { marked[k] |= u16(block[k * (n + 1) + i] == marker) }
  }

  marked
}

// Goes through the repeats of each set's window, and counts those that have values that fit.
inline fn ShortFormula.tally<n>(self, block: [i16], guesses: Guesses?) -> Tally {
  proved require @is_sound() and block.size == block_size * (n + 1) and are_for_block(guesses)

  claim every k in 0..block_size {
    result.at(k).is_right(@long.set_at(block, k), lane_guess(guesses, k))
  }

  claim never panics

  others = @other_phases(block)
  var (starts, numbers) = @starts(@base.phases<n>(block), others, proof_only(block))
  var (lows, highs) = @overlaps(others, starts, proof_only(block))
  var tally = Tally.new(lows, highs, guesses)
  prove every k in 0..block_size {
    @has_counted(block, lane_guess(guesses, k), k, numbers[k], 1, starts[k], tally.at(k))
  } by {
    count_begins(
      self,
      block,
      lane_guess(guesses, k),
      k,
      numbers[k],
      starts[k],
      part_at(lows, highs, k),
    )
  }

  for done in 1..@repeats {
    invariant every k in 0..block_size { tally.near_counts[k] <= tally.counts[k] <= done }
    invariant guesses is not none or every k in 0..block_size { tally.near_counts[k] == 0 }
    invariant every k in 0..block_size {
      @has_counted(block, lane_guess(guesses, k), k, numbers[k], done, starts[k], tally.at(k))
    }

    spec before = (starts, tally)
    for k in 0..block_size { starts[k] = starts[k].saturating_add(@stride) }
    (lows, highs) = @overlaps(others, starts, proof_only(block))
    tally.add(lows, highs, guesses)
    prove every k in 0..block_size {
      @has_counted(block, lane_guess(guesses, k), k, numbers[k], done + 1, starts[k], tally.at(k))
    } by {
      (guess, part) = (lane_guess(guesses, k), part_at(lows, highs, k))
      count_goes_on(self, block, guess, k, numbers[k], done, before.0[k], before.1.at(k), part)
    }
  }

  prove every k in 0..block_size {
    tally.at(k).is_right(@long.set_at(block, k), lane_guess(guesses, k))
  } by {
    count_ends(self, block, lane_guess(guesses, k), k, numbers[k], starts[k], tally.at(k))
  }

  tally
}

// Counts each set's first window. Adding it to an empty tally made sweeps up to a tenth slower.
inline fn Tally.new(lows: Row<i16>, highs: Row<i16>, guesses: Guesses?) -> Tally {
  proved require are_for_block(guesses)

  claim every k in 0..block_size {
    result.at(k) == first_count(part_at(lows, highs, k), lane_guess(guesses, k))
  }

  claim never panics

  var counts = [u16(0); block_size]
  for k in 0..block_size { counts[k] = u16(lows[k] <= highs[k]) }
  Tally { counts, near_counts: find_near(lows, highs, guesses), lows, highs }
}

// Counts one more candidate for each set whose low isn't above its high.
inline fn Tally.add(edit self, lows: Row<i16>, highs: Row<i16>, guesses: Guesses?) {
  proved require are_for_block(guesses)
  proved require every k in 0..block_size { @near_counts[k] <= @counts[k] < u16.max_value() }
  proved require guesses is not none or every k in 0..block_size { @near_counts[k] == 0 }

  claim every k in 0..block_size {
    @at(k) == (old self).at(k).plus(part_at(lows, highs, k), lane_guess(guesses, k))
  }

  claim never panics

  near = find_near(lows, highs, guesses)
  for k in 0..block_size {
    // The compiler can't see that none is near without guesses, and finding out costs up to 5%.
    has_near = guesses is not none and @near_counts[k] != 0
    fits = lows[k] <= highs[k]
    is_kept = near[k] != 0 or (fits and not has_near)
    @counts[k] += u16(fits)
    @near_counts[k] += near[k]
    @lows[k] = if is_kept { lows[k] } else { @lows[k] }
    @highs[k] = if is_kept { highs[k] } else { @highs[k] }
  }
}

// For each set, returns 1 if any value from its low to its high is near its guess, and otherwise 0.
inline fn find_near(lows: Row<i16>, highs: Row<i16>, guesses: Guesses?) -> Row<u16> {
  proved require are_for_block(guesses)

  claim every k in 0..block_size {
    result[k] == first_count(part_at(lows, highs, k), lane_guess(guesses, k)).near
  }

  claim never panics

  var near = [u16(0); block_size]
  if guesses is some(given) {
    spread = u16(min(given.spread, u16.max_value()))  // No two i16s are farther apart than this.
    for k in 0..block_size {
      guess = given.values[k]
      distance = u16.wrap(max(lows[k], guess) -% min(highs[k], guess))
      near[k] = u16(lows[k] <= highs[k] and distance <= spread)
    }
  }

  near
}

// Where the first of the base's windows begins that could fit all the readings, and its number.
inline fn ShortFormula.starts<n>(
  self,
  base: Row<u16>,
  others: [Row<u16>; n],
  block: ProofOnly<List<i16>>,
) -> (Row<i16>, ProofOnly<List<Int>>) {
  proved require @is_sound() and @base.has_phases(base, block, n + 1) and @has_phases(others, block)

  claim result.1.size == block_size
    and every k in 0..block_size { @has_start(block, k, result.1[k], result.0[k]) }
  claim never panics

  var starts = [i16(0); block_size], turned = [u16(0); block_size]
  for k in 0..block_size {
    invariant every j in 0..k { starts[j] == saturated(@first(block, j)) }

    proof first_is_exact(self, block, k)
    starts[k] = @lowest_start.saturating_add(@base.units(base[k] +% @base.lead))
  }

  prove every k in 0..block_size { @has_turned(block, k, 0, 0) } by {
    lane_turn_begins(self, block, k)
  }

  for i in 0..n {
    invariant every k in 0..block_size { @has_turned(block, k, i, turned[k]) }

    term = @terms[i]
    for k in 0..block_size {
      invariant every j in 0..block_size { @has_turned(block, j, i + Int(j < k), turned[j]) }

      phase = others[i][k] -% term.dial.phase(starts[k]) +% term.lead
      proof lane_turn_advances(self, block, k, i, turned[k], phase)
      turned[k] +%= part_of(phase, term.sectors) *% term.weight
    }
  }

  // If the window is past the last one then none fits, and checking the last one finds that too.
  for k in 0..block_size {
    invariant every j in 0..k { @has_start(block, j, @number_of(turned[j]), starts[j]) }
    invariant every j in k..block_size { starts[j] == saturated(@first(block, j)) }

    window = min(part_of(turned[k], @cycle), @last_window)
    proof lane_turn_ends(self, block, k, turned[k])
    starts[k] = starts[k].saturating_add(i16(window * @base.period))
  }

  (starts, proof_only(range_list(0, block_size).map(k => @number_of(turned[k]))))
}

// The lowest and highest values that fit in each of these windows. If none do, low is above high.
inline fn ShortFormula.overlaps<n>(
  self,
  others: [Row<u16>; n],
  starts: Row<i16>,
  block: ProofOnly<List<i16>>,
) -> (Row<i16>, Row<i16>) {
  proved require @is_sound() and @has_phases(others, block)

  claim every k in 0..block_size {
    @is_overlap(block, k, starts[k], Range { low: result.0[k], high: result.1[k] })
  }

  claim never panics

  prove @base.width == @long.base.width by { unfold @is_sound() }
  var lows = [i16(0); block_size], highs = [i16(@base.width); block_size]
  for i in 0..n {
    invariant every k in 0..block_size { @has_offsets(block, k, starts[k], i, lows[k], highs[k]) }

    dial = @terms[i].dial
    for k in 0..block_size {
      invariant every j in 0..block_size {
        @has_offsets(block, j, starts[j], i + Int(j < k), lows[j], highs[j])
      }

      phase = others[i][k] +% dial.lead -% dial.phase(starts[k])
      proof offsets_advance(self, block, k, starts[k], i, lows[k], highs[k], phase)
      end = dial.units(phase)
      (lows[k], highs[k]) = (max(lows[k], end - dial.width), min(highs[k], end))
    }
  }

  for k in 0..block_size {
    invariant every j in 0..k {
      @is_overlap(block, j, starts[j], Range { low: lows[j], high: highs[j] })
    }

    invariant every j in k..block_size { @has_offsets(block, j, starts[j], n, lows[j], highs[j]) }

    proof offsets_end(self, block, k, starts[k], lows[k], highs[k])
    lows[k] = max(starts[k].saturating_add(lows[k]), @low)
    highs[k] = min(starts[k].saturating_add(highs[k]), @high)
  }

  (lows, highs)
}
