// Runs a formula on many sets of 16-bit readings at once, with one set in each lane of a vector.
//
// The steps are those of phases.stet, but a phase here is in units of 2^-16 of a turn. Adding to a
// value saturates, which is exact because the largest i16 is always above the range.

import ./phases { Dial, Formula, Repeats }
import ./unfold { Answer, Range }

// A block fills two of the widest vectors, so that one is worked on while the other waits.
const block_size = 64

// The phase from a value to a reading is off by less than 2: by 0.5 for the rounded rate, 1 for the
// dropped fractions and 0.5 for the rounded lead. That's half a unit of this period.
const max_period = 1 << 14

// Readings are fetched from memory this many sets ahead, a cache line at a time.
const fetch_ahead = 1024
const readings_in_a_line = 32

type Row<T> = [T; block_size]
type Period = u16 where 2 <= it <= max_period
type Units = i16 where 0 <= it < max_period

// The phase of one unit is `whole + fraction / 2^16`.
data ShortDial { index: Size, period: Period, width: Units, whole: u16, fraction: i16, lead: u16 }

data ShortTerm { dial: ShortDial, sectors: u16, lead: u16, weight: u16 }

type ShortFormula<n> {
  low: i16,
  high: i16,
  lowest_start: i16,  // Of a window that reaches the range.
  base: ShortDial,
  terms: [ShortTerm; n],
  cycle: u16,
  last_window: u16,
  stride: i16,
  repeats: Repeats,
} where last_window * Int(base.period) <= i16.max_value()

// Returns false, and does nothing, if there's less than a block or the formula needs more bits.
pub fn try_resolve_all<n, T: Owned>(
  formula: Formula<n>,
  readings: [i16],
  edit results: [T],
  convert: pure fn(Answer) -> T,
) -> Bool {
  if results.size < block_size { return false }
  short = ShortFormula.new(formula) else return false
  short.resolve_all(readings, edit results, convert)
  true
}

// Returns none if the formula needs more than 16 bits.
fn ShortFormula.new<n>(formula: Formula<n>) -> ShortFormula<n>? {
  base = try ShortDial.new(formula.base)
  lowest_start = try i16.of(formula.low - base.width)
  reach = try i16.of(formula.high - lowest_start)
  if formula.high >= i16.max_value() { return none }

  var terms = [ShortTerm { dial: base, sectors: 1, lead: 0, weight: 0 }; n], weight_error = 0
  for i, term in formula.terms {
    terms[i] = ShortTerm {
      dial: try ShortDial.new(term.dial),
      sectors: u16(term.sectors),
      lead: rounded(term.lead),
      weight: u16(term.weight >> 48) +% 1,
    }

    weight_error += Int(term.sectors) - 1
  }

  // Each weight was rounded up, and together they mustn't turn the cycle by a whole window.
  if weight_error * formula.cycle >= 1 << 16 { return none }

  ShortFormula {
    low: i16(formula.low),
    high: i16(formula.high),
    lowest_start,
    base,
    terms,
    cycle: u16(formula.cycle),
    last_window: u16(reach) / base.period,
    stride: if formula.repeats > 1 { i16(formula.cycle * base.period) } else { 0 },
    repeats: formula.repeats,
  }
}

fn ShortDial.new(dial: Dial) -> ShortDial? {
  if dial.period > max_period { return none }

  rate = (dial.rate + (1 << 31)) >> 32
  ShortDial {
    index: dial.index,
    period: u16(dial.period),
    width: i16(dial.width),
    whole: u16((rate + (1 << 15)) >> 16),
    fraction: i16.wrap(rate),
    lead: rounded(dial.lead),
  }
}

// The nearest 16-bit phase.
fn rounded(phase: u64) -> u16 { u16((phase +% (1 << 47)) >> 48) }

// Which of `count` equal parts of a turn the phase is in.
inline fn part_of(phase: u16, count: u16) -> u16 { u16((u32(phase) * u32(count)) >> 16) }

inline fn ShortDial.phase(self, value: i16) -> u16 {
  u16.wrap(value) *% @whole +% u16.wrap((i32(value) * i32(@fraction)) >> 16)
}

inline fn ShortDial.units(self, phase: u16) -> Units { i16(part_of(phase, @period)) }

// The phases of this sensor's readings in a block.
inline fn ShortDial.phases<n>(self, block: [i16]) -> Row<u16> {
  column = block[@index..=@index + (block_size - 1) * (n + 1)]
  var readings = [i16(0); block_size], phases = [u16(0); block_size]
  for k in 0..block_size { readings[k] = column[k * (n + 1)] }
  for k in 0..block_size { phases[k] = @phase(readings[k]) }
  phases
}

simd fn ShortFormula.resolve_all<n, T: Owned>(
  self,
  readings: [i16],
  edit results: [T],
  convert: pure fn(Answer) -> T,
) {
  require readings.size == results.size * (n + 1), results.size >= block_size

  formula = copy self  // A local can stay in registers while the results are written.
  for next in 0..results.size by block_size {
    // A last block that would be short overlaps the one before it.
    at = min(next, results.size - block_size)
    for line in 0..block_size * (n + 1) / readings_in_a_line {
      readings.prefetch((at + fetch_ahead) * (n + 1) + line * readings_in_a_line)
    }

    block = readings[at * (n + 1)..(at + block_size) * (n + 1)]
    formula.resolve_block(block, edit results[at..at + block_size], convert)
  }
}

inline fn ShortFormula.resolve_block<n, T: Owned>(
  self,
  block: [i16],
  edit results: [T],
  convert: pure fn(Answer) -> T,
) {
  var others = [[u16(0); block_size]; n]
  for i in 0..n { others[i] = @terms[i].dial.phases<n>(block) }

  var starts = @starts(@base.phases<n>(block), others)
  var (lows, highs) = @overlaps(others, starts)
  var counts = [u16(0); block_size]
  for k in 0..block_size { counts[k] = u16(lows[k] <= highs[k]) }
  for _ in 1..@repeats {
    for k in 0..block_size { starts[k] = starts[k].saturating_add(@stride) }
    (next_lows, next_highs) = @overlaps(others, starts)
    for k in 0..block_size {
      fits = next_lows[k] <= next_highs[k]
      counts[k] += u16(fits)
      lows[k] = if fits { next_lows[k] } else { lows[k] }
      highs[k] = if fits { next_highs[k] } else { highs[k] }
    }
  }

  for k in 0..block_size {
    results[k] = convert(phases.answer(counts[k], Range { low: lows[k], high: highs[k] }))
  }
}

// Where the first of the base's windows begins that could fit all the readings.
inline fn ShortFormula.starts<n>(self, base: Row<u16>, others: [Row<u16>; n]) -> Row<i16> {
  var starts = [i16(0); block_size], turns = [u16(0); block_size]
  for k in 0..block_size {
    starts[k] = @lowest_start.saturating_add(@base.units(base[k] +% @base.lead))
  }

  for i in 0..n {
    term = @terms[i]
    for k in 0..block_size {
      phase = others[i][k] -% term.dial.phase(starts[k]) +% term.lead
      turns[k] +%= part_of(phase, term.sectors) *% term.weight
    }
  }

  // If the window is past the last one then none fits, and checking the last one finds that too.
  for k in 0..block_size {
    window = min(part_of(turns[k], @cycle), @last_window)
    starts[k] = starts[k].saturating_add(i16(window * @base.period))
  }

  starts
}

// The lowest and highest values that fit in each of these windows. If none do, low is above high.
inline fn ShortFormula.overlaps<n>(
  self,
  others: [Row<u16>; n],
  starts: Row<i16>,
) -> (Row<i16>, Row<i16>) {
  var lows = [i16(0); block_size], highs = [i16(@base.width); block_size]
  for i in 0..n {
    dial = @terms[i].dial
    for k in 0..block_size {
      end = dial.units(others[i][k] +% dial.lead -% dial.phase(starts[k]))
      (lows[k], highs[k]) = (max(lows[k], end - dial.width), min(highs[k], end))
    }
  }

  for k in 0..block_size {
    lows[k] = max(starts[k].saturating_add(lows[k]), @low)
    highs[k] = min(starts[k].saturating_add(highs[k]), @high)
  }

  (lows, highs)
}
