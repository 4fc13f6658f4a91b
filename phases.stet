// Resolves the readings of two to four sensors in closed form, if their numbers fit in 32 bits.
//
// Number the base sensor's windows from 0, the first that doesn't end below the range. If the base
// period is a / b of another sensor's, then each window is a / b of a turn further around that
// sensor's period. So the difference of the two readings, in whole b-ths of a turn, gives the
// window's number modulo b, and the Chinese remainder theorem combines those for all the sensors.
//
// The ratio needn't be exact. The drift that builds up over the range just counts as more noise,
// so unrelated periods work too. Their cycle may then be shorter than the range, and so each repeat
// of the window is checked against all the readings.
//
// A remainder is kept as a phase, which is a fraction of a turn in units of 2^-64. Phases are meant
// to wrap, since that's what drops the whole periods.

part proofs/phases, proofs/ratios

import ./modular
import ./proofs/multiples
import ./proofs/scan
import ./proofs/turns
import ./rules { Observation }
import ./unfold { Answer, Range, Sensor }

// A phase is off by less than 1 for each unit that it's turned. With these limits that's under 2^34
// in all, and half a unit of the longest period is 2^35. See `phase_is_exact` in
// proofs/phases.stet.
const max_period = 1 << 28
const max_value = 1 << 31
const max_stride = 1 << 32

// With more repeats than this to check, the search is often quicker.
const max_repeats = 8

pub type Repeats = Int where 1 <= it <= max_repeats
type Period = Int where 2 <= it <= max_period
type Units = Int where 0 <= it < max_period
type Windows = Int where 0 <= it <= 2 * max_value
type Cycle = Int where 1 <= it <= max_stride / 2
type Steps = Int where 0 <= it < max_stride / 2
type Value = Int where -max_value <= it <= max_value
type SmallRange = Range where -max_value <= it.low <= it.high <= max_value

// Its windows have gaps between them, and its phases are exact enough.
fn is_small(sensor: Sensor) -> Bool {
  2 <= sensor.period <= max_period and 0 <= sensor.tolerance < sensor.period / 2
}

// A sensor's period, as a circle.
pub data Dial {
  index: Size,  // The position of its reading.
  period: Period,
  width: Units,                   // A window's last value minus its first.
  rate: u64 where it <= 1 << 63,  // The phase of one unit, rounded up.
  lead: u64,                      // The phase from a reading to the end of its window.
} where width < period

// What a sensor other than the base says about the number of the base's window.
pub data Term {
  dial: Dial,
  sectors: u64,  // The b of its ratio.
  lead: u64,     // The dial's, plus its ratio's head start.
  weight: u64,   // How far each sector turns the cycle. This holds the modular inverses.
} where sectors <= dial.period

// There are n sensors besides the base.
pub data Formula<n> {
  low: Value,
  high: Value,
  base: Dial,  // Its lead is measured from `low`.
  terms: [Term; n],
  cycle: Cycle,  // A window's number is found modulo this.
  repeats: Repeats,

  // What it was made from.
  sensors: ProofOnly<List<Sensor>>,
  ratios: ProofOnly<[Ratio; n]>,
  weights: ProofOnly<[Int; n]>,
} where low <= high and base.index <= n and terms.all(term => term.dial.index <= n)

// `sectors` base periods come to `turns` of another sensor's, plus the drift. A single sector says
// nothing about the window, so its drift doesn't matter.
pub data Ratio {
  turns: Int where 0 <= it <= max_period + 1 = 0,
  sectors: Int where 0 <= it <= max_period = 1,
  drift: Int where -max_period <= it <= max_period = 0,
}

// What to add to a reading, so that a drift backward doesn't take it into the sector before.
fn Ratio.head_start(self, last_window: Windows) -> Int {
  require @sectors >= 1

  claim result == @exact_head_start(last_window)
  claim never panics

  max(-@drift * last_window, 0).ceil_div(@sectors)
}

// One choice of the base sensor. Its windows after `last_window` are past the range.
data Choice<n> {
  base: Size,
  last_window: Windows,
  ratios: [Ratio; n],
  cycle: Cycle,
  repeats: Repeats,
} where base <= n

// Returns none if the numbers are too large, or the errors are too large for the periods.
internal fn Formula.new<n>(sensors: [Sensor], range: Range) -> Formula<n>? {
  require sensors.size == n + 1

  claim if result is some(formula) { formula.is_for(sensors, range) }
  claim never panics
  claim terminates

  small_range = try SmallRange.of(range)
  if not sensors.all(is_small) { return none }

  var best: Choice<n>? = none
  for base in 0..sensors.size {
    choice = Choice<n>.new(sensors, base, small_range) else continue
    if choice.repeats <= (best?.repeats else max_repeats) { best = choice }
    if choice.repeats == 1 { break }
  }

  Formula.of(try best, sensors, small_range)
}

fn Formula.of<n>(choice: Choice<n>, sensors: [Sensor], range: SmallRange) -> Formula<n> {
  require sensors.size == n + 1, sensors.all(is_small)
  proved require choice.suits(sensors, range)

  claim result.is_for(sensors, range)
  claim never panics
  claim terminates

  base = Dial.new(sensors, choice.base, range.low)
  weights = weights_of(choice.ratios)
  var terms = [Term { dial: base, sectors: 1, lead: 0, weight: 0 }; n]
  for i, ratio in choice.ratios {
    invariant every j in 0..i {
      terms[j].dial.index == index_of_other(choice.base, j)
        and terms[j].dial.is_for(sensors, 0)
        and terms[j].is_from(choice.ratios[j], choice.last_window, weights[j], choice.cycle)
    }

    dial = Dial.new(sensors, other_than(choice.base, i), 0)
    terms[i] = Term.new(dial, ratio, choice.last_window, weights[i], choice.cycle)
  }

  formula = Formula {
    low: range.low,
    high: range.high,
    base,
    terms,
    cycle: choice.cycle,
    repeats: choice.repeats,
    sensors: proof_only(sensors),
    ratios: proof_only(choice.ratios),
    weights: proof_only(weights),
  }

  prove every i in 0..n { formula.has_sound_term(i) }
  prove formula.is_sound()
  formula
}

fn Term.new(dial: Dial, ratio: Ratio, last_window: Windows, weight: Steps, cycle: Cycle) -> Term {
  require 1 <= ratio.sectors <= dial.period
  proved require weight < cycle
  proved require dial.is_round() and dial.lead == dial.phase_at(dial.width / 2)

  claim result.dial == dial and result.is_from(ratio, last_window, weight, cycle)
  claim never panics

  Term {
    dial,
    sectors: u64(ratio.sectors),
    lead: dial.phase_with(ratio.head_start(last_window), dial.lead, proof_only(dial.width / 2)),
    weight: u64((i128(weight) << 64) / cycle + 1),
  }
}

// The position of the i-th sensor that isn't the base.
inline fn other_than(base: Size, i: Size) -> Size {
  if i < base { i } else { i + 1 }
}

// Returns none if one of this base's windows can overlap two of another sensor's, or too many
// repeats would be left to check.
fn Choice.new<n>(sensors: [Sensor], base: Size, range: SmallRange) -> Choice<n>? {
  require sensors.size == n + 1, base <= n, sensors.all(is_small)

  claim if result is some(choice) { choice.suits(sensors, range) }
  claim never panics
  claim terminates

  period = sensors[base].period
  last_window: Windows = (range.high - range.low + 2 * sensors[base].tolerance) / period
  var ratios = [Ratio {}; n], cycle: Cycle = 1
  for i in 0..n {
    invariant cycle == cycle_of(ratios[..i]) and 1 <= cycle and cycle * period <= max_stride

    other = sensors[other_than(base, i)]
    error_span = 2 * (sensors[base].tolerance + other.tolerance)
    if error_span >= other.period { return none }
    if cycle > last_window { continue }

    finest = finest_ratio(period, other.period, error_span, last_window)
    longer_cycle = cycle / cycle.gcd(finest.sectors) * finest.sectors
    if longer_cycle <= max_stride / period { (ratios[i], cycle) = (finest, longer_cycle) }
  }

  Choice { base, last_window, ratios, cycle, repeats: try Repeats.of(last_window / cycle + 1) }
}

// Goes through the continued fraction of `base / other`, until a ratio tells all the windows apart.
// Returns the last whose sectors each hold the span of the errors, and the drift over the range.
fn finest_ratio(base: Period, other: Period, error_span: Units, last_window: Windows) -> Ratio {
  claim result.is_reduced() and result.suits(base, other, error_span, last_window)
  claim never panics
  claim terminates

  var earlier = Ratio { turns: 1, sectors: 0, drift: -other }
  var ratio = Ratio { turns: base / other, sectors: 1, drift: base % other }
  var finest = Ratio {}
  while ratio.drift != 0 and finest.sectors <= last_window {
    invariant are_neighbors(earlier, ratio, base, other) and ratio.sectors <= other
    decreases ratio.drift.abs()

    proof next_is_neighbor(earlier, ratio, base, other)
    times = -earlier.drift / ratio.drift
    next = Ratio {
      turns: earlier.turns + times * ratio.turns,
      sectors: earlier.sectors + times * ratio.sectors,
      drift: earlier.drift % ratio.drift.abs(),
    }

    (earlier, ratio) = (ratio, next)
    if ratio.sectors * (error_span + 1) > other { break }

    proof neighbor_is_reduced(earlier, ratio, base, other, last_window)
    room = other - max(ratio.drift * last_window, 0)
    if ratio.sectors * (ratio.head_start(last_window) + error_span + 1) <= room { finest = ratio }
  }

  finest
}

// A window's number is the sum of each sensor's sector times its weight, modulo the cycle. This is
// the Chinese remainder theorem, for moduli that may share a factor.
fn weights_of<n>(ratios: [Ratio; n]) -> [Steps; n] {
  proved require cycle_of(ratios) <= max_stride / 2 and every ratio in ratios { ratio.is_reduced() }

  claim are_weights(ratios, result, n, cycle_of(ratios))
  claim never panics
  claim terminates

  var weights: [Steps; n] = [0; n], cycle: Cycle = 1
  for i, ratio in ratios {
    invariant cycle == cycle_of(ratios[..i]) and are_weights(ratios, weights, i, cycle)

    proof cycle_grows(ratios, i)
    proof cycle_grows(ratios, i + 1)
    spec before = weights
    spec shorter = cycle
    shared = cycle.gcd(ratio.sectors)
    proof multiples.coprime_without_gcd(cycle, ratio.sectors)
    undo = modular.inverse(cycle / shared, ratio.sectors / shared)
    proof share_splits(cycle, ratio.sectors, shared, undo)
    share: Steps = cycle / shared * undo
    cycle *= ratio.sectors / shared
    prove 0 <= share < cycle <= max_stride / 2 and cycle == cycle_of(ratios[..i + 1])
    for j in 0..i {
      invariant every k in 0..j { weights[k] == (before[k] * (1 - share)).floor_mod(cycle) }

      weights[j] = (weights[j] * (1 - share)).floor_mod(cycle)
    }

    step: Steps = modular.inverse(ratio.turns, ratio.sectors)
    weights[i] = share * step % cycle
    proof weights_extend(ratios, before, weights, i, shorter, cycle, share, step)
  }

  weights
}

fn Dial.new(sensors: [Sensor], index: Size, origin: Value) -> Dial {
  require index < sensors.size, is_small(sensors[index])

  claim result.index == index and result.is_for(sensors, origin)
  claim never panics

  Sensor { period, tolerance } = sensors[index]
  rate = u64.max_value() / u64(period) + 1

  // The extra half of a unit lets a phase be a little off either way.
  lead = u64.wrap(tolerance - origin) *% rate +% rate / 2
  Dial { index, period, width: 2 * tolerance, rate, lead }
}

inline fn Dial.phase(self, distance: Int) -> u64 { u64.wrap(distance) *% @rate }

// The phase of `distance`, plus a lead that stands for `extra` units.
inline fn Dial.phase_with(self, distance: Int, lead: u64, extra: ProofOnly<Int>) -> u64 {
  proved require @is_round() and lead == @phase_at(extra)
  claim result == @phase_at(distance + extra)

  @phase(distance) +% lead
}

// The remainder that a phase stands for.
inline fn Dial.units(self, phase: u64) -> Units {
  claim result == turns.part_of(phase, @period, whole_turn)

  Int(phase.mul_high(u64(@period)))
}

// Only looks at the values in `range`, which is the formula's own or a part of it.
internal inline fn Formula.resolve<n>(self, readings: [Int], range: Range) -> Answer {
  require readings.size == n + 1
  proved require @is_sound() and rules.is_part_of(range, @range())

  claim @observation(readings, range).has_answer(result)
  claim never panics

  spec seen = @observation(readings, range)
  proof unfold @is_sound()
  (base, others) = @small_readings(readings)
  proof phase_is_exact(@base, base + @base.width / 2 - @low)
  phase = @base.phase_with(base, @base.lead, proof_only(@base.width / 2 - @low))
  first = @low - @base.width + @base.units(phase)
  proof same_values_fit(self, readings, range, base, others, first)

  number = @window_number(first, others)
  proof begin_scan(self, seen, first, others, number)
  var start = first + number * @base.period
  var found = @overlap(others, range, start), count = Int(found.low <= found.high)
  proof step_scan(self, seen, first, others, number, 0, :conflict, found)
  spec var done = 1
  for repeat in 1..@repeats {
    invariant done == repeat and start == @start_of(first, number, done - 1) and 0 <= count <= done

    // The answer is right for the repeats that were checked.
    invariant @has_scanned(seen, first, number, done, answer(count, found))

    if count > 1 { break }
    proof repeat_is_near(self, first, number, done)
    start += @cycle * @base.period
    next = @overlap(others, range, start)
    proof step_scan(self, seen, first, others, number, done, answer(count, found), next)
    count += Int(next.low <= next.high)
    found = if next.low <= next.high { next } else { found }
    spec done += 1
  }

  proof finish_scan(self, seen, first, number, done, answer(count, found))
  answer(count, found)
}

// Returns the base's reading and the others', less whole periods if any is too large for a phase.
inline fn Formula.small_readings<n>(self, readings: [Int]) -> (Int, [Int; n]) {
  require readings.size == n + 1
  proved require @is_sound()

  claim @has_same_remainders(readings, result.0, result.1)
  claim -max_value <= result.0 <= max_value
  claim every other in result.1 { -max_value <= other <= max_value }
  claim never panics

  var base = readings[@base.index], others = [0; n], high_bits = bits_past_limit(base)
  for i, term in @terms {
    invariant if high_bits == 0 {
      -max_value <= base <= max_value and every j in 0..i { -max_value <= others[j] <= max_value }
    }

    others[i] = readings[term.dial.index]
    high_bits |= bits_past_limit(others[i])
  }

  if high_bits != 0 {
    base %= @base.period
    for i, term in @terms { others[i] %= term.dial.period }
  }

  (base, others)
}

// If a value fits in the base's window k, counting from the one at `first`, this is k modulo the
// cycle.
inline fn Formula.window_number<n>(self, first: Int, others: [Int; n]) -> Int {
  proved require @is_sound() and @is_first(first)
  proved require every other in others { -max_value <= other <= max_value }

  claim @is_number(first, others, result)
  claim never panics

  var turn: u64 = 0
  for i, term in @terms {
    invariant @has_turned(first, others, i, turn, whole_turn)

    spec extra = term.dial.width / 2 + @head_start(i)
    prove @has_sound_term(i)
    phase = term.dial.phase_with(others[i] -% first, term.lead, proof_only(extra))
    proof phase_is_exact(term.dial, others[i] - first + extra)
    proof slack_is_small(self, i + 1)
    proof turn_advances(self, first, others, i, turn, whole_turn, phase, term.weight)
    turn +%= phase.mul_high(term.sectors) *% term.weight
  }

  proof turn_ends(self, first, others, turn, whole_turn)
  Int(turn.mul_high(u64(@cycle)))
}

// Values fit in `count` separate windows, and `found` is those in one of them.
pub inline fn answer(count: Int, found: Range) -> Answer {
  if count == 1 { :within(found) } else if count == 0 { :conflict } else { :ambiguous }
}

// This is 0 if the reading is from -max_value up to max_value, where its phase is exact enough.
inline fn bits_past_limit(reading: Int) -> u64 {
  claim if result == 0 { -max_value <= reading <= max_value }

  (u64.wrap(reading) +% max_value) / (2 * max_value)
}

// The values that fit in the base's window that begins at `start`. If none do, low is above high.
inline fn Formula.overlap<n>(self, others: [Int; n], range: Range, start: Int) -> Range {
  proved require @is_sound() and -max_start <= start <= max_start
  proved require every other in others { -max_value <= other <= max_value }

  claim @is_overlap(others, range, start, result)
  claim never panics

  var low = max(start, range.low), high = min(start + @base.width, range.high)
  for i, term in @terms {
    invariant low == max(start + @low_offset(others, start, i), range.low)
    invariant high == min(start + @high_offset(others, start, i), range.high)

    prove @has_sound_term(i)
    proof phase_is_exact(term.dial, others[i] - start + term.dial.width / 2)
    phase =
      term.dial.phase_with(others[i] -% start, term.dial.lead, proof_only(term.dial.width / 2))
    end = start + term.dial.units(phase)
    (low, high) = (max(low, end - term.dial.width), min(high, end))
  }

  proof offsets_overlap(self, others, range, start, Range { low, high })
  Range { low, high }
}
