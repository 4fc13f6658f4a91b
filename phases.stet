// Resolves the readings of two to four sensors in closed form, if their numbers fit in 32 bits.
//
// Number the base sensor's windows from 0, the first that doesn't end below the range. If the base
// period is a / b of another sensor's, then each window is a / b of a turn further around that
// sensor's period. So the difference of the two readings, in whole b-ths of a turn, gives the
// window's number modulo b, and the Chinese remainder theorem combines those for all the sensors.
//
// The ratio needn't be exact. The drift that builds up over the range just counts as more noise,
// so unrelated periods work too. Their cycle may then be shorter than the range, and so each repeat
// of the window is checked against all the readings.
//
// A remainder is kept as a phase, which is a fraction of a turn in units of 2^-64. Phases are meant
// to wrap, since that's what drops the whole periods.

import ./modular
import ./unfold { Answer, Range, Sensor }

// A phase is off by less than 1 for each unit that it's turned. With these limits that's under 2^34
// in all, and half a unit of the longest period is 2^35.
const max_period = 1 << 28
const max_value = 1 << 31
const max_stride = 1 << 32

// With more repeats than this to check, the search is often quicker.
const max_repeats = 8

pub type Repeats = Int where 1 <= it <= max_repeats
type Period = Int where 2 <= it <= max_period
type Units = Int where 0 <= it < max_period
type Value = Int where -max_value <= it <= max_value

// A sensor's period, as a circle.
pub data Dial {
  index: Size,  // The position of its reading.
  period: Period,
  width: Int where 0 <= it < max_period,  // A window's last value minus its first.
  rate: u64,                              // The phase of one unit, rounded up.
  lead: u64,                              // The phase from a reading to the end of its window.
}

// What a sensor other than the base says about the number of the base's window.
pub data Term {
  dial: Dial,
  sectors: u64,  // The b of its ratio.
  lead: u64,     // The dial's, plus its ratio's head start.
  weight: u64,   // How far each sector turns the cycle. This holds the modular inverses.
}

// There are n sensors besides the base.
pub data Formula<n> {
  low: Value,
  high: Value,
  base: Dial,  // Its lead is measured from `low`.
  terms: [Term; n],
  cycle: Int where 1 <= it <= max_stride,  // A window's number is found modulo this.
  repeats: Repeats,
}

// `sectors` base periods come to `turns` of another sensor's, plus the drift. A single sector says
// nothing about the window, so its drift doesn't matter.
data Ratio { turns: Int = 0, sectors: Int = 1, drift: Int = 0 }

// What to add to a reading, so that a drift backward doesn't take it into the sector before.
fn Ratio.head_start(self, last_window: Int) -> Int {
  max(-@drift * last_window, 0).ceil_div(@sectors)
}

// One choice of the base sensor. Its windows after `last_window` are past the range.
data Choice<n> { base: Size, last_window: Int, ratios: [Ratio; n], cycle: Int, repeats: Int }

// Returns none if the numbers are too large, or the errors are too large for the periods.
pub fn Formula.new<n>(sensors: [Sensor], range: Range) -> Formula<n>? {
  require sensors.size == n + 1

  if range.low < -max_value or range.high > max_value { return none }
  if sensors.any(sensor => sensor.period > max_period or sensor.tolerance >= sensor.period / 2) {
    return none
  }

  var best: Choice<n>? = none
  for base in 0..sensors.size {
    choice = Choice<n>.new(sensors, base, range) else continue
    if choice.repeats <= (best?.repeats else max_repeats) { best = choice }
    if choice.repeats == 1 { break }
  }

  choice = try best
  base = Dial.new(sensors, choice.base, range.low)
  weights = weights_of(choice.ratios)
  var terms = [Term { dial: base, sectors: 1, lead: 0, weight: 0 }; n]
  for i, ratio in choice.ratios {
    dial = Dial.new(sensors, other_than(choice.base, i), 0)
    terms[i] = Term {
      dial,
      sectors: u64(ratio.sectors),
      lead: dial.lead +% dial.phase(ratio.head_start(choice.last_window)),
      weight: u64((i128(weights[i]) << 64) / choice.cycle + 1),
    }
  }

  Formula {
    low: range.low,
    high: range.high,
    base,
    terms,
    cycle: choice.cycle,
    repeats: choice.repeats,
  }
}

// The position of the i-th sensor that isn't the base.
fn other_than(base: Size, i: Size) -> Size {
  if i < base { i } else { i + 1 }
}

// Returns none if one of this base's windows can overlap two of another sensor's.
fn Choice.new<n>(sensors: [Sensor], base: Size, range: Range) -> Choice<n>? {
  period = sensors[base].period
  last_window = (range.high - range.low + 2 * sensors[base].tolerance) / period
  var ratios = [Ratio {}; n], cycle = 1
  for i, edit ratio in ratios {
    other = sensors[other_than(base, i)]
    spread = 2 * (sensors[base].tolerance + other.tolerance)
    if spread >= other.period { return none }
    if cycle > last_window { continue }

    finest = finest_ratio(period, other.period, spread, last_window)
    longer_cycle = cycle / cycle.gcd(finest.sectors) * finest.sectors
    if longer_cycle <= max_stride / period { (ratio, cycle) = (finest, longer_cycle) }
  }

  Choice { base, last_window, ratios, cycle, repeats: last_window / cycle + 1 }
}

// Goes through the continued fraction of `base / other`, until a ratio tells all the windows apart.
// Returns the last whose sectors each hold the spread of the errors, and the drift over the range.
fn finest_ratio(base: Int, other: Int, spread: Int, last_window: Int) -> Ratio {
  var earlier = Ratio { turns: 1, sectors: 0, drift: -other }
  var ratio = Ratio { turns: base / other, sectors: 1, drift: base % other }
  var finest = Ratio {}
  while ratio.drift != 0 and finest.sectors <= last_window {
    decreases ratio.drift.abs()

    times = -earlier.drift / ratio.drift
    next = Ratio {
      turns: earlier.turns + times * ratio.turns,
      sectors: earlier.sectors + times * ratio.sectors,
      drift: earlier.drift % ratio.drift,
    }

    (earlier, ratio) = (ratio, next)
    if ratio.sectors * (spread + 1) > other { break }

    room = other - max(ratio.drift * last_window, 0)
    if ratio.sectors * (ratio.head_start(last_window) + spread + 1) <= room { finest = ratio }
  }

  finest
}

// A window's number is the sum of each sensor's sector times its weight, modulo the cycle. This is
// the Chinese remainder theorem, for moduli that may share a factor.
fn weights_of<n>(ratios: [Ratio; n]) -> [Int; n] {
  var weights = [0; n], cycle = 1
  for i, ratio in ratios {
    shared = cycle.gcd(ratio.sectors)
    share = cycle / shared * modular.inverse(cycle / shared, ratio.sectors / shared)
    cycle *= ratio.sectors / shared
    for edit weight in weights[..i] { weight = (weight * (1 - share)).floor_mod(cycle) }
    weights[i] = share * modular.inverse(ratio.turns, ratio.sectors) % cycle
  }

  weights
}

fn Dial.new(sensors: [Sensor], index: Size, origin: Int) -> Dial {
  Sensor { period, tolerance } = sensors[index]
  rate = u64.max_value() / u64(period) + 1

  // The extra half of a unit lets a phase be a little off either way.
  lead = u64.wrap(tolerance - origin) *% rate +% rate / 2
  Dial { index, period, width: 2 * tolerance, rate, lead }
}

inline fn Dial.phase(self, distance: Int) -> u64 { u64.wrap(distance) *% @rate }

inline fn Dial.phase_between(self, from: Int, to: Int) -> u64 { @phase(to -% from) }

// The remainder that a phase stands for.
inline fn Dial.units(self, phase: u64) -> Units { Int(phase.mul_high(u64(@period))) }

pub inline fn Formula.resolve<n>(self, readings: [Int]) -> Answer {
  require readings.size == n + 1

  var base = readings[@base.index], others = [0; n], high_bits = bits_past_limit(base)
  for i, term in @terms {
    others[i] = readings[term.dial.index]
    high_bits |= bits_past_limit(others[i])
  }

  if high_bits != 0 {
    base %= @base.period
    for i, term in @terms { others[i] %= term.dial.period }
  }

  first = @low - @base.width + @base.units(@base.phase(base) +% @base.lead)
  var turn: u64 = 0
  for i, term in @terms {
    phase = term.dial.phase_between(first, others[i]) +% term.lead
    turn +%= phase.mul_high(term.sectors) *% term.weight
  }

  var start = first + Int(turn.mul_high(u64(@cycle))) * @base.period
  var found = @overlap(others, start), count = Int(found.low <= found.high)
  for _ in 1..@repeats {
    if count > 1 { break }
    start += @cycle * @base.period
    next = @overlap(others, start)
    count += Int(next.low <= next.high)
    found = if next.low <= next.high { next } else { found }
  }

  answer(count, found)
}

// Values fit in `count` separate windows, and `found` is those in one of them.
pub inline fn answer(count: Int, found: Range) -> Answer {
  if count == 1 { :within(found) } else if count == 0 { :conflict } else { :ambiguous }
}

// This is 0 if the reading is from -max_value up to max_value, where its phase is exact enough.
inline fn bits_past_limit(reading: Int) -> u64 {
  (u64.wrap(reading) +% max_value) / (2 * max_value)
}

// The values that fit in the base's window that begins at `start`. If none do, low is above high.
inline fn Formula.overlap<n>(self, others: [Int; n], start: Int) -> Range {
  var low = max(start, @low), high = min(start + @base.width, @high)
  for i, term in @terms {
    end = start + term.dial.units(term.dial.phase_between(start, others[i]) +% term.dial.lead)
    (low, high) = (max(low, end - term.dial.width), min(high, end))
  }

  Range { low, high }
}
