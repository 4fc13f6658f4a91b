// Finds the values that fit a set of readings.
//
// One reading allows a window of values that repeats every period, with a gap between repeats. An
// answer is where one window from each sensor overlaps all the others, so any two answers have a
// gap between them.
//
// The search starts with the base sensor's first window that doesn't end below the range, and only
// moves up from there. Each other sensor narrows that window in one of two ways:
//
// - A join uses the Chinese remainder theorem to jump to the repeat that overlaps the sensor's
//   window. The overlap is a window too, and repeats at the least common multiple of the periods.
// - After the joins, each repeat that's in range has a known place, and a check just compares it
//   with the sensor's windows there.

import ./modular { Divisor, Multiplier }
import ./unfold { Answer, Range, Sensor, max_magnitude }

// What the search knows of a sensor.
type Source {
  index: Size,  // The position of its reading.
  period: Divisor,
  width: Int,  // A window's last value minus its first.
  lead: Int,   // The tolerance, plus enough periods to take any reading to the top of any range.
}

// Joins a sensor to a window that repeats every `stride`.
type Join {
  source: Source,
  stride: Int,
  spacing: Divisor,     // The greatest common divisor of the stride and the sensor's period.
  inverse: Multiplier,  // Turns a count of spacings into the strides that cover it.
  max_strides: Int,     // Any more would leave the range.
}

pub type Plan {
  range: Range,
  base: Source,
  joins: List<Join>,
  stride: Int,  // How often a window repeats after all the joins.
  checks: List<Source>,
  formula: Formula?,
  max_tries: Int,  // A limit on the windows that the search can come to, for comparing plans.
}

// The joins in closed form, for a plan that never has a second overlap to try. The number of base
// periods to move up is the sum of a term for each joined sensor, modulo `cycle`. No term depends
// on another, so the processor works on them all at once.
type Formula { terms: List<Term>, cycle: Int, max_periods: Int }

type Term { source: Source, spacing: Divisor, weight: Multiplier }

fn Source.new(index: Size, sensor: Sensor) -> Source {
  lead = sensor.tolerance + (2 * max_magnitude).round_up(sensor.period)
  Source { index, period: Divisor.new(sensor.period), width: 2 * sensor.tolerance, lead }
}

// How far it is from `value` up to the end of some window, which may be many periods away.
inline fn Source.distance_to_an_end(self, readings: [Int], value: Int) -> Int {
  var reading = readings[@index]
  if not (-max_magnitude <= reading <= max_magnitude) { reading %= @period.value }

  reading + @lead - value
}

// Where the first window ends that doesn't end below `value`.
inline fn Source.next_end(self, readings: [Int], value: Int) -> Int {
  value + @period.divide(@distance_to_an_end(readings, value)).1
}

// The most ways for this sensor's window to overlap one of the given width, if their offsets come
// in steps of `spacing`.
fn Source.max_overlaps(self, width: Int, spacing: Int) -> Int { (width + @width) / spacing + 1 }

// Windows that leave no gap allow every value, and aren't separate answers.
fn has_gaps(sensor: Sensor) -> Bool { sensor.tolerance < sensor.period / 2 }

// Returns none if no sensor can rule out any value.
pub fn prepare(sensors: [Sensor], range: Range) -> Plan? {
  var sources = List<Source>()
  for index, sensor in sensors {
    if has_gaps(sensor) { sources.push(Source.new(index, sensor)) }
  }

  // The narrowest window overlaps the fewest others, and the longest period repeats least often.
  // Either can be far quicker to start from, and the answers are the same.
  sources.sort_by(source => (source.width, -source.period.value))
  longest = try sources.find_max_by(source => source.period.value)
  from_narrowest = Plan.new(sources, 0, range)
  if longest == 0 { return from_narrowest }
  from_longest = Plan.new(sources, longest, range)
  if from_longest.max_tries < from_narrowest.max_tries { from_longest } else { from_narrowest }
}

// Starts from the sensor at `first`, and always goes on to the one with the fewest overlaps to try.
fn Plan.new(sources: [Source], first: Size, range: Range) -> Plan {
  var rest = copy sources
  base = rest.remove(first)
  var width = base.width, tries = 1

  // A window that moves farther than this from where it started is past the range.
  reach = range.high - range.low + base.width
  var joins = List<Join>(), stride = base.period.value
  while stride <= reach {
    best = rest.find_min_by(source => source.max_overlaps(width, stride.gcd(source.period.value)))
      else break
    join = Join.new(rest[best], stride, reach)
    overlaps = join.source.max_overlaps(width, join.spacing.value)
    common_period = i128(stride) * join.inverse.modulus

    // If the common period outruns the range, some overlaps lie past its end, and visiting the
    // repeats may be quicker than trying the overlaps.
    if common_period > reach and overlaps > join.max_strides { break }

    _ = rest.remove(best)
    joins.push(join)
    tries = tries.saturating_mul(overlaps)
    width = min(width, join.source.width)
    stride = Int(min(common_period, i128(reach + 1)))  // Any longer stride has the same effect.
  }

  tries = tries.saturating_mul(reach / stride + 1)
  var checks = List<Source>()
  while rest.find_min_by(source => source.max_overlaps(width, source.period.value)) is some(best) {
    source = rest.remove(best)
    checks.push(source)
    tries = tries.saturating_mul(source.max_overlaps(width, source.period.value))
    width = min(width, source.width)
  }

  formula = Formula.new(base, joins, checks, reach)
  Plan { range, base, joins, stride, checks, formula, max_tries: tries }
}

// Returns none if the plan needs a search, or its cycle doesn't fit in an Int.
fn Formula.new(base: Source, joins: [Join], checks: [Source], reach: Int) -> Formula? {
  if checks.any(source => source.max_overlaps(base.width, source.period.value) > 1) { return none }

  var cycle = 1
  for join in joins {
    if join.source.max_overlaps(base.width, join.spacing.value) > 1 { return none }

    // Otherwise, where this sensor overlaps would depend on how far the earlier joins had moved.
    if base.period.value % join.spacing.value != 0 { return none }
    cycle = try cycle.checked_mul(join.inverse.modulus)
  }

  // A weight moves its own sensor's window by one spacing, and the others' by whole periods.
  terms = joins.map(join => {
    own_cycle = join.inverse.modulus
    others = cycle / own_cycle
    spacings = Int(i128(base.period.value / join.spacing.value) * others % own_cycle)
    weight = Multiplier.new(others * modular.inverse(spacings, own_cycle), cycle)
    Term { source: join.source, spacing: join.spacing, weight }
  })

  Formula { terms, cycle, max_periods: reach / base.period.value }
}

fn Join.new(source: Source, stride: Int, reach: Int) -> Join {
  spacing = stride.gcd(source.period.value)
  cycle = source.period.value / spacing  // After this many strides, the two line up again.
  inverse = Multiplier.new(modular.inverse(stride / spacing, cycle), cycle)
  Join { source, stride, spacing: Divisor.new(spacing), inverse, max_strides: reach / stride }
}

// Each stride changes where the sensor's window ends, seen from ours, by a multiple of the spacing.
// This returns the first such place that isn't below `value`, and the strides that put it there.
inline fn Join.next_end(self, readings: [Int], value: Int) -> (Int, Int) {
  (spacings, rest) = @spacing.divide(@source.distance_to_an_end(readings, value))
  (value + rest, @inverse.times(spacings))
}

pub inline fn Plan.resolve(self, readings: [Int]) -> Answer {
  end = @base.next_end(readings, @range.low)
  window = Range { low: end - @base.width, high: end }
  if @formula is some(formula) { return @resolve_directly(formula, readings, window) }

  var answer = Answer.conflict
  @join(@joins, readings, window, edit answer)
  answer
}

inline fn Plan.resolve_directly(self, formula: Formula, readings: [Int], first: Range) -> Answer {
  var window = first, periods = 0
  for term in formula.terms {
    (spacings, rest) = term.spacing.divide(term.source.distance_to_an_end(readings, first.low))
    window = overlap(window, term.source, first.low + rest)
    periods += term.weight.times(spacings) - formula.cycle
    periods += (periods >> 63) & formula.cycle
  }

  if window.low > window.high or periods > formula.max_periods { return :conflict }
  window = moved_up(window, periods * @base.period.value)

  var answer = Answer.conflict
  while window.low <= @range.high {
    var part = intersection(window, @range)
    for source in @checks {
      part = overlap(part, source, source.next_end(readings, window.low))
    }

    if part.low <= part.high {
      if answer is not :conflict { return :ambiguous }
      answer = :within(part)
    }

    window = moved_up(window, @stride)
  }

  answer
}

// Adds to `answer` what's left of the window and its repeats after these joins and all the checks.
fn Plan.join(self, joins: [Join], readings: [Int], window: Range, edit answer: Answer) {
  join = joins.first() else return @visit_repeats(readings, window, edit answer)

  var (end, strides) = join.next_end(readings, window.low)
  while end - join.source.width <= window.high and answer is not :ambiguous {
    if strides <= join.max_strides {
      moved = moved_up(overlap(window, join.source, end), strides * join.stride)

      // allow(may-not-terminate): Each call has one join fewer, so the depth is the sensor count.
      if moved.low <= @range.high { @join(joins[1..], readings, moved, edit answer) }
    }

    end += join.spacing.value
    strides -= join.inverse.factor
    strides += Int(strides < 0) * join.inverse.modulus
  }
}

fn Plan.visit_repeats(self, readings: [Int], first: Range, edit answer: Answer) {
  var window = first
  while window.low <= @range.high and answer is not :ambiguous {
    inside = intersection(window, @range)
    if inside.low <= inside.high { check(@checks, readings, inside, edit answer) }
    window = moved_up(window, @stride)
  }
}

// Adds to `answer` each part of the window that passes all the checks.
fn check(checks: [Source], readings: [Int], window: Range, edit answer: Answer) {
  source = checks.first() else {
    answer = if answer is :conflict { :within(window) } else { :ambiguous }
    return
  }

  var end = source.next_end(readings, window.low)
  while end - source.width <= window.high and answer is not :ambiguous {
    // allow(may-not-terminate): Each call has one check fewer, so the depth is the sensor count.
    check(checks[1..], readings, overlap(window, source, end), edit answer)
    end += source.period.value
  }
}

// The part of `window` that's also in the sensor's window that ends at `end`.
fn overlap(window: Range, source: Source, end: Int) -> Range {
  intersection(window, Range { low: end - source.width, high: end })
}

// If they have nothing in common, the result's low is above its high.
fn intersection(a: Range, b: Range) -> Range {
  Range { low: max(a.low, b.low), high: min(a.high, b.high) }
}

fn moved_up(window: Range, distance: Int) -> Range {
  Range { low: window.low + distance, high: window.high + distance }
}

// Two values can fit the same reading if one is within twice the tolerance of the other, give or
// take whole periods. They can have a gap between them if they're far enough apart to be in
// different windows of some sensor. Only their distance matters, so put one at the bottom of the
// range, and search for the other.
pub fn can_be_ambiguous(sensors: [Sensor], range: Range) -> Bool {
  useful = sensors.filter(has_gaps)
  nearest = useful.map(sensor => sensor.period - 2 * sensor.tolerance).min() else return false
  if nearest > range.high - range.low { return false }

  doubled = useful.map(sensor => Sensor { ..sensor, tolerance: 2 * sensor.tolerance })
  plan = prepare(doubled, Range { low: range.low + nearest, high: range.high }) else return true
  plan.resolve(List.filled(doubled.size, range.low)) is not :conflict
}
