// Finds the values that fit a set of readings.
//
// One reading allows a window of values that repeats every period, with a gap between repeats. An
// answer is where one window from each sensor overlaps all the others, so any two answers have a
// gap between them.
//
// The search starts with the base sensor's first window that doesn't end below the range, and only
// moves up from there. Each other sensor narrows that window in one of two ways:
//
// - A join uses the Chinese remainder theorem to jump to the repeat that overlaps the sensor's
//   window. The overlap is a window too, and repeats at the least common multiple of the periods.
// - After the joins, each repeat that's in range has a known place, and a check just compares it
//   with the sensor's windows there.

import ./modular
import ./unfold { Answer, Range, Sensor }

// What the search knows of a sensor. `index` is the position of its reading.
type Source { index: Size, period: Int, tolerance: Int }

// Joins a sensor to a window that repeats every `stride`.
type Join {
  source: Source,
  stride: Int,
  spacing: Int,      // The greatest common divisor of the stride and the sensor's period.
  cycle: Int,        // After this many strides, the two line up as they did at first.
  inverse: Int,      // This many strides come to one spacing, modulo the sensor's period.
  max_strides: Int,  // Any more would leave the range.
}

// `stride` is how often a window repeats after all the joins.
pub type Plan { range: Range, base: Source, joins: List<Join>, stride: Int, checks: List<Source> }

// A window's last value minus its first.
fn Source.width(self) -> Int { 2 * @tolerance }

// How far it is from `value` to the end of the first window that doesn't end before it.
fn Source.distance_to_end(self, readings: [Int], value: Int) -> Int {
  (readings[@index].floor_mod(@period) + @tolerance - value).floor_mod(@period)
}

// The most ways for this sensor's window to overlap one of the base's, if their offsets come in
// steps of `spacing`.
fn Source.max_overlaps(self, base: Source, spacing: Int) -> Int {
  (base.width() + @width()) / spacing + 1
}

// Windows that leave no gap allow every value, and aren't separate answers.
fn has_gaps(sensor: Sensor) -> Bool { sensor.tolerance < sensor.period / 2 }

// Returns none if no sensor can rule out any value.
pub fn prepare(sensors: [Sensor], range: Range) -> Plan? {
  var rest = List<Source>()
  for index, sensor in sensors {
    if has_gaps(sensor) {
      rest.push(Source { index, period: sensor.period, tolerance: sensor.tolerance })
    }
  }

  if rest.is_empty() { return none }

  // Starting from the narrowest window means that it overlaps at most two of any other sensor's.
  rest.sort_by(source => (source.tolerance, -source.period))
  base = rest.remove(0)

  // A window that moves farther than this from where it started is past the range.
  reach = range.high - range.low + base.width()
  var joins = List<Join>(), stride = base.period
  while stride <= reach {
    best =
      rest.find_min_by(source => source.max_overlaps(base, stride.gcd(source.period))) else break
    join = Join.new(rest[best], stride, reach)
    common_period = i128(stride) * join.cycle

    // If the common period outruns the range, some overlaps lie past its end, and visiting the
    // repeats may be quicker than trying the overlaps.
    if common_period > reach and join.source.max_overlaps(base, join.spacing) > join.max_strides {
      break
    }

    _ = rest.remove(best)
    joins.push(join)
    stride = Int(min(common_period, i128(reach + 1)))  // Any longer stride has the same effect.
  }

  Plan { range, base, joins, stride, checks: rest }
}

fn Join.new(source: Source, stride: Int, reach: Int) -> Join {
  spacing = stride.gcd(source.period)
  cycle = source.period / spacing
  inverse = modular.inverse(stride / spacing, cycle)
  Join { source, stride, spacing, cycle, inverse, max_strides: reach / stride }
}

pub fn Plan.resolve(self, readings: [Int]) -> Answer {
  var answer = Answer.conflict
  end = @range.low + @base.distance_to_end(readings, @range.low)
  @join(@joins, readings, Range { low: end - @base.width(), high: end }, edit answer)
  answer
}

// Adds to `answer` what's left of the window and its repeats after these joins and all the checks.
fn Plan.join(self, joins: [Join], readings: [Int], window: Range, edit answer: Answer) {
  join = joins.first() else return @visit_repeats(readings, window, edit answer)

  // Each stride changes where the sensor's window ends, seen from ours, by a multiple of the
  // spacing. So try each such place that overlaps, and solve for the strides that put it there.
  distance = join.source.distance_to_end(readings, window.low)
  var end = window.low + distance % join.spacing
  var strides = Int(i128(distance / join.spacing) * join.inverse % join.cycle)
  while end - join.source.width() <= window.high and answer is not :ambiguous {
    if strides <= join.max_strides {
      moved = moved_up(overlap(window, join.source, end), strides * join.stride)
      if moved.low <= @range.high { @join(joins[1..], readings, moved, edit answer) }
    }

    end += join.spacing
    strides = (strides - join.inverse).floor_mod(join.cycle)
  }
}

fn Plan.visit_repeats(self, readings: [Int], first: Range, edit answer: Answer) {
  var window = first
  while window.low <= @range.high and answer is not :ambiguous {
    inside = Range { low: max(window.low, @range.low), high: min(window.high, @range.high) }
    if inside.low <= inside.high { check(@checks, readings, inside, edit answer) }
    window = moved_up(window, @stride)
  }
}

// Adds to `answer` each part of the window that passes all the checks.
fn check(checks: [Source], readings: [Int], window: Range, edit answer: Answer) {
  source = checks.first() else {
    answer = if answer is :conflict { :within(window) } else { :ambiguous }
    return
  }

  var end = window.low + source.distance_to_end(readings, window.low)
  while end - source.width() <= window.high and answer is not :ambiguous {
    check(checks[1..], readings, overlap(window, source, end), edit answer)
    end += source.period
  }
}

// The part of `window` that's also in the sensor's window that ends at `end`.
fn overlap(window: Range, source: Source, end: Int) -> Range {
  Range { low: max(window.low, end - source.width()), high: min(window.high, end) }
}

fn moved_up(window: Range, distance: Int) -> Range {
  Range { low: window.low + distance, high: window.high + distance }
}

// Two values can fit the same reading if one is within twice the tolerance of the other, give or
// take whole periods. They can have a gap between them if they're far enough apart to be in
// different windows of some sensor. Only their distance matters, so put one at the bottom of the
// range, and search for the other.
pub fn can_be_ambiguous(sensors: [Sensor], range: Range) -> Bool {
  useful = sensors.filter(has_gaps)
  nearest = useful.map(sensor => sensor.period - 2 * sensor.tolerance).min() else return false
  if nearest > range.high - range.low { return false }

  doubled = useful.map(sensor => Sensor { ..sensor, tolerance: 2 * sensor.tolerance })
  plan = prepare(doubled, Range { low: range.low + nearest, high: range.high }) else return true
  plan.resolve(List.filled(doubled.size, range.low)) is not :conflict
}
