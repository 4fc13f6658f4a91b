// Chooses the order in which the search takes the sensors, and whether it joins or checks each.

part of search

// Up to this many of the finest sensors are also searched by themselves. Each count needs a plan.
const max_finest = 8

// A window's last value minus its first.
type Width = Int where 0 <= it < max_magnitude

// A distance from the lowest window that reaches a range, to just past that range.
type Distance = Int where 0 <= it < 3 * max_magnitude
type Stride = Int where 1 <= it <= 3 * max_magnitude

// What the search knows of a sensor.
type Source {
  index: Size,  // The position of its reading.
  period: Divisor,
  width: Width,

  // The tolerance, plus enough periods to take any reading to the top of any range.
  lead: Int where 2 * max_magnitude <= it <= 4 * max_magnitude,
} where period.value <= max_magnitude

// Joins a sensor to a window that repeats every `stride`.
type Join {
  source: Source,
  stride: Stride,
  spacing: Divisor,     // The greatest common divisor of the stride and the sensor's period.
  inverse: Multiplier,  // Turns a count of spacings into the strides that cover it.
  max_strides: Int,     // Any more would leave the range.
} where spacing.value <= max_magnitude

pub type Plan {
  range: ProofOnly<ValidRange>,  // It can search this range, or any part of it.
  base: Source,
  joins: List<Join>,
  stride: Stride,  // How often a window repeats after all the joins.
  checks: List<Source>,
  shortcut: Shortcut?,
  max_tries: Int,  // A limit on the windows that the search can come to, for comparing plans.
  pub readonly sensors: List<Sensor>,
  // For the three sensors with the shortest periods, the four, and so on.
  pub readonly finest: List<Plan> = [],
}

fn Source.new(index: Size, sensor: Sensor) -> Source {
  require 2 <= sensor.period <= max_magnitude, sensor.tolerance >= 0, has_gaps(sensor)

  claim result.index == index and result.is_for(sensor)
  claim never panics

  lead = sensor.tolerance + (2 * max_magnitude).round_up(sensor.period)
  Source { index, period: Divisor.new(sensor.period), width: 2 * sensor.tolerance, lead }
}

// The most ways for this sensor's window to overlap one of the given width, if their offsets come
// in steps of `spacing`.
fn Source.max_overlaps(self, width: Width, spacing: Positive) -> Int {
  claim (result <= 1) == (width + @width < spacing)

  (width + @width) / spacing + 1
}

// Returns none if no sensor can rule out any value.
internal fn prepare(sensors: [Sensor], range: ValidRange) -> Plan? {
  proved require rules.is_valid_setup(sensors, range)

  claim if result is some(plan) { plan.is_for(sensors, range) } else { not sensors.any(has_gaps) }
  claim never panics
  claim terminates

  var plan = try best_plan(sensors, range)
  if plan.max_tries > head_start { plan.finest = plans_for_finest(sensors, range) }
  plan
}

// A plan that starts from a coarse sensor would find the fine ones' conflict again in each of their
// windows. The schedule compares pairs, so these plans begin with three sensors.
fn plans_for_finest(sensors: [Sensor], range: ValidRange) -> List<Plan> {
  proved require rules.is_valid_setup(sensors, range)

  claim every plan in result { plan.is_for_some_of(sensors, range) }
  claim never panics
  claim terminates

  periods = sensors.filter(has_gaps).map(sensor => sensor.period).sorted()
  var plans = List<Plan>()
  for count in 3..min(periods.size, max_finest + 1) {
    // Sensors with the same period go together.
    if periods[count - 1] == periods[count] { continue }

    relaxed = sensors.map(sensor => {
      if sensor.period < periods[count] { sensor } else { left_out(sensor) }
    })

    if best_plan(relaxed, range) is some(plan) { plans.push(plan) }
  }

  plans
}

fn best_plan(sensors: [Sensor], range: ValidRange) -> Plan? {
  proved require rules.is_valid_setup(sensors, range)

  claim if result is some(plan) {
    plan.is_for(sensors, range) and plan.finest.is_empty()
  } else {
    not sensors.any(has_gaps)
  }

  claim never panics
  claim terminates

  var sources = List<Source>()
  for index, sensor in sensors {
    invariant are_from(sources, sensors) and sources.size <= index
    invariant every i in 0..index { not has_gaps(sensors[i]) or has_index(sources, i) }

    if has_gaps(sensor) { sources.push(Source.new(index, sensor)) }
  }

  // The narrowest window overlaps the fewest others, and the longest period repeats least often.
  // Either can be far quicker to start from, and the answers are the same.
  sources.sort_by(source => (source.width, -source.period.value))
  longest = try sources.find_max_by(source => source.period.value)
  from_narrowest = Plan.new(sources, 0, range, sensors)
  if longest == 0 { return from_narrowest }
  from_longest = Plan.new(sources, longest, range, sensors)
  if from_longest.max_tries < from_narrowest.max_tries { from_longest } else { from_narrowest }
}

// Starts from the sensor at `first`, and always goes on to the one with the fewest overlaps to try.
fn Plan.new(sources: [Source], first: Size, range: ValidRange, sensors: [Sensor]) -> Plan {
  require first < sources.size
  proved require rules.is_valid_setup(sensors, range)
  proved require are_from(sources, sensors)
  proved require every i in 0..sensors.size { not has_gaps(sensors[i]) or has_index(sources, i) }

  claim result.is_for(sensors, range) and result.finest.is_empty()
  claim never panics
  claim terminates

  var rest = copy sources
  base = rest.remove(first)
  var width: Width = base.width, tries = 1

  // A window that moves farther than this from where it started is past the range.
  reach: Distance = range.high - range.low + base.width
  var joins = List<Join>(), stride: Stride = base.period.value
  while stride <= reach {
    invariant shares_out(sensors, base, sources_of(joins), rest)
    invariant is_chain(joins, base.period.value, stride, reach)
    decreases rest.size

    best = rest.find_min_by(source => source.max_overlaps(width, stride.gcd(source.period.value)))
      else break
    join = Join.new(rest[best], stride, reach)
    overlaps = join.source.max_overlaps(width, join.spacing.value)
    common_period = i128(stride) * join.inverse.modulus

    // If the common period outruns the range, some overlaps lie past its end, and visiting the
    // repeats may be quicker than trying the overlaps.
    if common_period > reach and overlaps > join.max_strides { break }

    proof sorting_moves(sensors, base, sources_of(joins), rest, best)
    proof chain_grows(joins, join, base.period.value, reach)
    _ = rest.remove(best)
    joins.push(join)
    tries = tries.saturating_mul(overlaps)
    width = min(width, join.source.width)
    stride = Int(min(common_period, i128(reach + 1)))  // Any longer stride has the same effect.
  }

  tries = tries.saturating_mul(reach / stride + 1)
  var checks = List<Source>()
  while rest.find_min_by(source => source.max_overlaps(width, source.period.value)) is some(best) {
    invariant shares_out(sensors, base, sources_of(joins) + checks, rest)
    decreases rest.size

    proof sorting_moves(sensors, base, sources_of(joins) + checks, rest, best)
    source = rest.remove(best)
    checks.push(source)
    tries = tries.saturating_mul(source.max_overlaps(width, source.period.value))
    width = min(width, source.width)
  }

  shortcut = Shortcut.new(base, joins, checks, reach, proof_only(stride))
  plan = Plan {
    range: proof_only(range),
    base,
    joins,
    stride,
    checks,
    shortcut,
    max_tries: tries,
    sensors,
  }

  plan
}

fn Join.new(source: Source, stride: Stride, reach: Distance) -> Join {
  proved require stride <= reach

  claim result.source == source and result.stride == stride and result.is_sound(reach)
  claim never panics
  claim terminates

  proof multiples.coprime_without_gcd(stride, source.period.value)
  spacing = stride.gcd(source.period.value)
  cycle = source.period.value / spacing  // After this many strides, the two line up again.
  inverse = Multiplier.new(modular.inverse(stride / spacing, cycle), cycle)
  Join { source, stride, spacing: Divisor.new(spacing), inverse, max_strides: reach / stride }
}
