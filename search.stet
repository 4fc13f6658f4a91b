// Finds the values that fit a set of readings.
//
// One reading allows a window of values that repeats every period, with a gap between repeats. An
// answer is where one window from each sensor overlaps all the others, so any two answers have a
// gap between them.
//
// The search starts with the base sensor's first window that doesn't end below the range, and only
// moves up from there. Each other sensor narrows that window in one of two ways:
//
// - A join uses the Chinese remainder theorem to jump to the repeat that overlaps the sensor's
//   window. The overlap is a window too, and repeats at the least common multiple of the periods.
// - After the joins, each repeat that's in range has a known place, and a check just compares it
//   with the sensor's windows there.
//
// Some readings would keep that busy for hours, so each loop counts its tries for schedule.stet.

part proofs/plans, proofs/search, proofs/direct, proofs/twins

import ./guesses { Guess }
import ./modular { Divisor, Multiplier, Natural, Positive }
import ./proofs/candidates
import ./proofs/multiples
import ./proofs/scan
import ./rules { Observation }
import ./schedule { Outcome, Schedule, head_start }
import ./unfold { Answer, Range, Sensor, max_magnitude }
import ./windows { ValidRange, has_gaps, intersection, left_out }

// Up to this many of the finest sensors are also searched by themselves. Each count needs a plan.
const max_finest = 8

// A window's last value minus its first.
type Width = Int where 0 <= it < max_magnitude

// A distance from the lowest window that reaches a range, to just past that range.
type Distance = Int where 0 <= it < 3 * max_magnitude
type Stride = Int where 1 <= it <= 3 * max_magnitude

// Somewhere from the lowest window that reaches a range, up to the top of that range.
type Place = Int where -2 * max_magnitude <= it <= max_magnitude

// What the search knows of a sensor.
type Source {
  index: Size,  // The position of its reading.
  period: Divisor,
  width: Width,

  // The tolerance, plus enough periods to take any reading to the top of any range.
  lead: Int where 2 * max_magnitude <= it <= 4 * max_magnitude,
} where period.value <= max_magnitude

// Joins a sensor to a window that repeats every `stride`.
type Join {
  source: Source,
  stride: Stride,
  spacing: Divisor,     // The greatest common divisor of the stride and the sensor's period.
  inverse: Multiplier,  // Turns a count of spacings into the strides that cover it.
  max_strides: Int,     // Any more would leave the range.
} where spacing.value <= max_magnitude

pub type Plan {
  range: ProofOnly<ValidRange>,  // It can search this range, or any part of it.
  base: Source,
  joins: List<Join>,
  stride: Stride,  // How often a window repeats after all the joins.
  checks: List<Source>,
  formula: Formula?,
  max_tries: Int,  // A limit on the windows that the search can come to, for comparing plans.
  pub readonly sensors: List<Sensor>,
  // For the three sensors with the shortest periods, the four, and so on.
  pub readonly finest: List<Plan> = [],
}

// The joins in closed form, for a plan that never has a second overlap to try. The number of base
// periods to move up is the sum of a term for each joined sensor, modulo `cycle`. No term depends
// on another, so the processor works on them all at once.
type Formula { terms: List<Term>, cycle: Positive, max_periods: Int }

type Term { source: Source, spacing: Divisor, weight: Multiplier }

fn Source.new(index: Size, sensor: Sensor) -> Source {
  require 2 <= sensor.period <= max_magnitude, sensor.tolerance >= 0, has_gaps(sensor)

  claim result.index == index and result.is_for(sensor)
  claim never panics

  lead = sensor.tolerance + (2 * max_magnitude).round_up(sensor.period)
  Source { index, period: Divisor.new(sensor.period), width: 2 * sensor.tolerance, lead }
}

// How far it is from `value` up to the end of some window, which may be many periods away.
inline fn Source.distance_to_an_end(self, readings: [Int], value: Place) -> Natural {
  proved require @can_read(readings)

  claim (result - (@end(readings) - value)) % @period.value == 0
  claim never panics

  var reading = readings[@index]
  if not (-max_magnitude <= reading <= max_magnitude) { reading %= @period.value }

  reading + @lead - value
}

// Where the first window ends that doesn't end below `value`.
inline fn Source.next_end(self, readings: [Int], value: Place) -> Int {
  proved require @can_read(readings)

  claim result == value + @to_end(readings, value)
  claim never panics

  distance = @distance_to_an_end(readings, value)
  proof multiples.same_remainder(distance, @end(readings) - value, @period.value)
  value + @period.divide(distance).1
}

// The most ways for this sensor's window to overlap one of the given width, if their offsets come
// in steps of `spacing`.
fn Source.max_overlaps(self, width: Width, spacing: Positive) -> Int {
  claim (result <= 1) == (width + @width < spacing)

  (width + @width) / spacing + 1
}

// Returns none if no sensor can rule out any value.
internal fn prepare(sensors: [Sensor], range: ValidRange) -> Plan? {
  proved require rules.is_valid_setup(sensors, range)

  claim if result is some(plan) { plan.is_for(sensors, range) } else { not sensors.any(has_gaps) }
  claim never panics
  claim terminates

  var plan = try best_plan(sensors, range)
  if plan.max_tries > head_start { plan.finest = plans_for_finest(sensors, range) }
  plan
}

// A plan that starts from a coarse sensor would find the fine ones' conflict again in each of their
// windows. The schedule compares pairs, so these plans begin with three sensors.
fn plans_for_finest(sensors: [Sensor], range: ValidRange) -> List<Plan> {
  proved require rules.is_valid_setup(sensors, range)

  claim every plan in result { plan.is_for_some_of(sensors, range) }
  claim never panics
  claim terminates

  periods = sensors.filter(has_gaps).map(sensor => sensor.period).sorted()
  var plans = List<Plan>()
  for count in 3..min(periods.size, max_finest + 1) {
    // Sensors with the same period go together.
    if periods[count - 1] == periods[count] { continue }

    relaxed = sensors.map(sensor => {
      if sensor.period < periods[count] { sensor } else { left_out(sensor) }
    })

    if best_plan(relaxed, range) is some(plan) { plans.push(plan) }
  }

  plans
}

fn best_plan(sensors: [Sensor], range: ValidRange) -> Plan? {
  proved require rules.is_valid_setup(sensors, range)

  claim if result is some(plan) {
    plan.is_for(sensors, range) and plan.finest.is_empty()
  } else {
    not sensors.any(has_gaps)
  }

  claim never panics
  claim terminates

  var sources = List<Source>()
  for index, sensor in sensors {
    invariant are_from(sources, sensors) and sources.size <= index
    invariant every i in 0..index { not has_gaps(sensors[i]) or has_index(sources, i) }

    if has_gaps(sensor) { sources.push(Source.new(index, sensor)) }
  }

  // The narrowest window overlaps the fewest others, and the longest period repeats least often.
  // Either can be far quicker to start from, and the answers are the same.
  sources.sort_by(source => (source.width, -source.period.value))
  longest = try sources.find_max_by(source => source.period.value)
  from_narrowest = Plan.new(sources, 0, range, sensors)
  if longest == 0 { return from_narrowest }
  from_longest = Plan.new(sources, longest, range, sensors)
  if from_longest.max_tries < from_narrowest.max_tries { from_longest } else { from_narrowest }
}

// Starts from the sensor at `first`, and always goes on to the one with the fewest overlaps to try.
fn Plan.new(sources: [Source], first: Size, range: ValidRange, sensors: [Sensor]) -> Plan {
  require first < sources.size
  proved require rules.is_valid_setup(sensors, range)
  proved require are_from(sources, sensors)
  proved require every i in 0..sensors.size { not has_gaps(sensors[i]) or has_index(sources, i) }

  claim result.is_for(sensors, range) and result.finest.is_empty()
  claim never panics
  claim terminates

  var rest = copy sources
  base = rest.remove(first)
  var width: Width = base.width, tries = 1

  // A window that moves farther than this from where it started is past the range.
  reach: Distance = range.high - range.low + base.width
  var joins = List<Join>(), stride: Stride = base.period.value
  while stride <= reach {
    invariant shares_out(sensors, base, sources_of(joins), rest)
    invariant is_chain(joins, base.period.value, stride, reach)
    decreases rest.size

    best = rest.find_min_by(source => source.max_overlaps(width, stride.gcd(source.period.value)))
      else break
    join = Join.new(rest[best], stride, reach)
    overlaps = join.source.max_overlaps(width, join.spacing.value)
    common_period = i128(stride) * join.inverse.modulus

    // If the common period outruns the range, some overlaps lie past its end, and visiting the
    // repeats may be quicker than trying the overlaps.
    if common_period > reach and overlaps > join.max_strides { break }

    proof sorting_moves(sensors, base, sources_of(joins), rest, best)
    proof chain_grows(joins, join, base.period.value, reach)
    _ = rest.remove(best)
    joins.push(join)
    tries = tries.saturating_mul(overlaps)
    width = min(width, join.source.width)
    stride = Int(min(common_period, i128(reach + 1)))  // Any longer stride has the same effect.
  }

  tries = tries.saturating_mul(reach / stride + 1)
  var checks = List<Source>()
  while rest.find_min_by(source => source.max_overlaps(width, source.period.value)) is some(best) {
    invariant shares_out(sensors, base, sources_of(joins) + checks, rest)
    decreases rest.size

    proof sorting_moves(sensors, base, sources_of(joins) + checks, rest, best)
    source = rest.remove(best)
    checks.push(source)
    tries = tries.saturating_mul(source.max_overlaps(width, source.period.value))
    width = min(width, source.width)
  }

  formula = Formula.new(base, joins, checks, reach, proof_only(stride))
  plan = Plan {
    range: proof_only(range),
    base,
    joins,
    stride,
    checks,
    formula,
    max_tries: tries,
    sensors,
  }

  plan
}

// Returns none if the plan needs a search, or its cycle doesn't fit in an Int.
fn Formula.new(
  base: Source,
  joins: [Join],
  checks: [Source],
  reach: Distance,
  stride: ProofOnly<Int>,
) -> Formula? {
  proved require is_chain(joins, base.period.value, stride, reach)

  claim if result is some(formula) { formula.is_for(base, joins, checks, reach) }
  claim never panics
  claim terminates

  if checks.any(source => source.max_overlaps(base.width, source.period.value) > 1) { return none }

  var cycle: Positive = 1
  for i, join in joins {
    invariant cycle == cycle_of(joins, i)
    invariant every j in 0..i { joins[j].is_direct(base) }

    if join.source.max_overlaps(base.width, join.spacing.value) > 1 { return none }

    // Otherwise, where this sensor overlaps would depend on how far the earlier joins had moved.
    if base.period.value % join.spacing.value != 0 { return none }
    cycle = try cycle.checked_mul(join.inverse.modulus)
  }

  // A weight moves its own sensor's window by one spacing, and the others' by whole periods.
  var terms = List<Term>()
  for i, join in joins {
    invariant terms.size == i and every j in 0..i { terms[j].is_for(base.period.value, joins, j) }

    proof has_inverse(base, joins, stride, reach, i)
    own_cycle = join.inverse.modulus
    others = cycle / own_cycle
    spacings = Int(i128(base.period.value / join.spacing.value) * others % own_cycle)
    undo = modular.inverse(spacings, own_cycle)
    proof weight_moves_one(base, joins, stride, reach, i, undo)
    weight = Multiplier.new(others * undo, cycle)
    terms.push(Term { source: join.source, spacing: join.spacing, weight })
  }

  Formula { terms, cycle, max_periods: reach / base.period.value }
}

fn Join.new(source: Source, stride: Stride, reach: Distance) -> Join {
  proved require stride <= reach

  claim result.source == source and result.stride == stride and result.is_sound(reach)
  claim never panics
  claim terminates

  proof multiples.coprime_without_gcd(stride, source.period.value)
  spacing = stride.gcd(source.period.value)
  cycle = source.period.value / spacing  // After this many strides, the two line up again.
  inverse = Multiplier.new(modular.inverse(stride / spacing, cycle), cycle)
  Join { source, stride, spacing: Divisor.new(spacing), inverse, max_strides: reach / stride }
}

// Each stride changes where the sensor's window ends, seen from ours, by a multiple of the spacing.
// This returns the first such place that isn't below `value`, and the strides that put it there.
inline fn Join.next_end(self, readings: [Int], value: Place) -> (Int, Int) {
  proved require @is_exact() and @source.can_read(readings)

  claim value <= result.0 < value + @spacing.value and @lines_up(readings, result.0, result.1)
  claim never panics

  distance = @source.distance_to_an_end(readings, value)
  (spacings, rest) = @spacing.divide(distance)
  (value + rest, @inverse.times(spacings))
}

internal inline fn Plan.resolve(self, readings: [Int], range: ValidRange) -> Answer {
  proved require @can_search(range) and readings.size == @sensors.size

  claim @observation(readings, range).has_answer(result)
  claim never panics except ["deep recursion"]
  claim terminates

  match @search(readings, range, none) {
    :answered(answer) => answer
    :gave_up => panic("a search with no limit never gives up")
  }
}

// Given a limit on the schedule's turns, this may give up.
inline fn Plan.search(self, readings: [Int], range: ValidRange, max_turns: Int?) -> Outcome {
  proved require @can_search(range) and readings.size == @sensors.size

  // A finest plan has none of its own, and within one plan, the calls only go down these levels.
  decreases (@finest.size, 6, 0)

  claim result.is_right(@observation(readings, range), max_turns)
  claim never panics except ["deep recursion"]
  claim terminates

  proof plan_can_read(self, readings)
  end = @base.next_end(readings, range.low)
  window = Range { low: end - @base.width, high: end }
  proof search_begins(self, readings, range, window)
  if window.low > range.high { return :answered(:conflict) }
  if @formula is some(formula) {
    return @resolve_directly(formula, readings, range, window, max_turns)
  }

  var answer = Answer.conflict, schedule = Schedule.new(range, max_turns)
  @join(@joins, readings, window, edit answer, edit schedule) catch outcome { return outcome }
  :answered(answer)
}

// Whether a few of the finest sensors are found to conflict by themselves, in so many turns in all.
internal fn Plan.finest_conflict(self, readings: [Int], range: ValidRange, turns: Int) -> Bool {
  proved require @can_search(range) and readings.size == @sensors.size
  decreases (@finest.size, 0, 0)

  claim if result { @observation(readings, range).has_answer(:conflict) }
  claim never panics except ["deep recursion"]
  claim terminates

  if turns < @finest.size { return false }
  for i, plan in @finest {
    proof finest_is_weaker(self, i, readings, range)
    if plan.search(readings, range, turns / @finest.size) is :answered(:conflict) { return true }
  }

  false
}

inline fn Plan.resolve_directly(
  self,
  formula: Formula,
  readings: [Int],
  range: ValidRange,
  first: Range,
  max_turns: Int?,
) -> Outcome {
  proved require @can_search(range) and readings.size == @sensors.size
  proved require @is_first(readings, range, first) and first.low <= range.high
  proved require formula.is_for(@base, @joins, @checks, @reach())
  decreases (@finest.size, 5, 0)

  claim result.is_right(@observation(readings, range), max_turns)
  claim never panics except ["deep recursion"]
  claim terminates

  spec seen = @observation(readings, range)
  proof plan_can_read(self, readings)
  var (window, periods) = @join_directly(formula, readings, first)
  proof joined_is_all(self, readings, range, first, window, periods)
  if window.low > window.high or periods > formula.max_periods { return :answered(:conflict) }
  proof multiples.product_grows(periods, formula.max_periods, @base.period.value)
  window = moved_up(window, periods * @base.period.value)

  spec whole = comb(window, @stride)
  spec width = window.high - window.low
  var answer = Answer.conflict, schedule = Schedule.new(range, max_turns)
  proof scan.begin(seen, window.low, width, @stride)
  while window.low <= range.high {
    // The answer is right for the values below this window.
    invariant scan.has_reached(seen, answer, window.low, width, @stride)
    decreases range.high + @stride - window.low

    schedule.count_try(self, readings) catch outcome { return outcome }
    part = @check_directly(readings, range, window)
    proof checked_is_part(seen, whole, @checks, window, part)
    proof scan.step(seen, answer, part, window.low, width, @stride)
    if part.low <= part.high {
      if answer is not :conflict { return :answered(:ambiguous) }

      answer = :within(part)
    }

    window = moved_up(window, @stride)
  }

  // No value is left above the range.
  proof scan.finish(seen, answer, window.low, width, @stride)
  :answered(answer)
}

// Returns what the joins leave of the base's first window, and how many periods to move that up.
inline fn Plan.join_directly(
  self,
  formula: Formula,
  readings: [Int],
  first: Range,
) -> (Range, Int) {
  proved require @is_sound() and readings.size == @sensors.size
  proved require -2 * max_magnitude <= first.low <= max_magnitude
  proved require formula.is_for(@base, @joins, @checks, @reach())

  claim @has_joined(readings, first, @joins.size, result.0, result.1)
  claim never panics

  proof plan_can_read(self, readings)
  var window = first, periods = 0
  for i, term in formula.terms {
    invariant @has_joined(readings, first, i, window, periods) and 0 <= periods < formula.cycle

    prove term.is_for(@base.period.value, @joins, i) and @joins[i].is_direct(@base)
    distance = term.source.distance_to_an_end(readings, first.low)
    (spacings, rest) = term.spacing.divide(distance)
    narrower = overlap(window, term.source, first.low + rest)
    more = add_modulo(periods, term.weight.times(spacings), formula.cycle)
    proof joining_goes_on(self, term, readings, first, i, window, periods, distance, narrower, more)
    (window, periods) = (narrower, more)
  }

  (window, periods)
}

// This has no branch, since the processor couldn't predict one.
inline fn add_modulo(a: Natural, b: Natural, modulus: Positive) -> Int {
  proved require a < modulus and b < modulus

  claim result == if a + b < modulus { a + b } else { a + b - modulus }
  claim never panics

  sum = a + (b - modulus)
  sum + ((sum >> 63) & modulus)
}

// Returns the part of a window that's in range, if none of the checks can overlap it twice.
inline fn Plan.check_directly(self, readings: [Int], range: ValidRange, window: Range) -> Range {
  proved require -2 * max_magnitude <= window.low <= max_magnitude
  proved require every source in @checks {
    source.can_read(readings) and window.high - window.low + source.width < source.period.value
  }

  claim is_checked(range, @checks, readings, window, result)
  claim never panics

  var part = intersection(window, range)
  for i, source in @checks {
    narrower = overlap(part, source, source.next_end(readings, window.low))
    proof checking_goes_on(range, @checks, i, readings, window, part, narrower)
    part = narrower
  }

  part
}

// Adds to `answer` what's left of the window and its repeats after these joins and all the checks.
// The range comes from the schedule, since one more argument would slow the recursion by a tenth.
fn Plan.join(
  self,
  joins: [Join],
  readings: [Int],
  window: Range,
  edit answer: Answer,
  edit schedule: Schedule,
) {
  spec seen = @observation(readings, (old schedule).range())
  spec whole = comb(window, first_stride(joins, @stride))
  spec rest = sources_of(joins) + @checks
  proved require @can_search(schedule.range())
  proved require @holds(schedule.range(), window) and window.low <= schedule.range().high
  proved require is_chain(joins, whole.stride, @stride, @reach())
  proved require is_ready(seen, whole, rest)
    and is_new(seen, whole, answer)
    and schedule.is_right(seen)
  decreases (@finest.size, 5, joins.size)

  claim if fails Outcome(outcome) {
    outcome.is_right(seen, (old schedule).max_turns)
  } else {
    has_searched(seen, :all(whole), old answer, answer) and schedule.is_right(seen)
  }

  claim never panics except ["deep recursion"]
  claim terminates

  // allow(deep-input): A turn can start the search of a finest plan, but that one starts no other.
  join = joins.first() else return @visit_repeats(readings, window, edit answer, edit schedule)

  proof first_join(seen, joins, @checks, whole, @stride, @reach())
  var (end, strides) = join.next_end(readings, window.low)
  proof join_is_aligned(seen, join, whole, end, strides)
  proof ends_begin(seen, whole, join.source, end, join.spacing.value, answer)
  while end - join.source.width <= window.high and answer is not :ambiguous {
    invariant window.low <= end <= 5 * max_magnitude and join.lines_up(readings, end, strides)

    // The answer has the values that are in the overlaps which were tried.
    invariant has_searched(seen, :ending_below(whole, join.source, end), old answer, answer)
    decreases window.high + join.source.width + join.spacing.value - end

    schedule.count_try(self, readings)
    spec earlier = answer
    spec part = join.part(whole, end, strides, @reach())
    proof join_splits(seen, join, whole, end, strides, @reach())
    proof part_is_ready(seen, whole, rest, end, part, old answer, answer)
    if strides <= join.max_strides {
      moved = moved_up(overlap(window, join.source, end), strides * join.stride)

      // allow(deep-input): Each call has one join fewer, so the depth is the sensor count.
      if moved.low <= schedule.range().high {
        @join(joins[1..], readings, moved, edit answer, edit schedule)
      }
    }

    proof join_is_aligned(seen, join, whole, end, strides)
    proof ends_go_on(seen, whole, rest, end, join.spacing.value, part, old answer, earlier, answer)
    proof next_end_lines_up(join, readings, end, strides)
    end += join.spacing.value
    strides -= join.inverse.factor
    strides += Int(strides < 0) * join.inverse.modulus
  }

  proof ends_finish(seen, whole, rest, end, old answer, answer)
}

fn Plan.visit_repeats(
  self,
  readings: [Int],
  first: Range,
  edit answer: Answer,
  edit schedule: Schedule,
) {
  spec seen = @observation(readings, (old schedule).range())
  spec whole = comb(first, @stride)
  proved require @can_search(schedule.range()) and @holds(schedule.range(), first)
  proved require is_ready(seen, whole, @checks)
    and is_new(seen, whole, answer)
    and schedule.is_right(seen)
  decreases (@finest.size, 4, 0)

  claim if fails Outcome(outcome) {
    outcome.is_right(seen, (old schedule).max_turns)
  } else {
    has_searched(seen, :all(whole), old answer, answer) and schedule.is_right(seen)
  }

  claim never panics except ["deep recursion"]
  claim terminates

  var window = first
  while window.low <= schedule.range().high and answer is not :ambiguous {
    // The answer has the values that are in the earlier repeats.
    invariant has_searched(seen, :below(whole, window.low), old answer, answer)
    decreases schedule.range().high + @stride - window.low

    schedule.count_try(self, readings)
    spec earlier = answer
    inside = intersection(window, schedule.range())
    proof repeat_is_ready(seen, whole, @checks, window, inside, old answer, answer)
    if inside.low <= inside.high {
      @check(@checks, readings, inside, edit answer, edit schedule)
    }

    proof repeats_go_on(seen, whole, window, inside, old answer, earlier, answer)
    window = moved_up(window, @stride)
  }
}

// Adds to `answer` each part of the window that passes all the checks.
fn Plan.check(
  self,
  checks: [Source],
  readings: [Int],
  window: Range,
  edit answer: Answer,
  edit schedule: Schedule,
) {
  spec seen = @observation(readings, (old schedule).range())
  spec whole = single(window)
  require -max_magnitude <= window.low <= window.high <= max_magnitude
  proved require @can_search(schedule.range())
  proved require schedule.range().low <= window.low and window.high <= schedule.range().high
  proved require is_ready(seen, whole, checks)
    and is_new(seen, whole, answer)
    and schedule.is_right(seen)
  decreases (@finest.size, 3, checks.size)

  claim if fails Outcome(outcome) {
    outcome.is_right(seen, (old schedule).max_turns)
  } else {
    has_searched(seen, :all(whole), old answer, answer) and schedule.is_right(seen)
  }

  claim never panics except ["deep recursion"]
  claim terminates

  source = checks.first() else {
    proof window_is_found(seen, window, answer)
    answer = if answer is :conflict { :within(window) } else { :ambiguous }
    return
  }

  var end = source.next_end(readings, window.low)
  proof check_is_aligned(seen, source, window, end)
  proof ends_begin(seen, whole, source, end, source.period.value, answer)
  while end - source.width <= window.high and answer is not :ambiguous {
    invariant window.low <= end <= 5 * max_magnitude
      and (source.end(readings) - end) % source.period.value == 0
    invariant has_searched(seen, :ending_below(whole, source, end), old answer, answer)
    decreases window.high + source.width + source.period.value - end

    schedule.count_try(self, readings)
    spec earlier = answer
    part = overlap(window, source, end)
    proof check_splits(seen, source, window, end, part)
    proof part_is_ready(seen, whole, checks, end, single(part), old answer, answer)

    // allow(deep-input): Each call has one check fewer, so the depth is the sensor count.
    @check(checks[1..], readings, part, edit answer, edit schedule)
    proof ends_go_on(
      seen,
      whole,
      checks,
      end,
      source.period.value,
      single(part),
      old answer,
      earlier,
      answer,
    )
    end += source.period.value
  }

  proof ends_finish(seen, whole, checks, end, old answer, answer)
}

// The part of `window` that's also in the sensor's window that ends at `end`.
inline fn overlap(window: Range, source: Source, end: Int) -> Range {
  intersection(window, Range { low: end - source.width, high: end })
}

inline fn moved_up(window: Range, distance: Int) -> Range {
  Range { low: window.low + distance, high: window.high + distance }
}

// Two values can fit the same reading if one is within twice the tolerance of the other, give or
// take whole periods. They can have a gap between them if they're far enough apart to be in
// different windows of some sensor. Only their distance matters, so put one at the bottom of the
// range, and search for the other.
internal fn can_be_ambiguous(sensors: [Sensor], range: ValidRange) -> Bool {
  proved require rules.is_valid_setup(sensors, range)

  claim result == rules.can_be_ambiguous(sensors, range)
  claim never panics except ["deep recursion"]
  claim terminates

  proof twins_are_ambiguity(sensors, range)
  useful = sensors.filter(has_gaps)
  nearest = useful.map(sensor => sensor.period - 2 * sensor.tolerance).min() else return false
  prove is_nearest(sensors, nearest)
  if nearest > range.high - range.low { return false }

  doubled = useful.map(sensor => Sensor { ..sensor, tolerance: 2 * sensor.tolerance })
  farther = Range { low: range.low + nearest, high: range.high }
  readings = List.filled(doubled.size, range.low)
  spec seen = Observation { sensors: doubled, range: farther, readings }
  proof twins_fit(sensors, range, nearest, seen)
  plan = prepare(doubled, farther) else {
    prove seen.fits(farther.low)
    return true
  }

  answer = plan.resolve(readings, farther)
  prove if answer is :within(found) { seen.fits(found.low) }
  answer is not :conflict
}
