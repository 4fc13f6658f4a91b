// Resolves readings in closed form, if no window can overlap two of another sensor's.

part of search

// The joins in closed form, for a plan that never has a second overlap to try. The number of base
// periods to move up is the sum of a jump for each joined sensor, modulo `cycle`. No jump depends
// on another, so the processor works on them all at once.
type Shortcut { jumps: List<Jump>, cycle: Positive, max_periods: Int }

// One joined sensor's share of that move.
type Jump { source: Source, spacing: Divisor, weight: Multiplier }

// Returns none if the plan needs a search, or its cycle doesn't fit in an Int.
fn Shortcut.new(
  base: Source,
  joins: [Join],
  checks: [Source],
  reach: Distance,
  stride: ProofOnly<Int>,
) -> Shortcut? {
  proved require is_chain(joins, base.period.value, stride, reach)

  claim if result is some(shortcut) { shortcut.is_for(base, joins, checks, reach) }
  claim never panics
  claim terminates

  if checks.any(source => source.max_overlaps(base.width, source.period.value) > 1) { return none }

  var cycle: Positive = 1
  for i, join in joins {
    invariant cycle == cycle_of(joins, i)
    invariant every j in 0..i { joins[j].is_direct(base) }

    if join.source.max_overlaps(base.width, join.spacing.value) > 1 { return none }

    // Otherwise, where this sensor overlaps would depend on how far the earlier joins had moved.
    if base.period.value % join.spacing.value != 0 { return none }
    cycle = try cycle.checked_mul(join.inverse.modulus)
  }

  // A weight moves its own sensor's window by one spacing, and the others' by whole periods.
  var jumps = List<Jump>()
  for i, join in joins {
    invariant jumps.size == i and every j in 0..i { jumps[j].is_for(base.period.value, joins, j) }

    proof has_inverse(base, joins, stride, reach, i)
    own_cycle = join.inverse.modulus
    others = cycle / own_cycle
    spacings = Int(i128(base.period.value / join.spacing.value) * others % own_cycle)
    undo = modular.inverse(spacings, own_cycle)
    proof weight_moves_one(base, joins, stride, reach, i, undo)
    weight = Multiplier.new(others * undo, cycle)
    jumps.push(Jump { source: join.source, spacing: join.spacing, weight })
  }

  Shortcut { jumps, cycle, max_periods: reach / base.period.value }
}

inline fn Plan.resolve_directly(
  self,
  shortcut: Shortcut,
  readings: [Int],
  range: ValidRange,
  first: Range,
  max_turns: Int?,
) -> Outcome {
  proved require @can_search(range) and readings.size == @sensors.size
  proved require @is_first(readings, range, first) and first.low <= range.high
  proved require shortcut.is_for(@base, @joins, @checks, @reach())
  decreases (@finest.size, 5, 0)

  claim result.is_right(@observation(readings, range), max_turns)
  claim never panics except ["deep recursion"]
  claim terminates

  spec seen = @observation(readings, range)
  proof plan_can_read(self, readings)
  var (window, periods) = @join_directly(shortcut, readings, first)
  proof joined_is_all(self, readings, range, first, window, periods)
  if window.low > window.high or periods > shortcut.max_periods { return :answered(:conflict) }
  proof multiples.product_grows(periods, shortcut.max_periods, @base.period.value)
  window = moved_up(window, periods * @base.period.value)

  spec whole = comb(window, @stride)
  spec width = window.high - window.low
  var answer = Answer.conflict, schedule = Schedule.new(range, max_turns)
  proof scan.begin(seen, window.low, width, @stride)
  while window.low <= range.high {
    // The answer is right for the values below this window.
    invariant scan.has_reached(seen, answer, window.low, width, @stride)
    decreases range.high + @stride - window.low

    schedule.count_try(self, readings) catch outcome { return outcome }
    part = @check_directly(readings, range, window)
    proof checked_is_part(seen, whole, @checks, window, part)
    proof scan.step(seen, answer, part, window.low, width, @stride)
    if part.low <= part.high {
      if answer is not :conflict { return :answered(:ambiguous) }

      answer = :within(part)
    }

    window = moved_up(window, @stride)
  }

  // No value is left above the range.
  proof scan.finish(seen, answer, window.low, width, @stride)
  :answered(answer)
}

// Returns what the joins leave of the base's first window, and how many periods to move that up.
inline fn Plan.join_directly(
  self,
  shortcut: Shortcut,
  readings: [Int],
  first: Range,
) -> (Range, Int) {
  proved require @is_sound() and readings.size == @sensors.size
  proved require -2 * max_magnitude <= first.low <= max_magnitude
  proved require shortcut.is_for(@base, @joins, @checks, @reach())

  claim @has_joined(readings, first, @joins.size, result.0, result.1)
  claim never panics

  proof plan_can_read(self, readings)
  var window = first, periods = 0
  for i, jump in shortcut.jumps {
    invariant @has_joined(readings, first, i, window, periods) and 0 <= periods < shortcut.cycle

    prove jump.is_for(@base.period.value, @joins, i) and @joins[i].is_direct(@base)
    distance = jump.source.distance_to_an_end(readings, first.low)
    (spacings, rest) = jump.spacing.divide(distance)
    narrower = overlap(window, jump.source, first.low + rest)
    more = add_modulo(periods, jump.weight.times(spacings), shortcut.cycle)
    proof joining_goes_on(self, jump, readings, first, i, window, periods, distance, narrower, more)
    (window, periods) = (narrower, more)
  }

  (window, periods)
}

// This has no branch, since the processor couldn't predict one.
inline fn add_modulo(a: Natural, b: Natural, modulus: Positive) -> Int {
  proved require a < modulus and b < modulus

  claim result == if a + b < modulus { a + b } else { a + b - modulus }
  claim never panics

  sum = a + (b - modulus)
  sum + ((sum >> 63) & modulus)
}

// Returns the part of a window that's in range, if none of the checks can overlap it twice.
inline fn Plan.check_directly(self, readings: [Int], range: ValidRange, window: Range) -> Range {
  proved require -2 * max_magnitude <= window.low <= max_magnitude
  proved require every source in @checks {
    source.can_read(readings) and window.high - window.low + source.width < source.period.value
  }

  claim is_checked(range, @checks, readings, window, result)
  claim never panics

  var part = intersection(window, range)
  for i, source in @checks {
    narrower = overlap(part, source, source.next_end(readings, window.low))
    proof checking_goes_on(range, @checks, i, readings, window, part, narrower)
    part = narrower
  }

  part
}
