// Why a plan's shortcut does what its joins would.

part of search

// The product of the first `count` joins' cycles.
spec fn cycle_of(joins: [Join], count: Int) -> Int {
  claim result >= 1

  if count <= 0 or count > joins.size { return 1 }
  cycle_of(joins, count - 1) * joins[count - 1].inverse.modulus
}

// Its window overlaps the base's in at most one way, which is the same in each of the base's
// periods.
spec fn Join.is_direct(self, base: Source) -> Bool {
  base.width + @source.width < @spacing.value and base.period.value % @spacing.value == 0
}

spec fn Jump.is_for(self, period: Int, joins: [Join], i: Int) -> Bool {
  0 <= i < joins.size
    and @source == joins[i].source
    and @spacing == joins[i].spacing
    and @weight.modulus == cycle_of(joins, joins.size)
    and moves_one(@weight.factor, period, joins, i)
}

// That many periods move this join's window by one spacing, and the others' by whole periods.
spec fn moves_one(weight: Int, period: Int, joins: [Join], i: Int) -> Bool {
  opaque

  every j in 0..joins.size {
    (weight * period - if j == i { joins[j].spacing.value } else { 0 })
        % joins[j].source.period.value
      == 0
  }
}

spec fn Shortcut.is_for(self, base: Source, joins: [Join], checks: [Source], reach: Int) -> Bool {
  @cycle == cycle_of(joins, joins.size)
    and @max_periods == reach / base.period.value
    and @jumps.size == joins.size
    and (every i in 0..joins.size {
      joins[i].is_direct(base) and @jumps[i].is_for(base.period.value, joins, i)
    })
    and every source in checks { base.width + source.width < source.period.value }
}

// The weights.

// The same product, without join `i`.
spec fn others_of(joins: [Join], i: Int, count: Int) -> Int {
  claim result >= 1

  if count <= 0 or count > joins.size { return 1 }
  others_of(joins, i, count - 1) * if count - 1 == i { 1 } else { joins[count - 1].inverse.modulus }
}

proof fn others_leave_one(joins: [Join], i: Int, count: Int) {
  require 0 <= i < joins.size, 0 <= count <= joins.size
  decreases count

  claim cycle_of(joins, count)
    == others_of(joins, i, count) * if i < count { joins[i].inverse.modulus } else { 1 }

  if count > 0 { others_leave_one(joins, i, count - 1) }
}

proof fn others_have_each(joins: [Join], i: Int, j: Int, count: Int) {
  require 0 <= j < count <= joins.size, j != i
  decreases count

  claim others_of(joins, i, count) % joins[j].inverse.modulus == 0

  if j < count - 1 { others_have_each(joins, i, j, count - 1) }
}

// Only the last stride can have been cut short.
proof fn stride_is_cycle(joins: [Join], period: Int, last: Int, reach: Int, i: Int) {
  require is_chain(joins, period, last, reach), 0 <= i < joins.size
  decreases i

  claim joins[i].stride == period * cycle_of(joins, i)

  if i > 0 { stride_is_cycle(joins, period, last, reach, i - 1) }
}

// The inverse, modulo join `i`'s cycle, of the spacings that the other joins' cycles move it by.
spec fn undoing(joins: [Join], i: Int, count: Int) -> Int {
  if i < 0 or count <= i or count > joins.size { return 1 }
  if count == i + 1 { return joins[i].inverse.factor }
  undoing(joins, i, count - 1) * -joins[count - 1].witnesses().1
}

proof fn undoing_undoes(base: Source, joins: [Join], last: Int, reach: Int, i: Int, count: Int) {
  require is_chain(joins, base.period.value, last, reach),
    every join in joins { join.is_direct(base) }
  require 0 <= i < count <= joins.size
  decreases count

  spec own = base.period.value / joins[i].spacing.value
  claim (own * others_of(joins, i, count) * undoing(joins, i, count) - 1) % joins[i].inverse.modulus
    == 0

  join = joins[count - 1]
  spacings = base.period.value / join.spacing.value
  prove join.is_exact() and base.period.value == spacings * join.spacing.value
  stride_is_cycle(joins, base.period.value, last, reach, count - 1)
  multiples.is_multiple(join.stride, spacings * cycle_of(joins, count - 1), join.spacing.value)
  others_leave_one(joins, i, count - 1)
  if count > i + 1 {
    undoing_undoes(base, joins, last, reach, i, count - 1)
    extra = join.witnesses().1
    prove join.inverse.factor * (spacings * cycle_of(joins, count - 1)) - 1
      == extra * join.inverse.modulus
  }
}

// The spacings that a cycle of all the other joins moves this one by.
spec fn spacings_of(base: Source, joins: [Join], i: Int) -> Int {
  if not (0 <= i < joins.size) { return 0 }
  base.period.value / joins[i].spacing.value
    * (cycle_of(joins, joins.size) / joins[i].inverse.modulus) % joins[i].inverse.modulus
}

proof fn has_inverse(base: Source, joins: [Join], last: Int, reach: Int, i: Int) {
  require is_chain(joins, base.period.value, last, reach),
    every join in joins { join.is_direct(base) }
  require 0 <= i < joins.size

  claim 0 <= spacings_of(base, joins, i) < joins[i].inverse.modulus
  claim spacings_of(base, joins, i).gcd(joins[i].inverse.modulus) == 1

  modulus = joins[i].inverse.modulus
  others_leave_one(joins, i, joins.size)
  multiples.is_multiple(cycle_of(joins, joins.size), others_of(joins, i, joins.size), modulus)
  undoing_undoes(base, joins, last, reach, i, joins.size)
  spacings = base.period.value / joins[i].spacing.value * others_of(joins, i, joins.size)
  multiples.remainder_is_coprime(spacings, undoing(joins, i, joins.size), modulus)
}

proof fn weight_moves_one(base: Source, joins: [Join], last: Int, reach: Int, i: Int, undo: Int) {
  require is_chain(joins, base.period.value, last, reach),
    every join in joins { join.is_direct(base) }
  require 0 <= i < joins.size, 0 <= undo < joins[i].inverse.modulus
  require (undo * spacings_of(base, joins, i) - 1) % joins[i].inverse.modulus == 0

  spec weight = cycle_of(joins, joins.size) / joins[i].inverse.modulus * undo
  claim 0 <= weight < cycle_of(joins, joins.size) and moves_one(weight, base.period.value, joins, i)

  period = base.period.value
  others = others_of(joins, i, joins.size)
  modulus = joins[i].inverse.modulus
  others_leave_one(joins, i, joins.size)
  multiples.is_multiple(cycle_of(joins, joins.size), others, modulus)
  prove every j in 0..joins.size {
    if j != i { weight * period % joins[j].source.period.value == 0 }
  } by {
    others_have_each(joins, i, j, joins.size)
    cycles_are_periods(joins[j], period, weight)
  }

  own = period / joins[i].spacing.value
  prove own * others >= 0 and period == own * joins[i].spacing.value
  cycles =
    (undo * spacings_of(base, joins, i) - 1) / modulus + undo * (own * others).floor_div(modulus)
  prove weight * own - 1 == cycles * modulus
  multiples.is_multiple(
    weight * period - joins[i].spacing.value,
    cycles,
    joins[i].source.period.value,
  )
}

// Whole cycles of the base's periods are whole periods of the joined sensor.
proof fn cycles_are_periods(join: Join, period: Int, count: Int) {
  require join.is_exact(), period % join.spacing.value == 0, count % join.inverse.modulus == 0

  claim count * period % join.source.period.value == 0
}

proof fn cycle_is_common(base: Source, joins: [Join], i: Int, count: Int) {
  require 0 <= i < joins.size,
    joins[i].is_exact(),
    joins[i].is_direct(base),
    count % cycle_of(joins, joins.size) == 0

  claim count * base.period.value % joins[i].source.period.value == 0

  others_leave_one(joins, i, joins.size)
}

proof fn cycle_is_least(
  joins: [Join],
  period: Int,
  last: Int,
  reach: Int,
  periods: Int,
  count: Int,
) {
  require is_chain(joins, period, last, reach), 0 <= count <= joins.size
  require every i in 0..joins.size { periods * period % joins[i].source.period.value == 0 }
  decreases count

  claim periods % cycle_of(joins, count) == 0

  if count > 0 {
    join = joins[count - 1]
    cycle_is_least(joins, period, last, reach, periods, count - 1)
    stride_is_cycle(joins, period, last, reach, count - 1)
    strides = periods / cycle_of(joins, count - 1)
    strides_cancel(join, strides)
  }
}

// Adding up the jumps.

// The only place near `low` where its window can end, as seen from the base's first window.
spec fn Join.only_end(self, readings: [Int], low: Int) -> Int {
  low + (@source.end(readings) - low).floor_mod(@spacing.value)
}

spec fn Plan.has_overlapped(
  self,
  readings: [Int],
  first: Range,
  count: Int,
  window: Range,
) -> Bool {
  count <= @joins.size
    and first.low <= window.low
    and window.high <= first.high
    and every home: Int {
      (window.low <= home <= window.high)
        == (first.low <= home <= first.high and every i in 0..count {
          0 <= @joins[i].only_end(readings, first.low) - home <= @joins[i].source.width
        })
    }
}

// Moving up by `periods` puts the first `count` joins' windows in place, and hasn't moved the rest.
spec fn Plan.has_moved(self, readings: [Int], first: Range, count: Int, periods: Int) -> Bool {
  every i in 0..@joins.size {
    join = @joins[i]
    distance = if i < count {
      join.source.end(readings) - join.only_end(readings, first.low)
    } else {
      0
    }

    (periods * @base.period.value - distance) % join.source.period.value == 0
  }
}

spec fn Plan.has_joined(
  self,
  readings: [Int],
  first: Range,
  count: Int,
  window: Range,
  periods: Int,
) -> Bool {
  opaque

  0 <= periods < cycle_of(@joins, @joins.size)
    and @has_overlapped(readings, first, count, window)
    and @has_moved(readings, first, count, periods)
}

spec fn Plan.is_direct(self) -> Bool {
  is_chain(@joins, @base.period.value, @stride, @reach())
    and every join in @joins { join.is_direct(@base) }
}

proof fn joining_goes_on(
  plan: Plan,
  jump: Jump,
  readings: [Int],
  first: Range,
  i: Int,
  window: Range,
  periods: Int,
  distance: Int,
  narrower: Range,
  more: Int,
) {
  require plan.is_direct(),
    jump.is_for(plan.base.period.value, plan.joins, i),
    plan.has_joined(readings, first, i, window, periods)
  require distance >= 0,
    (distance - (jump.source.end(readings) - first.low)) % jump.source.period.value == 0

  spec end = first.low + distance % jump.spacing.value
  spec sum = periods + distance / jump.spacing.value * jump.weight.factor % jump.weight.modulus

  require narrower.low == max(window.low, end - jump.source.width),
    narrower.high == min(window.high, end)
  require 0 <= more < jump.weight.modulus, more == sum or more == sum - jump.weight.modulus

  claim plan.has_joined(readings, first, i + 1, narrower, more)

  join = plan.joins[i]
  period = plan.base.period.value
  spacings = distance / jump.spacing.value
  extra = distance - (jump.source.end(readings) - first.low)
  prove join.is_exact()
  prove end == join.only_end(readings, first.low)

  dropped = more - periods - spacings * jump.weight.factor
  multiples.is_multiple(
    dropped,
    -(spacings * jump.weight.factor / jump.weight.modulus) - Int(more != sum),
    jump.weight.modulus,
  )
  unfold moves_one(jump.weight.factor, period, plan.joins, i)
  prove every j in 0..plan.joins.size {
    other = plan.joins[j]
    (
      more * period
        - if j <= i {
          other.source.end(readings) - other.only_end(readings, first.low)
        } else {
          0
        }
    ) % other.source.period.value == 0
  } by {
    other = plan.joins[j]
    cycle_is_common(plan.base, plan.joins, j, dropped)
    moved = if j < i {
      other.source.end(readings) - other.only_end(readings, first.low)
    } else {
      0
    }

    effect = if j == i { other.spacing.value } else { 0 }
    jump_moves(
      periods * period - moved,
      jump.weight.factor * period - effect,
      spacings,
      dropped * period,
      if j == i { extra } else { 0 },
      other.source.period.value,
    )
  }
}

proof fn jump_moves(earlier: Int, each: Int, times: Int, dropped: Int, extra: Int, period: Int) {
  require period > 0,
    earlier % period == 0,
    each % period == 0,
    dropped % period == 0,
    extra % period == 0

  claim (earlier + each * times + dropped + extra) % period == 0
}

// One direct join allows a value if it's in the overlap, and whole periods from the one that lines
// up.
proof fn direct_join_allows(
  base: Source,
  join: Join,
  readings: [Int],
  whole: Comb,
  periods: Int,
  value: Int,
) {
  require join.is_exact(), join.is_direct(base), join.source.is_sound(), whole.has(value)
  require whole.stride == base.period.value, whole.high == whole.low + base.width

  spec end = join.only_end(readings, whole.low)
  spec apart = ((value - whole.low).floor_div(whole.stride) - periods) * whole.stride

  require (periods * whole.stride - (join.source.end(readings) - end)) % join.source.period.value
    == 0

  claim join.source.allows(readings, value)
    == (0 <= end - whole.home(value) <= join.source.width and apart % join.source.period.value == 0)

  period = join.source.period.value
  lined_up = (periods * whole.stride - (join.source.end(readings) - end)) / period
  if join.source.allows(readings, value) {
    ends_differ_by_spacings(join, readings, whole, end, value)
    prove whole.end_of(join.source, readings, value) == end
  } else if 0 <= end - whole.home(value) <= join.source.width and apart % period == 0 {
    multiples.divide(
      join.source.end(readings) - value,
      period,
      -lined_up - apart / period,
      end - whole.home(value),
    )
  }
}

// What's left after all the joins.
spec fn Plan.joined(self, window: Range, periods: Int, stride: Int) -> Comb {
  Comb {
    low: window.low + periods * @base.period.value,
    high: window.high + periods * @base.period.value,
    stride,
  }
}

proof fn joins_allow(
  plan: Plan,
  readings: [Int],
  range: Range,
  first: Range,
  window: Range,
  periods: Int,
  value: Int,
) {
  require plan.is_direct(),
    plan.has_joined(readings, first, plan.joins.size, window, periods),
    plan.is_first(readings, range, first)
  require every join in plan.joins { join.source.is_sound() }

  spec whole = comb(first, plan.base.period.value)
  spec apart = (value - first.low).floor_div(plan.base.period.value) - periods

  require whole.has(value)

  claim (every join in plan.joins { join.source.allows(readings, value) })
    == (window.low <= whole.home(value) <= window.high
      and apart % cycle_of(plan.joins, plan.joins.size) == 0)

  unfold plan.has_joined(readings, first, plan.joins.size, window, periods)
  period = plan.base.period.value
  prove first.low <= whole.home(value) <= first.high
  prove every i in 0..plan.joins.size {
    join = plan.joins[i]
    join.source.allows(readings, value)
      == (0 <= join.only_end(readings, first.low) - whole.home(value) <= join.source.width
        and apart * period % join.source.period.value == 0)
  } by {
    direct_join_allows(plan.base, plan.joins[i], readings, whole, periods, value)
  }

  if every join in plan.joins { join.source.allows(readings, value) } {
    cycle_is_least(plan.joins, period, plan.stride, plan.reach(), apart, plan.joins.size)
  } else if apart % cycle_of(plan.joins, plan.joins.size) == 0 {
    prove every i in 0..plan.joins.size {
      apart * period % plan.joins[i].source.period.value == 0
    } by {
      cycle_is_common(plan.base, plan.joins, i, apart)
    }
  }
}

// Narrowing the first window and moving it up picks out one repeat in each cycle.
proof fn moved_comb_has(whole: Comb, window: Range, periods: Int, cycle: Int, value: Int) {
  require whole.has_gaps(), whole.low <= window.low, window.high <= whole.high, 0 <= periods < cycle

  spec part = Comb {
    low: window.low + periods * whole.stride,
    high: window.high + periods * whole.stride,
    stride: whole.stride * cycle,
  }

  spec apart = (value - whole.low).floor_div(whole.stride) - periods
  claim part.has(value)
    == (whole.has(value) and window.low <= whole.home(value) <= window.high and apart % cycle == 0)

  if whole.has(value) and window.low <= whole.home(value) and apart % cycle == 0 {
    moved_by_cycles(whole, value, periods, cycle, window.low)
  }
}

proof fn joined_fits(
  plan: Plan,
  readings: [Int],
  range: Range,
  first: Range,
  window: Range,
  periods: Int,
  value: Int,
) {
  require plan.can_search(range),
    readings.size == plan.sensors.size,
    plan.is_direct(),
    plan.is_first(readings, range, first)
  require plan.has_joined(readings, first, plan.joins.size, window, periods),
    range.low <= value <= range.high

  claim plan.observation(readings, range).fits(value)
    == (plan.joined(window, periods, plan.stride).has(value)
      and all_allow(plan.checks, readings, value))

  plan_can_read(plan, readings)
  plan_fits(plan, readings, range, value)
  first_comb_is_base(plan, readings, range, first, value)
  joins_and_checks(plan.joins, plan.checks, readings, value)
  period = plan.base.period.value
  cycle = cycle_of(plan.joins, plan.joins.size)
  whole = comb(first, period)

  if whole.has(value) {
    joins_allow(plan, readings, range, first, window, periods, value)
  }

  moved_comb_has(whole, window, periods, cycle, value)
  if plan.joins.size > 0 {
    stride_is_cycle(plan.joins, period, plan.stride, plan.reach(), plan.joins.size - 1)
  }

  long_strides_agree(
    plan.joined(window, periods, plan.stride),
    plan.joined(window, periods, period * cycle),
    value,
  )
}

proof fn joins_and_checks(joins: [Join], checks: [Source], readings: [Int], value: Int) {
  spec both = sources_of(joins) + checks
  claim all_allow(both, readings, value)
    == ((every join in joins { join.source.allows(readings, value) })
      and all_allow(checks, readings, value))
}

proof fn joined_is_all(
  plan: Plan,
  readings: [Int],
  range: Range,
  first: Range,
  window: Range,
  periods: Int,
) {
  require plan.can_search(range),
    readings.size == plan.sensors.size,
    plan.is_direct(),
    plan.is_first(readings, range, first)
  require plan.has_joined(readings, first, plan.joins.size, window, periods)

  spec seen = plan.observation(readings, range)
  spec whole = plan.joined(window, periods, plan.stride)
  claim first.low <= window.low
    and window.high <= first.high
    and periods >= 0
    and periods * plan.base.period.value >= 0
  claim is_left_to(seen, whole, plan.checks) and every value: Int {
    if seen.fits(value) { whole.has(value) }
  }

  claim if window.low > window.high or periods > plan.reach() / plan.base.period.value {
    seen.has_answer(:conflict)
  }

  prove every value: Int {
    if range.low <= value <= range.high {
      seen.fits(value) == (whole.has(value) and all_allow(plan.checks, readings, value))
    }
  } by {
    joined_fits(plan, readings, range, first, window, periods, value)
  }
}

// The checks.

spec fn is_checked(
  range: Range,
  checks: [Source],
  readings: [Int],
  window: Range,
  part: Range,
) -> Bool {
  every value: Int {
    (part.low <= value <= part.high)
      == (window.low <= value <= window.high
        and range.low <= value <= range.high
        and all_allow(checks, readings, value))
  }
}

proof fn checking_goes_on(
  range: Range,
  checks: [Source],
  i: Int,
  readings: [Int],
  window: Range,
  part: Range,
  narrower: Range,
) {
  require 0 <= i < checks.size, is_checked(range, checks[..i], readings, window, part)
  require window.high - window.low + checks[i].width < checks[i].period.value

  spec end = window.low + checks[i].to_end(readings, window.low)

  require narrower.low == max(part.low, end - checks[i].width), narrower.high == min(part.high, end)

  claim is_checked(range, checks[..i + 1], readings, window, narrower)

  source = checks[i]
  prove every value: Int {
    if window.low <= value <= window.high {
      all_allow(checks[..i + 1], readings, value)
        == (all_allow(checks[..i], readings, value) and end - source.width <= value <= end)
    }
  }
}

proof fn checked_is_part(
  seen: Observation,
  whole: Comb,
  checks: [Source],
  window: Range,
  part: Range,
) {
  require whole.has_window(window),
    is_left_to(seen, whole, checks),
    is_checked(seen.range, checks, seen.readings, window, part)

  claim scan.is_part(seen, part, window.low, window.high - window.low)
}
