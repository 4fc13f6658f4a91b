// Why the search finds every value that fits, and finds no run of them twice.
//
// Each call searches a comb, which is a window and its repeats. It splits that into smaller combs
// that share no value, and never splits a run of values that fit.

part of search

spec data Comb { low: Int, high: Int, stride: Int }

spec fn comb(window: Range, stride: Int) -> Comb {
  Comb { low: window.low, high: window.high, stride }
}

// This window's repeats are past any range.
spec fn single(window: Range) -> Comb { comb(window, 1 << 63) }

// The place in the first window that a value repeats.
spec fn Comb.home(self, value: Int) -> Int {
  if @stride > 0 { @low + (value - @low).floor_mod(@stride) } else { value }
}

spec fn Comb.has(self, value: Int) -> Bool { value >= @low and @home(value) <= @high }

spec fn Comb.has_gaps(self) -> Bool { @low <= @high and @high + 1 < @low + @stride }

spec fn Comb.has_window(self, window: Range) -> Bool {
  @has_gaps()
    and window.low >= @low
    and (window.low - @low) % @stride == 0
    and window.high - window.low == @high - @low
}

// Where the sensor's window that's around a value ends, as seen from the first window.
spec fn Comb.end_of(self, source: Source, readings: [Int], value: Int) -> Int {
  @home(value) + source.to_end(readings, value)
}

// The window is no wider than the base's, and begins no lower than the base's first could.
spec fn Plan.holds(self, range: Range, window: Range) -> Bool {
  rules.is_valid_range(@range)
    and rules.is_part_of(range, @range)
    and range.low - @base.width <= window.low <= 2 * max_magnitude
    and window.low <= window.high <= window.low + @base.width
}

spec fn Plan.is_first(self, readings: [Int], range: Range, window: Range) -> Bool {
  window.high == range.low + @base.to_end(readings, range.low)
    and window.low == window.high - @base.width
}

// Only the `rest` of the sensors could still rule out a value of the comb.
spec fn is_left_to(seen: Observation, whole: Comb, rest: [Source]) -> Bool {
  every value: Int {
    if seen.range.low <= value <= seen.range.high and whole.has(value) {
      seen.fits(value) == all_allow(rest, seen.readings, value)
    }
  }
}

// The comb has either all of a run of values that fit, or none of it.
spec fn keeps_runs(seen: Observation, whole: Comb) -> Bool {
  every value: Int {
    if seen.fits(value) and seen.fits(value + 1) { whole.has(value) == whole.has(value + 1) }
  }
}

spec fn is_ready(seen: Observation, whole: Comb, rest: [Source]) -> Bool {
  opaque

  whole.has_gaps()
    and is_left_to(seen, whole, rest)
    and keeps_runs(seen, whole)
    and every source in rest { source.can_read(seen.readings) }
}

// The answer may lack some values, but says nothing false.
spec fn is_true(seen: Observation, answer: Answer) -> Bool {
  match answer {
    :within(found) => found.low <= found.high and seen.fits(found.low) and every value: Int {
      if found.low <= value <= found.high { seen.fits(value) }
    }
    :ambiguous => seen.is_ambiguous()
    :conflict => true
    :missing | :chosen(_) => false
  }
}

// What has been found so far isn't from this comb.
spec fn is_new(seen: Observation, whole: Comb, answer: Answer) -> Bool {
  opaque

  is_true(seen, answer) and if answer is :within(found) { not whole.has(found.low) }
}

// The part of a comb that a loop has been through.
spec type Zone = all(Comb) | below(Comb, Int) | ending_below(Comb, Source, Int)

spec fn Zone.has(self, readings: [Int], value: Int) -> Bool {
  match self {
    :all(whole) => whole.has(value)
    :below(whole, limit) => whole.has(value) and value < limit
    :ending_below(whole, source, limit) =>
      whole.has(value) and whole.end_of(source, readings, value) < limit
  }
}

spec fn covers(answer: Answer, value: Int) -> Bool {
  answer is :ambiguous or (answer is :within(found) and found.low <= value <= found.high)
}

// `after` is `before`, plus the values that fit in the zone.
spec fn has_searched(seen: Observation, zone: Zone, before: Answer, after: Answer) -> Bool {
  opaque

  is_true(seen, after)
    and (every value: Int {
      if seen.fits(value) and zone.has(seen.readings, value) { covers(after, value) }
    })
    and (after == before
      or after is :ambiguous
      or (before is :conflict and after is :within(found) and zone.has(seen.readings, found.low)))
}

// The whole search.

proof fn search_begins(plan: Plan, readings: [Int], range: Range, first: Range) {
  require plan.can_search(range),
    readings.size == plan.sensors.size,
    plan.is_first(readings, range, first)

  spec seen = plan.observation(readings, range)
  spec whole = comb(first, plan.base.period.value)
  claim is_ready(seen, whole, sources_of(plan.joins) + plan.checks)
    and is_new(seen, whole, :conflict)
  claim every value: Int {
    if seen.fits(value) { whole.has(value) }
  }

  plan_can_read(plan, readings)
  rest = sources_of(plan.joins) + plan.checks
  prove every value: Int {
    if range.low <= value <= range.high {
      seen.fits(value) == (whole.has(value) and all_allow(rest, readings, value))
    }
  } by {
    plan_fits(plan, readings, range, value)
  }
}

proof fn first_comb_is_base(plan: Plan, readings: [Int], range: Range, first: Range, value: Int) {
  require plan.base.is_sound(), plan.is_first(readings, range, first), value >= range.low

  claim comb(first, plan.base.period.value).has(value) == plan.base.allows(readings, value)

  period = plan.base.period.value
  multiples.from_either_end(plan.base.end(readings), range.low, value, period, plan.base.width)
}

// A window that's left after all the checks is a whole run, so any other is a separate answer.
proof fn window_is_found(seen: Observation, window: Range, answer: Answer) {
  require rules.is_valid_range(seen.range),
    seen.range.low <= window.low <= window.high <= seen.range.high
  require is_ready(seen, single(window), []), is_new(seen, single(window), answer)

  claim has_searched(seen, :all(single(window)), answer, scan.with_part(answer, window))

  whole = single(window)
  prove every value: Int {
    if window.low <= value <= window.high { whole.has(value) and seen.fits(value) }
  }

  prove seen.fits(window.low) and seen.fits(window.high)
}

// Splitting a comb by where a sensor's window ends, as a join and a check both do.

spec fn is_split(seen: Observation, whole: Comb, source: Source, end: Int, part: Comb) -> Bool {
  part.has_gaps() and every value: Int {
    if seen.range.low <= value <= seen.range.high {
      part.has(value)
        == (whole.has(value)
          and source.allows(seen.readings, value)
          and whole.end_of(source, seen.readings, value) == end)
    }
  }
}

// The windows can only end at `end`, give or take whole steps.
spec fn is_aligned(seen: Observation, whole: Comb, source: Source, end: Int, step: Int) -> Bool {
  step > 0 and whole.stride > 0 and every value: Int {
    if seen.fits(value) and whole.has(value) {
      (whole.end_of(source, seen.readings, value) - end) % step == 0
    }
  }
}

proof fn ends_begin(
  seen: Observation,
  whole: Comb,
  source: Source,
  end: Int,
  step: Int,
  answer: Answer,
) {
  require is_new(seen, whole, answer),
    is_aligned(seen, whole, source, end, step),
    end < whole.low + step

  claim has_searched(seen, :ending_below(whole, source, end), answer, answer)
}

proof fn part_is_ready(
  seen: Observation,
  whole: Comb,
  rest: [Source],
  end: Int,
  part: Comb,
  before: Answer,
  answer: Answer,
) {
  require rest.size > 0, is_ready(seen, whole, rest), is_split(seen, whole, rest[0], end, part)
  require is_new(seen, whole, before),
    has_searched(seen, :ending_below(whole, rest[0], end), before, answer)

  claim is_ready(seen, part, rest[1..]) and is_new(seen, part, answer)
  claim if part.low > seen.range.high { has_searched(seen, :all(part), answer, answer) }

  prove every value: Int {
    if seen.fits(value) and seen.fits(value + 1) { part.has(value) == part.has(value + 1) }
  } by {
    if whole.has(value) { neighbors_end_together(whole, rest[0], seen.readings, value) }
  }
}

proof fn neighbors_end_together(whole: Comb, source: Source, readings: [Int], value: Int) {
  require whole.has_gaps(), whole.has(value), source.is_sound(), source.allows(readings, value + 1)

  claim whole.end_of(source, readings, value) == whole.end_of(source, readings, value + 1)
}

proof fn ends_go_on(
  seen: Observation,
  whole: Comb,
  rest: [Source],
  end: Int,
  step: Int,
  part: Comb,
  before: Answer,
  earlier: Answer,
  after: Answer,
) {
  require rest.size > 0, is_ready(seen, whole, rest), is_split(seen, whole, rest[0], end, part)
  require is_aligned(seen, whole, rest[0], end, step)
  require has_searched(seen, :ending_below(whole, rest[0], end), before, earlier),
    has_searched(seen, :all(part), earlier, after)

  claim has_searched(seen, :ending_below(whole, rest[0], end + step), before, after)
}

proof fn ends_finish(
  seen: Observation,
  whole: Comb,
  rest: [Source],
  end: Int,
  before: Answer,
  after: Answer,
) {
  require rest.size > 0,
    is_ready(seen, whole, rest),
    has_searched(seen, :ending_below(whole, rest[0], end), before, after)
  require end - rest[0].width > whole.high or after is :ambiguous

  claim has_searched(seen, :all(whole), before, after)
}

// A check.

proof fn check_is_aligned(seen: Observation, source: Source, window: Range, end: Int) {
  require rules.is_valid_range(seen.range),
    window.low >= seen.range.low,
    (source.end(seen.readings) - end) % source.period.value == 0

  claim is_aligned(seen, single(window), source, end, source.period.value)
  claim (source.end(seen.readings) - (end + source.period.value)) % source.period.value == 0

  period = source.period.value
  prove every value: Int {
    if seen.fits(value) and single(window).has(value) {
      (single(window).end_of(source, seen.readings, value) - end) % period == 0
    }
  }
}

proof fn check_splits(seen: Observation, source: Source, window: Range, end: Int, part: Range) {
  require rules.is_valid_range(seen.range),
    seen.range.low <= window.low <= window.high <= seen.range.high
  require source.is_sound(), (source.end(seen.readings) - end) % source.period.value == 0
  require part.low == max(window.low, end - source.width),
    part.high == min(window.high, end),
    part.low <= part.high

  claim is_split(seen, single(window), source, end, single(part))
}

// A join.

// After this many strides, one of the sensor's windows ends at `end` as seen from the first window.
spec fn Join.lines_up(self, readings: [Int], end: Int, strides: Int) -> Bool {
  0 <= strides < @inverse.modulus
    and (@source.end(readings) - end - strides * @stride) % @source.period.value == 0
}

spec fn Join.part(self, whole: Comb, end: Int, strides: Int, reach: Int) -> Comb {
  Comb {
    low: max(whole.low, end - @source.width) + strides * @stride,
    high: min(whole.high, end) + strides * @stride,
    stride: @next_stride(reach),
  }
}

proof fn first_join(
  seen: Observation,
  joins: [Join],
  checks: [Source],
  whole: Comb,
  last: Int,
  reach: Int,
) {
  require joins.size > 0,
    is_chain(joins, whole.stride, last, reach),
    is_ready(seen, whole, sources_of(joins) + checks)

  spec rest = sources_of(joins) + checks
  claim joins[0].is_sound(reach) and joins[0].source.can_read(seen.readings) and whole.has_gaps()
  claim joins[0].spacing.value <= max_magnitude
  claim rest[0] == joins[0].source and rest[1..] == sources_of(joins[1..]) + checks
  claim is_chain(joins[1..], joins[0].next_stride(reach), last, reach)
}

// The periods in a whole cycle of strides, and those in the strides that make up one spacing.
spec fn Join.witnesses(self) -> (Int, Int) {
  claim if @is_exact() {
    @inverse.modulus * @stride == result.0 * @source.period.value
  }

  claim if @is_exact() {
    @inverse.factor * @stride == @spacing.value + result.1 * @source.period.value
  }

  own = @stride / @spacing.value
  (own, (@inverse.factor * own - 1) / @inverse.modulus)
}

proof fn next_end_lines_up(join: Join, readings: [Int], end: Int, strides: Int) {
  require join.is_exact(), join.lines_up(readings, end, strides)

  spec wraps = Int(strides < join.inverse.factor)
  spec next = strides - join.inverse.factor + wraps * join.inverse.modulus
  claim join.lines_up(readings, end + join.spacing.value, next)
}

// This holds for any stride that's a multiple of the spacing.
proof fn ends_differ_by_spacings(join: Join, readings: [Int], whole: Comb, end: Int, value: Int) {
  require join.is_exact(), whole.stride > 0, whole.stride % join.spacing.value == 0
  require (join.source.end(readings) - end) % join.spacing.value == 0

  claim (whole.end_of(join.source, readings, value) - end) % join.spacing.value == 0
}

proof fn join_is_aligned(seen: Observation, join: Join, whole: Comb, end: Int, strides: Int) {
  require join.is_exact(), whole.stride == join.stride, join.lines_up(seen.readings, end, strides)

  claim is_aligned(seen, whole, join.source, end, join.spacing.value)
}

// Only whole cycles of strides come to whole periods.
proof fn strides_cancel(join: Join, strides: Int) {
  require join.is_exact(), strides * join.stride % join.source.period.value == 0

  claim strides % join.inverse.modulus == 0

  periods = strides * join.stride / join.source.period.value
  cycles = periods * join.inverse.factor - strides * join.witnesses().1
  multiples.is_multiple(strides, cycles, join.inverse.modulus)
}

proof fn join_splits(
  seen: Observation,
  join: Join,
  whole: Comb,
  end: Int,
  strides: Int,
  reach: Int,
) {
  require join.is_sound(reach), join.source.is_sound(), join.lines_up(seen.readings, end, strides)
  require whole.stride == join.stride, whole.has_gaps(), seen.range.high - whole.low <= reach
  require whole.low <= end <= whole.high + join.source.width

  spec part = join.part(whole, end, strides, reach)
  claim is_split(seen, whole, join.source, end, part)
  claim strides * join.stride >= 0
    and (strides <= join.max_strides) == (strides * join.stride <= reach)

  exact = Comb { ..part, stride: join.stride * join.inverse.modulus }
  prove every value: Int {
    if value <= seen.range.high {
      part.has(value)
        == (whole.has(value)
          and join.source.allows(seen.readings, value)
          and whole.end_of(join.source, seen.readings, value) == end)
    }
  } by {
    if exact.has(value) {
      part_is_joined(join, seen.readings, whole, end, strides, exact, value)
    } else if whole.has(value)
        and join.source.allows(seen.readings, value)
        and whole.end_of(join.source, seen.readings, value) == end {
      joined_is_part(join, seen.readings, whole, end, strides, exact, value)
    }
  }
}

proof fn long_strides_agree(one: Comb, other: Comb, value: Int) {
  require one.low == other.low, one.high == other.high
  require one.stride == other.stride or value - one.low < min(one.stride, other.stride)

  claim one.has(value) == other.has(value)
}

spec fn is_exact_part(
  join: Join,
  readings: [Int],
  whole: Comb,
  end: Int,
  strides: Int,
  part: Comb,
) -> Bool {
  join.is_exact()
    and join.source.is_sound()
    and join.lines_up(readings, end, strides)
    and whole.stride == join.stride
    and whole.has_gaps()
    and part.low == max(whole.low, end - join.source.width) + strides * join.stride
    and part.high == min(whole.high, end) + strides * join.stride
    and part.stride == join.stride * join.inverse.modulus
}

proof fn part_is_joined(
  join: Join,
  readings: [Int],
  whole: Comb,
  end: Int,
  strides: Int,
  part: Comb,
  value: Int,
) {
  require is_exact_part(join, readings, whole, end, strides, part), part.has(value)

  claim whole.has(value)
    and join.source.allows(readings, value)
    and whole.end_of(join.source, readings, value) == end

  period = join.source.period.value
  cycles = (value - part.low).floor_div(part.stride)
  home = part.home(value) - strides * join.stride
  periods = (join.source.end(readings) - end - strides * join.stride) / period
  multiples.divide(
    value - whole.low,
    join.stride,
    strides + cycles * join.inverse.modulus,
    home - whole.low,
  )
  multiples.divide(
    join.source.end(readings) - value,
    period,
    periods - cycles * join.witnesses().0,
    end - home,
  )
}

proof fn joined_is_part(
  join: Join,
  readings: [Int],
  whole: Comb,
  end: Int,
  strides: Int,
  part: Comb,
  value: Int,
) {
  require is_exact_part(join, readings, whole, end, strides, part)
  require whole.has(value),
    join.source.allows(readings, value),
    whole.end_of(join.source, readings, value) == end

  claim part.has(value)

  repeats = (value - whole.low).floor_div(join.stride)
  strides_cancel(join, repeats - strides)
  moved_by_cycles(
    whole,
    value,
    strides,
    join.inverse.modulus,
    max(whole.low, end - join.source.width),
  )
}

// A value is in the repeat that's `strides` up, plus whole cycles. Seen from there, it's as far
// above `low` as its home is.
proof fn moved_by_cycles(whole: Comb, value: Int, strides: Int, cycle: Int, low: Int) {
  require whole.stride > 0,
    0 <= strides < cycle,
    value >= whole.low,
    whole.low <= low <= whole.home(value)
  require ((value - whole.low).floor_div(whole.stride) - strides) % cycle == 0

  claim whole.stride * cycle > 0 and value >= low + strides * whole.stride
  claim (value - (low + strides * whole.stride)).floor_mod(whole.stride * cycle)
    == whole.home(value) - low
}

// Visiting the repeats.

proof fn in_this_repeat(whole: Comb, window: Range) {
  require whole.has_window(window)

  claim every value: Int {
    if window.low <= value < window.low + whole.stride {
      whole.has(value) == (value <= window.high)
    }
  }
}

spec fn is_inside(seen: Observation, window: Range, inside: Range) -> Bool {
  rules.is_valid_range(seen.range)
    and inside.low == max(window.low, seen.range.low)
    and inside.high == min(window.high, seen.range.high)
}

proof fn single_is_inside(seen: Observation, window: Range, inside: Range) {
  require is_inside(seen, window, inside)

  claim every value: Int {
    if seen.range.low <= value <= seen.range.high {
      single(inside).has(value) == (window.low <= value <= window.high)
    }
  }
}

proof fn repeat_is_ready(
  seen: Observation,
  whole: Comb,
  rest: [Source],
  window: Range,
  inside: Range,
  before: Answer,
  answer: Answer,
) {
  require is_ready(seen, whole, rest), whole.has_window(window), is_inside(seen, window, inside)
  require is_new(seen, whole, before), has_searched(seen, :below(whole, window.low), before, answer)

  claim if inside.low <= inside.high {
    is_ready(seen, single(inside), rest) and is_new(seen, single(inside), answer)
  }

  claim if inside.low > inside.high { has_searched(seen, :all(single(inside)), answer, answer) }

  in_this_repeat(whole, window)
  single_is_inside(seen, window, inside)
  if inside.low <= inside.high {
    multiples.divide(
      window.low - 1 - whole.low,
      whole.stride,
      (window.low - whole.low) / whole.stride - 1,
      whole.stride - 1,
    )
  }
}

proof fn repeats_go_on(
  seen: Observation,
  whole: Comb,
  window: Range,
  inside: Range,
  before: Answer,
  earlier: Answer,
  after: Answer,
) {
  require whole.has_window(window), is_inside(seen, window, inside)
  require has_searched(seen, :below(whole, window.low), before, earlier),
    has_searched(seen, :all(single(inside)), earlier, after)

  claim has_searched(seen, :below(whole, window.low + whole.stride), before, after)
}
