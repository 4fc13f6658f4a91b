// What makes a plan sound, and why the one that's prepared is.

part of search

spec fn Source.is_sound(self) -> Bool {
  @width + 1 < @period.value <= max_magnitude and (@lead - @width / 2) % @period.value == 0
}

spec fn Source.is_for(self, sensor: Sensor) -> Bool {
  @is_sound() and @period.value == sensor.period and @width == 2 * sensor.tolerance
}

spec fn Source.can_read(self, readings: [Int]) -> Bool { @index < readings.size and @is_sound() }

// Where one of its windows ends.
spec fn Source.end(self, readings: [Int]) -> Int { (readings.get(@index) else 0) + @width / 2 }

// How far it is from `value` up to the end of the next window.
spec fn Source.to_end(self, readings: [Int], value: Int) -> Int {
  claim 0 <= result < @period.value

  (@end(readings) - value).floor_mod(@period.value)
}

spec fn Source.allows(self, readings: [Int], value: Int) -> Bool {
  @to_end(readings, value) <= @width
}

spec fn all_allow(sources: [Source], readings: [Int], value: Int) -> Bool {
  every i in 0..sources.size { sources[i].allows(readings, value) }
}

spec fn are_from(sources: [Source], sensors: [Sensor]) -> Bool {
  every source in sources {
    source.index < sensors.size and source.is_for(sensors[source.index])
  }
}

spec fn has_index(sources: [Source], index: Int) -> Bool {
  any source in sources { source.index == index }
}

spec fn sources_of(joins: [Join]) -> [Source] { joins.map(join => join.source) }

// Each sensor that can rule out a value is the base, or has been placed, or is still waiting.
spec fn shares_out(sensors: [Sensor], base: Source, placed: [Source], waiting: [Source]) -> Bool {
  opaque

  are_from([base], sensors)
    and are_from(placed, sensors)
    and are_from(waiting, sensors)
    and every i in 0..sensors.size {
      not has_gaps(sensors[i]) or base.index == i or has_index(placed, i) or has_index(waiting, i)
    }
}

proof fn sorting_moves(
  sensors: [Sensor],
  base: Source,
  placed: [Source],
  waiting: [Source],
  at: Int,
) {
  require 0 <= at < waiting.size, shares_out(sensors, base, placed, waiting)

  claim shares_out(sensors, base, placed + [waiting[at]], waiting.without(at))
}

// The spacing and the inverse are right for the stride.
spec fn Join.is_exact(self) -> Bool {
  @stride >= 1
    and @stride % @spacing.value == 0
    and @source.period.value == @spacing.value * @inverse.modulus
    and (@inverse.factor * (@stride / @spacing.value) - 1) % @inverse.modulus == 0
}

spec fn Join.is_sound(self, reach: Int) -> Bool {
  @is_exact() and @stride <= reach and @max_strides == reach / @stride
}

spec fn Join.next_stride(self, reach: Int) -> Int { min(@stride * @inverse.modulus, reach + 1) }

spec fn first_stride(joins: [Join], last: Int) -> Int {
  if joins.size > 0 { joins[0].stride } else { last }
}

// Each join takes up the stride that the one before it leaves.
spec fn is_chain(joins: [Join], first: Int, last: Int, reach: Int) -> Bool {
  first_stride(joins, last) == first
    and first <= last
    and (joins.size == 0 or last <= reach + 1)
    and every i in 0..joins.size {
      joins[i].is_sound(reach)
        and joins[i].next_stride(reach)
          == if i + 1 < joins.size { joins[i + 1].stride } else { last }
        and joins[i].stride <= last
    }
}

proof fn chain_grows(joins: [Join], join: Join, first: Int, reach: Int) {
  require is_chain(joins, first, join.stride, reach), join.is_sound(reach)

  claim is_chain(joins + [join], first, join.next_stride(reach), reach)
  claim sources_of(joins + [join]) == sources_of(joins) + [join.source]
}

spec fn Plan.reach(self) -> Int { @range.high - @range.low + @base.width }

pub spec fn Plan.is_sound(self) -> Bool {
  opaque

  @is_sound_alone() and every plan in @finest { plan.is_for_some_of(@sensors, @range) }
}

spec fn Plan.is_sound_alone(self) -> Bool {
  opaque

  rules.is_valid_setup(@sensors, @range)
    and shares_out(@sensors, @base, sources_of(@joins) + @checks, [])
    and is_chain(@joins, @base.period.value, @stride, @reach())
    and if @shortcut is some(shortcut) { shortcut.is_for(@base, @joins, @checks, @reach()) }
}

pub spec fn Plan.is_for(self, sensors: [Sensor], range: Range) -> Bool {
  @is_sound() and @sensors == sensors and @range == range
}

// It has these sensors, or leaves some of them out, and has no finer plans of its own.
spec fn Plan.is_for_some_of(self, sensors: [Sensor], range: Range) -> Bool {
  @is_sound_alone()
    and @finest.size == 0
    and @range == range
    and @sensors.size == sensors.size
    and every i in 0..sensors.size { @sensors[i] == sensors[i] or not has_gaps(@sensors[i]) }
}

pub spec fn Plan.can_search(self, range: Range) -> Bool {
  @is_sound() and rules.is_part_of(range, @range)
}

pub spec fn Plan.observation(self, readings: [Int], range: Range) -> Observation {
  Observation { sensors: @sensors, range, readings }
}

// The parts of soundness that the code needs.
proof fn plan_can_read(plan: Plan, readings: [Int]) {
  require plan.is_sound(), readings.size == plan.sensors.size

  claim rules.is_valid_range(plan.range) and plan.base.can_read(readings)
  claim every join in plan.joins { join.source.can_read(readings) }
  claim every source in plan.checks { source.can_read(readings) }
  claim is_chain(plan.joins, plan.base.period.value, plan.stride, plan.reach())
    and plan.stride <= 3 * max_magnitude
  claim if plan.shortcut is some(shortcut) {
    shortcut.is_for(plan.base, plan.joins, plan.checks, plan.reach())
  }

  unfold plan.is_sound_alone()
}

// No sensor that matters is left out of a plan.
proof fn plan_fits(plan: Plan, readings: [Int], range: Range, value: Int) {
  require plan.can_search(range),
    readings.size == plan.sensors.size,
    range.low <= value <= range.high

  claim plan.observation(readings, range).fits(value)
    == (plan.base.allows(readings, value)
      and all_allow(sources_of(plan.joins) + plan.checks, readings, value))

  placed = sources_of(plan.joins) + plan.checks
  unfold shares_out(plan.sensors, plan.base, placed, [])
  prove every source in placed {
    source.allows(readings, value)
      == rules.allows(plan.sensors[source.index], readings[source.index], value)
  }

  if plan.base.allows(readings, value) and all_allow(placed, readings, value) {
    prove every i in 0..readings.size { rules.allows(plan.sensors[i], readings[i], value) } by {
      cases has_gaps(plan.sensors[i])
    }
  }
}

// Any value that fits all the sensors fits the finest ones.
proof fn finest_is_weaker(plan: Plan, at: Int, readings: [Int], range: Range) {
  require plan.can_search(range), 0 <= at < plan.finest.size, readings.size == plan.sensors.size

  spec finest = plan.finest[at]
  claim finest.can_search(range) and finest.finest.size == 0
  claim finest.sensors.size == plan.sensors.size
  claim every value: Int {
    if plan.observation(readings, range).fits(value) {
      finest.observation(readings, range).fits(value)
    }
  }
}
