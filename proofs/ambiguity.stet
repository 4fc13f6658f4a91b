// Why one search can tell whether any readings at all are ambiguous.

part of ambiguity

// Two values this far apart can both fit one reading of the sensor.
spec fn looks_alike(sensor: Sensor, distance: Int) -> Bool {
  sensor.period > 0
    and (distance + 2 * sensor.tolerance).floor_mod(sensor.period) <= 4 * sensor.tolerance
}

// Two values this far apart can be in different windows of the sensor.
spec fn can_separate(sensor: Sensor, distance: Int) -> Bool {
  has_gaps(sensor) and distance >= sensor.period - 2 * sensor.tolerance
}

// Twins are two values in the range that fit the same readings, with a gap between them.
spec fn are_twins(sensors: [Sensor], range: Range, distance: Int) -> Bool {
  0 < distance <= range.high - range.low
    and (any sensor in sensors { can_separate(sensor, distance) })
    and every sensor in sensors { looks_alike(sensor, distance) }
}

spec fn has_twins(sensors: [Sensor], range: Range) -> Bool {
  any distance: Int { are_twins(sensors, range, distance) }
}

proof fn twins_are_ambiguity(sensors: [Sensor], range: Range) {
  require rules.is_valid_setup(sensors, range), sensors.size <= 1 << 48

  claim rules.can_be_ambiguous(sensors, range) == has_twins(sensors, range)

  prove every readings: List<Int> {
    if Observation { sensors, range, readings }.is_ambiguous() { has_twins(sensors, range) }
  } by {
    ambiguity_has_twins(Observation { sensors, range, readings })
  }

  prove every distance: Int {
    if are_twins(sensors, range, distance) { rules.can_be_ambiguous(sensors, range) }
  } by {
    twins_are_ambiguous(sensors, range, distance)
  }
}

proof fn ambiguity_has_twins(seen: Observation) {
  require rules.is_valid_setup(seen.sensors, seen.range), seen.is_ambiguous()

  claim has_twins(seen.sensors, seen.range)

  prove every low: Int {
    every high: Int {
      every gap in low..high {
        if seen.fits(low) and seen.fits(high) and not seen.fits(gap) {
          has_twins(seen.sensors, seen.range)
        }
      }
    }
  } by {
    gap_makes_twins(seen, low, gap, high)
  }
}

proof fn gap_makes_twins(seen: Observation, low: Int, gap: Int, high: Int) {
  require rules.is_valid_setup(seen.sensors, seen.range)
  require low <= gap < high, seen.fits(low), not seen.fits(gap), seen.fits(high)

  claim are_twins(seen.sensors, seen.range, high - low)

  prove every i in 0..seen.sensors.size {
    looks_alike(seen.sensors[i], high - low)
      and (rules.allows(seen.sensors[i], seen.readings[i], gap)
        or can_separate(seen.sensors[i], high - low))
  } by {
    both_allowed(seen.sensors[i], seen.readings[i], low, gap, high)
  }
}

proof fn both_allowed(sensor: Sensor, reading: Int, low: Int, gap: Int, high: Int) {
  require rules.is_valid(sensor), low <= gap < high
  require rules.allows(sensor, reading, low), rules.allows(sensor, reading, high)

  claim looks_alike(sensor, high - low)
  claim rules.allows(sensor, reading, gap) or can_separate(sensor, high - low)

  Sensor { period, tolerance } = sensor
  end = reading + tolerance
  periods = (end - low).floor_div(period) - (end - high).floor_div(period)
  rest = (end - low).floor_mod(period) - (end - high).floor_mod(period) + 2 * tolerance
  prove high - low + 2 * tolerance == periods * period + rest
}

// The reading that's halfway between twins, as the sensor sees them.
spec fn halfway(sensor: Sensor, low: Int, distance: Int) -> Int {
  if not (rules.is_valid(sensor) and has_gaps(sensor)) { return 0 }
  low + (distance + 2 * sensor.tolerance).floor_mod(sensor.period) / 2 - sensor.tolerance
}

proof fn halfway_allows_both(sensor: Sensor, low: Int, distance: Int) {
  require rules.is_valid(sensor), looks_alike(sensor, distance)

  spec reading = halfway(sensor, low, distance)
  spec gap = reading + sensor.tolerance + 1
  claim rules.allows(sensor, reading, low) and rules.allows(sensor, reading, low + distance)
  claim if can_separate(sensor, distance) {
    low < gap < low + distance and not rules.allows(sensor, reading, gap)
  }
}

proof fn twins_are_ambiguous(sensors: [Sensor], range: Range, distance: Int) {
  require rules.is_valid_setup(sensors, range),
    sensors.size <= 1 << 48,
    are_twins(sensors, range, distance)

  claim rules.can_be_ambiguous(sensors, range)

  readings = sensors.map(sensor => halfway(sensor, range.low, distance))
  prove every i in 0..sensors.size {
    rules.allows(sensors[i], readings[i], range.low)
      and rules.allows(sensors[i], readings[i], range.low + distance)
  }

  if sensors.find_where(sensor => can_separate(sensor, distance)) is some(i) {
    halfway_allows_both(sensors[i], range.low, distance)
  }
}

// Searching for twins.

spec fn is_nearest(sensors: [Sensor], nearest: Int) -> Bool {
  nearest > 0
    and (any sensor in sensors { can_separate(sensor, nearest) })
    and every sensor in sensors { not can_separate(sensor, nearest - 1) }
}

// The sensors that have gaps each read the bottom of the range, with twice their tolerance.
spec fn is_doubled(sensors: [Sensor], range: Range, nearest: Int, seen: Observation) -> Bool {
  useful = sensors.filter(sensor => has_gaps(sensor))
  seen.range.low == range.low + nearest
    and seen.range.high == range.high
    and seen.sensors.size == useful.size
    and seen.readings.size == useful.size
    and every i in 0..useful.size {
      seen.sensors[i].period == useful[i].period
        and seen.sensors[i].tolerance == 2 * useful[i].tolerance
        and seen.readings[i] == range.low
    }
}

proof fn twins_fit(sensors: [Sensor], range: Range, nearest: Int, seen: Observation) {
  require rules.is_valid_setup(sensors, range),
    is_nearest(sensors, nearest),
    is_doubled(sensors, range, nearest, seen)

  claim has_twins(sensors, range) == any value: Int { seen.fits(value) }

  prove every value: Int {
    if seen.fits(value) { are_twins(sensors, range, value - range.low) }
  } by {
    twin_fits(sensors, range, nearest, seen, value - range.low)
  }
}

proof fn twin_fits(
  sensors: [Sensor],
  range: Range,
  nearest: Int,
  seen: Observation,
  distance: Int,
) {
  require rules.is_valid_setup(sensors, range),
    is_nearest(sensors, nearest),
    is_doubled(sensors, range, nearest, seen)

  claim are_twins(sensors, range, distance) == seen.fits(range.low + distance)

  useful = sensors.filter(sensor => has_gaps(sensor))
  prove every i in 0..useful.size {
    rules.allows(seen.sensors[i], seen.readings[i], range.low + distance)
      == looks_alike(useful[i], distance)
  }
}

// More noise never removes an ambiguity, while each sensor still has gaps.
pub proof fn more_noise_stays_ambiguous(seen: Observation, noisier: [Sensor]) {
  require rules.is_valid_setup(seen.sensors, seen.range),
    noisier.size == seen.sensors.size,
    noisier.size <= 1 << 48
  require every i, sensor in seen.sensors {
    noisier[i].period == sensor.period
      and noisier[i].tolerance >= sensor.tolerance
      and has_gaps(noisier[i])
  }

  claim if seen.is_ambiguous() { rules.can_be_ambiguous(noisier, seen.range) }

  if seen.is_ambiguous() { ambiguity_has_twins(seen) }
  prove every distance: Int {
    if are_twins(seen.sensors, seen.range, distance) { rules.can_be_ambiguous(noisier, seen.range) }
  } by {
    twins_are_ambiguous(noisier, seen.range, distance)
  }
}

// The spread limit.

// Two candidates can both be near a guess just if twins fit in twice its spread.
pub proof fn near_pair_is_ambiguity(sensors: [Sensor], range: Range, spread: Int) {
  require rules.is_valid_setup(sensors, range), sensors.size <= 1 << 48
  require 0 <= spread <= Int.max_value()

  spec bottom = Range { low: range.low, high: min(range.low + 2 * spread, range.high) }
  claim rules.two_can_be_near(sensors, range, spread) == rules.can_be_ambiguous(sensors, bottom)

  twins_are_ambiguity(sensors, bottom)
  prove every readings: List<Int> {
    every guess: Guess {
      if guess.spread == spread and Observation { sensors, range, readings }.has_two_near(guess) {
        has_twins(sensors, bottom)
      }
    }
  } by {
    near_pair_has_twins(Observation { sensors, range, readings }, guess, bottom)
  }

  prove every distance: Int {
    if are_twins(sensors, bottom, distance) { rules.two_can_be_near(sensors, range, spread) }
  } by {
    twins_are_near(sensors, range, distance, spread)
  }
}

proof fn near_pair_has_twins(seen: Observation, guess: Guess, bottom: Range) {
  require rules.is_valid_setup(seen.sensors, seen.range), seen.has_two_near(guess)
  require bottom.high - bottom.low == min(2 * guess.spread, seen.range.high - seen.range.low)

  claim has_twins(seen.sensors, bottom)

  prove every one: Range {
    every other: Range {
      if seen.is_near(guess, one) and seen.is_near(guess, other) and one != other {
        has_twins(seen.sensors, bottom)
      }
    }
  } by {
    // There's a gap between the two, so the ends that face each other are twins.
    candidates.are_apart(seen, one, other)
    (low, high) = (min(one.high, other.high), max(one.low, other.low))
    gap_makes_twins(seen, low, low + 1, high)
  }
}

proof fn twins_are_near(sensors: [Sensor], range: Range, distance: Int, spread: Int) {
  require rules.is_valid_setup(sensors, range), sensors.size <= 1 << 48
  require are_twins(sensors, range, distance), distance <= 2 * spread, spread <= Int.max_value()

  claim rules.two_can_be_near(sensors, range, spread)

  readings = sensors.map(sensor => halfway(sensor, range.low, distance))
  seen = Observation { sensors, range, readings }
  prove every i in 0..sensors.size {
    rules.allows(sensors[i], readings[i], range.low)
      and rules.allows(sensors[i], readings[i], range.low + distance)
  } by {
    halfway_allows_both(sensors[i], range.low, distance)
  }

  one = candidates.around(seen, range.low)
  other = candidates.around(seen, range.low + distance)
  if sensors.find_where(sensor => can_separate(sensor, distance)) is some(i) {
    halfway_allows_both(sensors[i], range.low, distance)
    prove not seen.fits(readings[i] + sensors[i].tolerance + 1)
  }

  guess = Guess { value: range.low + distance / 2, spread }
  prove one != other and seen.is_near(guess, one) and seen.is_near(guess, other)
  prove seen.has_two_near(guess)
}
