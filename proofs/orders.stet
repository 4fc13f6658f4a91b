// Why the order of the sensors doesn't matter.

part of proved

spec fn is_reordered(one: rules.Observation, other: rules.Observation) -> Bool {
  one.readings.size == one.sensors.size
    and other.readings.size == other.sensors.size
    and one.range == other.range
    and is_permutation(pairs(one.sensors, one.readings), pairs(other.sensors, other.readings))
}

// Where a sensor is after a reordering.
spec fn new_place(one: rules.Observation, other: rules.Observation, index: Int) -> Int {
  require is_reordered(one, other), 0 <= index < one.sensors.size

  claim 0 <= result < other.sensors.size
  claim other.sensors[result] == one.sensors[index]
    and other.readings[result] == one.readings[index]

  pairs(other.sensors, other.readings).find((one.sensors[index], one.readings[index])) else 0
}

proof fn blame_moves(one: rules.Observation, other: rules.Observation, marker: Int?, index: Int) {
  require is_reordered(one, other), one.may_blame(marker, index)

  claim other.others_fit(new_place(one, other, index))
}

// Sensors that rank alike allow the same values, so leaving out one of two can't end a conflict.
proof fn ranks_differ(seen: rules.Observation, marker: Int?, one: Int, other: Int) {
  require seen.readings.size == seen.sensors.size, rules.is_valid_setup(seen.sensors, seen.range)
  require seen.may_blame(marker, one), seen.may_blame(marker, other)

  claim one == other or seen.rank(one) != seen.rank(other)

  if one != other and seen.rank(one) == seen.rank(other) {
    prove every value: Int { not seen.fits_without(one, value) } by {
      only_remainder_counts(seen.sensors[one], seen.readings[one], seen.readings[other], value)
    }
  }
}

proof fn only_remainder_counts(sensor: Sensor, one: Int, other: Int, value: Int) {
  require rules.is_valid(sensor), one.floor_mod(sensor.period) == other.floor_mod(sensor.period)

  claim rules.allows(sensor, one, value) == rules.allows(sensor, other, value)

  shift = sensor.tolerance - value
  multiples.same_remainder(one + shift, other + shift, sensor.period)
}

proof fn missing_by_pairs(seen: rules.Observation, marker: Int?) {
  require seen.readings.size == seen.sensors.size

  claim seen.is_missing(marker)
    == any pair in pairs(seen.sensors, seen.readings) { marker == pair.1 }
}

proof fn fits_by_pairs(seen: rules.Observation, value: Int) {
  require seen.readings.size == seen.sensors.size

  claim seen.fits(value)
    == (seen.range.low <= value <= seen.range.high
      and every pair in pairs(seen.sensors, seen.readings) { rules.allows(pair.0, pair.1, value) })
}
