// Decides whether any readings at all would be ambiguous, which both limits rest on.

part proofs/ambiguity

import ./guesses { Guess }
import ./proofs/candidates
import ./rules { Observation }
import ./search
import ./unfold { Range, Sensor }
import ./windows { ValidRange, has_gaps }

// Two values can fit the same reading if one is within twice the tolerance of the other, give or
// take whole periods. They can have a gap between them if they're far enough apart to be in
// different windows of some sensor. Only their distance matters, so put one at the bottom of the
// range, and search for the other.
internal fn can_be_ambiguous(sensors: [Sensor], range: ValidRange) -> Bool {
  proved require rules.is_valid_setup(sensors, range)

  claim result == rules.can_be_ambiguous(sensors, range)
  claim never panics except ["deep recursion"]
  claim terminates

  proof twins_are_ambiguity(sensors, range)
  useful = sensors.filter(has_gaps)
  nearest = useful.map(sensor => sensor.period - 2 * sensor.tolerance).min() else return false
  prove is_nearest(sensors, nearest)
  if nearest > range.high - range.low { return false }

  doubled = useful.map(sensor => Sensor { ..sensor, tolerance: 2 * sensor.tolerance })
  farther = Range { low: range.low + nearest, high: range.high }
  readings = List.filled(doubled.size, range.low)
  proof twins_fit(sensors, range, nearest, Observation {
    sensors: doubled,
    range: farther,
    readings,
  })

  search.any_value_fits(doubled, farther, readings)
}
