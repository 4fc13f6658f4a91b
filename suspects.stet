// Finds a sensor whose reading may be the cause of a conflict.

import ./pairs
import ./rules { Observation }
import ./search
import ./unfold { Sensor }
import ./windows { ValidRange }

// Returns the position of a sensor without which the other readings fit some value in the range.
internal fn find(sensors: [Sensor], range: ValidRange, readings: [Int]) -> Size? {
  spec seen = Observation { sensors, range, readings }
  require readings.size == sensors.size
  proved require rules.is_valid_setup(sensors, range)

  claim if result is some(named) { named < sensors.size and seen.others_fit(named) }
  claim every i in 0..sensors.size {
    if seen.others_fit(i) { result is some(named) and seen.rank(named) <= seen.rank(i) }
  }

  claim never panics except ["deep recursion"]
  claim terminates

  // If two sensors conflict by themselves, leaving out any other can't help.
  pair = pairs.find_conflict(sensors, range, readings)
  order = List.filled_by(sensors.size, i => i).sorted_by(i => rank(sensors[i], readings[i]))
  for at, i in order {
    invariant every j in 0..at { not seen.others_fit(order[j]) }

    if pair is some((one, other)) and i != one and i != other { continue }
    if others_fit(sensors, range, readings, i) { return i }
  }

  none
}

// Several sensors may qualify, and the caller's order mustn't decide among them. Two that rank
// alike allow the same values, so neither qualifies. Short periods come first, since leaving out a
// long one is likelier to let the others fit by chance.
fn rank(sensor: Sensor, reading: Int) -> (Int, Int, Int) {
  (sensor.period, sensor.tolerance, reading.floor_mod(sensor.period))
}

fn others_fit(sensors: [Sensor], range: ValidRange, readings: [Int], left_out: Size) -> Bool {
  require readings.size == sensors.size, left_out < sensors.size
  proved require rules.is_valid_setup(sensors, range)

  claim result == Observation { sensors, range, readings }.others_fit(left_out)
  claim never panics except ["deep recursion"]
  claim terminates

  // A search of the two that are left can take seconds, but comparing them is always quick.
  if sensors.size == 3 {
    return pairs.both_fit(sensors, range, readings, (left_out + 1) % 3, (left_out + 2) % 3)
  }

  var relaxed = copy sensors
  relaxed[left_out] = windows.left_out(sensors[left_out])
  search.any_value_fits(relaxed, range, readings)
}
