// Finds a sensor whose reading may be the cause of a conflict.

import ./rules
import ./search { ValidRange }
import ./unfold { Sensor }

// Returns the position of a sensor without which the other readings fit some value in the range.
internal fn find(sensors: [Sensor], range: ValidRange, readings: [Int]) -> Size? {
  require readings.size == sensors.size
  proved require rules.is_valid_setup(sensors, range)

  order = List.filled_by(sensors.size, i => i).sorted_by(i => rank(sensors[i], readings[i]))
  order.first_where(i => others_fit(sensors, range, readings, i))
}

// Several sensors may qualify, and the caller's order mustn't decide among them. Two that rank
// alike allow the same values, so neither qualifies. Short periods come first, since leaving out a
// long one is likelier to let the others fit by chance.
fn rank(sensor: Sensor, reading: Int) -> (Int, Int, Int) {
  (sensor.period, sensor.tolerance, reading.floor_mod(sensor.period))
}

fn others_fit(sensors: [Sensor], range: ValidRange, readings: [Int], left_out: Size) -> Bool {
  require readings.size == sensors.size, left_out < sensors.size
  proved require rules.is_valid_setup(sensors, range)

  // With this tolerance, the sensor rules out nothing.
  var relaxed = copy sensors
  relaxed[left_out].tolerance = sensors[left_out].period
  plan = search.prepare(relaxed, range) else return true
  plan.resolve(readings, range) is not :conflict
}
