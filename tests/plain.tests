// The rules, written the slow and obvious way. Nothing here calls the package's code.
import ../unfold { Answer, Range, Sensor }

// Whether a sensor could give this reading for this true value.
pub fn fits(sensor: Sensor, reading: Int, value: Int) -> Bool {
  error = (i128(reading) - value).floor_mod(sensor.period)
  error <= sensor.tolerance or sensor.period - error <= sensor.tolerance
}

pub fn fits_all(sensors: [Sensor], readings: [Int], value: Int) -> Bool {
  sensors.size.all_below(i => fits(sensors[i], readings[i], value))
}

// Tries every value in the range.
pub fn resolve_by_values(sensors: [Sensor], range: Range, readings: [Int]) -> Answer {
  var values = List<Int>()
  for value in range.low..=range.high {
    if fits_all(sensors, readings, value) { values.push(value) }
  }

  if values.is_empty() { return :conflict }
  found = Range { low: values[0], high: values[values.size - 1] }
  if values.size == found.high - found.low + 1 { :within(found) } else { :ambiguous }
}
