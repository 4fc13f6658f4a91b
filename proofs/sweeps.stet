// Why a sweep can be resolved a part at a time.

import ../rules { set_at }
import ../unfold { Range, Sensor }
import ./multiples

// Cutting some sets out of a list only changes their numbers.
pub proof fn part_has_same_sets(
  sensors: [Sensor],
  range: Range,
  readings: [i16],
  start: Int,
  count: Int,
) {
  require start >= 0, count >= 0, (start + count) * sensors.size <= readings.size

  spec size = sensors.size
  claim 0 <= start * size <= (start + count) * size
  claim every k in start..start + count {
    set_at(sensors, range, readings, k)
      == set_at(sensors, range, readings[start * size..(start + count) * size], k - start)
  }
}
