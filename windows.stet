// Ranges and windows, as the other modules share them.
//
// One reading allows a window of values that repeats every period, with a gap between repeats.

part proofs/windows

import ./proofs/multiples
import ./rules
import ./unfold { Range, Sensor, max_magnitude }

pub type ValidRange = Range where -max_magnitude <= it.low <= it.high <= max_magnitude

// If they have nothing in common, the result's low is above its high.
internal fn intersection(a: Range, b: Range) -> Range {
  Range { low: max(a.low, b.low), high: min(a.high, b.high) }
}

// Windows that leave no gap allow every value, and aren't separate answers.
pub fn has_gaps(sensor: Sensor) -> Bool { sensor.tolerance < sensor.period / 2 }

// With this tolerance, the sensor rules out nothing.
pub fn left_out(sensor: Sensor) -> Sensor { Sensor { ..sensor, tolerance: sensor.period } }

// The sensor's first window that doesn't end below `start`.
internal fn next_window(sensor: Sensor, reading: Int, start: Int) -> Range {
  proved require rules.is_valid(sensor)
    and has_gaps(sensor)
    and -max_magnitude <= start <= max_magnitude

  claim start <= result.high and result.low <= result.high
  claim every value in min(start, result.low - 1)..result.high + 2 {
    rules.allows(sensor, reading, value) == (result.low <= value <= result.high)
  }

  claim never panics

  end = start + (reading % sensor.period + sensor.tolerance - start).floor_mod(sensor.period)
  proof window_is_next(sensor, reading, start, end)
  Range { low: end - 2 * sensor.tolerance, high: end }
}
