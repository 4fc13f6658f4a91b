// Why a sensor's next window is where its reading says.

part of windows

proof fn window_is_next(sensor: Sensor, reading: Int, start: Int, end: Int) {
  require 0 <= 2 * sensor.tolerance < sensor.period - 1
  require end
    == start + (reading % sensor.period + sensor.tolerance - start).floor_mod(sensor.period)

  claim every value in min(start, end - 2 * sensor.tolerance - 1)..end + 2 {
    rules.allows(sensor, reading, value) == (end - 2 * sensor.tolerance <= value <= end)
  } by {
    period = sensor.period
    periods = reading / period + (reading % period + sensor.tolerance - start).floor_div(period)
    if value <= end {
      multiples.divide(reading + sensor.tolerance - value, period, periods, end - value)
    }
  }
}
