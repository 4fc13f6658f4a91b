// Decides whether any value in a range fits two readings. It follows Euclid's algorithm, so it
// takes under 200 steps, however often the range wraps.

part proofs/pairs

import ./modular { Natural }
import ./proofs/multiples
import ./rules { Observation }
import ./unfold { Range, Sensor, max_magnitude }
import ./windows { ValidRange }

// Returns the positions of two sensors that conflict by themselves, if there are any.
internal fn find_conflict(sensors: [Sensor], range: ValidRange, readings: [Int]) -> (Size, Size)? {
  spec seen = Observation { sensors, range, readings }
  proved require rules.is_valid_setup(sensors, range) and readings.size == sensors.size

  claim if result is some((one, other)) {
    one < other < sensors.size and not seen.both_fit(one, other)
  } else {
    every other in 0..sensors.size {
      every one in 0..other { seen.both_fit(one, other) }
    }
  }

  claim never panics
  claim terminates

  for last in 0..sensors.size {
    if find_earlier(sensors, range, readings, last) is some(earlier) { return (earlier, last) }
  }

  none
}

// Returns the position of a sensor before `last` that conflicts with it, if there is one.
internal fn find_earlier(
  sensors: [Sensor],
  range: ValidRange,
  readings: [Int],
  last: Size,
) -> Size? {
  spec seen = Observation { sensors, range, readings }
  proved require rules.is_valid_setup(sensors, range) and readings.size == sensors.size
  proved require last < sensors.size

  claim if result is some(earlier) {
    earlier < last and not seen.both_fit(earlier, last)
  } else {
    every i in 0..last { seen.both_fit(i, last) }
  }

  claim never panics
  claim terminates

  for i in 0..last {
    if not both_fit(sensors, range, readings, i, last) { return i }
  }

  none
}

// Whether any value in the range fits the readings at these two positions.
internal fn both_fit(
  sensors: [Sensor],
  range: ValidRange,
  readings: [Int],
  first: Size,
  second: Size,
) -> Bool {
  proved require rules.is_valid_setup(sensors, range) and readings.size == sensors.size
  proved require first < sensors.size and second < sensors.size

  claim result == Observation { sensors, range, readings }.both_fit(first, second)
  claim never panics
  claim terminates

  one = Windows.new(sensors[first], readings[first], range)
  other = Windows.new(sensors[second], readings[second], range)

  proof runs_have_ends(one, other, range)

  // A run of values that fit ends at the top of the range, or else where some window ends.
  (one.to_end <= one.width and other.to_end <= other.width)
    or one.has_end_in(other, range)
    or other.has_end_in(one, range)
}

// The values that one reading allows.
data Windows {
  period: Int where 1 <= it <= max_magnitude,
  width: Int where 0 <= it <= 2 * max_magnitude,  // A window's last value minus its first.
  to_end: Int,                                    // From the top of the range up to the next end.
} where 0 <= to_end < period

fn Windows.new(sensor: Sensor, reading: Int, range: ValidRange) -> Windows {
  proved require rules.is_valid(sensor)

  claim every value: Int {
    result.has(range, value) == rules.allows(sensor, reading, value)
  }

  claim never panics

  // A tolerance of one period already allows every value.
  tolerance = min(sensor.tolerance, sensor.period)
  to_end = (reading % sensor.period + tolerance - range.high).floor_mod(sensor.period)
  proof windows_are_allowed(sensor, reading, range, tolerance, to_end)
  Windows { period: sensor.period, width: 2 * tolerance, to_end }
}

// Whether one of these windows ends below the top of the range, and inside one of the other's.
fn Windows.has_end_in(self, other: Windows, range: ValidRange) -> Bool {
  claim result == any number: Int { @is_end_in(other, range, number) }
  claim never panics
  claim terminates

  // Go down through the ends, and see how far each is below one of the other's.
  hops = Hops {
    start: (other.to_end + @period - @to_end) % other.period,
    step: @period,
    modulus: other.period,
    count: (range.high - range.low + @to_end) / @period,
  }

  proof hops_are_ends(self, other, range, hops)
  hops.lands_within(other.width)
}

// The first `count` of start, start + step, start + 2 * step and so on, modulo `modulus`.
data Hops { start: Int, step: Natural, modulus: Int, count: Int }

// Whether any of the hops lands from 0 to `width`.
fn Hops.lands_within(self, width: Natural) -> Bool {
  proved require @is_valid()

  claim result == @has_landing(width)
  claim never panics
  claim terminates

  var hops = self
  while hops.count > 0 {
    invariant hops.is_valid() and hops.has_landing(width) == @has_landing(width)
    decreases hops.step

    if hops.start <= width { return true }
    if hops.step == 0 { return false }

    // Each lap's first hop is its lowest, so only those matter. Measured down from `width`, they
    // move on by the modulus from one lap to the next, modulo the step.
    laps = Hops {
      start: (width - hops.start + hops.modulus) % hops.step,
      step: hops.modulus % hops.step,
      modulus: hops.step,
      count: (hops.start + (hops.count - 1) * hops.step) / hops.modulus,
    }

    proof laps_land_alike(hops, laps, width)
    hops = laps
  }

  false
}
