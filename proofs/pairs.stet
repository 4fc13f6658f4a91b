// Why the test of two readings is exact.

part of pairs

// How far it is from `value` up to the end of the next window.
spec fn Windows.to_end_from(self, range: Range, value: Int) -> Int {
  (range.high + @to_end - value).floor_mod(@period)
}

spec fn Windows.has(self, range: Range, value: Int) -> Bool { @to_end_from(range, value) <= @width }

spec fn is_in_both(one: Windows, other: Windows, range: Range, value: Int) -> Bool {
  range.low <= value <= range.high and one.has(range, value) and other.has(range, value)
}

// Those below the top of the range are numbered downward, from 0.
spec fn Windows.end(self, range: Range, number: Int) -> Int {
  range.high + @to_end - (number + 1) * @period
}

spec fn Windows.is_end_in(self, other: Windows, range: Range, number: Int) -> Bool {
  number >= 0 and @end(range, number) >= range.low and other.has(range, @end(range, number))
}

proof fn windows_are_allowed(
  sensor: Sensor,
  reading: Int,
  range: Range,
  tolerance: Int,
  to_end: Int,
) {
  spec period = sensor.period

  require rules.is_valid(sensor), tolerance == min(sensor.tolerance, period)
  require to_end == (reading % period + tolerance - range.high).floor_mod(period)

  claim every value: Int {
    ((range.high + to_end - value).floor_mod(period) <= 2 * tolerance)
      == rules.allows(sensor, reading, value)
  } by {
    multiples.same_remainder(range.high + to_end - value, reading + tolerance - value, period)
  }
}

proof fn fits_both_windows(
  seen: Observation,
  first: Int,
  second: Int,
  one: Windows,
  other: Windows,
) {
  require seen.readings.size == seen.sensors.size
  require 0 <= first < seen.sensors.size, 0 <= second < seen.sensors.size
  require every value: Int {
    one.has(seen.range, value) == rules.allows(seen.sensors[first], seen.readings[first], value)
  }

  require every value: Int {
    other.has(seen.range, value) == rules.allows(seen.sensors[second], seen.readings[second], value)
  }

  claim seen.both_fit(first, second) == any value: Int { is_in_both(one, other, seen.range, value) }
}

proof fn runs_have_ends(one: Windows, other: Windows, range: Range) {
  require range.low <= range.high

  spec has_end = (one.to_end <= one.width and other.to_end <= other.width)
    or (any number: Int { one.is_end_in(other, range, number) })
    or (any number: Int { other.is_end_in(one, range, number) })
  claim has_end == any value: Int { is_in_both(one, other, range, value) }

  prove is_in_both(one, other, range, range.high)
    == (one.to_end <= one.width and other.to_end <= other.width)
  ends_fit(one, other, range)
  ends_fit(other, one, range)
  prove every value: Int {
    if is_in_both(one, other, range, value) { has_end }
  } by {
    if is_in_both(one, other, range, value) {
      if one.to_end_from(range, value) <= other.to_end_from(range, value) {
        run_ends(one, other, range, value)
      } else {
        run_ends(other, one, range, value)
      }
    }
  }
}

proof fn ends_fit(one: Windows, other: Windows, range: Range) {
  claim every number: Int {
    if one.is_end_in(other, range, number) { is_in_both(one, other, range, one.end(range, number)) }
  } by {
    multiples.divide((number + 1) * one.period, one.period, number + 1, 0)
  }
}

// Going up from a value that fits, one of these windows ends before the other's does.
proof fn run_ends(one: Windows, other: Windows, range: Range, value: Int) {
  require is_in_both(one, other, range, value)
  require one.to_end_from(range, value) <= other.to_end_from(range, value)

  spec number = (range.high + one.to_end - value).floor_div(one.period) - 1
  claim (one.to_end <= one.width and other.to_end <= other.width)
    or one.is_end_in(other, range, number)

  rise = min(one.to_end_from(range, value), range.high - value)
  stays_in_window(one, range, value, rise)
  stays_in_window(other, range, value, rise)
  prove one.end(range, number) == value + one.to_end_from(range, value)
}

proof fn stays_in_window(windows: Windows, range: Range, value: Int, rise: Int) {
  require 0 <= rise <= windows.to_end_from(range, value)

  claim windows.to_end_from(range, value + rise) == windows.to_end_from(range, value) - rise

  distance = range.high + windows.to_end - value
  multiples.divide(
    distance - rise,
    windows.period,
    distance.floor_div(windows.period),
    distance.floor_mod(windows.period) - rise,
  )
}

// The hops.

spec fn Hops.is_valid(self) -> Bool {
  0 <= @start < @modulus <= max_magnitude
    and 0 <= @step <= max_magnitude
    and @count >= 0
    and (@count - 1) * @step <= 2 * max_magnitude
}

spec fn Hops.lands(self, width: Int, number: Int) -> Bool {
  0 <= number < @count and @modulus > 0 and (@start + number * @step).floor_mod(@modulus) <= width
}

spec fn Hops.has_landing(self, width: Int) -> Bool {
  opaque

  any number: Int { @lands(width, number) }
}

proof fn hops_are_ends(one: Windows, other: Windows, range: ValidRange, hops: Hops) {
  require hops.start == (other.to_end + one.period - one.to_end) % other.period
  require hops.step == one.period, hops.modulus == other.period
  require hops.count == (range.high - range.low + one.to_end) / one.period

  claim hops.is_valid()
  claim hops.has_landing(other.width) == any number: Int { one.is_end_in(other, range, number) }

  unfold hops.has_landing(other.width)
  prove every number: Int {
    hops.lands(other.width, number) == one.is_end_in(other, range, number)
  } by {
    multiples.same_remainder(
      hops.start + number * hops.step,
      range.high + other.to_end - one.end(range, number),
      other.period,
    )
    prove (number < hops.count) == (one.end(range, number) >= range.low)
  }
}

proof fn first_hop(hops: Hops, width: Int) {
  require hops.is_valid()

  claim if hops.count == 0 or hops.step == 0 or hops.start <= width {
    hops.has_landing(width) == (hops.count > 0 and hops.start <= width)
  }

  unfold hops.has_landing(width)
  prove hops.lands(width, 0) == (hops.count > 0 and hops.start <= width)
}

spec fn are_laps(hops: Hops, laps: Hops, width: Int) -> Bool {
  hops.is_valid()
    and hops.count > 0
    and hops.step > 0
    and 0 <= width < hops.start
    and laps.start == (width - hops.start + hops.modulus) % hops.step
    and laps.step == hops.modulus % hops.step
    and laps.modulus == hops.step
    and laps.count == (hops.start + (hops.count - 1) * hops.step) / hops.modulus
}

proof fn laps_land_alike(hops: Hops, laps: Hops, width: Int) {
  require are_laps(hops, laps, width)

  claim laps.is_valid() and laps.has_landing(width) == hops.has_landing(width)

  unfold hops.has_landing(width)
  unfold laps.has_landing(width)
  prove (laps.count - 1) * hops.modulus <= 2 * max_magnitude
  prove laps.is_valid()
  prove every hop: Int {
    if hops.lands(width, hop) { laps.has_landing(width) }
  } by {
    if hops.lands(width, hop) { hop_has_lap(hops, laps, width, hop) }
  }

  prove every lap: Int {
    if laps.lands(width, lap) { hops.has_landing(width) }
  } by {
    if laps.lands(width, lap) { lap_has_hop(hops, laps, width, lap) }
  }
}

// How far `width` in this lap is above the start.
spec fn Hops.to_top(self, width: Int, lap: Int) -> Int { (lap + 1) * @modulus + width - @start }

proof fn lap_is_top(hops: Hops, laps: Hops, width: Int, lap: Int) {
  require are_laps(hops, laps, width)

  claim (laps.start + lap * laps.step).floor_mod(hops.step)
    == hops.to_top(width, lap).floor_mod(hops.step)

  steps = (width - hops.start + hops.modulus) / hops.step + lap * (hops.modulus / hops.step)
  multiples.is_multiple(hops.to_top(width, lap) - (laps.start + lap * laps.step), steps, hops.step)
  multiples.same_remainder(hops.to_top(width, lap), laps.start + lap * laps.step, hops.step)
}

proof fn hop_has_lap(hops: Hops, laps: Hops, width: Int, hop: Int) {
  require are_laps(hops, laps, width), hops.lands(width, hop)

  spec place = hops.start + hop * hops.step
  spec lap = place.floor_div(hops.modulus) - 1
  claim laps.lands(width, lap)

  lap_is_top(hops, laps, width, lap)
  multiples.product_grows(hop, hops.count - 1, hops.step)
  prove 0 <= lap < laps.count
  below = width - place.floor_mod(hops.modulus)
  multiples.divide(hops.to_top(width, lap), hops.step, hop + below / hops.step, below % hops.step)
}

proof fn lap_has_hop(hops: Hops, laps: Hops, width: Int, lap: Int) {
  require are_laps(hops, laps, width), laps.lands(width, lap)

  // A later hop of this lap may be the nearest below `width`, though the hops end before it.
  spec hop = min(hops.to_top(width, lap).floor_div(hops.step), hops.count - 1)
  claim hops.lands(width, hop)

  lap_is_top(hops, laps, width, lap)
  multiples.product_grows(lap + 1, laps.count, hops.modulus)
  multiples.product_grows(hop, hops.to_top(width, lap).floor_div(hops.step), hops.step)
  place = hops.start + hop * hops.step
  prove hop >= 0 and 0 <= place - (lap + 1) * hops.modulus <= width
  multiples.divide(place, hops.modulus, lap + 1, place - (lap + 1) * hops.modulus)
}
