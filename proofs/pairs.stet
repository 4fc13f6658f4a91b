// Why the test of two readings is exact.

part of pairs

// How far it is from `value` up to the end of the next window.
spec fn Windows.to_end_from(self, range: Range, value: Int) -> Int {
  (range.high + @to_end - value).floor_mod(@period)
}

spec fn Windows.has(self, range: Range, value: Int) -> Bool { @to_end_from(range, value) <= @width }

spec fn is_in_both(one: Windows, other: Windows, range: Range, value: Int) -> Bool {
  range.low <= value <= range.high and one.has(range, value) and other.has(range, value)
}

// Those below the top of the range are numbered downward, from 0.
spec fn Windows.end(self, range: Range, number: Int) -> Int {
  range.high + @to_end - (number + 1) * @period
}

spec fn Windows.is_end_in(self, other: Windows, range: Range, number: Int) -> Bool {
  number >= 0 and @end(range, number) >= range.low and other.has(range, @end(range, number))
}

proof fn windows_are_allowed(
  sensor: Sensor,
  reading: Int,
  range: Range,
  tolerance: Int,
  to_end: Int,
) {
  spec period = sensor.period

  require rules.is_valid(sensor), tolerance == min(sensor.tolerance, period)
  require to_end == (reading % period + tolerance - range.high).floor_mod(period)

  claim every value: Int {
    ((range.high + to_end - value).floor_mod(period) <= 2 * tolerance)
      == rules.allows(sensor, reading, value)
  } by {
    multiples.same_remainder(range.high + to_end - value, reading + tolerance - value, period)
  }
}

proof fn runs_have_ends(one: Windows, other: Windows, range: Range) {
  require range.low <= range.high

  spec has_end = (one.to_end <= one.width and other.to_end <= other.width)
    or (any number: Int { one.is_end_in(other, range, number) })
    or (any number: Int { other.is_end_in(one, range, number) })
  claim has_end == any value: Int { is_in_both(one, other, range, value) }

  prove is_in_both(one, other, range, range.high)
    == (one.to_end <= one.width and other.to_end <= other.width)
  prove every value: Int {
    if is_in_both(one, other, range, value) { has_end }
  } by {
    if is_in_both(one, other, range, value) {
      if one.to_end_from(range, value) <= other.to_end_from(range, value) {
        run_ends(one, other, range, value)
      } else {
        run_ends(other, one, range, value)
      }
    }
  }
}

// Going up from a value that fits, one of these windows ends before the other's does.
proof fn run_ends(one: Windows, other: Windows, range: Range, value: Int) {
  require is_in_both(one, other, range, value)
  require one.to_end_from(range, value) <= other.to_end_from(range, value)

  spec number = (range.high + one.to_end - value).floor_div(one.period) - 1
  claim (one.to_end <= one.width and other.to_end <= other.width)
    or one.is_end_in(other, range, number)
}

// The hops.

spec fn Hops.is_valid(self) -> Bool {
  0 <= @start < @modulus <= max_magnitude
    and 0 <= @step <= max_magnitude
    and @count >= 0
    and (@count - 1) * @step <= 2 * max_magnitude
}

spec fn Hops.lands(self, width: Int, number: Int) -> Bool {
  0 <= number < @count and @modulus > 0 and (@start + number * @step).floor_mod(@modulus) <= width
}

spec fn Hops.has_landing(self, width: Int) -> Bool {
  opaque

  any number: Int { @lands(width, number) }
}

proof fn hops_are_ends(one: Windows, other: Windows, range: ValidRange, hops: Hops) {
  require hops.start == (other.to_end + one.period - one.to_end) % other.period
  require hops.step == one.period, hops.modulus == other.period
  require hops.count == (range.high - range.low + one.to_end) / one.period

  claim hops.is_valid()
  claim hops.has_landing(other.width) == any number: Int { one.is_end_in(other, range, number) }

  prove every number: Int {
    hops.lands(other.width, number) == one.is_end_in(other, range, number)
  } by {
    multiples.same_remainder(
      hops.start + number * hops.step,
      range.high + other.to_end - one.end(range, number),
      other.period,
    )
  }
}

spec fn are_laps(hops: Hops, laps: Hops, width: Int) -> Bool {
  hops.is_valid()
    and hops.count > 0
    and hops.step > 0
    and 0 <= width < hops.start
    and laps.start == (width - hops.start + hops.modulus) % hops.step
    and laps.step == hops.modulus % hops.step
    and laps.modulus == hops.step
    and laps.count == (hops.start + (hops.count - 1) * hops.step) / hops.modulus
}

proof fn laps_land_alike(hops: Hops, laps: Hops, width: Int) {
  require are_laps(hops, laps, width)

  claim laps.is_valid() and laps.has_landing(width) == hops.has_landing(width)

  prove (laps.count - 1) * hops.modulus <= 2 * max_magnitude
  prove every hop: Int {
    if hops.lands(width, hop) { laps.has_landing(width) }
  } by {
    if hops.lands(width, hop) { hop_has_lap(hops, laps, width, hop) }
  }

  prove every lap: Int {
    if laps.lands(width, lap) { hops.has_landing(width) }
  } by {
    if laps.lands(width, lap) { lap_has_hop(hops, laps, width, lap) }
  }
}

// How far `width` in this lap is above the start.
spec fn Hops.to_top(self, width: Int, lap: Int) -> Int { (lap + 1) * @modulus + width - @start }

// The laps give how far below `width` the nearest hop is, in each lap after the first.
proof fn lap_is_top(hops: Hops, laps: Hops, width: Int, lap: Int) {
  require are_laps(hops, laps, width)

  claim (laps.start + lap * laps.step).floor_mod(hops.step)
    == hops.to_top(width, lap).floor_mod(hops.step)
}

proof fn hop_has_lap(hops: Hops, laps: Hops, width: Int, hop: Int) {
  require are_laps(hops, laps, width), hops.lands(width, hop)

  spec place = hops.start + hop * hops.step
  spec lap = place.floor_div(hops.modulus) - 1
  claim laps.lands(width, lap)

  lap_is_top(hops, laps, width, lap)
}

proof fn lap_has_hop(hops: Hops, laps: Hops, width: Int, lap: Int) {
  require are_laps(hops, laps, width), laps.lands(width, lap)

  // A later hop of this lap may be the nearest below `width`, though the hops end before it.
  spec hop = min(hops.to_top(width, lap).floor_div(hops.step), hops.count - 1)
  claim hops.lands(width, hop)

  lap_is_top(hops, laps, width, lap)
  multiples.product_grows(lap + 1, laps.count, hops.modulus)
  place = hops.start + hop * hops.step
  prove hop >= 0 and 0 <= place - (lap + 1) * hops.modulus <= width
}
