// Why the walk skips no value that fits, and finds each run of them whole.

part of walk

pub spec fn Walk.is_right(self, seen: Observation) -> Bool {
  opaque

  rules.is_valid_setup(seen.sensors, seen.range)
    and seen.readings.size == seen.sensors.size
    and seen.range == @range
    and seen.range.low <= @next <= seen.range.high
    and match @answer {
      :within(found) => found.low <= found.high < @next
        and not seen.fits(found.high + 1)
        and every value: Int {
          (value < @next and seen.fits(value)) == (found.low <= value <= found.high)
        }
      :ambiguous | :missing | :chosen(_) => false
      :conflict => every value: Int { value >= @next or not seen.fits(value) }
    }
}

// The first `count` sensors allow the values in the part. No value fits from `start` up to the
// part, or just past it.
spec fn is_next_part(seen: Observation, start: Int, part: Range, count: Int) -> Bool {
  start <= part.low
    and start <= part.high <= seen.range.high
    and (every value in start..part.low { not seen.fits(value) })
    and not seen.fits(part.high + 1)
    and every value in part.low..part.high + 1 {
      every i in 0..count { rules.allows(seen.sensors[i], seen.readings[i], value) }
    }
}
