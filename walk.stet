// Finds the values that fit by walking up from the bottom of the range, and jumping over the gaps.
//
// That's slow if the range wraps often. But each step looks at every sensor, so it's quick where
// the search is slow: when two answers lie near the bottom, or when coarse sensors rule out a
// stretch that a fine one cuts into billions of windows.

part proofs/walk

import ./rules { Observation }
import ./unfold { Answer, Range, Sensor }
import ./windows { ValidRange, has_gaps, intersection, next_window }

pub type Walk {
  pub readonly range: ValidRange,
  pub readonly next: Int,
  answer: Answer,  // For the values below `next`.
}

pub fn Walk.new(range: ValidRange) -> Walk { Walk { range, next: range.low, answer: :conflict } }

// Goes past the run of values that fit in each sensor's next window, or else to the last of those
// windows to begin. Returns the answer once it's known.
internal fn Walk.step(edit self, sensors: [Sensor], readings: [Int]) -> Answer? {
  spec seen = Observation { sensors, range: old @range, readings }
  proved require @is_right(seen)

  claim if result is some(answer) {
    seen.has_answer(answer)
  } else {
    @is_right(seen) and @next > old @next
  }

  claim never panics

  part = next_part(sensors, @range, readings, @next)
  if part.low <= part.high {
    prove if @answer is :within(found) { seen.fits(found.high) and seen.is_ambiguous() }
    @answer = if @answer is :conflict { :within(part) } else { :ambiguous }
  }

  @next = max(part.low, part.high + 1)
  if @next > @range.high or @answer is :ambiguous { @answer } else { none }
}

// The values from `start` up that are in each sensor's next window. If none are, low is above high.
fn next_part(sensors: [Sensor], range: Range, readings: [Int], start: Int) -> Range {
  spec seen = Observation { sensors, range, readings }
  proved require rules.is_valid_setup(sensors, range) and readings.size == sensors.size
  proved require range.low <= start <= range.high

  claim is_next_part(seen, start, result, sensors.size)
  claim never panics

  var part = Range { low: start, high: range.high }
  for i, sensor in sensors {
    // The sensors before this one allow all of the part.
    invariant is_next_part(seen, start, part, i)

    if has_gaps(sensor) {
      part = intersection(part, next_window(sensor, readings[i], start))
    }
  }

  part
}
