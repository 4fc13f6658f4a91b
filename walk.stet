// Finds the values that fit by walking up from the bottom of the range, and jumping over the gaps.
//
// That's slow if the range wraps often. But each step looks at every sensor, so it's quick where
// the search is slow: when two answers lie near the bottom, or when coarse sensors rule out a
// stretch that a fine one cuts into billions of windows. Which is quicker depends on the readings,
// so the two take turns, and the first to finish gives the answer.
//
// Two sensors that conflict by themselves could be slow for both, since they'd find that out again
// in each window of the others. So the first steps also compare the sensors in pairs. The same
// goes for a few fine sensors that conflict, so a search of just those gets turns as well.

part proofs/walk

import ./modular { Natural, Positive }
import ./pairs
import ./rules { Observation }
import ./search { Plan }
import ./unfold { Answer, Range, Sensor }
import ./windows { ValidRange, has_gaps, intersection, next_window }

// Most searches are over before the walk begins.
internal const head_start = 1000

// The search gets this many tries for each sensor between steps, so the walk adds little to it.
const tries_for_a_sensor = 32

// The searches of the finest sensors share one step for this many of the walk's, and add little.
const finest_share = 32

pub type Walk {
  pub readonly range: ValidRange,
  next: Int,
  answer: Answer,  // For the values below `next`.
  steps: Natural,
  tries_left: Positive,

  // A walk that has this limit only looks for a conflict. It gives up by saying :ambiguous.
  pub readonly max_steps: Int?,
}

// Stops the search, since the walk got there first.
pub data Finished { answer: Answer }

pub fn Walk.new(range: ValidRange, max_steps: Int?) -> Walk {
  Walk { range, next: range.low, answer: :conflict, steps: 0, tries_left: head_start, max_steps }
}

// Counts one of the search's tries, and gives the others a turn if one is due.
internal inline fn Walk.keep_up(edit self, plan: Plan, readings: [Int]) fails Finished {
  spec seen = plan.observation(readings, old @range)
  proved require plan.can_search(@range) and @is_right(seen)
  decreases (plan.finest.size, 2, 0)

  claim if fails Finished(done) {
    may_answer(seen, old @max_steps, done.answer)
  } else {
    @is_right(seen)
  }

  claim never panics except ["deep recursion"]
  claim terminates

  if @tries_left > 1 { @tries_left -= 1 } else { @take_turn(plan, readings) }
}

fn Walk.take_turn(edit self, plan: Plan, readings: [Int]) fails Finished {
  spec seen = plan.observation(readings, old @range)
  proved require plan.can_search(@range) and @is_right(seen)
  decreases (plan.finest.size, 1, 0)

  claim if fails Finished(done) {
    may_answer(seen, old @max_steps, done.answer)
  } else {
    @is_right(seen)
  }

  claim never panics except ["deep recursion"]
  claim terminates

  @tries_left = tries_for_a_sensor * plan.sensors.size
  @step(plan.sensors, readings)
  if @max_steps == @steps { fail Finished { answer: :ambiguous } }

  // The finest sensors' searches start again each time that the steps double, and go twice as far.
  if @steps.count_ones() == 1 and plan.finest_conflict(readings, @range, @steps / finest_share) {
    fail Finished { answer: :conflict }
  }
}

// Goes past the run of values that fit in each sensor's next window, or else to the last of those
// windows to begin.
fn Walk.step(edit self, sensors: [Sensor], readings: [Int]) fails Finished {
  spec seen = Observation { sensors, range: old @range, readings }
  proved require @is_right(seen)

  claim if fails Finished(done) { seen.has_answer(done.answer) } else { @is_right(seen) }
  claim never panics

  if @steps < sensors.size and pairs.find_earlier(sensors, @range, readings, @steps) is not none {
    fail Finished { answer: :conflict }
  }

  @steps += 1
  part = next_part(sensors, @range, readings, @next)
  if part.low <= part.high {
    prove if @answer is :within(found) { seen.fits(found.high) and seen.is_ambiguous() }
    @answer = if @answer is :conflict { :within(part) } else { :ambiguous }
  }

  @next = max(part.low, part.high + 1)
  if @next > @range.high or @answer is :ambiguous { fail Finished { answer: @answer } }
}

// The values from `start` up that are in each sensor's next window. If none are, low is above high.
fn next_part(sensors: [Sensor], range: Range, readings: [Int], start: Int) -> Range {
  spec seen = Observation { sensors, range, readings }
  proved require rules.is_valid_setup(sensors, range) and readings.size == sensors.size
  proved require range.low <= start <= range.high

  claim is_next_part(seen, start, result, sensors.size)
  claim never panics

  var part = Range { low: start, high: range.high }
  for i, sensor in sensors {
    // The sensors before this one allow all of the part.
    invariant is_next_part(seen, start, part, i)

    if has_gaps(sensor) {
      part = intersection(part, next_window(sensor, readings[i], start))
    }
  }

  part
}
