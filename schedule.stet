// Interrupts a long search, to give turns to three other ways of finding its answer. Which is
// quickest depends on the readings, so the first to finish gives the answer.
//
// - The walk is quick if two answers lie near the bottom, or coarse sensors rule out the range.
// - Comparing the sensors in pairs is quick if two of them conflict by themselves. The search and
//   the walk would find that out again in each window of the others.
// - The same goes for a few fine sensors that conflict, so those are searched by themselves too.

import ./modular { Natural, Positive }
import ./pairs
import ./rules { Observation }
import ./search { Plan }
import ./unfold { Answer }
import ./walk { Walk }
import ./windows { ValidRange }

// Most searches are over before the first turn.
internal const head_start = 1000

// The search gets this many tries for each sensor between turns, so the turns add little to it.
const tries_for_a_sensor = 32

// The searches of the finest sensors share one turn for this many of ours, and add little.
const finest_share = 32

// How a search ends. A turn that ends it fails with this, to get out of the recursion.
pub type Outcome = answered(Answer) | gave_up

// An answer is always true, and only a search that has a limit gives up.
pub spec fn Outcome.is_right(self, seen: Observation, max_turns: Int?) -> Bool {
  match self {
    :answered(answer) => seen.has_answer(answer)
    :gave_up => max_turns is not none
  }
}

pub type Schedule {
  tries_left: Positive = head_start,  // Until the next turn.
  turns: Natural = 0,
  pub readonly max_turns: Int?,
  walk: Walk,
  compared: Size = 0,                   // Every two sensors before this position agree.
  finest_due: Positive = finest_share,  // The turn at which the finest are next searched.
}

// The walk goes up on each turn, so the count of turns can't overflow.
pub spec fn Schedule.is_right(self, seen: Observation) -> Bool {
  opaque

  @walk.is_right(seen) and @turns <= @walk.next - seen.range.low
}

pub fn Schedule.new(range: ValidRange, max_turns: Int?) -> Schedule {
  Schedule { max_turns, walk: Walk.new(range) }
}

// The range that's being searched.
pub inline fn Schedule.range(self) -> ValidRange { @walk.range }

// Counts one of the search's tries, and gives the others a turn if one is due.
internal inline fn Schedule.count_try(edit self, plan: Plan, readings: [Int]) fails Outcome {
  spec seen = plan.observation(readings, old @walk.range)
  proved require plan.can_search(@walk.range) and @is_right(seen)
  decreases (plan.finest.size, 2, 0)

  claim if fails Outcome(outcome) {
    outcome.is_right(seen, old @max_turns)
  } else {
    @is_right(seen)
  }

  claim never panics except ["deep recursion"]
  claim terminates

  if @tries_left > 1 { @tries_left -= 1 } else { @take_turn(plan, readings) }
}

fn Schedule.take_turn(edit self, plan: Plan, readings: [Int]) fails Outcome {
  spec seen = plan.observation(readings, old @walk.range)
  proved require plan.can_search(@walk.range) and @is_right(seen)
  decreases (plan.finest.size, 1, 0)

  claim if fails Outcome(outcome) {
    outcome.is_right(seen, old @max_turns)
  } else {
    @is_right(seen)
  }

  claim never panics except ["deep recursion"]
  claim terminates

  @tries_left = tries_for_a_sensor * plan.sensors.size
  @turns += 1

  // Each turn compares one more sensor with those before it.
  if @compared < plan.sensors.size {
    if pairs.find_earlier(plan.sensors, @walk.range, readings, @compared) is not none {
      fail :answered(:conflict)
    }

    @compared += 1
  }

  if @walk.step(plan.sensors, readings) is some(answer) { fail :answered(answer) }
  if @max_turns == @turns { fail :gave_up }

  // The finest sensors' searches start again each time that the turns double, and go twice as far.
  if @turns == @finest_due {
    if plan.finest_conflict(readings, @walk.range, @turns / finest_share) {
      fail :answered(:conflict)
    }

    @finest_due *= 2
  }
}
