// Lemmas about phases, for any number of bits. A phase counts up to `whole` in one turn.

import ./multiples

// Which of `count` equal parts of a turn the phase is in.
pub spec fn part_of(phase: Int, count: Int, whole: Int) -> Int {
  if whole > 0 { phase * count / whole } else { 0 }
}

// `unwrapped` stands for `distance` units, and is less than a unit ahead of that.
pub spec fn stands_for(unwrapped: Int, distance: Int, period: Int, whole: Int) -> Bool {
  0 <= unwrapped * period - distance * whole < whole
}

// Wrapping a phase drops just the whole periods.
pub proof fn gives_remainder(unwrapped: Int, distance: Int, period: Int, whole: Int) {
  require period > 0, whole > 0, stands_for(unwrapped, distance, period, whole)

  claim part_of(unwrapped.floor_mod(whole), period, whole) == distance.floor_mod(period)

  turns = unwrapped.floor_div(whole)
  phase = unwrapped.floor_mod(whole)
  rest = distance - turns * period
  error = unwrapped * period - distance * whole
  multiples.divide(phase * period, whole, rest, error)
}

// If a whole unit lies in one sector, then so does any phase in that unit.
pub proof fn gives_sector(
  phase: Int,
  distance: Int,
  period: Int,
  sectors: Int,
  sector: Int,
  whole: Int,
) {
  require period > 0, sectors > 0, 0 <= phase < whole
  require part_of(phase, period, whole) == distance.floor_mod(period)
  require sector * period <= distance * sectors, (distance + 1) * sectors <= (sector + 1) * period

  claim (part_of(phase, sectors, whole) - sector) % sectors == 0

  turns = distance.floor_div(period)
  found = sector - turns * sectors
  multiples.divide(phase * sectors, whole, found, phase * sectors - found * whole)
}

// The phase is `number` steps around a cycle, plus at most `slack / whole` of a step.
pub spec fn points_at(phase: Int, number: Int, cycle: Int, slack: Int, whole: Int) -> Bool {
  opaque

  cycle > 0 and whole > 0 and (phase * cycle - number * whole).floor_mod(cycle * whole) <= slack
}

// `weight` is the phase of `steps` steps, rounded up.
pub proof fn adds_weight(
  phase: Int,
  number: Int,
  cycle: Int,
  slack: Int,
  whole: Int,
  times: Int,
  weight: Int,
  steps: Int,
  next: Int,
  more_slack: Int,
) {
  require cycle > 0, whole > 0, points_at(phase, number, cycle, slack, whole), times >= 0
  require 0 < weight * cycle - steps * whole <= cycle
  require (number + times * steps - next) % cycle == 0, slack + times * cycle <= more_slack < whole

  claim points_at((phase + times * weight).floor_mod(whole), next, cycle, more_slack, whole)

  sum = (phase + times * weight).floor_mod(whole)
  error = (phase * cycle - number * whole).floor_mod(cycle * whole)
  turns = (phase * cycle - number * whole).floor_div(cycle * whole)
  dropped = (phase + times * weight).floor_div(whole)
  cycles = (number + times * steps - next) / cycle
  added = times * (weight * cycle - steps * whole)
  multiples.divide(
    sum * cycle - next * whole,
    cycle * whole,
    turns - dropped + cycles,
    error + added,
  )
}

pub proof fn gives_number(phase: Int, number: Int, cycle: Int, slack: Int, whole: Int) {
  require cycle > 0,
    points_at(phase, number, cycle, slack, whole),
    slack < whole,
    0 <= phase < whole

  claim part_of(phase, cycle, whole) == number.floor_mod(cycle)

  turns = (phase * cycle - number * whole).floor_div(cycle * whole)
  gives_remainder(phase - turns * whole, number, cycle, whole)
}

pub proof fn part_is_in_range(phase: Int, count: Int, whole: Int) {
  require 0 <= phase < whole, count > 0

  claim 0 <= part_of(phase, count, whole) < count
}
