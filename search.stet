// Finds the values that fit a set of readings.
//
// One reading allows a window of values that repeats every period, with a gap between repeats. An
// answer is where one window from each sensor overlaps all the others, so any two answers have a
// gap between them. The search takes each window of one sensor that touches the range, and narrows
// it by each other sensor in turn.

import ./unfold { Answer, Range, Sensor }

// What the search knows of a sensor. `index` is the position of its reading.
type Source { index: Size, period: Int, tolerance: Int }

pub type Plan { range: Range, base: Source, checks: List<Source> }

// A window's last value minus its first.
fn Source.width(self) -> Int { 2 * @tolerance }

// How far it is from `value` to the end of the first window that doesn't end before it.
fn Source.distance_to_end(self, readings: [Int], value: Int) -> Int {
  (readings[@index].floor_mod(@period) + @tolerance - value).floor_mod(@period)
}

// Returns none if no sensor can rule out any value.
pub fn prepare(sensors: [Sensor], range: Range) -> Plan? {
  var sources = List<Source>()
  for index, sensor in sensors {
    // Windows that leave no gap allow every value, and aren't separate answers.
    if sensor.tolerance < sensor.period / 2 {
      sources.push(Source { index, period: sensor.period, tolerance: sensor.tolerance })
    }
  }

  // Starting from the narrowest window means that it overlaps at most two of any other sensor's.
  sources.sort_by(source => (source.tolerance, -source.period))
  base = try sources.first()
  Plan { range, base, checks: sources[1..] }
}

pub fn Plan.resolve(self, readings: [Int]) -> Answer {
  var answer = Answer.conflict
  var end = @range.low + @base.distance_to_end(readings, @range.low)
  while end - @base.width() <= @range.high and answer is not :ambiguous {
    window = Range { low: max(end - @base.width(), @range.low), high: min(end, @range.high) }
    check(@checks, readings, window, edit answer)
    end += @base.period
  }

  answer
}

// Adds to `answer` each part of the window that passes all the checks.
fn check(checks: [Source], readings: [Int], window: Range, edit answer: Answer) {
  source = checks.first() else {
    answer = if answer is :conflict { :within(window) } else { :ambiguous }
    return
  }

  var end = window.low + source.distance_to_end(readings, window.low)
  while end - source.width() <= window.high and answer is not :ambiguous {
    overlap = Range { low: max(end - source.width(), window.low), high: min(end, window.high) }
    check(checks[1..], readings, overlap, edit answer)
    end += source.period
  }
}
