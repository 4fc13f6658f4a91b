// The rules, written the slow and obvious way. Nothing here calls the package's code.
import ../unfold { Answer, Range, Sensor }

// Whether a sensor could give this reading for this true value.
pub fn fits(sensor: Sensor, reading: Int, value: Int) -> Bool {
  error = (i128(reading) - value).floor_mod(sensor.period)
  error <= sensor.tolerance or sensor.period - error <= sensor.tolerance
}

pub fn fits_all(sensors: [Sensor], readings: [Int], value: Int) -> Bool {
  sensors.size.all_below(i => fits(sensors[i], readings[i], value))
}

// Tries every value in the range.
pub fn resolve_by_values(sensors: [Sensor], range: Range, readings: [Int]) -> Answer {
  var values = List<Int>()
  for value in range.low..=range.high {
    if fits_all(sensors, readings, value) { values.push(value) }
  }

  if values.is_empty() { return :conflict }
  found = Range { low: values[0], high: values[values.size - 1] }
  if values.size == found.high - found.low + 1 { :within(found) } else { :ambiguous }
}

// Goes through every window of the sensor with the longest period, and within those, through every
// window of the others. It takes numbers of any size, if they don't wrap too often.
pub fn candidates(sensors: [Sensor], range: Range, readings: [Int]) -> List<Range> {
  var parts: List<Range> = [range]
  for i in List.filled_by(sensors.size, i => i).sorted_by(i => -sensors[i].period) {
    parts = parts.flat_map(part => parts_that_fit(sensors[i], readings[i], part))
  }

  parts
}

pub fn resolve_by_windows(sensors: [Sensor], range: Range, readings: [Int]) -> Answer {
  match candidates(sensors, range, readings) {
    [] => :conflict
    [only] => :within(only)
    else => :ambiguous
  }
}

// A set is missing if any of its readings is exactly the marker. Any other is resolved as usual.
pub fn resolve_with_marker(
  sensors: [Sensor],
  range: Range,
  marker: Int?,
  readings: [Int],
) -> Answer {
  for reading in readings {
    if marker == reading { return :missing }
  }

  resolve_by_windows(sensors, range, readings)
}

// An ambiguous set is chosen if just one candidate is near. A guess that's the marker is no guess.
pub fn resolve_with_guess(
  sensors: [Sensor],
  range: Range,
  marker: Int?,
  readings: [Int],
  guess: Int,
  spread: Int,
) -> Answer {
  answer = resolve_with_marker(sensors, range, marker, readings)
  if answer is :ambiguous and marker != guess {
    near = candidates(sensors, range, readings).filter(run => {
      (i128(guess) - guess.clamp(run.low, run.high)).abs() <= spread
    })

    if near is [only] { return :chosen(only) }
  }

  answer
}

// Every sensor that could be the suspect: the readings conflict, and the others fit without it.
pub fn suspects(sensors: [Sensor], range: Range, marker: Int?, readings: [Int]) -> List<Int> {
  if resolve_with_marker(sensors, range, marker, readings) is not :conflict { return [] }

  List.filled_by(sensors.size, i => i).filter(i => {
    others = sensors[..i] + sensors[i + 1..]
    not candidates(others, range, readings[..i] + readings[i + 1..]).is_empty()
  })
}

// Goes through the same windows from the bottom up, and stops at the second answer. It gives up
// after `max_windows`, so it takes any range. Each sensor has to rule out some values.
pub fn resolve_if_easy(
  sensors: [Sensor],
  range: Range,
  readings: [Int],
  max_windows: Size,
) -> Answer? {
  order = List.filled_by(sensors.size, i => i).sorted_by(i => -sensors[i].period)
  var answer = Answer.conflict
  var pending: List<(Range, Int)> = [(range, 0)]  // Each part, and how many sensors it has passed.
  for _ in 0..max_windows {
    (part, passed) = pending.pop() else return answer
    if passed == sensors.size {
      if answer is not :conflict { return :ambiguous }
      answer = :within(part)
      continue
    }

    i = order[passed]
    bottom = Range { low: part.low, high: min(part.high, part.low + 2 * sensors[i].period) }
    first = parts_that_fit(sensors[i], readings[i], bottom).first() else continue
    pending.push((Range { low: first.high + 1, high: part.high }, passed))
    pending.push((first, passed + 1))
  }

  none
}

fn parts_that_fit(sensor: Sensor, reading: Int, range: Range) -> List<Range> {
  if 2 * sensor.tolerance + 1 >= sensor.period { return [range] }

  var parts = List<Range>()
  var center = reading + (i128(range.low) - reading).floor_div(sensor.period) * sensor.period
  while center - sensor.tolerance <= range.high {
    low = max(center - sensor.tolerance, i128(range.low))
    high = min(center + sensor.tolerance, i128(range.high))
    if low <= high { parts.push(Range { low: Int(low), high: Int(high) }) }
    center += sensor.period
  }

  parts
}

fn all_sets(sensors: [Sensor]) -> List<List<Int>> {
  var sets: List<List<Int>> = [[]]
  for sensor in sensors {
    sets = sets.flat_map(set => List.filled_by(sensor.period, reading => set + [reading]))
  }

  sets
}

// Tries every set of readings.
pub fn can_be_ambiguous(sensors: [Sensor], range: Range) -> Bool {
  all_sets(sensors).any(readings => resolve_by_windows(sensors, range, readings) is :ambiguous)
}

// Tries every set of readings, and every guess between two of its candidates. The limit is one
// short of the smallest spread that reaches both.
pub fn spread_limit(sensors: [Sensor], range: Range) -> Int? {
  var too_large = List<Int>()
  for readings in all_sets(sensors) {
    runs = candidates(sensors, range, readings)
    for i in 1..runs.size {
      (below, above) = (runs[i - 1].high, runs[i].low)
      for guess in below..=above { too_large.push(max(guess - below, above - guess)) }
    }
  }

  (try too_large.min()) - 1
}

// Looks for ambiguous readings among a few suspects, so it takes periods of any size. Two answers
// are closest if some sensor sees one at the top of a window, and the other at the bottom of a
// later one. So put the first at the bottom of the range, and have each sensor read halfway between
// them.
pub fn find_ambiguous_readings(sensors: [Sensor], range: Range) -> List<Int>? {
  for sensor in sensors {
    var distance = sensor.period - 2 * sensor.tolerance
    while distance <= range.high - range.low {
      readings = sensors.map(other => {
        range.low + ((distance + 2 * other.tolerance).floor_mod(other.period) / 2 - other.tolerance)
      })

      if fits_all(sensors, readings, range.low)
          and fits_all(sensors, readings, range.low + distance)
          and resolve_by_windows(sensors, range, readings) is :ambiguous {
        return readings
      }

      distance += sensor.period
    }
  }

  none
}
