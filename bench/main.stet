// Times several kinds of sensors, each at its noise limit, on about as many sets of readings as a
// radar takes in one sweep. It fails if any answer misses the true value.
import random
import ../unfold { Range, Unfolder, max_magnitude }

const sets = 500_000
const rounds = 5

data MissedValues { count: Int }

fn count_found(unfolder: Unfolder, values: [Int], readings: [Int]) -> Int {
  size = unfolder.sensors.size
  var found = 0
  for i, value in values {
    if unfolder.resolve(readings[i * size..(i + 1) * size]) is :within(range) {
      found += Int(range.low <= value <= range.high)
    }
  }

  found
}

fn time(name: Str, periods: [Int], reach: Int) {
  range = Range { low: -reach, high: reach }
  study_start = Clock.monotonic()
  limit = unfold.noise_limit(periods, range) else panic("these periods cover the range")
  unfolder = Unfolder.new(unfold.with_tolerance(periods, limit), range)
  study_time = Clock.monotonic() - study_start

  var rng = random.new(1)
  values = List.filled_by(sets, _ => rng.below(2 * reach + 1) - reach)
  readings = values.flat_map(value => {
    periods.map(period => (value + rng.below(2 * limit + 1) - limit).floor_mod(period))
  })

  var best = F64.infinity()
  for _ in 0..rounds {
    start = Clock.monotonic()
    found = count_found(unfolder, values, readings)
    best = min(best, (Clock.monotonic() - start).float_seconds())
    if found < sets { fail MissedValues { count: sets - found } }
  }

  each_set = (best * 1e9 / F64(sets)).to_fixed(1)
  Console.print(
    "{name.pad_end(28)} {each_set.pad_start(7)} ns a set, limit {limit} in {study_time}"
  )
}

fn main() {
  time("radar, 3:4", [2400, 3200], 4500)
  time("radar, 3:4:5", [1200, 1600, 2000], 9000)
  time("radar, 3 unrelated periods", [1327, 1619, 2003], 6000)
  time(
    "3 sensors, widest range",
    [1_000_003, 1_000_033, 1_000_037].map(n => 201 * n),
    max_magnitude,
  )
  time(
    "8 sensors, widest range",
    [83, 89, 97, 101, 103, 107, 109, 113].map(n => 1001 * n),
    max_magnitude,
  )
  time("2 unrelated, 2,000 wraps", [1_000_003, 618_041], 1_000_000_000)
}
