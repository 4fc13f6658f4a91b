import random
import ./tests/plain
import ./tests/setups { pick, widest_range }

test "two readings fit just when the plain version finds a value" (seed: u64) {
  var rng = random.new(seed)
  for bits in [2, 4, 6, 10, 28, 40, 53, 60].repeat(4) {
    sensors = List.filled_by(2, _ => {
      period = pick(edit rng, 1 << (bits - 1), 1 << bits)
      Sensor { period, tolerance: pick(edit rng, 0, period >> rng.below(12)) }
    })

    span = rng.below(1 << min(bits + rng.below(8), 61))
    low = pick(edit rng, -max_magnitude, max_magnitude - span)
    range = Range { low, high: low + span }
    readings = sensors.map(_ => Int.wrap(rng.next()))
    expect both_fit(sensors, range, readings, 0, 1)
      == not plain.candidates(sensors, range, readings).is_empty()
  }
}

// Neighbors in the Fibonacci sequence take Euclid's algorithm the longest.
test "the one value that fits is found at either end of the widest range" {
  sensors = unfold.with_tolerance([420_196_140_727_489_673, 679_891_637_638_612_258], 0)
  value = each(widest_range.low, widest_range.high)
  expect both_fit(sensors, widest_range, [value, value], 0, 1)
  expect not both_fit(
    sensors,
    Range { low: widest_range.low + 1, high: widest_range.high - 1 },
    [value, value],
    0,
    1,
  )
}
