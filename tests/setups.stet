// Makes setups and readings like a radar's, at any scale.
import random
import ../unfold { Range, Sensor, Unfolder, max_magnitude, with_tolerance }
import ./plain

pub const widest_range = Range { low: -max_magnitude, high: max_magnitude }

// These times are in nanoseconds.
pub const minute = 60 * 1_000_000_000
pub const hour = 60 * minute
pub const day = 24 * hour

// With errors of 1, values that are one period apart already read alike.

// README's radar, whose noise limit is 99.
pub fn example_radar(tolerance: Int, marker: Int? = none) -> Unfolder {
  Unfolder.new(with_tolerance([1200, 1600, 2000], tolerance), either_way(9000), marker)
}

// A radar that's past its noise limit, but still gets vectors.
pub fn noisy_pair() -> Unfolder {
  Unfolder.new(with_tolerance([2400, 3200], 300), either_way(4799))
}

// The three radars of bench/scans.stet, by how their periods compare.
pub type Radar = three_four | three_four_five | unrelated

pub fn radar(kind: Radar) -> Unfolder {
  (sensors, reach) = match kind {
    :three_four => (with_tolerance([2400, 3200], 150), 4500)
    :three_four_five =>
      ([1200, 1600, 2000].map(period => Sensor { period, tolerance: period / 20 }), 9000)
    :unrelated => (with_tolerance([1327, 1619, 2003], 60), 6000)
  }

  Unfolder.new(sensors, either_way(reach))
}

fn either_way(reach: Int) -> Range { Range { low: -reach, high: reach } }

pub fn with_marker(unfolder: Unfolder, marker: Int?) -> Unfolder {
  Unfolder.new(unfolder.sensors, unfolder.range, marker)
}

// Half the time this returns one of the ends, where mistakes are likeliest.
pub fn pick(edit rng: random.Rng, low: Int, high: Int) -> Int {
  match rng.below(4) {
    0 => low
    1 => high
    else => low + rng.below(high - low + 1)
  }
}

pub fn gaussian(edit rng: random.Rng, deviation: F64) -> Int {
  (rng.normal() * deviation).round().to_int() else panic("the error is finite")
}

// The periods are at or near multiples of one factor, and at most `max_period`. The range wraps a
// few dozen times at most, and stays within `max_value` of 0.
pub fn near_multiples(edit rng: random.Rng, max_period: Int, max_value: Int) -> Unfolder {
  factor = pick(edit rng, 2, max(max_period / 8, 2))
  sensors = List.filled_by(2 + rng.below(3), _ => {
    stray = rng.between(-factor / 2, factor / 2) >> rng.below(12)
    period = (factor * pick(edit rng, 2, 8) + Int(rng.chance(0.6)) * stray).clamp(2, max_period)
    Sensor { period, tolerance: pick(edit rng, 0, factor >> (2 + rng.below(4))) }
  })

  span = rng.below(min(factor << rng.between(3, 7), 2 * max_value) + 1)
  low = pick(edit rng, -max_value, max_value - span)
  Unfolder.new(sensors, Range { low, high: low + span })
}

// Makes sensors of any size and any noise. Some have nearly the same period as the one before.
pub fn mixed_sensors(edit rng: random.Rng, count: Size) -> List<Sensor> {
  var sensors = List<Sensor>()
  for _ in 0..count {
    period = if sensors.last() is some(last) and rng.chance(0.4) {
      max(last.period + rng.between(-3, 3), 2)
    } else {
      2 + rng.below(1 << rng.between(1, 56))
    }

    sensors.push(Sensor { period, tolerance: rng.below(period / 2) >> rng.below(8) })
  }

  sensors
}

// Readings of `value` whose errors are within tolerance, and often at it. Half are negative.
pub fn honest_readings(edit rng: random.Rng, sensors: [Sensor], value: Int) -> List<Int> {
  sensors.map(sensor => {
    error = pick(edit rng, -sensor.tolerance, sensor.tolerance)
    (value + error).floor_mod(sensor.period) - sensor.period * rng.below(2)
  })
}

// The same sensors and readings in another order. `old_places` says where each one came from.
pub data Shuffled { unfolder: Unfolder, readings: List<Int>, old_places: List<Int> }

pub fn shuffled(edit rng: random.Rng, unfolder: Unfolder, readings: [Int]) -> Shuffled {
  var order = List.filled_by(readings.size, i => i)
  rng.shuffle(edit order)
  Shuffled {
    unfolder: Unfolder.new(order.map(i => unfolder.sensors[i]), unfolder.range, unfolder.marker),
    readings: order.map(i => readings[i]),
    old_places: order,
  }
}

// Signed readings of a value in or just outside the range. Errors are often at their tolerance,
// and some are just past it or only noise.
pub fn readings(edit rng: random.Rng, unfolder: Unfolder) -> List<Int> {
  value = pick(edit rng, unfolder.range.low, unfolder.range.high) + rng.between(-1, 1)
  is_noise = rng.chance(0.2)
  unfolder.sensors.map(sensor => {
    worst = if is_noise { sensor.period } else { sensor.tolerance + Int(rng.chance(0.1)) }
    error = if is_noise { rng.below(worst) } else { pick(edit rng, -worst, worst) }
    (value + error + sensor.period / 2).floor_mod(sensor.period) - sensor.period / 2
  })
}

// Some of these just fit in the 16-bit lanes of a vector, and some just don't.
pub fn near_short_limits(edit rng: random.Rng) -> Unfolder {
  max_period = 1 << [5, 8, 11, 12, 14, 15][rng.below(6)]
  max_value = [16_000, 32_766, 32_767, 32_768, 40_000][rng.below(5)]
  near_multiples(edit rng, max_period, max_value)
}

// Some of these just fit in an i16, and some just don't.
pub fn some_marker(edit rng: random.Rng) -> Int {
  [-32_769, -32_768, 0, rng.between(-32_768, 32_767), 32_767, 32_768][rng.below(6)]
}

// One set in ten has a reading from anywhere in an i16, often a marker for missing data. If the
// unfolder names a marker, half of the sets also get its low 16 bits, or a number next to those.
pub fn sweep(edit rng: random.Rng, unfolder: Unfolder, count: Size) -> List<List<Int>> {
  var sets = List.filled_by(count, _ => readings(edit rng, unfolder))
  for edit set in sets {
    if rng.chance(0.1) { set[rng.below(set.size)] = pick(edit rng, -32_768, 32_767) }
    if unfolder.marker is some(marker) and rng.chance(0.5) {
      set[rng.below(set.size)] = i16.wrap(marker + [0, 0, -1, 1][rng.below(4)])
    }
  }

  sets
}

// Makes some of the sensors far noisier, and may drop some, so that readings are often ambiguous.
pub fn degraded(edit rng: random.Rng, setup: Unfolder) -> Unfolder {
  sensors = setup.sensors.first_items(rng.between(1, 6)).map(sensor => {
    Sensor { ..sensor, tolerance: pick(edit rng, 0, sensor.period >> rng.between(1, 4)) }
  })

  Unfolder.new(sensors, setup.range)
}

// Most of these are up to a period or two. The others are at the limits of 16 or 64 bits.
pub fn some_spread(edit rng: random.Rng, unfolder: Unfolder) -> Int {
  if rng.chance(0.8) {
    return pick(edit rng, 0, (2 * unfolder.sensors[0].period) >> rng.below(4))
  }

  [32_767, 32_768, 50_000, 65_535, 65_536, Int.max_value()][rng.below(6)]
}

// Most of these leave one end of a candidate just within the spread, or just outside it.
pub fn some_guess(edit rng: random.Rng, unfolder: Unfolder, readings: [Int], spread: Int) -> Int {
  run = rng.choice(plain.candidates(unfolder.sensors, unfolder.range, readings)) else unfolder.range
  match rng.below(3) {
    0 => (run.low - rng.below(2)).saturating_sub(spread)
    1 => (run.high + rng.below(2)).saturating_add(spread)
    else => pick(edit rng, unfolder.range.low, unfolder.range.high)
  }
}

// Half of these name a marker.
pub fn ambiguous_near_short_limits(edit rng: random.Rng) -> Unfolder {
  unfolder = degraded(edit rng, near_short_limits(edit rng))
  if rng.chance(0.5) { with_marker(unfolder, some_marker(edit rng)) } else { unfolder }
}

// A guess for each set. If the unfolder names a marker, a fifth of them are its low 16 bits.
pub fn guesses(
  edit rng: random.Rng,
  unfolder: Unfolder,
  sets: [List<Int>],
  spread: Int,
) -> List<i16> {
  sets.map(set => {
    if unfolder.marker is some(marker) and rng.chance(0.2) { return i16.wrap(marker) }
    i16(some_guess(edit rng, unfolder, set, spread).clamp(-32_768, 32_767))
  })
}
