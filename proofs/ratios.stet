// Why the ratios and weights that a formula is made from make it sound.

part of phases

spec fn Ratio.is_reduced(self) -> Bool { @sectors >= 1 and @turns.gcd(@sectors) == 1 }

spec fn Ratio.joins(self, base: Sensor, other: Sensor, last_window: Int) -> Bool {
  error_span = 2 * (base.tolerance + other.tolerance)
  error_span < other.period
    and @is_reduced()
    and @suits(base.period, other.period, error_span, last_window)
}

spec fn Choice.suits<n>(self, sensors: [Sensor], range: Range) -> Bool {
  if @base > n or sensors.size != n + 1 or not is_small(sensors[@base]) { return false }
  base = sensors[@base]
  @last_window == (range.high - range.low + 2 * base.tolerance) / base.period
    and @cycle == cycle_of(@ratios)
    and @cycle * base.period <= max_stride
    and @repeats == @last_window / @cycle + 1
    and every i in 0..n {
      @ratios[i].joins(base, sensors[index_of_other(@base, i)], @last_window)
    }
}

// The continued fraction.

// These are one step apart in the continued fraction of `base / other`.
spec fn are_neighbors(earlier: Ratio, ratio: Ratio, base: Int, other: Int) -> Bool {
  cross = ratio.sectors * earlier.turns - ratio.turns * earlier.sectors
  earlier.sectors * base == earlier.turns * other + earlier.drift
    and ratio.sectors * base == ratio.turns * other + ratio.drift
    and 0 <= earlier.sectors <= other
    and 0 <= earlier.turns <= base + 1
    and 1 <= ratio.sectors
    and 0 <= ratio.turns
    and (cross == 1 or cross == -1)
    and (0 <= ratio.drift < -earlier.drift <= other or 0 <= -ratio.drift < earlier.drift <= other)
}

proof fn next_is_neighbor(earlier: Ratio, ratio: Ratio, base: Period, other: Period) {
  require are_neighbors(earlier, ratio, base, other), ratio.drift != 0, ratio.sectors <= other

  spec times = -earlier.drift / ratio.drift
  spec turns = earlier.turns + times * ratio.turns
  spec sectors = earlier.sectors + times * ratio.sectors
  claim 1 <= times <= max_period and ratio.turns <= base + 1
  claim 0 <= times * ratio.turns <= 1 << 57 and 1 <= times * ratio.sectors <= sectors <= other
  claim turns <= base + 1
  claim sectors * base == turns * other + earlier.drift % ratio.drift
  claim sectors * ratio.turns - turns * ratio.sectors
    == ratio.turns * earlier.sectors - ratio.sectors * earlier.turns

  prove earlier.sectors * ratio.drift - ratio.sectors * earlier.drift
    == (ratio.sectors * earlier.turns - ratio.turns * earlier.sectors) * other
  prove sectors * base == turns * other + earlier.drift % ratio.drift
}

proof fn neighbor_is_reduced(
  earlier: Ratio,
  ratio: Ratio,
  base: Period,
  other: Period,
  last_window: Windows,
) {
  require are_neighbors(earlier, ratio, base, other), ratio.sectors <= other

  claim ratio.is_reduced()
  claim -(1 << 60) <= ratio.drift * last_window <= 1 << 60
  claim 0
    <= ratio.exact_head_start(last_window)
    <= ratio.sectors * ratio.exact_head_start(last_window)
    <= 1 << 61

  if ratio.sectors * earlier.turns - ratio.turns * earlier.sectors == 1 {
    multiples.coprime(ratio.turns, -earlier.sectors, ratio.sectors, earlier.turns)
  } else {
    multiples.coprime(ratio.turns, earlier.sectors, ratio.sectors, -earlier.turns)
  }
}

// The Chinese remainder theorem.

// The least one, for numbers that a formula can hold.
spec fn common_multiple(a: Int, b: Int) -> Int {
  claim result >= a

  if 1 <= a <= max_stride and 1 <= b <= max_stride { a / a.gcd(b) * b } else { a }
}

spec fn cycle_of(ratios: [Ratio]) -> Int {
  claim result >= 1

  last = ratios.last() else return 1
  common_multiple(cycle_of(ratios[..ratios.size - 1]), last.sectors)
}

proof fn cycle_grows(ratios: [Ratio], count: Int) {
  require 0 <= count <= ratios.size
  decreases ratios.size - count

  claim cycle_of(ratios[..count]) <= cycle_of(ratios)

  if count < ratios.size { cycle_grows(ratios, count + 1) }
}

// The share takes its part of the longer cycle from the new sensor, and the rest from the others.
proof fn share_splits(cycle: Int, sectors: Int, shared: Int, undo: Int) {
  require cycle >= 1, sectors >= 1, shared >= 1, cycle % shared == 0, sectors % shared == 0
  require sectors / shared >= 1,
    0 <= undo < sectors / shared,
    (undo * (cycle / shared) - 1) % (sectors / shared) == 0

  spec share = cycle / shared * undo
  spec longer = cycle * (sectors / shared)
  claim longer == cycle / shared * sectors and 0 <= share < longer
  claim share * sectors % longer == 0 and (1 - share) * cycle % longer == 0
}

proof fn weights_extend(
  ratios: [Ratio],
  before: [Int],
  weights: [Int],
  i: Int,
  shorter: Int,
  cycle: Int,
  share: Int,
  step: Int,
) {
  require 0 <= i < ratios.size, before.size == ratios.size, weights.size == ratios.size, cycle >= 1
  require are_weights(ratios, before, i, shorter), ratios[i].sectors >= 1, share >= 0, step >= 0
  require share * ratios[i].sectors % cycle == 0, (1 - share) * shorter % cycle == 0
  require (step * ratios[i].turns - 1) % ratios[i].sectors == 0
  require every j in 0..i { weights[j] == (before[j] * (1 - share)).floor_mod(cycle) }
  require weights[i] == share * step % cycle

  claim are_weights(ratios, weights, i + 1, cycle)

  steps_scale(ratios, before, weights, i, 1 - share, cycle)
  multiples.sum(
    (weights[i] - share * step) * ratios[i].turns,
    (step * ratios[i].turns - 1) * share,
    cycle,
  )
}

proof fn steps_scale(
  ratios: [Ratio],
  before: [Int],
  weights: [Int],
  count: Int,
  factor: Int,
  cycle: Int,
) {
  require 0 <= count <= ratios.size,
    before.size == ratios.size,
    weights.size == ratios.size,
    cycle >= 1
  require every j in 0..count { weights[j] == (before[j] * factor).floor_mod(cycle) }
  decreases count

  claim (steps_of(ratios, weights, count) - steps_of(ratios, before, count) * factor) % cycle == 0

  if count > 0 {
    last = count - 1
    steps_scale(ratios, before, weights, last, factor, cycle)
  }
}
