// Tries markers for missing data.
import random
import ../unfold { Answer, Range, Unfolder, with_tolerance }
import ./expectations { within }
import ./plain
import ./setups { example_radar }

// Tries the set alone, and in a sweep that's long enough for vectors.
fn expect_both_ways(unfolder: Unfolder, readings: [Int], expected: Answer) {
  expect unfolder.resolve(readings) == expected

  var answers = List<Answer?>.filled(70, none)
  sweep = readings.map(reading => i16(reading)).repeat(answers.size)
  unfolder.resolve_all(sweep, edit answers, answer => some(answer))
  expect answers.all(answer => answer == expected)
}

test "a set of markers is missing only if the marker is named" {
  expect_both_ways(example_radar(60, marker: -32_768), [-32_768, -32_768, -32_768], :missing)
  expect_both_ways(example_radar(60), [-32_768, -32_768, -32_768], within(-8828, -8708))
}

test "one marker makes a set missing, whatever the other readings say" {
  expect_both_ways(example_radar(60, marker: -32_768), [-55, -32_768, 745], :missing)
  expect_both_ways(example_radar(60), [-55, -32_768, 745], within(-7228, -7195))
  expect_both_ways(example_radar(60, marker: -32_768), [-32_768, -139, 745], :missing)
  expect_both_ways(example_radar(60), [-32_768, -139, 745], :conflict)
}

test "a set without the marker keeps its answer" {
  expect_both_ways(example_radar(60, marker: -32_768), [-55, -139, 745], within(4685, 4721))
  expect_both_ways(example_radar(60, marker: -32_768), [-55, -139, 545], :conflict)
}

test "a reading that's whole periods from the marker is an ordinary one" {
  expect_both_ways(
    example_radar(60, marker: -32_768),
    [-31_568, -31_168, -30_768],
    within(-8828, -8708),
  )
}

test "a marker that doesn't fit in 16 bits equals no 16-bit reading" {
  marker = each(32_768, -32_769, 65_536, Int.min_value(), Int.max_value())
  expect example_radar(60, marker).resolve([marker, marker, marker]) == :missing
  expect_both_ways(example_radar(60, marker), [-32_768, -32_768, -32_768], within(-8828, -8708))

  // These are what the markers would wrap or clamp to.
  for reading in [-1, 0, 32_767] {
    readings = [reading, reading, reading]
    expect_both_ways(example_radar(60, marker), readings, example_radar(60).resolve(readings))
  }
}

test "a marker may be a reading that a sensor could give" {
  expect_both_ways(example_radar(60, marker: 0), [0, 0, 0], :missing)
  expect_both_ways(example_radar(60, marker: 0), [1200, 1600, 2000], within(-60, 60))
}

test "a marker counts even if its sensor rules out nothing" {
  range = Range { low: 0, high: 99 }
  alone = Unfolder.new(with_tolerance([10], 5), range, marker: -1)
  expect_both_ways(alone, [-1], :missing)
  expect_both_ways(alone, [9], within(0, 99))

  beside_another = Unfolder.new(with_tolerance([10, 200], 5), range, marker: -1)
  expect_both_ways(beside_another, [-1, 50], :missing)
  expect_both_ways(beside_another, [9, 50], within(45, 55))
}

test "any one of five sensors can make a set missing" {
  sensors = with_tolerance([1200, 1600, 2000, 2800, 4400], 90)
  unfolder = Unfolder.new(sensors, Range { low: -6000, high: 6000 }, marker: -32_768)
  var readings = List.filled(5, 100)
  expect_both_ways(unfolder, readings, within(10, 190))
  readings[each(0..5)] = -32_768
  expect_both_ways(unfolder, readings, :missing)
}

test "each set of a long sweep is missing or not in its own place" {
  sets: List<List<i16>> = [
    [-55, -139, 745],
    [-55, -32_768, 745],
    [-32_768, -139, 745],
    [-55, -139, 545],
  ]
  expected: List<Answer> = [within(4685, 4721), :missing, :missing, :conflict]
  var answers = List<Answer>.filled(100_001, :ambiguous)
  readings = List.filled_by(3 * answers.size, i => sets[i / 3 % 4][i % 3])
  example_radar(60, marker: -32_768).resolve_all(readings, edit answers, answer => answer)
  expect answers.size.all_below(i => answers[i] == expected[i % 4])
  expect answers.count(answer => answer is :missing) == 50_000
  expect answers.count(answer => answer is :conflict) == 25_000
  expect answers.last() == within(4685, 4721)
}

test "convert never sees what a missing set's readings would have said" {
  var results = List.filled(each(1, 70), false)
  readings = List<i16>.filled(3 * results.size, -32_768)
  example_radar(60, marker: -32_768).resolve_all(readings, edit results, answer => {
    if answer is not :missing { panic("a marker became a wind") }
    true
  })

  expect not results.has(false)
}

test "a marker doesn't change whether readings can be ambiguous" {
  (high, expected) = each((1100, false), (1199, true))
  unfolder = Unfolder.new(with_tolerance([300, 400], 10), Range { low: 0, high }, marker: 2)
  expect unfolder.can_be_ambiguous() == expected
}

test "sets with a marker agree with the plain version, in any order" (seed: u64) {
  var rng = random.new(seed)
  for _ in 0..10 {
    setup = setups.near_multiples(edit rng, 1 << rng.between(5, 29), 1 << 31)
    readings = setups.readings(edit rng, setup)
    i = rng.below(readings.size)
    marker = readings[i] + [0, 0, 1, setup.sensors[i].period, 1 << 32][rng.below(5)]

    other = setups.shuffled(edit rng, setups.with_marker(setup, marker), readings)
    expect other.unfolder.resolve(other.readings)
      == plain.resolve_with_marker(setup.sensors, setup.range, marker, readings)
  }
}
