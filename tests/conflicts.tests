// Tries conflicts that a few of the sensors have among themselves. A search through the windows of
// all the sensors runs into the tests' limit on steps.
import ../unfold { max_magnitude }
import ./expectations { Report, expect_answer, expect_suspect, up_to, within }

// Two clocks that wrap about every 2 s, in nanoseconds, and a fine one.
fn clocks(second_reading: Int) -> List<Report> {
  [(2_000_000_000, 20_000_000, 0), (2_000_000_001, 20_000_000, second_reading), (1000, 2, 0)]
}

test "two clocks that agree only outside the range conflict beside a fine one" {
  expect_answer(clocks(1_000_000_000), up_to(10.pow(18)), :conflict)
  expect_answer(clocks(0), up_to(10.pow(18)), :ambiguous)
}

test "two such sensors conflict in a range of 2^60" {
  reports: List<Report> = each(
    [(1 << 31, 1 << 26, 0), ((1 << 31) + 1, 1 << 26, 1 << 29), (1000, 2, 0)],
    [
      (3_048_244_339, 10_884_855, 1_807_261_869),
      (3_048_244_338, 253_577, 733_744_681),
      (5415, 0, 5307),
    ],
  )

  expect_answer(reports, up_to(max_magnitude), :conflict)
}

test "one of those two clocks is the suspect" {
  expect_suspect(clocks(1_000_000_000), up_to(10.pow(18)), (2_000_000_000, 20_000_000, 0))
}

test "there's no suspect if two fine sensors conflict as well" {
  reports = clocks(1_000_000_000) + [(1000, 2, 500)]
  expect_answer(reports, up_to(10.pow(18)), :conflict)
  expect_suspect(reports, up_to(10.pow(18)), none)
}

test "a conflict ends just where the range reaches a value that fits" {
  reports: List<Report> = [(200_000, 2000, 0), (200_001, 2000, 100_000), (10, 0, 0)]
  first = 19_200_198_000
  expect_answer(reports, up_to(first - 1), :conflict)
  expect_answer(reports, up_to(first), within(first, first))
  expect_answer(reports, up_to(19_200_398_000), :ambiguous)
}

// Three fine sensors and a coarse counter, in nanoseconds.
fn with_counter(first: Int, second: Int, third: Int) -> List<Report> {
  counter = (1 << 48, 3_600_000_000_000, 21_600_000_000_000)
  [(1200, 70, first), (1600, 70, second), (2000, 70, third), counter]
}

test "three fine sensors conflict beside a coarse counter, though every two agree" {
  month = 2_592_000_000_000_000
  expect_answer(with_counter(0, 133, 266), up_to(month), :conflict)
  expect_suspect(with_counter(0, 133, 266), up_to(month), (1200, 70, 0))
  expect_answer(with_counter(0, 0, 0), up_to(month), :ambiguous)
}
