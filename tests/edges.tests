// Tries sets where one more unit changes the answer, with the sensors in every order.
import ../unfold { Answer, Range }
import ./expectations {
  Report, all_orders, chosen, expect_answer, expect_suspect, readings_of, unfolder_for, up_to,
  within,
}

const winds = Range { low: -9000, high: 9000 }

// Tries the set alone, and in a sweep of 65, which is one more than a block of vectors.
fn expect_guided_answer(
  reports: [Report],
  range: Range,
  guess: i16,
  spread: Int,
  expected: Answer,
  marker: Int? = none,
) {
  for order in all_orders(reports) {
    (unfolder, readings) = (unfolder_for(order, range, marker), readings_of(order))
    expect unfolder.resolve_with_guess(readings, guess, spread) == expected

    var answers = List<Answer?>.filled(65, none)
    (sweep, guesses) = (readings.map(reading => i16(reading)).repeat(65), [guess].repeat(65))
    unfolder.resolve_all_with_guesses(sweep, guesses, spread, edit answers, answer => some(answer))
    expect answers.all(answer => answer == expected)
  }
}

test "one value fits if each error is at its own tolerance" {
  expect_answer([(1200, 60, -160), (1600, 80, -20), (2000, 100, 800)], winds, within(4700, 4700))

  one_more: List<Report> = [(1200, 60, -160), (1600, 80, -20), (2000, 100, 801)]
  expect_answer(one_more, winds, :conflict)
  expect_suspect(one_more, winds, (1200, 60, -160))
}

test "a sensor that rules out nothing doesn't cut a chosen candidate short" {
  reports: List<Report> = [(10, 2, 4), (7, 3, 6)]
  expect_guided_answer(reports, up_to(99), 40, 2, chosen(42, 46))
  expect_guided_answer(reports, up_to(99), 40, 1, :ambiguous)
}

test "if no sensor rules out anything, the whole range fits whatever the guess" {
  reports: List<Report> = [(10, 5, 4), (7, 3, 6)]
  expect_guided_answer(reports, up_to(99), 500, 0, within(0, 99))
  expect_suspect(reports, up_to(99), none)
}

// Its candidates are -255 to -244, and that range's repeats every 1200.
fn expect_of_five_sensors(guess: i16, spread: Int, expected: Answer, marker: Int? = none) {
  reports: List<Report> = [
    (200, 10, 155),
    (300, 10, 47),
    (400, 10, 150),
    (600, 10, 352),
    (1200, 10, 946),
  ]
  expect_guided_answer(reports, Range { low: -2000, high: 2000 }, guess, spread, expected, marker)
}

test "just one spread reaches one candidate and not the next" {
  expect_of_five_sensors(350, 594, chosen(-255, -244))
  expect_of_five_sensors(350, each(593, 595), :ambiguous)
}

test "a guess of -1 chooses unless it's the marker" {
  expect_of_five_sensors(-1, 500, chosen(-255, -244))
  expect_of_five_sensors(-1, 500, :ambiguous, marker: -1)
}

test "a range of one value has a suspect only if the other reading fits that value" {
  range = Range { low: 950, high: 950 }
  expect_answer([(300, 10, 57), (400, 10, 146)], range, within(950, 950))
  expect_answer([(300, 10, 61), (400, 10, each(146, 161))], range, :conflict)
  expect_suspect([(300, 10, 61), (400, 10, 146)], range, (300, 10, 61))
  expect_suspect([(300, 10, 61), (400, 10, 161)], range, none)
}

test "a sensor isn't the suspect if another allows just the same values" {
  reports: List<Report> = [(1200, 60, 100), (1600, 60, -139), (2000, 60, 745)]
  expect_answer(reports, winds, :conflict)
  expect_suspect(reports, winds, (1200, 60, 100))
  expect_answer(reports + [(1200, 60, 1300)], winds, :conflict)
  expect_suspect(reports + [(1200, 60, 1300)], winds, none)
}

test "a search finds an answer that begins at the top of the range" {
  reports: List<Report> = [
    (1_000_003, 40_000, 298_038),
    (1_299_709, 40_000, 334_699),
    (1_618_033, 40_000, 1_024_910),
    (1_999_993, 40_000, 347_789),
    (2_718_281, 40_000, 2_359_985),
  ]

  first = 7_654_281_000
  expect_answer(reports, up_to(10.pow(10)), within(first, 7_654_361_000))
  expect_answer(reports, up_to(first), within(first, first))
  expect_answer(reports, up_to(first - 1), :conflict)
}
