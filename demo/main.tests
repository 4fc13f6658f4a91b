import system { FakeLog, FakeStdout }

test "the demo shows a limit, each kind of answer and a suspect" {
  var stdout = FakeStdout.new()
  code = with Console = edit stdout, Log = FakeLog.new() { main() }
  expect code == 0
  expect stdout.out.utf8_lossy() == """
    Errors of up to 99 cm/s are never ambiguous.
    Allowing for errors of 60 cm/s:
      [-55, -139, 745]: the wind is from 4685 to 4721 cm/s
      [-130, 720, 715]: the wind is from -7340 to -7270 cm/s
      [-55, -139, 945]: no speed fits them
    Allowing for errors of 150 cm/s:
      [-55, -139, 745]: the wind is from 4595 to 4811 cm/s
      [-55, -139, 845]: they fit separate speeds
    With a forecast of 4000 cm/s, give or take 1500:
      [-55, -139, 845]: the guess chooses a wind from 4695 to 4811 cm/s
    Allowing for errors of 60 cm/s, with -32768 as the marker for missing data:
      [-55, -139, 745]: the wind is from 4685 to 4721 cm/s
      [-55, -32768, 745]: a reading is missing
    With five sensors, allowing for errors of 90 cm/s:
      [-90, -120, 705, -880, 290]: the wind is from 4630 to 4770 cm/s
      [-90, -120, 100, -880, 290]: no speed fits them
        The suspect is sensor 2.

    """
}
