// A weather radar that measures the wind with three pulse rates. Speeds are in cm/s.
import ../unfold { Answer, Range, Unfolder }

fn describe(answer: Answer) -> Text {
  match answer {
    :within(speeds) => "the wind is from {speeds.low} to {speeds.high} cm/s"
    :ambiguous => "they fit separate speeds"
    :conflict => "no speed fits them"
    :missing => "a reading is missing"
    :chosen(speeds) => "the guess chooses a wind from {speeds.low} to {speeds.high} cm/s"
  }
}

fn report(radar: Unfolder, readings: [Int]) {
  Console.print("  {readings}: {describe(radar.resolve(readings))}")
}

fn report_suspect(rig: Unfolder, readings: [Int]) {
  report(rig, readings)
  if rig.suspect(readings) is some(sensor) { Console.print("    The suspect is sensor {sensor}.") }
}

fn main() {
  // A radar that reads up to 6 m/s either way wraps around every 12 m/s.
  periods = [1200, 1600, 2000]
  winds = Range { low: -9000, high: 9000 }
  limit = unfold.noise_limit(periods, winds) else panic("these periods cover the range")
  Console.print("Errors of up to {limit} cm/s are never ambiguous.")

  Console.print("Allowing for errors of 60 cm/s:")
  radar = Unfolder.new(unfold.with_tolerance(periods, 60), winds)
  report(radar, [-55, -139, 745])  // The true speed is 4,700.
  report(radar, [-130, 720, 715])  // The true speed is -7,300.
  report(radar, [-55, -139, 945])  // The third reading is 245 off.

  Console.print("Allowing for errors of 150 cm/s:")
  noisy_radar = Unfolder.new(unfold.with_tolerance(periods, 150), winds)
  report(noisy_radar, [-55, -139, 745])
  report(noisy_radar, [-55, -139, 845])

  Console.print("With a forecast of 4000 cm/s, give or take 1500:")
  readings = [-55, -139, 845]
  Console.print("  {readings}: {describe(noisy_radar.resolve_with_guess(readings, 4000, 1500))}")

  // The radar's files have this number where a gate gave no echo. No sensor can read it.
  no_echo = -32_768
  Console.print("Allowing for errors of 60 cm/s, with {no_echo} as the marker for missing data:")
  marked_radar = Unfolder.new(unfold.with_tolerance(periods, 60), winds, marker: no_echo)
  report(marked_radar, [-55, -139, 745])
  report(marked_radar, [-55, no_echo, 745])

  // It takes spare sensors to tell which one is wrong.
  Console.print("With five sensors, allowing for errors of 90 cm/s:")
  sensors = unfold.with_tolerance([1200, 1600, 2000, 2800, 4400], 90)
  rig = Unfolder.new(sensors, Range { low: -6000, high: 6000 })
  report_suspect(rig, [-90, -120, 705, -880, 290])
  report_suspect(rig, [-90, -120, 100, -880, 290])  // The third reading is junk.
}
