// Times a weather radar's volume scans, from several radars. Each answer becomes a point in a map
// of the wind, and the maps are added up, so that two builds can be seen to agree.
import parallel
import random
import ../unfold { Answer, Range, Sensor, Unfolder, with_tolerance }

const sweeps = 14
const rays = 720
const gates = 1000
const spread = 1500

// What a scan holds for a gate that gave no echo.
const marker: i16 = -32_768

// What a map holds for a gate that has no one speed.
const no_speed: i16 = -32_768
const many_speeds: i16 = 32_767
const no_echo: i16 = -32_767

data Radar { name: Text, sensors: List<Sensor>, max_speed: Int }

fn radars() -> List<Radar> {
  [
    Radar { name: "3:4", sensors: with_tolerance([2400, 3200], 150), max_speed: 4500 },
    Radar {
      name: "3:4:5",
      sensors: [
        Sensor { period: 1200, tolerance: 60 },
        Sensor { period: 1600, tolerance: 80 },
        Sensor { period: 2000, tolerance: 100 },
      ],
      max_speed: 9000,
    },
    Radar { name: "unrelated", sensors: with_tolerance([1327, 1619, 2003], 60), max_speed: 6000 },
  ]
}

// These are so noisy that they need guesses.
fn noisy_radars() -> List<Radar> {
  [
    Radar { name: "3:4:5", sensors: with_tolerance([1200, 1600, 2000], 250), max_speed: 9000 },
    Radar { name: "3:4", sensors: with_tolerance([2400, 3200], 300), max_speed: 4799 },
  ]
}

// The wind drifts along each ray, and a fifth of the gates hold only noise.
fn Radar.scan(self, on_wind: fn(Int)) -> List<i16> {
  var rng = random.new(1), readings = List<i16>()
  readings.reserve(sweeps * rays * gates * @sensors.size)
  for _ in 0..sweeps * rays {
    var wind = rng.between(-@max_speed, @max_speed)
    for _ in 0..gates {
      wind = (wind + rng.between(-40, 40)).clamp(-@max_speed, @max_speed)
      on_wind(wind)
      is_noise = rng.chance(0.2)
      for sensor in @sensors {
        error = if is_noise { sensor.period } else { sensor.tolerance }
        half = sensor.period / 2
        reading = (wind + rng.between(-error, error) + half).floor_mod(sensor.period) - half
        readings.push(i16(reading))
      }
    }
  }

  readings
}

// Makes half of the gates missing, at random, so that no branch can predict them.
fn Radar.drop_echoes(self, edit scan: [i16]) {
  var rng = random.new(2)
  for at in 0..scan.size by @sensors.size {
    if rng.chance(0.5) { scan[at + rng.below(@sensors.size)] = marker }
  }
}

fn speed(answer: Answer) -> i16 {
  match answer {
    :within(speeds) | :chosen(speeds) => i16((speeds.low + speeds.high) / 2)
    :ambiguous => many_speeds
    :conflict => no_speed
    :missing => no_echo
  }
}

fn Radar.unfolder(self, names_marker: Bool) -> Unfolder {
  range = Range { low: -@max_speed, high: @max_speed }
  Unfolder.new(@sensors, range, if names_marker { Int(marker) } else { none })
}

fn checksum(winds: [i16]) -> Int {
  parallel.map(winds.chunks(16 * gates).list(), part => part.sum(wind => Int(wind))).sum()
}

fn Radar.report(self, scans: Int, time: Duration, total: Int) {
  each_gate = (time.float_seconds() * 1e9 / F64(scans * sweeps * rays * gates)).to_fixed(2)
  Console.print("{@name.pad_end(10)} {each_gate.pad_start(6)} ns a gate, total {total}")
}

fn Radar.time_scans(self, scans: Int, has_missing: Bool) {
  var scan = @scan(_ => {}), winds = List<i16>.filled(rays * gates, 0)
  if has_missing { @drop_echoes(edit scan) }
  start = Clock.monotonic()
  var total = 0
  for _ in 0..scans {
    for readings in scan.chunks(scan.size / sweeps) {
      @unfolder(has_missing).resolve_all(readings, edit winds, speed)
      total += checksum(winds)
    }
  }

  @report(scans, Clock.monotonic() - start, total)
}

// A tenth of the gates have no guess, and the others have one that's within the spread.
fn Radar.time_guided_scans(self, scans: Int) {
  var rng = random.new(3), forecast = List<i16>(), winds = List<i16>.filled(rays * gates, 0)
  scan = @scan(wind => {
    forecast.push(if rng.chance(0.1) { marker } else { i16(wind + rng.between(-spread, spread)) })
  })

  start = Clock.monotonic()
  var total = 0
  for _ in 0..scans {
    for sweep in 0..sweeps {
      (readings, guesses) =
        (scan.chunk(sweep, scan.size / sweeps), forecast.chunk(sweep, winds.size))
      @unfolder(true).resolve_all_with_guesses(readings, guesses, spread, edit winds, speed)
      total += checksum(winds)
    }
  }

  @report(scans, Clock.monotonic() - start, total)
}

// The argument is the number of scans from each radar. If `missing` follows it, a marker is named,
// and half of the gates hold it. If `guesses` does, the noisy radars are timed with a forecast.
fn main() {
  scans = Env.args().first()?.to_int() else 200
  if Env.args().get(1) is some(word) and word == "guesses" {
    for radar in noisy_radars() { radar.time_guided_scans(scans) }
    return
  }

  has_missing = Env.args().get(1) is some(word) and word == "missing"
  for radar in radars() { radar.time_scans(scans, has_missing) }
}
