// Times a weather radar's volume scans, from three radars. Each answer becomes a point in a map of
// the wind, and the maps are added up, so that two builds can be seen to agree.
import random
import ../unfold { Answer, Range, Sensor, Unfolder, with_tolerance }

const sweeps = 14
const rays = 720
const gates = 1000

// What a map holds for a gate that has no one speed.
const no_speed: i16 = -32_768
const many_speeds: i16 = 32_767

data Radar { name: Text, sensors: List<Sensor>, max_speed: Int }

fn radars() -> List<Radar> {
  [
    Radar { name: "3:4", sensors: with_tolerance([2400, 3200], 150), max_speed: 4500 },
    Radar {
      name: "3:4:5",
      sensors: [
        Sensor { period: 1200, tolerance: 60 },
        Sensor { period: 1600, tolerance: 80 },
        Sensor { period: 2000, tolerance: 100 },
      ],
      max_speed: 9000,
    },
    Radar { name: "unrelated", sensors: with_tolerance([1327, 1619, 2003], 60), max_speed: 6000 },
  ]
}

// The wind drifts along each ray, and a fifth of the gates hold only noise.
fn Radar.sweep(self, edit rng: random.Rng) -> List<Int> {
  var readings = List<Int>()
  readings.reserve(rays * gates * @sensors.size)
  for _ in 0..rays {
    var wind = rng.between(-@max_speed, @max_speed)
    for _ in 0..gates {
      wind = (wind + rng.between(-40, 40)).clamp(-@max_speed, @max_speed)
      is_noise = rng.chance(0.2)
      for sensor in @sensors {
        error = if is_noise { sensor.period } else { sensor.tolerance }
        half = sensor.period / 2
        readings.push((wind + rng.between(-error, error) + half).floor_mod(sensor.period) - half)
      }
    }
  }

  readings
}

fn speed(answer: Answer) -> i16 {
  match answer {
    :within(speeds) => i16((speeds.low + speeds.high) / 2)
    :ambiguous => many_speeds
    :conflict => no_speed
  }
}

fn Radar.map_wind(self, readings: [Int], edit winds: [i16]) {
  unfolder = Unfolder.new(@sensors, Range { low: -@max_speed, high: @max_speed })
  size = @sensors.size
  for gate, edit wind in winds { wind = speed(unfolder.resolve(readings.chunk(gate, size))) }
}

// The argument is the number of scans from each radar.
fn main() {
  scans = Env.args().first()?.to_int() else 10
  var winds = List<i16>.filled(rays * gates, 0)
  for radar in radars() {
    var rng = random.new(1)
    scan = List.filled_by(sweeps, _ => radar.sweep(edit rng))

    start = Clock.monotonic()
    var total = 0
    for _ in 0..scans {
      for readings in scan {
        radar.map_wind(readings, edit winds)
        total += winds.sum(wind => Int(wind))
      }
    }

    seconds = (Clock.monotonic() - start).float_seconds()
    each_gate = (seconds * 1e9 / F64(scans * sweeps * rays * gates)).to_fixed(2)
    Console.print("{radar.name.pad_end(10)} {each_gate.pad_start(6)} ns a gate, total {total}")
  }
}
