# unfold

Recovers a large measurement from several noisy readings that wrap around, by a robust Chinese remainder method, and says how much noise it can survive.

A weather radar that reads up to 6 m/s either way reports a wind of 47 m/s as -1 m/s, since its readings repeat every 12 m/s. With two more radars that repeat every 16 and 20 m/s, the true speed can be found, even though each reading is a little off.

Add the package with `stet add DIR local/unfold`, where DIR is this folder.

```stet
import local/unfold { Range, Unfolder }

fn main() {
  // All numbers are whole, so these speeds are in cm/s.
  periods = [1200, 1600, 2000]
  winds = Range { low: -9000, high: 9000 }

  limit = unfold.noise_limit(periods, winds) else panic("the range is too long for these periods")
  Console.print("errors of up to {limit} are never ambiguous")  // 99

  // Study the sensors once, and then resolve as many sets of readings as you like.
  radar = Unfolder.new(unfold.with_tolerance(periods, 60), winds)
  match radar.resolve([-55, -139, 745]) {
    :within(speeds) => Console.print("from {speeds.low} to {speeds.high}")  // 4685 to 4721
    :ambiguous => Console.print("the readings fit separate speeds")
    :conflict => Console.print("no speed fits the readings")
    :missing => Console.print("a reading is missing")  // Only if you name a marker, as below.
  }
}
```

demo/main.stet shows each kind of answer. Build it with `stet build demo/main.stet -o tmp/demo`.

## Many sets at once

For a whole ray or sweep, call `resolve_all`, which is dozens of times quicker than a loop over `resolve`. It takes 16-bit readings, one set after another, and stores what your function makes of each answer.

Radar files mark a gate that gave no echo with a number such as -32768. Name that marker, or it's taken as a reading: the radar above turns three of them into a wind of -87.68 m/s.

```stet
// readings has three numbers for each gate, and winds has one.
fn map_wind(readings: [i16], edit winds: [i16]) {
  sensors = unfold.with_tolerance([1200, 1600, 2000], 60)
  radar = Unfolder.new(sensors, Range { low: -9000, high: 9000 }, marker: -32_768)
  radar.resolve_all(readings, edit winds, answer => match answer {
    :within(speeds) => i16((speeds.low + speeds.high) / 2)
    :ambiguous => i16.max_value()
    :conflict => i16.max_value() - 1
    :missing => i16.min_value()
  })
}
```

## Calls

| Call | What it does |
|-|-|
| `Unfolder.new(sensors, range)` | Studies a list of `Sensor { period, tolerance }`. Each may have its own tolerance. |
| `Unfolder.new(sensors, range, marker: m)` | Does the same, and takes any sensor's reading that equals `m` as missing. |
| `with_tolerance(periods, tolerance)` | Makes such a list, with one tolerance for all. |
| `unfolder.resolve(readings)` | Takes one reading for each sensor, in their order, and returns an `Answer`. |
| `unfolder.resolve_all(readings, edit results, convert)` | Stores `convert(answer)` for each set of readings. A long list is shared among the cores, and `STET_CORES` limits those. |
| `unfolder.can_be_ambiguous()` | Says whether any readings at all would be ambiguous. |
| `noise_limit(periods, range)` | Returns the largest tolerance up to which no readings are ambiguous, or none if even exact readings can be. It stays under half the shortest period. |

A value *fits* if it's in the range, and within each sensor's tolerance of its reading, give or take whole periods.

| Answer | Meaning |
|-|-|
| `:within(range)` | Exactly these values fit, both ends included. |
| `:ambiguous` | Two values fit, and one between them doesn't. |
| `:conflict` | No value fits. Some error is past its tolerance, or the true value is out of range. |
| `:missing` | A reading equals the marker. This comes before the other three, whatever the other readings say. |

- **Periods** are from 2 to 2^60, and needn't be coprime or share a factor. A range's ends are within 2^60 of 0. `Unfolder.new` and `noise_limit` fail with a `SetupError` otherwise, and for a negative tolerance or no sensors.
- **For a good limit, choose periods that share a large factor.** Errors under a quarter of it are always survived, if the range stops short of the periods' least common multiple by twice the error. Periods 300 and 400 survive errors of 24 from 0 to 1151. From 0 to 1199 they survive none, because 0 and 1199 read almost alike.
- **A fault isn't always noticed.** An error past its tolerance, or a true value out of range, can give a wrong range and not a conflict. A tolerance well under the limit catches more of those.
- **Choose a marker that no sensor gives.** Any Int is accepted, but with a marker of 0, every real reading of 0 is missing too. A reading has to equal it exactly, so one that's whole periods away is an ordinary reading. A marker that doesn't fit in an i16 equals none of `resolve_all`'s readings: if a file's 32768 reaches it as -32768, name -32768. A marker changes nothing about `can_be_ambiguous` or `noise_limit`.

## Speed

`resolve` doesn't allocate. If the periods share a factor that's over four times the tolerance, it takes a few multiplications for each sensor, however long the range is. The same goes for most setups of two to four unrelated periods that wrap only a few times. Other periods get the same exact answers, by a search.

`resolve_all` works on 64 sets at once, in vectors, with or without a marker, when all of these hold. Otherwise it resolves one set at a time, as `resolve` does.

- There are two to four sensors that need no search, with periods up to 16,384.
- The range, widened by twice the tolerance, fits in an i16 and is under 32,768 long.
- The periods' ratios are close to fractions of small numbers, as a radar's are.

These times are for one gate of bench/scans.stet, on a busy 4-core Xeon with AVX-512. They include studying the sensors for each sweep of 720,000 gates, and using every answer. With only AVX2 they're up to a third longer. Build it with `stet build bench/scans.stet -o tmp/scans`.

| Radar | `resolve_all` | On one core | A loop over `resolve` |
|-|-:|-:|-:|
| Periods as 3:4 | 0.33 ns | 1.2 ns | 19 ns |
| Periods as 3:4:5 | 0.46 ns | 1.6 ns | 25 ns |
| 3 unrelated periods | 0.56 ns | 1.8 ns | 37 ns |

That run peaks at 60 MB, of which 59 MB is the caller's scan and map. The threads add about 1 MB to a program that calls `resolve_all`.

These are for `resolve_all` with a marker named and half of the gates missing, at random, from `tmp/scans 60 missing`. A scan is 14 sweeps, or about 10 million gates. They were measured later than the table above, so the last column has the time with no marker on that day. With only AVX2 they're up to two thirds longer.

| Radar | A scan | A gate | A gate, on one core | A gate, with no marker |
|-|-:|-:|-:|-:|
| Periods as 3:4 | 3.0 ms | 0.30 ns | 1.2 ns | 0.26 ns |
| Periods as 3:4:5 | 4.5 ms | 0.45 ns | 1.7 ns | 0.38 ns |
| 3 unrelated periods | 5.9 ms | 0.59 ns | 2.0 ns | 0.48 ns |

These are for `resolve` on the same machine as the first table, with each kind at its noise limit, from bench/main.stet.

| Sensors | A set takes |
|-|-:|
| Radar, periods as 3:4 | 16 ns |
| Radar, periods as 3:4:5 | 22 ns |
| Radar, 3 unrelated periods | 26 ns |
| 2 unrelated periods that wrap 2,000 times | 21 ns |
| 8 periods with a common factor, over ±2^60 | 55 ns |
| 3 periods with errors past their common factor, over ±2^60 | 140 ns |

A search that runs long takes turns with a walk up from the bottom of the range, which jumps over the gaps. So it's quick if two answers lie near the bottom, if the sensors that wrap only a few times rule out the whole range, or if any two sensors contradict each other.

Otherwise, three or more noisy periods whose range wraps millions of times can take seconds, and the time can grow exponentially with more of them. On an AMD EPYC, eight random 21-bit periods over ±2^60 took 0.6 s a set at their limit, and 27 s to find that limit. Forty 10-bit ones hadn't found it after two minutes. `noise_limit` and `can_be_ambiguous` run that search, so call them once. `Unfolder.new` doesn't.

## What's proved

These hold for every setup, any marker or none, and all readings, whether they go to the closed form, its 16-bit version, the search or the walk. rules.stet says what the right answer is, in a page that calls none of the package's code. proved.stet states the eight rules of NOTES.md as laws, and proofs/ has the lemmas.

- **`resolve`'s answer is exactly as the table says.** So for a set with no missing reading, the true value is never ruled out if it's in range and the errors are within tolerance, readings that fit separate answers are called ambiguous, and a single answer always gets its range.
- **A set is called missing just when one of its readings is the marker that you named.**
- **Naming a marker never changes the answer for a set that doesn't hold it.**
- **Reordering the sensors never changes the answer.**
- **`resolve_all` gives each set the answer that `resolve` does,** and stores it in that set's place.
- **`can_be_ambiguous` is exact.**
- **No readings are ambiguous at or below `noise_limit`,** even if each sensor has its own tolerance. One more would allow ambiguous readings, or leave a sensor ruling out nothing. It returns none just when exact readings can be ambiguous.
- **`Unfolder.new` and `noise_limit` refuse exactly the setups that break the limits above,** or have an empty range.
- **`Unfolder.new`, `resolve`, `resolve_all`, `can_be_ambiguous` and `noise_limit` end, and never overflow or index out of range.** `resolve` never allocates.

The proofs stop here:

- **Your `convert` may panic or never end.** `resolve_all` is proved for one that keeps the answer as it is, on one set or more. It's the same code for any other.
- **The search recurses once for each sensor,** and isn't proved to fit on the stack. A thousand sensors are tested.
- **Nothing is proved about time or memory,** apart from `resolve` not allocating.
- **They're about the source.** They assume that the compiler's vectors and threads give what a plain loop would.

## What's checked at run time

Passing the wrong number of readings is a panic.

`stet add` says that the package has 58 unproved guards, since it doesn't run the proofs. Those checks stay in a build, but the proofs show that none fails, apart from running out of stack. `stet prove deps` runs them, in a minute or two.

## What's only tested

- **Real builds give the same answers on any processor and number of cores.** test/sweeps.sh compares each answer with a plain version, for two to five sensors, with and without a marker, with and without AVX-512, on 1, 2, 3 and 8 threads. It only tries the machine that it runs on. test/scans.sh checks the totals of whole scans.
- **`convert` is never given what a missing set's readings would have said.** The proofs only cover what's stored.
- **Radars get the fast paths,** with or without a marker. The proofs would still pass if every setup went to the search.
- **Easy readings are resolved quickly,** in the three cases under Speed. tests/effort.tests tries them with sensors of any size.
- **Which `SetupError` you get,** and its text.
- **The figures above,** such as the limit for periods that share a factor, are only tried on examples.

The tests also check what's proved, against the plain versions in tests/plain.stet. Those share nothing with rules.stet, so a slip in either would show.
