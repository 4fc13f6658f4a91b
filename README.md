# unfold

This package recovers a large measurement from several noisy readings that wrap around, and says how much noise it can survive. It uses a robust Chinese remainder method.

A weather radar that reads up to 6 m/s either way reports a wind of 47 m/s as -1 m/s, since its readings repeat every 12 m/s. With two more radars that repeat every 16 and 20 m/s, the true speed can be found, even though each reading is a little off.

## A first example

Make a program and add the package to it, where DIR is the full path of this folder.

```sh
stet new winds tool empty
cd winds
stet add DIR local/unfold
```

Replace src/main.stet with this, and run it with `stet run`.

```stet
import local/unfold { Range, Unfolder }

fn main() {
  // All numbers are whole, so these speeds are in cm/s.
  periods = [1200, 1600, 2000]
  winds = Range { low: -9000, high: 9000 }

  limit = unfold.noise_limit(periods, winds) else panic("the range is too long for these periods")
  Console.print("errors of up to {limit} are never ambiguous")

  // Study the sensors once, and then resolve as many sets of readings as you like.
  radar = Unfolder.new(unfold.with_tolerance(periods, 60), winds)
  match radar.resolve([-55, -139, 745]) {
    :within(speeds) => Console.print("from {speeds.low} to {speeds.high}")
    :ambiguous => Console.print("the readings fit separate speeds")
    :conflict => Console.print("no speed fits the readings")
    :missing => Console.print("a reading is missing")  // Only if you name a marker, as below.
    :chosen(_) => Console.print("a guess chose the speed")  // Only if you give one, as below.
  }
}
```

It prints these lines, so the wind is about 47 m/s.

```text
errors of up to 99 are never ambiguous
from 4685 to 4721
```

To see each kind of answer, run `stet run demo/main.stet` in this folder.

## Readings and answers

A sensor has a *period*, after which its readings repeat, and a *tolerance*, which is the largest error that you allow it either way. You also give the *range* that the true value lies in, with both ends included. All of these are whole numbers, so choose a unit that's fine enough.

A *set* has one reading from each sensor. A reading may be any Int, signed or unsigned, since only its remainder counts. A value *fits* a set if it's in the range, and within each sensor's tolerance of its reading, give or take whole periods. `resolve` gives one of the first three answers below. The last two need a marker or a guess, which later sections explain.

| Answer | Meaning |
|-|-|
| `:within(range)` | Exactly these values fit, both ends included. |
| `:ambiguous` | Two values fit, and one between them doesn't. No guess chose among them. |
| `:conflict` | No value fits. Some error is past its tolerance, or the true value is out of range. |
| `:missing` | A reading equals the marker. This comes before the other answers, whatever the other readings say. |
| `:chosen(range)` | The readings alone are ambiguous, and this is the only candidate that's near the guess. |

The *noise limit* is the largest tolerance up to which no readings are ambiguous. You may choose a larger one. Some sets can then be ambiguous, while the others get their answers as usual.

- **A fault isn't always noticed.** An error past its tolerance, or a true value out of range, can give a wrong range and not a conflict. The first example's radar gives a range to a fifth of all random readings. A tolerance well under the limit catches more of those.
- **For a good limit, choose periods that share a large factor.** Errors under a quarter of it are always survived, if the range stops short of the periods' least common multiple by twice the error. Periods 300 and 400 survive errors of 24 from 0 to 1151. From 0 to 1199 they survive none, because 0 and 1199 read almost alike.
- **Periods are from 2 to 2^60,** and needn't be coprime or share a factor. A range's ends are within 2^60 of 0. `Unfolder.new` and `noise_limit` fail with a `SetupError` otherwise, and for a negative tolerance or no sensors.
- **Some setups can take minutes or more,** if the range wraps millions of times. A radar's range is far too short for that. The section on speed says which setups are quick.

## Calls

| Call | What it does |
|-|-|
| `Unfolder.new(sensors, range)` | Studies a list of `Sensor { period, tolerance }`. Each may have its own tolerance. |
| `Unfolder.new(sensors, range, marker: m)` | Does the same, and takes any sensor's reading that equals `m` as missing. |
| `with_tolerance(periods, tolerance)` | Makes such a list, with one tolerance for all. |
| `unfolder.resolve(readings)` | Takes one reading for each sensor, in their order, and returns an `Answer`. |
| `unfolder.resolve_all(readings, edit results, convert)` | Stores `convert(answer)` for each set of readings. A long list is shared among the cores, and `STET_CORES` limits those. |
| `unfolder.resolve_with_guess(readings, guess, spread)` | Works like `resolve`, but lets the guess choose among separate answers. |
| `unfolder.resolve_all_with_guesses(readings, guesses, spread, edit results, convert)` | Works like `resolve_all`, with one 16-bit guess for each set, and one spread for all. |
| `unfolder.suspect(readings)` | If the readings conflict, returns the place of a sensor without which the others fit, counted from 0. Returns none if they don't conflict, or there's no such sensor. |
| `unfolder.spread_limit()` | Returns the largest spread at which two candidates can never both be near, for any readings and any guess. None means that there's no limit, since no readings can be ambiguous. |
| `unfolder.can_be_ambiguous()` | Says whether any readings at all would be ambiguous. |
| `noise_limit(periods, range)` | Returns the largest tolerance up to which no readings are ambiguous, or none if even exact readings can be. It stays under half the shortest period. |

## Many sets, and missing readings

For a whole ray or sweep, call `resolve_all`, which for most radars is over ten times quicker than a loop over `resolve`, as Speed says. It takes 16-bit readings, one set after another, and stores what your function makes of each answer.

Radar files mark a gate that gave no echo with a number such as -32768. Name that *marker*, or it's taken as a reading: the first example's radar turns three of them into a wind of -87.68 m/s.

```stet
// readings has three numbers for each gate, and winds has one.
fn map_wind(readings: [i16], edit winds: [i16]) {
  sensors = unfold.with_tolerance([1200, 1600, 2000], 60)
  radar = Unfolder.new(sensors, Range { low: -9000, high: 9000 }, marker: -32_768)
  radar.resolve_all(readings, edit winds, answer => match answer {
    :within(speeds) | :chosen(speeds) => i16((speeds.low + speeds.high) / 2)
    :ambiguous => i16.max_value()
    :conflict => i16.max_value() - 1
    :missing => i16.min_value()
  })
}
```

**Choose a marker that no sensor gives.** Any Int is accepted, but with a marker of 0, every real reading of 0 is missing too. A reading has to equal it exactly, so one that's whole periods away is an ordinary reading. A marker that doesn't fit in an i16 equals none of `resolve_all`'s readings: if a file's 32768 reaches it as -32768, name -32768. A marker plays no part in `can_be_ambiguous` or the limits.

## Choosing with a guess

Past the noise limit, readings can fit several *candidates*, each a whole unbroken run of values. If you roughly know the value, give a *guess*, and a *spread* that says how far off it may be. A candidate is *near* if any of its values is within the spread of the guess, ends included.

If the readings are ambiguous and exactly one candidate is near, the answer is `:chosen`, with all of that candidate. If none is near, or several are, they stay ambiguous. No other answer changes, however far off the guess is. A guess may be any Int, in range or not, and doesn't wrap. A spread may be any Int from 0 up.

Here each sweep's map guides the next, starting from a forecast. A guess that equals the marker means no guess, so the map stores the marker wherever it has no wind.

```stet
const no_wind: i16 = -32_768

// Each sweep has three readings for each gate, and the forecast has one wind.
fn follow_wind(sweeps: [List<i16>], forecast: [i16]) -> List<i16> {
  sensors = unfold.with_tolerance([1200, 1600, 2000], 250)
  radar = Unfolder.new(sensors, Range { low: -9000, high: 9000 }, marker: no_wind)
  var last_map = copy forecast
  for readings in sweeps {
    var winds = List.filled(forecast.size, no_wind)
    radar.resolve_all_with_guesses(readings, last_map, 1500, edit winds, answer => match answer {
      :within(speeds) | :chosen(speeds) => i16((speeds.low + speeds.high) / 2)
      :ambiguous | :conflict | :missing => no_wind
    })

    last_map = winds
  }

  last_map
}
```

**A guess that's off by more than its spread can choose wrongly,** and nothing in the answer shows it. That wind can then misguide each later sweep. A gate that loses its wind has no guess next time, so with a radar this noisy, it stays empty. For a long run, fill the gaps from a forecast, and check chosen winds against it.

**With a guess, pure noise can become a believable wind, so first mark every gate that has no real echo as missing.** Readings alone can't tell noise from wind, so use something else, such as the echo's strength, and put the marker in one of that gate's readings. Of a million gates of random readings, with a spread of 1500, the radar above chose a wind for 46%. Each was near its guess, and so seemed to confirm the forecast. None conflicted, so none had a suspect.

- **Choose a tolerance that covers nearly all of a sensor's errors,** such as 2.5 standard deviations, even if that's past the noise limit. A smaller one loses the true candidate more often. A larger one adds candidates, and brings them closer.
- **Choose a spread that covers nearly all of the guess's errors,** such as 3 standard deviations. For the last sweep's map, allow for its own error and the change in the wind. Too small a spread can choose wrongly.
- **Too large a spread can choose wrongly too.** It's only sure to be safe if the true value is in range, every error is within its tolerance and the guess is within the spread. Then a chosen range always contains the true value, and a larger spread only leaves more sets ambiguous. But one error past its tolerance can remove the true candidate, and a larger spread may then reach a false one. For a wind of 4700, the radar above might read -350, -330 and 960, where the last is off by 260. With a guess of exactly 4700, that's ambiguous at a spread of 1500, but a spread of 3000 chooses 3000 to 3120, which is 16 m/s off.
- **Up to `spread_limit()`, two candidates are never both near.** A larger spread is allowed, and is usually better than one that the guess can't meet. The radar above has a limit of 749. Yet with Gaussian errors of 100 in its readings and 500 in its guesses, a spread of 1500 gives 98% of gates a wind whose middle is within 5 m/s of the truth, and about 0.04% one that's farther off. With 3000, those are 94% and 0.07%. Nearly 4% of those gates have an error past the tolerance, so any range that they get misses the true value, though mostly by a little.

## Which sensor to suspect

When readings conflict, `suspect` names a sensor whose reading, if left out, lets all the others fit some value in the range. They needn't fit only one answer. There's no suspect if no such sensor exists, or if the set has a range, is ambiguous or is missing. A lone sensor that conflicts is the suspect.

```stet
// Each set has five readings. For [-90, -120, 100, -880, 290], the suspect is sensor 2.
fn count_blame(conflicts: [List<Int>]) -> List<Int> {
  sensors = unfold.with_tolerance([1200, 1600, 2000, 2800, 4400], 90)
  rig = Unfolder.new(sensors, Range { low: -6000, high: 6000 })
  var blame = List.filled(sensors.size, 0)
  for readings in conflicts {
    if rig.suspect(readings) is some(sensor) { blame[sensor] += 1 }
  }

  blame
}
```

**A suspect is a hint, since a true value out of range also makes conflicts.** The first example's radar blames sensor 0 for exact readings of 9600, though nothing is wrong with it.

- **If several sensors qualify, the one with the shortest period is named.** A tie goes to the smaller tolerance, and then to the reading with the smaller remainder, counted from 0 up. So it's the same sensor in whatever order you list them.
- **It takes spare sensors to tell which one is bad.** If one of the five above reads junk, it's named in about 98% of the conflicts, or more. That figure is for junk, and not for a small bias. With the first example's three, junk from sensor 2 is blamed on it only half the time, and on sensor 0 a third of the time. With two, either can usually be left out, so the suspect says little.
- **The sensor that's blamed most may be sound.** A reading that's only a little off can often be reconciled by leaving out another sensor. Give the first example's radar errors spread evenly over ±60, and let sensor 2 also read 50 too high. Then sensors 0, 1 and 2 get 42%, 42% and 16% of the blame, so the bad one looks best. With errors over ±90 on the five above, the same bias in sensor 4 gets it just 28%.
- **A count of blame leans to short periods,** since those are named whenever several sensors qualify. If all five are sound, with Gaussian errors of 36, sensor 0 gets about 37% of the blame for their rare conflicts, and sensor 4 gets 2%. So check a sensor against a known value before you replace it.

## Speed

`resolve` and `resolve_with_guess` don't allocate. If the periods share a factor that's over four times the tolerance, `resolve` takes a few multiplications for each sensor, however long the range is. The same goes for most setups of two to four unrelated periods that wrap only a few times. Other periods get the same exact answers, by a search. With a guess, an ambiguous set is resolved once more, among just the values within the spread, so the candidates below those cost nothing.

`resolve_all` and `resolve_all_with_guesses` work on 64 sets at once, in vectors, with or without a marker, when all of these hold. Otherwise they resolve one set at a time, as `resolve` does.

- There are two to four sensors that need no search, with periods up to 16,384.
- The range, widened by twice the tolerance, fits in an i16 and is under 32,768 long.
- The periods' ratios are close to fractions of small numbers, as a radar's are.

Every time below was measured on one day, on a 4-core AMD EPYC with AVX-512. The table gives the time for one set, as the median of 11 runs. With only AVX2, the rows that use vectors take up to twice as long.

| Call | Sensors | One core | Four cores |
|-|-|-:|-:|
| `resolve` | Periods 1200, 1600 and 2000 | 9 ns | |
| `resolve` | Eight periods with a common factor, over ±2^60 | 32 ns | |
| `resolve_all` | Periods 1200, 1600 and 2000, with or without a marker | 0.5 ns | 0.15 ns |
| `resolve_all_with_guesses` | Periods 2400 and 3200, tolerance 300, over ±4799 | 0.8 ns | 0.3 ns |
| `resolve_all_with_guesses` | Periods 1200, 1600 and 2000, tolerance 250, over ±9000 | 100 ns | 26 ns |

The last radar gets no vectors, with or without guesses. It's so far past its noise limit that it needs the search, unless its range, widened by twice the tolerance, is under eight times its longest period.

To time your own machine, build bench/main.stet for `resolve`, and bench/scans.stet for the others, as in `stet build bench/scans.stet -o tmp/scans`. Then run `tmp/scans 30`, `tmp/scans 30 missing` or `tmp/scans 2 guesses`.

### Which searches are quick

A search is exact, and has no limit on its work. It's quick in these cases, whatever other sensors there are, and in any order:

1. **Some two readings conflict by themselves,** so that no value in the range fits both.
2. **Three to eight fine sensors conflict at once by themselves, and all the others have longer periods.** Those are also searched alone, with a small share of the time. So if they need a long search by themselves, the others can make it several hundred times longer.
3. **Two separate answers lie near the bottom of the range,** within about a thousand wraps of the shortest period.
4. **The sensors that wrap only a few times rule out the whole range.**

Their time still grows with the number of sensors, and in the first case, with its square.

**Any other search can take minutes or more, even with three or four sensors,** if its range wraps millions of times. Take periods 8,000,000, 8,000,002 and 8,000,004, with tolerances of 1,600,000, 160,000 and 1,600,000, from 0 to 10^18. The readings 2,400,000, 4,000,000 and 1,600,000 took 150 s to conflict, since every two of them agree. Even two sensors alone can take seconds, if they don't conflict.

The time can grow exponentially with more sensors. Over ±2^60, finding the noise limit of eight random 21-bit periods took 33 s, and each of their sets needs a long search too. For forty 10-bit ones, it hadn't finished after two minutes. `noise_limit`, `spread_limit` and `can_be_ambiguous` all search, so call them once. `Unfolder.new` doesn't. A spread that spans millions of wraps can be as slow as a range that does.

`suspect` resolves the readings first. For a conflict, it then allocates, and studies and resolves the other sensors once for each one that it tries leaving out. If two readings conflict by themselves, it only tries those two. It's always exact, and never gives up.

- **Once the conflict is found, the rest is quick with three sensors.** It's also quick if two pairs with no sensor in common each conflict.
- **Otherwise it's slow wherever resolving those others would be,** even if the conflict itself was found at once. Leaving out one of two sensors that conflict can leave a search that takes minutes, and only that search can say whether the sensor is the suspect.

## What's proved

These hold for every setup and all readings, with or without a marker. Below, a set is *sound* if its true value is in range, every error is within tolerance and no reading is missing.

**Answers**

- `resolve` answers just as the table of answers says. So readings conflict only if no value in the range fits them all. A sound set never conflicts, and any range that it gets contains the true value. Readings that fit separate answers are called ambiguous, and a single answer always gets its range.
- A set is called missing just when one of its readings is your marker, with or without a guess.
- Naming a marker changes neither the answer nor the suspect, unless a reading or the guess equals it.
- Reordering the sensors never changes the answer, with or without a guess, or which sensor is the suspect.
- `resolve_all` gives each set the answer that `resolve` does, and stores it in that set's place. `resolve_all_with_guesses` matches `resolve_with_guess` in the same way.

**Guesses**

- A guess can only turn an ambiguous answer into a chosen one. It does so just when exactly one candidate is near, and you get all of that candidate. A guess that equals the marker changes nothing.
- A chosen range contains the true value, if the set is sound and the guess is off by no more than its spread.

**Suspects**

- A sensor is named only if the readings conflict, and the others fit without it. It isn't always the faulty one.
- If any sensor qualifies, one is named. Among several, it's the first by period, then tolerance, then remainder.
- A sound set has no suspect.

**Limits**

- No readings are ambiguous if each sensor's tolerance is at or below `noise_limit`. Giving them all one more would allow ambiguous readings, or leave a sensor ruling out nothing. It returns none just when even exact readings can be ambiguous.
- With a spread at or below `spread_limit`, a set with a near candidate is never left ambiguous, unless its guess is the marker. One more would let two candidates be near. It returns none just when no readings can be ambiguous.
- `can_be_ambiguous` is true just when some readings would be ambiguous.
- `Unfolder.new` and `noise_limit` refuse a setup just when it has no sensors, a period that isn't from 2 to 2^60, a negative tolerance, or a range that's empty or reaches farther than 2^60 from 0.

**Crashes**

- `Unfolder.new`, the four calls that resolve, `suspect`, `can_be_ambiguous` and both limits always end, and never overflow or index out of range.
- `resolve` and `resolve_with_guess` never allocate.

The proofs stop here:

- **Nothing is proved about how long a call takes,** and some take minutes or more, as Speed says. Nor is there a proved limit on memory.
- **A search isn't proved to fit on the stack.** It goes about one call deeper for each sensor, and a thousand sensors are tested.
- **Your `convert` isn't covered, and may panic or never end.** The two `resolve_all` calls are proved for one set or more, with a `convert` that returns the answer unchanged. The same code runs for any other.
- **The proofs are about the source.** They assume that the compiler's vectors and threads give what a plain loop would.

To read the claims, start with rules.stet, which says what the right answer is without calling the package's code. proved.stet states rules 1 to 11 of NOTES.md, and proofs/ has the lemmas.

## What's checked at run time

Passing the wrong number of readings or guesses, or a negative spread, is a panic.

`stet add` says that the package has 76 unproved guards and one call of `panic`, since it doesn't run the proofs. Those checks stay in a build, but the proofs show that none fails, apart from running out of stack. `stet prove deps` runs them, in a minute or two.

## What's only tested

- **Real builds give the same answers on any processor and number of cores.** test/sweeps.sh compares each answer with a plain version, for two to five sensors, with and without a marker, with and without AVX-512, on 1, 2, 3 and 8 threads. It does the same with guesses, for one to four sensors. It only tries the machine that it runs on. test/scans.sh checks the totals of whole scans.
- **`convert` is never given what a missing set's readings would have said,** or `:ambiguous` for a set that's chosen. The proofs only cover what's stored.
- **Radars get the fast paths,** with or without a marker or guesses. The proofs would still pass if every setup went to the search.
- **The four quick cases under Speed are quick,** and so is finding a suspect in the two cases given there. tests/conflicts.tests tries the first two and the suspects, and tests/effort.tests tries the other two. They only show that each stays within the tests' limit on steps, which is some seconds' work.
- **A guess far up a huge range is quick,** and so is that range's spread limit, for a radar's periods.
- **A suspect is found quickly in a huge range,** for a radar's periods, and it's usually the bad one of the five sensors in `count_blame`.
- **Which `SetupError` you get,** and its text.
- **The figures above,** such as the limit for periods that share a factor, are only tried on examples.

The tests also check what's proved, against the plain versions in tests/plain.stet. Those share nothing with rules.stet, so a slip in either would show.

## Where things are

| Files | What they do |
|-|-|
| unfold.stet | It has the public calls, and chooses how to resolve a setup. |
| phases.stet, lanes.stet | They resolve two to four sensors in closed form, for one set or in vectors. |
| search.stet, plans.stet, direct.stet | They plan and run the search, which takes any setup. |
| schedule.stet, walk.stet, pairs.stet | They give a long search other ways to finish. |
| guesses.stet, suspects.stet, ambiguity.stet | They find a chosen candidate, a suspect, and whether any readings can be ambiguous. |
| windows.stet, modular.stet | They hold the arithmetic that the others share. |
