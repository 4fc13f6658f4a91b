# Reviews

## 2027-01-09, at 58fb0cb

No wrong answer turned up, nor any panic that README doesn't describe. There's one bug, which is about time.

### Bug: two sensors that contradict each other can take minutes, though README says that's quick

- **Input:** three sensors, with (period, tolerance) of (2_000_000_000, 20_000_000), (2_000_000_001, 20_000_000) and (1000, 2), and the range 0 to 10^18. In nanoseconds, that's two clocks that wrap about every 2 s and a fine one, over 32 years. Call `resolve([0, 1_000_000_000, 0])`.
- **Right answer:** `:conflict`, quickly. No value in the range fits the first two readings, and an unfolder of just those two sensors says so in 0.14 s. README's Speed section says that a search is quick "if any two sensors contradict each other".
- **What it did:** it returned `:conflict` after 160 s.
- **Another input:** (2^31, 2^26), (2^31 + 1, 2^26) and (1000, 2), from 0 to 2^60, reading `[0, 2^29, 0]`. The first two alone conflict in 0.45 s, and all three took 277 s.

Radars aren't affected, since these ranges wrap hundreds of millions of times. The owner allows a search to take minutes, so this counts only because README promises otherwise. I left that sentence as it is.

### For the owner to decide

These all follow the rules, and README warns of each, apart from the small bias in the first. "The radar" has periods 1200, 1600 and 2000, over ±9000, and "the rig" is README's five sensors.

1. **A count of blame can point at sound sensors.** On the radar with a tolerance of 60, let sensor 2 read 50 too high, with each sensor's noise spread evenly over ±60. Then 15% of sets conflict, and sensors 0, 1 and 2 get 42%, 42% and 16% of the blame, so the bad one looks best. The same bias in the rig's sensor 4 gets it 28%, and each of the others 18%. README's 98% holds for junk only. With no bad sensor, and Gaussian noise at 2.5 standard deviations to the tolerance, the rig's sensor 0 gets 40% of the blame and sensor 4 gets 3%.
2. **`suspect` can take minutes for a conflict that was found at once.** Add a second (1000, 2) to the bug's sensors, reading 500. `resolve` took 8 µs, and `suspect` took 427 s to name no one.
3. **One bad guess can stay in the map.** In README's `follow_wind`, three sweeps that read -55, -139 and 745, for a wind of 4700, end at -1497 if the forecast was -1300. With a good forecast, one missing sweep leaves the gate empty in the sweeps after it.
4. **A wind that's out of range can get a range.** With a tolerance of 60, exact readings of 16,000 give -8060 to -7940.
5. **A marker that doesn't fit in an i16 is accepted, and matches nothing in a sweep.** With the marker 32768, `resolve_all` turns three readings of -32768 into -8828 to -8708.

### What I tried

All of it went through built programs that add the package, and the answers were compared with a separate model in Python.

- About 400,000 random setups of one to seven sensors, with and without AVX-512. They gave 3 million sets to each of `resolve`, `resolve_with_guess` and `suspect`, and 10 million to each kind of sweep. They included known true values, junk, repeated periods, tolerances that cover a period, markers, and numbers at the limits of 16, 32 and 64 bits.
- Sweeps of 0, 1, 63, 64, 65 and 130 sets, stored as numbers, answers and text, and sweeps of 65,537 sets on 1, 3 and 7 cores.
- `noise_limit`, `spread_limit` and `can_be_ambiguous` against every possible reading, for 1,500 small setups.
- 20,000 sensors, each kind of setup error, the wrong number of readings and a negative spread.
- Times for nearly equal periods over huge ranges, with and without a third sensor. Two sensors alone took up to 2.4 s.
- README's four examples, and its figures for limits, guesses and blame, which hold. I didn't repeat its tables of times. `stet prove deps` passes.

## 2027-01-09, second review, at 06f51f7

No answer broke a rule of SPEC.md or NOTES.md, and I found no new bug in the code. One sentence of README is false. The first review's bug is still open.

### Bug in README: too large a spread can choose wrongly, though README says it can't

- **Input:** `follow_wind`'s radar, with periods 1200, 1600 and 2000 and a tolerance of 250, over ±9000. The wind is 4700, and so is the guess. The readings are `[-350, -330, 960]`, whose errors are -250, -230 and 260, so one is just past the tolerance. With a spread of 1500, `resolve_with_guess` says `:ambiguous`. Raise the spread to 3000.
- **Right answer, by README:** still `:ambiguous`. Under "Choosing with a guess", it says that too large a spread "only leaves more sets ambiguous".
- **What it did:** it chose 3000 to 3120, which is about 16 m/s off.

That answer follows rule 10, so it's the sentence that's wrong. It holds only if the true value is in range and every error is within tolerance, and the tolerance that README advises leaves 4% of sets outside that. With README's own Gaussian errors, 0.033% of gates get a wind that's over 5 m/s off at a spread of 1500, and 0.084% at 4000. It matters more for gates that hold only noise, as in item 1 below.

### For the owner to decide

These follow the rules.

1. **With a guess, pure noise often becomes a wind.** I gave the same radar 300,000 gates of random readings, and guesses with README's errors. At a spread of 1500, 46% were chosen, and at 3000, 62% were. None conflicted, so `suspect` wouldn't notice a dead sensor. Each chosen range is near its guess, so it seems to confirm the forecast. README says only that a fault "isn't always noticed".
2. **Adding a coarse sensor can turn microseconds into minutes, even with a radar's periods.** Take periods 1200, 1600 and 2000 with a tolerance of 70, from 0 to 2_592_000_000_000_000, which is 30 days in nanoseconds. `resolve([0, 133, 266])` finds the conflict in 12 µs. Add a counter with period 2^48 and a tolerance of 3_600_000_000_000, reading 21_600_000_000_000, and it takes 213 s. With 60 in place of 70, all four take 25 µs. This isn't the first review's bug, since every two of these sensors agree. The owner allows a search to take minutes, but Speed says "seconds" for a few sensors. A caller can stop such a search with a CPU limit on `tasks.isolated`.
3. **In JavaScript and Wasm, 4,000 sensors run out of stack.** With periods from 500 up and a tolerance of 200, over ±5000, `resolve` throws `Aborted` under node. 2,000 sensors work there, and 16,000 work natively and from Python. README warns of the stack.

### What I tried

All of it went through callers that add the package, and that aren't committed.

- **Other builds.** 30,000 random setups, with 900,000 sets for `suspect` and the four calls that resolve, in plain, `--dev`, `--min` and release builds, and as libraries for JavaScript, Wasm and Python. They included numbers around 2^28, 2^31, 2^53 and 2^60. All matched a new model in Python. I couldn't try ARM, since this toolchain has no runtime for it.
- **Sweeps inside a larger program,** with and without AVX-512: 24 tasks that share an unfolder, sweeps inside a parallel loop, a map that's updated from its own copy, unaligned slices with their neighbors checked, seven types of result, and a sweep after a `convert` that panicked. All matched the calls for one set.
- **README's other promises about time,** on about 6,000 setups. A shared factor, two answers near the bottom, and coarse sensors that rule out the range each took under 2 ms. Two sensors alone took up to 3 s. The first review's bug also happens if the third sensor is exact: (3_048_244_339, 10_884_855), (3_048_244_338, 253_577) and (5415, 0), from 0 to 2^60, took 96 s on `[1_807_261_869, 733_744_681, 5307]`, and the first two alone took 0.05 s.
- **Fourteen setups like real instruments,** such as satellite carriers, lasers, a vernier encoder and clocks. Both limits, `resolve`, a guess and `suspect` each took under 0.5 s.
- **README's figures.** Its times for an EPYC's sweeps hold, and so does its rule about a quarter of the shared factor, on 50,000 setups. Of 702 setups like a radar's, all those with exact ratios ran at the speed of vectors. `suspect` took 1 to 4 s for a thousand sensors, with four runs at once, where README says up to 1 s.
