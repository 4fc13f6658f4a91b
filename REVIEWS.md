# Reviews

## 2027-01-09, at 58fb0cb

No wrong answer turned up, nor any panic that README doesn't describe. There's one bug, which is about time.

### Bug: two sensors that contradict each other can take minutes, though README says that's quick

- **Input:** three sensors, with (period, tolerance) of (2_000_000_000, 20_000_000), (2_000_000_001, 20_000_000) and (1000, 2), and the range 0 to 10^18. In nanoseconds, that's two clocks that wrap about every 2 s and a fine one, over 32 years. Call `resolve([0, 1_000_000_000, 0])`.
- **Right answer:** `:conflict`, quickly. No value in the range fits the first two readings, and an unfolder of just those two sensors says so in 0.14 s. README's Speed section says that a search is quick "if any two sensors contradict each other".
- **What it did:** it returned `:conflict` after 160 s.
- **Another input:** (2^31, 2^26), (2^31 + 1, 2^26) and (1000, 2), from 0 to 2^60, reading `[0, 2^29, 0]`. The first two alone conflict in 0.45 s, and all three took 277 s.

Radars aren't affected, since these ranges wrap hundreds of millions of times. The owner allows a search to take minutes, so this counts only because README promises otherwise. I left that sentence as it is.

### For the owner to decide

These all follow the rules, and README warns of each, apart from the small bias in the first. "The radar" has periods 1200, 1600 and 2000, over ±9000, and "the rig" is README's five sensors.

1. **A count of blame can point at sound sensors.** On the radar with a tolerance of 60, let sensor 2 read 50 too high, with each sensor's noise spread evenly over ±60. Then 15% of sets conflict, and sensors 0, 1 and 2 get 42%, 42% and 16% of the blame, so the bad one looks best. The same bias in the rig's sensor 4 gets it 28%, and each of the others 18%. README's 98% holds for junk only. With no bad sensor, and Gaussian noise at 2.5 standard deviations to the tolerance, the rig's sensor 0 gets 40% of the blame and sensor 4 gets 3%.
2. **`suspect` can take minutes for a conflict that was found at once.** Add a second (1000, 2) to the bug's sensors, reading 500. `resolve` took 8 µs, and `suspect` took 427 s to name no one.
3. **One bad guess can stay in the map.** In README's `follow_wind`, three sweeps that read -55, -139 and 745, for a wind of 4700, end at -1497 if the forecast was -1300. With a good forecast, one missing sweep leaves the gate empty in the sweeps after it.
4. **A wind that's out of range can get a range.** With a tolerance of 60, exact readings of 16,000 give -8060 to -7940.
5. **A marker that doesn't fit in an i16 is accepted, and matches nothing in a sweep.** With the marker 32768, `resolve_all` turns three readings of -32768 into -8828 to -8708.

### What I tried

All of it went through built programs that add the package, and the answers were compared with a separate model in Python.

- About 400,000 random setups of one to seven sensors, with and without AVX-512. They gave 3 million sets to each of `resolve`, `resolve_with_guess` and `suspect`, and 10 million to each kind of sweep. They included known true values, junk, repeated periods, tolerances that cover a period, markers, and numbers at the limits of 16, 32 and 64 bits.
- Sweeps of 0, 1, 63, 64, 65 and 130 sets, stored as numbers, answers and text, and sweeps of 65,537 sets on 1, 3 and 7 cores.
- `noise_limit`, `spread_limit` and `can_be_ambiguous` against every possible reading, for 1,500 small setups.
- 20,000 sensors, each kind of setup error, the wrong number of readings and a negative spread.
- Times for nearly equal periods over huge ranges, with and without a third sensor. Two sensors alone took up to 2.4 s.
- README's four examples, and its figures for limits, guesses and blame, which hold. I didn't repeat its tables of times. `stet prove deps` passes.
