# Notes

## Open questions about the spec
- **Who states the tolerance?** The spec speaks of how much noise the package can survive, and also of ambiguous readings, which can't occur below that amount. So the caller states each sensor's tolerance, and the package states the largest one that can never be ambiguous. A larger one is allowed.
- **What makes two answers separate?** Here, a value between them that doesn't fit the readings. One such value is enough, however close the two are.
- **Are readings whole numbers?** The spec speaks of integer operations, so they are. The caller chooses a unit that's fine enough, such as cm/s.
- **Must every set take only a few operations?** That holds for periods that share a factor over four times the tolerance, which is the robust Chinese remainder theorem's case, and for a few small periods that come close to that. Other periods are accepted and searched exactly, however long that takes, rather than refused or guessed at. With many noisy periods and a very long range, that can be minutes or more, and a call can't be interrupted. The alternative is a limit on the work, with a fourth answer for giving up.
- **Should missing data be recognized?** The spec doesn't mention it, so a marker such as -32768 is taken as a reading. A set that's all markers agrees with itself, so it often gets a range that looks real, and `convert` can't tell. The alternative is to let the caller name a marker, and give such sets an answer of their own.

## Rules that must always hold
1. If the true value is in range and every error is within its tolerance, I'm never told that the readings conflict, and any range that I get contains the true value.
2. If the readings fit separate answers, I'm told that they're ambiguous, and never handed one of the answers.
3. I get a range whenever there's just one answer, and every value in it is in range and fits all the readings.
4. Listing the sensors in another order never changes the result.
5. At or below the noise limit that the package states, no readings are ambiguous.
6. A set gets the same answer alone as among many, on any processor and any number of cores.

## Other rules
- A reading may be any Int, and only its remainder counts. So signed and unsigned readings both work.
- A sensor whose tolerance covers its whole period is accepted, and rules out nothing. If all are like that, the answer is the whole range.
- The noise limit is never so large that the sensor with the shortest period would rule out nothing.
