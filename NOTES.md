# Notes

## Open questions about the spec
- **Should `suspect` ever give up?** The owner wants a suspect about as soon as two conflicting sensors alone give their conflict, but also wants exact answers and no limit on the work. With four sensors or more, those can clash: whether one of the two is the suspect depends on a search of all the rest, which can take minutes. The answer is kept exact, so that call can be slow. Rule 15 holds for the conflict itself.

The owner's answers to the earlier ones are under "Decided by the owner".

## Rules that must always hold
Rules 1 to 3 are about sets with no missing reading and no guess. The others hold for all sets, with or without a guess. A guess that equals the marker is no guess, so nothing is near it.

A *candidate* is a whole unbroken run of values that fit. It's *near* if any of its values is within the spread of the guess, ends included.

1. If the true value is in range and every error is within its tolerance, I'm never told that the readings conflict, and any range that I get contains the true value.
2. If the readings fit separate answers, I'm told that they're ambiguous, and never handed one of the answers.
3. I get a range whenever there's just one answer, and every value in it is in range and fits all the readings.
4. Listing the sensors in another order never changes the result. A suspect is still the same sensor, in its new place.
5. At or below the noise limit that the package states, no readings are ambiguous.
6. A set gets the same answer alone as among many, on any processor and any number of cores.
7. If I name a marker, I'm told that a set is missing just when one of its readings is that marker.
8. Naming a marker never changes the answer for a set that doesn't hold it, as a reading or as its guess.
9. If the true value is in range, the errors are within tolerance and my guess is within its spread of the true value, any chosen range contains it.
10. A guess changes an answer only from ambiguous to chosen, and does so just when exactly one candidate is near. The chosen range is all of that candidate.
11. At or below the spread limit, a set with a near candidate is never left ambiguous.
12. A sensor is named as the suspect only if the readings conflict, and the others fit some value in the range without it.
13. If the true value is in range and every error is within its tolerance, no sensor is blamed.
14. I'm told of a conflict only if no value in the range fits all the readings.
15. If two of my sensors conflict by themselves, adding others never makes me wait much longer to hear it.
16. Every promise in README.md about time or wrong answers is true as it's written.

## Other rules
- A reading may be any Int. Unless it's the marker, only its remainder counts, so signed and unsigned readings both work.
- A sensor whose tolerance covers its whole period is accepted, and rules out nothing. If all are like that, the answer is the whole range. A marker from such a sensor still makes its set missing.
- The noise limit is never so large that the sensor with the shortest period would rule out nothing.
- If several sensors could be the suspect, it's the one with the shortest period, then the smallest tolerance, then the smallest remainder of its reading, counted from 0 up. The owner said that any would do, but taking the first in the caller's list would break rule 4.

### Decided by the owner
- **The caller states each sensor's tolerance.** The package states the largest one that can never be ambiguous, and a larger one is allowed.
- **One value that doesn't fit makes two answers separate,** however close the two are.
- **Readings are whole numbers.** The caller chooses a unit that's fine enough, such as cm/s.
- **Periods that have no closed form are searched exactly, with no limit on the work.** They're never refused or guessed at, even if that takes minutes or more.
- **Missing data is recognized, if the caller names a marker.** An unfolder has at most one, for all of its sensors. It may be any Int, even one that a sensor could give. Only a reading that equals it exactly is missing, so one that doesn't fit in 16 bits equals none of `resolve_all`'s. It changes nothing about `can_be_ambiguous`, `noise_limit` or `spread_limit`.
- **A guess may be any Int, in range or not, and doesn't wrap.** A spread may be any Int from 0 up, even past the spread limit. A negative spread is the caller's mistake, like the wrong number of readings or guesses.
- **A conflict has a suspect whenever leaving out one sensor would end it,** even if the others then fit separate answers, or there are no others. One name is enough. A missing set has no suspect, and guesses play no part.
