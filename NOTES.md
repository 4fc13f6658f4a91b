# Notes

## Rules that must always hold
Rules 2 and 3 are about sets with no missing reading and no guess. The others hold for all sets, with or without a guess. README.md defines *fits*, *candidate* and *near*. A guess that equals the marker is no guess, so nothing is near it.

1. I'm told of a conflict only if no value in the range fits all the readings. So if the true value is in range and every error is within its tolerance, the readings never conflict and no sensor is blamed. Any range that I then get without a guess contains the true value.
2. If the readings fit separate answers, I'm told that they're ambiguous, and never handed one of the answers.
3. I get a range whenever there's just one answer, and every value in it is in range and fits all the readings.
4. Listing the sensors in another order never changes the result. A suspect is still the same sensor, in its new place.
5. At or below the noise limit that the package states, no readings are ambiguous.
6. A set gets the same answer alone as among many, on any processor and any number of cores.
7. If I name a marker, I'm told that a set is missing just when one of its readings is that marker. Any other set keeps its answer, unless its guess is the marker.
8. If the true value is in range, the errors are within tolerance and my guess is within its spread of the true value, any chosen range contains it.
9. A guess changes an answer only from ambiguous to chosen, and does so just when exactly one candidate is near. The chosen range is all of that candidate.
10. At or below the spread limit, a set with a near candidate is never left ambiguous.
11. A sensor is named as the suspect only if the readings conflict, and the others fit some value in the range without it.
12. If two of my sensors conflict by themselves, adding others never makes me wait much longer to hear of the conflict.
13. Every promise in README.md about time or wrong answers is true as it's written.

## Other rules
- A sensor whose tolerance covers its whole period is accepted, and rules out nothing. If all are like that, the answer is the whole range. A marker from such a sensor still makes its set missing.
