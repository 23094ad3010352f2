# Notes

## Rules that must always hold
1. I get exactly one smoothed and one filtered estimate for each step, even where every sensor is
   silent. That goes for the state, and for the signal of each sensor that I name, which is its
   observation times the state. Rules 3 and 5 to 8 hold of both.
2. Each of my readings is in its sensor's record once, marked used or rejected, however many values
   it has.
3. A rejected reading has the same effect as a missing one, but for README.md's two exceptions. When
   I judge by the whole record, that means that it has no part in any estimate. If I leave out all
   the rejected ones and call again, all the rest are used, and I get the same estimates to the
   promised thousandth, unless a reading stands at its gate.
4. A reading is rejected if it's too far from the prediction, and not otherwise. When I judge by the
   whole record, every used reading is plausible given the other used ones, and no rejected reading
   is. One that's within a thousandth of a deviation of its gate may go either way.
5. Smoothing never increases a variance, not even by rounding.
6. Each estimate is the mean and covariance that my model gives, knowing all the used readings.
   Rounding never gives me a wrong estimate, or costs me a sound reading. That's so for an unknown
   start, a long record, a state that's far from zero or that shrinks and grows back, and a wild
   reading that's used, however far off it is. If a model is too extreme for that, I'm told at which
   step precision was lost. A component that decays away for good is never too extreme.
7. Each estimate has the shape of my state or sensor, and never a NaN, an infinity or a negative
   variance. Its covariance is never refused as a start.
8. Components that are independent of mine, and that my sensors don't see, move none of my estimates
   or residuals beyond the promised thousandth, and cost me no sound reading. A related group in a
   covariance is refused among others just when it's refused alone.
9. If my input makes no sense, I'm told where, and if it does, it isn't called invalid.
10. Naming a sensor changes no verdict and no estimate of the state, not by a single bit.
11. Judging by the whole record always ends, in a time about in step with the record, even where the
    truth drifts away from my model. README.md says which records may take longer. If using every
    finite reading agrees with rule 4, that's the answer. Otherwise its misfit is never above that
    of the default verdicts, beyond rounding. A wild value that ends up rejected doesn't make it
    fail.
12. With independent noises and a small state, a sensor's time grows no faster than the number of
    cells in its noise.
13. Adding the package takes seconds, and yet an unproved guard in it fails the gate.

## Other rules
- A sensor may have several readings at one step. They count as independent, and each gets a
  verdict.
- By default, the order of a step's readings doesn't matter, and one of them can't get another
  rejected. Judged by the whole record, that order can decide which of several agreeing sets of
  verdicts is found.
- A reading is judged by the values that it has. One with no values at all is marked used, and
  changes nothing.
- An empty record gives an empty list of surprises for each sensor.
- If the default call fails for a wild reading that it believed, judging by the whole record can
  still succeed. There are then no default verdicts to hold its misfit against.
- A threshold of 0 has no gate, so a finite value that's rejected for an infinite distance adds
  nothing to the misfit.
- A model's numbers are exact, as F64s, except in a covariance that's singular to within rounding.
  So sensors that read along (0.3, 0.7) and (0.9, 2.1) aren't quite parallel, and with a variance of
  1e30 that says a little about the other direction.
- A covariance's two triangles may differ by 1e-9 of a correlation. The lower one is used, also to
  say which components are related.
- An unknown name in `signals_of` is reported before any other failure. A record is checked as it's
  filtered, so an `Overflow` or a `PrecisionLost` is reported before an `Invalid` reading or motion
  that comes later.
