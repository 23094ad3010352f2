# Notes

## Open questions
SPEC.md leaves these open. Each has the answer that the package gives today.
- **How far is "too far"?** A reading is rejected if a sound sensor would miss by as much less than
  once in 10,000 readings. Each sensor can set its own chance.
- **Which prediction is a reading held against?** The one from the earlier steps alone. So the order
  of a step's readings doesn't matter, and one of them can't get another rejected. The backward pass
  doesn't reconsider a verdict.
- **May a sensor have no noise?** No. Two exact readings could contradict each other, and there
  would be no estimate. The start and the motion may be exact.
- **Can every mean be within a thousandth of its deviation?** Not where the deviation is zero, or
  finer than an F64 of the mean's size. The call succeeds there, rather than failing with
  `PrecisionLost`. README.md lists the rounding that's left. An exact component that no sensor
  sees has no limit on its error at all. The alternative is to hold it to a share of its size.
- **Is a rejected reading's effect the same as a missing one's to the last bit?** Yes, with two
  exceptions. A reading whose chance is within rounding of its threshold may be used with 16 digits,
  and so help to call for 31, with which it's rejected. Without it, 16 might have done. Both answers
  are within the thousandth. The same goes for 31 and 307. Closing that would take a second run
  without the rejected readings. And if a residual's deviation would be past 1e308, the reading
  can't be judged, so the call fails with `Overflow`, even if the reading is a NaN.
- **Are a model's numbers exact?** Yes, as F64s. So sensors that read along (0.3, 0.7) and
  (0.9, 2.1) aren't quite parallel, and with a variance of 1e30 that says a little about the other
  direction. The exception is a covariance that's singular to within about 1e-15 per component,
  measured in correlations. It's taken as singular, however large its variances are. Unrelated
  components count too: variances of 3e14 + 1 with a covariance of 3e14 leave the difference a
  variance of 2 in a state of 4 components, and of 0 in one of 12, where sound readings of it are
  rejected. The alternative is to take every covariance at its word. Then a caller's rounding of a
  singular one with 1e30 in it would add a variance of about 1e14.

## Rules that must always hold
1. I get exactly one estimate for each step, even where every sensor is silent.
2. Each of my readings is in its sensor's record once, marked used or rejected.
3. A rejected reading has the same effect as a missing one.
4. A reading is rejected if it's too far from the prediction, and not otherwise.
5. Smoothing never increases a variance, not even by rounding.
6. Each estimate is the mean and covariance that my model gives, knowing all the used readings.
7. Each estimate has my state's shape, and never a NaN, an infinity or a negative variance. If my
   input makes no sense, I'm told where, and if it does, it isn't called invalid.
8. Saying that I know nothing of the start never gives me a wrong estimate, or costs me a sound
   reading. Nor does a long record, or a state that's far from zero. If a model is too extreme for
   that, I'm told at which step precision was lost.

## Other rules
- The start describes the first step, so the model's motion isn't applied before it. If the first
  step has a motion of its own, that one is applied to the start.
- An empty record gives no estimates, and an empty list of surprises for each sensor.
- A sensor may have several readings at one step. They count as independent, and each gets a verdict.
- A reading is used or rejected as a whole, judged by the values that it has. One with no values at
  all is marked used, and changes nothing.
- A reading that holds a NaN or an infinity is rejected, whatever `reject_below` is. A NaN doesn't
  mean a missing value. In a model or a motion, either one is `Invalid`.
- Each of a covariance's correlations may be 1e-9 from a symmetric, possible one's, to allow for the
  caller's rounding. Its lower triangle is the one that's used.
- A variance within rounding of the largest F64 may fail with `Overflow`.
- Two sensors can't have the same name.
- A record is checked as it's filtered, so an `Overflow` or a `PrecisionLost` is reported before an
  `Invalid` reading or motion that comes later.
