# Reviews

## 2027-01-07
Steps and components are counted from 0.

### What was tried
- About 19,000 random records, through `smooth` with either judge and with signals, against a plain
  smoother with 400 digits. They had trends, seasons, lags, singular noise, uneven steps, missing
  values, NaNs, wild values up to 1e300 and starts up to 1e60. No estimate, residual or verdict was
  wrong, and rule 12's promises held.
- Changing one number of a small record at a time, to make its error grow. That found both bugs.
- Units scaled by 2^-400 to 2^380, an empty state, a sensor with no values, odd and repeated names.
- The time taken by up to 400,000 badly fitting steps, by runs of fill values, by 20,000 readings at
  one step, and by 24 components. It was about what README.md says.

### Bugs
Both give a wrong mean with no failure. NOTES.md's rules 6 and 8 and README.md's "Precision and
speed" promise a thousandth of a deviation, or else `PrecisionLost`, and none of their exceptions
applies. README.md knew of misses of up to 2 thousandths.

**1. After a wild reading is used, a smoothed mean can be hundreds of deviations off.**

```stet
model = Model {
  start: Estimate { mean: [0.0, 0.0], covariance: diagonal([1.0, 1.0]) },
  motion: Motion { transition: [[1.0, 1.0], [0.0, 3.0]], noise: diagonal([0.0, 0.0]) },
  sensors: [Sensor { name: "g", observation: [[1.0, 0.0]], noise: [[1.0]], reject_below: 0.0 }],
}

record = List.filled_by(24, step => Step {
  readings: [Reading { sensor: "g", values: [if step == 21 { 1e9 } else { 0.0 }] }],
})

first = smooth(model, record).smoothed[0]
```
- Right: `first.mean[1]` is 0.00104909812191, with a deviation of 2.088e-11. With no motion noise,
  step k reads x0 + x1 (3^k - 1) / 2, so this is least squares in two unknowns, solved in fractions.
- Seen: 0.00104910507798, with that deviation, by either judge. That's 333 deviations off, or
  333,000 times what's promised. The signal of an added sensor that observes (0, 1) has the right
  mean, so one call then gives two answers for one quantity.
- Of some 6,000 records like it, about a quarter break the promise. They had a growth of 2, 3 or 10,
  8 to 35 steps, and one reading of 1e4 to 1e9 near the end.
- The default thresholds don't rule it out. Start at 0 with variances of (100, 100, 0). The
  transition's rows are (1, 1, 0), (0, 10, 0) and (0, 0, 0), and its noise is diagonal (0, 0, 1e10).
  Sensors g, h and k observe (1, 0, 0), (1, 0, 1) and (0, 0, 1), each with a noise of 0.01. At steps
  0 to 9, g reads 0. At step 10, h reads 1e5 and then k reads -1e5. All are used. Component 1's
  smoothed mean at step 0 should be 1.78621444004e-4, with a deviation of 1.3e-10. It's
  1.78621443752e-4, which is off by 1.9 times what's promised.

**2. After wild readings are used, an unseen component's filtered mean is just past the promise.**

Start at (0, 0), with independent variances of 3e6. The transition's rows are (-1, 1) and (0, 1),
and its noise is diagonal (1, 7.5e-9). The sensor observes (0, 100), with a noise of 0.25 and a
threshold of 0. Steps 0 to 4 read nothing, 1e6, -1e7, nothing and -1e7.
- Right: component 0's filtered mean at step 4 is -10.9934, with a deviation of 1732, by the
  400-digit smoother.
- Seen: -13.0985, which is off by 1.2 times what's promised. It's unlikely to hurt anyone.

### For the owner to decide
README.md or NOTES.md allows each of these, but a user could be hurt. "The gauge" is README.md's
first model.
- **Carrying on from a returned estimate can lose sound readings, with no warning.** Two constants
  start with variances of 1e30, and a sensor with a noise of 1 reads their sum: 8, 9, 12, 12, 12. One
  call uses all five, and gives a sum of 10.6 ± 0.45. Now stop after the 8, and pass that estimate as
  the next call's start. Its covariance is taken as singular, so each 12 is rejected, and the sum is
  8 ± 0. README.md gives the limit, but doesn't say that the package's own results can be past it.
- **The whole record can follow a dead sensor that the default rejects.** bench/whole_track.stet's
  model reads 3,500 sound fixes, and then -9999 for 1,500 steps. The default rejects just the -9999s.
  The whole record uses 1,143 of them, rejects 480 sound fixes, and ends at -9999.
- **By default, two readings at one step are both used, however they disagree,** if little was known
  before. The gauge reads 5 and 99 at step 0, and then 5, 5.1 and 5. The level stays at 52, and the
  last three are rejected. A lone wild first reading does the same, as README.md shows.
- **An unrelated component can fail the whole call.** Add one to the gauge that no sensor sees, with
  a variance of 1 and a growth of 10% a step. A long record fails with `Overflow` at step 3,724. A
  named signal that overflows also costs the state's answer. Both are at least reported.
- **An exact component that no sensor sees can be wrong, with a deviation of 0.** One that starts at
  1e17 and gains 1 a step is still 1e17 after 1,000 steps.
