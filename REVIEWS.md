# Reviews
The five bugs below have since been fixed, and so has the refusal of a returned estimate as a start.

## 2027-01-07
Steps and components are counted from 0.

### What was tried
- About 19,000 random records, through `smooth` with either judge and with signals, against a plain
  smoother with 400 digits. They had trends, seasons, lags, singular noise, uneven steps, missing
  values, NaNs, wild values up to 1e300 and starts up to 1e60. No estimate, residual or verdict was
  wrong, and rule 12's promises held.
- Changing one number of a small record at a time, to make its error grow. That found both bugs.
- Units scaled by 2^-400 to 2^380, an empty state, a sensor with no values, odd and repeated names.
- The time taken by up to 400,000 badly fitting steps, by runs of fill values, by 20,000 readings at
  one step, and by 24 components. It was about what README.md says.

### Bugs
Both give a wrong mean with no failure. NOTES.md's rules 6 and 8 and README.md's "Precision and
speed" promise a thousandth of a deviation, or else `PrecisionLost`, and none of their exceptions
applies. README.md knew of misses of up to 2 thousandths.

**1. After a wild reading is used, a smoothed mean can be hundreds of deviations off.**

```stet
model = Model {
  start: Estimate { mean: [0.0, 0.0], covariance: diagonal([1.0, 1.0]) },
  motion: Motion { transition: [[1.0, 1.0], [0.0, 3.0]], noise: diagonal([0.0, 0.0]) },
  sensors: [Sensor { name: "g", observation: [[1.0, 0.0]], noise: [[1.0]], reject_below: 0.0 }],
}

record = List.filled_by(24, step => Step {
  readings: [Reading { sensor: "g", values: [if step == 21 { 1e9 } else { 0.0 }] }],
})

first = smooth(model, record).smoothed[0]
```
- Right: `first.mean[1]` is 0.00104909812191, with a deviation of 2.088e-11. With no motion noise,
  step k reads x0 + x1 (3^k - 1) / 2, so this is least squares in two unknowns, solved in fractions.
- Seen: 0.00104910507798, with that deviation, by either judge. That's 333 deviations off, or
  333,000 times what's promised. The signal of an added sensor that observes (0, 1) has the right
  mean, so one call then gives two answers for one quantity.
- Of some 6,000 records like it, about a quarter break the promise. They had a growth of 2, 3 or 10,
  8 to 35 steps, and one reading of 1e4 to 1e9 near the end.
- The default thresholds don't rule it out. Start at 0 with variances of (100, 100, 0). The
  transition's rows are (1, 1, 0), (0, 10, 0) and (0, 0, 0), and its noise is diagonal (0, 0, 1e10).
  Sensors g, h and k observe (1, 0, 0), (1, 0, 1) and (0, 0, 1), each with a noise of 0.01. At steps
  0 to 9, g reads 0. At step 10, h reads 1e5 and then k reads -1e5. All are used. Component 1's
  smoothed mean at step 0 should be 1.78621444004e-4, with a deviation of 1.3e-10. It's
  1.78621443752e-4, which is off by 1.9 times what's promised.

**2. After wild readings are used, an unseen component's filtered mean is just past the promise.**

Start at (0, 0), with independent variances of 3e6. The transition's rows are (-1, 1) and (0, 1),
and its noise is diagonal (1, 7.5e-9). The sensor observes (0, 100), with a noise of 0.25 and a
threshold of 0. Steps 0 to 4 read nothing, 1e6, -1e7, nothing and -1e7.
- Right: component 0's filtered mean at step 4 is -10.9934, with a deviation of 1732, by the
  400-digit smoother.
- Seen: -13.0985, which is off by 1.2 times what's promised. It's unlikely to hurt anyone.

### For the owner to decide
README.md or NOTES.md allows each of these, but a user could be hurt. "The gauge" is README.md's
first model.
- **Carrying on from a returned estimate can lose sound readings, with no warning.** Two constants
  start with variances of 1e30, and a sensor with a noise of 1 reads their sum: 8, 9, 12, 12, 12. One
  call uses all five, and gives a sum of 10.6 ± 0.45. Now stop after the 8, and pass that estimate as
  the next call's start. Its covariance is taken as singular, so each 12 is rejected, and the sum is
  8 ± 0. README.md gives the limit, but doesn't say that the package's own results can be past it.
- **The whole record can follow a dead sensor that the default rejects.** bench/whole_track.stet's
  model reads 3,500 sound fixes, and then -9999 for 1,500 steps. The default rejects just the -9999s.
  The whole record uses 1,143 of them, rejects 480 sound fixes, and ends at -9999.
- **By default, two readings at one step are both used, however they disagree,** if little was known
  before. The gauge reads 5 and 99 at step 0, and then 5, 5.1 and 5. The level stays at 52, and the
  last three are rejected. A lone wild first reading does the same, as README.md shows.
- **An unrelated component can fail the whole call.** Add one to the gauge that no sensor sees, with
  a variance of 1 and a growth of 10% a step. A long record fails with `Overflow` at step 3,724. A
  named signal that overflows also costs the state's answer. Both are at least reported.
- **An exact component that no sensor sees can be wrong, with a deviation of 0.** One that starts at
  1e17 and gains 1 a step is still 1e17 after 1,000 steps.

## 2027-01-07, a second review
The code is unchanged, so the two bugs above still stand.

### What was tried
- About 6,400 records against a plain smoother with 200 digits or more, with either judge and with
  signals. They had seasons, ARMA terms, tanks that share a total, up to 2,500 steps, long silences,
  resets, correlated sensors, and motions that shrink the state and then undo that. Each mean,
  deviation, correlation, residual and distance was within the thousandth.
- About 3,000 records of everyday models, for needless failures and for time. None failed.
- Time, where the truth drifts slowly away from the model, with thresholds up to 1, and with
  thousands of sensors or of values in one sensor. That found bugs 1 and 2.
- A state that shrinks past an F64's range, which found bug 3, and 6,000 returned estimates passed
  back as starts.

### Bugs
Times are from an optimized build.

**1. Judging a slowly drifting level by the whole record takes time that grows with the square of
the record.**

```stet
model = Model {
  start: Estimate { mean: [0.0], covariance: [[1e6]] },
  motion: Motion { transition: [[1.0]], noise: [[0.0]] },
  sensors: [Sensor { name: "g", observation: [[1.0]], noise: [[1.0]] }],
}

record = List.filled_by(count, step => Step {
  readings: [Reading { sensor: "g", values: [F64(step).sqrt() / 2.0] }],
})

run = smooth(model, record, judge_by: :whole_record)
```
- Right: seconds. README.md says that the time grows "about in step with the record". It allows a
  badly fitting model, as this is, tens of times as long, but not a factor that keeps growing.
- Seen: each doubling of `count` takes four times as long, or more.

  | `count` | 12,500 | 25,000 | 50,000 | 100,000 | 200,000 |
  |-|-|-|-|-|-|
  | By default | 0.06 s | 0.04 s | 0.13 s | 0.19 s | 0.4 s |
  | By the whole record | 2.3 s | 8.6 s | 35 s | 141 s | 683 s |
- It needs neither clean readings nor an exact motion. With a normal error of variance 1 on each
  reading and a motion noise of 1e-8, 100,000 steps took 171 s. With a motion noise of 1e-6, they
  took 4 s. Anyone who models a settling or creeping quantity as a constant could meet it.

**2. A sensor with thousands of independent values takes minutes, even for one reading.**

Take the gauge's start and motion, and one sensor with `observation: List.filled(count, [1.0])` and
`noise: diagonal(List.filled(count, 1.0))`. The record is one step, where it reads 5 in each value.
A spectrometer or a 64 by 64 camera has that many values.
- Right: seconds at most. The same values from 4,096 sensors of one value each give the same
  estimate in 8 ms. README.md gives no limit or cost for a sensor's size.
- Seen: 0.5 s for 512 values, 4.6 s for 1,024, 46 s for 2,048 and 366 s for 4,096. With 2,048
  values and two components, an empty record took 55 s, and ten steps by the whole record 115 s.

**3. A state that shrinks past an F64's range and grows back is wrong, and is called exact.**

One component starts at 10, with a variance of 4. The model's transition is 0.5, and steps 1,101 to
2,200 have a motion of their own, whose transition is 2. Neither has noise. The only reading is 11,
at step 2,200, from a sensor with an observation and a noise of 1.
- Right: 1,100 doublings undo 1,100 halvings, so the prediction is 10 ± 2. The reading is used, and
  the first and last steps are both smoothed to 10.8, with a variance of 0.8. That's what it gives
  for 1,000 of each. Or else it should fail with `PrecisionLost`, by NOTES.md's rules 6 and 8.
- Seen, by either judge and with no failure: the reading is rejected, the last step is 0 ± 0, and
  the first is 10 ± 2. README.md lets a tiny variance be reported as zero, but these two aren't tiny.
  Few real models would do this.

### For the owner to decide
- **The package can refuse its own estimate as a start.** Two components start at 0, with variances
  of 100. The transition is diagonal (1, 0.5), with no noise, and a sensor with a noise of 1 reads
  their sum as 5 at each step. After 539 to 1,066 steps, the last estimate has a variance of 0 beside
  a covariance that isn't, such as -1.2e-183 after 600. As a start, that's `Invalid`: "must be
  positive semidefinite". A decay of 0.9 does it too, after 3,600 steps. README.md allows both the
  zero and the refusal, but a program that carries on from its last estimate would stop there.
- **With an unknown start, the whole record can cost far more than 30 times the default,** even if
  the model fits. One drawn model had 11 components, some with start variances of 1e30, and two
  trends that one sensor read together. Its 2,500 steps took 0.15 s by default, and 146 s by the
  whole record. README.md says that more digits may be needed sooner, but a user can't tell when.
  Five plain models with such starts stayed within 10 times.
