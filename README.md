# kalman
This Stet package reconstructs a hidden state from a whole record of noisy, partly missing readings.
Use it once a run is over, when later readings can sharpen what you know of earlier steps. You
describe how the state moves, how each sensor sees it, and how noisy both are. The package filters
forward, sets aside readings that are too far from the prediction, and smooths backward. It returns
the state and its uncertainty at every step, and a verdict on every reading.

## Smoothing a record
Add the package to your program with `stet add PATH_TO_THIS_FOLDER local/kalman`. That takes a few
seconds, or half a minute more on an empty cache. Then put this in src/main.stet, and run it with
`stet run`.

```stet
import local/kalman { Estimate, Model, Motion, Reading, Sensor, Step, smooth }

fn gauged(level: F64) -> Step { Step { readings: [Reading { sensor: "gauge", values: [level] }] } }

fn main() {
  // A water level that drifts at random. Each noise is a covariance, and not a standard deviation.
  model = Model {
    start: Estimate { mean: [0.0], covariance: [[1e6]] },
    motion: Motion { transition: [[1.0]], noise: [[0.04]] },
    sensors: [Sensor { name: "gauge", observation: [[1.0]], noise: [[0.01]] }],
  }

  // The gauge is silent at step 1, and wrong at step 2.
  run = smooth(model, [gauged(5.0), Step {}, gauged(99.0), gauged(5.7)])
  for step, level in run.smoothed {
    Console.print("step {step}: {level.mean[0].to_fixed(2)} ± {level.deviation(0).to_fixed(2)}")
  }

  for surprise in run.surprises["gauge"] {
    Console.print("the reading at step {surprise.step} was {surprise.verdict}")
  }
}
```
```text
step 0: 5.05 ± 0.10
step 1: 5.25 ± 0.18
step 2: 5.45 ± 0.18
step 3: 5.65 ± 0.10
the reading at step 0 was used
the reading at step 2 was rejected
the reading at step 3 was used
```

demo/main.stet has two sensors and a state of two numbers, and kalman.stet documents every field.

A call has two [options](#options). It can *judge by the whole record*, and not just by the earlier
steps. It can also return a sensor's *signal*, which is what that sensor should have read. The
package works with 16, 31 or 307 digits, whichever your record [needs](#precision).

## What's proved
The proofs cover the shape of a result, and which readings may reach it. **That its numbers are
right is only tested.** That goes for every mean, covariance, residual, distance and chance, and for
a signal being the observation times the state.

These hold of every call of `smooth`:
- No index, shape or integer inside the package can make it panic. It can run out of memory, and
  core/long.stet assumes one thing, that 128 bits fit in an F64.
- Input gets no answer if it has a wrong shape, a NaN or an infinity outside a reading, a threshold
  that isn't from 0 to 1, two sensors of one name, a reading that fits no sensor, or a name in
  `signals_of` that isn't a sensor's.
- Other input is only called `Invalid` for a covariance. Which covariances are refused is only
  tested. So is that everyday input doesn't fail with `Overflow` or `PrecisionLost`.

These hold whenever `smooth` returns a result:
- Each sensor has exactly one verdict for each of its readings, in order of step.
- A sensor has a signal if you name it, and not otherwise.
- The state and each signal have exactly one smoothed and one filtered estimate for each step, with
  a mean and a square covariance of the right size.
- No estimate holds a negative variance, a NaN or an infinity. The last two are checked on every
  call.
- No smoothed variance is above the filtered one, not even by rounding. That's checked on every
  call, and an excess that's put down to rounding is taken off.
- Signals are worked out from the used readings alone.
- Naming a sensor changes no verdict, surprise or estimate of the state by a single bit, as long as
  the call succeeds both ways.

These hold with the default judge:
- Each reading is judged against the prediction from the earlier steps alone.
- A reading is marked used exactly when its distance is finite and its chance is at least the
  sensor's `reject_below`.
- Each filtered estimate of the state is its step's prediction, updated with each of that step's
  used readings and with no other.
- Leaving out any of the rejected readings changes no estimate of the state by a single bit, if both
  calls succeed with the same number of digits. That they do is only tested, and it has two known
  [exceptions](#verdicts). For signals, this whole rule is only tested.

These hold when it judges by the whole record:
- A reading whose distance is finite and whose chance is at least the sensor's `reject_below` is
  marked used. No other is, unless it's within half a thousandth of a deviation of its gate. That
  it's held against all the other used readings is only tested.
- The state's estimates are those that the default judge gives for the used readings alone, with
  every threshold at 0. So no rejected value is in them, though one may change how many digits
  they're worked out with.

`stet add` doesn't repeat the proofs, so it reports some 100 "unproved guards", all of which are
proved here. It also reports a loop that may not end, which is the whole record's search for
verdicts. If your own program says `must only panic explicitly`, its first `stet prove` repeats some
of the proofs, which takes a minute or two.

## What's only tested
- Estimates, signals, residuals, distances, chances and verdicts agree with a plain version that has
  450 digits, with either judge. The tests draw random models and thresholds, variances of up to
  1e100, sensors with many values, used readings of up to about 1e240, and records of up to 200
  steps, or 40 for signals and for the whole record. A few fixed records are longer.
- **The number of digits is chosen by an estimate of the rounding, and not a proved bound.** Random
  records of up to 5,000 steps are made as hard as 16 digits are trusted with, and held against 31.
  Shorter ones do that for 31 digits against 307.
- A state that shrinks by up to 1e385 and grows back has the estimates that it would have had, or
  else the call fails. It succeeds if the state shrinks by less than 1e289, or doesn't come back.
- Over a million simulated steps, the stated variances and the rate of rejections are the real ones.
- Possible covariances are accepted, whatever their rank and units, and so is each one that the
  package returns. Impossible ones are refused, and a refusal names the right field.
- Components that are independent of yours, and that your sensors don't see, change no verdict, and
  move no estimate or residual by more than a thousandth of a deviation.
- A reading that holds a NaN or an infinity is rejected, whatever its threshold is.
- Judging by the whole record keeps the [promises below](#judging-by-the-whole-record), and a huge
  value that it rejects doesn't make it fail.
- **That the whole record's search ends is argued and tested, but not proved.** Each change that's
  kept lowers the misfit. If rounding ever brought back the same verdicts, the call would try more
  digits, and past the last it would fail with `PrecisionLost`.
- Long records that are judged as a whole, and sensors with thousands of values, keep to limits on
  their processor time.

## Options
### Describing a model and a record
| To say that | Write |
|-|-|
| next = F · state + offset + noise | `Motion { transition: F, noise: Q, offset }`. The offset is optional |
| reading = H · state + noise | `Sensor { name, observation: H, noise: R }` |
| errors are independent | `diagonal([variance, …])` in place of a matrix, which is a list of rows |
| the start is unknown | a huge variance, such as 1e30 |
| a sensor is silent | no reading from it in that `Step` |
| a reading lacks a value | `none` in its place in `values`. A NaN gets the whole reading rejected |
| steps are uneven | `Step { readings, motion }`, with the motion that leads to that step |
| a sensor's gate is wider or narrower | `reject_below`, the share of sound readings that you'd give up. It's 0.0001 by default, and 0 lets in any finite distance |

The start describes the first step, so the model's motion isn't applied before it. If the first step
has a motion of its own, that one is applied to the start.

`smooth(model, record)` returns four things:
- `smoothed` has each step's mean and covariance, knowing the whole record.
- `filtered` has the same, knowing only the readings up to and including that step's.
- `surprises` has a list for each sensor's name, with an entry for each reading. That gives its
  step, its verdict (`:used` or `:rejected`), its residuals, how many standard deviations off it
  was, and the chance of that.
- `signals` has the signal of each sensor that you name in `signals_of`, and of no other.

It fails in one of three ways:
- `Invalid` names a field that makes no sense, such as a wrong shape, an impossible covariance or a
  name that isn't a sensor's.
- `Overflow` names the step at which an estimate outgrew an F64.
- `PrecisionLost` names the step at which the model was too extreme for an accurate answer.

### Judging by the whole record
By default a reading is judged by the earlier steps alone. With `judge_by: :whole_record`, it's held
against the model and all the *other used* readings: earlier ones, later ones and those at its step.
Choose that if a wild reading may come when little is known, as at a vague start or after a long
silence, or if the state sometimes changes faster than its noise allows. Keep the default if you
need the [speed](#time-and-memory), or the verdicts that a live filter would have given.

```stet
import local/kalman { Estimate, Model, Motion, Reading, Sensor, Step, smooth }

fn gauged(level: F64) -> Step { Step { readings: [Reading { sensor: "gauge", values: [level] }] } }

fn main() {
  model = Model {
    start: Estimate { mean: [0.0], covariance: [[1e6]] },
    motion: Motion { transition: [[1.0]], noise: [[0.04]] },
    sensors: [Sensor { name: "gauge", observation: [[1.0]], noise: [[0.01]] }],
  }

  // The first reading is wrong, and nothing earlier can show that.
  record = [gauged(99.0), gauged(5.0), gauged(5.1), gauged(5.2)]
  usual = smooth(model, record)
  whole = smooth(model, record, judge_by: :whole_record)
  for run in [usual, whole] {
    verdicts = run.surprises["gauge"].map(surprise => surprise.verdict)
    Console.print("{verdicts}, and the level ends at {run.smoothed[3].mean[0].to_fixed(2)}")
  }
}
```
```text
[used, rejected, rejected, rejected], and the level ends at 99.00
[rejected, used, used, used], and the level ends at 5.18
```

- A reading's residuals, deviations, distance and chance come from that comparison, whether it's
  used or rejected. It never vouches for itself.
- It's used exactly when it's plausible there, so the verdicts agree with one another. One that's
  within a thousandth of a deviation of its gate may go either way.
- The estimates are those that the used readings give with every gate open. So a filtered one takes
  in the used readings up to its step, though later ones had a say in which those are.
- Several sets of verdicts may agree. If using every finite reading is one, that's the answer.
  Otherwise it searches for a low *misfit*: the squared Mahalanobis distance of all the used
  readings together, plus the squared distance of each rejected finite reading's gate. That may not
  be the least possible, but beyond rounding it's never above the misfit of the default verdicts.
  The same input always gives the same answer.
- If you leave out all the rejected readings and call again, the rest are all used and the estimates
  stay the same, unless a reading stands at its gate.

### What a sensor should have read
A sensor's signal is what it would read if it had no noise: its observation times the state. Name
sensors in `signals_of` to get their series with the gaps filled and the wild values replaced. Don't
multiply out the state's estimates yourself, since the variance of a well-measured sum of vague
components is lost in F64s.

```stet
import local/kalman { Estimate, Model, Motion, Reading, Sensor, Step, diagonal, smooth }

fn metered(value: F64) -> Step { Step { readings: [Reading { sensor: "meter", values: [value] }] } }

fn main() {
  // The meter reads a level plus a swing, which changes its sign at each step.
  model = Model {
    start: Estimate { mean: [0.0, 0.0], covariance: diagonal([100.0, 100.0]) },
    motion: Motion { transition: diagonal([1.0, -1.0]), noise: diagonal([0.1, 0.0]) },
    sensors: [Sensor { name: "meter", observation: [[1.0, 1.0]], noise: [[0.25]] }],
  }

  // It's silent at steps 2 and 5.
  record = [metered(12.0), metered(8.0), Step {}, metered(8.4), metered(12.6), Step {}]
  run = smooth(model, record, signals_of: ["meter"])
  for step, meter in run.signals["meter"].smoothed {
    Console.print("step {step}: {meter.mean[0].to_fixed(2)} ± {meter.deviation(0).to_fixed(2)}")
  }
}
```
```text
step 0: 12.13 ± 0.42
step 1: 8.09 ± 0.39
step 2: 12.29 ± 0.47
step 3: 8.30 ± 0.39
step 4: 12.45 ± 0.42
step 5: 8.35 ± 0.57
```

- A signal has a `smoothed` and a `filtered` estimate for each step, with a mean for each of the
  sensor's values and a square covariance. That's so whether the sensor was silent there, or its
  reading was used, rejected or partly missing. The sensor's own noise isn't added.
- For a total, a difference or other units, add a sensor that has no readings, and name it. Any
  valid noise will do, such as 1.
- Signals follow the call's verdicts, with either judge.
- A name that's given twice counts once, and one that isn't a sensor's is `Invalid`, even if the
  record is empty.

### Carrying on when more readings come
Any estimate that's returned is accepted as a `start`. To carry on, start from the last one, and put
a silent `Step {}` before the new steps, since the start describes the first step.

**An estimate that's still vague can be past the limit on nearly singular
[covariances](#covariances).** Say that two components start with variances of 1e30, and only their
sum has been read. The covariance's F64s can't hold that sum's variance, so the next call takes the
sum as exact, and may reject sound readings of it. Until every vague component has been pinned down,
keep the record, and call again from the first start with the old steps and the new. If some
direction is never seen, give it a modest variance at the start, or make the measured mix a
component of its own.

## Limits and costs
### Verdicts
**A long run of rejections usually means that the model is wrong,** and not the sensor. If the state
jumps further than the motion's noise allows, or a wild reading is believed after a vague start,
then the sound readings that follow look implausible. Raise the noise, tighten the start, or judge
by the whole record.

Judging by the whole record has limits of its own:
- **Wild readings that agree with each other can outvote sound ones.** A long enough run of fixes
  that are all off by the same amount looks like a real detour. It's then followed, and the sound
  fixes at its ends are rejected. That's easiest at either end of the record or of a silence. Of two
  readings that contradict each other, with little else to go on, either may be the one that's used.
- **Leaving out only some of the rejected readings may change other verdicts,** since the search may
  then find another set that agrees.
- A sudden change that's far beyond the motion's noise still costs the readings around it, until the
  model can bridge the gap.

A rejected reading has the same effect as a missing one, with two exceptions:
- If its chance is within rounding of its threshold, it may be used with 16 digits, and so help to
  call for 31, with which it's rejected. Without it, 16 might have done. The same goes for 31 and
  307. Both answers are within the promised precision, and no second run is made.
- If a residual's deviation would be past 1e308, the reading can't be judged. The call then fails
  with `Overflow`, even if the reading is a NaN.

### Precision
Each mean and residual is meant to be within a thousandth of its true deviation, and each deviation
within a thousandth of its true value, however vague the start is, and however long the record. That
goes for either judge, and for signals.

How many digits that takes depends on the record's *span*: how many times larger a component gets
than the least change in it that a sensor or its own estimate, filtered or smoothed, can tell. Its
size is its deviations added up over all the steps and used readings, plus its means added up over
as many steps as the filter remembers. Wild readings that are used multiply its deviations by how
far off they are, at earlier and later steps alike.

| Span, roughly | Such as, with a sensor's noise of 0.0001 | Digits | Time |
|-|-|-|-|
| Up to 1e11 | A start variance of 1e12 | 16 | 1 |
| Up to 1e26 | A start variance of 1e30 | 31 | 1.5 to 4 times as long, for 2 to 13 components |
| Up to 1e300 | A start variance of 1e100 | 307 | 50 to 200 times as long, for 2 to 5 components |

The next row may be needed sooner than you'd expect:
- Doubt from a motion counts as the start's does, and all the model's sensors count, even those with
  no readings.
- A direction that's never seen, or that has no motion noise, adds to the span at every step.
- The digits are chosen for the whole state, so an unrelated component can make a call slower.
- Judging by the whole record needs more digits in a long record that's far from zero, and where a
  reading is the only one that tells of some direction.
- A signal needs more if it's known exactly, or is far sharper than its components.

A call fails in these cases, even if the cause is a component that's unrelated to the rest:
- **Past a span of about 1e300, it fails with `PrecisionLost`.** That takes something like a
  variance of 1e308 and a sensor's noise of 1e-300. An exact, unstable component may get there on a
  long record.
- **A state that shrinks below about 1e-308 and grows back fails with `PrecisionLost` too,** even if
  it's exact and no sensor sees it. Nothing is known of how far below it went, so growing by some
  260 powers of ten counts as coming back. One that decays away for good is no trouble, however long
  the record is.
- An estimate that outgrows an F64 fails with `Overflow`, and so may a variance that's within
  rounding of the largest F64.
- If a signal outgrows an F64 or the last row of digits, the whole call fails, though it might
  succeed without that name.

Two kinds of rounding are left, and neither is reported:
- Results are F64s, so a mean has 16 digits, however small its deviation is. A variance below 1e-308
  has fewer, and one below 5e-324 is zero. The covariances of such a component are given as zero.
- A deviation may be smaller than the rounding in its estimate if it's zero, if it's finer than an
  F64 of its mean, or if it's 1e16 times below all the model's own (the start's, the motion's and
  the sensors'). It takes a component that's known exactly, or one with no motion noise. The call
  succeeds there. **An exact component that no sensor sees has ordinary rounding, with no promised
  limit.**

### Covariances
The start's covariance and a motion's noise may be singular. A sensor's noise must be positive
definite, since two exact readings could contradict each other.

Two components are *related* if a chain of covariances that aren't zero joins them in that matrix.
Each related group is judged as if it were the whole matrix, wherever its components stand.

**A covariance that's singular to within rounding is taken as singular,** and that isn't reported.
So a matrix with 1e30 in every cell can't also say that two components differ by about 1. Make that
difference a component.

A group of n is factored a component at a time. One is taken as fixed by those before it if they
leave no more than n × 8.9e-16 of its variance unexplained. Say that each has a variance of 1 of its
own, on top of an offset that they all share. Then that 1 is kept if the offset's variance is up to
about 1.1e15 / (n − 1), which is 1.1e15 for a pair and 1e14 for twelve. Past that, a start or a
motion has a difference that's taken as exact, so sound readings of it can be rejected, and a
sensor's noise is `Invalid`.

Each correlation may be off by 1e-9, to allow for your own rounding. A group of n is impossible if
its matrix of correlations still isn't positive definite with n × 1e-9 added to its diagonal. For a
pair, that's a correlation past 1.000000002.

### Time and memory
Both grow about in step with the record. These times are from an optimized build, and the state has
two numbers.

| Call | Time | A million steps, with two sensors |
|-|-|-|
| With neither option | 1 | About 4 seconds, or 6 from a start variance of 1e30, and up to 1.4 GB |
| With the default judge and signals, which all share one more run | About 2.5 times as long | About 8 seconds and 2 GB, with one signal |
| Judging by the whole record | 10 to 30 times as long, and about twice the memory | About 100 seconds and 2.8 GB |

Judged by the whole record, 100,000 fixes of a track, one in twenty of them wild, take 3 to 6
seconds and 220 MB. A truth that drifts away from its model costs more. For a settling level that's
modeled as a constant, 100,000 steps take 5 to 10 seconds, and a curve that's modeled as a straight
line takes up to ten times that. **The time can grow faster, up to the square of the record's
length,** if separate stretches of used readings have to move at once. That happens where the truth
swings back and forth faster than the motion's noise allows, or where several components each curve
away from a straight line.

**A sensor may have thousands of values, if their noises are independent.** A call then reads
through the noise matrix a few times at most, which takes about 0.1 seconds for 4,096 values, and
each reading takes a time in step with its values. Naming it in `signals_of` gives a square
covariance for each step, as large as that matrix.

**With even one covariance in its noise, a call's time grows with the cube of the sensor's values,**
even for an empty record: about 0.6 seconds for 512, 5 for 1,024 and 40 for 2,048, and more if it
needs more digits, names a sensor or judges by the whole record. Each reading's time then grows with
their square, or up to their cube if it lacks many. If only small groups of values are related, make
each group a sensor, which then gets a verdict of its own.

## Changing the package
The claims are on `smooth` in kalman.stet, and in proved.stet. `stet prove --thorough` proves them
and every guard, in several minutes, and `stet test --thorough --scripts` runs all the tests.
NOTES.md has the rules that must always hold, and tests/README.md says where each test is and how to
add one.
