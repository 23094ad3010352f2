# kalman
A Stet package that reconstructs a hidden state from a whole record of noisy, partly missing
readings. You describe how the state moves, how each sensor sees it, and how noisy both are. It
filters forward, sets aside readings that are too far from the prediction, and smooths backward. If
you ask, it judges each reading by the whole record instead, or says what a sensor should have read.

Add it with `stet add PATH_TO_THIS_FOLDER local/kalman`, which takes a few seconds. (That command
also checks your own program, which on an empty cache can take half a minute more.) Then:

```stet
import local/kalman { Estimate, Model, Motion, Reading, Sensor, Step, smooth }

fn gauged(level: F64) -> Step { Step { readings: [Reading { sensor: "gauge", values: [level] }] } }

fn main() {
  // A water level that drifts at random. Each noise is a covariance, and not a standard deviation.
  model = Model {
    start: Estimate { mean: [0.0], covariance: [[1e6]] },
    motion: Motion { transition: [[1.0]], noise: [[0.04]] },
    sensors: [Sensor { name: "gauge", observation: [[1.0]], noise: [[0.01]] }],
  }

  // The gauge is silent at step 1, and wrong at step 2.
  run = smooth(model, [gauged(5.0), Step {}, gauged(99.0), gauged(5.7)])
  for step, level in run.smoothed {
    Console.print("step {step}: {level.mean[0].to_fixed(2)} ± {level.deviation(0).to_fixed(2)}")
  }

  for surprise in run.surprises["gauge"] {
    Console.print("the reading at step {surprise.step} was {surprise.verdict}")
  }
}
```
```text
step 0: 5.05 ± 0.10
step 1: 5.25 ± 0.18
step 2: 5.45 ± 0.18
step 3: 5.65 ± 0.10
the reading at step 0 was used
the reading at step 2 was rejected
the reading at step 3 was used
```
demo/main.stet has two sensors and a state of two numbers. kalman.stet documents every field.

## Using it
| To say | Write |
|-|-|
| next = F · state + offset + noise | `Motion { transition: F, noise: Q, offset }`. The offset is optional |
| reading = H · state + noise | `Sensor { name, observation: H, noise: R }` |
| Errors are independent | `diagonal([variance, …])` in place of a matrix, which is a list of rows |
| The start is unknown | A huge variance, such as 1e30 |
| A sensor is silent | No reading from it in that `Step` |
| A reading lacks a value | `none` in its place in `values` |
| Steps are uneven | `Step { readings, motion }`, with the motion that leads to that step |
| A sensor's gate is wider or narrower | `reject_below`, the share of sound readings that you'd give up. It's 0.0001 by default, and 0 lets in any finite distance |

`smooth(model, record)` returns:
- `smoothed`: each step's mean and covariance, knowing the whole record.
- `filtered`: the same, knowing only the readings up to and including that step's.
- `surprises`: for each sensor's name, an entry for each reading, with its step, its verdict
  (`:used` or `:rejected`), its residuals, how many standard deviations off it was, and the chance
  of that.
- `signals`: what each sensor that you name in `signals_of` should have read (see below).

It fails with `Invalid`, which names the field, if a shape is wrong, a covariance is impossible or a
name isn't a sensor's. The start's covariance and the motion's noise may be singular, but a
sensor's noise must be positive definite. It fails with `Overflow` if an estimate outgrows an F64,
and with `PrecisionLost` if the model is too extreme for an accurate answer (see below).

**A long run of rejections usually means that the model is wrong,** and not the sensor. If the state
jumps further than the motion's noise allows, or a wild reading is believed after a vague start,
then the sound readings that follow look implausible. Raise the noise, tighten the start, or judge
by the whole record.

## Judging by the whole record
By default a reading is judged by the earlier steps alone. With `judge_by: :whole_record`, it's held
against the model and all the *other used* readings: earlier ones, later ones and those at its step.

```stet
import local/kalman { Estimate, Model, Motion, Reading, Sensor, Step, smooth }

fn gauged(level: F64) -> Step { Step { readings: [Reading { sensor: "gauge", values: [level] }] } }

fn main() {
  model = Model {
    start: Estimate { mean: [0.0], covariance: [[1e6]] },
    motion: Motion { transition: [[1.0]], noise: [[0.04]] },
    sensors: [Sensor { name: "gauge", observation: [[1.0]], noise: [[0.01]] }],
  }

  // The first reading is wrong, and nothing earlier can show that.
  record = [gauged(99.0), gauged(5.0), gauged(5.1), gauged(5.2)]
  usual = smooth(model, record)
  whole = smooth(model, record, judge_by: :whole_record)
  for run in [usual, whole] {
    verdicts = run.surprises["gauge"].map(surprise => surprise.verdict)
    Console.print("{verdicts}, and the level ends at {run.smoothed[3].mean[0].to_fixed(2)}")
  }
}
```
```text
[used, rejected, rejected, rejected], and the level ends at 99.00
[rejected, used, used, used], and the level ends at 5.18
```

**Choose it** if a wild reading may come when little is known, as at a vague start or after a long
silence, or if the state sometimes changes faster than its noise allows. Keep the default if you
need the speed, or the verdicts that a live filter would have given.

- A reading's residuals, deviations, distance and chance come from that comparison, whether it's
  used or rejected. It never vouches for itself.
- It's used exactly when it's plausible there, so the verdicts agree with one another. One that's
  within a thousandth of a deviation of its gate may go either way.
- The estimates are those that the used readings give with every gate open. So a filtered one takes
  in the used readings up to its step, though later ones had a say in which those are.
- Several sets of verdicts may agree. If using every finite reading is one, that's the answer.
  Otherwise it searches for a low *misfit*: the squared Mahalanobis distance of all the used
  readings together, plus the squared distance of each rejected finite reading's gate. That may not
  be the least possible, but beyond rounding it's never above the misfit of the default verdicts.
  The same input always gives the same answer.

**It costs 10 to 30 times as long as the default, and about twice the memory.** Both still grow
about in step with the record. 100,000 fixes of a track, one in twenty of them wild, take 3 to 6
seconds and 220 MB in an optimized build, and the million steps below take about 100 seconds and 2.8
GB. The promises on precision below hold here too, but the next row of digits is needed sooner: in a
long record that's far from zero, and where a reading is the only one that tells of some direction.

**A truth that drifts away from its model costs more, but still about in step with the record.** For
a settling level that's modeled as a constant, 100,000 steps take 5 to 10 seconds. A curve that's
modeled as a straight line takes up to ten times that. **The time can still grow faster, up to the
square of the record's length,** if separate stretches of used readings have to move at once. That
happens where the truth swings back and forth faster than the motion's noise allows, or where
several components each curve away from a straight line.

Its limits:
- **Wild readings that agree with each other can outvote sound ones.** A long enough run of fixes
  that are all off by the same amount looks like a real detour. It's then followed, and the sound
  fixes at its ends are rejected. That's easiest at either end of the record or of a silence. Of two
  readings that contradict each other, with little else to go on, either may be the one that's used.
- **Leaving out only some of the rejected readings may change other verdicts,** since the search may
  then find another set that agrees. If you leave out all of them, the rest are all used and the
  estimates stay the same, unless a reading stands at its gate.
- A sudden change that's far beyond the motion's noise still costs the readings around it, until the
  model can bridge the gap.

## What a sensor should have read
A sensor's *signal* is what it would read if it had no noise: its observation times the state. Name
sensors in `signals_of` to get their series with the gaps filled and the wild values replaced.

```stet
import local/kalman { Estimate, Model, Motion, Reading, Sensor, Step, diagonal, smooth }

fn metered(value: F64) -> Step { Step { readings: [Reading { sensor: "meter", values: [value] }] } }

fn main() {
  // The meter reads a level plus a swing, which changes its sign at each step.
  model = Model {
    start: Estimate { mean: [0.0, 0.0], covariance: diagonal([100.0, 100.0]) },
    motion: Motion { transition: diagonal([1.0, -1.0]), noise: diagonal([0.1, 0.0]) },
    sensors: [Sensor { name: "meter", observation: [[1.0, 1.0]], noise: [[0.25]] }],
  }

  // It's silent at steps 2 and 5.
  record = [metered(12.0), metered(8.0), Step {}, metered(8.4), metered(12.6), Step {}]
  run = smooth(model, record, signals_of: ["meter"])
  for step, meter in run.signals["meter"].smoothed {
    Console.print("step {step}: {meter.mean[0].to_fixed(2)} ± {meter.deviation(0).to_fixed(2)}")
  }
}
```
```text
step 0: 12.13 ± 0.42
step 1: 8.09 ± 0.39
step 2: 12.29 ± 0.47
step 3: 8.30 ± 0.39
step 4: 12.45 ± 0.42
step 5: 8.35 ± 0.57
```

- A signal has a `smoothed` and a `filtered` estimate for each step, with a mean for each of the
  sensor's values and a square covariance. That's so whether the sensor was silent there, or its
  reading was used, rejected or partly missing. The sensor's own noise isn't added.
- For a total, a difference or other units, add a sensor that has no readings, and name it. Any
  valid noise will do, such as 1.
- Signals follow the call's verdicts, with either judge. Naming a sensor changes no verdict and no
  estimate of the state.
- A name that's given twice counts once, and one that isn't a sensor's is `Invalid`, even if the
  record is empty. A sensor that isn't named has no entry in `signals`.

The promises on precision below hold of signals too. They wouldn't if you multiplied out the state's
estimates yourself, since the variance of a well-measured sum of vague components is lost in F64s.
So signals take a run of their own, which they all share. **With the default judge, that makes a
call about 2.5 times as long:** the million steps below take about 8 seconds and 2 GB with one
signal. A signal that's known exactly, or is far sharper than its components, needs the next row of
digits sooner. If one outgrows an F64 or the last row, the whole call fails.

## Carrying on when more readings come
Any estimate that's returned is accepted as a `start`. To carry on, start from the last one, and put
a silent `Step {}` before the new steps, since the start describes the first step.

**An estimate that's still vague can be past the limit on nearly singular covariances** (see below).
Say that two components start with variances of 1e30, and only their sum has been read. The
covariance's F64s can't hold that sum's variance, so the next call takes the sum as exact, and may
reject sound readings of it. Until every vague component has been pinned down, keep the record, and
call again from the first start with the old steps and the new. If some direction is never seen,
give it a modest variance at the start, or make the measured mix a component of its own.

## Precision and speed
Each mean and residual is meant to be within a thousandth of its true deviation, and each deviation
within a thousandth of its true value, however vague the start is, and however long the record. Both
passes work on square roots of covariances, with as many digits as the record needs. That depends on
its *span*: how many times larger a component gets than the least change in it that a sensor or its
own estimate, filtered or smoothed, can tell. Its size is its deviations added up over all the steps
and used readings, plus its means added up over as many steps as the filter remembers. Wild readings
that are used multiply its deviations by how far off they are, at earlier and later steps alike.

| Span, roughly | Such as, with a sensor's noise of 0.0001 | Digits | Time |
|-|-|-|-|
| Up to 1e11 | A start variance of 1e12 | 16 | 1 |
| Up to 1e26 | A start variance of 1e30 | 31 | 1.5 to 4 times as long, for 2 to 13 components |
| Up to 1e300 | A start variance of 1e100 | 307 | 50 to 200 times as long, for 2 to 5 components |

**Past a span of about 1e300, the call fails with `PrecisionLost`,** which names the step. It takes
something like a variance of 1e308 and a sensor's noise of 1e-300. Doubt from a motion counts as the
start's does, and all the model's sensors count, even those with no readings. A direction that's
never seen, or that has no motion noise, adds to the span at every step, so a long record may need
the next row.

**A state that shrinks below about 1e-308 and grows back fails with `PrecisionLost` too,** even if
it's exact and no sensor sees it. Nothing is known of how far below it went, so growing by some 260
powers of ten counts as coming back. One that decays away for good is no trouble, however long the
record is.

Three kinds of rounding are left, and none is reported:
- Results are F64s, so a mean has 16 digits, however small its deviation is. A variance below 1e-308
  has fewer, and one below 5e-324 is zero. The covariances of such a component are given as zero.
- A deviation may be smaller than the rounding in its estimate if it's zero, if it's finer than an
  F64 of its mean, or if it's 1e16 times below all the model's own (the start's, the motion's and
  the sensors'). It takes a component that's known exactly, or one with no motion noise. The call
  succeeds there. **An exact component that no sensor sees has ordinary rounding, with no promised
  limit.**
- A covariance that's singular to within rounding is taken as singular. So a matrix with 1e30 in
  every cell can't also say that two components differ by about 1. Make that difference a component.
  The next section gives the limit.

Time and memory grow in step with the record. A million steps, with two sensors and a state of two
numbers, take about 4 seconds, or 6 from a start variance of 1e30, and up to 1.4 GB.

**A sensor may have thousands of values, if their noises are independent.** A call then reads
through the noise matrix a few times at most, which takes about 0.1 seconds for 4,096 values, and
each reading takes a time in step with its values. Naming it in `signals_of` gives a square
covariance for each step, as large as that matrix. **With even one covariance in its noise, a call's
time grows with the cube of the sensor's values,** even for an empty record: about 0.6 seconds for
512, 5 for 1,024 and 40 for 2,048, and more if it needs more digits, names a sensor or judges by the
whole record. Each reading's time then grows with their square, or up to their cube if it lacks
many. If only small groups of values are related, make each group a sensor, which then gets a
verdict of its own.

## When a covariance is singular, or impossible
Two components are *related* if a chain of covariances that aren't zero joins them in that matrix.
Each related group is judged as if it were the whole matrix, wherever its components stand. That
holds for the start, a motion's noise and a sensor's noise.

A group of n is factored a component at a time. One is taken as fixed by those before it if they
leave no more than n × 8.9e-16 of its variance unexplained. Say that each has a variance of 1 of its
own, on top of an offset that they all share. Then that 1 is kept if the offset's variance is up to
about 1.1e15 / (n − 1):

| Related components | The largest shared variance |
|-|-|
| 2 | 1.1e15 |
| 3 | 5.6e14 |
| 12 | 1e14 |
| 40 | 2.8e13 |

Past that, a start or a motion has a difference that's taken as exact, so sound readings of it can
be rejected. A sensor's noise is `Invalid`.

A group of n is impossible if its matrix of correlations still isn't positive definite with n × 1e-9
added to its diagonal. For a pair, that's a correlation past 1.000000002.

## What's proved
The proofs cover the shape of a result, and which readings may reach it. **That its numbers are
right is only tested.** That goes for every mean, covariance, residual, distance and chance, and
for a signal being the observation times the state.

Of every call of `smooth`, with either judge:
- No index, shape or integer inside the package can make it panic. It can run out of memory, and
  core/long.stet assumes one thing, that 128 bits fit in an F64.
- Input gets no answer if it has a wrong shape, a NaN or an infinity outside a reading, a threshold
  that isn't from 0 to 1, two sensors of one name, a reading that fits no sensor, or a name in
  `signals_of` that isn't a sensor's.
- Other input is only called `Invalid` for a covariance. Which covariances are refused is only
  tested. So is that everyday input doesn't fail with `Overflow` or `PrecisionLost`.

Whenever `smooth` returns a result:
- Each sensor has exactly one verdict for each of its readings, in order of step.
- A sensor has a signal if you name it, and not otherwise.
- The state and each signal have exactly one smoothed and one filtered estimate for each step, with
  a mean and a square covariance of the right size.
- No estimate holds a negative variance, a NaN or an infinity. The last two are checked on every
  call.
- No smoothed variance is above the filtered one, not even by rounding. That's checked on every
  call, and an excess that's put down to rounding is taken off.
- Signals are worked out from the used readings alone.
- Naming a sensor changes no verdict, surprise or estimate of the state by a single bit, as long as
  the call succeeds both ways.

With the default judge:
- Each reading is judged against the prediction from the earlier steps alone.
- A reading is marked used exactly when its distance is finite and its chance is at least the
  sensor's `reject_below`.
- Each filtered estimate of the state is its step's prediction, updated with each of that step's
  used readings and with no other.
- Leaving out any of the rejected readings changes no estimate of the state by a single bit, if both
  calls succeed with the same number of digits. That they do is only tested, and NOTES.md has the
  two known exceptions. For signals, this whole rule is only tested.

When judging by the whole record:
- A reading whose distance is finite and whose chance is at least the sensor's `reject_below` is
  marked used. No other is, unless it's within half a thousandth of a deviation of its gate. That
  it's held against all the other used readings is only tested.
- The state's estimates are those that the default judge gives for the used readings alone, with
  every threshold at 0. So no rejected value is in them, though one may change how many digits
  they're worked out with.

The claims are on `smooth` in kalman.stet, and in proved.stet. `stet prove --thorough` in this
folder proves them and every guard, in about five minutes. `stet add` doesn't repeat that, so it
reports some 100 "unproved guards", all of which are proved here. It also reports a loop that may
not end. That's the whole record's search for verdicts, whose end really isn't proved (see below).
If your own program says `must only panic explicitly`, its first `stet prove` repeats some of the
proofs, which takes a minute or two.

## What's only tested
- Estimates, distances, chances and verdicts agree with a plain version that conditions one Gaussian
  over the whole record with 450 digits, on random models with random thresholds.
- They agree to a thousandth of a deviation on short records whose start or motion has variances up
  to 1e100. So do records of up to 200 steps, against a second plain version with 450 digits.
- **The number of digits is chosen by an estimate of the rounding, and not a proved bound.**
  test/edges.stet makes random records of up to 5,000 steps as hard as 16 digits are trusted with,
  and holds their estimates and residuals against 31. Other scripts do that for records that are
  silent until their last few readings, for records with glitches of any size, and for 31 digits
  against 307, up to 1,000 steps. test/wild_edges.stet finds the wildest used readings that 16 and
  31 digits are trusted with, under fast motions and nearly singular covariances. Used readings of
  up to about 1e240 are held against the 450-digit version.
- A state that shrinks by up to 1e385 and grows back has the estimates that it would have had, or
  else the call fails. It succeeds if the state shrinks by less than 1e289, or doesn't come back.
- Signals agree with the 450-digit version, with either judge, on random models, on vague starts up
  to 1e100, and where a difference gets far sharper than its parts. test/signal_edges.stet searches
  the edges of 16 and 31 digits. Leaving out rejected readings changes no signal by a bit, with the
  default judge.
- Over a million simulated steps, the stated variances and the rate of rejections are the real ones.
- Possible covariances are accepted, whatever their rank and units, and even if each correlation is
  off by 1e-9. So is each one that's returned, even as its variances underflow. Impossible ones are
  refused.
- Each related group is judged as it is alone, at the limits above. Components that are independent
  of yours, and that your sensors don't see, change no verdict, and move no estimate or residual by
  more than the thousandth.
- A sensor with many values agrees with the 450-digit version, with either judge.
  test/wide_sensor.sh holds calls with up to 4,096 values to 10 seconds of processor time.
- A reading that holds a NaN or an infinity is rejected.
- A refusal names the right field.

When judging by the whole record:
- Each reading's residuals, deviations, distance and verdict agree with the 450-digit version, given
  the other used readings. That's on random models, on vague starts up to 1e100, on records of up to
  1,100 steps, and where one reading is all that tells of a direction. test/whole_edges.stet
  searches the edges of 16 and 31 digits.
- On those records, every finite reading is used if that agrees, and otherwise the misfit is no
  higher than the default verdicts'. Leaving out all the rejected readings has the rest used.
- **That the search ends is argued, and not proved.** Each change that's kept lowers the misfit. If
  rounding ever brought back the same verdicts, the call would try more digits, and past the last
  it would fail with `PrecisionLost`. Readings that stand right at their gates are tested.
- A huge value is rejected, and doesn't make the call fail. Unrelated components change nothing.
- test/whole_track.sh holds 100,000 steps to 20 seconds of processor time. test/creeping.sh does
  that for a level that drifts away from its model, and slow/creeping.sh for longer and curved
  records.
