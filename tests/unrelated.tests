// Components that have nothing to do with the rest change nothing about it.
import kalman {
  Estimate, Invalid, Judge, Model, Motion, Overflow, Reading, Rows, Sensor, Step, Surprise, Verdict,
  diagonal, smooth,
}
import random { Rng }
import ./helpers/accuracy { is_about, is_off_by, worst_miss, worst_surprise }
import ./helpers/crowd { Crowd }
import ./helpers/samples { sample }
import ./helpers/scenes { read }
import ./helpers/trial { Trial }

// Where a pair of related components stands, among `size` in all.
data Places { size: Size, first: Size = 0, second: Size = 1 }

// Every component but the pair has a variance of 1, and no covariance.
fn with_pair(places: Places, variance: F64, covariance: F64) -> Rows {
  Places { size, first, second } = places
  var rows = diagonal(List.filled(size, 1.0))
  (rows[first][first], rows[second][second]) = (variance, variance)
  (rows[first][second], rows[second][first]) = (covariance, covariance)
  rows
}

// The pair shares an offset that has this variance, and its difference has a variance of 2.
fn pair_at(places: Places, shared: F64) -> Rows { with_pair(places, shared + 1.0, shared) }

fn exact(size: Size) -> Rows { diagonal(List.filled(size, 0.0)) }

// A state that stands still, and a sensor that reads the pair's difference.
fn gauges(places: Places, start: Rows) -> Model {
  Places { size, first, second } = places
  var sight = List.filled(size, 0.0)
  (sight[first], sight[second]) = (1.0, -1.0)
  Model {
    start: Estimate { mean: List.filled(size, 0.0), covariance: start },
    motion: Motion { transition: diagonal(List.filled(size, 1.0)), noise: exact(size) },
    sensors: [Sensor { name: "gap", observation: [sight], noise: [[0.01]] }],
  }
}

fn reads_two() -> Step { Step { readings: [read("gap", 2.0)] } }

fn is_judged(surprise: Surprise, verdict: Verdict, distance: F64) -> Bool {
  surprise.verdict == verdict and surprise.distance.is_near(distance, 0.001)
}

test "a difference that the start leaves open is read, beside any number of components" {
  (places, shared) = each(
    (Places { size: 2 }, 3e14),
    (Places { size: 12 }, 3e14),
    (Places { size: 40, first: 7, second: 31 }, 1e15),
  )

  found = smooth(gauges(places, pair_at(places, shared)), [reads_two(), reads_two()])
  [first, second] = found.surprises["gap"] else panic("there are two")
  expect is_off_by(first, 2.0, 1.41774) and is_judged(first, :used, 1.41069)
  expect is_off_by(second, 0.00995, 0.141245) and is_judged(second, :used, 0.0704)
}

test "a difference that a motion's noise opens is read, be it the model's or the step's own" {
  places = Places { size: 12 }
  var model = gauges(places, exact(12)), record = [Step {}, reads_two()]
  motion = Motion { ..model.motion, noise: pair_at(places, 3e14) }
  if each(false, true) { record[1].motion = motion } else { model.motion = motion }
  surprise = smooth(model, record).surprises["gap"][0]
  expect is_off_by(surprise, 2.0, 1.41774) and is_judged(surprise, :used, 1.41069)
}

test "a sensor's noise isn't refused for the number of its unrelated values" {
  places = Places { size: each(2, 12) }
  observation = List.filled_by<List<F64>>(places.size, i => [if i == 0 { 1.0 } else { 0.0 }])
  model = Model {
    start: Estimate { mean: [0.0], covariance: [[1.0]] },
    motion: Motion { transition: [[1.0]], noise: [[0.0]] },
    sensors: [Sensor { name: "bank", observation, noise: pair_at(places, 3e14) }],
  }

  values = List.filled_by<F64?>(places.size, i => if i == 0 { 3.0 } else { 0.0 })
  found = smooth(model, [Step { readings: [Reading { sensor: "bank", values }] }])
  (surprise, estimate) = (found.surprises["bank"][0], found.smoothed[0])
  expect surprise.verdict == :used and surprise.distance.is_near(1.73205, 1e-5)
  expect estimate.mean[0].is_near(1.0, 1e-5) and estimate.variance(0).is_near(0.666667, 1e-5)
}

test "a pair that is singular stays so, and its difference is exactly zero" {
  places = Places { size: each(2, 12) }
  found = smooth(gauges(places, with_pair(places, 1e30, 1e30)), [reads_two(), reads_two()])
  surprise = found.surprises["gap"][each(0, 1)]
  expect is_off_by(surprise, 2.0, 0.1) and is_judged(surprise, :rejected, 20.0)
}

test "an impossible pair is refused among others, just as it is alone" {
  places = Places { size: each(2, 40) }
  expect smooth(gauges(places, with_pair(places, 1.0, 1.0000000005)), [Step {}]) succeeds
  expect smooth(gauges(places, with_pair(places, 1.0, 1.00000002)), [Step {}]) fails Invalid {
    field: "model.start.covariance",
    fault: :not_semidefinite,
  }
}

// Sometimes gives all the components a large unknown offset, which hides some or all of the rest.
fn add_offset(edit rng: Rng, edit covariance: Rows) {
  if rng.chance(0.5) { return }
  shared = F64(10).pow(11.0 + 5.0 * rng.float())
  covariance = covariance.map(row => row.map(cell => cell + shared))
}

type Others = Int where 1 <= it <= 20

test "unrelated components move no estimate or residual, and change no verdict" (
  seed: u32,
  others: Others,
) {
  set_time_limit(120s)
  var rng = random.stream(seed, 1), drawn = sample(seed)
  judge = each(Judge.all)
  add_offset(edit rng, edit drawn.model.start.covariance)
  add_offset(edit rng, edit drawn.model.motion.noise)
  for edit step in drawn.record {
    if edit step.motion is some(motion) { add_offset(edit rng, edit motion.noise) }
  }

  Trial { model, record } = drawn
  crowd = Crowd.drawn(edit rng, model.start.mean.size, others)
  names = model.sensors.map(sensor => sensor.name)
  found = smooth(crowd.model(model), crowd.record(record), judge, names)
  alone = smooth(model, record, judge, names)
  expect worst_miss(crowd.own(found.filtered), alone.filtered) <= 1.0
  expect worst_miss(crowd.own(found.smoothed), alone.smoothed) <= 1.0
  for name, surprises in alone.surprises {
    expect found.surprises[name].map(each => each.verdict) == surprises.map(each => each.verdict)
    expect worst_surprise(found.surprises[name], surprises) <= 1.0
    expect worst_miss(found.signals[name].filtered, alone.signals[name].filtered) <= 1.0
    expect worst_miss(found.signals[name].smoothed, alone.signals[name].smoothed) <= 1.0
  }
}

// Two levels are far from zero, and each step rounds them differently. A sensor reads a mix of them
// to about 0.003.
fn ramps(level: F64, weight: F64, length: Size) -> Trial {
  var model = gauges(Places { size: 2 }, diagonal([100.0, 100.0]))
  model.start.mean = [level, level]
  model.motion.offset = [0.1, 0.4]
  model.sensors = [Sensor { name: "gap", observation: [[weight, -1.0]], noise: [[1e-5]] }]
  record = List.filled_by(length, step => {
    (first, second) = (level + 0.1 * F64(step), level + 0.4 * F64(step))
    Step { readings: [read("gap", weight * first - second + 0.003 * F64(step).sin())] }
  })

  Trial { model, record }
}

fn check_residuals(drawn: Trial, crowd: Crowd) {
  Trial { model, record } = drawn
  (found, alone) = (smooth(crowd.model(model), record), smooth(model, record))
  expect worst_surprise(found.surprises["gap"], alone.surprises["gap"]) <= 1.0
}

test "the difference of two levels doesn't drift when they stand behind many others" {
  set_time_limit(120s)
  check_residuals(ramps(2.7e8, 1.0, 200), Crowd { size: 40, places: [38, 39] })
}

test "an uneven mix of two levels is the same with one component before them" {
  check_residuals(ramps(2.7e8, 0.8628, 500), Crowd { size: 3, places: [1, 2] })
}

// The first component is README.md's water level.
test "an unseen component that keeps growing costs the others nothing, until it overflows" {
  set_time_limit(120s)
  model = Model {
    start: Estimate { mean: [0.0, 0.0], covariance: diagonal([1e6, 1.0]) },
    motion: Motion { transition: diagonal([1.0, 1.1]), noise: diagonal([0.04, 0.0]) },
    sensors: [Sensor { name: "gauge", observation: [[1.0, 0.0]], noise: [[0.01]] }],
  }

  (five, judge) = (Step { readings: [read("gauge", 5.0)] }, each(Judge.all))
  expect is_about(smooth(model, List.filled(3724, five), judge).smoothed[3723], 5.0, 0.091018)
  expect smooth(model, List.filled(3725, five), judge) fails Overflow { step: 3724 }
}
