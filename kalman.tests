import ./core/signals { signals_with }
import ./tests/helpers/accuracy { is_about }
import ./tests/helpers/scenes { fixed_point, moving_point, quarterly, read }

// A level that drifts at random, and a gauge that reads it. Every variance is 1.
fn level() -> Model {
  Model {
    start: Estimate { mean: [0.0], covariance: [[1.0]] },
    motion: Motion { transition: [[1.0]], noise: [[1.0]] },
    sensors: [Sensor { name: "gauge", observation: [[1.0]], noise: [[1.0]] }],
  }
}

fn gauged(values: [F64]) -> Step {
  Step { readings: values.map(value => Reading { sensor: "gauge", values: [value] }) }
}

// Each estimate's mean and variance, to nine places.
fn rounded(estimates: [Estimate]) -> List<(F64, F64)> {
  estimates.map(estimate => (estimate.mean[0].round_to(9), estimate.variance(0).round_to(9)))
}

test "a later reading sharpens the steps before it, as worked out by hand" {
  found = smooth(level(), [Step {}, Step {}, gauged([4.0])])
  expect rounded(found.filtered) == [(0.0, 1.0), (0.0, 2.0), (3.0, 0.75)]
  expect rounded(found.smoothed) == [(1.0, 0.75), (2.0, 1.0), (3.0, 0.75)]
  expect found.filtered[1].deviation(0).is_near(F64(2).sqrt(), 1e-15)
}

test "where every sensor is silent, each step still has its estimate" {
  found = smooth(level(), [Step {}, Step {}, Step {}])
  expect rounded(found.smoothed) == [(0.0, 1.0), (0.0, 2.0), (0.0, 3.0)]
}

expect smooth(level(), []).smoothed.is_empty()

test "a state that is known exactly stays exact" {
  var model = level()
  model.start.covariance = [[0.0]]
  model.motion.noise = [[0.0]]
  expect rounded(smooth(model, [gauged([1.0]), gauged([2.0])]).smoothed) == [(0.0, 0.0), (0.0, 0.0)]
}

fn verdicts(found: Reconstruction) -> List<Verdict> {
  found.surprises["gauge"].map(surprise => surprise.verdict)
}

// At the third step, a residual's variance is 1 + 2 + 1.
test "a surprise says how far off its reading was" {
  surprise = smooth(level(), [Step {}, Step {}, gauged([-4.0])]).surprises["gauge"][0]
  expect surprise.step == 2 and surprise.residuals == [-4.0]
  expect surprise.deviations[0] is some(deviation) and deviation.is_near(2.0, 1e-12)
  expect surprise.distance.is_near(2.0, 1e-12)
  expect surprise.chance.is_near(0.0455, 1e-5)
}

// A chance of 1 in 10,000 is 3.8906 standard deviations.
test "by default, one value is rejected from 3.89 deviations on, whatever else the step has" {
  found = smooth(level(), [Step {}, Step {}, gauged([7.78, -7.78, 7.79, -7.79])])
  expect verdicts(found) == [:used, :used, :rejected, :rejected]
}

test "a threshold of 0 lets in any number, but not a NaN or an infinity" {
  var model = level()
  model.sensors[0].reject_below = 0.0
  found = smooth(model, [gauged([each(F64.nan(), F64.infinity(), -F64.infinity()), 1e200])])
  expect verdicts(found) == [:rejected, :used]
  expect found.surprises["gauge"][0].distance == F64.infinity()
  expect found.smoothed[0].mean[0].is_near(5e199, 1e187)
}

test "a threshold of 1 lets in only the value that was predicted" {
  var model = level()
  model.sensors[0].reject_below = 1.0
  expect verdicts(smooth(model, [gauged([0.0, 1e-9, -1.0])])) == [:used, :rejected, :rejected]
}

expect smooth(level(), [Step {}]).surprises["gauge"].is_empty()

test "a reading with a value missing is judged and used by the values that it has" {
  var model = level()
  model.sensors = [
    Sensor { name: "pair", observation: [[5.0], [1.0]], noise: [[9.0, 2.0], [2.0, 1.0]] },
  ]
  found = smooth(model, [Step { readings: [Reading { sensor: "pair", values: [none, 3.0] }] }])
  expect rounded(found.smoothed) == [(1.5, 0.5)]
  expect found.surprises["pair"][0].residuals == [none, 3.0]
}

test "a reading with no values at all is marked used, and changes nothing" {
  found = smooth(level(), [Step { readings: [Reading { sensor: "gauge", values: [none] }] }])
  expect verdicts(found) == [:used]
  expect found.smoothed == smooth(level(), [Step {}]).smoothed
}

test "a step's own motion leads to that step, and to no other" {
  leap = Step { motion: Motion { transition: [[2.0]], noise: [[3.0]], offset: [10.0] } }
  expect rounded(smooth(level(), [Step {}, leap, Step {}]).smoothed)
    == [(0.0, 1.0), (10.0, 7.0), (10.0, 8.0)]
  expect rounded(smooth(level(), [leap]).smoothed) == [(10.0, 7.0)]
}

// Returns the covariance of two components after one silent step.
fn after_silence(start: Rows, judge: Judge) -> Rows {
  model = Model {
    start: Estimate { mean: [0.0, 0.0], covariance: start },
    motion: Motion { transition: diagonal([1.0, 1.0]), noise: diagonal([0.0, 0.0]) },
    sensors: [],
  }

  smooth(model, [Step {}], judge).smoothed[0].covariance
}

test "a covariance that is symmetric to within 1e-9 is read by its lower triangle" {
  judge = each(Judge.all)
  upper = after_silence([[1.0, 5e-10], [0.0, 1.0]], judge)
  expect upper[0][1] == 0.0 and upper[1][0] == 0.0

  lower = after_silence([[1.0, 0.0], [5e-10, 1.0]], judge)
  expect lower[0][1].is_near(5e-10, 1e-20) and lower[1][0] == lower[0][1]

  expect after_silence([[1.0, 2e-9], [0.0, 1.0]], judge) fails Invalid {
    field: "model.start.covariance",
    fault: :not_symmetric,
  }
}

test "with no components, readings are judged by their noise, and a signal is exactly zero" {
  nothing = Estimate { mean: [], covariance: [] }
  model = Model {
    start: nothing,
    motion: Motion { transition: [], noise: [] },
    sensors: [Sensor { name: "gauge", observation: [[]], noise: [[4.0]] }],
  }

  (record, judge) = ([gauged([6.0]), Step {}, gauged([8.0])], each(Judge.all))
  found = smooth(model, record, judge)
  expect found.smoothed == List.filled(3, nothing) and found.filtered == found.smoothed
  expect verdicts(found) == [:used, :rejected]

  [six, eight] = found.surprises["gauge"] else panic("there are two")
  expect six.distance.is_near(3.0, 1e-12) and six.chance.is_near(0.0026998, 1e-7)
  expect eight.distance.is_near(4.0, 1e-12) and eight.chance.is_near(0.000063342, 1e-9)

  signal = smooth(model, record, judge, ["gauge"]).signals["gauge"]
  expect signal.smoothed == List.filled(3, Estimate { mean: [0.0], covariance: [[0.0]] })
  expect signal.filtered == signal.smoothed
}

// Each component is summed into the ones before it, with no noise. The gauge never sees the first,
// and reads the second, so that it fits a cubic.
fn chain(start_variance: F64) -> Model {
  Model {
    start: Estimate {
      mean: List.filled(5, 0.0),
      covariance: diagonal(List.filled(5, start_variance)),
    },
    motion: Motion {
      transition: [
        [1.0, -0.2, 0.0, 0.3, 1.0],
        [0.0, 1.0, -1.2, 1.7, 0.0],
        [0.0, 0.0, 1.0, -1.8, 0.0],
        [0.0, 0.0, 0.0, 1.0, 1.0],
        [0.0, 0.0, 0.0, 0.0, 1.0],
      ],
      noise: diagonal(List.filled(5, 0.0)),
    },
    sensors: [Sensor { name: "gauge", observation: [[0.0, 1.0, 0.0, 1.0, 0.0]], noise: [[1e-5]] }],
  }
}

// This is too long for the reference, so it's held against the package's own longest numbers.
test "doubt that is never resolved doesn't spoil what a long record measures sharply" {
  model = chain(F64(10).powi(each(8..=20)))
  record = List.filled_by(150, step => gauged([2.0 + 0.003 * F64(step).sin()]))
  found = smooth(model, record)
  for step, truth in smooth_in<Long>(model, record).smoothed {
    for i, mean in truth.mean {
      expect is_about(found.smoothed[step], mean, truth.deviation(i), i)
    }
  }
}

test "a modest start stays in F64s, and one of 1e30 in Pairs, which keeps both quick" {
  var model = each(fixed_point(0.3, 0.7), moving_point(0.6, 0.8), quarterly())
  step = Step { readings: model.sensors.map(sensor => read(sensor.name, 4.0)) }
  record = List.filled(2000, step)
  names = model.sensors.map(sensor => sensor.name)
  expect smooth_in<Pair>(model, record) succeeds
  expect signals_with(:pair, model, record, names) succeeds
  model.start.covariance = diagonal(model.start.mean.map(_ => 1e12))
  expect smooth_in<F64>(model, record) succeeds
  expect signals_with(:f64, model, record, names) succeeds
}
