// Models that break a filter which subtracts or inverts covariances.
import kalman {
  Estimate, Judge, Model, Motion, Overflow, PrecisionLost, Reading, Sensor, Step, diagonal, smooth,
}
import ./helpers/accuracy { is_close, never_widens }
import ./helpers/samples { sample }

fn reading_of(value: F64) -> Step {
  Step { readings: [Reading { sensor: "tape", values: [value] }] }
}

// A position and a speed that never changes, of which the tape reads the position.
fn coasting(start_variance: F64, tape_variance: F64) -> Model {
  Model {
    start: Estimate { mean: [0.0, 0.0], covariance: diagonal([start_variance, start_variance]) },
    motion: Motion { transition: [[1.0, 1.0], [0.0, 1.0]], noise: diagonal([0.0, 0.0]) },
    sensors: [
      Sensor {
        name: "tape",
        observation: [[1.0, 0.0]],
        noise: [[tape_variance]],
        reject_below: 0.0,
      },
    ],
  }
}

// The least-squares line through these readings is 5 + 1.9 * (step - 2). Its value has a variance
// of 1/5 + (step - 2)^2 / 10 times a reading's.
test "with a vague start and no motion noise, smoothing fits a straight line" {
  tape_variance = each(1.0, 1e-30)
  record = [1.0, 3.0, 6.0, 6.0, 9.0].map(value => reading_of(value))
  found = smooth(coasting(each(1e14, 1e30, 1e100), tape_variance), record)
  for step, estimate in found.smoothed {
    from_middle = F64(step - 2)
    expect is_close(estimate.mean[0], 5.0 + 1.9 * from_middle) and is_close(estimate.mean[1], 1.9)
    expect is_close(estimate.variance(0) / tape_variance, 0.2 + from_middle * from_middle / 10.0)
    expect is_close(estimate.variance(1) / tape_variance, 0.1)
  }
}

test "a state that decays through the subnormal numbers to zero leaves its past as it was" {
  var model = coasting(1.0, 1.0)
  model.motion.transition = [[0.3, 0.2], [-0.1, 0.4]]
  found = smooth(model, List.filled(1000, Step {}), signals_of: ["tape"])
  expect found.signals["tape"].smoothed[999].variance(0) == 0.0
  expect found.smoothed[999].variance(0) == 0.0
  expect found.smoothed[0].variance(0).is_near(1.0, 1e-12)
  expect found.smoothed[0].variance(1).is_near(1.0, 1e-12)
}

test "the first step whose variance overflows is named" {
  var model = coasting(1.0, 1.0)
  model.motion.transition = diagonal([1e10, 1.0])
  expect smooth(model, List.filled(16, Step {})) succeeds
  expect smooth(model, List.filled(40, Step {})) fails Overflow { step: 16 }
  expect "{Overflow { step: 16 }}" == "a mean or a variance overflows at step 16"
}

test "a reading isn't blamed for a prediction that overflows" {
  var model = coasting(1e300, 1.0)
  model.sensors[0].observation = [[1e200, 0.0]]
  expect smooth(model, [reading_of(1.0)]) fails Overflow { step: 0 }
}

test "a residual's deviation is right even where its square would overflow" {
  var model = coasting(1e308, 1.0)
  model.sensors[0].observation = [[3.0, 4.0]]
  surprise = smooth(model, [reading_of(1.0)]).surprises["tape"][0]
  expect surprise.deviations[0] is some(deviation) and is_close(deviation, 5e154)
}

test "a prediction may be vaguer than an F64 can say, if a reading then pins it down" {
  model = coasting(1e308, 1.0)
  found = smooth(model, [Step { ..reading_of(7.0), motion: model.motion }])
  expect is_close(found.smoothed[0].mean[0], 7.0) and is_close(found.smoothed[0].variance(0), 1.0)
}

type Exponent = Int where -40 <= it <= 40

test "no variance grows, however the start, the motion and the sensors are scaled" (
  seed: u32,
  start: Exponent,
  motion: Exponent,
  sensors: Exponent,
) {
  drawn = sample(seed)
  judge = each(Judge.all)
  var model = copy drawn.model
  scale(edit model.start.covariance, start)
  scale(edit model.motion.noise, motion)
  for edit sensor in model.sensors {
    scale(edit sensor.noise, sensors)
    sensor.reject_below = 0.0
  }

  expect never_widens(smooth(model, drawn.record, judge))
}

fn scale(edit rows: List<List<F64>>, exponent: Int) {
  for edit row in rows {
    for edit cell in row { cell *= F64(10).powi(exponent) }
  }
}

test "the first step at which the scales are too far apart is named" {
  var model = coasting(1.0, 1e-300)
  leap = Step { motion: Motion { ..model.motion, noise: diagonal([1e308, 0.0]) } }
  expect smooth(model, [Step {}, Step {}, leap, reading_of(1.0)]) fails PrecisionLost { step: 2 }
  expect "{PrecisionLost { step: 2 }}"
    == "precision was lost at step 2, as the model's scales are too far apart"
}

test "after a vague start, a NaN or an infinity is rejected and changes nothing" {
  model = coasting(each(1e30, 1e100), 1.0)
  wild = each(F64.nan(), F64.infinity(), -F64.infinity())
  found = smooth(model, [reading_of(1.0), reading_of(wild), reading_of(3.0)])
  surprise = found.surprises["tape"][1]
  expect surprise.verdict == :rejected and surprise.distance == F64.infinity()
  expect "{surprise.residuals[0] else 0.0}" == "{wild}"
  expect found.smoothed == smooth(model, [reading_of(1.0), Step {}, reading_of(3.0)]).smoothed
}
