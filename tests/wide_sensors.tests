// A sensor with many values gives one reading, with one verdict. test/wide_sensor.sh times far
// wider ones.
import kalman { Fault, Invalid, Judge, Reading, Reconstruction, Sensor, Step, diagonal, smooth }
import random
import ./helpers/accuracy { is_about }
import ./helpers/checks { check_short, check_signals, check_whole }
import ./helpers/samples { random_threshold, sample }
import ./helpers/scenes { gauge }
import ./helpers/trial { Trial }

// Adds a sensor of 12 to 14 values to a short drawn record. They may all see the same mix, and
// their noises may be related. Some are missing, and some are wild.
fn widened(seed: u32) -> Trial {
  var rng = random.stream(seed, 1), drawn = sample(seed)
  drawn.record.truncate(3)
  (count, is_alike) = (rng.between(12, 14), rng.chance(0.3))
  mix = drawn.model.start.mean.map(_ => rng.normal())
  observation =
    List.filled_by(count, _ => mix.map(share => if is_alike { share } else { rng.normal() }))
  var noise = diagonal(List.filled_by(count, _ => F64(10).pow(2.0 * rng.float())))
  if rng.chance(0.2) { (noise[0][count - 1], noise[count - 1][0]) = (0.5, 0.5) }
  reject_below = random_threshold(edit rng)
  drawn.model.sensors.push(Sensor { name: "wide", observation, noise, reject_below })
  if rng.chance(0.3) {
    drawn.model.start.covariance = diagonal(mix.map(_ => F64(10).powi(rng.between(0, 60))))
  }

  for edit step in drawn.record {
    if rng.chance(0.4) { continue }
    missing = rng.float().powi(3)
    values = List.filled_by<F64?>(count, i => {
      if rng.chance(missing) { return none }
      noise[i][i].sqrt() * rng.normal() * if rng.chance(0.02) { 1000.0 } else { 1.0 }
    })

    step.readings.push(Reading { sensor: "wide", values })
  }

  drawn
}

test "a wide sensor's residuals, verdicts and estimates are the reference's" (seed: u32) {
  set_time_limit(120s)
  check_short(widened(seed))
}

test "a wide sensor agrees with the reference when it's judged by the whole record" (seed: u32) {
  set_time_limit(120s)
  Trial { model, record } = widened(seed)
  check_whole(model, record)
}

test "a wide sensor's signal is the reference's" (seed: u32, judge: Judge) {
  set_time_limit(120s)
  Trial { model, record } = widened(seed)
  check_signals(model, record, judge)
}

// A level of 5 ± 1 is read by 30 values, which are this far above and below it in turn.
fn scattered_by(spread: F64, judge: Judge) -> Reconstruction {
  var model = gauge(1.0)
  model.start.mean = [5.0]
  model.sensors[0].observation = List.filled(30, [1.0])
  model.sensors[0].noise = diagonal(List.filled(30, 1.0))
  values = List.filled_by<F64?>(30, i => if i % 2 == 0 { 5.0 + spread } else { 5.0 - spread })
  smooth(model, [Step { readings: [Reading { sensor: "a", values }] }], judge)
}

test "a wide reading whose values scatter as their noise allows is used" {
  found = scattered_by(1.0, each(Judge.all))
  surprise = found.surprises["a"][0]
  expect surprise.verdict == :used and surprise.distance.is_near(5.47723, 1e-5)
  expect surprise.chance.is_near(0.465654, 1e-6)
  expect is_about(found.smoothed[0], 5.0, 0.179605)
}

test "a wide reading whose values scatter too far is rejected, though their mean is as predicted" {
  found = scattered_by(2.0, each(Judge.all))
  surprise = found.surprises["a"][0]
  expect surprise.verdict == :rejected and surprise.distance.is_near(10.9545, 1e-4)
  expect is_about(found.smoothed[0], 5.0, 1.0)
}

test "one value that is huge or isn't a number has the whole reading rejected" {
  var model = gauge(each(1e6, 1e30, 1e100)), values = List.filled<F64?>(30, 5.0)
  model.sensors[0].observation = List.filled(30, [1.0])
  model.sensors[0].noise = diagonal(List.filled(30, 0.01))
  sound = Step { readings: [Reading { sensor: "a", values }] }
  values[each(0, 29)] = each(F64.nan(), F64.infinity(), F64.max_value(), 1e200)
  spoiled = Step { readings: [Reading { sensor: "a", values }] }

  judge = each(Judge.all)
  found = smooth(model, [spoiled, sound], judge)
  expect found.surprises["a"].map(surprise => surprise.verdict) == [:rejected, :used]
  expect found.surprises["a"][0].residuals[1] is some(residual) and residual.is_finite()
  expect found.smoothed == smooth(model, [Step {}, sound], judge).smoothed
}

test "an independent value can't have a negative variance, or none" {
  var model = gauge(1.0)
  model.sensors[0].observation = [[1.0], [1.0]]
  (first, second, fault) = each(
    (1.0, 0.0, Fault.noiseless),
    (-0.0, 1.0, Fault.noiseless),
    (0.0, -1.0, Fault.not_semidefinite),
  )
  model.sensors[0].noise = diagonal([first, second])
  expect smooth(model, []) fails Invalid { field: "model.sensors[0].noise", fault }
}
