import ../kalman { diagonal }
import ./long { Long }
import ./pair { Pair }

fn cart() -> kalman.Model {
  kalman.Model {
    start: kalman.Estimate { mean: [0.0, 0.0], covariance: diagonal([1.0, 0.0]) },
    motion: kalman.Motion { transition: [[1.0, 1.0], [0.0, 1.0]], noise: diagonal([0.0, 0.1]) },
    sensors: [
      kalman.Sensor { name: "tape", observation: [[1.0, 0.0]], noise: [[1.0]] },
      kalman.Sensor {
        name: "radar",
        observation: diagonal([1.0, 1.0]),
        noise: diagonal([4.0, 1.0]),
      },
    ],
  }
}

// What the caller is told after making this change to a sound model.
fn complaint(change: fn(edit kalman.Model)) -> Text {
  var model = cart()
  change(edit model)
  _ = check_model<F64>(model) catch e { return "{e}" }
  "accepted"
}

expect complaint((edit _) => {}) == "accepted"
expect complaint((edit model) => model.sensors.clear()) == "accepted"

test "a matrix of the wrong shape is named" {
  expect complaint((edit model) => { model.start.covariance = [[1.0]] })
    == "model.start.covariance must be a 2 by 2 matrix"
  expect complaint((edit model) => model.motion.transition[1].push(0.0))
    == "model.motion.transition must be a 2 by 2 matrix"
  expect complaint((edit model) => { model.sensors[0].observation = [[1.0]] })
    == "model.sensors[0].observation must be a 1 by 2 matrix"
  expect complaint((edit model) => { model.sensors[1].noise = [[1.0]] })
    == "model.sensors[1].noise must be a 2 by 2 matrix"
}

test "a model holds only finite numbers" {
  bad = each(F64.nan(), F64.infinity())
  expect complaint((edit model) => { model.start.mean[1] = bad })
    == "model.start.mean holds a NaN or an infinity"
  expect complaint((edit model) => { model.motion.noise[0][0] = bad })
    == "model.motion.noise holds a NaN or an infinity"
}

test "a covariance has to be a possible one" {
  expect complaint((edit model) => { model.sensors[1].noise[0][1] = 0.5 })
    == "model.sensors[1].noise is a covariance, so it must be symmetric"
  expect complaint((edit model) => { model.motion.noise[0][0] = -1.0 })
    == "model.motion.noise is a covariance, so it must be positive semidefinite"
}

test "a sensor has noise in every direction" {
  expect complaint((edit model) => { model.sensors[1].noise = [[4.0, 2.0], [2.0, 1.0]] })
    == "model.sensors[1].noise must be positive definite, since no sensor is exact"
}

test "each sensor has a name of its own" {
  expect complaint((edit model) => { model.sensors[1].name = "tape" })
    == `model.sensors[1].name is "tape", which an earlier sensor has taken`
}

fn complaint_about(reading: kalman.Reading) -> Text {
  _ = check_model<F64>(cart()).check_reading(reading, 7, 1) catch e { return "{e}" }
  "accepted"
}

test "a reading has to fit one of the sensors" {
  expect complaint_about(kalman.Reading { sensor: "radar", values: [1.0, 2.0] }) == "accepted"
  expect complaint_about(kalman.Reading { sensor: "radar", values: [1.0] })
    == "record[7].readings[1].values must have 2 numbers"
  expect complaint_about(kalman.Reading { sensor: "sonar", values: [1.0] })
    == `record[7].readings[1].sensor is "sonar", which isn't one of the model's sensors`
}

test "a sensor's threshold is a probability" {
  bad = each(-0.1, 3.0, F64.nan())
  expect complaint((edit model) => { model.sensors[0].reject_below = bad })
    == "model.sensors[0].reject_below must be from 0 to 1"
}

test "a step's own motion is checked as the model's is" {
  motion = kalman.Motion { ..cart().motion, offset: [1.0] }
  expect check_model<F64>(cart()).check_motion_into(motion, 4) fails Invalid {
    field: "record[4].motion.offset",
    fault: :wrong_size(2),
  }
}

test "a bad reading is named by its place in the record" {
  (tape, sonar) = (
    kalman.Reading { sensor: "tape", values: [1.0] },
    kalman.Reading { sensor: "sonar", values: [1.0] },
  )
  record = [kalman.Step {}, kalman.Step {}, kalman.Step { readings: [tape, sonar] }]
  expect kalman.smooth(cart(), record) fails Invalid { field: "record[2].readings[1].sensor", .. }
}

test "independent errors are accepted, whatever their sizes" (drawn: [F64; 4]) {
  sizes = drawn.map(size => if size.is_finite() { size.abs() } else { F64.max_value() })
  var model = cart()
  model.start.covariance = diagonal(sizes[..2])
  model.sensors[1].noise = diagonal(sizes[2..].map(size => max(size, 5e-324)))
  expect check_model<F64>(model) succeeds
  expect check_model<Pair>(model) succeeds
  expect check_model<Long>(model) succeeds
}
