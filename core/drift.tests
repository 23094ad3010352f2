import ../kalman { Estimate, Model, Reading, Sensor, Step }
import ./checked { check_model }
import ./passes { forward }

// Returns the drift of a level of 1 that's read at each step, in roundings of that level.
fn drift_after(length: Size, noise: F64) -> F64 {
  model = Model {
    start: Estimate { mean: [1.0], covariance: [[1e-6]] },
    motion: kalman.Motion { transition: [[1.0]], noise: [[noise]] },
    sensors: [Sensor { name: "gauge", observation: [[1.0]], noise: [[1e-6]] }],
  }

  record = List.filled(length, Step { readings: [Reading { sensor: "gauge", values: [1.0] }] })
  forward(check_model<F64>(model), record).beliefs[length - 1].drift.errors[0] / F64.epsilon()
}

test "drift grows with the record if the motion has no noise, and levels off if it has" {
  expect 500.0 < drift_after(1000, 0.0) < 1000.0
  expect 1.0 < drift_after(1000, 1e-6) < 3.0
}
