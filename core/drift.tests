import ../kalman { Estimate, Model, Reading, Sensor, Step }
import ./belief { Gaussian }
import ./checked { check_model }
import ./passes { forward }

// Returns the drift of a level of 1 that's read at each step, in roundings of that level.
fn drift_after(length: Size, noise: F64) -> F64 {
  model = Model {
    start: Estimate { mean: [1.0], covariance: [[1e-6]] },
    motion: kalman.Motion { transition: [[1.0]], noise: [[noise]] },
    sensors: [Sensor { name: "gauge", observation: [[1.0]], noise: [[1e-6]] }],
  }

  record = List.filled(length, Step { readings: [Reading { sensor: "gauge", values: [1.0] }] })
  forward(check_model<F64>(model), record).beliefs[length - 1].drift.of_mean()[0] / F64.epsilon()
}

test "drift grows with the record if the motion has no noise, and levels off if it has" {
  expect 500.0 < drift_after(1000, 0.0) < 1000.0
  expect 1.0 < drift_after(1000, 1e-6) < 3.0
}

// Returns the drift at each step of a state that stands still, with every component at 1.
fn drifts_at_rest(size: Size, length: Size) -> List<List<F64>> {
  state = Gaussian { mean: List.filled(size, 1.0), root: Matrix<F64>.zero(size, size) }
  motion = Motion {
    transition: Matrix<F64>.identity(size),
    offset: List.filled(size, 0.0),
    noise_root: Matrix<F64>.zero(size, 0),
  }

  var drift = Drift<F64>.zero(size)
  List.filled_by(length, _ => {
    drift = drift.moved(state, motion)
    copy drift.of_mean()
  })
}

// Real errors needn't cancel in any mix. If less than about a thousandth of the estimated ones
// shows in the mix that a sensor reads, its residuals can be wrong unnoticed.
test "no mix of two components hides their drift at every step, wherever they stand" {
  drifts = drifts_at_rest(64, each(30, 200, 1000))
  last = drifts[drifts.size - 1]
  for i in 0..last.size {
    for j in 0..i {
      // These are their difference, and the mix in which their errors cancel in the end.
      for weight in [1.0, last[j] / last[i]] {
        expect drifts.any(errors => (weight * errors[i] - errors[j]).abs() > last[j] / 1000.0)
      }
    }
  }
}
