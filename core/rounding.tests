import ../kalman { diagonal }
import ./checked { check_model }

fn spread(deviation: F64) -> Estimate {
  Estimate { mean: [0.0], covariance: [[deviation * deviation]] }
}

// A state that stands still, with a deviation of 1 in each component.
fn still(size: Size) -> Rounding {
  ones = diagonal(List.filled(size, 1.0))
  Rounding.new(check_model<F64>(kalman.Model {
    start: Estimate { mean: List.filled(size, 0.0), covariance: ones },
    motion: kalman.Motion { transition: ones, noise: ones },
    sensors: [],
  }))
}

test "a deviation may seem to widen by rounding, and by no more" {
  rounding = still(1)
  expect rounding.is_smoothing_error_small<F64>(spread(1.0), spread(1.0 + 1e-10))
  expect not rounding.is_smoothing_error_small<F64>(spread(1.0), spread(1.0 + 1e-8))
  expect not rounding.is_smoothing_error_small<F64>(spread(0.0), spread(1e-100))
}

fn is_mean_drift_small(root: [List<F64>], errors: List<F64>) -> Bool {
  state = Gaussian { mean: [0.0, 0.0], root: Matrix<F64>.of_rows(root, 2) }
  still(2).is_mean_drift_small(errors, state)
}

test "drift is held against a difference that is far sharper than either component" {
  root: List<List<F64>> = [[1.0, 0.0], [1.0, 1e-5]]
  expect is_mean_drift_small(root, [1e-6, 1e-6])
  expect not is_mean_drift_small(root, [1e-6, 0.0])
}

test "drift is held against a deviation that is far below the model's own" {
  root = diagonal([1.0, 1e-12])
  expect is_mean_drift_small(root, [0.0, 1e-17])
  expect not is_mean_drift_small(root, [0.0, 1e-15])
}

// The zero row leaves the other component's deviation off the diagonal.
test "a component that is known exactly doesn't call for more digits" {
  expect is_mean_drift_small([[0.0, 0.0], [1.0, 0.0]], [1e-6, 1e-6])
  expect not is_mean_drift_small([[0.0, 0.0], [1.0, 0.0]], [0.0, 1e-3])
}
