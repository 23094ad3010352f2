import ./checked { check_model }

fn spread(deviation: F64) -> Estimate {
  Estimate { mean: [0.0], covariance: [[deviation * deviation]] }
}

test "a deviation may seem to widen by rounding, and by no more" {
  model = kalman.Model {
    start: spread(1.0),
    motion: kalman.Motion { transition: [[1.0]], noise: [[0.0]] },
    sensors: [],
  }

  rounding = Rounding.new(check_model<F64>(model))
  expect rounding.spares<F64>(spread(1.0), spread(1.0 + 1e-10))
  expect not rounding.spares<F64>(spread(1.0), spread(1.0 + 1e-8))
  expect not rounding.spares<F64>(spread(0.0), spread(1e-100))
}
