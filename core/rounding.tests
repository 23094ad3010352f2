import ../kalman
import ./checked { check_model }

fn spread(deviation: F64) -> Gaussian<F64> {
  Gaussian { mean: [0.0], root: Matrix.of_rows([[deviation]], 1) }
}

test "a deviation may seem to widen by rounding, and by no more" {
  model = kalman.Model {
    start: spread(1.0).estimate(),
    motion: kalman.Motion { transition: [[1.0]], noise: [[0.0]] },
    sensors: [],
  }

  rounding = Rounding.new(check_model<F64>(model))
  expect rounding.spares(spread(1.0), spread(1.0 + 1e-10))
  expect not rounding.spares(spread(1.0), spread(1.0 + 1e-8))
  expect not rounding.spares(spread(0.0), spread(1e-100))
}
