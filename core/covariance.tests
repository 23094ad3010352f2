import random

fn rank(rows: [List<F64>]) -> Int? { root(Matrix<F64>.of_rows(rows, rows.size))?.width }

test "a root has a column for each direction that varies" {
  expect rank([]) == 0
  expect rank([[0.0, 0.0], [0.0, 0.0]]) == 0
  expect rank([[0.0, 0.0], [0.0, 3.0]]) == 1
  expect rank([[0.1, 0.3], [0.3, 0.9]]) == 1
  expect rank([[1e300, 0.0], [0.0, 1e-300]]) == 2
}

test "what can't be a covariance has no root" {
  expect rank([[-1e-300]]) is none
  expect rank([[1.0, 1.001], [1.001, 1.0]]) is none
  expect rank([[0.0, 1e-20], [1e-20, 1.0]]) is none
  expect rank([[1.0, 1e300], [1e300, 1.0]]) is none

  // Each pair of these is possible, but the three together aren't.
  expect rank([[1.0, 0.9, -0.9], [0.9, 1.0, 0.9], [-0.9, 0.9, 1.0]]) is none
}

test "a covariance that is indefinite by 1e-10 has a root, however little variance is left" {
  (variance, shared) = (1.0 + each(0.0, 1e-14, 1e-12, 1e-10), 1.0 + 2e-10)
  expect rank([[1.0, 1.0, 1.0], [1.0, variance, shared], [1.0, shared, variance]]) is not none
}

test "symmetry allows for rounding, in any unit" {
  expect is_symmetric(Matrix<F64>.of_rows([[1.0, 0.3], [0.1 + 0.2, 1.0]], 2))
  expect not is_symmetric(Matrix<F64>.of_rows([[1e-20, 3e-21], [0.0, 1e-20]], 2))
}

type Side = Int where 0 <= it <= 8

test "a root gives back its covariance, whatever the rank and the units" (
  seed: u32,
  size: Side,
  sources: Side,
) {
  var rng = random.new(seed)
  units = List.filled_by(size, _ => F64(10).powi(rng.between(-60, 60)))
  mix = Matrix.filled_by(size, sources, (row, _) => units[row] * rng.normal())
  found = root(Matrix.filled_by(size, size, (i, j) => mix.dot_rows(i, j))) else panic("no root")
  for i in 0..size {
    for j in 0..size {
      scale = mix.dot_rows(i, i).sqrt() * mix.dot_rows(j, j).sqrt()
      expect found.dot_rows(i, j).is_near(mix.dot_rows(i, j), 1e-12 * scale)
    }
  }
}
