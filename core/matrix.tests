import random

test "a product, a block and a placed block have the right cells" {
  wide = Matrix<F64>.of_rows([[1.0, 2.0, 3.0], [4.0, 5.0, 6.0]], 3)
  tall = Matrix<F64>.of_rows([[1.0, 0.0], [0.0, 2.0], [1.0, 1.0]], 2)
  expect wide.times(tall) == Matrix<F64>.of_rows([[4.0, 7.0], [10.0, 16.0]], 2)
  expect wide.block(1, 1, 1, 2) == Matrix<F64>.of_rows([[5.0, 6.0]], 2)

  var patched = copy wide
  patched.place(0, 1, Matrix<F64>.identity(2))
  expect patched == Matrix<F64>.of_rows([[1.0, 1.0, 0.0], [4.0, 0.0, 1.0]], 3)
}

expect Matrix<F64>.of_rows([[2.0, 0.0], [1.0, 4.0]], 2).solve_lower([6.0, 11.0]) == [3.0, 2.0]

test "a residual is a value less its row's product" {
  rows = Matrix<F64>.of_rows([[2.0, 0.0], [1.0, 4.0]], 2)
  expect rows.residuals([3.0, 2.0], [7.0, 10.0]) == [1.0, -1.0]
}

type Side = Int where 0 <= it <= 6

test "triangularizing clears the corner and keeps every dot product" (
  seed: u32,
  cleared: Side,
  carried: Side,
  width: Side,
) {
  var rng = random.new(seed)
  before = Matrix.filled_by(cleared + carried, width, (_, _) => F64(rng.between(-2, 2)))
  var after = copy before
  after.triangularize(cleared)
  for row in 0..cleared {
    for column in row + 1..width { expect after.at(row, column) == 0.0 }
  }

  for i in 0..before.height {
    for j in 0..before.height {
      expect (after.dot_rows(i, j) - before.dot_rows(i, j)).abs() < 1e-12
    }
  }
}

test "a rotation keeps lengths however large or small the cleared row is" {
  size = each(5e-324, 1e-200, 1e200)
  var matrix = Matrix<F64>.of_rows([[size, size], [3.0, 4.0]], 2)
  matrix.triangularize(1)
  expect (matrix.dot_rows(1, 1) - 25.0).abs() < 1e-13
}

test "a lower root is square, whether the matrix was wide or tall" {
  expect Matrix<F64>.of_rows([[3.0, 4.0]], 2).lower_root() == Matrix<F64>.of_rows([[5.0]], 1)
  expect Matrix<F64>.of_rows([[3.0], [4.0]], 1).lower_root()
    == Matrix<F64>.of_rows([[3.0, 0.0], [4.0, 0.0]], 2)
}
