// Turns a covariance into a root: a matrix that gives the covariance when it's multiplied by its
// own transpose. The passes work on roots, so rounding can't make a variance negative.
import ./matrix { Matrix }
import ./pair { Pair }
import ./real { Real }

// How far a correlation may be from a possible one. A caller who computes a singular covariance
// seldom gets one that is exactly symmetric and semidefinite.
const slack = 1e-9

pub fn is_symmetric<T: Real>(matrix: Matrix<T>) -> Bool {
  require matrix.height == matrix.width

  for i in 0..matrix.height {
    for j in 0..i {
      scale = matrix.at(i, i).float().abs().sqrt() * matrix.at(j, j).float().abs().sqrt()
      if not matrix.at(i, j).float().is_near(matrix.at(j, i).float(), slack * scale) {
        return false
      }
    }
  }

  true
}

// Returns a root with one column for each direction that has any variance, or none if the matrix
// isn't positive semidefinite. It's worked out with at least a Pair's digits, since subtracting
// variances in F64s would spoil the small difference that a correlation near 1 leaves.
pub fn root<T: Real>(covariance: Matrix<T>) -> Matrix<T>? {
  require covariance.height == covariance.width
  claim if result is some(found) { found.height == covariance.height }

  if T.epsilon <= Pair.epsilon { return factor(covariance) }
  through_floats<Pair, T>(try factor(through_floats<T, Pair>(covariance)))
}

fn through_floats<From: Real, To: Real>(matrix: Matrix<From>) -> Matrix<To> {
  Matrix.filled_by(matrix.height, matrix.width, (i, j) => To.of(matrix.at(i, j).float()))
}

// It works on correlations, so the answer doesn't depend on the unit of each component.
fn factor<T: Real>(covariance: Matrix<T>) -> Matrix<T>? {
  require covariance.height == covariance.width
  claim if result is some(found) { found.height == covariance.height }

  size = covariance.height
  deviations = List.filled_by(size, i => covariance.at(i, i).square_root())
  scaled = try correlations(covariance, deviations)
  columns = cholesky(scaled)
  if columns.size < size and not is_nearly_possible(scaled) { return none }
  Matrix.filled_by(size, columns.size, (i, j) => deviations[i].times(columns[j][i]))
}

// An error of `slack` in each correlation takes no more than size * slack from any direction.
fn is_nearly_possible<T: Real>(take scaled: Matrix<T>) -> Bool {
  require scaled.height == scaled.width

  size = scaled.height
  for i in 0..size {
    scaled.set(i, i, scaled.at(i, i).plus(T.of(F64(size) * slack)))
  }

  cholesky(scaled).size == size
}

// Returns the columns of a root of some correlations, by Cholesky's method with pivoting. There's
// one for each component only if the matrix is positive definite.
fn cholesky<T: Real>(scaled: Matrix<T>) -> List<List<T>> {
  require scaled.height == scaled.width
  claim result.all(column => column.size == scaled.height)

  size = scaled.height
  var unexplained = copy scaled, columns = List<List<T>>()
  for _ in 0..size {
    invariant unexplained.height == size and unexplained.width == size
    invariant columns.all(column => column.size == size)

    pivot = largest_diagonal(unexplained)
    variance = unexplained.at(pivot, pivot)

    // What's left is the rounding of the caller's F64s, however many digits T has.
    if variance.float() <= 4.0 * F64(size) * F64.epsilon() { break }

    // No possible covariance is above the largest variance. A tiny pivot would magnify the excess.
    deviation = variance.square_root()
    column = List.filled_by(size, i => limited(unexplained.at(i, pivot), variance).over(deviation))
    unexplained = Matrix.filled_by(size, size, (i, j) => {
      if i == pivot or j == pivot {
        T.of(0.0)
      } else {
        unexplained.at(i, j).minus(column[i].times(column[j]))
      }
    })

    columns.push(column)
  }

  columns
}

fn limited<T: Real>(number: T, limit: T) -> T {
  if number.float().abs() <= limit.float() { return number }
  if number.float() > 0.0 { limit } else { T.of(0.0).minus(limit) }
}

// Returns none if a variance is negative, or if a component with no variance has a covariance.
fn correlations<T: Real>(covariance: Matrix<T>, deviations: [T]) -> Matrix<T>? {
  require covariance.height == deviations.size, covariance.width == deviations.size
  claim if result is some(found) {
    found.height == deviations.size and found.width == deviations.size
  }

  scaled = Matrix.filled_by(deviations.size, deviations.size, (i, j) => {
    cell = covariance.at(max(i, j), min(i, j))
    if cell.float() == 0.0 {
      cell
    } else {
      cell.over(deviations[max(i, j)]).over(deviations[min(i, j)])
    }
  })

  if scaled.is_finite() { scaled } else { none }
}

fn largest_diagonal<T: Real>(matrix: Matrix<T>) -> Int {
  require matrix.height == matrix.width, matrix.height > 0
  claim 0 <= result < matrix.height

  var largest = 0
  for i in 1..matrix.height {
    if matrix.at(i, i).float() > matrix.at(largest, largest).float() { largest = i }
  }

  largest
}
