// Turns a covariance into a root: a matrix that gives the covariance when it's multiplied by its
// own transpose. The passes work on roots, so rounding can't make a variance negative.
import ../kalman { Rows }
import ./matrix { Matrix }
import ./pair { Pair }
import ./real { Real }

// How far a correlation may be from a possible one. A caller who computes a singular covariance
// seldom gets one that is exactly symmetric and semidefinite.
const slack = 1e-9

// Returns a covariance for the caller, given its variances and the cells between them. A subnormal
// variance may have been rounded down too far for its covariances to be possible, so its component
// is given none.
pub inline fn reported(variances: [F64], between: fn(Int, Int) -> F64) -> Rows {
  List.filled_by(variances.size, i => List.filled_by(variances.size, j => {
    if i == j {
      variances[i]
    } else if min(variances[i], variances[j]) < F64.smallest_normal() {
      0.0
    } else {
      between(i, j)
    }
  }))
}

pub fn is_symmetric<T: Real>(matrix: Matrix<T>) -> Bool {
  require matrix.height == matrix.width

  for i in 0..matrix.height {
    for j in 0..i {
      scale = matrix.at(i, i).float().abs().sqrt() * matrix.at(j, j).float().abs().sqrt()
      if not matrix.at(i, j).float().is_near(matrix.at(j, i).float(), slack * scale) {
        return false
      }
    }
  }

  true
}

// Returns a root with one column for each direction that has any variance, or none if the matrix
// isn't positive semidefinite. It's worked out with at least a Pair's digits, since subtracting
// variances in F64s would spoil the small difference that a correlation near 1 leaves.
pub fn root<T: Real>(covariance: Matrix<T>) -> Matrix<T>? {
  require covariance.height == covariance.width
  claim if result is some(found) { found.height == covariance.height }

  if T.epsilon <= Pair.epsilon { return factor(covariance) }
  through_floats<Pair, T>(try factor(through_floats<T, Pair>(covariance)))
}

fn through_floats<From: Real, To: Real>(matrix: Matrix<From>) -> Matrix<To> {
  Matrix.filled_by(matrix.height, matrix.width, (i, j) => To.of(matrix.at(i, j).float()))
}

// It works on correlations, so the answer doesn't depend on the unit of each component. Nor does it
// depend on unrelated components, since each allowance for rounding goes by a group's own size.
fn factor<T: Real>(covariance: Matrix<T>) -> Matrix<T>? {
  require covariance.height == covariance.width
  claim if result is some(found) { found.height == covariance.height }

  size = covariance.height
  deviations = List.filled_by(size, i => covariance.at(i, i).square_root())
  scaled = try correlations(covariance, deviations)
  related = group_sizes(covariance)
  columns = cholesky(scaled, related)
  if columns.size < size and not is_nearly_possible(scaled, related) { return none }
  Matrix.filled_by(size, columns.size, (i, j) => deviations[i].times(columns[j][i]))
}

// Returns how many components each one's group has. Two are in the same group if a chain of
// covariances that aren't zero joins them.
fn group_sizes<T: Real>(covariance: Matrix<T>) -> List<Int> {
  require covariance.height == covariance.width
  claim result.size == covariance.height

  // A group goes by the number of one of its components.
  var groups = List.filled_by(covariance.height, i => i)
  for i in 0..covariance.height {
    for j in 0..i {
      (kept, merged) = (groups[j], groups[i])
      if kept == merged or covariance.at(i, j).float() == 0.0 { continue }
      for edit group in groups {
        if group == merged { group = kept }
      }
    }
  }

  groups.map(own => groups.count(group => group == own))
}

// An error of `slack` in each correlation takes no more from any direction than `slack` for each
// related component.
fn is_nearly_possible<T: Real>(take scaled: Matrix<T>, related: [Int]) -> Bool {
  require scaled.height == related.size, scaled.width == related.size

  size = scaled.height
  for i in 0..size {
    scaled.set(i, i, scaled.at(i, i).plus(T.of(F64(related[i]) * slack)))
  }

  cholesky(scaled, related).size == size
}

// Returns the columns of a root of some correlations, by Cholesky's method with pivoting. There's
// one for each component only if the matrix is positive definite.
fn cholesky<T: Real>(scaled: Matrix<T>, related: [Int]) -> List<List<T>> {
  require scaled.height == related.size, scaled.width == related.size
  claim result.all(column => column.size == scaled.height)

  size = scaled.height
  var unexplained = copy scaled, columns = List<List<T>>()
  for _ in 0..size {
    invariant unexplained.height == size and unexplained.width == size
    invariant columns.all(column => column.size == size)

    pivot = next_pivot(unexplained, related) else break
    variance = unexplained.at(pivot, pivot)

    // No possible covariance is above the largest variance. A tiny pivot would magnify the excess.
    deviation = variance.square_root()
    column = List.filled_by(size, i => limited(unexplained.at(i, pivot), variance).over(deviation))
    unexplained = Matrix.filled_by(size, size, (i, j) => {
      if i == pivot or j == pivot {
        T.of(0.0)
      } else {
        unexplained.at(i, j).minus(column[i].times(column[j]))
      }
    })

    columns.push(column)
  }

  columns
}

fn limited<T: Real>(number: T, limit: T) -> T {
  if number.float().abs() <= limit.float() { return number }
  if number.float() > 0.0 { limit } else { T.of(0.0).minus(limit) }
}

// Returns none if a variance is negative, or if a component with no variance has a covariance.
fn correlations<T: Real>(covariance: Matrix<T>, deviations: [T]) -> Matrix<T>? {
  require covariance.height == deviations.size, covariance.width == deviations.size
  claim if result is some(found) {
    found.height == deviations.size and found.width == deviations.size
  }

  scaled = Matrix.filled_by(deviations.size, deviations.size, (i, j) => {
    cell = covariance.at(max(i, j), min(i, j))
    if cell.float() == 0.0 {
      cell
    } else {
      cell.over(deviations[max(i, j)]).over(deviations[min(i, j)])
    }
  })

  if scaled.is_finite() { scaled } else { none }
}

// Returns the component with the most variance left, of those that have more than rounding.
fn next_pivot<T: Real>(unexplained: Matrix<T>, related: [Int]) -> Int? {
  require unexplained.height == related.size, unexplained.width == related.size
  claim if result is some(pivot) { 0 <= pivot < related.size }

  var pivot: Int? = none, largest = 0.0
  for i, count in related {
    // This is the rounding of the caller's F64s, however many digits T has.
    rounding = 4.0 * F64(count) * F64.epsilon()
    variance = unexplained.at(i, i).float()
    if variance > max(largest, rounding) { (pivot, largest) = (i, variance) }
  }

  pivot
}
