// A sensor's noise. Independent values are kept apart, so that a sensor can have thousands of them.
import ./matrix { Matrix }
import ./real { Real }

pub type Noise<T: Real> =
  | independent(List<T>)  // It holds each value's deviation.
  | related(Root<T>)

// It's lower triangular, with no zero on its diagonal.
pub type Root<T: Real> = Matrix<T> where it.width == it.height

// Returns how many values it has.
pub fn Noise.size(self) -> Size {
  match self {
    :independent(deviations) => deviations.size
    :related(root) => root.height
  }
}

pub fn Noise.deviation(self, value: Int) -> F64 {
  require 0 <= value < @size()

  match self {
    :independent(deviations) => deviations[value].float()
    :related(root) => root.row_length(value)
  }
}

pub fn Noise.root(self) -> Matrix<T> {
  claim result.height == @size() and result.width == @size()

  match self {
    :independent(deviations) => Matrix.filled_by(deviations.size, deviations.size, (i, j) => {
      if i == j { deviations[i] } else { T.of(0.0) }
    })
    :related(root) => root
  }
}

// Returns the noise of only some of the values.
pub fn Noise.narrowed(self, is_kept: [Bool]) -> Noise<T> {
  require is_kept.size == @size()
  claim result.size() == is_kept.count(kept => kept)

  match self {
    :independent(deviations) => {
      var rest = List<T>()
      for i, deviation in deviations {
        if is_kept[i] { rest.push(deviation) }
      }

      :independent(rest)
    }
    :related(root) => :related(root.rows_where(is_kept).lower_root())
  }
}

// Returns a change in the values as so many deviations, in directions whose noises are independent.
pub fn Noise.whitened(self, change: [T]) -> List<T> {
  require change.size == @size()

  match self {
    :independent(deviations) => List.filled_by(change.size, i => change[i].over(deviations[i]))
    :related(root) => root.solve_lower(change)
  }
}

// The most that it lost when it was factored, in epsilons of its sharpest direction.
pub fn Noise.factoring_error(self) -> F64 {
  :related(root) = self else return 1.0
  var error = 1.0
  for i in 0..root.height {
    error = max(error, (root.row_length(i) / root.at(i, i).float()).powi(2))
  }

  error
}
