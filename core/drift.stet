// Follows the rounding in a mean through the filter. An error moves with the state, and a reading
// corrects it as it would any other. So the errors fade where the motion is noisy, and add up over
// the whole record where it isn't. The same goes for the rounding in a root.
import random
import ./belief { State }
import ./checked { Motion }
import ./matrix { Matrix }
import ./real { Real }

// However small a number is, rounding can move it by a few of the least F64. That holds of a Long
// too, which a rotation takes for zero where its F64 is.
const least_error = 1e-322

// The error of a number that has underflowed. That's more than it lost, but a decayed component
// keeps this error for good, and arithmetic on a subnormal one would be slow.
const underflow = 1e-280

// How far off each component would be, if every rounding made things worse. For the root, that's
// how far off a shift of one deviation would be.
//
// The mean's errors and the root's are two columns of one matrix, so that one product moves both
// and one solve corrects both. Following them apart made everyday records a sixth slower.
pub data Drift<T: Real> {
  errors: Matrix<T>,
  // The errors before this step's readings corrected them.
  predicted: Matrix<T>,
  step_count: u64 = 0,
} where errors.width == 2 and predicted.width == 2 and predicted.height == errors.height

const mean_column = 0
const root_column = 1

pub fn Drift.zero(size: Size) -> Drift<T> {
  claim result.errors.height == size

  Drift { errors: Matrix.zero(size, 2), predicted: Matrix.zero(size, 2) }
}

pub fn Drift.of_mean(self) -> [T] { @errors.column(mean_column) }

pub fn Drift.of_predicted_mean(self) -> [T] { @predicted.column(mean_column) }

pub fn Drift.of_predicted_root(self) -> [T] { @predicted.column(root_column) }

// Returns the drift once this state has been moved on.
pub fn Drift.moved(self, state: State<T>, motion: Motion<T>) -> Drift<T> {
  require state.mean.size == @errors.height, motion.offset.size == @errors.height
  claim result.errors.height == @errors.height

  step_count = @step_count.saturating_add(1)
  deviations = List.filled_by(state.mean.size, j => state.deviation(j))
  var errors = motion.transition.times(@errors)
  for i, offset in motion.offset {
    var mean_size = offset.float().abs(), root_size = motion.noise_root.row_length(i)
    for j, deviation in deviations {
      weight = motion.transition.at(i, j).float().abs()
      mean_size += term(weight, state.mean[j].float().abs() + deviation, @errors.at(j, mean_column))
      root_size += term(weight, deviation, @errors.at(j, root_column))
    }

    round_at(edit errors, i, step_count, [mean_size, root_size])
  }

  Drift { predicted: copy errors, errors, step_count }
}

// Returns the size at which a number of this size, with this error, is rounded when it's
// multiplied. That's only zero if the true product is, so an error never underflows along with its
// number.
fn term<T: Real>(weight: F64, size: F64, error: T) -> F64 {
  if weight == 0.0 or (size == 0.0 and error.float() == 0.0) { return 0.0 }
  max(weight * size, least_error)
}

// Follows an update of this state, whose rotated array begins with the columns [E K] that
// `Belief.update` describes. `shift` is how many deviations the update moves the mean by.
pub fn Drift.update(
  edit self,
  state: State<T>,
  observation: Matrix<T>,
  array: Matrix<T>,
  shift: F64,
) {
  require state.mean.size == @errors.height, observation.width == @errors.height
  require array.height >= observation.height + @errors.height, array.width >= observation.height
  claim @errors.height == old @errors.height

  misses = array.solve_each(observation.times(@errors))
  for i, mean in state.mean {
    for column in 0..2 {
      for j in 0..misses.height {
        correction = array.at(misses.height + i, j).times(misses.at(j, column))
        @errors.set(i, column, @errors.at(i, column).minus(correction))
      }
    }

    deviation = state.deviation(i)
    round_at(edit @errors, i, @step_count, [
      mean.float().abs() + deviation * (1.0 + shift),
      deviation,
    ])
  }
}

// Adds the rounding of a mean and of a root of these sizes to one component.
fn round_at<T: Real>(edit errors: Matrix<T>, i: Size, step_count: u64, sizes: [F64; 2]) {
  require i < errors.height, errors.width == 2
  claim errors.height == old errors.height and errors.width == 2

  // Errors in fixed proportions would be invisible to a sensor that reads the mix in which they
  // cancel. So the proportions change whenever the number of steps doubles. Changing them at every
  // step would average them out.
  var rng = random.stream(step_count.bit_width(), i)
  unevenness = 1.0 + rng.float()
  for column, size in sizes {
    if size == 0.0 { continue }
    sign = if errors.at(i, column).float() < 0.0 { -1.0 } else { 1.0 }
    error = if size < F64.smallest_normal() {
      underflow
    } else {
      max(size * T.epsilon, least_error)
    }

    errors.set(i, column, errors.at(i, column).plus(T.of(sign * unevenness * error)))
  }
}
