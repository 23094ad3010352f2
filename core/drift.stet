// Follows the rounding in a mean through the filter. An error moves with the state, and a reading
// corrects it as it would any other. So the errors fade where the motion is noisy, and add up over
// the whole record where it isn't.
import random
import ./belief { Gaussian }
import ./checked { Motion }
import ./matrix { Matrix }
import ./real { Real }

// How far off each component of a mean would be, if every rounding made things worse.
pub data Drift<T: Real> {
  errors: List<T>,
  // The errors before this step's readings corrected them.
  predicted: List<T>,
  step_count: u64 = 0,
} where predicted.size == errors.size

pub fn Drift.zero(size: Size) -> Drift<T> {
  claim result.errors.size == size

  Drift { errors: List.filled(size, T.of(0.0)), predicted: List.filled(size, T.of(0.0)) }
}

// Returns the drift once this state has been moved on.
pub fn Drift.moved(self, state: Gaussian<T>, motion: Motion<T>) -> Drift<T> {
  require state.mean.size == @errors.size, motion.offset.size == @errors.size
  claim result.errors.size == @errors.size

  var moved = Drift<T>.zero(@errors.size)
  moved.step_count = @step_count.saturating_add(1)
  motion.transition.add_product(@errors, edit moved.errors)
  for i, offset in motion.offset { moved.round_at(i, offset.float().abs()) }
  for j, mean in state.mean {
    size = mean.float().abs() + state.deviation(j)
    for i in 0..@errors.size {
      moved.round_at(i, motion.transition.at(i, j).float().abs() * size)
    }
  }

  for i, error in moved.errors { moved.predicted[i] = error }
  moved
}

// Follows an update of this state, whose rotated array begins with the columns [E K] that
// `Belief.update` describes. `strain` is how many deviations the update moves the mean by.
pub fn Drift.update(
  edit self,
  state: Gaussian<T>,
  observation: Matrix<T>,
  array: Matrix<T>,
  strain: F64,
) {
  require state.mean.size == @errors.size, observation.width == @errors.size
  require array.height >= observation.height + @errors.size, array.width >= observation.height
  claim @errors.size == old @errors.size

  var seen = List.filled(observation.height, T.of(0.0))
  observation.add_product(@errors, edit seen)
  shifts = array.solve_lower(seen)
  for i, mean in state.mean {
    for j, shift in shifts {
      @errors[i] = @errors[i].minus(array.at(shifts.size + i, j).times(shift))
    }

    @round_at(i, mean.float().abs() + state.deviation(i) * (1.0 + strain))
  }
}

// Adds the rounding of a number of this size to one component.
fn Drift.round_at(edit self, i: Size, size: F64) {
  require i < @errors.size
  claim @errors.size == old @errors.size

  // Errors in fixed proportions would be invisible to a sensor that reads the mix in which they
  // cancel. So the proportions change whenever the number of steps doubles. Changing them at every
  // step would average them out.
  var rng = random.stream(@step_count.bit_width(), i)
  unevenness = 1.0 + rng.float()
  sign = if @errors[i].float() < 0.0 { -1.0 } else { 1.0 }
  @errors[i] = @errors[i].plus(T.of(size).times(T.of(sign * unevenness * T.epsilon)))
}
