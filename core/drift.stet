// Follows the rounding in a mean or a root through the filter. An error moves with the state, and a
// reading corrects it as it would any other. So the errors fade where the motion is noisy, and add
// up over the whole record where it isn't.
import random
import ./belief { Gaussian }
import ./checked { Motion }
import ./matrix { Matrix }
import ./real { Real }

// However small a number is, rounding can move it by a few of the least F64. That holds of a Long
// too, which a rotation takes for zero where its F64 is.
const underflow = 1e-322

// What is rounded. The errors in a root are those of a mean that's one deviation from the estimate.
pub type Part = mean | root

// How far off each component would be, if every rounding made things worse.
pub data Drift<T: Real> {
  part: Part,
  errors: List<T>,
  // The errors before this step's readings corrected them.
  predicted: List<T>,
  step_count: u64 = 0,
} where predicted.size == errors.size

pub fn Drift.zero(part: Part, size: Size) -> Drift<T> {
  claim result.errors.size == size

  Drift { part, errors: List.filled(size, T.of(0.0)), predicted: List.filled(size, T.of(0.0)) }
}

// Returns the drift once this state has been moved on.
pub fn Drift.moved(self, state: Gaussian<T>, motion: Motion<T>) -> Drift<T> {
  require state.mean.size == @errors.size, motion.offset.size == @errors.size
  claim result.errors.size == @errors.size

  var moved = Drift<T>.zero(@part, @errors.size)
  moved.step_count = @step_count.saturating_add(1)
  motion.transition.add_product(@errors, edit moved.errors)
  sizes = List.filled_by(@errors.size, j => @size_of(state, j, 0.0))
  for i, offset in motion.offset {
    var size = if @part == :mean { offset.float().abs() } else { motion.noise_root.row_length(i) }
    for j, source in sizes {
      // What has underflowed to zero still has its error, which mustn't underflow with it.
      weight = motion.transition.at(i, j).float().abs()
      if weight > 0.0 and (source > 0.0 or @errors[j].float() != 0.0) {
        size += max(weight * source, underflow)
      }
    }

    moved.round_at(i, size)
  }

  for i, error in moved.errors { moved.predicted[i] = error }
  moved
}

// Follows an update of this state, whose rotated array begins with the columns [E K] that
// `Belief.update` describes. `strain` is how many deviations the update moves the mean by.
pub fn Drift.update(
  edit self,
  state: Gaussian<T>,
  observation: Matrix<T>,
  array: Matrix<T>,
  strain: F64,
) {
  require state.mean.size == @errors.size, observation.width == @errors.size
  require array.height >= observation.height + @errors.size, array.width >= observation.height
  claim @errors.size == old @errors.size

  var seen = List.filled(observation.height, T.of(0.0))
  observation.add_product(@errors, edit seen)
  shifts = array.solve_lower(seen)
  for i in 0..@errors.size {
    for j, shift in shifts {
      @errors[i] = @errors[i].minus(array.at(shifts.size + i, j).times(shift))
    }

    @round_at(i, @size_of(state, i, strain))
  }
}

// The size that a component is rounded at, when the mean moves by this many deviations.
fn Drift.size_of(self, state: Gaussian<T>, i: Size, strain: F64) -> F64 {
  require i < state.mean.size

  match @part {
    :mean => state.mean[i].float().abs() + state.deviation(i) * (1.0 + strain)
    :root => state.deviation(i)
  }
}

// Adds the rounding of a number of this size to one component.
fn Drift.round_at(edit self, i: Size, size: F64) {
  require i < @errors.size
  claim @errors.size == old @errors.size

  if size == 0.0 { return }

  // Errors in fixed proportions would be invisible to a sensor that reads the mix in which they
  // cancel. So the proportions change whenever the number of steps doubles. Changing them at every
  // step would average them out.
  var rng = random.stream(@step_count.bit_width(), i)
  unevenness = 1.0 + rng.float()
  sign = if @errors[i].float() < 0.0 { -1.0 } else { 1.0 }
  @errors[i] = @errors[i].plus(T.of(sign * unevenness * max(size * T.epsilon, underflow)))
}
