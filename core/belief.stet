// The arithmetic of one step. Each operation lays out some variables as the rows of an array, whose
// columns are independent standard normal variables. Rotating the columns doesn't change the joint
// distribution of the rows, and once the array is triangular the answer can be read from it.
import ../kalman { Estimate }
import ./checked { Motion, Reading }
import ./matrix { Matrix }

// The distribution of mean + root * z, where z is a vector of standard normal variables.
pub data Gaussian { mean: List<F64>, root: Matrix }

pub fn Gaussian.estimate(self) -> Estimate {
  size = @mean.size
  Estimate {
    mean: @mean,
    covariance: List.filled_by(size, i => List.filled_by(size, j => @root.dot_rows(i, j))),
  }
}

// What the forward pass knows at a step.
pub data Belief { state: Gaussian }

// Moves on to the next step. With F for the transition, S for the state's root and G for the
// noise's, [F S  G] is rotated to [S'  0].
pub fn predict(state: Gaussian, motion: Motion) -> Belief {
  size = state.mean.size
  var array = Matrix.zero(size, size + motion.noise_root.width)
  array.place(0, 0, motion.transition.times(state.root))
  array.place(0, size, motion.noise_root)
  array.triangularize(size)

  var mean = List.filled(size, 0.0)
  motion.transition.add_product(state.mean, edit mean)
  Belief { state: Gaussian { mean, root: array.block(0, 0, size, size) } }
}

// Takes a reading into account. With H for the observation and N for its noise's root,
//
//     reading  [N  H S]  is rotated to  [E  0 ]
//     state    [0  S  ]                 [K  S']
//
// The reading fixes the variables of the first columns, and says nothing about the others.
pub fn Belief.update(edit self, reading: Reading) {
  (count, size) = (reading.values.size, @state.mean.size)
  var array = Matrix.zero(count + size, count + size)
  array.place(0, 0, reading.noise_root)
  array.place(0, count, reading.observation.times(@state.root))
  array.place(count, count, @state.root)
  array.triangularize(count)

  fixed = array.block(0, 0, count, count).solve_lower(@state.residuals(reading))
  array.block(count, 0, size, count).add_product(fixed, edit @state.mean)
  @state.root = array.block(count, count, size, size)
}

// Returns each of a reading's values less the one that was expected.
fn Gaussian.residuals(self, reading: Reading) -> List<F64> {
  var expected = List.filled(reading.values.size, 0.0)
  reading.observation.add_product(@mean, edit expected)
  List.filled_by(expected.size, i => reading.values[i] - expected[i])
}
