// The arithmetic of one step. Each operation lays out some variables as the rows of an array, whose
// columns are independent standard normal variables. Rotating the columns doesn't change the joint
// distribution of the rows, and once the array is triangular the answer can be read from it.
import ../kalman { Estimate, has_size }
import ./checked { Motion, Reading }
import ./covariance { reported }
import ./drift { Drift }
import ./gist { Gist }
import ./matrix { Matrix }
import ./real { Real, floats, length, magnitude }

// The distribution of mean + root * z, where z is a vector of standard normal variables.
pub data Gaussian<T: Real> { mean: List<T>, root: Matrix<T> } where root.height == mean.size

// A Gaussian with one source of doubt for each component, which is how the passes keep a state.
pub type State<T: Real> = Gaussian<T> where it.root.width == it.mean.size

pub fn State.standard(size: Size) -> State<T> {
  claim result.mean.size == size

  Gaussian { mean: List.filled(size, T.of(0.0)), root: Matrix<T>.identity(size) }
}

// Returns the distribution that this one has if z turns out to have the one that's given.
pub fn State.given(self, z: State<T>) -> State<T> {
  require z.mean.size == @mean.size
  claim result.mean.size == @mean.size

  var mean = copy @mean
  @root.add_product(z.mean, edit mean)
  Gaussian { mean, root: @root.times(z.root) }
}

// Returns the distribution after a motion, as `predict` does, but with no way to look back.
pub fn State.moved(self, motion: Motion<T>) -> State<T> {
  require motion.offset.size == @mean.size
  claim result.mean.size == @mean.size

  size = @mean.size
  var array = Matrix<T>.zero(size, size + motion.noise_root.width), mean = copy motion.offset
  array.place(0, 0, motion.transition.times(@root))
  array.place(0, size, motion.noise_root)
  motion.transition.add_product(@mean, edit mean)
  Gaussian { mean, root: array.lower_root() }
}

// Returns the distribution of an observation times this state. Its root keeps the state's columns,
// since making it square would add rounding, and would be slow for a wide sensor.
pub fn State.seen_by(self, observation: Matrix<T>) -> Gaussian<T> {
  require observation.width == @mean.size
  claim result.mean.size == observation.height

  var mean = List.filled(observation.height, T.of(0.0))
  observation.add_product(@mean, edit mean)
  Gaussian { mean, root: observation.times(@root) }
}

// Returns it with its mean moved away from the origin, by this multiple of the way between them.
pub fn State.beyond(self, origin: [T], stride: F64) -> State<T> {
  require origin.size == @mean.size
  claim result.mean.size == @mean.size

  mean =
    List.filled_by(@mean.size, i => @mean[i].plus(@mean[i].minus(origin[i]).times(T.of(stride))))
  Gaussian { mean, root: @root }
}

pub fn Gaussian.deviation(self, component: Int) -> F64 {
  require 0 <= component < @mean.size

  @root.row_length(component)
}

pub fn Gaussian.estimate(self) -> Estimate {
  claim has_size(result, @mean.size) and has_no_negative_variance(result)

  variances = List.filled_by(@mean.size, i => @root.dot_rows(i, i))
  Estimate { mean: floats(@mean), covariance: reported(variances, (i, j) => @root.dot_rows(i, j)) }
}

// What the forward pass knows at a step. If the state is state.mean + state.root * z, then the
// previous step's z is earlier.mean + earlier.root * z + forgotten * u, where u is a vector of
// standard normal variables on which no later state or reading depends.
pub data Belief<T: Real> {
  // Its root is lower triangular, which the order of an update's rotations preserves.
  state: State<T>,
  earlier: State<T>,
  forgotten: Matrix<T>,
  // How much this step's updates add to its rounding. Each value rounds the state once more, and
  // magnifies the errors by the number of deviations that it was off.
  strain: F64 = 0.0,
  // How many deviations the used readings so far were off by, in all, beyond what sound ones are.
  wildness: F64 = 0.0,
  drift: Drift<T>,
}
  where earlier.mean.size == state.mean.size
    and forgotten.height == state.mean.size
    and drift.errors.height == state.mean.size

// What is known before the first step, which has no step to look back to.
pub fn Belief.at_start(state: State<T>) -> Belief<T> {
  claim result.state.mean.size == state.mean.size

  size = state.mean.size
  Belief {
    state,
    earlier: State.standard(size),
    forgotten: Matrix.zero(size, 0),
    drift: Drift.zero(size),
  }
}

// Moves on to the next step. With F for the transition, S for the state's root and G for the
// noise's,
//
//     next state  [F S  G]  is rotated to  [S'            0        ]
//     this z      [I    0]                 [earlier.root  forgotten]
pub fn predict<T: Real>(before: Belief<T>, motion: Motion<T>) -> Belief<T> {
  require motion.offset.size == before.state.mean.size
  claim result.state.mean.size == before.state.mean.size

  Belief { state, wildness, drift, .. } = before
  (size, sources) = (state.mean.size, motion.noise_root.width)
  var array = Matrix<T>.zero(2 * size, size + sources)
  array.place(0, 0, motion.transition.times(state.root))
  array.place(0, size, motion.noise_root)
  for i in 0..size { array.set(size + i, i, T.of(1.0)) }
  array.triangularize(size)

  var mean = copy motion.offset
  motion.transition.add_product(state.mean, edit mean)
  Belief {
    state: Gaussian<T> { mean, root: array.block(0, 0, size, size) },
    earlier: Gaussian<T> {
      mean: List.filled(size, T.of(0.0)),
      root: array.block(size, 0, size, size),
    },
    forgotten: array.block(size, size, size, sources),
    wildness,
    drift: drift.moved(state, motion),
  }
}

// Takes a reading into account. With H for the observation, N for its noise's root and B for
// earlier.root,
//
//     reading     [N  H S]  is rotated to  [E  0 ]
//     state       [0  S  ]                 [K  S']
//     previous z  [0  B  ]                 [J  B']
//
// The reading fixes the variables of the first columns, and says nothing about the others.
pub fn Belief.update(edit self, reading: Reading<T>) {
  require reading.sensor.observation.width == @state.mean.size
  claim @state.mean.size == old @state.mean.size
  claim if reading.values.is_empty() { identical(self, old self) }

  if reading.values.is_empty() { return }
  gist = reading.gist
  (count, size) = (gist.values.size, @state.mean.size)
  var array = Matrix<T>.zero(count + 2 * size, count + size)
  array.place(0, 0, gist.noise_root)
  array.place(0, count, gist.observation.times(@state.root))
  array.place(count, count, @state.root)
  array.place(count + size, count, @earlier.root)
  array.triangularize(count)

  fixed = array.solve_lower(gist.observation.residuals(@state.mean, gist.values))
  shift = magnitude(fixed)
  @drift.update(@state, gist.observation, array, shift)
  @state.read_from(array, count, fixed)
  @earlier.read_from(array, count + size, fixed)
  @strain += F64(count) + shift

  // A sound reading is seldom more than 3 deviations past the usual distance.
  sound = F64(reading.values.size).sqrt() + 3.0
  if shift > sound { @wildness = @wildness.hypot(max(length(fixed) - sound, 0.0)) }
}

// Reads this variable's rows of a rotated array, given the values of the first columns' variables.
pub fn State.read_from(edit self, array: Matrix<T>, top: Size, fixed: [T]) {
  require top + @mean.size <= array.height, fixed.size + @mean.size <= array.width
  claim @mean.size == old @mean.size

  size = @mean.size
  for j, value in fixed {
    for i in 0..size { @mean[i] = @mean[i].plus(array.at(top + i, j).times(value)) }
  }

  @root = array.block(top, fixed.size, size, size)
}

// Given what the whole record says about this step's z, returns what it says about the previous
// step's. Nothing is inverted or subtracted, so a singular covariance needs no special care. The
// rows [earlier.root  forgotten] only ever lose columns of a rotation, so z never has more than its
// original variance of 1 in any direction. That's why smoothing can't increase a variance.
pub fn Belief.look_back(self, z: State<T>) -> State<T> {
  require z.mean.size == @state.mean.size
  claim result.mean.size == z.mean.size

  size = z.mean.size
  known = @earlier.given(z)
  var array = Matrix<T>.zero(size, size + @forgotten.width)
  array.place(0, 0, known.root)
  array.place(0, size, @forgotten)
  Gaussian { mean: known.mean, root: array.lower_root() }
}

// Returns the lower triangular root of the covariance that a gist's residuals should have.
pub fn State.residual_root(self, gist: Gist<T>) -> Matrix<T> {
  require gist.observation.width == @mean.size
  claim result.height == gist.observation.height and result.width == result.height

  count = gist.observation.height
  var array = Matrix<T>.zero(count, count + @mean.size)
  array.place(0, 0, gist.noise_root)
  array.place(0, count, gist.observation.times(@root))
  array.lower_root()
}

// A variance may still be a NaN.
pub spec fn has_no_negative_variance(estimate: Estimate) -> Bool {
  every i, row in estimate.covariance { i < row.size and not (row[i] < 0.0) }
}
