// What some readings say about the state, apart from anything else that's known of it. It can be
// carried back through a motion, and then combined with what the earlier readings say. A reading is
// left out by never putting it in, so nothing is subtracted, and a wild one leaves no trace.
import ./belief { State }
import ./checked { Motion, Reading }
import ./gist { Gist }
import ./matrix { Matrix }
import ./real { Real, magnitude }

// It says that values = sight * state + e, where e is a vector of standard normal variables. That
// stays true when the equations are rotated into one another. So it's a `Gist` whose noise has been
// divided out, and core/gist.stet says why the two stay apart.
pub data Evidence<T: Real> { sight: Matrix<T>, values: List<T> } where values.size == sight.height

pub fn Evidence.empty(size: Size) -> Evidence<T> {
  claim result.size() == size

  Evidence { sight: Matrix.zero(0, size), values: [] }
}

pub fn Evidence.of(reading: Reading<T>) -> Evidence<T> {
  claim result.size() == reading.sensor.observation.width

  Gist { observation, noise_root, values } = reading.gist
  Evidence { sight: noise_root.solve_each(observation), values: noise_root.solve_lower(values) }
}

// Returns how many components the state has.
pub fn Evidence.size(self) -> Size { @sight.width }

// Returns the same evidence, as if its noise were 1 / weight times as large.
pub fn Evidence.weighted(self, weight: F64) -> Evidence<T> {
  claim result.size() == @size()

  factor = T.of(weight)
  Evidence {
    sight: Matrix.filled_by(@sight.height, @size(), (i, j) => @sight.at(i, j).times(factor)),
    values: @values.map(value => value.times(factor)),
  }
}

// Returns what the two say together, in no more equations than the state has components.
pub fn Evidence.joined(self, other: Evidence<T>) -> Evidence<T> {
  require other.size() == @size()
  claim result.size() == @size()

  var array = Matrix<T>.zero(@size() + 1, @values.size + other.values.size)
  @write(edit array, 0, 0)
  other.write(edit array, 0, @values.size)
  array.triangularize(@size())
  Evidence.read(array, 0, @size(), min(@size(), array.width))
}

// Returns what it says about the state before a motion. With A for the sight, F for the transition
// and G for the root of the noise, whose sources are standard normal variables,
//
//     sources  [I  (A G)'           ]  is rotated to  [.  0      ]
//     state    [0  (A F)'           ]                 [.  sight' ]
//     values   [0  values - A offset]                 [.  values']
pub fn Evidence.before(self, motion: Motion<T>) -> Evidence<T> {
  require motion.offset.size == @size()
  claim result.size() == @size()

  (sources, count) = (motion.noise_root.width, @values.size)
  var array = Matrix<T>.zero(sources + @size() + 1, sources + count)
  array.place(0, 0, Matrix<T>.identity(sources))
  array.place_transposed(0, sources, @sight.times(motion.noise_root))
  values = @sight.residuals(motion.offset, @values)
  Evidence { sight: @sight.times(motion.transition), values }.write(edit array, sources, sources)
  array.triangularize(sources)
  Evidence.read(array, sources, @size(), count)
}

// Returns evidence that tells this state no more than `limit` times as sharply as it's known. That
// matters where a motion is unstable and has no noise, as the sight would grow without end.
pub fn Evidence.dulled(take self, state: State<T>, limit: F64) -> Evidence<T> {
  require state.mean.size == @size()
  claim result.size() == (old self).size()

  size = @size()
  var transition = Matrix<T>.identity(size), offset = List.filled(size, T.of(0.0))
  var is_too_sharp = @gross_doubt_in(state) > limit
  for j in 0..size {
    // An exact component has nothing to learn, so it's replaced by its value.
    if @sensitivity(j) > limit and every k in 0..size { state.root.at(j, k).float() == 0.0 } {
      transition.set(j, j, T.of(0.0))
      offset[j] = state.mean[j]
      is_too_sharp = true
    }
  }

  if not is_too_sharp { return self }
  noise_root = Matrix.filled_by(size, size, (i, j) => state.root.at(i, j).over(T.of(limit)))
  @before(Motion { transition, offset, noise_root })
}

// Returns what is known of a state once this is taken into account, as `Belief.update` does. The
// list says how many deviations off each equation was.
pub fn Evidence.applied_to(self, state: State<T>) -> (State<T>, List<T>) {
  require state.mean.size == @size()
  claim result.0.mean.size == @size()

  (count, size) = (@values.size, @size())
  var array = Matrix<T>.zero(count + size, count + size)
  array.place(0, 0, Matrix<T>.identity(count))
  array.place(0, count, @sight.times(state.root))
  array.place(count, count, state.root)
  array.triangularize(count)

  fixed = array.solve_lower(@sight.residuals(state.mean, @values))
  var known: State<T> = copy state
  known.read_from(array, count, fixed)
  (known, fixed)
}

// Returns how many deviations of its own noise the state's doubt amounts to.
pub fn Evidence.doubt_in(self, state: State<T>) -> F64 {
  require state.mean.size == @size()

  seen = @sight.times(state.root)
  var doubt = 0.0
  for row in 0..seen.height { doubt += seen.row_length(row) }
  doubt
}

// The same if no terms were to cancel, which is the size that the doubt is rounded at.
pub fn Evidence.gross_doubt_in(self, state: State<T>) -> F64 {
  require state.mean.size == @size()

  var doubt = 0.0
  for j in 0..@size() { doubt += @sensitivity(j) * state.deviation(j) }
  doubt
}

// Returns the size of all the terms that are rounded when it's held against this state.
pub fn Evidence.gross_size_in(self, state: State<T>) -> F64 {
  require state.mean.size == @size()

  var size = magnitude(@values) + @gross_doubt_in(state)
  for j, mean in state.mean { size += @sensitivity(j) * mean.float().abs() }
  size
}

// How many deviations a change of 1 in this component moves the equations by, in all.
fn Evidence.sensitivity(self, component: Size) -> F64 {
  require component < @size()

  var total = 0.0
  for row in 0..@sight.height { total += @sight.at(row, component).float().abs() }
  total
}

// Lays out each equation as a column, since it's columns that a Matrix rotates.
fn Evidence.write(self, edit array: Matrix<T>, top: Size, left: Size) {
  require top + @size() < array.height, left + @values.size <= array.width
  claim array.height == old array.height and array.width == old array.width

  array.place_transposed(top, left, @sight)
  for i, value in @values { array.set(top + @size(), left + i, value) }
}

// Reads the equations that begin this far along an array's diagonal.
fn Evidence.read(array: Matrix<T>, corner: Size, size: Size, count: Size) -> Evidence<T> {
  require corner + size < array.height, corner + count <= array.width
  claim result.size() == size

  Evidence {
    sight: Matrix.filled_by(count, size, (i, j) => array.at(corner + j, corner + i)),
    values: List.filled_by(count, i => array.at(corner + size, corner + i)),
  }
}
