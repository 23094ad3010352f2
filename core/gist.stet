// What a reading says of the state, in few equations. Taking them in costs the square of their
// number.
import ./matrix { Matrix }
import ./noise { Noise }
import ./real { Real, widened }

// Condensing a reading isn't worth its time until it has this many more values than the state has
// components.
const spare_values = 8

// It says that values = observation * state + noise_root * e, where e is a vector of standard
// normal variables. It gives the same estimates as the reading, and is as far from any prediction.
//
// It stays apart from `Evidence`, which is the same with the noise divided out. An update rotates
// the noise's root as it is, so dividing would only add time and rounding to each reading. And only
// equations whose noise is 1 can be merged by rotating them, so evidence has no use for a root.
pub data Gist<T: Real> { observation: Matrix<T>, noise_root: Matrix<T>, values: List<T> }
  where observation.height == values.size
    and noise_root.height == values.size
    and noise_root.width == values.size

pub fn Gist.of(observation: Matrix<T>, noise: Noise<T>, values: [F64]) -> Gist<T> {
  require observation.height == values.size, noise.size() == values.size
  claim result.observation.width == observation.width

  size = observation.width
  if noise is :independent(deviations) and values.size > size + spare_values {
    // Each column is an equation with a noise of 1, which rotating them keeps. The last one that's
    // left sees nothing of the state, and holds how far the values are from agreeing.
    root = Matrix
      .filled_by(size + 1, values.size, (row, i) => {
        (if row < size { observation.at(i, row) } else { T.of(values[i]) }).over(deviations[i])
      })
      .lower_root()

    return Gist {
      observation: Matrix.filled_by(size + 1, size, (i, j) => root.at(j, i)),
      noise_root: Matrix.identity(size + 1),
      values: List.filled_by(size + 1, i => root.at(size, i)),
    }
  }

  Gist { observation, noise_root: noise.root(), values: widened(values) }
}
