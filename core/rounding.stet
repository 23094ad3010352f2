// Notices when a type of number has too few digits for a record.
//
// Each error below has to stay far smaller than anything that a sensor, or the estimate itself, can
// tell apart. If one doesn't, its check fails with PrecisionLost, and the call starts again with
// more digits. Each has a function that measures it, such as `is_blur_small` for blur.
//
// `check_filtered`, in core/passes.stet, checks these after each step of the forward pass:
// - Size error. Each step rounds a component to a share of its size, which is its deviation and its
//   mean. That error stays when later readings shrink the deviation.
// - Blur. Rounding a root mixes a direction that has been measured with one that hasn't, so a
//   sensor seems to see what it can't.
// - Mean drift. It's a mean's errors, added up over the steps. core/drift.stet follows it.
// - Underflow error. A number that shrinks past an F64's range is lost, and may then grow back.
//
// `check_drift`, beside it, holds the mean drift against each smoothed state, and checks these:
// - Root drift. It's a root's errors, added up in the same way. Wild readings magnify it.
// - Factoring error. A sensor's noise loses digits as it's turned into a root, and wild readings
//   magnify that too.
//
// `check_smoothed`, also beside it, checks this:
// - Smoothing error. The backward pass rounds at the filtered size, and its answer is far sharper.
//
// `signal_of`, in core/signals.stet, checks this:
// - Signal error. A signal has the errors of all the components that it mixes.
//
// Judging by the whole record adds two more, which core/inquiry_rounding.stet follows:
// - Carrying error. What the later readings say is rounded each time that it's carried back.
//   `Inquiry.check_later` checks it.
// - Leak. Leaving a used reading out widens some doubt, which that rounding may then seem to see.
//   `Inquiry.surprises` checks it.
import ../kalman { Estimate, has_size }
import ./belief { Belief, Gaussian, State }
import ./checked { Model, Motion }
import ./matrix { Matrix }
import ./real { Real, magnitude }

// An answer has to be right to a thousandth of its deviation. This is stricter, since the errors
// here are estimates and not bounds.
const tolerance = 1e-4

// The tolerance has room for a step with this much strain, as sound readings give it.
const usual_strain = 10.0

// How much finer than the model's finest detail a long record can measure something, as it does
// the slope of a line.
const sharpening = 1e6

// The share by which rounding may seem to widen a deviation. It's about 3e-16 for each step.
const widening = 1e-9

// A deviation below this has lost digits, since its square is subnormal.
const faintest = 1e-153

pub type Rounding {
  components: List<Component>,
  // The finest detail that the model has described so far, as a deviation. A component's own
  // deviation can decay past this or be zero, where no number of digits would keep up with it.
  finest: F64,
  // The most that a root has been rounded by, in epsilons of the detail that it had to keep.
  blur: F64 = 0.0,
  peak_strain: F64 = 0.0,
  // The most that any sensor's noise lost when it was factored, as `Noise.factoring_error` gives
  // it.
  factoring_error: F64,
  // The latest belief's.
  wildness: F64 = 0.0,
}

data Component {
  // The change that moves some sensor by one deviation of its noise.
  resolution: F64,
  // The latest filtered estimate.
  mean: F64,
  deviation: F64,
  // The sizes that it has been rounded at.
  total_deviation: F64 = 0.0,
  peak_deviation: F64 = 0.0,
  peak_mean: F64 = 0.0,
  // Whether it comes from a number that underflowed. If so, a deviation of 0 may not be the true
  // one.
  has_underflowed: Bool = false,
}

// Every sensor counts whether or not it has readings, so that a rejected reading is judged
// accurately, and yet has no say in the digits that are used.
pub fn Rounding.new<T: Real>(model: Model<T>) -> Rounding {
  claim result.size() == model.size()

  var rounding = Rounding { components: [], finest: F64.infinity(), factoring_error: 1.0 }
  for _, sensor in model.sensors {
    rounding.factoring_error = max(rounding.factoring_error, sensor.noise.factoring_error())
  }

  for i, mean in model.start.mean {
    var resolution = F64.infinity()
    for _, sensor in model.sensors {
      effect = List.filled_by(sensor.observation.height, row => sensor.observation.at(row, i))
      resolution = min(resolution, 1.0 / magnitude(sensor.noise.whitened(effect)))
    }

    deviation = model.start.deviation(i)
    rounding.components.push(Component { resolution, mean: mean.float(), deviation })
    rounding.notice(resolution)
    rounding.notice(deviation)
  }

  rounding
}

pub fn Rounding.size(self) -> Size { @components.size }

// Counts the rounding of a motion, and of the updates that then led to this belief.
pub fn Rounding.add_step<T: Real>(edit self, motion: Motion<T>, belief: Belief<T>) {
  require motion.offset.size == @size(), belief.state.mean.size == @size()
  claim @size() == (old self).size()

  @follow_underflow(motion)
  for i in 0..@components.size {
    var deviation = motion.noise_root.row_length(i), mean = motion.offset[i].float().abs()
    @notice(deviation)

    // Terms that cancel are rounded at their own size, so the signs are left out.
    for j, source in @components {
      weight = motion.transition.at(i, j).float().abs()
      deviation += weight * source.deviation
      mean += weight * source.mean.abs()
    }

    edit component = @components[i]
    component.total_deviation += deviation * (1.0 + belief.strain)
    component.peak_deviation = max(component.peak_deviation, deviation)
    component.peak_mean = max(component.peak_mean, mean)
  }

  for i, edit component in @components {
    component.mean = belief.state.mean[i].float()
    component.deviation = belief.state.deviation(i)
  }

  @peak_strain = max(@peak_strain, belief.strain)
  @wildness = belief.wildness
  @add_blur(belief.state.root)
}

// Counts the rounding that this root has, beside the finest things that can be told apart in it.
fn Rounding.add_blur<T: Real>(edit self, root: Matrix<T>) {
  require root.height == @size(), root.width == @size()
  claim @size() == (old self).size()

  // The largest share of its doubt that any component still has.
  var unresolved = 0.0
  for component in @components {
    unresolved = unresolved.max_ignoring_nan(component.deviation / component.peak_deviation)
  }

  for i, component in @components {
    @blur = @blur.max_ignoring_nan(component.peak_deviation / component.least_change(@finest))

    // Doubt that stays unresolved leaks into the directions that the record measures best. The
    // root's diagonal shows those: it has each component's deviation, given the ones before it.
    sharpest = max(root.at(i, i).float().abs(), @finest / sharpening)
    @blur = @blur.max_ignoring_nan(component.peak_deviation * unresolved / sharpest)
  }
}

// The least change in it that a sensor or its own estimate can tell.
fn Component.least_change(self, finest: F64) -> F64 { min(@resolution, max(@deviation, finest)) }

pub fn Rounding.is_size_error_small<T: Real>(self) -> Bool {
  @components.all(component => {
    size = component.total_deviation + max(component.peak_mean, component.mean.abs())
    has_digits_for<T>(size, component.least_change(@finest))
  })
}

// A wild reading multiplies the errors that earlier steps left in the root.
pub fn Rounding.is_blur_small<T: Real>(self, belief: Belief<T>) -> Bool {
  has_digits_for<T>(@blur, min(1.0, usual_strain / belief.strain))
}

// Marks each component that this motion works out from a product that underflows, or from a
// component that's already marked.
fn Rounding.follow_underflow<T: Real>(edit self, motion: Motion<T>) {
  require motion.offset.size == @size()
  claim @size() == (old self).size()

  for i in 0..@components.size {
    if @components[i].has_underflowed { continue }
    @components[i].has_underflowed = any j, source in @components {
      weight = motion.transition.at(i, j).float().abs()
      weight > 0.0
        and (source.has_underflowed
          or underflows(weight, source.deviation)
          or underflows(weight, source.mean.abs()))
    }
  }
}

fn underflows(weight: F64, size: F64) -> Bool {
  size > 0.0 and weight * size < F64.smallest_normal()
}

// What was lost mustn't grow back, even where nothing sees it and the model has no detail. The
// mean's drift says how far it has.
pub fn Rounding.is_underflow_error_small<T: Real>(self, drift: [T]) -> Bool {
  require drift.size == @size()

  for i, component in @components {
    if not component.has_underflowed { continue }
    allowed = tolerance * detail(component.mean, component.deviation, min(@finest, 1.0))
    if not (drift[i].float().abs() <= allowed) { return false }
  }

  true
}

// Whether a mean's drift is small beside each component's deviation, and beside that of any mix
// of them, which can be far sharper.
pub fn Rounding.is_mean_drift_small<T: Real>(self, drift: [T], state: State<T>) -> Bool {
  require drift.size == @size(), state.mean.size == @size()

  var errors = copy drift, has_doubt = false
  for i, component in @components {
    (error, deviation) = (drift[i].float().abs(), state.deviation(i))
    if deviation == 0.0 {
      // It counts where a sensor sees it, and once it reaches a component that has some doubt.
      if error > tolerance * component.resolution { return false }
      errors[i] = T.of(0.0)
    } else {
      if not (error <= tolerance * detail(state.mean[i].float(), deviation, @finest)) {
        return false
      }

      has_doubt = true
    }
  }

  if not has_doubt { return true }
  magnitude(at_least(state.root, @finest / sharpening).solve_lower(errors)) <= tolerance
}

// Whether a root's drift is small beside its step's smoothed state. The means are linear in the
// readings, so wild ones magnify that drift at every step, earlier or later than their own.
pub fn Rounding.is_root_drift_small<T: Real>(self, drift: [T], smoothed: State<T>) -> Bool {
  require drift.size == @size(), smoothed.mean.size == @size()

  @wildness <= 1.0
    or @is_mean_drift_small(drift.map(error => error.times(T.of(@wildness))), smoothed)
}

pub fn Rounding.is_factoring_error_small<T: Real>(self) -> Bool {
  @wildness <= 1.0 or has_digits_for<T>(@factoring_error, 1.0 / @wildness)
}

// Whether T has enough digits to get from a filtered state to its smoothed one. The first is
// rounded at its own size, and the second can be many times sharper, but never wider.
pub fn Rounding.is_smoothing_error_small<T: Real>(
  self,
  filtered: Estimate,
  smoothed: Estimate,
) -> Bool {
  proved require has_size(filtered, @size()), has_size(smoothed, @size())

  for i, mean in filtered.mean {
    (before, after) = (filtered.deviation(i), smoothed.deviation(i))
    if after > max(before * (1.0 + widening), faintest) { return false }
    if before == 0.0 { continue }

    // The backward pass has rounded it at several steps by now.
    size = 10.0 * (mean.abs() + before)
    if not has_digits_for<T>(size, detail(smoothed.mean[i], after, @finest)) { return false }
  }

  true
}

// Whether T has enough digits for a signal, filtered or smoothed, at this belief's step. It has the
// rounding of all the components that it mixes, and can be far sharper than any of them.
pub fn Rounding.is_signal_error_small<T: Real>(
  self,
  belief: Belief<T>,
  observation: Matrix<T>,
  signal: Gaussian<T>,
) -> Bool {
  require belief.state.mean.size == @size(), observation.width == @size()
  require signal.mean.size == observation.height

  // A wild reading multiplies the errors in the root, and a run of them adds those up.
  if not has_digits_for<T>(@blur, 1.0 / @peak_strain) { return false }
  for row, mean in signal.mean {
    var root_error = 0.0, mean_error = 0.0, finest = F64.infinity()
    for i, component in @components {
      weight = observation.at(row, i).float().abs()
      if weight == 0.0 { continue }
      size = component.total_deviation + component.peak_deviation * (usual_strain + @peak_strain)
      drift = magnitude([belief.drift.of_mean()[i], belief.drift.of_predicted_mean()[i]])
      root_error += weight * (T.epsilon * size)
      mean_error += weight * (T.epsilon * 10.0 * belief.state.mean[i].float().abs() + drift)
      finest = min(finest, weight * @finest)
    }

    // The mean can't be right past its last digits, but that's no excuse for the deviation.
    deviation = signal.deviation(row)
    if not (root_error <= tolerance * detail(0.0, deviation, finest))
        or not (mean_error <= tolerance * detail(mean.float(), deviation, finest)) {
      return false
    }
  }

  true
}

// Returns a lower triangular root that has about this deviation, or more, in every direction.
fn at_least<T: Real>(root: Matrix<T>, least: F64) -> Matrix<T> {
  require root.height == root.width
  claim result.height == root.height and result.width == root.height

  size = root.height
  if every i in 0..size { root.at(i, i).float().abs() >= least } { return root }
  Matrix
    .filled_by(size, 2 * size, (i, j) => {
      if j < size {
        root.at(i, j)
      } else {
        T.of(if j == size + i { least } else { 0.0 })
      }
    })
    .lower_root()
}

// What a mean's error is held against. That's its deviation, unless that has shrunk past the last
// digits of the mean itself, or of the model's finest detail.
fn detail(mean: F64, deviation: F64, finest: F64) -> F64 {
  max(deviation, max(1e-13 * mean.abs(), 1e-16 * finest))
}

// Whether T can round a number of this size, and leave this detail intact.
pub fn has_digits_for<T: Real>(size: F64, detail: F64) -> Bool {
  T.epsilon * size <= tolerance * detail
}

fn Rounding.notice(edit self, deviation: F64) {
  if deviation > 0.0 { @finest = min(@finest, deviation) }
}
