// The passes over a whole record.
import ../kalman {
  Estimate, Invalid, Overflow, PrecisionLost, Reading, Step, Surprise, all_finite, all_narrower,
  all_sized, has_size, is_fair, is_narrower, steps_read,
}
import ./belief { Belief, State, has_no_negative_variance, predict }
import ./checked { Model }
import ./covariance { reported }
import ./gate { judge }
import ./real { Real }
import ./replay {
  absorbed, are_added, are_reported, belief_after, estimated, judged, one_more_added,
  one_more_reported, updated,
}
import ./rounding { Rounding }
import ./well_formed { is_about_covariance }

pub data Passes<T: Real> {
  filtered: List<Estimate>,
  smoothed: List<Estimate>,
  rounding: Rounding,
  // The rest are empty unless they're `Kept`.
  surprises: Map<Text, List<Surprise>>,
  beliefs: List<Belief<T>>,
  states: List<State<T>>,
}

// What a caller needs beside the estimates. The other is freed early, since both take a lot of
// memory.
pub type Kept =
  | surprises
  | roots  // The beliefs and the smoothed states, which the estimates are made from.

// Runs both passes, with every check of rounding that they need. It fails with PrecisionLost if T
// has too few digits.
pub inline fn both_passes<T: Real>(model: Model<T>, record: [Step], kept: Kept) -> Passes<T> {
  var Filtered { beliefs, estimates, surprises, rounding } = forward(model, record)
  if kept != :surprises { surprises = Map() }
  var states = backward(beliefs, model.size())
  check_drift(states, beliefs, rounding)
  if kept != :roots { beliefs = [] }
  spent = if kept == :roots { copy states } else { replace(edit states, []) }
  smoothed = estimates_of(spent, model.size())
  check_smoothed<T>(smoothed, estimates, rounding)
  Passes { filtered: estimates, smoothed, rounding, surprises, beliefs, states }
}

pub data Filtered<T: Real> {
  beliefs: List<Belief<T>>,
  estimates: List<Estimate>,
  surprises: Map<Text, List<Surprise>>,
  rounding: Rounding,
}

// Returns what is known at each step from the readings up to and including its own. It fails
// with PrecisionLost at the first step for which T has too few digits.
pub fn forward<T: Real>(model: Model<T>, record: [Step]) -> Filtered<T> {
  // A reading updates the state if it's marked used, and not otherwise.
  claim before Belief<T>.update(_, taken) {
    last judge<T>(_, taken, _) returned Surprise { verdict: :used, .. }
  }

  claim after judge<T>(_, judged, _) returned Surprise { verdict: :used, .. } {
    Belief<T>.update(_, judged) called
  }

  claim if succeeds {
    every name: Text { result.surprises.has(name) == model.sensors.has(name) }
  }

  claim if succeeds { model.takes_all(record) }
  claim if fails Invalid(invalid) and model.takes_all(record) { is_about_covariance(invalid.fault) }

  claim if succeeds {
    every name, history in result.surprises { steps_of(history) == steps_read(name, record) }
  }

  claim if succeeds { all_fair(model, result.surprises) }
  claim if succeeds { result.rounding.size() == model.size() }
  claim if succeeds {
    result.beliefs.size == record.size and result.estimates.size == record.size
  }

  claim if succeeds {
    all_finite(result.estimates) and are_estimates(result.estimates, model.size())
  }

  claim if succeeds {
    every belief in result.beliefs { belief.state.mean.size == model.size() }
  }

  // Each belief comes from the used readings and nothing else, and each estimate from its belief.
  claim if succeeds { is_replay(model, record, result.beliefs, result.estimates) }
  claim if succeeds { are_reported(model, record, record.size, result.surprises) }

  start = Belief.at_start(model.start)
  var beliefs = List<Belief<T>>(), estimates = List<Estimate>()
  var surprises = no_surprises(model), rounding = Rounding.new(model)
  for index, step in record {
    invariant beliefs.size == index and estimates.size == index and rounding.size() == model.size()
    invariant every belief in beliefs { belief.state.mean.size == model.size() }
    invariant all_finite(estimates) and are_estimates(estimates, model.size())
    invariant every name: Text { surprises.has(name) == model.sensors.has(name) }
    invariant every name, history in surprises {
      steps_of(history) == steps_read(name, record[..index])
    }

    invariant all_fair(model, surprises) and model.takes_all(record[..index])
    invariant is_replay(model, record, beliefs, estimates)
    invariant are_reported(model, record, index, surprises)

    before = if index == 0 { start } else { beliefs[index - 1] }
    motion = model.check_motion_into(step.motion, index)
    predicted = predict(before, motion)
    spec earlier = surprises
    belief = take_in(model, predicted, step.readings, index, edit surprises)
    proof one_more_reported(model, record, index, predicted, earlier, surprises)
    estimates.push(finite(belief.state.estimate(), index))
    rounding.add_step(motion, belief)
    check_filtered(belief, rounding, index)
    beliefs.push(belief)
  }

  Filtered { beliefs, estimates, surprises, rounding }
}

// Fails if T has had too few digits for the steps up to this belief's.
fn check_filtered<T: Real>(belief: Belief<T>, rounding: Rounding, step: Int) {
  require belief.state.mean.size == rounding.size()

  drift = belief.drift.of_mean()
  if not rounding.is_size_error_small<T>()
      or not rounding.is_blur_small(belief)
      or not rounding.is_mean_drift_small(drift, belief.state)
      or not rounding.is_underflow_error_small(drift) {
    fail PrecisionLost { step }
  }
}

pub fn no_surprises<T: Real>(model: Model<T>) -> Map<Text, List<Surprise>> {
  claim every name: Text { result.has(name) == model.sensors.has(name) }
  claim every _, history in result { history.is_empty() }

  var surprises = Map<Text, List<Surprise>>()
  for name, _ in model.sensors { surprises[name] = [] }
  surprises
}

// Judges a step's readings, and updates the prediction with those that pass. Each is held against
// the prediction itself, so that no verdict depends on the step's other readings.
fn take_in<T: Real>(
  model: Model<T>,
  predicted: Belief<T>,
  readings: [Reading],
  step: Size,
  edit surprises: Map<Text, List<Surprise>>,
) -> Belief<T> {
  require predicted.state.mean.size == model.size()
  proved require every name: Text { surprises.has(name) == model.sensors.has(name) }
  proved require all_fair(model, surprises)
  claim if succeeds {
    result.state.mean.size == model.size() and all_fair(model, surprises)
  }

  claim if succeeds {
    every reading in readings { model.takes(reading) }
  }

  claim if fails Invalid(_) {
    any reading in readings { not model.takes(reading) }
  }

  claim if succeeds {
    identical(absorbed(model, predicted, readings, step), result)
  }

  claim if succeeds {
    are_added(model, predicted, readings, step, old surprises, surprises)
  }

  claim every name: Text { surprises.has(name) == (old surprises).has(name) }
  claim if succeeds {
    every name, history in surprises {
      steps_of(history)
        == steps_of((old surprises)[name])
          + List.filled(readings.count(reading => reading.sensor == name), step)
    }
  }

  var belief = copy predicted
  for position, given in readings {
    invariant belief.state.mean.size == model.size() and all_fair(model, surprises)
    invariant identical(absorbed(model, predicted, readings[..position], step), belief)
    invariant are_added(model, predicted, readings[..position], step, old surprises, surprises)
    invariant every name: Text { surprises.has(name) == (old surprises).has(name) }
    invariant every name, history in surprises {
      steps_of(history)
        == steps_of((old surprises)[name])
          + List.filled(readings[..position].count(reading => reading.sensor == name), step)
    }

    surprise = offer(model, predicted, given, step, position, edit belief)
    spec earlier = surprises
    spec added = surprise
    surprises[given.sensor].push(surprise)
    proof one_more_added(
      model,
      predicted,
      readings,
      position,
      step,
      old surprises,
      earlier,
      surprises,
      added,
    )
  }

  belief
}

// Judges one reading, and updates the belief with it if it passes.
fn offer<T: Real>(
  model: Model<T>,
  predicted: Belief<T>,
  given: Reading,
  step: Size,
  position: Int,
  edit belief: Belief<T>,
) -> Surprise {
  require predicted.state.mean.size == model.size(), belief.state.mean.size == model.size()
  claim belief.state.mean.size == model.size()
  claim (fails Invalid(_)) == (not model.takes(given))
  claim if succeeds {
    result.step == step and identical(judged(model, predicted, given, step), result)
  }

  claim if succeeds {
    model.sensors.get(given.sensor) is some(sensor) and is_fair(result, sensor.reject_below)
  }

  claim if succeeds and result.verdict == :used {
    identical(updated(model, old belief, given), belief)
  }

  claim if succeeds and result.verdict != :used { identical(belief, old belief) }

  reading = model.check_reading(given, step, position)
  surprise = judge(predicted.state, reading, step)
  if surprise.verdict == :used { belief.update(reading) }
  surprise
}

// Returns what is known at each step from all the readings.
fn backward<T: Real>(beliefs: [Belief<T>], size: Size) -> List<State<T>> {
  proved require every belief in beliefs { belief.state.mean.size == size }
  claim result.size == beliefs.size and every state in result { state.mean.size == size }

  // No reading follows the last step, so nothing more is known about its z.
  var z: State<T> = State.standard(size), states = List<State<T>>()
  for belief in reverse beliefs {
    states.push(belief.state.given(z))
    z = belief.look_back(z)
  }

  states.reverse()
  states
}

// Fails if a prediction's mean or root had drifted too far for its smoothed state. A reading
// corrects the drift at its own step, but hindsight takes it for news about the steps before.
fn check_drift<T: Real>(smoothed: [State<T>], beliefs: [Belief<T>], rounding: Rounding) {
  proved require smoothed.size == beliefs.size
  proved require every state in smoothed { state.mean.size == rounding.size() }
  proved require every belief in beliefs { belief.state.mean.size == rounding.size() }

  for step, state in smoothed {
    drift = beliefs[step].drift
    if not rounding.is_mean_drift_small(drift.of_predicted_mean(), state)
        or not rounding.is_root_drift_small(drift.of_predicted_root(), state)
        or not rounding.is_factoring_error_small<T>() {
      fail PrecisionLost { step }
    }
  }
}

fn estimates_of<T: Real>(take states: List<State<T>>, size: Size) -> List<Estimate> {
  proved require every state in states { state.mean.size == size }
  claim result.size == old states.size and are_estimates(result, size)

  var estimates = List<Estimate>()
  for state in take states { estimates.push(state.estimate()) }
  estimates
}

// Fails if T had too few digits for the backward pass.
fn check_smoothed<T: Real>(smoothed: [Estimate], filtered: [Estimate], rounding: Rounding) {
  proved require smoothed.size == filtered.size
  proved require all_sized(smoothed, rounding.size()), all_sized(filtered, rounding.size())

  for step, estimate in smoothed {
    if not rounding.is_smoothing_error_small<T>(filtered[step], estimate) {
      fail PrecisionLost { step }
    }
  }
}

// Returns the smoothed estimates as the caller gets them: finite, and no wider than the filtered
// ones.
pub fn all_no_wider(
  take smoothed: List<Estimate>,
  filtered: [Estimate],
  size: Size,
) -> List<Estimate> {
  proved require smoothed.size == filtered.size
  proved require are_estimates(smoothed, size), are_estimates(filtered, size)
  claim if succeeds {
    all_finite(result) and all_sized(result, size) and all_narrower(result, filtered)
  }

  var estimates = List<Estimate>()
  for step, estimate in take smoothed {
    estimates.push(finite(no_wider(estimate, filtered[step]), step))
  }

  estimates
}

// Where hindsight adds next to nothing, the rounding of a long record can leave a variance just
// above the filtered one. This scales such a component back, and keeps its correlations. It hides
// no more than rounding, since `check_smoothed` refuses a larger excess, and a signal's deviations
// have both been checked against their rounding.
fn no_wider(take smoothed: Estimate, filtered: Estimate) -> Estimate {
  proved require has_size(smoothed, smoothed.mean.size), has_size(filtered, smoothed.mean.size)
  proved require has_no_negative_variance(smoothed), has_no_negative_variance(filtered)
  claim has_size(result, filtered.mean.size)
  claim if all_finite([result]) { is_narrower(result, filtered) }

  size = smoothed.mean.size
  if every i in 0..size { smoothed.variance(i) <= filtered.variance(i) } { return smoothed }

  shares = List.filled_by(size, i => {
    if smoothed.variance(i) <= filtered.variance(i) {
      1.0
    } else {
      filtered.deviation(i) / smoothed.deviation(i)
    }
  })

  variances = List.filled_by(size, i => min(smoothed.variance(i), filtered.variance(i)))
  covariance = reported(variances, (i, j) => smoothed.covariance[i][j] * (shares[i] * shares[j]))
  Estimate { mean: smoothed.mean, covariance }
}

pub fn finite(take estimate: Estimate, step: Int) -> Estimate {
  claim if succeeds { identical(result, old estimate) and all_finite([result]) }

  if not are_finite(estimate.mean) or not estimate.covariance.all(row => are_finite(row)) {
    fail Overflow { step }
  }

  estimate
}

fn are_finite(numbers: [F64]) -> Bool { numbers.all(number => number.is_finite()) }

// Whether each has the state's shape, and no variance below zero.
pub spec fn are_estimates(estimates: [Estimate], size: Int) -> Bool {
  every estimate in estimates {
    has_size(estimate, size) and has_no_negative_variance(estimate)
  }
}

spec fn steps_of(surprises: [Surprise]) -> [Int] { surprises.map(surprise => surprise.step) }

spec fn all_fair<T: Real>(model: Model<T>, surprises: Map<Text, List<Surprise>>) -> Bool {
  every name, history in surprises {
    model.sensors.get(name) is some(sensor)
      and every surprise in history { is_fair(surprise, sensor.reject_below) }
  }
}

pub spec fn is_replay<T: Real>(
  model: Model<T>,
  record: [Step],
  beliefs: [Belief<T>],
  estimates: [Estimate],
) -> Bool {
  estimates.size == beliefs.size and every index, belief in beliefs {
    identical(belief_after(model, record, index + 1), belief)
      and identical(estimated(belief), estimates[index])
  }
}
