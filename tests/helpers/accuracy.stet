// How close an answer has to be. `is_about`, `are_about` and `is_off_by` hold it to the promised
// thousandth, against numbers that were worked out by hand. `worst_miss` and `worst_surprise` do
// that against another run's. `is_close` and `are_close` ask for nine digits, which suits a sample.
import kalman { Estimate, Reconstruction, Surprise }

// A component with less of a deviation than this counts as known exactly.
const least_deviation = 1e-150

// Whether a component has this mean and this deviation.
pub fn is_about(estimate: Estimate, mean: F64, deviation: F64, component: Int = 0) -> Bool {
  is_within_thousandth((estimate.mean[component], estimate.deviation(component)), mean, deviation)
}

// The same for each step, given its mean and its deviation.
pub fn are_about(estimates: [Estimate], wanted: [(F64, F64)], component: Int = 0) -> Bool {
  estimates.size == wanted.size and every step, (mean, deviation) in wanted {
    is_about(estimates[step], mean, deviation, component)
  }
}

// Whether a reading of one value has this residual, which was expected to have this deviation.
pub fn is_off_by(surprise: Surprise, residual: F64, deviation: F64) -> Bool {
  ([some(found)], [some(stated)]) = (surprise.residuals, surprise.deviations) else return false
  is_within_thousandth((found, stated), residual, deviation)
}

fn is_within_thousandth(found: (F64, F64), value: F64, deviation: F64) -> Bool {
  found.0.is_near(value, deviation / 1000.0) and found.1.is_near(deviation, deviation / 1000.0)
}

// Returns the largest error in a mean or a deviation, as a share of what README.md allows: a
// thousandth of the true deviation, or else the mean's last digits. A deviation that has decayed
// far below any of a voyage's own is held to less, and so is a component that's known exactly.
pub fn worst_miss(found: [Estimate], wanted: [Estimate]) -> F64 {
  require found.size == wanted.size

  var worst = 0.0
  for step, truth in wanted {
    for i, mean in truth.mean {
      // A reference's last digits can leave an exact zero just below zero.
      deviation = truth.variance(i).abs().sqrt()
      allowed = max(deviation / 1000.0, if deviation < least_deviation { 1e-6 } else { 1e-19 })
      last_digits = mean.abs()
        * if deviation < least_deviation { 1e-9 } else { 2.0 * F64.epsilon() }
      worst = max(worst, (found[step].mean[i] - mean).abs() / max(allowed, last_digits))
      worst = max(worst, (found[step].deviation(i) - deviation).abs() / allowed)
    }
  }

  worst
}

// Whether each component that's known exactly is right to 12 digits. That's more than `worst_miss`
// asks of it, and more than a long record can give.
pub fn keeps_exact(found: [Estimate], wanted: [Estimate]) -> Bool {
  every step, truth in wanted {
    every i, mean in truth.mean {
      truth.variance(i).abs().sqrt() >= least_deviation
        or (found[step].mean[i].is_near(mean, 1e-12 * (1.0 + mean.abs()))
          and found[step].deviation(i) <= 1e-12)
    }
  }
}

// The same as `worst_miss`, for residuals and their deviations.
pub fn worst_surprise(found: [Surprise], wanted: [Surprise]) -> F64 {
  require found.size == wanted.size

  var worst = 0.0
  for at, truth in wanted {
    (residuals, deviations) = (present(found[at].residuals), present(found[at].deviations))
    for i, residual in present(truth.residuals) {
      miss = residual_miss((residuals[i], deviations[i]), residual, present(truth.deviations)[i])
      worst = max(worst, miss)
    }
  }

  worst
}

// The same for one residual and its deviation. A wild residual is only held to its leading digits.
pub fn residual_miss(found: (F64, F64), residual: F64, deviation: F64) -> F64 {
  allowed = deviation / 1000.0
  max(
    (found.0 - residual).abs() / max(allowed, 1e-12 * residual.abs()),
    (found.1 - deviation).abs() / allowed,
  )
}

fn present(values: [F64?]) -> List<F64> { values.filter_map(value => value) }

pub fn is_close(found: F64, wanted: F64) -> Bool {
  found.is_near(wanted, 1e-9 * (1.0 + wanted.abs()))
}

pub fn are_close(found: [Estimate], wanted: [Estimate]) -> Bool {
  (left, right) = (found.flat_map(numbers), wanted.flat_map(numbers))
  if found.size != wanted.size or left.size != right.size { return false }
  for i, number in left {
    if not is_close(number, right[i]) { return false }
  }

  true
}

fn numbers(estimate: Estimate) -> List<F64> {
  estimate.mean + estimate.covariance.flat_map(row => row)
}

// Whether each smoothed variance is between zero and the filtered one.
pub fn never_widens(found: Reconstruction) -> Bool {
  for step, after in found.smoothed {
    for i in 0..after.mean.size {
      if not (0.0 <= after.variance(i) <= found.filtered[step].variance(i)) { return false }
    }
  }

  true
}
