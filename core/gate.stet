// Decides whether a reading is plausible.
import ../kalman { Overflow, Surprise, is_fair, is_nearly_fair }
import ./belief { State }
import ./checked { Reading }
import ./chi_square { chance_beyond }
import ./real { Real, length }

// How far past its gate a used reading may stay, in deviations. That's more than rounding can move
// it, and with the rounding it's still less than the thousandth that's promised.
const leeway = 0.0005

// The gate itself. A threshold of 0 lets in any chance, but still no infinite distance.
fn is_plausible(distance: F64, chance: F64, reject_below: F64) -> Bool {
  distance.is_finite() and chance >= reject_below
}

pub fn judge<T: Real>(predicted: State<T>, reading: Reading<T>, step: Int) -> Surprise {
  require reading.sensor.observation.width == predicted.mean.size
  claim if succeeds {
    result.step == step and is_fair(result, reading.sensor.reject_below)
  }

  distance = distance_from(predicted, reading, step)
  expected = predicted.seen_by(reading.sensor.observation)
  if not expected.root.is_finite() { fail Overflow { step } }
  chance = chance_beyond(distance, reading.values.size)
  Surprise {
    step,
    verdict: if is_plausible(distance, chance, reading.sensor.reject_below) {
      :used
    } else {
      :rejected
    },
    residuals: with_gaps(reading.is_present, i => {
      // Not every type of number keeps an infinity apart from a NaN.
      value = reading.values[i]
      if value.is_finite() { T.of(value).minus(expected.mean[i]).float() } else { value }
    }),
    deviations: with_gaps(
      reading.is_present,
      i => expected.root.row_length(i).hypot(reading.sensor.noise.deviation(i)),
    ),
    distance,
    chance,
  }
}

// Returns how many deviations off a reading is.
pub fn distance_from<T: Real>(predicted: State<T>, reading: Reading<T>, step: Int) -> F64 {
  require reading.sensor.observation.width == predicted.mean.size

  gist = reading.gist
  root = predicted.residual_root(gist)

  // This is no fault of the reading's, so it mustn't pass for a rejection.
  if not root.is_finite() { fail Overflow { step } }
  length(root.solve_lower(gist.observation.residuals(predicted.mean, gist.values)))
}

// Whether a reading that already has a verdict is to be used. Without the leeway, rounding could
// have one that stands at its gate used and rejected in turn, forever.
pub fn is_let_in<T: Real>(distance: F64, reading: Reading<T>, was_used: Bool) -> Bool {
  (count, threshold) = (reading.values.size, reading.sensor.reject_below)
  if is_plausible(distance, chance_beyond(distance, count), threshold) { return true }
  was_used and is_plausible(distance, chance_beyond(max(distance - leeway, 0.0), count), threshold)
}

// The same as `judge`, for a reading that already has a verdict.
pub fn judge_again<T: Real>(
  others: State<T>,
  reading: Reading<T>,
  step: Int,
  was_used: Bool,
) -> Surprise {
  require reading.sensor.observation.width == others.mean.size
  claim if succeeds {
    result.step == step and is_nearly_fair(result, reading.sensor.reject_below)
  }

  var surprise = judge(others, reading, step)
  if surprise.verdict == :rejected and is_let_in(surprise.distance, reading, was_used) {
    surprise.verdict = :used
  }

  surprise
}

// Lines up a number for each present value with the sensor's whole list of values.
inline fn with_gaps(is_present: [Bool], number: fn(Int) -> F64) -> List<F64?> {
  var numbers = List<F64?>(), next = 0
  for at, present in is_present {
    // So `number` is only asked about a value that the reading has.
    invariant next == is_present[..at].count(each => each)

    numbers.push(if present { number(next) } else { none })
    if present { next += 1 }
  }

  numbers
}
