// Reconstructs a hidden state from a whole record of noisy, partly missing readings.

pub module

import ./core/checked { check_model }
import ./core/chi_square { chance_beyond }
import ./core/long { Long }
import ./core/pair { Pair }
import ./core/passes { Passes, all_no_wider, both_passes }
import ./core/real { Real }
import ./core/signals { are_from_used_readings, check_names, find_signals }
import ./core/used_readings { has_each_reading }
import ./core/well_formed { are_known, is_about_covariance, is_sound_input }
import ./core/whole_record { is_from_used_readings, smooth_by_whole_record }

// A matrix, written as a list of its rows.
pub type Rows = List<List<F64>>

// What is known of the state, or of a signal: its most likely value, and how uncertain that is.
pub data Estimate { mean: List<F64>, covariance: Rows }

pub fn Estimate.variance(self, component: Int) -> F64 {
  require 0 <= component < @covariance.size, component < @covariance[component].size

  @covariance[component][component]
}

// Returns a component's standard deviation.
pub fn Estimate.deviation(self, component: Int) -> F64 {
  require 0 <= component < @covariance.size, component < @covariance[component].size

  @variance(component).sqrt()
}

// How the state gets from one step to the next: next = transition * state + offset + an error whose
// covariance is `noise`. The noise may be zero, in some directions or in all. The offset is a known
// push, such as gravity or a motor's.
pub data Motion { transition: Rows, noise: Rows, offset: List<F64>? = none }

// How a sensor sees the state: reading = observation * state + an error whose covariance is
// `noise`.
pub data Sensor {
  name: Text,
  observation: Rows,
  noise: Rows,
  // A reading is rejected if a sound sensor has less than this chance of missing the prediction by
  // as much. So it's also the share of sound readings that are lost. With 0, any finite miss will
  // do.
  reject_below: F64 = 0.0001,
}

// `start` is what is known of the state at the first step, before any reading.
pub data Model { start: Estimate, motion: Motion, sensors: List<Sensor> }

// One reading from the sensor that has this name, with a value for each row of its `observation`.
// A value that is missing is none.
pub data Reading { sensor: Text, values: List<F64?> }

pub data Step {
  // A sensor may have no reading at a step, or several.
  readings: List<Reading> = [],
  // How the state got to this step, if not by the model's motion, as when steps are uneven. On the
  // first step, which otherwise has no motion, it leads from the model's start.
  motion: Motion? = none,
}

pub type Verdict = used | rejected

// What predicts a reading, and so decides its verdict.
pub type Judge =
  | earlier_steps  // The used readings of the steps before its own.
  | whole_record   // All the other used readings: earlier, later and at its own step.

// How one reading compared with what its `Judge` predicted.
pub data Surprise {
  step: Int,
  verdict: Verdict,
  // Each value less the one that was predicted. These are also known as innovations. Here and in
  // `deviations`, a missing value has none.
  residuals: List<F64?>,
  // The standard deviation that each residual was expected to have.
  deviations: List<F64?>,
  // How far off the whole reading was, in standard deviations: its Mahalanobis distance. It's
  // infinite if a value was a NaN or an infinity.
  distance: F64,
  // The chance that a sound sensor is at least that far off.
  chance: F64,
}

// What a sensor would read at each step if it had no noise: its observation times the state. Each
// estimate has all the sensor's values, whatever it really read at that step.
pub data Signal { smoothed: List<Estimate>, filtered: List<Estimate> }

pub data Reconstruction {
  // The state at each step, knowing the whole record.
  smoothed: List<Estimate>,
  // The state at each step, knowing only the readings up to and including that step's.
  filtered: List<Estimate>,
  // For each sensor's name, a surprise for each of its readings, in the record's order.
  surprises: Map<Text, List<Surprise>>,
  // The signal of each sensor that the call named in `signals_of`, and of no other.
  signals: Map<Text, Signal> = Map(),
}

// Estimates the state at every step of a record, leaving out the readings that are too far from
// what's predicted. Judging by the whole record is slower, but it sees through a wild reading that
// comes when little is known. For each sensor that's named in `signals_of`, it also estimates what
// that sensor should have read.
pub fn smooth(
  model: Model,
  record: [Step],
  judge_by: Judge = :earlier_steps,
  signals_of: [Str] = [],
) -> Reconstruction fails Invalid | Overflow | PrecisionLost {
  // Unsound input gets no answer. Sound input is only called Invalid for an impossible covariance.
  spec is_sound = is_sound_input(model, record) and are_known(signals_of, model.sensors)

  claim if succeeds { is_sound }
  claim if fails Invalid(invalid) and is_sound { is_about_covariance(invalid.fault) }

  // Each step has exactly one estimate of each kind, with no NaN or infinity in it.
  claim if succeeds {
    result.smoothed.size == record.size and result.filtered.size == record.size
  }

  claim if succeeds { all_finite(result.smoothed) and all_finite(result.filtered) }

  // Each estimate has a mean for each of the state's components, and a square covariance.
  claim if succeeds {
    all_sized(result.smoothed, model.start.mean.size)
      and all_sized(result.filtered, model.start.mean.size)
  }

  // No variance is negative, and smoothing increases none, not even by rounding.
  claim if succeeds { all_narrower(result.smoothed, result.filtered) }

  // Each sensor has a record, with one surprise for each of its readings at each step.
  claim if succeeds {
    every sensor in model.sensors { result.surprises.has(sensor.name) }
  }

  claim if succeeds {
    every step in record {
      every reading in step.readings { result.surprises.has(reading.sensor) }
    }
  }

  claim if succeeds {
    every name, surprises in result.surprises {
      surprises.map(surprise => surprise.step) == steps_read(name, record)
    }
  }

  // Each verdict in a sensor's record follows from that sensor's own threshold.
  claim if succeeds and judge_by == :earlier_steps {
    every sensor in model.sensors {
      every surprise in result.surprises[sensor.name] { is_fair(surprise, sensor.reject_below) }
    }
  }

  claim if succeeds and judge_by == :whole_record {
    every sensor in model.sensors {
      every surprise in result.surprises[sensor.name] {
        is_nearly_fair(surprise, sensor.reject_below)
      }
    }
  }

  // The estimates are those of a run that's given only the used readings, with every gate open.
  claim if succeeds and judge_by == :whole_record { is_from_used_readings(model, record, result) }

  // The answer is one run's, untouched. proved.stet shows that its rejected readings had no effect.
  claim if succeeds and judge_by == :earlier_steps {
    any digits: Digits {
      smooth_with(digits, model, record) returns run and is_same_but_for_signals(result, run)
    }
  }

  // A sensor has a signal just if it's named.
  claim if succeeds {
    every name: Text { result.signals.has(name) == signals_of.has(name) }
  }

  // Each signal has all that's claimed above of the state's estimates, in its sensor's size.
  claim if succeeds {
    every sensor in model.sensors {
      if result.signals.get(sensor.name) is some(signal) {
        is_signal(signal, record.size, sensor.observation.size)
      }
    }
  }

  // The signals are those of a run that's given only the used readings, with every gate open.
  claim if succeeds and not signals_of.is_empty() {
    are_from_used_readings(result.signals, model, record, result.surprises, signals_of)
  }

  // The names have no say in anything else.
  claim if succeeds {
    reconstruct(model, record, judge_by) returns run and is_same_but_for_signals(result, run)
  }

  answer(model, record, judge_by, signals_of)
}

// If this were the body of `smooth`, a caller couldn't prove the package's guards again, as
// slow/strict_caller.sh does.
fn answer(model: Model, record: [Step], judge_by: Judge, signals_of: [Str]) -> Reconstruction {
  check_names(model, signals_of)
  var run = reconstruct(model, record, judge_by)
  if not signals_of.is_empty() {
    run.signals = find_signals(model, record, run.surprises, signals_of)
  }

  run
}

// Returns the verdicts and the state's estimates, with no signals.
fn reconstruct(model: Model, record: [Step], judge_by: Judge) -> Reconstruction {
  claim if succeeds { has_each_reading(record, result.surprises) }

  if judge_by == :whole_record { return smooth_by_whole_record(model, record) }
  with_enough_digits(digits => smooth_with(digits, model, record))
}

// More digits are slower, so each type of number is only tried once the last has too few.
internal inline fn with_enough_digits<R: Owned>(
  attempt: fn(Digits) -> R fails Invalid | Overflow | PrecisionLost,
) -> R {
  attempt(:f64) catch PrecisionLost(_) {
    attempt(:pair) catch PrecisionLost(_) { attempt(:long) }
  }
}

// The types of number that the passes can use.
internal type Digits = f64 | pair | long

// Runs both passes with one type of number.
internal fn smooth_with(digits: Digits, model: Model, record: [Step]) -> Reconstruction {
  match digits {
    :f64 => smooth_in<F64>(model, record)
    :pair => smooth_in<Pair>(model, record)
    :long => smooth_in<Long>(model, record)
  }
}

fn smooth_in<T: Real>(model: Model, record: [Step]) -> Reconstruction {
  Passes { filtered, smoothed, surprises, .. } =
    both_passes(check_model<T>(model), record, :surprises)
  size = model.start.mean.size
  Reconstruction { smoothed: all_no_wider(smoothed, filtered, size), filtered, surprises }
}

// The input makes no sense. `field` says where, as in "model.sensors[1].noise".
pub data Invalid { field: Text, fault: Fault }

pub type Fault =
  | wrong_size(Int)        // It holds the size that was needed.
  | wrong_shape(Int, Int)  // It holds the rows and columns that were needed.
  | not_finite
  | not_symmetric
  | not_semidefinite
  | noiseless
  | not_probability
  | repeated_name(Text)
  | unknown_sensor(Text)

pub Invalid is Shown {
  fn text(self) -> Text {
    reason = match @fault {
      :wrong_size(size) => "must have {size.with_noun("number", "numbers")}"
      :wrong_shape(rows, columns) => "must be a {rows} by {columns} matrix"
      :not_finite => "holds a NaN or an infinity"
      :not_symmetric => "is a covariance, so it must be symmetric"
      :not_semidefinite => "is a covariance, so it must be positive semidefinite"
      :noiseless => "must be positive definite, since no sensor is exact"
      :not_probability => "must be from 0 to 1"
      :repeated_name(name) => "is \"{name}\", which an earlier sensor has taken"
      :unknown_sensor(name) => "is \"{name}\", which isn't one of the model's sensors"
    }

    "{@field} {reason}"
  }
}

// A mean or a variance grew too large for an F64, as an unstable motion's do in a long silence.
pub data Overflow { step: Int }

pub Overflow is Shown {
  fn text(self) -> Text { "a mean or a variance overflows at step {@step}" }
}

// The state's deviation or mean is so much larger than the model's finest detail, by some 300
// powers of ten, that rounding could spoil the answer. Or it has shrunk past an F64's range and
// grown back.
pub data PrecisionLost { step: Int }

pub PrecisionLost is Shown {
  fn text(self) -> Text {
    "precision was lost at step {@step}, as the model's scales are too far apart"
  }
}

// Returns a matrix with these numbers on its diagonal, such as the covariance of independent errors
// that have these variances.
pub fn diagonal(cells: [F64]) -> Rows {
  List.filled_by(cells.size, i => List.filled_by(cells.size, j => if i == j {
    cells[i]
  } else {
    0.0
  }))
}

// The claims are written in these terms.

internal spec fn all_finite(estimates: [Estimate]) -> Bool {
  every estimate in estimates {
    (every number in estimate.mean { number.is_finite() }) and every row in estimate.covariance {
      every number in row { number.is_finite() }
    }
  }
}

internal spec fn has_shape(rows: [List<F64>], height: Int, width: Int) -> Bool {
  rows.size == height and every row in rows { row.size == width }
}

internal spec fn has_size(estimate: Estimate, size: Int) -> Bool {
  estimate.mean.size == size and has_shape(estimate.covariance, size, size)
}

internal spec fn all_sized(estimates: [Estimate], size: Int) -> Bool {
  every estimate in estimates { has_size(estimate, size) }
}

// Whether each variance is from zero to the other estimate's.
internal spec fn is_narrower(estimate: Estimate, other: Estimate) -> Bool {
  size = estimate.mean.size
  has_size(estimate, size)
    and has_size(other, size)
    and every i in 0..size { 0.0 <= estimate.covariance[i][i] <= other.covariance[i][i] }
}

internal spec fn all_narrower(estimates: [Estimate], others: [Estimate]) -> Bool {
  estimates.size == others.size
    and every step, estimate in estimates { is_narrower(estimate, others[step]) }
}

internal spec fn is_signal(signal: Signal, step_count: Int, size: Int) -> Bool {
  signal.smoothed.size == step_count
    and signal.filtered.size == step_count
    and all_finite(signal.smoothed)
    and all_finite(signal.filtered)
    and all_sized(signal.smoothed, size)
    and all_sized(signal.filtered, size)
    and all_narrower(signal.smoothed, signal.filtered)
}

internal spec fn is_same_but_for_signals(run: Reconstruction, other: Reconstruction) -> Bool {
  identical(run.smoothed, other.smoothed)
    and identical(run.filtered, other.filtered)
    and identical(run.surprises, other.surprises)
}

// The step of each of a sensor's readings, in the record's order.
internal spec fn steps_read(name: Str, record: [Step]) -> [Int] {
  // No real record is this long, but a caller's proof needs to know that an index fits in an Int.
  if record.size > Size.largest() { return [] }
  last = record.last() else return []
  count = last.readings.count(reading => reading.sensor == name)
  steps_read(name, record[..record.size - 1]) + List.filled(count, record.size - 1)
}

// The surprise that's reported for the reading at this position in the step at this index.
internal spec fn surprise_of(
  surprises: Map<Text, List<Surprise>>,
  record: [Step],
  index: Int,
  position: Int,
) -> Surprise? {
  readings = (try record.get(index)).readings
  name = (try readings.get(position)).sensor
  earlier = steps_read(name, record[..index]).size + count_from(name, readings[..position])
  (try surprises.get(name)).get(earlier)
}

internal spec fn count_from(name: Str, readings: [Reading]) -> Int {
  readings.count(reading => reading.sensor == name)
}

internal spec fn is_fair(surprise: Surprise, reject_below: F64) -> Bool {
  (surprise.verdict == :used) == (surprise.distance.is_finite() and surprise.chance >= reject_below)
}

// The same, except that a used reading may be half a thousandth of a deviation past its gate.
internal spec fn is_nearly_fair(surprise: Surprise, reject_below: F64) -> Bool {
  count = surprise.residuals.count(residual => residual is not none)
  is_fair(surprise, reject_below)
    or (surprise.verdict == :used
      and surprise.distance.is_finite()
      and chance_beyond(max(surprise.distance - 0.0005, 0.0), count) >= reject_below)
}
