// Estimates what a sensor would read if it had no noise.
//
// That can't be multiplied out from the state's estimates. If a sensor has measured the sum of two
// vague components, their covariance in F64s has lost the sum's variance to rounding. So it's
// worked out from the roots, in a run of its own that has no say in the state's.
import ../kalman {
  Digits, Estimate, Invalid, Model, PrecisionLost, Signal, Step, Surprise, all_finite, is_signal,
  with_enough_digits,
}
import ./belief { Belief, State }
import ./checked { check_model }
import ./long { Long }
import ./matrix { Matrix }
import ./pair { Pair }
import ./passes { Passes, all_no_wider, both_passes, finite }
import ./real { Real }
import ./rounding { Rounding }
import ./used_readings { has_each_reading, is_open, is_used_part, used_only, with_open_gates }
import ./well_formed { are_known, is_about_covariance, is_sound_input }

pub fn check_names(model: Model, names: [Str]) {
  claim succeeds == are_known(names, model.sensors)

  for index, name in names {
    if not model.sensors.any(sensor => sensor.name == name) {
      fail Invalid { field: "signals_of[{index}]", fault: :unknown_sensor(name) }
    }
  }
}

// Returns each named sensor's signal, knowing just the readings that are marked used.
pub fn find_signals(
  model: Model,
  record: [Step],
  surprises: Map<Text, List<Surprise>>,
  names: [Str],
) -> Map<Text, Signal> {
  proved require has_each_reading(record, surprises)
  proved require are_known(names, model.sensors)
  claim if succeeds { are_signals(result, model, record.size, names) }
  claim if fails Invalid(invalid) and is_sound_input(model, record) {
    is_about_covariance(invalid.fault)
  }

  claim if succeeds {
    are_from_used_readings(result, model, record, surprises, names)
  }

  (open, used) = (with_open_gates(model), used_only(record, surprises))
  with_enough_digits(digits => signals_with(digits, open, used, names))
}

pub fn signals_with(
  digits: Digits,
  model: Model,
  record: [Step],
  names: [Str],
) -> Map<Text, Signal> {
  proved require are_known(names, model.sensors)
  claim if succeeds { are_signals(result, model, record.size, names) }
  claim if fails Invalid(invalid) and is_sound_input(model, record) {
    is_about_covariance(invalid.fault)
  }

  match digits {
    :f64 => signals_in<F64>(model, record, names)
    :pair => signals_in<Pair>(model, record, names)
    :long => signals_in<Long>(model, record, names)
  }
}

fn signals_in<T: Real>(model: Model, record: [Step], names: [Str]) -> Map<Text, Signal> {
  proved require are_known(names, model.sensors)
  claim if succeeds { are_signals(result, model, record.size, names) }
  claim if fails Invalid(invalid) and is_sound_input(model, record) {
    is_about_covariance(invalid.fault)
  }

  checked = check_model<T>(model)
  Passes { beliefs, states, rounding, .. } = both_passes(checked, record, :roots)

  var signals = Map<Text, Signal>()
  for index, name in names {
    invariant are_signals(signals, model, record.size, names[..index])

    if signals.has(name) { continue }
    signals[name] = signal_of(checked.sensors[name].observation, beliefs, states, rounding)
  }

  signals
}

// It fails with PrecisionLost at the first step for which T has too few digits.
fn signal_of<T: Real>(
  observation: Matrix<T>,
  beliefs: [Belief<T>],
  states: [State<T>],
  rounding: Rounding,
) -> Signal {
  proved require states.size == beliefs.size, observation.width == rounding.size()
  proved require every belief in beliefs { belief.state.mean.size == rounding.size() }
  proved require every state in states { state.mean.size == rounding.size() }
  claim if succeeds { is_signal(result, beliefs.size, observation.height) }

  var smoothed = List<Estimate>(), filtered = List<Estimate>()
  for step, belief in beliefs {
    invariant all_finite(filtered)

    (before, after) = (belief.state.seen_by(observation), states[step].seen_by(observation))
    if not rounding.is_signal_error_small(belief, observation, before)
        or not rounding.is_signal_error_small(belief, observation, after) {
      fail PrecisionLost { step }
    }

    filtered.push(finite(before.estimate(), step))
    smoothed.push(after.estimate())
  }

  Signal { smoothed: all_no_wider(smoothed, filtered, observation.height), filtered }
}

// Whether there's a signal for just these names, each in its sensor's size.
spec fn are_signals(
  signals: Map<Text, Signal>,
  model: Model,
  step_count: Int,
  names: [Str],
) -> Bool {
  (every name: Text { signals.has(name) == names.has(name) }) and every sensor in model.sensors {
    if signals.get(sensor.name) is some(signal) {
      is_signal(signal, step_count, sensor.observation.size)
    }
  }
}

pub spec fn are_from_used_readings(
  signals: Map<Text, Signal>,
  model: Model,
  record: [Step],
  surprises: Map<Text, List<Surprise>>,
  names: [Str],
) -> Bool {
  opaque
  any digits: Digits, open: Model, steps: List<Step> {
    is_open(open, model)
      and is_used_part(steps, record, surprises)
      and signals_with(digits, open, steps, names) returns plain
      and identical(plain, signals)
  }
}
