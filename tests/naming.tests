// What has to hold of any call that names sensors.
import kalman { Judge, Model, Reconstruction, Step, smooth }
import random
import ./reference
import ./samples { Sample, are_close, sample, thinned }
import ./verdicts { used_flags }
import ./voyages { worst_miss }

fn all_names(model: Model) -> List<Text> { model.sensors.map(sensor => sensor.name) }

// Names every sensor, and checks all that's promised of the answer.
pub fn check_signals(model: Model, record: [Step], judge: Judge) {
  found = smooth(model, record, judge, all_names(model))
  expect Reconstruction { ..found, signals: Map() } == smooth(model, record, judge)
  for name, wanted in reference.signals(model, record, used_flags(record, found)) {
    signal = found.signals[name]
    expect worst_miss(signal.filtered, wanted.filtered) <= 1.0
    expect worst_miss(signal.smoothed, wanted.smoothed) <= 1.0
    expect every step, after in signal.smoothed {
      every i in 0..after.mean.size {
        0.0 <= after.variance(i) <= signal.filtered[step].variance(i)
      }
    }
  }
}

test "each named sensor has the reference's signal, and nothing else changes" (
  seed: u32,
  judge: Judge,
) {
  Sample { model, record } = sample(seed)
  var rng = random.stream(seed, 1)
  names = List.filled_by(rng.between(0, 4), _ => all_names(model)[rng.below(model.sensors.size)])
  found = smooth(model, record, judge, names)
  expect Reconstruction { ..found, signals: Map() } == smooth(model, record, judge)
  expect Set.of(found.signals.keys()) == Set.of(names)

  wanted = reference.signals(model, record, used_flags(record, found))
  for name, signal in found.signals {
    expect are_close(signal.filtered, wanted[name].filtered)
    expect are_close(signal.smoothed, wanted[name].smoothed)
  }
}

test "leaving out any of the rejected readings changes no signal by a single bit" (
  seed: u32,
  picks: u32,
) {
  Sample { model, record } = sample(seed)
  found = smooth(model, record, signals_of: all_names(model))
  again = smooth(model, thinned(record, found, picks), signals_of: all_names(model))
  expect again.signals == found.signals
}
