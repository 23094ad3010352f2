// What has to hold of any call that names sensors.
import kalman {
  Estimate, Judge, Model, Motion, PrecisionLost, Reconstruction, Sensor, Step, diagonal, smooth,
}
import random
import ./helpers/accuracy { are_close }
import ./helpers/checks { all_names, check_signals, thinned, used_flags }
import ./helpers/samples { sample }
import ./helpers/scenes { read }
import ./helpers/trial { Trial }
import ./reference

test "each named sensor has the reference's signal, and nothing else changes" (
  seed: u32,
  judge: Judge,
) {
  Trial { model, record } = sample(seed)
  var rng = random.stream(seed, 1)
  names = List.filled_by(rng.between(0, 4), _ => all_names(model)[rng.below(model.sensors.size)])
  found = smooth(model, record, judge, names)
  expect Reconstruction { ..found, signals: Map() } == smooth(model, record, judge)
  expect Set.of(found.signals.keys()) == Set.of(names)

  wanted = reference.signals(model, record, used_flags(record, found))
  for name, signal in found.signals {
    expect are_close(signal.filtered, wanted[name].filtered)
    expect are_close(signal.smoothed, wanted[name].smoothed)
  }
}

test "leaving out any of the rejected readings changes no signal by a single bit" (
  seed: u32,
  picks: u32,
) {
  Trial { model, record } = sample(seed)
  found = smooth(model, record, signals_of: all_names(model))
  again = smooth(model, thinned(record, found, picks), signals_of: all_names(model))
  expect again.signals == found.signals
}

// Two tanks get the same random inflow, and a pipe halves their gap at each step. A gauge reads the
// first, and a coarse sensor that never reads stands for the gap.
fn linked_tanks(level: F64, start_variance: F64) -> Model {
  Model {
    start: Estimate { mean: [level, level + 0.7], covariance: diagonal([start_variance, 2.0]) },
    motion: Motion { transition: [[0.75, 0.25], [0.25, 0.75]], noise: [[1.0, 1.0], [1.0, 1.0]] },
    sensors: [
      Sensor { name: "gauge", observation: [[1.0, 0.0]], noise: [[1.0]] },
      Sensor { name: "gap", observation: [[1.0, -1.0]], noise: [[1e20]] },
    ],
  }
}

fn gauged_around(level: F64, length: Size) -> List<Step> {
  List.filled_by(length, step => Step { readings: [read("gauge", level + F64(step).sin())] })
}

// The state's own estimates need only 16 digits, and they have to stay as those give them.
test "a difference that gets far sharper than its parts is right" {
  level = each(0.0, 1000.0)
  check_signals(linked_tanks(level, 1.0), gauged_around(level, 50), each(Judge.all))
}

test "a total that is known exactly stays so" {
  var model = linked_tanks(1000.0, 1.0)
  model.start.covariance = [[3.0, -3.0], [-3.0, 3.0]]
  model.motion.noise = [[0.3, -0.3], [-0.3, 0.3]]
  model.sensors[1] = Sensor { name: "total", observation: [[1.0, 1.0]], noise: [[1.0]] }
  total = smooth(model, gauged_around(1000.0, 500), signals_of: ["total"]).signals["total"]
  for estimate in total.filtered + total.smoothed {
    expect estimate.mean[0] == 1000.0 + 1000.7 and estimate.deviation(0) < 1e-19
  }
}

test "a signal that needs more digits than there are is refused, but only if it's asked for" {
  var model = linked_tanks(0.0, 1.0)
  model.start = Estimate { mean: [0.0, 0.0], covariance: [[1e300, 1e300], [1e300, 1e300]] }
  model.motion.noise = [[1e-290, 1e-290], [1e-290, 1e-290]]
  expect smooth(model, [Step {}, Step {}], signals_of: ["gauge"]) succeeds
  expect smooth(model, [Step {}, Step {}], signals_of: ["gap"]) fails PrecisionLost { step: 0 }
}
