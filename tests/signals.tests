// What a sensor should have read. The first tests have answers that were worked out apart from this
// package, and the later ones say what has to hold of any call that names sensors.
import kalman {
  Estimate, Invalid, Judge, Model, Motion, Overflow, PrecisionLost, Reading, Reconstruction, Sensor,
  Step, diagonal, smooth,
}
import random
import ./helpers/accuracy { are_about, are_close, is_about }
import ./helpers/checks { all_names, check_signals, thinned, used_flags }
import ./helpers/samples { sample }
import ./helpers/scenes { gauge, read, steps }
import ./helpers/trial { Trial }
import ./reference

// The gauge, and a sensor that never reads.
fn tank(start_variance: F64 = 1e6) -> Model {
  var model = gauge(start_variance)
  model.sensors.push(Sensor { name: "volume", observation: [[20.0]], noise: [[1.0]] })
  model
}

fn tank_record() -> List<Step> { steps([5.0, none, 99.0, 5.7]) }

test "a sensor with no readings gives the state in other units" {
  found = smooth(tank(), tank_record(), signals_of: ["volume"])
  volume = found.signals["volume"]
  expect are_about(volume.smoothed, [
    (101.0, 3.71429.sqrt()),
    (105.0, 12.8571.sqrt()),
    (109.0, 12.8571.sqrt()),
    (113.0, 3.71429.sqrt()),
  ])
  expect are_about(volume.filtered, [
    (100.0, 4.0.sqrt()),
    (100.0, 20.0.sqrt()),
    (100.0, 36.0.sqrt()),
    (113.0, 3.71429.sqrt()),
  ])
  expect found.signals.keys() == ["volume"]
  expect found.surprises["a"].map(each => each.verdict) == [:used, :rejected, :used]
}

expect smooth(tank(), tank_record(), each(Judge.all)).signals.is_empty()

// The meter reads a level plus a swing, which changes its sign at each step.
fn metered(start_variance: F64) -> Model {
  Model {
    start: Estimate { mean: [0.0, 0.0], covariance: diagonal([start_variance, start_variance]) },
    motion: Motion { transition: diagonal([1.0, -1.0]), noise: diagonal([0.1, 0.0]) },
    sensors: [Sensor { name: "meter", observation: [[1.0, 1.0]], noise: [[0.25]] }],
  }
}

test "the gaps of a sensor that sees a mix of components are filled" {
  record = steps([12.0, 8.0, none, 8.4, 12.6, none], "meter")
  meter = smooth(metered(100.0), record, signals_of: ["meter"]).signals["meter"]
  expect are_about(meter.smoothed, [
    (12.1314, 0.17568.sqrt()),
    (8.09454, 0.154552.sqrt()),
    (12.2944, 0.224909.sqrt()),
    (8.29542, 0.154605.sqrt()),
    (12.4535, 0.175807.sqrt()),
    (8.35403, 0.325758.sqrt()),
  ])

  expect is_about(meter.filtered[2], 11.989, 0.449638.sqrt())
}

test "a sensor has all its values, even where its reading lacks one" {
  ones = diagonal([1.0, 1.0])
  model = Model {
    start: Estimate { mean: [10.0, 20.0], covariance: diagonal([4.0, 4.0]) },
    motion: Motion { transition: ones, noise: ones },
    sensors: [
      Sensor { name: "total", observation: [[1.0, 1.0]], noise: [[1.0]] },
      Sensor { name: "both", observation: [[1.0, 0.0], [1.0, -1.0]], noise: ones },
    ],
  }

  partial = Step { readings: [Reading { sensor: "both", values: [13.0, none] }] }
  found = smooth(model, steps([33.0, none], "total") + [partial], signals_of: ["total", "both"])
  (total, both) = (found.signals["total"], found.signals["both"])
  expect are_about(total.smoothed, [
    (32.8085, 0.851064.sqrt()),
    (33.1277, 2.48936.sqrt()),
    (33.4468, 3.74468.sqrt()),
  ])
  expect is_about(both.smoothed[0], 12.0426, 1.2766.sqrt())
    and is_about(both.smoothed[0], -8.7234, 4.93617.sqrt(), component: 1)
  expect is_about(both.filtered[0], 11.3333, 2.22222.sqrt())
    and is_about(both.filtered[0], -10.0, 8.0.sqrt(), component: 1)

  (i, j) = each((0, 1), (1, 0))
  expect both.smoothed[0].covariance[i][j].is_near(2.29787, 0.001)
  expect both.filtered[0].covariance[i][j].is_near(4.0, 0.001)
  for last in [both.smoothed[2], both.filtered[2]] {
    expect last.mean[0].is_near(12.6809, 0.0005) and last.mean[1].is_near(-8.08511, 0.0005)
  }
}

test "a signal follows the verdicts of the whole record" {
  record = steps([99.0, 5.0, 5.1, 5.2])
  found = smooth(gauge(1e6), record, :whole_record, signals_of: ["a"])
  signal = found.signals["a"]
  expect are_about(signal.smoothed, [
    (5.02, 0.0482857.sqrt()),
    (5.02, 0.00828571.sqrt()),
    (5.1, 0.00714286.sqrt()),
    (5.18, 0.00828571.sqrt()),
  ])

  expect are_about(signal.filtered, [
    (0.0, 1000.0),
    (5.0, 0.01.sqrt()),
    (5.08333, 0.00833333.sqrt()),
    (5.18, 0.00828571.sqrt()),
  ])
  expect found.surprises["a"][0].verdict == :rejected
  expect found.surprises == smooth(gauge(1e6), record, :whole_record).surprises
}

test "a sensor that is named twice has one signal" {
  expect smooth(tank(), tank_record(), signals_of: ["volume", "volume"])
    == smooth(tank(), tank_record(), signals_of: ["volume"])
}

test "a name that isn't a sensor's is invalid, even if the record is empty" {
  (record, judge) = (each(tank_record(), []), each(Judge.all))
  expect smooth(tank(), record, judge, ["flow"]) fails Invalid {
    field: "signals_of[0]",
    fault: :unknown_sensor("flow"),
  }

  _ = smooth(tank(), record, judge, ["volume", "flow"]) catch e {
    expect "{e}" == "signals_of[1] is \"flow\", which isn't one of the model's sensors"
    return
  }

  panic("it was accepted")
}

test "a name that isn't a sensor's is reported before a fault in the model" {
  (model, record, judge) = (gauge(-1.0), tank_record(), each(Judge.all))
  expect smooth(model, record, judge, ["flow"]) fails Invalid { field: "signals_of[0]", .. }
  expect smooth(model, record, judge) fails Invalid { field: "model.start.covariance", .. }
}

test "an empty record gives a named sensor no estimates" {
  volume = smooth(tank(), [], each(Judge.all), ["volume"]).signals["volume"]
  expect volume.smoothed.is_empty() and volume.filtered.is_empty()
}

test "a sensor with no values has an empty estimate at each step" {
  var model = tank()
  model.sensors.push(Sensor { name: "blind", observation: [], noise: [] })
  blind = smooth(model, tank_record(), signals_of: ["blind"]).signals["blind"]
  expect blind.smoothed == List.filled(4, Estimate { mean: [], covariance: [] })
  expect blind.filtered == blind.smoothed
}

test "a signal that outgrows an F64 is an overflow, but only if it's asked for" {
  var model = tank()
  model.sensors[1] = Sensor { name: "volume", observation: [[1e150]], noise: [[1e300]] }
  model.motion.transition = [[1000.0]]
  record = List.filled(3, Step {})
  expect smooth(model, record, signals_of: ["a"]) succeeds
  expect smooth(model, record, signals_of: ["volume"]) fails Overflow { step: 1 }
}

// The state's covariance has ±5e29 in every cell, so multiplying it out would give a variance of 0.
test "a sum that has been read is known, however vague its parts are" {
  model = metered(each(1e18, 1e30, 1e100))
  meter = smooth(model, steps([12.0], "meter"), each(Judge.all), ["meter"]).signals["meter"]
  expect are_about(meter.filtered, [(12.0, 0.5)]) and are_about(meter.smoothed, [(12.0, 0.5)])
}

test "each named sensor has the reference's signal, and nothing else changes" (
  seed: u32,
  judge: Judge,
) {
  Trial { model, record } = sample(seed)
  var rng = random.stream(seed, 1)
  names = List.filled_by(rng.between(0, 4), _ => all_names(model)[rng.below(model.sensors.size)])
  found = smooth(model, record, judge, names)
  expect Reconstruction { ..found, signals: Map() } == smooth(model, record, judge)
  expect Set.of(found.signals.keys()) == Set.of(names)

  wanted = reference.signals(model, record, used_flags(record, found))
  for name, signal in found.signals {
    expect are_close(signal.filtered, wanted[name].filtered)
    expect are_close(signal.smoothed, wanted[name].smoothed)
  }
}

test "leaving out any of the rejected readings changes no signal by a single bit" (
  seed: u32,
  picks: u32,
) {
  Trial { model, record } = sample(seed)
  found = smooth(model, record, signals_of: all_names(model))
  again = smooth(model, thinned(record, found, picks), signals_of: all_names(model))
  expect again.signals == found.signals
}

// Two tanks get the same random inflow, and a pipe halves their gap at each step. A gauge reads the
// first, and a coarse sensor that never reads stands for the gap.
fn linked_tanks(level: F64, start_variance: F64) -> Model {
  Model {
    start: Estimate { mean: [level, level + 0.7], covariance: diagonal([start_variance, 2.0]) },
    motion: Motion { transition: [[0.75, 0.25], [0.25, 0.75]], noise: [[1.0, 1.0], [1.0, 1.0]] },
    sensors: [
      Sensor { name: "gauge", observation: [[1.0, 0.0]], noise: [[1.0]] },
      Sensor { name: "gap", observation: [[1.0, -1.0]], noise: [[1e20]] },
    ],
  }
}

fn gauged_around(level: F64, length: Size) -> List<Step> {
  List.filled_by(length, step => Step { readings: [read("gauge", level + F64(step).sin())] })
}

// The state's own estimates need only 16 digits, and they have to stay as those give them.
test "the signal of a difference that gets far sharper than its parts is right" {
  level = each(0.0, 1000.0)
  check_signals(linked_tanks(level, 1.0), gauged_around(level, 50), each(Judge.all))
}

test "the signal of a total that is known exactly stays exact" {
  var model = linked_tanks(1000.0, 1.0)
  model.start.covariance = [[3.0, -3.0], [-3.0, 3.0]]
  model.motion.noise = [[0.3, -0.3], [-0.3, 0.3]]
  model.sensors[1] = Sensor { name: "total", observation: [[1.0, 1.0]], noise: [[1.0]] }
  total = smooth(model, gauged_around(1000.0, 500), signals_of: ["total"]).signals["total"]
  for estimate in total.filtered + total.smoothed {
    expect estimate.mean[0] == 1000.0 + 1000.7 and estimate.deviation(0) < 1e-19
  }
}

test "a signal that needs more digits than there are is refused, but only if it's asked for" {
  var model = linked_tanks(0.0, 1.0)
  model.start = Estimate { mean: [0.0, 0.0], covariance: [[1e300, 1e300], [1e300, 1e300]] }
  model.motion.noise = [[1e-290, 1e-290], [1e-290, 1e-290]]
  expect smooth(model, [Step {}, Step {}], signals_of: ["gauge"]) succeeds
  expect smooth(model, [Step {}, Step {}], signals_of: ["gap"]) fails PrecisionLost { step: 0 }
}
