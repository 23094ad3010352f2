// Judges by the whole record a truth that drifts away from its model, and fails if the verdicts
// aren't as promised. test/creeping.sh and slow/creeping.sh time each kind of record.
import kalman { Estimate, Model, Motion, Reading, Reconstruction, Sensor, Step, diagonal, smooth }
import random

fn level(noise: F64) -> Model {
  Model {
    start: Estimate { mean: [0.0], covariance: [[1e6]] },
    motion: Motion { transition: [[1.0]], noise: [[noise]] },
    sensors: [Sensor { name: "gauge", observation: [[1.0]], noise: [[1.0]] }],
  }
}

// A level, and a slope that never changes.
fn line() -> Model {
  Model {
    start: Estimate { mean: [0.0, 0.0], covariance: diagonal([1e6, 1e6]) },
    motion: Motion { transition: [[1.0, 1.0], [0.0, 1.0]], noise: diagonal([0.0, 0.0]) },
    sensors: [Sensor { name: "gauge", observation: [[1.0, 0.0]], noise: [[1.0]] }],
  }
}

// The gauge reads the truth at each step, with an error of this deviation.
fn check(model: Model, length: Size, error: F64, truth: fn(F64) -> F64) {
  var rng = random.new(1)
  values = List.filled_by(length, step => truth(F64(step)) + error * rng.normal())
  record = values.map(value => Step { readings: [Reading { sensor: "gauge", values: [value] }] })
  found = smooth(model, record, :whole_record)
  for surprise in found.surprises["gauge"] {
    if (surprise.verdict == :used) != (surprise.distance < gate)
        and not surprise.distance.is_near(gate, 0.001) {
      panic("the verdict at step {surprise.step} doesn't agree with the others")
    }
  }

  if misfit(smooth(model, record), model, record) < misfit(found, model, record) * (1.0 - 1e-9) {
    panic("the default verdicts fit better")
  }
}

// The default threshold's, for one value.
const gate = 3.890591886413

// Each used reading adds its squared distance from the used ones before it.
fn misfit(found: Reconstruction, model: Model, record: [Step]) -> F64 {
  var open = copy model, used = copy record, total = 0.0
  open.sensors[0].reject_below = 0.0
  for surprise in found.surprises["gauge"] {
    if surprise.verdict == :rejected {
      used[surprise.step].readings.clear()
      total += gate * gate
    }
  }

  total + smooth(open, used).surprises["gauge"].sum(surprise => surprise.distance.powi(2))
}

fn main() {
  match Env.args() {
    ["settling"] => check(level(0.0), 100_000, 0.0, k => k.sqrt() / 2.0)
    ["longer"] => check(level(0.0), 200_000, 0.0, k => k.sqrt() / 2.0)
    ["noisy"] => check(level(1e-8), 100_000, 1.0, k => k.sqrt() / 2.0)
    ["noisy_longer"] => check(level(1e-8), 200_000, 1.0, k => k.sqrt() / 2.0)
    ["steep"] => check(level(0.0), 25_000, 0.0, k => 3.0 * k.sqrt())
    ["cooling"] => check(level(0.0), 25_000, 0.0, k => 200.0 * (-k / 8000.0).exp())
    ["pausing"] => check(level(0.0), 25_000, 0.0, k => (k / 2500.0 - 5.0).powi(3) + k / 125.0)
    ["outrunning"] => check(level(1e-6), 100_000, 1.0, k => 0.004 * k)
    ["curving"] => check(line(), 25_000, 0.0, k => k.pow(1.5) / 1000.0)
    else => panic("that isn't a kind of record")
  }
}
