// Tiny records of random models, with every feature of the input and nothing hard about their
// numbers.
import kalman { Estimate, Model, Motion, Reading, Rows, Sensor, Step }
import random { Rng }
import ../reference { table_of }
import ./trial { Trial }

// The start, the transition and the motion's noise are often singular, and a sensor often has no
// reading at a step, or two. Some readings are wild, and some lack values. Each sensor has a
// threshold of its own.
pub fn sample(seed: u32) -> Trial {
  var rng = random.new(seed)
  size = rng.between(1, 3)
  model = Model {
    start: Estimate {
      mean: List.filled_by(size, _ => rng.normal()),
      covariance: random_covariance(edit rng, size),
    },
    motion: random_motion(edit rng, size),
    sensors: List.filled_by(rng.between(1, 3), i => random_sensor(edit rng, "sensor {i}", size)),
  }

  Trial { model, record: List.filled_by(rng.between(0, 6), _ => random_step(edit rng, model)) }
}

fn random_step(edit rng: Rng, model: Model) -> Step {
  Step {
    readings: List.filled_by(rng.between(0, 3), _ => {
      sensor = model.sensors[rng.below(model.sensors.size)]
      Reading { sensor: sensor.name, values: sensor.observation.map(_ => random_value(edit rng)) }
    }),
    motion: if rng.chance(0.3) { random_motion(edit rng, model.start.mean.size) } else { none },
  }
}

fn random_value(edit rng: Rng) -> F64? {
  if rng.chance(0.2) { return none }
  rng.normal() * if rng.chance(0.2) { 10.0 } else { 1.0 }
}

fn random_motion(edit rng: Rng, size: Size) -> Motion {
  Motion {
    transition: random_rows(edit rng, size, size),
    noise: random_covariance(edit rng, size),
    offset: if rng.chance(0.5) { List.filled_by(size, _ => rng.normal()) } else { none },
  }
}

fn random_sensor(edit rng: Rng, name: Str, size: Size) -> Sensor {
  count = rng.between(1, 3)
  var noise = random_covariance(edit rng, count)
  for i in 0..count { noise[i][i] += 0.25 }
  observation = random_rows(edit rng, count, size)
  Sensor { name, observation, noise, reject_below: random_threshold(edit rng) }
}

// A threshold of 1 has a test of its own. After a vague start, a chance is within rounding of it,
// and the reference's F64s can't settle that tie.
pub fn random_threshold(edit rng: Rng) -> F64 {
  thresholds = [0.0, 1e-12, 0.0001, 0.01, 0.01, rng.float(), 0.999]
  thresholds[rng.below(thresholds.size)]
}

fn random_covariance(edit rng: Rng, size: Size) -> Rows {
  sources = rng.between(1, size)
  mix = random_rows(edit rng, size, sources)
  table_of(size, size, (i, j) => List.filled_by(sources, k => mix[i][k] * mix[j][k]).sum())
}

fn random_rows(edit rng: Rng, height: Size, width: Size) -> Rows {
  table_of(height, width, (_, _) => if rng.chance(0.3) { 0.0 } else { 2.0 * rng.float() - 1.0 })
}
