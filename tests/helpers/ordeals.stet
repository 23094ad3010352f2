// Short records in which a wild reading has the most rounding to magnify. Their motions stretch and
// shrink fast, their covariances are nearly singular, and some components are never seen.
import kalman { Estimate, Model, Motion, Reading, Rows, Sensor, Step, diagonal }
import random { Rng }
import ./trial { Trial, one_of, weight }

// Its sensors let in every reading, and the wild ones are about this large. The seed alone decides
// everything else.
pub fn ordeal(seed: Int, length: Size, wild: F64) -> Trial {
  var rng = random.new(seed)
  size = rng.between(1, 4)
  model = Model {
    start: Estimate { mean: List.filled(size, 0.0), covariance: random_doubt(edit rng, size, 0.1) },
    motion: random_motion(edit rng, size, length),
    sensors: List.filled_by(rng.between(1, 3), i => random_sensor(edit rng, "sensor {i}", size)),
  }

  (rate, wild_rate) = (one_of(edit rng, [1.0, 0.7, 0.2]), one_of(edit rng, [0.0, 0.0, 0.1, 1.0]))
  wild_step = if rng.chance(0.5) { rng.below(length) } else { max(length - rng.between(1, 3), 0) }
  var record = List.filled(length, Step {})
  for index, edit step in record {
    for sensor in model.sensors {
      if index != wild_step and not rng.chance(rate) { continue }
      scale = if index == wild_step or rng.chance(wild_rate) { wild } else { 0.0 }
      values = sensor.observation.map<F64?>(_ => scale * rng.normal())
      step.readings.push(Reading { sensor: sensor.name, values })
    }
  }

  if size > 1 and rng.chance(0.2) {
    later = record.split_off(rng.below(length))
    record += squeeze(edit rng, size) + later
  }

  Trial { model, record }
}

fn random_motion(edit rng: Rng, size: Size, length: Size) -> Motion {
  // The whole record stretches a component by no more than about 1e12.
  fastest = F64(10).pow(min(12.0 * rng.float() / F64(length), 1.0))
  transition = List.filled_by(size, i => List.filled_by(size, j => {
    if i == j {
      one_of(edit rng, [1.0, 1.0, 1.0, -1.0, 0.0, fastest, fastest, 1.0 / fastest])
    } else if i < j and rng.chance(0.6) {
      weight(edit rng)
    } else {
      0.0
    }
  }))

  var order = List.filled_by(size, i => i)
  rng.shuffle(edit order)
  exact_share = one_of(edit rng, [1.0, 1.0, 0.6])
  Motion {
    transition: order.map(i => order.map(j => transition[i][j])),
    noise: random_doubt(edit rng, size, exact_share),
  }
}

fn random_sensor(edit rng: Rng, name: Str, size: Size) -> Sensor {
  observation = List.filled_by(if rng.chance(0.7) { 1 } else { rng.between(2, 3) }, _ => {
    seen = rng.below(size)
    List.filled_by(size, i => if i == seen {
      1.0
    } else if rng.chance(0.2) {
      weight(edit rng)
    } else {
      0.0
    })
  })

  deviations = observation.map(_ => F64(10).pow(-3.0 * rng.float()))
  Sensor { name, observation, noise: correlated(edit rng, deviations), reject_below: 0.0 }
}

// This share of the components has no variance.
fn random_doubt(edit rng: Rng, size: Size, exact_share: F64) -> Rows {
  largest = 6.0 * rng.float()
  deviations = List.filled_by(size, _ => {
    if rng.chance(exact_share) { 0.0 } else { F64(10).pow(largest - 4.0 * rng.float().powi(3)) }
  })

  correlated(edit rng, deviations)
}

// The components are independent, or have a correlation that may be within 1e-13 of 1.
fn correlated(edit rng: Rng, deviations: [F64]) -> Rows {
  shared = if rng.chance(0.6) { 0.0 } else { 1.0 - F64(10).pow(-13.0 * rng.float().powi(2)) }
  List.filled_by(deviations.size, i => List.filled_by(deviations.size, j => {
    deviations[i] * deviations[j] * if i == j { 1.0 } else { shared }
  }))
}

// Returns two silent steps. The first shrinks the gap between two components, and the second undoes
// that.
fn squeeze(edit rng: Rng, size: Size) -> List<Step> {
  (moved, factor) = (rng.below(size), F64(2).powi(rng.between(1, 40)))
  [1.0 / factor, factor].map(share => {
    var transition = diagonal(List.filled(size, 1.0))
    transition[moved][moved] = share
    transition[moved][(moved + 1) % size] = 1.0 - share
    Step { motion: Motion { transition, noise: diagonal(List.filled(size, 0.0)) } }
  })
}
