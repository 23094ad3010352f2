// Long records, simulated from random models that have little or no motion noise, so that rounding
// has time to build up. Both tests and scripts use them.
import kalman { Estimate, Model, Motion, Reading, Rows, Sensor, Step, diagonal }
import random { Rng }
import ./trial { Trial, dot, one_of, weight }

// What makes a voyage hard, in powers of ten: the variance of the start's vague components, and how
// far its distant ones are from zero. The seed alone decides everything else.
pub data Hardship { vagueness: F64, distance: F64 }

// Its sensors let in every reading.
pub fn voyage(seed: Int, length: Size, hardship: Hardship) -> Trial {
  var rng = random.new(seed)
  size = rng.between(1, 5)
  (far, vague) = (F64(10).pow(hardship.distance), F64(10).pow(hardship.vagueness))
  state = List.filled_by(size, _ => rng.normal() * one_of(edit rng, [far, far, 1.0, 0.0]))
  variances = List.filled_by(size, _ => one_of(edit rng, [vague, vague, vague, 1.0, 1.0, 0.0]))
  model = Model {
    start: Estimate {
      mean: List.filled_by(size, i => state[i] + rng.normal() * min(variances[i], 1.0)),
      covariance: diagonal(variances),
    },
    motion: random_motion(edit rng, size, length),
    sensors: List.filled_by(rng.between(1, 2), i => random_sensor(edit rng, "sensor {i}", size)),
  }

  Trial { model, record: simulated(edit rng, model, state, length) }
}

// Keeps only the last few readings, so that all that's known of the rest comes from hindsight.
pub fn silence(edit drawn: Trial, edit rng: Rng) {
  var left = rng.between(1, 2 * drawn.model.start.mean.size)
  for edit step in reverse drawn.record {
    step.readings.truncate(left)
    left -= step.readings.size
  }
}

// Adds a sensor that reads just once, before any other. It may be all that tells of some direction.
pub fn add_lone_reading(edit drawn: Trial, edit rng: Rng) {
  sensor = random_sensor(edit rng, "lone", drawn.model.start.mean.size)
  values = sensor.observation.map<F64?>(row => dot(row, drawn.model.start.mean) + rng.normal())
  drawn.record[0].readings.insert(0, Reading { sensor: sensor.name, values })
  drawn.model.sensors.push(sensor)
}

// Adds a multiple of one component to another, so that what was a component is now a mix of two,
// which may be far sharper than either. A coarse sensor that never reads stands for it.
pub fn add_hidden_mix(edit drawn: Trial, edit rng: Rng) {
  size = drawn.model.start.mean.size
  (mixed, added) = (rng.below(size), rng.below(size))
  var there = diagonal(List.filled(size, 1.0)), back = copy there
  if mixed != added {
    there[mixed][added] = weight(edit rng)
    back[mixed][added] = -there[mixed][added]
  }

  Model { start, motion, .. } = drawn.model
  drawn.model.start = Estimate {
    mean: there.map(row => dot(row, start.mean)),
    covariance: dots(there, dots(there, start.covariance)),
  }

  undone = transposed(back)
  drawn.model.motion = Motion {
    transition: dots(there, dots(undone, motion.transition)),
    noise: dots(there, dots(there, motion.noise)),
    offset: motion.offset.map(pushes => there.map(row => dot(row, pushes))),
  }

  for edit sensor in drawn.model.sensors { sensor.observation = dots(sensor.observation, undone) }
  drawn.model.sensors.push(Sensor { name: "mix", observation: [back[mixed]], noise: [[1e100]] })
}

// Throws some of the values off, each by about this much.
pub fn add_glitches(edit drawn: Trial, edit rng: Rng, size: F64) {
  rate = slow_rate(edit rng, drawn.record.size)
  for edit step in drawn.record {
    for edit reading in step.readings {
      if not rng.chance(rate) { continue }
      glitch = size * rng.normal()
      reading.values = reading.values.map(value => value.map(number => number + glitch))
    }
  }
}

// A sensor may read at every step, or hardly ever.
fn simulated(edit rng: Rng, model: Model, start: [F64], length: Size) -> List<Step> {
  rates = model.sensors.map(_ => if rng.chance(0.6) { 1.0 } else { slow_rate(edit rng, length) })
  Motion { transition, noise, offset } = model.motion
  var state = copy start, record = List<Step>()
  for _ in 0..length {
    var step = Step {}
    for at, sensor in model.sensors {
      values = List.filled_by<F64?>(sensor.observation.size, i => {
        dot(sensor.observation[i], state) + sensor.noise[i][i].sqrt() * rng.normal()
      })

      if rng.chance(rates[at]) { step.readings.push(Reading { sensor: sensor.name, values }) }
    }

    record.push(step)
    state = List.filled_by(state.size, i => {
      push = if offset is some(pushes) { pushes[i] } else { 0.0 }
      dot(transition[i], state) + push + noise[i][i].sqrt() * rng.normal()
    })
  }

  record
}

fn random_sensor(edit rng: Rng, name: Str, size: Size) -> Sensor {
  observation = List.filled_by(if rng.chance(0.8) { 1 } else { 2 }, _ => {
    seen = rng.below(size)
    List.filled_by(size, i => if i == seen or rng.chance(0.4) { weight(edit rng) } else { 0.0 })
  })

  noise = diagonal(observation.map(_ => F64(10).powi(rng.between(-6, 1))))
  Sensor { name, observation, noise, reject_below: 0.0 }
}

fn random_motion(edit rng: Rng, size: Size, length: Size) -> Motion {
  noisy_share = one_of(edit rng, [0.0, 0.0, 0.5])
  noises = List.filled_by(size, _ => {
    if rng.chance(noisy_share) { F64(10).powi(rng.between(-24, 0)) } else { 0.0 }
  })

  rows = random_transition(edit rng, size, length)
  var order = List.filled_by(size, i => i)
  if rng.chance(0.5) { rng.shuffle(edit order) }
  Motion {
    transition: order.map(i => order.map(j => rows[i][j])),
    noise: diagonal(noises),
    offset: List.filled_by(size, _ => if rng.chance(0.1) { rng.normal() } else { 0.0 }),
  }
}

// Each component stays, decays, grows or turns with the next, and may be summed into earlier ones.
fn random_transition(edit rng: Rng, size: Size, length: Size) -> Rows {
  var rows = diagonal(List.filled(size, 1.0)), i = 0
  pace = if rng.chance(0.5) { 1.0 } else { slow_rate(edit rng, length) }
  changing_share = one_of(edit rng, [0.0, 0.5, 0.8])
  while i < size {
    for j in i + 1..size {
      if rng.chance(0.5) { rows[i][j] = pace * weight(edit rng) }
    }

    if rng.chance(changing_share) {
      (decay, growth) = (slow_rate(edit rng, length), 10.0 * rng.float() / F64(length))
      rows[i][i] = one_of(edit rng, [1.0 - decay, 1.0 + growth, 1.0])
      if i + 1 < size and rng.chance(0.4) {
        angle = 3.0 * rng.float().powi(2)
        (cosine, sine) = (rows[i][i] * angle.cos(), rows[i][i] * angle.sin())
        (rows[i][i], rows[i][i + 1]) = (cosine, sine)
        (rows[i + 1][i], rows[i + 1][i + 1]) = (-sine, cosine)
        i += 1
      }
    }

    i += 1
  }

  rows
}

// Anything from once a step to once a record.
fn slow_rate(edit rng: Rng, length: Size) -> F64 { F64(length).pow(-rng.float()) }

// Returns the first matrix times the second's transpose.
fn dots(left: Rows, right: Rows) -> Rows { left.map(row => right.map(other => dot(row, other))) }

fn transposed(rows: Rows) -> Rows { List.filled_by(rows.size, i => rows.map(row => row[i])) }
