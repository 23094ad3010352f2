// Puts a model's components among others that have nothing to do with them.
import kalman { Estimate, Model, Motion, Rows, Sensor, Step, diagonal }
import random { Rng }

// The model's own components are at these places, in their order, among `size` in all. The others
// start at 0 with this variance, wander by as much at each step, and are never seen.
pub data Crowd { size: Size, places: List<Int>, variance: F64 = 1.0 }

pub fn Crowd.drawn(edit rng: Rng, own: Size, others: Size) -> Crowd {
  size = own + others
  Crowd {
    size,
    places: rng.sample(List.filled_by(size, i => i), own).sorted(),
    variance: if rng.chance(0.5) { 1.0 } else { F64(10).powi(rng.between(-20, 20)) },
  }
}

pub fn Crowd.model(self, model: Model) -> Model {
  Model {
    start: Estimate {
      mean: @vector(model.start.mean),
      covariance: @square(model.start.covariance, @variance),
    },
    motion: @motion(model.motion),
    sensors: model.sensors.map(sensor => Sensor {
      ..sensor,
      observation: sensor.observation.map(row => @vector(row)),
    }),
  }
}

pub fn Crowd.record(self, record: [Step]) -> List<Step> {
  record.map(step => Step { ..step, motion: step.motion.map(motion => @motion(motion)) })
}

// Returns what the estimates say of the model's own components.
pub fn Crowd.own(self, estimates: [Estimate]) -> List<Estimate> {
  estimates.map(estimate => Estimate {
    mean: @places.map(i => estimate.mean[i]),
    covariance: @places.map(i => @places.map(j => estimate.covariance[i][j])),
  })
}

fn Crowd.motion(self, motion: Motion) -> Motion {
  Motion {
    transition: @square(motion.transition, 1.0),
    noise: @square(motion.noise, @variance),
    offset: motion.offset.map(offset => @vector(offset)),
  }
}

fn Crowd.vector(self, own: [F64]) -> List<F64> {
  var all = List.filled(@size, 0.0)
  for i, place in @places { all[place] = own[i] }
  all
}

fn Crowd.square(self, own: Rows, other_diagonal: F64) -> Rows {
  var all = diagonal(List.filled(@size, other_diagonal))
  for i, place in @places { all[place] = @vector(own[i]) }
  all
}
