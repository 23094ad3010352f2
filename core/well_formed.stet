// What sound input is, for the claims. It leaves out only whether a covariance is a possible one.
import ../kalman { Fault, Model, Motion, Reading, Sensor, Step }

pub spec fn is_sound_input(model: Model, record: [Step]) -> Bool {
  is_sound_model(model) and every step in record {
    is_sound_own_motion(step.motion, model.start.mean.size)
      and every reading in step.readings { fits(reading, model.sensors) }
  }
}

pub spec fn is_sound_model(model: Model) -> Bool {
  size = model.start.mean.size
  is_vector(model.start.mean, size)
    and is_matrix(model.start.covariance, size, size)
    and is_sound_motion(model.motion, size)
    and are_sound_sensors(model.sensors, size)
}

pub spec fn are_sound_sensors(sensors: [Sensor], size: Int) -> Bool {
  every index, sensor in sensors {
    is_sound_sensor(sensor, size)
      and every earlier in sensors[..index] { earlier.name != sensor.name }
  }
}

pub spec fn is_sound_sensor(sensor: Sensor, size: Int) -> Bool {
  count = sensor.observation.size
  is_matrix(sensor.observation, count, size)
    and is_matrix(sensor.noise, count, count)
    and 0.0 <= sensor.reject_below <= 1.0
}

pub spec fn is_sound_own_motion(motion: Motion?, size: Int) -> Bool {
  if motion is some(own) { is_sound_motion(own, size) } else { true }
}

pub spec fn is_sound_motion(motion: Motion, size: Int) -> Bool {
  is_matrix(motion.transition, size, size)
    and is_matrix(motion.noise, size, size)
    and if motion.offset is some(offset) { is_vector(offset, size) } else { true }
}

// A reading's values may be anything, since a wild one is rejected and not refused.
pub spec fn fits(reading: Reading, sensors: [Sensor]) -> Bool {
  any sensor in sensors {
    sensor.name == reading.sensor and sensor.observation.size == reading.values.size
  }
}

pub spec fn are_known(names: [Str], sensors: [Sensor]) -> Bool {
  every name in names {
    any sensor in sensors { sensor.name == name }
  }
}

pub spec fn is_vector(numbers: [F64], size: Int) -> Bool {
  numbers.size == size and every number in numbers { number.is_finite() }
}

pub spec fn is_matrix(rows: [List<F64>], height: Int, width: Int) -> Bool {
  rows.size == height and every row in rows { is_vector(row, width) }
}

pub spec fn is_about_covariance(fault: Fault) -> Bool {
  fault is :not_symmetric | :not_semidefinite | :noiseless
}
