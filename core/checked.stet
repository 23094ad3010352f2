// Checks what the caller passed, and puts it in the form that the passes use.
import ../kalman { Invalid }
import ./covariance
import ./matrix { Matrix }
import ./real { Real, widened }

pub data Motion<T: Real> { transition: Matrix<T>, offset: List<T>, noise_root: Matrix<T> }

// The root is square and lower triangular, with no zero on its diagonal.
pub data Sensor<T: Real> { observation: Matrix<T>, noise_root: Matrix<T>, reject_below: F64 }

pub data Model<T: Real> {
  start_mean: List<T>,
  start_root: Matrix<T>,
  motion: Motion<T>,
  sensors: Map<Text, Sensor<T>>,
}

// The values that a reading has, with the part of its sensor that saw them. `is_present` says which
// of the whole sensor's values they are.
pub data Reading<T: Real> {
  name: Text,
  is_present: List<Bool>,
  values: List<F64>,
  sensor: Sensor<T>,
}

pub fn check_model<T: Real>(model: kalman.Model) -> Model<T> fails Invalid {
  claim if succeeds {
    every sensor in model.sensors { result.has_threshold(sensor.name, sensor.reject_below) }
  }

  size = model.start.mean.size
  check_vector(model.start.mean, size, "model.start.mean")
  start_root = check_covariance<T>(model.start.covariance, size, "model.start.covariance")
  motion = check_motion<T>(model.motion, size, "model.motion")

  var sensors = Map<Text, Sensor<T>>()
  for index, sensor in model.sensors {
    field = "model.sensors[{index}]"
    if sensors.has(sensor.name) {
      fail Invalid { field: "{field}.name", fault: :repeated_name(sensor.name) }
    }

    sensors[sensor.name] = check_sensor(sensor, size, field)
  }

  Model {
    start_mean: widened(model.start.mean),
    start_root: start_root.lower_root(),
    motion,
    sensors,
  }
}

// Returns the motion that leads to the step at this index.
pub fn Model.check_motion_into(self, step: kalman.Step, index: Int) -> Motion<T> fails Invalid {
  size = @start_mean.size
  if step.motion is some(own) { return check_motion(own, size, "record[{index}].motion") }
  if index > 0 { return @motion }

  // The start already describes the first step.
  Motion {
    transition: Matrix.identity(size),
    offset: List.filled(size, T.of(0.0)),
    noise_root: Matrix.zero(size, 0),
  }
}

pub fn Model.check_readings(self, step: kalman.Step, index: Int) -> List<Reading<T>> fails Invalid {
  claim if succeeds {
    every reading in step.readings { @sensors.has(reading.sensor) }
  }

  claim if succeeds {
    every name: Text {
      result.count(each => each.name == name) == step.readings.count(each => each.sensor == name)
    }
  }

  claim if succeeds { @has_thresholds_of(result) }

  var readings = List<Reading<T>>()
  for position, reading in step.readings {
    sensor = @sensors.get(reading.sensor) else {
      field = "record[{index}].readings[{position}].sensor"
      fail Invalid { field, fault: :unknown_sensor(reading.sensor) }
    }

    if reading.values.size != sensor.observation.height {
      field = "record[{index}].readings[{position}].values"
      fail Invalid { field, fault: :wrong_size(sensor.observation.height) }
    }

    is_present = reading.values.map(value => value is not none)
    readings.push(Reading {
      name: reading.sensor,
      is_present,
      values: reading.values.filter_map(value => value),
      sensor: sensor.narrowed(is_present),
    })
  }

  readings
}

// Returns a sensor that has only some of this one's values.
fn Sensor.narrowed(self, is_kept: [Bool]) -> Sensor<T> {
  Sensor {
    observation: @observation.rows_where(is_kept),
    noise_root: @noise_root.rows_where(is_kept).lower_root(),
    reject_below: @reject_below,
  }
}

fn check_motion<T: Real>(motion: kalman.Motion, size: Size, field: Str) -> Motion<T> {
  offset = motion.offset else List.filled(size, 0.0)
  check_vector(offset, size, "{field}.offset")
  Motion {
    transition: check_matrix(motion.transition, size, size, "{field}.transition"),
    offset: widened(offset),
    noise_root: check_covariance(motion.noise, size, "{field}.noise"),
  }
}

fn check_sensor<T: Real>(sensor: kalman.Sensor, size: Size, field: Str) -> Sensor<T> {
  count = sensor.observation.size
  observation = check_matrix<T>(sensor.observation, count, size, "{field}.observation")
  noise_root = check_covariance<T>(sensor.noise, count, "{field}.noise")

  // Two exact readings could contradict each other, and then there would be no estimate.
  if noise_root.width < count { fail Invalid { field: "{field}.noise", fault: :noiseless } }
  if not (0.0 <= sensor.reject_below <= 1.0) {
    fail Invalid { field: "{field}.reject_below", fault: :not_probability }
  }

  Sensor { observation, noise_root: noise_root.lower_root(), reject_below: sensor.reject_below }
}

fn check_vector(vector: [F64], size: Size, field: Str) {
  if vector.size != size { fail Invalid { field, fault: :wrong_size(size) } }
  if not vector.all(cell => cell.is_finite()) { fail Invalid { field, fault: :not_finite } }
}

fn check_matrix<T: Real>(rows: [List<F64>], height: Size, width: Size, field: Str) -> Matrix<T> {
  if rows.size != height or not rows.all(row => row.size == width) {
    fail Invalid { field, fault: :wrong_shape(height, width) }
  }

  matrix = Matrix<T>.of_rows(rows, width)
  if not matrix.is_finite() { fail Invalid { field, fault: :not_finite } }
  matrix
}

// Returns the covariance's root.
fn check_covariance<T: Real>(rows: [List<F64>], size: Size, field: Str) -> Matrix<T> {
  matrix = check_matrix<T>(rows, size, size, field)
  if not covariance.is_symmetric(matrix) { fail Invalid { field, fault: :not_symmetric } }
  covariance.root(matrix) else fail Invalid { field, fault: :not_semidefinite }
}

pub spec fn Model.has_threshold(self, name: Str, reject_below: F64) -> Bool {
  @sensors.get(name) is some(sensor) and identical(sensor.reject_below, reject_below)
}

pub spec fn Model.has_thresholds_of(self, readings: [Reading<T>]) -> Bool {
  every reading in readings { @has_threshold(reading.name, reading.sensor.reject_below) }
}
