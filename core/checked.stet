// Checks what the caller passed, and puts it in the form that the passes use.
import ../kalman { Invalid }
import ./belief { Gaussian, State }
import ./covariance
import ./gist { Gist }
import ./matrix { Matrix }
import ./noise { Noise }
import ./real { Real, widened }
import ./well_formed {
  are_sound_sensors, fits, is_about_covariance, is_matrix, is_sound_model, is_sound_motion,
  is_sound_own_motion, is_sound_sensor, is_vector,
}

pub data Motion<T: Real> { transition: Matrix<T>, offset: List<T>, noise_root: Matrix<T> }
  where transition.height == offset.size
    and transition.width == offset.size
    and noise_root.height == offset.size

pub data Sensor<T: Real> { observation: Matrix<T>, noise: Noise<T>, reject_below: F64 }
  where noise.size() == observation.height

pub type Model<T: Real> {
  pub readonly start: State<T>,
  motion: Motion<T>,
  pub readonly sensors: Map<Text, Sensor<T>>,
}
  claim @motion.offset.size == @start.mean.size
  claim every _, sensor in @sensors { sensor.observation.width == @start.mean.size }

// Returns how many components the state has.
pub fn Model.size(self) -> Size { @start.mean.size }

// The values that a reading has, with the part of its sensor that saw them. `is_present` says which
// of the whole sensor's values they are.
pub type Reading<T: Real> {
  pub readonly is_present: List<Bool>,
  pub readonly values: List<F64>,
  pub readonly sensor: Sensor<T>,
  pub readonly gist: Gist<T>,
}
  where values.size == sensor.observation.height
    and gist.observation.width == sensor.observation.width
  claim @values.size == @is_present.count(present => present)

pub fn check_model<T: Real>(model: kalman.Model) -> Model<T> fails Invalid {
  claim if succeeds { is_sound_model(model) }
  claim if fails Invalid(invalid) and is_sound_model(model) { is_about_covariance(invalid.fault) }
  claim if succeeds {
    every reading: kalman.Reading { result.takes(reading) == fits(reading, model.sensors) }
  }

  claim if succeeds { result.size() == model.start.mean.size }
  claim if succeeds {
    every sensor in model.sensors { result.has_threshold(sensor.name, sensor.reject_below) }
  }

  claim if succeeds {
    every sensor in model.sensors {
      result.sensors.get(sensor.name) is some(checked)
        and checked.observation.height == sensor.observation.size
    }
  }

  size = model.start.mean.size
  check_vector(model.start.mean, size, "model.start.mean")
  start_root = check_covariance<T>(model.start.covariance, size, "model.start.covariance")
  motion = check_motion<T>(model.motion, size, "model.motion")

  var sensors = Map<Text, Sensor<T>>()
  for index, sensor in model.sensors {
    invariant every _, checked in sensors { checked.observation.width == size }
    invariant every given in model.sensors[..index] {
      sensors.get(given.name) is some(checked)
        and identical(checked.reject_below, given.reject_below)
    }

    invariant are_sound_sensors(model.sensors[..index], size)
    invariant every given in model.sensors[..index] {
      sensors.get(given.name) is some(checked)
        and checked.observation.height == given.observation.size
    }

    invariant every name, _ in sensors {
      any given in model.sensors[..index] { given.name == name }
    }

    field = "model.sensors[{index}]"
    if sensors.has(sensor.name) {
      fail Invalid { field: "{field}.name", fault: :repeated_name(sensor.name) }
    }

    sensors[sensor.name] = check_sensor(sensor, size, field)
  }

  Model {
    start: Gaussian { mean: widened(model.start.mean), root: start_root.lower_root() },
    motion,
    sensors,
  }
}

// Returns the motion that leads to the step at this index, which may have one of its own.
pub fn Model.check_motion_into(self, motion: kalman.Motion?, index: Int) -> Motion<T>
    fails Invalid {
  claim if succeeds { is_sound_own_motion(motion, @size()) }
  claim if fails Invalid(invalid) and is_sound_own_motion(motion, @size()) {
    is_about_covariance(invalid.fault)
  }

  claim if succeeds { result.offset.size == @size() }

  size = @size()
  if motion is some(own) { return check_motion(own, size, "record[{index}].motion") }
  if index > 0 { return @motion }

  // The start already describes the first step.
  Motion {
    transition: Matrix.identity(size),
    offset: List.filled(size, T.of(0.0)),
    noise_root: Matrix.zero(size, 0),
  }
}

// Checks the reading at this position in the step at this index.
pub fn Model.check_reading(self, reading: kalman.Reading, index: Int, position: Int) -> Reading<T>
    fails Invalid {
  claim if succeeds {
    @sensors.has(reading.sensor) and result.sensor.observation.width == @size()
  }

  claim succeeds == @takes(reading)
  claim if succeeds { identical(@checked(reading), result) }
  claim if succeeds { @has_threshold(reading.sensor, result.sensor.reject_below) }

  if @checked(reading) is some(checked) { return checked }
  field = "record[{index}].readings[{position}]"
  sensor = @sensors.get(reading.sensor)
    else fail Invalid { field: "{field}.sensor", fault: :unknown_sensor(reading.sensor) }

  fail Invalid { field: "{field}.values", fault: :wrong_size(sensor.observation.height) }
}

// Returns none if the reading fits no sensor.
pub fn Model.checked(self, reading: kalman.Reading) -> Reading<T>? {
  claim if result is some(checked) { checked.sensor.observation.width == @size() }

  sensor = try @sensors.get(reading.sensor)
  if reading.values.size != sensor.observation.height { return none }
  sensor.reading_of(reading.values)
}

fn Sensor.reading_of(self, values: [F64?]) -> Reading<T> {
  require values.size == @observation.height
  claim result.sensor.observation.width == @observation.width
  claim identical(result.sensor.reject_below, @reject_below)

  is_present = values.map(value => value is not none)
  (present, sensor) = (values.filter_map(value => value), @narrowed(is_present))
  gist = Gist.of(sensor.observation, sensor.noise, present)
  Reading { is_present, values: present, sensor, gist }
}

// Returns a sensor that has only some of this one's values.
fn Sensor.narrowed(self, is_kept: [Bool]) -> Sensor<T> {
  require is_kept.size == @observation.height

  Sensor {
    observation: @observation.rows_where(is_kept),
    noise: @noise.narrowed(is_kept),
    reject_below: @reject_below,
  }
}

fn check_motion<T: Real>(motion: kalman.Motion, size: Size, field: Str) -> Motion<T> {
  claim if succeeds { is_sound_motion(motion, size) }
  claim if fails Invalid(invalid) and is_sound_motion(motion, size) {
    is_about_covariance(invalid.fault)
  }

  claim if succeeds { result.offset.size == size }

  offset = motion.offset else List.filled(size, 0.0)
  check_vector(offset, size, "{field}.offset")
  Motion {
    transition: check_matrix(motion.transition, size, size, "{field}.transition"),
    offset: widened(offset),
    noise_root: check_covariance(motion.noise, size, "{field}.noise"),
  }
}

fn check_sensor<T: Real>(sensor: kalman.Sensor, size: Size, field: Str) -> Sensor<T> {
  claim if succeeds { is_sound_sensor(sensor, size) }
  claim if fails Invalid(invalid) and is_sound_sensor(sensor, size) {
    is_about_covariance(invalid.fault)
  }

  claim if succeeds { result.observation.height == sensor.observation.size }
  claim if succeeds { result.observation.width == size }
  claim if succeeds { identical(result.reject_below, sensor.reject_below) }

  count = sensor.observation.size
  observation = check_matrix<T>(sensor.observation, count, size, "{field}.observation")
  noise = check_noise<T>(sensor.noise, count, "{field}.noise")
  if not (0.0 <= sensor.reject_below <= 1.0) {
    fail Invalid { field: "{field}.reject_below", fault: :not_probability }
  }

  Sensor { observation, noise, reject_below: sensor.reject_below }
}

// No value may be exact. Two exact readings could contradict each other, and then there would be no
// estimate.
fn check_noise<T: Real>(rows: [List<F64>], size: Size, field: Str) -> Noise<T> {
  claim if succeeds { is_matrix(rows, size, size) }
  claim if fails Invalid(invalid) and is_matrix(rows, size, size) {
    is_about_covariance(invalid.fault)
  }

  claim if succeeds { result.size() == size }

  check_rows(rows, size, size, field)
  if any i, row in rows {
    any j, cell in row { cell != 0.0 and i != j }
  } {
    root = check_covariance<T>(rows, size, field)
    if root.width < size { fail Invalid { field, fault: :noiseless } }
    return :related(root.lower_root())
  }

  variances = List.filled_by(size, i => rows[i][i])
  if variances.any(variance => variance < 0.0) { fail Invalid { field, fault: :not_semidefinite } }
  if variances.has(0.0) { fail Invalid { field, fault: :noiseless } }
  :independent(variances.map(variance => T.of(variance).square_root()))
}

fn check_vector(vector: [F64], size: Size, field: Str) {
  claim succeeds == is_vector(vector, size)

  if vector.size != size { fail Invalid { field, fault: :wrong_size(size) } }
  if not vector.all(cell => cell.is_finite()) { fail Invalid { field, fault: :not_finite } }
}

fn check_rows(rows: [List<F64>], height: Size, width: Size, field: Str) {
  claim succeeds == is_matrix(rows, height, width)

  if rows.size != height or not rows.all(row => row.size == width) {
    fail Invalid { field, fault: :wrong_shape(height, width) }
  }

  for row in rows { check_vector(row, width, field) }
}

fn check_matrix<T: Real>(rows: [List<F64>], height: Size, width: Size, field: Str) -> Matrix<T> {
  claim succeeds == is_matrix(rows, height, width)
  claim if succeeds { result.height == height and result.width == width }

  check_rows(rows, height, width, field)
  Matrix<T>.of_rows(rows, width)
}

// Returns the covariance's root.
fn check_covariance<T: Real>(rows: [List<F64>], size: Size, field: Str) -> Matrix<T> {
  claim if succeeds { is_matrix(rows, size, size) }
  claim if fails Invalid(invalid) and is_matrix(rows, size, size) {
    is_about_covariance(invalid.fault)
  }

  claim if succeeds { result.height == size }

  matrix = check_matrix<T>(rows, size, size, field)
  if not covariance.is_symmetric(matrix) { fail Invalid { field, fault: :not_symmetric } }
  covariance.root(matrix) else fail Invalid { field, fault: :not_semidefinite }
}

pub spec fn Model.has_threshold(self, name: Str, reject_below: F64) -> Bool {
  @sensors.get(name) is some(sensor) and identical(sensor.reject_below, reject_below)
}

pub spec fn Model.takes(self, reading: kalman.Reading) -> Bool {
  @sensors.get(reading.sensor) is some(sensor) and sensor.observation.height == reading.values.size
}

pub spec fn Model.takes_all(self, record: [kalman.Step]) -> Bool {
  every step in record {
    is_sound_own_motion(step.motion, @start.mean.size)
      and every reading in step.readings { @takes(reading) }
  }
}
