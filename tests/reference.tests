// A slow, plain version of the package, which shares none of its arithmetic. It has no passes and
// no roots. It keeps one Gaussian over the states of all the steps, and conditions that on each
// reading by the textbook formula.
import kalman { Estimate, Model, Motion, Reading, Rows, Sensor, Step }

pub data Answer { smoothed: List<Estimate>, filtered: List<Estimate>, misses: List<Miss> }

pub data Miss {
  sensor: Text,
  step: Int,
  is_used: Bool,
  // Which of the sensor's values the reading has. The rest of this record is about those alone.
  present: List<Int>,
  residuals: List<F64>,
  covariance: Rows,
  distance: F64,
}

// The distance at which a sound reading of 0 to 3 values is left with a chance of 1 in 100.
const limits = [0.0, 2.5758293035489, 3.0348542587703, 3.3682141752187]

// Every sensor has to reject below a chance of 1 in 100.
pub fn solve(model: Model, record: [Step]) -> Answer {
  size = model.start.mean.size
  var joint = copy model.start, filtered = List<Estimate>(), misses = List<Miss>()
  for index, step in record {
    if index > 0 {
      joint = extended(joint, step.motion else model.motion)
    } else if step.motion is some(motion) {
      joint = part(extended(joint, motion), size, size)
    }

    predicted = joint
    for reading in step.readings {
      sensor = model.sensors.first_where(sensor => sensor.name == reading.sensor)
        else panic("no such sensor")

      miss = miss_of(predicted, sensor, reading, index)
      if miss.is_used {
        joint = conditioned(joint, sensor, miss_of(joint, sensor, reading, index))
      }

      misses.push(miss)
    }

    filtered.push(part(joint, index * size, size))
  }

  smoothed = List.filled_by(record.size, index => part(joint, index * size, size))
  Answer { smoothed, filtered, misses }
}

// Adds the next step's state to the joint distribution.
fn extended(joint: Estimate, motion: Motion) -> Estimate {
  known = joint.mean.size
  keep = table_of(known, known, (i, j) => if i == j { 1.0 } else { 0.0 })
  map = keep + of_last_state(motion.transition, known)
  var covariance = product(product(map, joint.covariance), transposed(map))
  for i, row in motion.noise {
    for j, cell in row { covariance[known + i][known + j] += cell }
  }

  var mean = applied(map, joint.mean)
  if motion.offset is some(offset) {
    for i, push in offset { mean[known + i] += push }
  }

  Estimate { mean, covariance }
}

fn miss_of(joint: Estimate, sensor: Sensor, reading: Reading, step: Int) -> Miss {
  var present = List<Int>(), values = List<F64>()
  for i, value in reading.values {
    if value is some(number) {
      present.push(i)
      values.push(number)
    }
  }

  count = present.size
  sight = of_last_state(present.map(i => sensor.observation[i]), joint.mean.size)
  spread = product(product(sight, joint.covariance), transposed(sight))
  covariance = table_of(count, count, (i, j) => spread[i][j] + sensor.noise[present[i]][present[j]])
  expected = applied(sight, joint.mean)
  residuals = List.filled_by(count, i => values[i] - expected[i])
  distance = dot(residuals, applied(inverse(covariance), residuals)).sqrt()
  is_used = distance <= limits[count]
  Miss { sensor: sensor.name, step, is_used, present, residuals, covariance, distance }
}

fn conditioned(joint: Estimate, sensor: Sensor, miss: Miss) -> Estimate {
  if miss.present.is_empty() { return joint }
  size = joint.mean.size
  sight = of_last_state(miss.present.map(i => sensor.observation[i]), size)
  seen = product(sight, joint.covariance)
  gain = product(transposed(seen), inverse(miss.covariance))
  (shift, drop) = (applied(gain, miss.residuals), product(gain, seen))
  Estimate {
    mean: List.filled_by(size, i => joint.mean[i] + shift[i]),
    covariance: table_of(size, size, (i, j) => joint.covariance[i][j] - drop[i][j]),
  }
}

// Widens a map of one state to a map of all of them, which ignores all but the last.
fn of_last_state(rows: Rows, width: Size) -> Rows {
  rows.map(row => List.filled(width - row.size, 0.0) + row)
}

fn part(joint: Estimate, from: Size, size: Size) -> Estimate {
  Estimate {
    mean: copy joint.mean[from..from + size],
    covariance: table_of(size, size, (i, j) => joint.covariance[from + i][from + j]),
  }
}

pub fn table_of(height: Size, width: Size, cell: fn(Int, Int) -> F64) -> Rows {
  List.filled_by(height, i => List.filled_by(width, j => cell(i, j)))
}

pub fn transposed(rows: Rows) -> Rows {
  table_of(rows.first()?.size else 0, rows.size, (i, j) => rows[j][i])
}

pub fn product(left: Rows, right: Rows) -> Rows {
  columns = transposed(right)
  left.map(row => applied(columns, row))
}

fn applied(rows: Rows, vector: [F64]) -> List<F64> { rows.map(row => dot(row, vector)) }

fn dot(left: [F64], right: [F64]) -> F64 {
  var total = 0.0
  for i, cell in left { total += cell * right[i] }
  total
}

// Gauss-Jordan elimination, which needs no pivoting on a positive definite matrix.
fn inverse(rows: Rows) -> Rows {
  size = rows.size
  var work = table_of(size, 2 * size, (i, j) => {
    if j < size { rows[i][j] } else if j - size == i { 1.0 } else { 0.0 }
  })

  for pivot in 0..size {
    unit = work[pivot].map(cell => cell / work[pivot][pivot])
    work = table_of(size, 2 * size, (i, j) => {
      if i == pivot { unit[j] } else { work[i][j] - work[i][pivot] * unit[j] }
    })
  }

  work.map(row => copy row[size..])
}
