// A slow, plain version of the package, which shares none of its arithmetic. It has no passes and
// no roots. It keeps one Gaussian over the states of all the steps, and conditions that on each
// reading by the textbook formula, with so many digits that rounding plays no part.
import kalman { Estimate, Model, Motion, Reading, Rows, Sensor, Signal, Step }
import math { pi }
import ./exact { Exact }

pub data Answer { smoothed: List<Estimate>, filtered: List<Estimate>, misses: List<Miss> }

pub data Miss {
  sensor: Text,
  step: Int,
  is_used: Bool,
  // Which of the sensor's values the reading has. The rest of this record is about those alone.
  present: List<Int>,
  residuals: List<F64>,
  covariance: Rows,
  distance: F64,
  chance: F64,
}

type Table = List<List<Exact>>

data Joint { mean: List<Exact>, covariance: Table }

// A reading's residuals, their covariance, and their covariance with all the states.
data Innovation { present: List<Int>, residuals: List<Exact>, covariance: Table, seen: Table }

pub fn solve(model: Model, record: [Step]) -> Answer {
  size = model.start.mean.size
  var joint = Joint {
    mean: exact(model.start.mean),
    covariance: exact_rows(model.start.covariance),
  }

  var filtered = List<Estimate>(), misses = List<Miss>()
  for index, step in record {
    if index > 0 {
      joint = extended(joint, step.motion else model.motion)
    } else if step.motion is some(motion) {
      joint = part(extended(joint, motion), size, size)
    }

    predicted = joint
    for reading in step.readings {
      sensor = sensor_of(model, reading)
      miss = miss_of(innovation_of(predicted, sensor, reading), sensor, index)
      if miss.is_used {
        joint = conditioned(joint, innovation_of(joint, sensor, reading))
      }

      misses.push(miss)
    }

    filtered.push(rounded(part(joint, index * size, size)))
  }

  smoothed = List.filled_by(record.size, index => rounded(part(joint, index * size, size)))
  Answer { smoothed, filtered, misses }
}

// What the backward pass of `solve_long` has to undo, in the order that it was done.
type Event = moved(Table) | updated(Update) | ended(Joint)

// With H for the rows that the sensor saw, S for the residuals' covariance and K for the gain,
// these are H' S^-1 residuals, H' S^-1 H and I - K H.
data Update { pull: List<Exact>, information: Table, kept: Table }

// Gives the same answer in a time that grows in step with the record. It keeps only the latest
// state, and then smooths by the Bryson-Frazier formulas, which invert no state's covariance.
pub fn solve_long(model: Model, record: [Step]) -> Answer { solution_of(model, record).answer }

// `states` are the smoothed ones and `filtered` the others, with all their digits. `square` is the
// squared Mahalanobis distance of all the used readings together.
data Solution { answer: Answer, states: List<Joint>, filtered: List<Joint>, square: F64 }

fn solution_of(model: Model, record: [Step]) -> Solution {
  size = model.start.mean.size
  var state = Joint {
    mean: exact(model.start.mean),
    covariance: exact_rows(model.start.covariance),
  }

  var filtered = List<Joint>(), misses = List<Miss>(), events = List<Event>(), square = 0.0
  for index, step in record {
    if index > 0 or step.motion is not none {
      motion = step.motion else model.motion
      state = part(extended(state, motion), size, size)
      events.push(:moved(exact_rows(motion.transition)))
    }

    predicted = state
    for reading in step.readings {
      sensor = sensor_of(model, reading)
      miss = miss_of(innovation_of(predicted, sensor, reading), sensor, index)
      if miss.is_used and not miss.present.is_empty() {
        innovation = innovation_of(state, sensor, reading)
        events.push(:updated(update_of(innovation, sensor)))
        square += miss_of(innovation, sensor, index).distance.powi(2)
        state = conditioned(state, innovation)
      }

      misses.push(miss)
    }

    events.push(:ended(state))
    filtered.push(state)
  }

  states = in_hindsight(events, size)
  Solution {
    answer: Answer {
      smoothed: states.map(each => rounded(each)),
      filtered: filtered.map(each => rounded(each)),
      misses,
    },
    states,
    filtered,
    square,
  }
}

// Given a verdict for each reading, solves the record with just the used ones.
fn solution_given(model: Model, record: [Step], is_used: [Bool]) -> Solution {
  var open = copy model, used = record.map(step => Step { ..step, readings: [] })
  for edit sensor in open.sensors { sensor.reject_below = 0.0 }
  for at, (index, reading) in places_of(record) {
    if is_used[at] { used[index].readings.push(reading) }
  }

  solution_of(open, used)
}

// Returns each reading, with the index of its step.
fn places_of(record: [Step]) -> List<(Int, Reading)> {
  var places = List<(Int, Reading)>()
  for index, step in record {
    for reading in step.readings { places.push((index, reading)) }
  }

  places
}

// Given a verdict for each reading, returns every sensor's observation times each state.
pub fn signals(model: Model, record: [Step], is_used: [Bool]) -> Map<Text, Signal> {
  Solution { states, filtered, .. } = solution_given(model, record, is_used)
  Map.of(
    model.sensors,
    sensor => (
      sensor.name,
      Signal {
        smoothed: states.map(state => seen_by(sensor, state)),
        filtered: filtered.map(state => seen_by(sensor, state)),
      },
    ),
  )
}

fn seen_by(sensor: Sensor, state: Joint) -> Estimate {
  sight = exact_rows(sensor.observation)
  rounded(Joint {
    mean: applied(sight, state.mean),
    covariance: around(state.covariance, transposed(sight)),
  })
}

// Given a verdict for each reading, returns the estimates that the used ones give, with each
// reading's miss from the other used ones, and then the misfit. All the values have to be finite.
pub fn review(model: Model, record: [Step], is_used: [Bool]) -> (Answer, F64) {
  Solution { answer, states, square, .. } = solution_given(model, record, is_used)
  var misses = List<Miss>(), misfit = square
  for at, (index, reading) in places_of(record) {
    sensor = sensor_of(model, reading)
    innovation = innovation_of(states[index], sensor, reading)
    if is_used[at] {
      misses.push(miss_of(taken_out(innovation, sensor), sensor, index))
    } else {
      misses.push(miss_of(innovation, sensor, index))
      misfit += gate_of(sensor, innovation.present.size).powi(2)
    }
  }

  (Answer { ..answer, misses }, misfit)
}

// Undoes a reading's own pull on the smoothed state. With R for its noise and P for the covariance
// of what the state says it should be, its residuals' covariance is then R (R - P)^-1 R.
fn taken_out(innovation: Innovation, sensor: Sensor) -> Innovation {
  Innovation { present, residuals, covariance, .. } = innovation
  count = present.size
  if count == 0 { return innovation }
  noise = table_of(count, count, (i, j) => Exact.of(sensor.noise[present[i]][present[j]]))
  rest = table_of(count, count, (i, j) => noise[i][j].plus(noise[i][j]).minus(covariance[i][j]))
  growth = product(noise, inverse(rest))
  Innovation {
    ..innovation,
    residuals: applied(growth, residuals),
    covariance: product(growth, noise),
  }
}

// The distance at which a reading of this many values stops being plausible.
pub fn gate_of(sensor: Sensor, count: Size) -> F64 {
  if count == 0 or sensor.reject_below == 0.0 { return F64.infinity() }
  var gate = 0.0
  for power in reverse -50..6 {
    further = gate + F64(2).powi(power)
    if chance_of(further, count) >= sensor.reject_below { gate = further }
  }

  gate
}

fn update_of(innovation: Innovation, sensor: Sensor) -> Update {
  sight = innovation.present.map(i => exact(sensor.observation[i]))
  weighted = product(inverse(innovation.covariance), sight)
  taken = product(transposed(innovation.seen), weighted)
  Update {
    pull: applied(transposed(weighted), innovation.residuals),
    information: product(transposed(sight), weighted),
    kept: table_of(taken.size, taken.size, (i, j) => {
      Exact.of(if i == j { 1.0 } else { 0.0 }).minus(taken[i][j])
    }),
  }
}

// `pull` and `information` sum up what the later readings say about the state.
fn in_hindsight(events: [Event], size: Size) -> List<Joint> {
  var pull = exact(List.filled(size, 0.0)), smoothed = List<Joint>()
  var information = List.filled(size, pull)
  for event in reverse events {
    match event {
      :moved(transition) => {
        pull = applied(transposed(transition), pull)
        information = around(information, transition)
      }
      :updated(update) => {
        (later_pull, later) =
          (applied(transposed(update.kept), pull), around(information, update.kept))
        pull = List.filled_by(size, i => later_pull[i].plus(update.pull[i]))
        information = table_of(size, size, (i, j) => later[i][j].plus(update.information[i][j]))
      }
      :ended(Joint { mean, covariance }) => {
        learned = around(information, covariance)
        smoothed.push(Joint {
          mean: List.filled_by(size, i => mean[i].plus(dot(covariance[i], pull))),
          covariance: table_of(size, size, (i, j) => covariance[i][j].minus(learned[i][j])),
        })
      }
    }
  }

  smoothed.reversed()
}

pub fn sensor_of(model: Model, reading: Reading) -> Sensor {
  model.sensors.first_where(sensor => sensor.name == reading.sensor) else panic("no such sensor")
}

// Adds the next step's state to the joint distribution.
fn extended(joint: Joint, motion: Motion) -> Joint {
  (known, size) = (joint.mean.size, motion.transition.size)
  transition = exact_rows(motion.transition)
  offset = exact(motion.offset else List.filled(size, 0.0))
  with_earlier = transition.map(row => joint.covariance.map(column => of_last_state(row, column)))
  Joint {
    mean: joint.mean
      + List.filled_by(size, i => of_last_state(transition[i], joint.mean).plus(offset[i])),
    covariance: table_of(known + size, known + size, (i, j) => {
      (later, earlier) = (max(i, j) - known, min(i, j))
      if later < 0 {
        joint.covariance[i][j]
      } else if earlier < known {
        with_earlier[later][earlier]
      } else {
        of_last_state(transition[earlier - known], with_earlier[later])
          .plus(Exact.of(motion.noise[later][earlier - known]))
      }
    }),
  }
}

fn innovation_of(joint: Joint, sensor: Sensor, reading: Reading) -> Innovation {
  var present = List<Int>(), values = List<Exact>()
  for i, value in reading.values {
    if value is some(number) {
      present.push(i)
      values.push(Exact.of(number))
    }
  }

  count = present.size
  sight = present.map(i => exact(sensor.observation[i]))
  seen = sight.map(row => joint.covariance.map(column => of_last_state(row, column)))
  Innovation {
    residuals: List.filled_by(count, i => values[i].minus(of_last_state(sight[i], joint.mean))),
    covariance: table_of(count, count, (i, j) => {
      of_last_state(sight[i], seen[j]).plus(Exact.of(sensor.noise[present[i]][present[j]]))
    }),
    present,
    seen,
  }
}

fn miss_of(innovation: Innovation, sensor: Sensor, step: Int) -> Miss {
  Innovation { present, residuals, covariance, .. } = innovation
  distance = dot(residuals, applied(inverse(covariance), residuals)).float().sqrt()
  chance = chance_of(distance, present.size)
  Miss {
    sensor: sensor.name,
    step,
    is_used: chance >= sensor.reject_below,
    present,
    residuals: floats(residuals),
    covariance: covariance.map(row => floats(row)),
    distance,
    chance,
  }
}

// The chance that a sound reading of up to a few dozen values is at least this far off, in closed
// form.
fn chance_of(distance: F64, count: Size) -> F64 {
  if count == 0 { return 1.0 }
  (tails, bell) = ((distance / F64(2).sqrt()).erfc(), (-distance * distance / 2.0).exp())
  var (chance, term) = if count % 2 == 0 {
    (0.0, bell)
  } else {
    (tails, (2.0 / pi).sqrt() * distance * bell)
  }

  for values in 2 + count % 2..=count by 2 {
    chance += term
    term = term * distance * distance / F64(values)
  }

  chance
}

fn conditioned(joint: Joint, innovation: Innovation) -> Joint {
  size = joint.mean.size
  weights = inverse(innovation.covariance)
  seen = table_of(size, innovation.present.size, (i, j) => innovation.seen[j][i])
  gain = seen.map(row => applied(weights, row))
  Joint {
    mean: List.filled_by(size, i => joint.mean[i].plus(dot(gain[i], innovation.residuals))),
    covariance: table_of(size, size, (i, j) => joint.covariance[i][j].minus(dot(gain[i], seen[j]))),
  }
}

// Applies one row of a map of a single state to the last of all the states.
fn of_last_state(row: [Exact], states: [Exact]) -> Exact { dot(row, states.last_items(row.size)) }

fn part(joint: Joint, from: Size, size: Size) -> Joint {
  Joint {
    mean: copy joint.mean[from..from + size],
    covariance: table_of(size, size, (i, j) => joint.covariance[from + i][from + j]),
  }
}

fn rounded(joint: Joint) -> Estimate {
  Estimate { mean: floats(joint.mean), covariance: joint.covariance.map(row => floats(row)) }
}

fn floats(numbers: [Exact]) -> List<F64> { numbers.map(number => number.float()) }

fn exact(numbers: [F64]) -> List<Exact> { numbers.map(number => Exact.of(number)) }

fn exact_rows(rows: Rows) -> Table { rows.map(row => exact(row)) }

pub fn table_of<T: Owned>(height: Size, width: Size, cell: fn(Int, Int) -> T) -> List<List<T>> {
  List.filled_by(height, i => List.filled_by(width, j => cell(i, j)))
}

fn applied(rows: Table, vector: [Exact]) -> List<Exact> { rows.map(row => dot(row, vector)) }

fn transposed(rows: Table) -> Table { table_of(rows[0].size, rows.size, (i, j) => rows[j][i]) }

fn product(left: Table, right: Table) -> Table {
  columns = transposed(right)
  left.map(row => applied(columns, row))
}

// Returns outer' * inner * outer.
fn around(inner: Table, outer: Table) -> Table { product(transposed(outer), product(inner, outer)) }

fn dot(left: [Exact], right: [Exact]) -> Exact {
  var total = Exact.of(0.0)
  for i, cell in left { total = total.plus(cell.times(right[i])) }
  total
}

// Gauss-Jordan elimination, which needs no pivoting on a positive definite matrix.
fn inverse(rows: Table) -> Table {
  size = rows.size
  var work = table_of(size, 2 * size, (i, j) => {
    if j < size {
      rows[i][j]
    } else {
      Exact.of(if j - size == i { 1.0 } else { 0.0 })
    }
  })

  for pivot in 0..size {
    unit = work[pivot].map(cell => cell.over(work[pivot][pivot]))
    work = table_of(size, 2 * size, (i, j) => {
      if i == pivot { unit[j] } else { work[i][j].minus(work[i][pivot].times(unit[j])) }
    })
  }

  work.map(row => copy row[size..])
}
