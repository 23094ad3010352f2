// Each check makes a call, and holds all that's promised of it against the reference.
import kalman { Judge, Model, Reading, Reconstruction, Step, Surprise, smooth }
import ../reference { Answer, Miss, gate_of, review, sensor_of, signals, solve, solve_long }
import ./accuracy { keeps_exact, never_widens, residual_miss, worst_miss }
import ./trial { Trial }

// Checks the default judge on a record of up to a dozen steps or so.
pub fn check_short(drawn: Trial) {
  Trial { model, record } = drawn
  (found, wanted) = (smooth(model, record), solve(model, record))
  check_run(record, found, wanted)
  expect keeps_exact(found.filtered + found.smoothed, wanted.filtered + wanted.smoothed)

  // A rejected reading has no effect, not even on how many digits are used.
  again = smooth(model, thinned(record, found, 0))
  expect again.filtered == found.filtered and again.smoothed == found.smoothed
}

// Checks the default judge on a record of any length.
pub fn check_long(drawn: Trial) {
  Trial { model, record } = drawn
  check_run(record, smooth(model, record), solve_long(model, record))
}

fn check_run(record: [Step], found: Reconstruction, wanted: Answer) {
  check_numbers(record, found, wanted)
  expect used_flags(record, found) == wanted.misses.map(miss => miss.is_used)
}

// Checks the judging by the whole record, of readings whose values are finite.
pub fn check_whole(model: Model, record: [Step]) {
  found = smooth(model, record, :whole_record)
  readings = record.flat_map(step => step.readings)
  expect found.surprises.keys() == model.sensors.map(sensor => sensor.name)
  expect found.surprises.values().sum(history => history.size) == readings.size

  is_used = used_flags(record, found)
  (wanted, misfit) = review(model, record, is_used)
  check_numbers(record, found, wanted)
  for at, miss in wanted.misses {
    gate = gate_at(model, readings[at], miss)
    expect is_used[at] == miss.is_used or miss.distance.is_near(gate, 0.001)
  }

  // A reading that stands at its gate leaves it open whether they all agree.
  if is_used.all(each => each) { return }
  misses = review(model, record, List.filled(readings.size, true)).0.misses
  expect any at, miss in misses { miss.distance > gate_at(model, readings[at], miss) - 0.001 }

  usual_misfit = review(model, record, used_flags(record, smooth(model, record))).1
  expect misfit <= usual_misfit * (1.0 + 1e-9) + 1e-6

  if any at, miss in wanted.misses {
    miss.distance.is_near(gate_at(model, readings[at], miss), 0.001)
  } {
    return
  }

  rest = thinned(record, found, 0)
  again = smooth(model, rest, :whole_record)
  expect used_flags(rest, again).all(each => each)
  expect worst_miss(again.filtered, wanted.filtered) <= 1.0
  expect worst_miss(again.smoothed, wanted.smoothed) <= 1.0
}

fn gate_at(model: Model, reading: Reading, miss: Miss) -> F64 {
  gate_of(sensor_of(model, reading), miss.present.size)
}

// Names every sensor, and checks all that's promised of the answer.
pub fn check_signals(model: Model, record: [Step], judge: Judge) {
  found = smooth(model, record, judge, all_names(model))
  expect Reconstruction { ..found, signals: Map() } == smooth(model, record, judge)
  for name, wanted in signals(model, record, used_flags(record, found)) {
    signal = found.signals[name]
    expect worst_miss(signal.filtered, wanted.filtered) <= 1.0
    expect worst_miss(signal.smoothed, wanted.smoothed) <= 1.0
    expect every step, after in signal.smoothed {
      every i in 0..after.mean.size {
        0.0 <= after.variance(i) <= signal.filtered[step].variance(i)
      }
    }
  }
}

// Checks each estimate and each surprise, apart from its verdict.
fn check_numbers(record: [Step], found: Reconstruction, wanted: Answer) {
  expect worst_miss(found.filtered, wanted.filtered) <= 1.0
  expect worst_miss(found.smoothed, wanted.smoothed) <= 1.0
  expect never_widens(found)
  for at, surprise in in_order(record, found) { check_surprise(surprise, wanted.misses[at]) }
}

fn check_surprise(surprise: Surprise, miss: Miss) {
  expect surprise.step == miss.step
  expect surprise.distance.is_near(miss.distance, max(miss.distance, 1.0) / 1000.0)
  expect surprise.residuals.count(residual => residual is not none) == miss.present.size
  expect surprise.deviations.count(deviation => deviation is not none) == miss.present.size
  for i, place in miss.present {
    expect surprise.residuals[place] is some(residual)
      and surprise.deviations[place] is some(deviation)
      and residual_miss((residual, deviation), miss.residuals[i], miss.covariance[i][i].sqrt())
        <= 1.0
  }
}

pub fn all_names(model: Model) -> List<Text> { model.sensors.map(sensor => sensor.name) }

// Returns the surprises in the order of the record's readings.
pub fn in_order(record: [Step], found: Reconstruction) -> List<Surprise> {
  var surprises = List<Surprise>(), seen = Map<Text, Int>()
  for step in record {
    for reading in step.readings {
      surprises.push(found.surprises[reading.sensor][seen.get(reading.sensor) else 0])
      seen.increment(reading.sensor)
    }
  }

  surprises
}

pub fn used_flags(record: [Step], found: Reconstruction) -> List<Bool> {
  in_order(record, found).map(surprise => surprise.verdict == :used)
}

// Leaves out each rejected reading, unless its bit in `picks` is set.
pub fn thinned(record: [Step], found: Reconstruction, picks: u32) -> List<Step> {
  var steps = record.map(step => Step { ..step, readings: [] }), seen = Map<Text, Int>(), bit = 0
  for index, step in record {
    for reading in step.readings {
      verdict = found.surprises[reading.sensor][seen.get(reading.sensor) else 0].verdict
      if verdict == :used or (bit < 32 and (picks >> bit) % 2 == 1) {
        steps[index].readings.push(reading)
      }

      seen.increment(reading.sensor)
      bit += 1
    }
  }

  steps
}
