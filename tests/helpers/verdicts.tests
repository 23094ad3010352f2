// Holds a call that judges by the whole record against the reference.
import kalman { Model, Reading, Reconstruction, Step, Surprise, smooth }
import ../reference { Miss, gate_of, review, sensor_of }
import ./accuracy { never_widens, worst_miss }
import ./samples { thinned }

// Returns the surprises in the order of the record's readings.
pub fn in_order(record: [Step], found: Reconstruction) -> List<Surprise> {
  var surprises = List<Surprise>(), seen = Map<Text, Int>()
  for step in record {
    for reading in step.readings {
      surprises.push(found.surprises[reading.sensor][seen.get(reading.sensor) else 0])
      seen.increment(reading.sensor)
    }
  }

  surprises
}

pub fn used_flags(record: [Step], found: Reconstruction) -> List<Bool> {
  in_order(record, found).map(surprise => surprise.verdict == :used)
}

// Checks all that's promised of a record whose values are finite.
pub fn check_whole(model: Model, record: [Step]) {
  found = smooth(model, record, :whole_record)
  (readings, surprises) = (record.flat_map(step => step.readings), in_order(record, found))
  expect found.surprises.keys() == model.sensors.map(sensor => sensor.name)
  expect found.surprises.values().sum(history => history.size) == readings.size

  is_used = used_flags(record, found)
  (wanted, misfit) = review(model, record, is_used)
  expect worst_miss(found.filtered, wanted.filtered) <= 1.0
  expect worst_miss(found.smoothed, wanted.smoothed) <= 1.0
  expect never_widens(found)

  for at, miss in wanted.misses {
    check_surprise(surprises[at], miss)
    gate = gate_at(model, readings[at], miss)
    expect is_used[at] == miss.is_used or miss.distance.is_near(gate, 0.001)
  }

  // A reading that stands at its gate leaves it open whether they all agree.
  if is_used.all(each => each) { return }
  misses = review(model, record, List.filled(readings.size, true)).0.misses
  expect any at, miss in misses { miss.distance > gate_at(model, readings[at], miss) - 0.001 }

  usual_misfit = review(model, record, used_flags(record, smooth(model, record))).1
  expect misfit <= usual_misfit * (1.0 + 1e-9) + 1e-6

  if any at, miss in wanted.misses {
    miss.distance.is_near(gate_at(model, readings[at], miss), 0.001)
  } {
    return
  }

  rest = thinned(record, found, 0)
  again = smooth(model, rest, :whole_record)
  expect used_flags(rest, again).all(each => each)
  expect worst_miss(again.filtered, wanted.filtered) <= 1.0
  expect worst_miss(again.smoothed, wanted.smoothed) <= 1.0
}

fn gate_at(model: Model, reading: Reading, miss: Miss) -> F64 {
  gate_of(sensor_of(model, reading), miss.present.size)
}

// A wild residual is only held to its leading digits.
fn check_surprise(surprise: Surprise, miss: Miss) {
  expect surprise.step == miss.step
  expect surprise.distance.is_near(miss.distance, max(miss.distance, 1.0) / 1000.0)
  expect surprise.residuals.count(residual => residual is not none) == miss.present.size
  expect surprise.deviations.count(deviation => deviation is not none) == miss.present.size
  for i, place in miss.present {
    (residual, deviation) = (miss.residuals[i], miss.covariance[i][i].sqrt())
    expect surprise.residuals[place] is some(found)
      and found.is_near(residual, max(deviation / 1000.0, 1e-12 * residual.abs()))
    expect surprise.deviations[place] is some(stated)
      and stated.is_near(deviation, deviation / 1000.0)
  }
}
