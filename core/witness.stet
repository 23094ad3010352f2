// Lays out a record as a row of readings, for judging each one by all the others.
import ../kalman { Invalid, Step, count_from, steps_read }
import ./belief { State }
import ./checked { Model, Motion, Reading }
import ./chi_square { length_with }
import ./evidence { Evidence }
import ./real { Real }
import ./well_formed { is_about_covariance }

// A reading, and the motions that lead to it from the one before.
pub data Witness<T: Real> {
  sensor: Text,
  step: Size,
  motions: List<Motion<T>>,
  reading: Reading<T>,
  evidence: Evidence<T>,
  // The distance past which it's implausible.
  gate: F64,
}

// Returns all the record's readings, in order.
pub fn witnesses_of<T: Real>(model: Model<T>, record: [Step]) -> List<Witness<T>> {
  claim if succeeds {
    model.takes_all(record) and result.size == reading_count(record)
  }

  claim if fails Invalid(invalid) and model.takes_all(record) { is_about_covariance(invalid.fault) }
  claim if succeeds { all_fit(result, model.size()) and all_belong(result, model) }
  claim if succeeds {
    every name: Text { steps_heard(name, result) == steps_read(name, record) }
  }

  var witnesses = List<Witness<T>>(), motions = List<Motion<T>>(), gates = Map<(u64, Int), F64>()
  for index, step in record {
    invariant model.takes_all(record[..index]) and witnesses.size == reading_count(record[..index])
    invariant every motion in motions { motion.offset.size == model.size() }

    motions.push(model.check_motion_into(step.motion, index))
    for position, given in step.readings {
      invariant every earlier in step.readings[..position] { model.takes(earlier) }
      invariant witnesses.size == reading_count(record[..index]) + position
      invariant all_fit(witnesses, model.size()) and all_belong(witnesses, model)
      invariant every name: Text {
        steps_heard(name, witnesses)
          == steps_read(name, record[..index])
            + List.filled(count_from(name, step.readings[..position]), index)
      }

      reading = model.check_reading(given, index, position)
      (chance, count) = (reading.sensor.reject_below, reading.values.size)
      witnesses.push(Witness {
        sensor: given.sensor,
        step: index,
        motions: replace(edit motions, []),
        evidence: Evidence.of(reading),
        gate: gates.get_or_insert_by((chance.bits(), count), () => length_with(chance, count)),
        reading,
      })
    }
  }

  witnesses
}

pub fn Witness.is_finite(self) -> Bool { @reading.values.all(value => value.is_finite()) }

pub fn Witness.reached_from(self, take previous: State<T>) -> State<T> {
  proved require @fits(previous.mean.size)
  claim result.mean.size == old previous.mean.size

  for motion in @motions { previous = previous.moved(motion) }
  previous
}

// The claims are written in these terms.

pub spec fn reading_count(record: [Step]) -> Int { record.sum(step => step.readings.size) }

// Whether it's about a state that has this many components.
pub spec fn Witness.fits(self, size: Int) -> Bool {
  @evidence.size() == size
    and @reading.sensor.observation.width == size
    and every motion in @motions { motion.offset.size == size }
}

pub spec fn all_fit<T: Real>(witnesses: [Witness<T>], size: Int) -> Bool {
  every witness in witnesses { witness.fits(size) }
}

// Whether each one's sensor is the model's, with its threshold.
pub spec fn all_belong<T: Real>(witnesses: [Witness<T>], model: Model<T>) -> Bool {
  every witness in witnesses {
    model.has_threshold(witness.sensor, witness.reading.sensor.reject_below)
  }
}

// The step of each of a sensor's witnesses.
pub spec fn steps_heard<T: Real>(name: Str, witnesses: [Witness<T>]) -> [Int] {
  last = witnesses.last() else return []
  earlier = steps_heard(name, witnesses[..witnesses.size - 1])
  if last.sensor == name { earlier + [last.step] } else { earlier }
}
