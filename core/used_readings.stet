// Cuts a call down to its used readings, with every gate open, so that another run takes in just
// those. The whole record's estimates come from such a run, and so do either judge's signals.
import ../kalman { Model, Reading, Sensor, Step, Surprise, count_from, steps_read, surprise_of }

pub fn with_open_gates(model: Model) -> Model {
  claim is_open(result, model)

  Model { ..model, sensors: model.sensors.map(sensor => Sensor { ..sensor, reject_below: 0.0 }) }
}

pub fn used_only(record: [Step], surprises: Map<Text, List<Surprise>>) -> List<Step> {
  proved require has_each_reading(record, surprises)
  claim is_used_part(result, record, surprises)

  var steps = List<Step>()
  for index, flags in used_flags(record, surprises) {
    invariant steps.size == index
      and every at, step in steps { is_used_step(step, record, surprises, at) }

    var readings = List<Reading>()
    for position, reading in record[index].readings {
      invariant identical(readings[..], used_readings(record, surprises, index, position))

      if flags[position] { readings.push(reading) }
    }

    steps.push(Step { readings, motion: record[index].motion })
  }

  steps
}

// Returns whether each reading of each step is marked used.
pub fn used_flags(record: [Step], surprises: Map<Text, List<Surprise>>) -> List<List<Bool>> {
  proved require has_each_reading(record, surprises)
  claim result.size == record.size and are_flags(result, record, surprises)

  var flags = List<List<Bool>>(), counts = Map<Text, Int>()
  for index, step in record {
    invariant flags.size == index and are_flags(flags, record, surprises)
    invariant every name: Text {
      (counts.get(name) else 0) == steps_read(name, record[..index]).size
    }

    var own = List<Bool>()
    for position, reading in step.readings {
      invariant own.size == position
        and every at, flag in own { flag == is_marked_used(record, surprises, index, at) }
      invariant every name: Text {
        (counts.get(name) else 0)
          == steps_read(name, record[..index]).size + count_from(name, step.readings[..position])
      }

      proof none_unread(reading.sensor, record, index + 1)
      seen = counts.get(reading.sensor) else 0
      own.push(surprises[reading.sensor][seen].verdict == :used)
      counts[reading.sensor] = seen + 1
    }

    flags.push(own)
  }

  flags
}

// A sensor has no more readings in the first few steps than in all of them.
proof fn none_unread(name: Str, record: [Step], count: Int) {
  require 0 <= count <= record.size <= Size.largest()
  decreases record.size
  claim steps_read(name, record[..count]).size <= steps_read(name, record).size

  if count < record.size { none_unread(name, record[..record.size - 1], count) }
}

// The claims are written in these terms.

pub spec fn has_each_reading(record: [Step], surprises: Map<Text, List<Surprise>>) -> Bool {
  (every step in record {
    every reading in step.readings { surprises.has(reading.sensor) }
  })
    and every name, history in surprises {
      history.map(surprise => surprise.step) == steps_read(name, record)
    }
}

// Whether it's the same model, but for thresholds of 0.
pub spec fn is_open(open: Model, model: Model) -> Bool {
  identical(open.start, model.start)
    and identical(open.motion, model.motion)
    and open.sensors.size == model.sensors.size
    and every at, sensor in model.sensors {
      identical(open.sensors[at], Sensor { ..sensor, reject_below: 0.0 })
    }
}

// Whether these are the record's steps, with just the readings that are marked used.
pub spec fn is_used_part(
  steps: [Step],
  record: [Step],
  surprises: Map<Text, List<Surprise>>,
) -> Bool {
  steps.size == record.size
    and every index, step in steps { is_used_step(step, record, surprises, index) }
}

spec fn is_used_step(
  step: Step,
  record: [Step],
  surprises: Map<Text, List<Surprise>>,
  index: Int,
) -> Bool {
  record.get(index) is some(whole)
    and identical(step.motion, whole.motion)
    and identical(step.readings[..], used_readings(record, surprises, index, whole.readings.size))
}

// Those that are marked used, of the first few readings of the step at this index.
spec fn used_readings(
  record: [Step],
  surprises: Map<Text, List<Surprise>>,
  index: Int,
  count: Int,
) -> [Reading] {
  decreases max(count, 0)
  claim every kept in result {
    record.get(index) is some(step) and any reading in step.readings { identical(reading, kept) }
  }

  whole = record.get(index) else return []
  last = whole.readings.get(count - 1) else return []
  earlier = used_readings(record, surprises, index, count - 1)
  if is_marked_used(record, surprises, index, count - 1) { earlier + [last] } else { earlier }
}

spec fn are_flags(
  flags: [List<Bool>],
  record: [Step],
  surprises: Map<Text, List<Surprise>>,
) -> Bool {
  every index, own in flags {
    record.get(index) is some(step)
      and own.size == step.readings.size
      and every position, flag in own { flag == is_marked_used(record, surprises, index, position) }
  }
}

spec fn is_marked_used(
  record: [Step],
  surprises: Map<Text, List<Surprise>>,
  index: Int,
  position: Int,
) -> Bool {
  surprise_of(surprises, record, index, position) is some(surprise) and surprise.verdict == :used
}
