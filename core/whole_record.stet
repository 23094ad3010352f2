// Judges each reading by the whole record, and estimates the state from those that are used.
import ../kalman {
  Digits, Model, PrecisionLost, Reconstruction, Sensor, Step, Surprise, smooth_by_earlier_steps,
  smooth_with,
}
import ./checked { check_model }
import ./inquiry { Inquiry, witnesses_of }
import ./long { Long }
import ./pair { Pair }
import ./real { Real }

pub fn reconsider(model: Model, record: [Step]) -> Reconstruction {
  usual = smooth_by_earlier_steps(model, record)
  start = used_flags(record, usual.surprises).flat_map(flags => flags)
  find_with(:f64, model, record, start) catch PrecisionLost(_) {
    find_with(:pair, model, record, start) catch PrecisionLost(_) {
      find_with(:long, model, record, start)
    }
  }
}

// The estimates come from the usual passes, which never see a rejected reading.
pub fn find_with(digits: Digits, model: Model, record: [Step], start: [Bool]) -> Reconstruction {
  surprises = match digits {
    :f64 => inquire<F64>(model, record, start)
    :pair => inquire<Pair>(model, record, start)
    :long => inquire<Long>(model, record, start)
  }

  run = smooth_with(digits, with_open_gates(model), used_only(record, surprises))
  Reconstruction { ..run, surprises }
}

fn inquire<T: Real>(model: Model, record: [Step], start: [Bool]) -> Map<Text, List<Surprise>> {
  checked = check_model<T>(model)
  var inquiry = Inquiry<T>.new(checked, witnesses_of(checked, record), start)
  inquiry.settle()
  inquiry.surprises(checked)
}

fn with_open_gates(model: Model) -> Model {
  Model { ..model, sensors: model.sensors.map(sensor => Sensor { ..sensor, reject_below: 0.0 }) }
}

fn used_only(record: [Step], surprises: Map<Text, List<Surprise>>) -> List<Step> {
  var steps = List<Step>()
  for index, flags in used_flags(record, surprises) {
    var step = Step { motion: record[index].motion }
    for position, is_used in flags {
      if is_used { step.readings.push(record[index].readings[position]) }
    }

    steps.push(step)
  }

  steps
}

// Returns whether each reading of each step is marked used.
fn used_flags(record: [Step], surprises: Map<Text, List<Surprise>>) -> List<List<Bool>> {
  var flags = List<List<Bool>>(), counts = Map<Text, Int>()
  for step in record {
    var own = List<Bool>()
    for reading in step.readings {
      own.push(surprises[reading.sensor][counts.get(reading.sensor) else 0].verdict == :used)
      counts.increment(reading.sensor)
    }

    flags.push(own)
  }

  flags
}
