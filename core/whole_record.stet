// Judges each reading by the whole record, and estimates the state from those that are used.
import ../kalman {
  Digits, Model, Reconstruction, Sensor, Step, Surprise, with_enough_digits, smooth_with,
}
import ./checked { check_model }
import ./inquiry { Inquiry, Way, witnesses_of }
import ./long { Long }
import ./pair { Pair }
import ./real { Real }

// One misfit only counts as lower than another if its root is below this share of the other's. So
// rounding doesn't choose between two that are equal.
const beyond_rounding = 1.0 - 1e-10

// What an inquiry is to do. A list has a flag for each reading, which says whether it's used.
pub type Task = guess(Way) | settle(List<Bool>) | review(List<Bool>)

data Report { surprises: Map<Text, List<Surprise>>, root_misfit: F64, has_hopeless_reading: Bool }

// Verdicts that agree with one another, and the estimates that they give.
pub data Finding { run: Reconstruction, root_misfit: F64, has_hopeless_reading: Bool }

pub fn reconsider(model: Model, record: [Step]) -> Reconstruction {
  guessed = best_guess(model, record)
  finite = finite_flags(record)
  if guessed is some(found) and verdicts(record, found.run.surprises) == finite { return found.run }

  // Trying a hopeless reading would only call for more digits, to no end.
  if guessed?.has_hopeless_reading != true {
    if (unanimous(model, record, finite) catch _ { none }) is some(run) { return run }
  }

  (usual, root_misfit) = usual_verdicts(model, record) catch failure {
    return (guessed else fail failure).run
  }

  if guessed is some(found) and not is_lower(root_misfit, found.root_misfit) { return found.run }
  find(model, record, :settle(usual)).run
}

// A guess may fail for a wild reading that it believed, which leaves the other searches their turn.
fn best_guess(model: Model, record: [Step]) -> Finding? {
  first: Finding? = find(model, record, :guess(:on)) catch _ { none }
  if first is some(found) and not is_suspect(verdicts(record, found.run.surprises)) { return first }
  last = find(model, record, :guess(:back)) catch _ { return first }
  if first is some(found) and not is_lower(last.root_misfit, found.root_misfit) {
    first
  } else {
    last
  }
}

// Whether so many are rejected that a second guess is worth its time.
fn is_suspect(is_used: [Bool]) -> Bool { is_used.count(used => not used) > is_used.size / 4 }

// Returns the answer that uses every finite reading, if those verdicts agree.
fn unanimous(model: Model, record: [Step], finite: [Bool]) -> Reconstruction? {
  if verdicts(record, review(model, record, finite).surprises) != finite { return none }
  run = find(model, record, :settle(finite)).run
  if verdicts(record, run.surprises) == finite { run } else { none }
}

fn is_lower(root_misfit: F64, other: F64) -> Bool { root_misfit < other * beyond_rounding }

// Returns the verdicts of the earlier steps alone, and the root of their misfit.
fn usual_verdicts(model: Model, record: [Step]) -> (List<Bool>, F64) {
  surprises = with_enough_digits(digits => smooth_with(digits, model, record)).surprises
  is_used = verdicts(record, surprises)
  (is_used, review(model, record, is_used).root_misfit)
}

fn review(model: Model, record: [Step], is_used: [Bool]) -> Report {
  with_enough_digits(digits => report_with(digits, model, record, :review(is_used)))
}

fn find(model: Model, record: [Step], task: Task) -> Finding {
  with_enough_digits(digits => find_with(digits, model, record, task))
}

// The estimates come from the usual passes, which never see a rejected reading. They have the same
// digits as the inquiry, so that their checks of rounding cover it too.
pub fn find_with(digits: Digits, model: Model, record: [Step], task: Task) -> Finding {
  Report { surprises, root_misfit, has_hopeless_reading } = report_with(digits, model, record, task)
  run = smooth_with(digits, with_open_gates(model), used_only(record, surprises))
  Finding { run: Reconstruction { ..run, surprises }, root_misfit, has_hopeless_reading }
}

fn report_with(digits: Digits, model: Model, record: [Step], task: Task) -> Report {
  match digits {
    :f64 => report_in<F64>(model, record, task)
    :pair => report_in<Pair>(model, record, task)
    :long => report_in<Long>(model, record, task)
  }
}

fn report_in<T: Real>(model: Model, record: [Step], task: Task) -> Report {
  checked = check_model<T>(model)
  var inquiry = Inquiry<T>.new(checked, witnesses_of(checked, record))
  match task {
    :guess(way) => inquiry.guess(way)
    :settle(is_used) | :review(is_used) => inquiry.adopt(is_used)
  }

  if task is not :review(_) { inquiry.settle() }
  Report {
    surprises: inquiry.surprises(checked),
    root_misfit: inquiry.root_misfit(),
    has_hopeless_reading: inquiry.has_hopeless_reading(),
  }
}

fn with_open_gates(model: Model) -> Model {
  Model { ..model, sensors: model.sensors.map(sensor => Sensor { ..sensor, reject_below: 0.0 }) }
}

fn used_only(record: [Step], surprises: Map<Text, List<Surprise>>) -> List<Step> {
  var steps = List<Step>()
  for index, flags in used_flags(record, surprises) {
    var step = Step { motion: record[index].motion }
    for position, is_used in flags {
      if is_used { step.readings.push(record[index].readings[position]) }
    }

    steps.push(step)
  }

  steps
}

fn finite_flags(record: [Step]) -> List<Bool> {
  record.flat_map(
    step => step.readings.map(reading => reading.values.all(value => value?.is_finite() != false))
  )
}

fn verdicts(record: [Step], surprises: Map<Text, List<Surprise>>) -> List<Bool> {
  used_flags(record, surprises).flat_map(flags => flags)
}

// Returns whether each reading of each step is marked used.
fn used_flags(record: [Step], surprises: Map<Text, List<Surprise>>) -> List<List<Bool>> {
  var flags = List<List<Bool>>(), counts = Map<Text, Int>()
  for step in record {
    var own = List<Bool>()
    for reading in step.readings {
      own.push(surprises[reading.sensor][counts.get(reading.sensor) else 0].verdict == :used)
      counts.increment(reading.sensor)
    }

    flags.push(own)
  }

  flags
}
