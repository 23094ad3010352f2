// Judges each reading by the whole record, and estimates the state from those that are used.
import ../kalman {
  Digits, Invalid, Model, Reading, Reconstruction, Sensor, Step, Surprise, all_finite, all_narrower,
  all_sized, count_from, is_nearly_fair, smooth_with, steps_read, surprise_of, with_enough_digits,
}
import ./checked { check_model }
import ./inquiry { Inquiry }
import ./long { Long }
import ./pair { Pair }
import ./real { Real }
import ./search { Way, guess, is_lower, reconcile }
import ./well_formed { is_about_covariance, is_sound_input }
import ./witness { reading_count, witnesses_of }

// What an inquiry is to do. A list has a flag for each reading, which says whether it's used.
pub type Task = guess(Way) | reconcile(List<Bool>) | review(List<Bool>)

data Report { surprises: Map<Text, List<Surprise>>, root_misfit: F64, has_hopeless_reading: Bool }

// Verdicts that agree with one another, and the estimates that they give.
pub data Finding { run: Reconstruction, root_misfit: F64, has_hopeless_reading: Bool }

pub fn reconsider(model: Model, record: [Step]) -> Reconstruction {
  claim if succeeds { is_answer(model, record, result) }
  claim if fails Invalid(invalid) and is_sound_input(model, record) {
    is_about_covariance(invalid.fault)
  }

  guessed = best_guess(model, record)
  finite = finite_flags(record)
  if guessed is some(found) and verdicts(record, found.run.surprises) == finite { return found.run }

  // Trying a hopeless reading would only call for more digits, to no end.
  if guessed?.has_hopeless_reading != true {
    if (unanimous(model, record, finite) catch _ { none }) is some(run) { return run }
  }

  (usual, root_misfit) = usual_verdicts(model, record) catch failure {
    return (guessed else fail failure).run
  }

  if guessed is some(found) and not is_lower(root_misfit, found.root_misfit) { return found.run }
  find(model, record, :reconcile(usual)).run
}

// A guess may fail for a wild reading that it believed, which leaves the other searches their turn.
fn best_guess(model: Model, record: [Step]) -> Finding? {
  claim if result is some(found) { is_answer(model, record, found.run) }

  first: Finding? = find(model, record, :guess(:on)) catch _ { none }
  if first is some(found) and not is_suspect(verdicts(record, found.run.surprises)) { return first }
  last = find(model, record, :guess(:back)) catch _ { return first }
  if first is some(found) and not is_lower(last.root_misfit, found.root_misfit) {
    first
  } else {
    last
  }
}

// Whether so many are rejected that a second guess is worth its time.
fn is_suspect(is_used: [Bool]) -> Bool { is_used.count(used => not used) > is_used.size / 4 }

// Returns the answer that uses every finite reading, if those verdicts agree.
fn unanimous(model: Model, record: [Step], finite: [Bool]) -> Reconstruction? {
  proved require finite.size == reading_count(record)
  claim if succeeds and result is some(run) { is_answer(model, record, run) }

  if verdicts(record, review(model, record, finite).surprises) != finite { return none }
  run = find(model, record, :reconcile(finite)).run
  if verdicts(record, run.surprises) == finite { run } else { none }
}

// Returns the verdicts of the earlier steps alone, and the root of their misfit.
fn usual_verdicts(model: Model, record: [Step]) -> (List<Bool>, F64) {
  claim if succeeds { result.0.size == reading_count(record) }
  claim if fails Invalid(invalid) and is_sound_input(model, record) {
    is_about_covariance(invalid.fault)
  }

  surprises = with_enough_digits(digits => smooth_with(digits, model, record)).surprises
  is_used = verdicts(record, surprises)
  (is_used, review(model, record, is_used).root_misfit)
}

fn review(model: Model, record: [Step], is_used: [Bool]) -> Report {
  proved require is_used.size == reading_count(record)
  claim if succeeds { has_each_reading(record, result.surprises) }
  claim if fails Invalid(invalid) and is_sound_input(model, record) {
    is_about_covariance(invalid.fault)
  }

  with_enough_digits(digits => report_with(digits, model, record, :review(is_used)))
}

fn find(model: Model, record: [Step], task: Task) -> Finding {
  proved require is_task_for(task, record)
  claim if succeeds { is_answer(model, record, result.run) }
  claim if fails Invalid(invalid) and is_sound_input(model, record) {
    is_about_covariance(invalid.fault)
  }

  with_enough_digits(digits => find_with(digits, model, record, task))
}

// The estimates come from the usual passes, which never see a rejected reading. They have the same
// digits as the inquiry, so that their checks of rounding cover it too.
pub fn find_with(digits: Digits, model: Model, record: [Step], task: Task) -> Finding {
  proved require is_task_for(task, record)
  claim if succeeds { is_answer(model, record, result.run) }
  claim if fails Invalid(invalid) and is_sound_input(model, record) {
    is_about_covariance(invalid.fault)
  }

  Report { surprises, root_misfit, has_hopeless_reading } = report_with(digits, model, record, task)
  run = smooth_with(digits, with_open_gates(model), used_only(record, surprises))
  Finding { run: Reconstruction { ..run, surprises }, root_misfit, has_hopeless_reading }
}

fn report_with(digits: Digits, model: Model, record: [Step], task: Task) -> Report {
  proved require is_task_for(task, record)
  claim if succeeds {
    is_sound_input(model, record) and are_judged(model, record, result.surprises)
  }

  claim if fails Invalid(invalid) and is_sound_input(model, record) {
    is_about_covariance(invalid.fault)
  }

  match digits {
    :f64 => report_in<F64>(model, record, task)
    :pair => report_in<Pair>(model, record, task)
    :long => report_in<Long>(model, record, task)
  }
}

fn report_in<T: Real>(model: Model, record: [Step], task: Task) -> Report {
  proved require is_task_for(task, record)
  claim if succeeds {
    is_sound_input(model, record) and are_judged(model, record, result.surprises)
  }

  claim if fails Invalid(invalid) and is_sound_input(model, record) {
    is_about_covariance(invalid.fault)
  }

  checked = check_model<T>(model)
  var inquiry = Inquiry<T>.new(checked, witnesses_of(checked, record))
  match task {
    :guess(way) => guess(edit inquiry, way)
    :reconcile(is_used) | :review(is_used) => inquiry.adopt(is_used)
  }

  if task is not :review(_) { reconcile(edit inquiry) }
  Report {
    surprises: inquiry.surprises(checked),
    root_misfit: inquiry.root_misfit(),
    has_hopeless_reading: inquiry.has_hopeless_reading(),
  }
}

pub fn with_open_gates(model: Model) -> Model {
  claim is_open(result, model)

  Model { ..model, sensors: model.sensors.map(sensor => Sensor { ..sensor, reject_below: 0.0 }) }
}

pub fn used_only(record: [Step], surprises: Map<Text, List<Surprise>>) -> List<Step> {
  proved require has_each_reading(record, surprises)
  claim is_used_part(result, record, surprises)

  var steps = List<Step>()
  for index, flags in used_flags(record, surprises) {
    invariant steps.size == index
      and every at, step in steps { is_used_step(step, record, surprises, at) }

    var readings = List<Reading>()
    for position, reading in record[index].readings {
      invariant identical(readings[..], used_readings(record, surprises, index, position))

      if flags[position] { readings.push(reading) }
    }

    steps.push(Step { readings, motion: record[index].motion })
  }

  steps
}

fn finite_flags(record: [Step]) -> List<Bool> {
  claim result.size == reading_count(record)

  record.flat_map(
    step => step.readings.map(reading => reading.values.all(value => value?.is_finite() != false))
  )
}

fn verdicts(record: [Step], surprises: Map<Text, List<Surprise>>) -> List<Bool> {
  proved require has_each_reading(record, surprises)
  claim result.size == reading_count(record)

  used_flags(record, surprises).flat_map(flags => flags)
}

// Returns whether each reading of each step is marked used.
fn used_flags(record: [Step], surprises: Map<Text, List<Surprise>>) -> List<List<Bool>> {
  proved require has_each_reading(record, surprises)
  claim result.size == record.size and are_flags(result, record, surprises)

  var flags = List<List<Bool>>(), counts = Map<Text, Int>()
  for index, step in record {
    invariant flags.size == index and are_flags(flags, record, surprises)
    invariant every name: Text {
      (counts.get(name) else 0) == steps_read(name, record[..index]).size
    }

    var own = List<Bool>()
    for position, reading in step.readings {
      invariant own.size == position
        and every at, flag in own { flag == is_marked_used(record, surprises, index, at) }
      invariant every name: Text {
        (counts.get(name) else 0)
          == steps_read(name, record[..index]).size + count_from(name, step.readings[..position])
      }

      proof none_unread(reading.sensor, record, index + 1)
      seen = counts.get(reading.sensor) else 0
      own.push(surprises[reading.sensor][seen].verdict == :used)
      counts[reading.sensor] = seen + 1
    }

    flags.push(own)
  }

  flags
}

// A sensor has no more readings in the first few steps than in all of them.
proof fn none_unread(name: Str, record: [Step], count: Int) {
  require 0 <= count <= record.size <= Size.largest()
  decreases record.size
  claim steps_read(name, record[..count]).size <= steps_read(name, record).size

  if count < record.size { none_unread(name, record[..record.size - 1], count) }
}

// The claims are written in these terms.

spec fn is_task_for(task: Task, record: [Step]) -> Bool {
  match task {
    :guess(_) => true
    :reconcile(is_used) | :review(is_used) => is_used.size == reading_count(record)
  }
}

// All that `smooth` claims of a result.
pub spec fn is_answer(model: Model, record: [Step], run: Reconstruction) -> Bool {
  size = model.start.mean.size
  is_sound_input(model, record)
    and run.smoothed.size == record.size
    and run.filtered.size == record.size
    and all_finite(run.smoothed)
    and all_finite(run.filtered)
    and all_sized(run.smoothed, size)
    and all_sized(run.filtered, size)
    and all_narrower(run.smoothed, run.filtered)
    and are_judged(model, record, run.surprises)
    and is_from_used_readings(model, record, run)
}

spec fn are_judged(model: Model, record: [Step], surprises: Map<Text, List<Surprise>>) -> Bool {
  has_each_reading(record, surprises) and every sensor in model.sensors {
    surprises.get(sensor.name) is some(history)
      and every surprise in history { is_nearly_fair(surprise, sensor.reject_below) }
  }
}

pub spec fn has_each_reading(record: [Step], surprises: Map<Text, List<Surprise>>) -> Bool {
  (every step in record {
    every reading in step.readings { surprises.has(reading.sensor) }
  })
    and every name, history in surprises {
      history.map(surprise => surprise.step) == steps_read(name, record)
    }
}

pub spec fn is_from_used_readings(model: Model, record: [Step], run: Reconstruction) -> Bool {
  opaque
  any digits: Digits, open: Model, steps: List<Step> {
    is_open(open, model)
      and is_used_part(steps, record, run.surprises)
      and smooth_with(digits, open, steps) returns plain
      and identical(plain.smoothed, run.smoothed)
      and identical(plain.filtered, run.filtered)
  }
}

// Whether it's the same model, but for thresholds of 0.
pub spec fn is_open(open: Model, model: Model) -> Bool {
  identical(open.start, model.start)
    and identical(open.motion, model.motion)
    and open.sensors.size == model.sensors.size
    and every at, sensor in model.sensors {
      identical(open.sensors[at], Sensor { ..sensor, reject_below: 0.0 })
    }
}

// Whether these are the record's steps, with just the readings that are marked used.
pub spec fn is_used_part(
  steps: [Step],
  record: [Step],
  surprises: Map<Text, List<Surprise>>,
) -> Bool {
  steps.size == record.size
    and every index, step in steps { is_used_step(step, record, surprises, index) }
}

spec fn is_used_step(
  step: Step,
  record: [Step],
  surprises: Map<Text, List<Surprise>>,
  index: Int,
) -> Bool {
  record.get(index) is some(whole)
    and identical(step.motion, whole.motion)
    and identical(step.readings[..], used_readings(record, surprises, index, whole.readings.size))
}

// Those that are marked used, of the first few readings of the step at this index.
spec fn used_readings(
  record: [Step],
  surprises: Map<Text, List<Surprise>>,
  index: Int,
  count: Int,
) -> [Reading] {
  decreases max(count, 0)
  claim every kept in result {
    record.get(index) is some(step) and any reading in step.readings { identical(reading, kept) }
  }

  whole = record.get(index) else return []
  last = whole.readings.get(count - 1) else return []
  earlier = used_readings(record, surprises, index, count - 1)
  if is_marked_used(record, surprises, index, count - 1) { earlier + [last] } else { earlier }
}

spec fn are_flags(
  flags: [List<Bool>],
  record: [Step],
  surprises: Map<Text, List<Surprise>>,
) -> Bool {
  every index, own in flags {
    record.get(index) is some(step)
      and own.size == step.readings.size
      and every position, flag in own { flag == is_marked_used(record, surprises, index, position) }
  }
}

spec fn is_marked_used(
  record: [Step],
  surprises: Map<Text, List<Surprise>>,
  index: Int,
  position: Int,
) -> Bool {
  surprise_of(surprises, record, index, position) is some(surprise) and surprise.verdict == :used
}
