// Judges each reading by the whole record, and estimates the state from those that are used.
import ../kalman {
  Digits, Estimate, Invalid, Model, Reconstruction, Step, Surprise, all_finite, all_narrower,
  all_sized, is_nearly_fair, smooth_with, with_enough_digits,
}
import ./checked { check_model }
import ./inquiry { Inquiry }
import ./long { Long }
import ./pair { Pair }
import ./real { Real }
import ./search { Way, guess, is_lower, reconcile }
import ./used_readings {
  has_each_reading, is_open, is_used_part, used_flags, used_only, with_open_gates,
}
import ./well_formed { is_about_covariance, is_sound_input }
import ./witness { reading_count, witnesses_of }

// What an inquiry is to do. A list has a flag for each reading, which says whether it's used.
pub type Task = guess(Way) | reconcile(List<Bool>) | review(List<Bool>)

// What an inquiry says of the verdicts that it ended with.
pub data Report {
  surprises: Map<Text, List<Surprise>>,
  root_misfit: F64,
  has_hopeless_reading: Bool,
}

// A report on verdicts that agree with one another, and the estimates that they give.
pub data Finding { report: Report, smoothed: List<Estimate>, filtered: List<Estimate> }

pub fn Finding.run(take self) -> Reconstruction {
  Reconstruction {
    smoothed: take @smoothed,
    filtered: take @filtered,
    surprises: take @report.surprises,
  }
}

pub fn smooth_by_whole_record(model: Model, record: [Step]) -> Reconstruction {
  claim if succeeds { is_judged_run(model, record, result) }
  claim if fails Invalid(invalid) and is_sound_input(model, record) {
    is_about_covariance(invalid.fault)
  }

  guessed = best_guess(model, record)
  finite = finite_flags(record)
  if guessed is some(found) and verdicts(record, found.report.surprises) == finite {
    return found.run()
  }

  // Trying a hopeless reading would only call for more digits, to no end.
  if guessed?.report.has_hopeless_reading != true {
    if (unanimous(model, record, finite) catch _ { none }) is some(run) { return run }
  }

  (usual, root_misfit) = usual_verdicts(model, record) catch failure {
    return (guessed else fail failure).run()
  }

  if guessed is some(found) and not is_lower(root_misfit, found.report.root_misfit) {
    return found.run()
  }

  find(model, record, :reconcile(usual)).run()
}

// A guess may fail for a wild reading that it believed, which leaves the other searches their turn.
fn best_guess(model: Model, record: [Step]) -> Finding? {
  claim if result is some(found) { is_judged_run(model, record, found.run()) }

  first: Finding? = find(model, record, :guess(:on)) catch _ { none }
  if first is some(found) and not is_suspect(verdicts(record, found.report.surprises)) {
    return first
  }

  last = find(model, record, :guess(:back)) catch _ { return first }
  if first is some(found) and not is_lower(last.report.root_misfit, found.report.root_misfit) {
    first
  } else {
    last
  }
}

// Whether so many are rejected that a second guess is worth its time.
fn is_suspect(is_used: [Bool]) -> Bool { is_used.count(used => not used) > is_used.size / 4 }

// Returns the answer that uses every finite reading, if those verdicts agree.
fn unanimous(model: Model, record: [Step], finite: [Bool]) -> Reconstruction? {
  proved require finite.size == reading_count(record)
  claim if succeeds and result is some(run) { is_judged_run(model, record, run) }

  if verdicts(record, review(model, record, finite).surprises) != finite { return none }
  run = find(model, record, :reconcile(finite)).run()
  if verdicts(record, run.surprises) == finite { run } else { none }
}

// Returns the verdicts of the earlier steps alone, and the root of their misfit.
fn usual_verdicts(model: Model, record: [Step]) -> (List<Bool>, F64) {
  claim if succeeds { result.0.size == reading_count(record) }
  claim if fails Invalid(invalid) and is_sound_input(model, record) {
    is_about_covariance(invalid.fault)
  }

  surprises = with_enough_digits(digits => smooth_with(digits, model, record)).surprises
  is_used = verdicts(record, surprises)
  (is_used, review(model, record, is_used).root_misfit)
}

fn review(model: Model, record: [Step], is_used: [Bool]) -> Report {
  proved require is_used.size == reading_count(record)
  claim if succeeds { has_each_reading(record, result.surprises) }
  claim if fails Invalid(invalid) and is_sound_input(model, record) {
    is_about_covariance(invalid.fault)
  }

  with_enough_digits(digits => report_with(digits, model, record, :review(is_used)))
}

fn find(model: Model, record: [Step], task: Task) -> Finding {
  proved require is_task_for(task, record)
  claim if succeeds { is_judged_run(model, record, result.run()) }
  claim if fails Invalid(invalid) and is_sound_input(model, record) {
    is_about_covariance(invalid.fault)
  }

  with_enough_digits(digits => find_with(digits, model, record, task))
}

// The estimates come from the usual passes, which never see a rejected reading. They have the same
// digits as the inquiry, so that their checks of rounding cover it too.
pub fn find_with(digits: Digits, model: Model, record: [Step], task: Task) -> Finding {
  proved require is_task_for(task, record)
  claim if succeeds { is_judged_run(model, record, result.run()) }
  claim if fails Invalid(invalid) and is_sound_input(model, record) {
    is_about_covariance(invalid.fault)
  }

  report = report_with(digits, model, record, task)
  Reconstruction { smoothed, filtered, .. } =
    smooth_with(digits, with_open_gates(model), used_only(record, report.surprises))
  Finding { report, smoothed, filtered }
}

fn report_with(digits: Digits, model: Model, record: [Step], task: Task) -> Report {
  proved require is_task_for(task, record)
  claim if succeeds {
    is_sound_input(model, record) and are_judged(model, record, result.surprises)
  }

  claim if fails Invalid(invalid) and is_sound_input(model, record) {
    is_about_covariance(invalid.fault)
  }

  match digits {
    :f64 => report_in<F64>(model, record, task)
    :pair => report_in<Pair>(model, record, task)
    :long => report_in<Long>(model, record, task)
  }
}

fn report_in<T: Real>(model: Model, record: [Step], task: Task) -> Report {
  proved require is_task_for(task, record)
  claim if succeeds {
    is_sound_input(model, record) and are_judged(model, record, result.surprises)
  }

  claim if fails Invalid(invalid) and is_sound_input(model, record) {
    is_about_covariance(invalid.fault)
  }

  checked = check_model<T>(model)
  var inquiry = Inquiry<T>.new(checked, witnesses_of(checked, record))
  match task {
    :guess(way) => guess(edit inquiry, way)
    :reconcile(is_used) | :review(is_used) => inquiry.adopt(is_used)
  }

  if task is not :review(_) { reconcile(edit inquiry) }
  Report {
    surprises: inquiry.surprises(checked),
    root_misfit: inquiry.root_misfit(),
    has_hopeless_reading: inquiry.has_hopeless_reading(),
  }
}

fn finite_flags(record: [Step]) -> List<Bool> {
  claim result.size == reading_count(record)

  record.flat_map(
    step => step.readings.map(reading => reading.values.all(value => value?.is_finite() != false))
  )
}

fn verdicts(record: [Step], surprises: Map<Text, List<Surprise>>) -> List<Bool> {
  proved require has_each_reading(record, surprises)
  claim result.size == reading_count(record)

  used_flags(record, surprises).flat_map(flags => flags)
}

// The claims are written in these terms.

spec fn is_task_for(task: Task, record: [Step]) -> Bool {
  match task {
    :guess(_) => true
    :reconcile(is_used) | :review(is_used) => is_used.size == reading_count(record)
  }
}

// What `smooth` claims of the verdicts and the state's estimates, when it judges by the whole
// record. Signals are added later, and have claims of their own.
pub spec fn is_judged_run(model: Model, record: [Step], run: Reconstruction) -> Bool {
  size = model.start.mean.size
  is_sound_input(model, record)
    and run.smoothed.size == record.size
    and run.filtered.size == record.size
    and all_finite(run.smoothed)
    and all_finite(run.filtered)
    and all_sized(run.smoothed, size)
    and all_sized(run.filtered, size)
    and all_narrower(run.smoothed, run.filtered)
    and are_judged(model, record, run.surprises)
    and is_from_used_readings(model, record, run)
}

spec fn are_judged(model: Model, record: [Step], surprises: Map<Text, List<Surprise>>) -> Bool {
  has_each_reading(record, surprises) and every sensor in model.sensors {
    surprises.get(sensor.name) is some(history)
      and every surprise in history { is_nearly_fair(surprise, sensor.reject_below) }
  }
}

pub spec fn is_from_used_readings(model: Model, record: [Step], run: Reconstruction) -> Bool {
  opaque
  any digits: Digits, open: Model, steps: List<Step> {
    is_open(open, model)
      and is_used_part(steps, record, run.surprises)
      and smooth_with(digits, open, steps) returns plain
      and identical(plain.smoothed, run.smoothed)
      and identical(plain.filtered, run.filtered)
  }
}
