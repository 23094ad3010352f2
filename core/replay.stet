// What the forward pass has to work out, as plain recursions for its claims to name. A reading gets
// into a belief in one place, `absorbed`, and only if it's judged used.
import ../kalman { Estimate, Reading, Step, Surprise, count_from, steps_read, surprise_of }
import ./belief { Belief, predict }
import ./checked { Model }
import ./gate { judge }
import ./real { Real }

// What is known after this many steps.
pub spec fn belief_after<T: Real>(model: Model<T>, record: [Step], count: Int) -> Belief<T>? {
  decreases max(count, 0)

  if not (0 < count <= min(record.size, Size.largest())) { return started(model) }
  (index, step) = (count - 1, record[count - 1])
  predicted = try moved_on(model, try belief_after(model, record, index), step.motion, index)
  absorbed(model, predicted, step.readings, index)
}

// What the earlier steps alone predict for the step at this index.
pub spec fn prediction<T: Real>(model: Model<T>, record: [Step], index: Int) -> Belief<T>? {
  if not (0 <= index < min(record.size, Size.largest())) { return none }
  moved_on(model, try belief_after(model, record, index), record[index].motion, index)
}

// The prediction, once it's been updated with each of these readings that's judged used.
pub spec fn absorbed<T: Real>(
  model: Model<T>,
  predicted: Belief<T>,
  readings: [Reading],
  index: Size,
) -> Belief<T>? {
  last = readings.last() else return predicted
  before = try absorbed(model, predicted, readings[..readings.size - 1], index)
  surprise = try judged(model, predicted, last, index)
  if surprise.verdict == :used { updated(model, before, last) } else { before }
}

// Whether the surprise that's reported for each reading in the first few steps is the one that it
// gets from its step's prediction.
pub spec fn are_reported<T: Real>(
  model: Model<T>,
  record: [Step],
  count: Int,
  surprises: Map<Text, List<Surprise>>,
) -> Bool {
  opaque
  every index, step in record {
    every position, reading in step.readings {
      if index < count {
        surprise_of(surprises, record, index, position) is some(surprise)
          and identical(expected(model, record, index, reading), surprise)
      }
    }
  }
}

pub spec fn expected<T: Real>(
  model: Model<T>,
  record: [Step],
  index: Int,
  reading: Reading,
) -> Surprise? {
  opaque
  if not (0 <= index < Size.largest()) { return none }
  judged(model, try prediction(model, record, index), reading, index)
}

// Whether each sensor's record has gained the surprise for each of these readings, in order, and
// has kept those that it had.
pub spec fn are_added<T: Real>(
  model: Model<T>,
  predicted: Belief<T>,
  readings: [Reading],
  index: Size,
  before: Map<Text, List<Surprise>>,
  after: Map<Text, List<Surprise>>,
) -> Bool {
  opaque
  are_kept(before, after) and every position, reading in readings {
    before.get(reading.sensor) is some(earlier)
      and after.get(reading.sensor) is some(history)
      and history.get(earlier.size + count_from(reading.sensor, readings[..position]))
        is some(surprise)
      and identical(judged(model, predicted, reading, index), surprise)
  }
}

spec fn are_kept(before: Map<Text, List<Surprise>>, after: Map<Text, List<Surprise>>) -> Bool {
  every name, earlier in before {
    after.get(name) is some(history)
      and earlier.size <= history.size
      and every i, surprise in earlier { identical(history[i], surprise) }
  }
}

pub proof fn one_more_added<T: Real>(
  model: Model<T>,
  predicted: Belief<T>,
  readings: [Reading],
  position: Int,
  index: Size,
  first: Map<Text, List<Surprise>>,
  before: Map<Text, List<Surprise>>,
  after: Map<Text, List<Surprise>>,
  surprise: Surprise,
) {
  require 0 <= position < readings.size

  spec name = readings[position].sensor

  require are_added(model, predicted, readings[..position], index, first, before)
  require identical(judged(model, predicted, readings[position], index), surprise)
  require first.has(name), before.has(name), after.has(name)
  require before[name].size == first[name].size + count_from(name, readings[..position])
  require identical(after[name], before[name] + [surprise])
  require every other: Text {
    other == name or identical(after.get(other), before.get(other))
  }

  claim are_added(model, predicted, readings[..position + 1], index, first, after)
}

pub proof fn one_more_reported<T: Real>(
  model: Model<T>,
  record: [Step],
  index: Size,
  predicted: Belief<T>,
  before: Map<Text, List<Surprise>>,
  after: Map<Text, List<Surprise>>,
) {
  require index < record.size, identical(prediction(model, record, index), predicted)
  require are_reported(model, record, index, before)
  require every name, history in before { history.size == steps_read(name, record[..index]).size }
  require are_added(model, predicted, record[index].readings, index, before, after)
  claim are_reported(model, record, index + 1, after)
}

// These are the real operations, in a form that a claim can name. Each is none where the real
// one doesn't return.

pub fn started<T: Real>(model: Model<T>) -> Belief<T>? { Belief.at_start(model.start) }

pub fn moved_on<T: Real>(
  model: Model<T>,
  before: Belief<T>,
  own: kalman.Motion?,
  index: Int,
) -> Belief<T>? {
  if before.state.mean.size != model.size() { return none }
  predict(before, model.check_motion_into(own, index) catch _ { return none })
}

pub fn judged<T: Real>(
  model: Model<T>,
  predicted: Belief<T>,
  reading: Reading,
  index: Int,
) -> Surprise? {
  if predicted.state.mean.size != model.size() { return none }
  judge(predicted.state, try model.checked(reading), index) catch _ { return none }
}

pub fn updated<T: Real>(model: Model<T>, before: Belief<T>, reading: Reading) -> Belief<T>? {
  if before.state.mean.size != model.size() { return none }
  var belief = copy before
  belief.update(try model.checked(reading))
  belief
}

pub fn estimated<T: Real>(belief: Belief<T>) -> Estimate? { belief.state.estimate() }
