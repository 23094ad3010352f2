// What the forward pass has to work out, as plain recursions for its claims to name. A reading gets
// into a belief in one place, `absorbed`, and only if it's judged used.
import ../kalman { Estimate, Reading, Step, Surprise }
import ./belief { Belief, predict }
import ./checked { Model }
import ./gate { judge }
import ./real { Real }

// What is known after this many steps.
pub spec fn belief_after<T: Real>(model: Model<T>, record: [Step], count: Int) -> Belief<T>? {
  decreases max(count, 0)

  if not (0 < count <= min(record.size, Size.largest())) { return started(model) }
  (index, step) = (count - 1, record[count - 1])
  predicted = try moved_on(model, try belief_after(model, record, index), step.motion, index)
  absorbed(model, predicted, step.readings, index)
}

// What the earlier steps alone predict for the step at this index.
pub spec fn prediction<T: Real>(model: Model<T>, record: [Step], index: Int) -> Belief<T>? {
  if not (0 <= index < min(record.size, Size.largest())) { return none }
  moved_on(model, try belief_after(model, record, index), record[index].motion, index)
}

// The prediction, once it's been updated with each of these readings that's judged used.
pub spec fn absorbed<T: Real>(
  model: Model<T>,
  predicted: Belief<T>,
  readings: [Reading],
  index: Size,
) -> Belief<T>? {
  last = readings.last() else return predicted
  before = try absorbed(model, predicted, readings[..readings.size - 1], index)
  surprise = try judged(model, predicted, last, index)
  if surprise.verdict == :used { updated(model, before, last) } else { before }
}

// These are the real operations, in a form that a claim can name. Each is none where the real
// one doesn't return.

pub fn started<T: Real>(model: Model<T>) -> Belief<T>? { Belief.at_start(model.start) }

pub fn moved_on<T: Real>(
  model: Model<T>,
  before: Belief<T>,
  own: kalman.Motion?,
  index: Int,
) -> Belief<T>? {
  if before.state.mean.size != model.size() { return none }
  predict(before, model.check_motion_into(own, index) catch _ { return none })
}

pub fn judged<T: Real>(
  model: Model<T>,
  predicted: Belief<T>,
  reading: Reading,
  index: Int,
) -> Surprise? {
  if predicted.state.mean.size != model.size() { return none }
  judge(predicted.state, try model.checked(reading), index) catch _ { return none }
}

pub fn updated<T: Real>(model: Model<T>, before: Belief<T>, reading: Reading) -> Belief<T>? {
  if before.state.mean.size != model.size() { return none }
  var belief = copy before
  belief.update(try model.checked(reading))
  belief
}

pub fn estimated<T: Real>(belief: Belief<T>) -> Estimate? { belief.state.estimate() }
