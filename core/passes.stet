// The passes over a whole record.
import ../kalman { Step }
import ./belief { Belief, Gaussian, predict }
import ./checked { Model }

// Returns what is known at each step from the readings up to and including its own.
pub fn forward(model: Model, record: [Step]) -> List<Belief> {
  start = Gaussian { mean: model.start_mean, root: model.start_root }
  var beliefs = List<Belief>()
  for index, step in record {
    before = if index == 0 { start } else { beliefs[index - 1].state }
    var current = predict(before, model.motion_into(index))
    for reading in model.check_readings(step, index) { current.update(reading) }
    beliefs.push(current)
  }

  beliefs
}
