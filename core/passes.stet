// The passes over a whole record.
import ../kalman { Estimate, Step }
import ./belief { Belief, Gaussian, predict }
import ./checked { Model }

// Returns what is known at each step from the readings up to and including its own.
pub fn forward(model: Model, record: [Step]) -> List<Belief> {
  start = Gaussian { mean: model.start_mean, root: model.start_root }
  var beliefs = List<Belief>()
  for index, step in record {
    before = if index == 0 { start } else { beliefs[index - 1].state }
    var current = predict(before, model.motion_into(index))
    for reading in model.check_readings(step, index) { current.update(reading) }
    beliefs.push(current)
  }

  beliefs
}

// Returns what is known at each step from all the readings.
pub fn backward(beliefs: [Belief]) -> List<Estimate> {
  last = beliefs.last() else return []

  // No reading follows the last step, so nothing more is known about its z.
  var z = Gaussian.standard(last.state.mean.size), estimates = List<Estimate>()
  for belief in reverse beliefs {
    estimates.push(belief.state.given(z).estimate())
    z = belief.look_back(z)
  }

  estimates.reverse()
  estimates
}
