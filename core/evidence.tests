import ../kalman { Estimate }
import ../tests/helpers/accuracy { are_close }
import ../tests/helpers/samples { sample }
import ../tests/reference
import ./checked { Model, check_model }

fn evidence_at(model: Model<F64>, record: [kalman.Step], index: Size) -> Evidence<F64> {
  var evidence = Evidence<F64>.empty(model.size())
  for position, reading in record[index].readings {
    evidence = evidence.joined(Evidence.of(model.check_reading(reading, index, position)))
  }

  evidence
}

test "the later steps' evidence turns a filtered estimate into the smoothed one" (seed: u32) {
  var drawn = sample(seed)
  for edit sensor in drawn.model.sensors { sensor.reject_below = 0.0 }
  (model, record) = (check_model<F64>(drawn.model), drawn.record)

  var state: State<F64> = copy model.start, filtered = List<State<F64>>()
  for index, step in record {
    predicted = state.moved(model.check_motion_into(step.motion, index))
    state = evidence_at(model, record, index).applied_to(predicted).0
    filtered.push(state)
  }

  var later = Evidence<F64>.empty(model.size()), smoothed = List<Estimate>()
  for index, step in reverse record {
    smoothed.push(later.applied_to(filtered[index]).0.estimate())
    later = later.joined(evidence_at(model, record, index))
    later = later.before(model.check_motion_into(step.motion, index))
  }

  wanted = reference.solve(drawn.model, record)
  expect are_close(filtered.map(each => each.estimate()), wanted.filtered)
  expect are_close(smoothed.reversed(), wanted.smoothed)
}
