import ../core/checked { check_model }
import ../core/passes { forward }
import ./reference
import ./samples { Sample, are_close, sample }

test "the estimates are those of one Gaussian over the whole record" (seed: u32) {
  Sample { model, record } = sample(seed)
  found = forward(check_model(model), record).map(belief => belief.state.estimate())
  expect are_close(found, reference.solve(model, record).filtered)
}
