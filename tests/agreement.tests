// What has to hold of any model and record.
import kalman { smooth }
import ./reference
import ./samples { Sample, are_close, never_widens, sample }

test "the estimates are those of one Gaussian over the whole record" (seed: u32) {
  Sample { model, record } = sample(seed)
  (found, wanted) = (smooth(model, record), reference.solve(model, record))
  expect are_close(found.filtered, wanted.filtered)
  expect are_close(found.smoothed, wanted.smoothed)
}

test "smoothing never increases a variance beyond rounding" (seed: u32) {
  Sample { model, record } = sample(seed)
  expect never_widens(smooth(model, record))
}
