// What has to hold of any model and record.
import kalman { smooth }
import ./helpers/accuracy { are_close, is_close, never_widens }
import ./helpers/checks { thinned }
import ./helpers/samples { sample }
import ./helpers/trial { Trial }
import ./reference

test "the estimates are those of one Gaussian over the whole record" (seed: u32) {
  Trial { model, record } = sample(seed)
  (found, wanted) = (smooth(model, record), reference.solve(model, record))
  expect are_close(found.filtered, wanted.filtered)
  expect are_close(found.smoothed, wanted.smoothed)
}

test "smoothing never increases a variance" (seed: u32) {
  Trial { model, record } = sample(seed)
  expect never_widens(smooth(model, record))
}

test "each reading is in its sensor's record, with the reference's verdict" (seed: u32) {
  Trial { model, record } = sample(seed)
  (found, wanted) = (smooth(model, record), reference.solve(model, record))
  expect found.surprises.keys() == model.sensors.map(sensor => sensor.name)
  for name, surprises in found.surprises {
    misses = wanted.misses.filter(miss => miss.sensor == name)
    expect surprises.size == misses.size
    for at, surprise in surprises {
      miss = misses[at]
      expect surprise.step == miss.step
      expect (surprise.verdict == :used) == miss.is_used
      expect is_close(surprise.distance, miss.distance)
      expect surprise.chance.is_near(miss.chance, 1e-6 * miss.chance + 1e-300)
      expect surprise.residuals.count(residual => residual is not none) == miss.present.size
      expect surprise.deviations.count(deviation => deviation is not none) == miss.present.size
      for i, place in miss.present {
        expect surprise.residuals[place] is some(residual) and is_close(residual, miss.residuals[i])
        expect surprise.deviations[place] is some(deviation)
          and is_close(deviation, miss.covariance[i][i].sqrt())
      }
    }
  }
}

test "leaving out any of the rejected readings changes no estimate by a single bit" (
  seed: u32,
  picks: u32,
) {
  Trial { model, record } = sample(seed)
  found = smooth(model, record)
  again = smooth(model, thinned(record, found, picks))
  expect again.filtered == found.filtered and again.smoothed == found.smoothed

  // Nor does it change what any used reading is told.
  for name, surprises in found.surprises {
    expect again.surprises[name].filter(each => each.verdict == :used)
      == surprises.filter(each => each.verdict == :used)
  }
}
