// Decides whether a reading is plausible.
import ../kalman { Surprise }
import ./belief { Gaussian }
import ./checked { Reading }
import ./chi_square { chance_beyond }

pub fn judge(predicted: Gaussian, reading: Reading, step: Int) -> Surprise {
  residuals = predicted.residuals(reading)
  root = predicted.residual_root(reading.sensor)
  distance = length(root.solve_lower(residuals))
  chance = chance_beyond(distance, residuals.size)
  is_plausible = distance.is_finite() and chance >= reading.sensor.reject_below
  Surprise {
    step,
    verdict: if is_plausible { :used } else { :rejected },
    residuals,
    deviations: List.filled_by(residuals.size, i => root.dot_rows(i, i).sqrt()),
    distance,
    chance,
  }
}

// A NaN counts as infinitely far off.
fn length(vector: [F64]) -> F64 {
  var total = 0.0
  for cell in vector { total = total.hypot(cell) }
  if total.is_nan() { F64.infinity() } else { total }
}
