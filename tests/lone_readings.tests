// A reading may be all that tells of some direction, which is unknown again once it's left out.
import kalman { Step, diagonal }
import ./helpers/checks { check_whole }
import ./helpers/scenes { fixed_point, read }

// Sensor b reads once. Without it, the doubt that a never sees would grow far past any that the
// estimates have. Some of a's readings are wild, and let in.
test "the later readings don't seem to see a direction that only the first one does" {
  set_time_limit(120s)
  var model = fixed_point(0.3, 0.7)
  (growth, spread) = (each(1.0, 1.2, 1.5), each(0.01, 100.0, 1e6))
  model.start.covariance = diagonal(List.filled(2, F64(10).powi(each(4, 8, 12, 16, 30, 44))))
  model.motion.transition = diagonal([growth, growth])
  model.motion.noise = diagonal(List.filled(2, each(0.0, 1e-4)))
  model.sensors[0].reject_below = 0.0
  var record = List.filled_by(40, step => Step { readings: [read("a", spread * F64(step).sin())] })
  record[0].readings.insert(0, read("b", 0.02))
  check_whole(model, record)
}
