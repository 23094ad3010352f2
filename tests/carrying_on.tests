// An estimate that's returned can be the start of another call.
import kalman { Estimate, Model, Motion, Sensor, Step, diagonal, smooth }
import ./scenes { is_about, read }

test "a call carries on from one in which a component has decayed away" {
  (decay, length, mean, deviation) =
    each((0.5, 600, 4.999916, 0.040892), (0.9, 3600, 4.999986, 0.016708))
  var model = Model {
    start: Estimate { mean: [0.0, 0.0], covariance: diagonal([100.0, 100.0]) },
    motion: Motion { transition: diagonal([1.0, decay]), noise: diagonal([0.0, 0.0]) },
    sensors: [Sensor { name: "a", observation: [[1.0, 1.0]], noise: [[1.0]] }],
  }

  five = Step { readings: [read("a", 5.0)] }
  model.start = smooth(model, List.filled(length, five)).smoothed[length - 1]
  found = smooth(model, [Step {}, five])
  expect found.surprises["a"][0].verdict == :used
  expect is_about(found.smoothed[1], 0, mean, deviation)
}
