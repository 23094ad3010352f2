// An estimate that's returned can be the start of another call.
import kalman { Estimate, Judge, Model, Motion, Sensor, Step, diagonal, smooth }
import random
import ./helpers/accuracy { is_about }
import ./helpers/samples { sample }
import ./helpers/scenes { read }

test "a call carries on from one in which a component has decayed away" {
  (decay, length, mean, deviation) =
    each((0.5, 600, 4.999916, 0.040892), (0.9, 3600, 4.999986, 0.016708))
  var model = Model {
    start: Estimate { mean: [0.0, 0.0], covariance: diagonal([100.0, 100.0]) },
    motion: Motion { transition: diagonal([1.0, decay]), noise: diagonal([0.0, 0.0]) },
    sensors: [Sensor { name: "a", observation: [[1.0, 1.0]], noise: [[1.0]] }],
  }

  five = Step { readings: [read("a", 5.0)] }
  model.start = smooth(model, List.filled(length, five)).smoothed[length - 1]
  found = smooth(model, [Step {}, five])
  expect found.surprises["a"][0].verdict == :used
  expect is_about(found.smoothed[1], mean, deviation)
}

fn is_accepted(start: Estimate) -> Bool {
  nothing = diagonal(start.mean.map(_ => 0.0))
  model = Model { start, motion: Motion { transition: nothing, noise: nothing }, sensors: [] }
  _ = smooth(model, [Step {}]) catch _ { return false }
  true
}

// Some of the components then shrink at rates of their own, until their variances have passed
// through the subnormal numbers. The readings after that give hindsight something to change.
test "every estimate of the state or of a signal is accepted as a start" (seed: u32, judge: Judge) {
  var rng = random.stream(seed, 1), drawn = sample(seed)
  size = drawn.model.start.mean.size
  is_shrinking = List.filled_by(size, _ => rng.chance(0.7))
  for step in 0..40 {
    shares = is_shrinking.map(shrinks => {
      if not shrinks { 1.0 } else if step == 0 { 1e-150 } else { 0.1 + 0.8 * rng.float() }
    })

    motion = Motion { transition: diagonal(shares), noise: diagonal(List.filled(size, 0.0)) }
    drawn.record.push(Step { readings: drawn.record.get(step)?.readings else [], motion })
  }

  found = smooth(drawn.model, drawn.record, judge, drawn.model.sensors.map(sensor => sensor.name))
  for estimate in found.smoothed + found.filtered { expect is_accepted(estimate) }
  for _, signal in found.signals {
    for estimate in signal.smoothed + signal.filtered { expect is_accepted(estimate) }
  }
}

test "a covariance beside a variance of 0 is still refused, if the caller wrote it" {
  expect not is_accepted(Estimate { mean: [0.0, 0.0], covariance: [[1.0, 1e-183], [1e-183, 0.0]] })
}
