// Records whose start is unknown, with answers that were worked out apart from this package.
import kalman { Motion, Step, diagonal, smooth }
import ./helpers/accuracy { is_about }
import ./helpers/scenes { fixed_point, moving_point, quarterly, read, rejected_steps, steps }

fn located(values: [F64?]) -> List<Step> { steps(values) + [Step { readings: [read("b", 3.0)] }] }

test "a fixed point is ranged three times, and then located" {
  found = smooth(fixed_point(0.3, 0.7), located([3.71, 3.69, 3.70]))
  expect found.smoothed.all(
    point => is_about(point, 3.0, 0.01) and is_about(point, 4.0, 0.00929487, component: 1)
  )
  expect rejected_steps(found).is_empty()

  second = found.surprises["a"][1]
  expect second.residuals[0] is some(residual) and residual.is_near(-0.02, 1e-5)
  expect second.deviations[0] is some(deviation) and deviation.is_near(0.0141421, 1e-5)
  expect second.distance.is_near(1.41421, 1e-3)
}

test "a wild reading is rejected while another direction is still unknown" {
  found = smooth(fixed_point(0.3, 0.7), located([3.71, 3.90, 3.69]))
  expect rejected_steps(found) == [1]
  expect found.surprises["a"][1].distance.is_near(13.4350, 1e-3)
  expect found.smoothed.all(
    point => is_about(point, 3.0, 0.01) and is_about(point, 4.0, 0.0109731, component: 1)
  )
}

test "a direction that is never seen stays unknown" {
  for point in smooth(fixed_point(0.3, 0.7), steps([3.71, 3.69, 3.70])).smoothed {
    expect is_about(point, 1.91379, 9.19145e14)
      and is_about(point, 4.46552, 3.93919e14, component: 1)
  }
}

test "a moving point loses no sound reading" {
  var record = steps([1.7, 2.1, 2.8, 3.5, 3.9, 4.6, 5.3, 5.7])
  for step in 5..=7 { record[step].readings.push(read("b", F64(step))) }
  found = smooth(moving_point(0.6, 0.8), record)
  expect rejected_steps(found).is_empty()

  (first, last) = (found.smoothed[0], found.smoothed[7])
  expect is_about(first, -0.010606, 0.486214) and is_about(first, 2.043895, 0.368497, component: 1)
  expect is_about(last, 6.999299, 0.0914343) and is_about(last, 1.964612, 0.115350, component: 1)
}

test "a quarterly series with two gaps has its level and trend" {
  var model = quarterly()
  model.start.covariance = diagonal(List.filled(5, each(1e30, 1e100)))
  var record = steps([4.12, 3.80, 0.0, 3.85, 4.13, 3.87, 0.0, 3.86, 4.19, 3.88, 4.40, 3.92])
  for gap in [2, 6] { record[gap] = Step {} }
  found = smooth(model, record)
  expect rejected_steps(found).is_empty()
  expect is_about(found.smoothed[0], 4.009646, 0.0173267)
  expect is_about(found.smoothed[11], 4.111453, 0.0148107)
  expect is_about(found.smoothed[11], 0.00934424, 0.00434759, component: 1)
}

test "a point that is moved to nobody knows where is found again" {
  var model = fixed_point(0.3, 0.7)
  model.start.covariance = diagonal([1.0, 1.0])
  var record = [Step {}] + located([3.71, 3.69, 3.70])
  record[1].motion = Motion { transition: diagonal([1.0, 1.0]), noise: diagonal([1e30, 1e30]) }
  for point in smooth(model, record).smoothed[1..] {
    expect is_about(point, 3.0, 0.01) and is_about(point, 4.0, 0.00929487, component: 1)
  }
}

// The difference of x and y has a variance of 2.
test "a start that is unknown only by a shared offset keeps what is known of the rest" {
  var model = fixed_point(1.0, -1.0)
  model.start.covariance = [[3e14 + 1.0, 3e14], [3e14, 3e14 + 1.0]]
  surprise = smooth(model, steps([1.0])).surprises["a"][0]
  expect surprise.deviations[0] is some(deviation) and deviation.is_near(2.0001.sqrt(), 1e-3)
}
