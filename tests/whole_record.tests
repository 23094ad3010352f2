// Judging each reading by all the others. The first tests have answers that were worked out apart
// from this package, and the later ones say what has to hold of any model and record.
import kalman {
  Estimate, Invalid, Model, Motion, Overflow, Reading, Reconstruction, Sensor, Step, Verdict,
  diagonal, smooth,
}
import random
import ./helpers/accuracy { are_about, are_close, is_close, is_off_by }
import ./helpers/checks { check_whole, in_order, used_flags }
import ./helpers/samples { sample }
import ./helpers/scenes { fixed_point, gauge, read, rejected_steps, steps, track }
import ./helpers/trial { Trial }
import ./reference { review }

fn are_at(found: Reconstruction, distances: [F64]) -> Bool {
  found.surprises["a"].size == distances.size and every at, distance in distances {
    found.surprises["a"][at].distance.is_near(distance, 0.001)
  }
}

test "a wild first reading is outvoted by the later ones, however large it is" {
  variance = each(1e6, 1e30, 1e300)
  wild = each(99.0, 1e15, 1e300, F64.max_value(), -F64.infinity(), F64.nan())
  found = smooth(gauge(variance), steps([wild, 5.0, 5.1, 5.2]), :whole_record)
  expect rejected_steps(found) == [0]

  [first, second, third, fourth] = found.surprises["a"] else panic("there are four")
  expect wild != 99.0
    or (is_off_by(first, 93.98, 0.241424) and first.distance.is_near(389.273, 0.001))
  expect is_off_by(second, -0.116667, 0.241523) and is_off_by(third, 0.0, 0.187083)
  expect is_off_by(fourth, 0.116667, 0.241523)
  expect are_about(found.smoothed, [
    (5.02, 0.21974),
    (5.02, 0.0910259),
    (5.1, 0.0845154),
    (5.18, 0.0910259),
  ])
  expect are_about(found.filtered, [
    (0.0, variance.sqrt()),
    (5.0, 0.1),
    (5.08333, 0.0912871),
    (5.18, 0.0910259),
  ])
}

test "the default judge believes a wild first reading, and rejects the sound ones" {
  expect rejected_steps(smooth(gauge(1e6), steps([99.0, 5.0, 5.1, 5.2]))) == [1, 2, 3]
}

test "a wild reading is outvoted by those at its own step, in any order" {
  var values: List<F64> = [900.0]
  for value in [5.0, 5.1, 5.2] { values.insert(each(0..=values.size), value) }
  record = [Step { readings: values.map(value => read("a", value)) }]
  found = smooth(gauge(1e30), record, :whole_record)
  for at, surprise in found.surprises["a"] {
    if values[at] == 900.0 {
      expect surprise.verdict == :rejected and is_off_by(surprise, 894.9, 0.11547)
    } else {
      expect surprise.verdict == :used and is_off_by(surprise, 1.5 * (values[at] - 5.1), 0.122474)
    }
  }

  expect are_about(found.smoothed, [(5.1, 0.057735)])
  expect rejected_steps(smooth(gauge(1e30), record)).is_empty()
}

test "readings that all agree are all used, though the earlier steps alone would reject one" {
  record = steps([5.0, 5.0, 5.98, 5.98])
  found = smooth(gauge(1e6), record, :whole_record)
  expect rejected_steps(found).is_empty() and are_at(found, [0.69587, 2.67982, 2.67982, 0.69587])
  for step, mean in [5.02882, 5.14412, 5.83588, 5.95118] {
    expect found.smoothed[step].mean[0].is_near(mean, 5e-5)
  }

  expect rejected_steps(smooth(gauge(1e6), record)) == [2]
}

// Each of the far readings is plausible beside the others. Rejecting them all would agree too, with
// a far lower misfit.
test "finite readings that agree are all used, even where rejecting them would fit better" {
  (level, variance) = each((5.0, 0.04), (1e9, 1e7), (1e14, 1e12))
  record = [Step { readings: List.filled(10, read("a", level)) + [read("a", F64.nan())] }]
  found = smooth(gauge(variance), record, :whole_record)
  expect found.surprises["a"].map(each => each.verdict)
    == List.filled(10, Verdict.used) + [:rejected]
}

test "a threshold of 0 lets a wild reading in, and each is held against all the others" {
  var model = gauge(1e6)
  model.sensors[0].reject_below = 0.0
  found = smooth(model, steps([99.0, 5.0, 5.1, 5.2]), :whole_record)
  expect rejected_steps(found).is_empty() and are_at(found, [389.273, 248.795, 42.8316, 10.6392])
  for step, mean in [82.876, 18.3799, 7.40343, 5.64069] {
    expect found.smoothed[step].mean[0].is_near(mean, 1e-4)
  }
}

test "a record's only reading is held against the start" {
  found = smooth(gauge(1e30), [Step {}] + steps([5.0]) + [Step {}], :whole_record)
  expect rejected_steps(found).is_empty() and are_at(found, [0.0])
  expect is_off_by(found.surprises["a"][0], 5.0, 1e15)
  expect are_about(found.smoothed, [(5.0, 0.223607), (5.0, 0.1), (5.0, 0.223607)])
}

test "judged as a whole, an empty record has no estimates and no surprises" {
  found = smooth(gauge(1e30), [], :whole_record)
  expect found.smoothed.is_empty() and found.filtered.is_empty() and found.surprises["a"].is_empty()
}

test "readings with values missing outvote a whole one" {
  model = Model {
    start: Estimate { mean: [0.0, 0.0], covariance: diagonal([1e30, 1e30]) },
    motion: Motion { transition: diagonal([1.0, 1.0]), noise: diagonal([0.0, 0.0]) },
    sensors: [
      Sensor { name: "a", observation: diagonal([1.0, 1.0]), noise: [[1.0, 0.5], [0.5, 1.0]] },
    ],
  }

  log: List<List<F64?>> = [[50.0, 2.0], [1.0, none], [2.0, 3.0], [none, 1.0], [0.0, 2.0]]
  record = log.map(values => Step { readings: [Reading { sensor: "a", values }] })
  found = smooth(model, record, :whole_record)
  expect rejected_steps(found) == [0]
  expect are_at(found, [48.5298, 0.20702, 1.48645, 1.24212, 1.18723])
  expect are_about(found.smoothed, List.filled(5, (0.828571, 0.560612)))
  expect are_about(found.smoothed, List.filled(5, (2.02857, 0.560612)), component: 1)
}

// The fixes are 2 above and 2 below these positions in turn.
fn fixes(positions: [F64]) -> List<Step> {
  steps(
    List.filled_by<F64?>(positions.size, k => positions[k] + if k % 2 == 0 { 2.0 } else { -2.0 })
  )
}

fn stays_within(found: Reconstruction, positions: [F64], limit: F64) -> Bool {
  every step, position in positions { found.smoothed[step].mean[0].is_near(position, limit) }
}

test "a track loses just its wild fixes: the first, one after a tunnel and a run of ten" {
  positions = List.filled_by(300, k => 10.0 * F64(k))
  (wild, offset) = ([0, 160] + List.filled_by(10, k => 230 + k), each(100.0, 20.0, 1e6, 1e300))
  var seen = copy positions
  for step in wild {
    seen[step] += if step == 160 { 0.8 * offset } else { offset }
  }

  var record = fixes(seen)
  for step in 100..160 { record[step] = Step {} }

  found = smooth(track(), record, :whole_record)
  expect rejected_steps(found) == wild and stays_within(found, positions, 1.0)
  expect offset != 100.0 or rejected_steps(smooth(track(), record)).size == 238
}

test "a track is followed through a real change of speed" {
  positions = List.filled_by(300, k => F64(10 * k + 5 * max(k - 150, 0)))
  found = smooth(track(), fixes(positions), :whole_record)
  expect rejected_steps(found).size <= 10 and stays_within(found, positions, 15.0)
  expect rejected_steps(smooth(track(), fixes(positions))).size == 148
}

// The zeros agree with the start and with each other, and the rest are far too far off to pull
// them.
test "a sensor that reads zero until it has warmed up doesn't cost the rest of the record" {
  record = steps([0.0, 0.0, 0.0]) + steps(List.filled_by<F64?>(100, k => 1e7 + 0.1 * F64(k).sin()))
  expect rejected_steps(smooth(gauge(each(1e16, 1e30)), record, :whole_record)) == [0, 1, 2]
}

test "a start that is unknown, and far from the truth, costs no sound fix" {
  var model = track()
  (variance, far) = each((1e6, 2e3), (1e12, 2e6), (1e30, 1e12), (1e100, 1e12))
  model.start.covariance = diagonal([variance, variance])
  (speed, wild) = (each(0.0, far / 1000.0), each(0..6))
  record = fixes(List.filled_by(6, k => far + speed * F64(k) + if k == wild { 100.0 } else { 0.0 }))
  expect rejected_steps(smooth(model, record, :whole_record)) == [wild]
}

// Believing the first reading would have the state double at each step, until it overflowed.
test "a wild reading that ruins the usual call is just rejected" {
  var model = gauge(1e6)
  model.motion.transition = [[2.0]]
  record = steps([99.0]) + steps(List.filled<F64?>(1100, 0.0))
  expect smooth(model, record) fails _
  expect rejected_steps(smooth(model, record, :whole_record)) == [0]
}

test "a settling level that is modeled as a constant keeps just its last stretch of readings" {
  var model = gauge(1e6)
  (model.motion.noise, model.sensors[0].noise) = ([[0.0]], [[1.0]])
  found = smooth(model, steps(List.filled_by<F64?>(2000, k => F64(k).sqrt() / 2.0)), :whole_record)
  expect rejected_steps(found) == List.filled_by(907, k => k)
  expect are_about(found.smoothed, List.filled(2000, (18.943627, 0.0302475)))
}

test "the verdicts agree with one another, and the estimates with the used readings" (seed: u32) {
  Trial { model, record } = sample(seed)
  check_whole(model, record)
}

// The reference takes a used reading out by a formula. Here it's never put in.
test "a reading's surprise is the one that it would get if it were rejected" (seed: u32) {
  Trial { model, record } = sample(seed)
  found = smooth(model, record, :whole_record)
  for at, surprise in in_order(record, found) {
    var is_used = used_flags(record, found)
    is_used[at] = false
    miss = review(model, record, is_used).0.misses[at]
    expect is_close(surprise.distance, miss.distance)
    expect surprise.chance.is_near(miss.chance, 1e-6 * miss.chance + 1e-300)
  }
}

test "a value that is huge or isn't a number is rejected, and the rest agree without it" (
  seed: u32,
) {
  var rng = random.stream(seed, 1), drawn = sample(seed)
  (sensor, index) = (drawn.model.sensors[0], rng.between(0, drawn.record.size))
  drawn.record.insert(index, Step {})
  wilds = [F64.nan(), -F64.infinity(), 1e30, -1e200, F64.max_value()]
  wild = wilds[rng.below(if sensor.reject_below == 0.0 { 2 } else { wilds.size })]
  var record = copy drawn.record
  record[index].readings.push(Reading {
    sensor: sensor.name,
    values: sensor.observation.map<F64?>(_ => wild),
  })

  found = smooth(drawn.model, record, :whole_record)
  expect in_order(record, found).all(each => each.step != index or each.verdict == :rejected)
  rest = in_order(record, found).filter(each => each.step != index)
  wanted = review(drawn.model, drawn.record, rest.map(each => each.verdict == :used)).0
  expect are_close(found.filtered, wanted.filtered) and are_close(found.smoothed, wanted.smoothed)
  for at, miss in wanted.misses { expect is_close(rest[at].distance, miss.distance) }
}

// Only a stretch of the readings can be used, and the search has to move it a long way.
test "the verdicts agree with one another where the truth drifts away from the model" (seed: u32) {
  set_time_limit(120s)
  var rng = random.new(seed), model = if rng.chance(0.6) { gauge(1e6) } else { track() }
  model.sensors[0].noise = [[1.0]]
  for edit row in model.motion.noise {
    for edit cell in row {
      cell *= if seed % 2 == 0 { 0.0 } else { 1e-4 }
    }
  }

  (length, error) = (rng.between(60, 160), rng.float().powi(3))
  (height, power) = if model.start.mean.size == 1 { (60.0, 0.5) } else { (800.0, 3.0) }
  (rise, is_reversed) = (height * (0.3 + rng.float()), rng.chance(0.5))
  record = List.filled_by(length, step => {
    share = F64(if is_reversed { length - step } else { step }) / F64(length)
    wild = if rng.chance(0.02) { 1e6 } else { 0.0 }
    value = rise * share.pow(power) + error * rng.normal() + wild
    Step { readings: if rng.chance(0.05) { [] } else { [read("a", value)] } }
  })

  check_whole(model, record)
}

// Each threshold is some reading's own chance, and the level is far enough from zero to be rounded.
test "the search for verdicts ends where readings stand at their gates" (seed: u32) {
  var rng = random.new(seed), model = gauge(1e16)
  level = F64(10).powi(rng.between(0, 9))
  record = List.filled_by(12, _ => Step { readings: [read("a", level + 0.3 * F64(rng.below(3)))] })
  for _ in 0..2 {
    surprises = smooth(model, record, :whole_record).surprises["a"]
    model.sensors[0].reject_below = min(surprises[rng.below(12)].chance, 0.999)
    check_whole(model, record)
  }
}

test "the whole record uses a reading with no values, even with a threshold of 1" {
  var model = gauge(1.0)
  model.sensors[0].reject_below = each(0.0, 0.0001, 1.0)
  found =
    smooth(model, [Step { readings: [Reading { sensor: "a", values: [none] }] }], :whole_record)
  expect found.surprises
    == smooth(model, [Step { readings: [Reading { sensor: "a", values: [none] }] }]).surprises
  expect found.surprises["a"][0].verdict == :used
    and found.smoothed == smooth(model, [Step {}]).smoothed
}

test "with a threshold of 0, the whole record lets in any number, but no NaN or infinity" {
  var model = gauge(0.01)
  model.sensors[0].reject_below = 0.0
  readings = [read("a", each(F64.nan(), F64.infinity(), F64.max_value())), read("a", 1e200)]
  found = smooth(model, [Step { readings }], :whole_record)
  expect found.surprises["a"].map(each => each.verdict) == [:rejected, :used]
  expect found.smoothed[0].mean[0].is_near(5e199, 1e187)
}

test "the whole record reports bad input and an overflow as the default judge does" {
  var model = gauge(1.0)
  stray = Step { readings: [read("b", 1.0)] }
  expect smooth(model, [Step {}, stray], :whole_record) fails Invalid {
    field: "record[1].readings[0].sensor",
    fault: :unknown_sensor("b"),
  }

  backward = Step { motion: Motion { ..model.motion, noise: [[-1.0]] } }
  expect smooth(model, [Step {}, backward], :whole_record) fails Invalid {
    field: "record[1].motion.noise",
    fault: :not_semidefinite,
  }

  model.motion.transition = [[1e10]]
  expect smooth(model, List.filled(40, Step {}) + [stray], :whole_record) fails Overflow {
    step: 16,
  }
}

// A reading may be all that tells of some direction, which is unknown again once it's left out.
// Sensor b reads once. Without it, the doubt that a never sees would grow far past any that the
// estimates have. Some of a's readings are wild, and let in.
test "the later readings don't seem to see a direction that only the first one does" {
  set_time_limit(120s)
  var model = fixed_point(0.3, 0.7)
  (growth, spread) = (each(1.0, 1.2, 1.5), each(0.01, 100.0, 1e6))
  model.start.covariance = diagonal(List.filled(2, F64(10).powi(each(4, 8, 12, 16, 30, 44))))
  model.motion.transition = diagonal([growth, growth])
  model.motion.noise = diagonal(List.filled(2, each(0.0, 1e-4)))
  model.sensors[0].reject_below = 0.0
  var record = List.filled_by(40, step => Step { readings: [read("a", spread * F64(step).sin())] })
  record[0].readings.insert(0, read("b", 0.02))
  check_whole(model, record)
}
