// What has to hold of any model and record, when each reading is judged by all the others.
import kalman { Invalid, Motion, Overflow, Reading, Step, smooth }
import random
import ./helpers/accuracy { are_close, is_close }
import ./helpers/checks { check_whole, in_order, used_flags }
import ./helpers/samples { sample }
import ./helpers/scenes { gauge, read, track }
import ./helpers/trial { Trial }
import ./reference { review }

test "the verdicts agree with one another, and the estimates with the used readings" (seed: u32) {
  Trial { model, record } = sample(seed)
  check_whole(model, record)
}

// The reference takes a used reading out by a formula. Here it's never put in.
test "a reading's surprise is the one that it would get if it were rejected" (seed: u32) {
  Trial { model, record } = sample(seed)
  found = smooth(model, record, :whole_record)
  for at, surprise in in_order(record, found) {
    var is_used = used_flags(record, found)
    is_used[at] = false
    miss = review(model, record, is_used).0.misses[at]
    expect is_close(surprise.distance, miss.distance)
    expect surprise.chance.is_near(miss.chance, 1e-6 * miss.chance + 1e-300)
  }
}

test "a value that is huge or isn't a number is rejected, and the rest agree without it" (
  seed: u32,
) {
  var rng = random.stream(seed, 1), drawn = sample(seed)
  (sensor, index) = (drawn.model.sensors[0], rng.between(0, drawn.record.size))
  drawn.record.insert(index, Step {})
  wilds = [F64.nan(), -F64.infinity(), 1e30, -1e200, F64.max_value()]
  wild = wilds[rng.below(if sensor.reject_below == 0.0 { 2 } else { wilds.size })]
  var record = copy drawn.record
  record[index].readings.push(Reading {
    sensor: sensor.name,
    values: sensor.observation.map<F64?>(_ => wild),
  })

  found = smooth(drawn.model, record, :whole_record)
  expect in_order(record, found).all(each => each.step != index or each.verdict == :rejected)
  rest = in_order(record, found).filter(each => each.step != index)
  wanted = review(drawn.model, drawn.record, rest.map(each => each.verdict == :used)).0
  expect are_close(found.filtered, wanted.filtered) and are_close(found.smoothed, wanted.smoothed)
  for at, miss in wanted.misses { expect is_close(rest[at].distance, miss.distance) }
}

// Only a stretch of the readings can be used, and the search has to move it a long way.
test "the same holds where the truth drifts away from the model" (seed: u32) {
  set_time_limit(120s)
  var rng = random.new(seed), model = if rng.chance(0.6) { gauge(1e6) } else { track() }
  model.sensors[0].noise = [[1.0]]
  for edit row in model.motion.noise {
    for edit cell in row {
      cell *= if seed % 2 == 0 { 0.0 } else { 1e-4 }
    }
  }

  (length, error) = (rng.between(60, 160), rng.float().powi(3))
  (height, power) = if model.start.mean.size == 1 { (60.0, 0.5) } else { (800.0, 3.0) }
  (rise, is_reversed) = (height * (0.3 + rng.float()), rng.chance(0.5))
  record = List.filled_by(length, step => {
    share = F64(if is_reversed { length - step } else { step }) / F64(length)
    wild = if rng.chance(0.02) { 1e6 } else { 0.0 }
    value = rise * share.pow(power) + error * rng.normal() + wild
    Step { readings: if rng.chance(0.05) { [] } else { [read("a", value)] } }
  })

  check_whole(model, record)
}

// Each threshold is some reading's own chance, and the level is far enough from zero to be rounded.
test "the call ends where readings stand at their gates" (seed: u32) {
  var rng = random.new(seed), model = gauge(1e16)
  level = F64(10).powi(rng.between(0, 9))
  record = List.filled_by(12, _ => Step { readings: [read("a", level + 0.3 * F64(rng.below(3)))] })
  for _ in 0..2 {
    surprises = smooth(model, record, :whole_record).surprises["a"]
    model.sensors[0].reject_below = min(surprises[rng.below(12)].chance, 0.999)
    check_whole(model, record)
  }
}

test "a reading with no values is used and changes nothing, even with a threshold of 1" {
  var model = gauge(1.0)
  model.sensors[0].reject_below = each(0.0, 0.0001, 1.0)
  found =
    smooth(model, [Step { readings: [Reading { sensor: "a", values: [none] }] }], :whole_record)
  expect found.surprises
    == smooth(model, [Step { readings: [Reading { sensor: "a", values: [none] }] }]).surprises
  expect found.surprises["a"][0].verdict == :used
    and found.smoothed == smooth(model, [Step {}]).smoothed
}

test "a threshold of 0 lets in any number, but not a NaN or an infinity" {
  var model = gauge(0.01)
  model.sensors[0].reject_below = 0.0
  readings = [read("a", each(F64.nan(), F64.infinity(), F64.max_value())), read("a", 1e200)]
  found = smooth(model, [Step { readings }], :whole_record)
  expect found.surprises["a"].map(each => each.verdict) == [:rejected, :used]
  expect found.smoothed[0].mean[0].is_near(5e199, 1e187)
}

test "bad input and an overflow are reported as they are by default" {
  var model = gauge(1.0)
  stray = Step { readings: [read("b", 1.0)] }
  expect smooth(model, [Step {}, stray], :whole_record) fails Invalid {
    field: "record[1].readings[0].sensor",
    fault: :unknown_sensor("b"),
  }

  backward = Step { motion: Motion { ..model.motion, noise: [[-1.0]] } }
  expect smooth(model, [Step {}, backward], :whole_record) fails Invalid {
    field: "record[1].motion.noise",
    fault: :not_semidefinite,
  }

  model.motion.transition = [[1e10]]
  expect smooth(model, List.filled(40, Step {}) + [stray], :whole_record) fails Overflow {
    step: 16,
  }
}
