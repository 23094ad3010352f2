// Rounding mustn't build up, however long the record is.
import kalman { Estimate, Judge, Model, Motion, Reading, Sensor, Step, diagonal, smooth }
import random
import ./helpers/accuracy { are_close, never_widens }
import ./helpers/checks { check_long, check_signals, check_whole }
import ./helpers/samples { random_threshold, sample }
import ./helpers/scenes { moving_point, read }
import ./helpers/trial { Trial }
import ./helpers/voyages { Hardship, add_glitches, add_lone_reading, voyage }
import ./reference

test "the reference for long records agrees with the plain one" (seed: u32) {
  Trial { model, record } = sample(seed)
  (found, wanted) = (reference.solve_long(model, record), reference.solve(model, record))
  expect are_close(found.filtered, wanted.filtered) and are_close(found.smoothed, wanted.smoothed)
  expect found.misses.map(miss => miss.is_used) == wanted.misses.map(miss => miss.is_used)
}

type Vagueness = Int where 0 <= it <= 60

test "drawn records of up to 200 steps are right, whatever the thresholds" (
  seed: u32,
  vagueness: Vagueness,
) {
  set_time_limit(120s)
  var rng = random.stream(seed, 1)
  hardship = Hardship { vagueness: F64(vagueness), distance: 0.0 }
  var drawn = voyage(seed, rng.between(20, 200), hardship)
  for edit sensor in drawn.model.sensors { sensor.reject_below = random_threshold(edit rng) }
  check_long(drawn)
}

test "drawn records of up to 40 steps are right when they're judged by the whole record" (
  seed: u32,
  vagueness: Vagueness,
) {
  set_time_limit(120s)
  var rng = random.stream(seed, 1)
  var drawn =
    voyage(seed, rng.between(10, 40), Hardship { vagueness: F64(vagueness), distance: 0.0 })
  glitch = F64(10).powi(rng.between(-2, 6))
  if rng.chance(0.5) { add_glitches(edit drawn, edit rng, glitch) }
  if rng.chance(0.3) { add_lone_reading(edit drawn, edit rng) }
  for edit sensor in drawn.model.sensors { sensor.reject_below = random_threshold(edit rng) }
  check_whole(drawn.model, drawn.record)
}

test "signals of up to 40 steps are right, even for a mix that is never read" (
  seed: u32,
  vagueness: Vagueness,
  judge: Judge,
) {
  set_time_limit(120s)
  var rng = random.stream(seed, 1)
  var drawn =
    voyage(seed, rng.between(10, 40), Hardship { vagueness: F64(vagueness), distance: 0.0 })
  for edit sensor in drawn.model.sensors { sensor.reject_below = random_threshold(edit rng) }
  drawn.model.sensors.push(Sensor {
    name: "mix",
    observation: [drawn.model.start.mean.map(_ => F64(rng.between(-1, 1)))],
    noise: [[1e100]],
  })

  check_signals(drawn.model, drawn.record, judge)
}

test "a mean that is far from zero doesn't drift when it's judged by the whole record" {
  set_time_limit(120s)
  Trial { model, record } = ramp(F64(10).powi(each(6..=11)), 1.51, 1000)
  check_whole(model, record)
}

// The second component is balanced at zero, and would double at each step if it weren't. So the
// later readings tell it 2^1100 times as sharply as one does, which no F64 can hold.
test "an unstable component with no motion noise is judged by the whole record" {
  set_time_limit(120s)
  model = Model {
    start: Estimate { mean: [0.0, 0.0], covariance: diagonal([1e6, each(1.0, 0.0)]) },
    motion: Motion { transition: diagonal([1.0, 2.0]), noise: diagonal([0.01, 0.0]) },
    sensors: [Sensor { name: "gauge", observation: [[1.0, 1.0]], noise: [[1.0]] }],
  }

  record = List.filled_by(1100, step => Step { readings: [read("gauge", 5.0 + F64(step).sin())] })
  check_whole(model, record)
}

// One component, which rises by this much at each step. A gauge reads it to within about 0.003.
fn ramp(start: F64, rise: F64, length: Size) -> Trial {
  Trial {
    model: Model {
      start: Estimate { mean: [start], covariance: [[1.0]] },
      motion: Motion { transition: [[1.0]], noise: [[0.0]], offset: [rise] },
      sensors: [Sensor { name: "gauge", observation: [[1.0]], noise: [[1e-5]] }],
    },
    record: List.filled_by(length, step => Step {
      readings: [read("gauge", start + rise * F64(step) + 0.003 * F64(step).sin())],
    }),
  }
}

// Each sum is rounded the same way, and with no motion noise the readings can't put that right.
test "a mean that is far from zero doesn't drift" {
  check_long(ramp(F64(10).powi(each(6..=11)), 1.51, 2000))
}

// The gauge reads a clock that's known exactly, so no estimate has any doubt to hold the drift
// against. The residuals do.
test "a component that is known exactly doesn't drift away from its sensor" {
  var drawn = ramp(F64(10).powi(each(6..=11)), 0.1, 2000)
  drawn.model.start.covariance = [[0.0]]
  check_long(drawn)
}

// The drift is small beside the doubt until the one reading, which corrects it at the last step and
// carries it back to the first.
test "a long silence doesn't spoil what a late reading says about the start" {
  var drawn = ramp(F64(10).powi(each(6..=11)), 1.51, 2000)
  drawn.model.start.covariance = [[1e4]]
  for edit step in drawn.record[..1999] { step.readings.clear() }
  check_long(drawn)
}

// The clock's drift only reaches the level at the last step, whose reading wipes it out again.
test "a clock that is added in late doesn't spoil what the sum says about the rest" {
  start = F64(10).powi(each(6..=11))
  still = Motion { transition: diagonal([1.0, 1.0]), noise: diagonal([0.0, 0.0]) }
  model = Model {
    start: Estimate { mean: [start, 0.0], covariance: diagonal([0.0, 1e4]) },
    motion: Motion { ..still, offset: [1.51, 0.0] },
    sensors: [Sensor { name: "gauge", observation: [[0.0, 1.0]], noise: [[1e-5]] }],
  }

  added = Step {
    readings: [read("gauge", start + 3000.0)],
    motion: Motion { ..still, transition: [[1.0, 0.0], [1.0, 1.0]] },
  }

  check_long(Trial { model, record: List.filled(2000, Step {}) + [added] })
}

// Somewhere in this range, the least extra rounding calls for more digits.
test "readings with no values change no bit, however near the record is to needing more digits" {
  var drawn = ramp(1e5 * F64(1.25).powi(each(0..20)), 0.1, 100)
  wanted = smooth(drawn.model, drawn.record)
  for edit step in drawn.record {
    step.readings.push(Reading { sensor: "gauge", values: [none] })
  }

  expect smooth(drawn.model, drawn.record).smoothed == wanted.smoothed
}

// Hindsight says next to nothing about the direction that the sensor never sees, so there the
// rounding of 50,000 steps once came out on top, by 3 parts in 10^11.
test "no variance grows in a long record that never sees one direction" {
  set_time_limit(120s)
  var model = moving_point(0.6, 0.8)
  model.start.covariance = diagonal(List.filled(4, 100.0))
  model.sensors.truncate(1)
  expect never_widens(smooth(model, List.filled(50_000, Step { readings: [read("a", 0.0)] })))
}
