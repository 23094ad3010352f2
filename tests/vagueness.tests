// However little is known of the state, and however that came about, the answer is the right one.
import kalman { Estimate, Judge, Model, Motion, Rows, Sensor, Step, diagonal }
import random { Rng }
import ./helpers/checks { check_short, check_signals, check_whole }
import ./helpers/samples { random_threshold, sample }
import ./helpers/scenes { fixed_point, moving_point, quarterly, read }
import ./helpers/trial { Trial, dot }
import ./reference { table_of }

type Scene = fixed | moving | seasonal

// Where the doubt comes from.
type Doubt =
  | whole_start
  | part_of_start
  | correlated_start  // It's often singular, so that some directions are known exactly.
  | shared_offset     // The components are far better known relative to each other.
  | wild_guess        // The start's mean is as far off as its variance allows.
  | leap              // One step has a huge noise.
  | stretch           // One step multiplies a modest doubt.

// The doubt is a variance of 10 to this power.
type Power = Int where 0 <= it <= 100

test "everyday records are right, whatever is unknown" (seed: u32, scene: Scene, doubt: Doubt) {
  set_time_limit(120s)
  var rng = random.new(seed), drawn = everyday(edit rng, scene)
  add_doubt(edit rng, edit drawn, doubt, 30)
  check_short(drawn)
}

test "everyday records are right, however vague" (
  seed: u32,
  scene: Scene,
  doubt: Doubt,
  power: Power,
) {
  set_time_limit(120s)
  var rng = random.new(seed), drawn = everyday(edit rng, scene)
  add_doubt(edit rng, edit drawn, doubt, power)
  check_short(drawn)
}

test "random models are right, however vague" (seed: u32, doubt: Doubt, power: Power) {
  check_short(vague_sample(seed, doubt, power))
}

test "vague records are right when they're judged by the whole record" (
  seed: u32,
  scene: Scene?,
  doubt: Doubt,
  power: Power,
) {
  set_time_limit(120s)
  Trial { model, record } = either_kind(seed, scene, doubt, power)
  check_whole(model, record)
}

test "the signals of vague records are right" (
  seed: u32,
  scene: Scene?,
  doubt: Doubt,
  power: Power,
  judge: Judge,
) {
  set_time_limit(120s)
  Trial { model, record } = either_kind(seed, scene, doubt, power)
  check_signals(model, record, judge)
}

// An everyday record if there's a scene, and otherwise a random one.
fn either_kind(seed: u32, scene: Scene?, doubt: Doubt, power: Power) -> Trial {
  chosen = scene else return vague_sample(seed, doubt, power)
  var rng = random.new(seed), drawn = everyday(edit rng, chosen)
  add_doubt(edit rng, edit drawn, doubt, power)
  drawn
}

fn vague_sample(seed: u32, doubt: Doubt, power: Power) -> Trial {
  var rng = random.stream(seed, 1), drawn = sample(seed)
  share = F64(10).powi(rng.between(-14, -1))
  loosen(edit drawn.model.start.covariance, share)
  loosen(edit drawn.model.motion.noise, share)
  for edit step in drawn.record {
    if edit step.motion is some(motion) { loosen(edit motion.noise, share) }
  }

  add_doubt(edit rng, edit drawn, doubt, power)
  drawn
}

// The first reading leaves a trace of the start's rounding, and the wild one multiplies it.
test "a wild speed that is let in doesn't throw off a position that is never seen" {
  model = Model {
    start: Estimate { mean: [0.0, 0.0], covariance: diagonal([1e16, 1e16]) },
    motion: Motion { transition: [[1.0, 0.1], [0.0, 1.0]], noise: diagonal([0.0, 0.0]) },
    sensors: [Sensor { name: "a", observation: [[0.0, 1.0]], noise: [[1e-4]], reject_below: 0.0 }],
  }

  speeds = [1.0, 1.0, 1.0, F64(10).powi(each(2..=9))]
  readings = speeds.map(speed => Step { readings: [read("a", speed)] })
  check_short(Trial { model, record: List.filled(2, Step {}) + readings })
}

// A sample's singular covariance is off by rounding, and often impossible. The package takes it as
// singular, as README.md says, but the reference takes it at its word, and a huge transition would
// magnify the difference. This leaves no doubt about the rank.
fn loosen(edit covariance: Rows, share: F64) {
  for i in 0..covariance.size { covariance[i][i] *= 1.0 + share }
}

// Draws a direction for the sensor, a true state, gaps and a few wild readings. The start is
// modest.
fn everyday(edit rng: Rng, scene: Scene) -> Trial {
  angle = 6.0 * rng.float()
  var model = match scene {
    :fixed => fixed_point(angle.cos(), angle.sin())
    :moving => moving_point(angle.cos(), angle.sin())
    :seasonal => quarterly()
  }

  var state = model.start.mean.map(_ => rng.normal()), record = List<Step>()
  model.start.covariance = diagonal(state.map(_ => 1.0))
  for edit sensor in model.sensors { sensor.reject_below = random_threshold(edit rng) }
  for _ in 0..rng.between(2, 10) {
    var step = Step {}
    for sensor in model.sensors {
      if not rng.chance(if sensor.name == "a" { 0.8 } else { 0.2 }) { continue }
      error = sensor.noise[0][0].sqrt() * rng.normal() * if rng.chance(0.1) { 20.0 } else { 1.0 }
      step.readings.push(read(sensor.name, dot(sensor.observation[0], state) + error))
    }

    record.push(step)
    state = model.motion.transition.map(row => dot(row, state))
  }

  Trial { model, record }
}

fn add_doubt(edit rng: Rng, edit drawn: Trial, doubt: Doubt, power: Power) {
  (size, variance) = (drawn.model.start.mean.size, F64(10).powi(power))
  everywhere = diagonal(List.filled(size, variance))
  edit start = drawn.model.start
  match doubt {
    :whole_start => start.covariance = everywhere
    :part_of_start => for i in 0..size {
      if rng.chance(0.5) { start.covariance[i][i] += variance }
    }
    :correlated_start => {
      // Small whole numbers times a power of 2 are exact, so the rank is too.
      sources = rng.between(1, size)
      mix = table_of(size, sources, (_, _) => F64(rng.between(-3, 3)))
      start.covariance =
        table_of(size, size, (i, j) => dot(mix[i], mix[j]).ldexp(variance.frexp().1))
    }
    :shared_offset => start.covariance = table_of(size, size, (i, j) => {
      variance + if i == j { max(variance / 1e14, 1.0) } else { 0.0 }
    })
    :wild_guess => start = Estimate {
      mean: List.filled_by(size, _ => variance.sqrt() * (rng.float() - 0.5)),
      covariance: everywhere,
    }
    :leap | :stretch => {
      var motion = copy drawn.model.motion
      if doubt == :leap {
        motion.noise = everywhere
      } else {
        motion.transition = diagonal(List.filled(size, variance.sqrt()))
      }

      drawn.record.insert(rng.between(0, drawn.record.size), Step { motion })
    }
  }
}
