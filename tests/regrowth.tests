// A state may shrink past an F64's range, and may then grow back.
import kalman { Estimate, Judge, Model, Motion, PrecisionLost, Sensor, Step, diagonal, smooth }
import random
import ./helpers/accuracy { is_about, worst_miss }
import ./helpers/checks { check_whole }
import ./helpers/samples { sample }
import ./helpers/scenes { read }
import ./reference

const halving = Model {
  start: Estimate { mean: [10.0], covariance: [[4.0]] },
  motion: Motion { transition: [[0.5]], noise: [[0.0]] },
  sensors: [Sensor { name: "a", observation: [[1.0]], noise: [[1.0]] }],
}

// The state is halved this many times, and doubled as often. Then it's read.
fn there_and_back(count: Size) -> List<Step> {
  doubling = Step { motion: Motion { transition: [[2.0]], noise: [[0.0]] } }
  var record = List.filled(count + 1, Step {}) + List.filled(count, doubling)
  record[2 * count].readings.push(read("a", 11.0))
  record
}

test "a state that stays within an F64's range comes back whole" {
  found = smooth(halving, there_and_back(1000), each(Judge.all))
  expect found.surprises["a"][0].verdict == :used
  expect is_about(found.smoothed[each(0, 2000)], 10.8, F64(0.8).sqrt())
}

test "a state that comes back from beyond an F64's range isn't called exact" {
  expect smooth(halving, there_and_back(1100), each(Judge.all)) fails PrecisionLost { .. }
}

test "a state that decays away and never comes back is no trouble" {
  set_time_limit(120s)
  found = smooth(halving, List.filled(100_001, Step {}), each(Judge.all))
  expect is_about(found.smoothed[0], 10.0, 2.0)
  expect found.smoothed[100_000] == Estimate { mean: [0.0], covariance: [[0.0]] }
}

test "a state that has decayed away can be given a new value by a motion's offset and noise" {
  renewed = Step {
    readings: [read("a", 11.0)],
    motion: Motion { transition: [[0.5]], noise: [[4.0]], offset: [10.0] },
  }

  found = smooth(halving, List.filled(2000, Step {}) + [renewed], each(Judge.all))
  expect found.surprises["a"][0].verdict == :used
  expect is_about(found.smoothed[2000], 10.8, 0.894427)
  expect is_about(found.smoothed[0], 10.0, 2.0)
}

// Each of eight steps shrinks a component by this power of 2, so a total of 128 is just past the
// normal numbers.
type Depth = Int where 100 <= it <= 160

// A silent step that multiplies some of the components by a power of 2, which is exact.
fn scaling(is_scaled: [Bool], power: Int) -> Step {
  factors = is_scaled.map(scaled => if scaled { F64(2).powi(power) } else { 1.0 })
  Step { motion: Motion { transition: diagonal(factors), noise: diagonal(factors.map(_ => 0.0)) } }
}

test "shrinking and growing back changes no other step's estimate, or else the call fails" (
  seed: u32,
  depth: Depth,
  judge: Judge,
) {
  var rng = random.stream(seed, 1), drawn = sample(seed)
  for edit sensor in drawn.model.sensors { sensor.reject_below = 0.0 }
  if rng.chance(0.3) {
    drawn.model.sensors.clear()
    for edit step in drawn.record { step.readings.clear() }
  }

  if rng.chance(0.3) {
    drawn.model.start.covariance = diagonal(drawn.model.start.mean.map(_ => 0.0))
  }

  (model, record) = (drawn.model, [Step {}] + drawn.record)
  (at, is_scaled) = (rng.between(1, record.size), model.start.mean.map(_ => rng.chance(0.7)))
  (down, up) =
    (List.filled(8, scaling(is_scaled, -depth)), List.filled(8, scaling(is_scaled, depth)))
  expect smooth(model, copy record[..at] + down, judge) succeeds

  found = smooth(
    model,
    copy record[..at] + down + up + copy record[at..],
    judge,
  ) catch PrecisionLost(lost) {
    expect depth > 120

    // The whole record may name an earlier reading, which it couldn't hold against the later ones.
    expect lost.step >= at or judge == :whole_record
    return
  }

  wanted = reference.solve_long(model, record)
  expect worst_miss(found.filtered[..at] + found.filtered[at + 16..], wanted.filtered) <= 1.0
  expect worst_miss(found.smoothed[..at] + found.smoothed[at + 16..], wanted.smoothed) <= 1.0
}

// In the silence, the gap between two components shrinks and grows back. The later readings say
// next to nothing of what the first one saw, but their rounding in there would.
test "a mix that shrinks and grows back doesn't spoil a residual from the whole record" {
  model = Model {
    start: Estimate { mean: [0.0, 0.0, 0.0], covariance: diagonal([6e6, 2e5, 1e6]) },
    motion: Motion {
      transition: [[10.0, 0.0, 0.0], [-1.3, 0.0, 0.0], [-0.6, -0.3, -1.0]],
      noise: diagonal([5e4, 0.0, 0.0]),
    },
    sensors: [
      Sensor { name: "a", observation: [[0.0, 0.0, 1.0]], noise: [[1e-5]] },
      Sensor { name: "b", observation: [[1.0, 0.0, 1.0]], noise: [[0.006]] },
      Sensor { name: "c", observation: [[0.0, 0.0, 1.0]], noise: [[2e-4]] },
    ],
  }

  factor = F64(2).powi(each(25..40))
  squeeze = [1.0 / factor, factor].map(share => Step {
    motion: Motion {
      transition: [[1.0, 0.0, 0.0], [0.0, share, 1.0 - share], [0.0, 0.0, 1.0]],
      noise: diagonal([0.0, 0.0, 0.0]),
    },
  })

  first = Step { readings: [read("a", 0.0), read("b", 0.0)] }
  last = Step { readings: [read("c", -0.25), read("a", -0.28), read("b", -0.23)] }
  check_whole(model, [first] + squeeze + [last])
}
