// A reading that's used magnifies the rounding by as many deviations as it's off.
import kalman { Estimate, Judge, Model, Motion, Reading, Sensor, Step, diagonal, smooth }
import ./helpers/accuracy { is_about, worst_miss }
import ./helpers/ordeals { ordeal }
import ./helpers/scenes { read, steps }
import ./helpers/trial { Trial }
import ./reference

fn at_zero(covariance: List<List<F64>>) -> Estimate {
  Estimate { mean: covariance.map(_ => 0.0), covariance }
}

fn ungated(row: List<F64>, noise: F64) -> Sensor {
  Sensor { name: "a", observation: [row], noise: [[noise]], reject_below: 0.0 }
}

test "a late wild reading doesn't spoil the start of a component that grows" {
  model = Model {
    start: at_zero(diagonal([1.0, 1.0])),
    motion: Motion { transition: [[1.0, 1.0], [0.0, 3.0]], noise: diagonal([0.0, 0.0]) },
    sensors: [ungated([1.0, 0.0], 1.0)],
  }

  record = steps(List.filled_by<F64?>(24, step => if step == 21 { 1e9 } else { 0.0 }))
  first = smooth(model, record, each(Judge.all)).smoothed[0]
  expect is_about(first, 0.001049098121913959, 2.08819e-11, component: 1)
}

test "two used readings that contradict each other don't spoil a growing component's start" {
  model = Model {
    start: at_zero(diagonal([100.0, 100.0, 0.0])),
    motion: Motion {
      transition: [[1.0, 1.0, 0.0], [0.0, 10.0, 0.0], [0.0, 0.0, 0.0]],
      noise: diagonal([0.0, 0.0, 1e10]),
    },
    sensors: [
      Sensor { name: "a", observation: [[1.0, 0.0, 0.0]], noise: [[0.01]] },
      Sensor { name: "b", observation: [[1.0, 0.0, 1.0]], noise: [[0.01]] },
      Sensor { name: "c", observation: [[0.0, 0.0, 1.0]], noise: [[0.01]] },
    ],
  }

  last = Step { readings: [read("b", 1e5), read("c", -1e5)] }
  found = smooth(model, steps(List.filled<F64?>(10, 0.0)) + [last])
  expect found.surprises.all((_, history) => history.all(surprise => surprise.verdict == :used))
  expect is_about(found.smoothed[0], 1.78621444003539e-4, 1.3065e-10, component: 1)
}

test "a wild first reading doesn't throw off a component that no sensor sees" {
  model = Model {
    start: at_zero([[2e9, 1e9], [1e9, 1e9]]),
    motion: Motion { transition: [[1.0, 1.0], [0.0, 1.0]], noise: diagonal([0.0, 0.0]) },
    sensors: [ungated([0.0, 3.6], 0.0001)],
  }

  found = smooth(model, steps([10000.0, 3.0, 3.0, 3.0, 3.0]), each(Judge.all))
  expect is_about(found.smoothed[0], 556.222, 31622.8)
}

test "several wild later readings don't throw off a component that no sensor sees" {
  model = Model {
    start: at_zero(diagonal([3e6, 3e6])),
    motion: Motion { transition: [[-1.0, 1.0], [0.0, 1.0]], noise: diagonal([1.0, 7.5e-9]) },
    sensors: [ungated([0.0, 100.0], 0.25)],
  }

  found = smooth(model, steps([none, 1e6, -1e7, none, -1e7]), each(Judge.all))
  expect is_about(found.filtered[4], -10.9934, 1732.05)
}

// The reading's two values all but share their noise, so a small gap between them is wild.
test "a wild reading doesn't magnify the rounding in its sensor's noise" {
  noise: List<List<F64>> = [
    [0.2221535264904978, 0.22230231951163143],
    [0.22230231951163143, 0.22245125009729033],
  ]
  model = Model {
    start: at_zero([[15.0]]),
    motion: Motion { transition: [[1.0]], noise: [[0.03]] },
    sensors: [Sensor { name: "a", observation: [[1.0], [1.0]], noise, reject_below: 0.0 }],
  }

  wild = F64(2).powi(each(15..35))
  record = List.filled_by(12, step => Step {
    readings: [Reading { sensor: "a", values: [if step == 11 { wild } else { 0.0 }, 0.0] }],
  })

  expect worst_miss(smooth(model, record).smoothed, reference.solve_long(model, record).smoothed)
    <= 1.0
}

type Length = Int where 1 <= it <= 12
type Power = Int where 0 <= it <= 800

// test/wild_edges.stet searches far more of these, but has only the package's own digits to go by.
test "every estimate is right, however far off the used readings are" (
  seed: u32,
  length: Length,
  power: Power,
  judge: Judge,
) {
  set_time_limit(120s)
  scale = F64(2).powi(power)
  Trial { model, record } = ordeal(seed, length, scale)
  found = smooth(model, record, judge)

  // The reference can't square such a distance, but the means are in proportion to the readings.
  wanted = reference.solve_long(model, ordeal(seed, length, 1.0).record)
  expect worst_miss(found.filtered, with_means_times(scale, wanted.filtered)) <= 1.0
  expect worst_miss(found.smoothed, with_means_times(scale, wanted.smoothed)) <= 1.0
}

fn with_means_times(scale: F64, estimates: [Estimate]) -> List<Estimate> {
  estimates.map(estimate => Estimate { ..estimate, mean: estimate.mean.map(mean => mean * scale) })
}
