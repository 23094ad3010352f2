// Smooths a simulated record of a million steps, and compares the answer with the simulation's true
// states. That checks what a short record can't: that rounding doesn't build up, and that the
// stated uncertainties and chances are the real ones.
import kalman { Estimate, Model, Motion, Reading, Sensor, Step, diagonal, smooth }
import random

const step_count = 1_000_000
const glitch_period = 1000

// The state is a position and a speed. The noise is one push, so its covariance is singular.
fn tracker(start_variance: F64) -> Model {
  Model {
    start: Estimate { mean: [0.0, 0.0], covariance: diagonal([start_variance, start_variance]) },
    motion: Motion {
      transition: [[1.0, 1.0], [0.0, 1.0]],
      noise: [[0.0025, 0.005], [0.005, 0.01]],
    },
    sensors: [
      Sensor { name: "radar", observation: diagonal([1.0, 1.0]), noise: diagonal([4.0, 1.0]) },
      Sensor { name: "wheel", observation: [[0.0, 1.0]], noise: [[0.25]] },
    ],
  }
}

fn is_glitch(step: Int) -> Bool { step % glitch_period == glitch_period - 1 }

// Returns the true positions, and the record. Every sensor is silent for a tenth of the time.
fn simulate_run() -> (List<F64>, List<Step>) {
  var rng = random.new(1), position = 0.0, speed = 0.0
  var positions = List<F64>(), record = List<Step>()
  for step in 0..step_count {
    push = 0.1 * rng.normal()
    (position, speed) = (position + speed + push / 2.0, speed + push)
    positions.push(position)

    glitch = if is_glitch(step) { 100.0 } else { 0.0 }
    radar = Reading {
      sensor: "radar",
      values: [
        position + 2.0 * rng.normal(),
        if rng.chance(0.5) { speed + rng.normal() } else { none },
      ],
    }

    wheel = Reading { sensor: "wheel", values: [speed + 0.5 * rng.normal() + glitch] }
    record.push(if 100 <= step % 500 < 150 { Step {} } else { Step { readings: [radar, wheel] } })
  }

  (positions, record)
}

fn insist(holds: Bool, rule: Str) {
  if not holds { panic("it isn't true that {rule}") }
}

fn main() {
  (positions, record) = simulate_run()
  for start_variance in [1e12, 1e30] { check_run(start_variance, positions, record) }
  check_signal(positions, record)
}

// The radar's first value is the position.
fn check_signal(positions: [F64], record: [Step]) {
  started = Clock.monotonic()
  radar = smooth(tracker(1e12), record, signals_of: ["radar"]).signals["radar"]
  Console.print("with the radar's signal, they took {Clock.monotonic() - started}")
  for estimates in [radar.smoothed, radar.filtered] {
    insist(estimates.size == step_count, "each step has a signal")
    insist(error_ratio(estimates, positions).is_near(1.0, 0.03), "its variance is the real one")
  }
}

// Returns the mean of the position's squared error over its stated variance.
fn error_ratio(estimates: [Estimate], positions: [F64]) -> F64 {
  var squared_errors = 0.0
  for step, estimate in estimates {
    squared_errors += (estimate.mean[0] - positions[step]).powi(2) / estimate.variance(0)
  }

  squared_errors / F64(step_count)
}

fn check_run(start_variance: F64, positions: [F64], record: [Step]) {
  started = Clock.monotonic()
  found = smooth(tracker(start_variance), record)
  Console.print(
    "from a variance of {start_variance}, {step_count} steps took {Clock.monotonic() - started}"
  )

  insist(found.smoothed.size == step_count, "each step has an estimate")
  for step, estimate in found.smoothed {
    for i in 0..2 {
      insist(estimate.variance(i) <= found.filtered[step].variance(i), "no variance grows")
    }
  }

  ratio = error_ratio(found.smoothed, positions)
  Console.print("the squared error is {ratio} times the stated variance")
  insist(ratio.is_near(1.0, 0.03), "the stated variance is the real one")

  wheel = found.surprises["wheel"]
  insist(
    wheel.count(surprise => is_glitch(surprise.step) and surprise.verdict == :rejected)
      == step_count / glitch_period,
    "each glitch is rejected",
  )

  // The radar's 900,000 readings are sound, so it should lose 90 of them, give or take 10.
  lost = found.surprises["radar"].count(surprise => surprise.verdict == :rejected)
  Console.print("{lost} sound readings were rejected")
  insist(60 <= lost <= 120, "a sound reading is rejected once in 10,000")
}
