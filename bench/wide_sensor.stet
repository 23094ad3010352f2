// Smooths the readings of a sensor that has thousands of independent values, and fails if the
// answer is wrong. test/wide_sensor.sh times each kind of call.
import kalman { Estimate, Judge, Model, Motion, Reading, Sensor, Step, diagonal, smooth }

fn camera(count: Size) -> Model {
  Model {
    start: Estimate { mean: [0.0], covariance: [[1e6]] },
    motion: Motion { transition: [[1.0]], noise: [[0.04]] },
    sensors: [
      Sensor {
        name: "camera",
        observation: List.filled(count, [1.0]),
        noise: diagonal(List.filled(count, 1.0)),
      },
    ],
  }
}

fn fives(count: Size) -> Step {
  Step { readings: [Reading { sensor: "camera", values: List.filled<F64?>(count, 5.0) }] }
}

fn check(estimate: Estimate, deviation: F64) {
  if not estimate.mean[0].is_near(5.0, deviation / 1000.0)
      or not estimate.deviation(0).is_near(deviation, deviation / 1000.0) {
    panic("{estimate} should be 5 ± {deviation}")
  }
}

fn ten_steps() {
  for judge in Judge.all {
    found = smooth(camera(4096), List.filled(10, fives(4096)), judge)
    if found.surprises["camera"].count(each => each.verdict == :used) != 10 {
      panic("a reading was rejected")
    }

    check(found.filtered[0], 0.015625)
    check(found.filtered[9], 0.015578)
  }
}

fn main() {
  match Env.args() {
    ["ten_steps"] => ten_steps()
    else => panic("say ten_steps")
  }
}
