// Smooths the readings of a sensor that has thousands of independent values, and fails if the
// answer is wrong. test/wide_sensor.sh times each kind of call.
import kalman { Estimate, Invalid, Judge, Model, Motion, Reading, Sensor, Step, diagonal, smooth }
import ../tests/helpers/accuracy { is_about }

fn camera(count: Size) -> Model {
  Model {
    start: Estimate { mean: [0.0], covariance: [[1e6]] },
    motion: Motion { transition: [[1.0]], noise: [[0.04]] },
    sensors: [
      Sensor {
        name: "camera",
        observation: List.filled(count, [1.0]),
        noise: diagonal(List.filled(count, 1.0)),
      },
    ],
  }
}

fn fives(count: Size) -> Step {
  Step { readings: [Reading { sensor: "camera", values: List.filled<F64?>(count, 5.0) }] }
}

fn check(estimate: Estimate, deviation: F64) {
  if not is_about(estimate, 5.0, deviation) { panic("{estimate} should be 5 ± {deviation}") }
}

fn ten_steps() {
  for judge in Judge.all {
    found = smooth(camera(4096), List.filled(10, fives(4096)), judge)
    if found.surprises["camera"].count(each => each.verdict == :used) != 10 {
      panic("a reading was rejected")
    }

    check(found.filtered[0], 0.015625)
    check(found.filtered[9], 0.015578)
  }
}

// Each reading lacks a different few of its values, and a vague start calls for each row of digits.
fn gaps() {
  var model = camera(4096), record = List.filled(10, fives(4096))
  for index, edit step in record {
    for i in 0..96 { step.readings[0].values[40 * i + index] = none }
  }

  for variance in [1e6, 1e30, 1e100] {
    model.start.covariance = [[variance]]
    check(smooth(model, record).filtered[0], 1.0 / F64(4000).sqrt())
  }
}

// A reading takes a time in step with its values, and not with the noise's cells.
fn long_record() {
  for judge in Judge.all {
    check(smooth(camera(1024), List.filled(1000, fives(1024)), judge).filtered[0], 1.0 / 32.0)
  }
}

fn signal() {
  found = smooth(camera(2048), [fives(2048)], signals_of: ["camera"])
  check(found.signals["camera"].smoothed[0], 1.0 / F64(2048).sqrt())
}

fn refusal() {
  var model = camera(4096)
  model.sensors[0].noise[4095][4095] = 0.0
  _ = smooth(model, []) catch Invalid { fault: :noiseless, .. } { return }
  panic("a value with no noise was accepted")
}

fn main() {
  match Env.args() {
    ["ten_steps"] => ten_steps()
    ["gaps"] => gaps()
    ["long_record"] => long_record()
    ["signal"] => signal()
    ["refusal"] => refusal()
    else => panic("say ten_steps, gaps, long_record, signal or refusal")
  }
}
