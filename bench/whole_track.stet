// Judges a long track by the whole record, and fails if it loses its way. test/whole_track.sh times
// each kind of track.
import kalman { Estimate, Model, Motion, Reading, Sensor, Step, Surprise, diagonal, smooth }
import random

const track = Model {
  start: Estimate { mean: [0.0, 0.0], covariance: diagonal([1e6, 1e6]) },
  motion: Motion {
    transition: [[1.0, 1.0], [0.0, 1.0]],
    noise: [[0.01 / 3.0, 0.005], [0.005, 0.01]],
  },
  sensors: [Sensor { name: "gps", observation: [[1.0, 0.0]], noise: [[4.0]] }],
}

fn surprises_of(fixes: [F64]) -> List<Surprise> {
  record = fixes.map(fix => Step { readings: [Reading { sensor: "gps", values: [fix] }] })
  smooth(track, record, :whole_record).surprises["gps"]
}

// One fix in twenty is wild, by 100 or more, up to this power of ten.
fn check_wild_fixes(largest: F64) {
  var rng = random.new(1), position = 0.0, speed = 10.0
  is_wild = List.filled_by(100_000, step => step == 0 or rng.chance(0.05))
  fixes = is_wild.map(wild => {
    push = 0.1 * rng.normal()
    (position, speed) = (position + speed + push / 2.0, speed + push)
    position
      + 2.0 * rng.normal()
      + if wild { F64(10).pow(2.0 + (largest - 2.0) * rng.float()) } else { 0.0 }
  })

  surprises = surprises_of(fixes)
  if surprises.any(each => is_wild[each.step] and each.verdict == :used) {
    panic("a wild fix was used")
  }

  // About 10 sound fixes should be lost.
  lost = surprises.count(each => not is_wild[each.step] and each.verdict == :rejected)
  if lost > 25 { panic("{lost} sound fixes were rejected") }
}

// It brakes harder than the model allows, so verdicts change in long runs that keep stalling. With
// a sweep for each stall, this took over a minute.
fn brake() {
  var rng = random.new(1)
  _ = surprises_of(
    List.filled_by(40_000, step => 0.3 * F64(max(20_000 - step, 0)).powi(2) + 6.0 * rng.normal())
  )
}

fn main() {
  match Env.args() {
    ["wild"] => check_wild_fixes(2.0)
    ["huge"] => check_wild_fixes(308.0)
    ["braking"] => brake()
    else => panic("say wild, huge or braking")
  }
}
