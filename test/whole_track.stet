// Judges long tracks by the whole record, and fails if that's slow or if it loses its way.
import kalman { Estimate, Model, Motion, Reading, Sensor, Step, Surprise, diagonal, smooth }
import random

const track = Model {
  start: Estimate { mean: [0.0, 0.0], covariance: diagonal([1e6, 1e6]) },
  motion: Motion {
    transition: [[1.0, 1.0], [0.0, 1.0]],
    noise: [[0.01 / 3.0, 0.005], [0.005, 0.01]],
  },
  sensors: [Sensor { name: "gps", observation: [[1.0, 0.0]], noise: [[4.0]] }],
}

fn timed(name: Str, fixes: [F64]) -> (List<Surprise>, Duration) {
  record = fixes.map(fix => Step { readings: [Reading { sensor: "gps", values: [fix] }] })
  started = Clock.monotonic()
  found = smooth(track, record, :whole_record)
  time = Clock.monotonic() - started
  Console.print("{fixes.size} steps {name} took {time}")
  (found.surprises["gps"], time)
}

// One fix in twenty is wild, by 100 or more, up to this power of ten.
fn check_wild_fixes(largest: F64) -> Duration {
  var rng = random.new(1), position = 0.0, speed = 10.0
  is_wild = List.filled_by(100_000, step => step == 0 or rng.chance(0.05))
  fixes = is_wild.map(wild => {
    push = 0.1 * rng.normal()
    (position, speed) = (position + speed + push / 2.0, speed + push)
    position
      + 2.0 * rng.normal()
      + if wild { F64(10).pow(2.0 + (largest - 2.0) * rng.float()) } else { 0.0 }
  })

  (surprises, time) = timed("with errors of up to 1e{largest}", fixes)
  if time > 20s { panic("that's too slow") }
  if surprises.any(each => is_wild[each.step] and each.verdict == :used) {
    panic("a wild fix was used")
  }

  // About 10 sound fixes should be lost.
  lost = surprises.count(each => not is_wild[each.step] and each.verdict == :rejected)
  if lost > 25 { panic("{lost} sound fixes were rejected") }
  time
}

fn main() {
  time = check_wild_fixes(2.0)
  _ = check_wild_fixes(308.0)

  // It brakes harder than the model allows, so verdicts change in long runs that keep stalling.
  // With a sweep for each stall, this took twenty times as long as the track above.
  var rng = random.new(1)
  braking =
    List.filled_by(40_000, step => 0.3 * F64(max(20_000 - step, 0)).powi(2) + 6.0 * rng.normal())
  if timed("of braking", braking).1 > time * 6 { panic("time grows faster than the record") }
}
