// Reconstructs a tram's run through a tunnel. Its GPS is silent inside, and wrong on the way out.
// Its wheel keeps reporting a speed, but only every other second.
import kalman { Estimate, Model, Motion, Reading, Sensor, Step, diagonal, smooth }

// The state is a position in meters and a speed in meters a second. A step is one second.
const tram = Model {
  start: Estimate { mean: [0.0, 0.0], covariance: diagonal([1e6, 1e6]) },
  motion: Motion { transition: [[1.0, 1.0], [0.0, 1.0]], noise: [[0.25, 0.5], [0.5, 1.0]] },
  sensors: [
    Sensor { name: "gps", observation: [[1.0, 0.0]], noise: [[4.0]] },
    Sensor { name: "wheel", observation: [[0.0, 1.0]], noise: [[1.0]] },
  ],
}

// What the GPS and the wheel said in each second.
const log: List<(F64?, F64?)> = [
  (0.8, 9.6),
  (9.1, none),
  (21.9, 11.3),
  (none, none),
  (none, 11.8),
  (none, none),
  (none, 13.4),
  (140.0, none),
  (95.2, 12.1),
  (106.0, none),
]

fn step_of(position: F64?, speed: F64?) -> Step {
  var step = Step {}
  if position is not none {
    step.readings.push(Reading { sensor: "gps", values: [position] })
  }

  if speed is not none {
    step.readings.push(Reading { sensor: "wheel", values: [speed] })
  }

  step
}

fn position_text(estimate: Estimate) -> Text {
  "{estimate.mean[0].to_fixed(1).pad_start(6)} ± {estimate.deviation(0).to_fixed(1)}"
}

fn main() {
  run = smooth(tram, log.map(((position, speed)) => step_of(position, speed)))

  Console.print("second   at the time  in hindsight")
  for second, estimate in run.smoothed {
    Console.print(
      "{second.text().pad_start(6)}  {position_text(run.filtered[second])}  {position_text(estimate)}"
    )
  }

  for name, surprises in run.surprises {
    rejected = surprises.filter(surprise => surprise.verdict == :rejected)
    Console.print("{name}: {surprises.size - rejected.size} of {surprises.size} readings used")
    for surprise in rejected {
      Console.print("  second {surprise.step} was {surprise.distance.to_fixed(1)} deviations off")
    }
  }
}
