// Everyday models, and short ways to write a record for one. Each model's main sensor is named "a".
// The first three have an unknown start, which takes several readings to pin down.
import kalman { Estimate, Model, Motion, Reading, Reconstruction, Sensor, Step, diagonal }

// The state is (x, y). Sensor a reads along the direction that's given, and b reads x.
pub fn fixed_point(along_x: F64, along_y: F64) -> Model {
  Model {
    start: unknown(2),
    motion: Motion { transition: diagonal([1.0, 1.0]), noise: diagonal([0.0, 0.0]) },
    sensors: [sensor("a", [along_x, along_y], 0.0001), sensor("b", [1.0, 0.0], 0.0001)],
  }
}

// The same for a point that moves, whose state is (x, y) and then its velocity.
pub fn moving_point(along_x: F64, along_y: F64) -> Model {
  Model {
    start: unknown(4),
    motion: Motion {
      transition: [
        [1.0, 0.0, 1.0, 0.0],
        [0.0, 1.0, 0.0, 1.0],
        [0.0, 0.0, 1.0, 0.0],
        [0.0, 0.0, 0.0, 1.0],
      ],
      noise: diagonal([0.0, 0.0, 0.001, 0.001]),
    },
    sensors: [
      sensor("a", [along_x, along_y, 0.0, 0.0], 0.01),
      sensor("b", [1.0, 0.0, 0.0, 0.0], 0.01),
    ],
  }
}

// The state is a level, its trend, and the last three quarters' seasonal effects.
pub fn quarterly() -> Model {
  Model {
    start: unknown(5),
    motion: Motion {
      transition: [
        [1.0, 1.0, 0.0, 0.0, 0.0],
        [0.0, 1.0, 0.0, 0.0, 0.0],
        [0.0, 0.0, -1.0, -1.0, -1.0],
        [0.0, 0.0, 1.0, 0.0, 0.0],
        [0.0, 0.0, 0.0, 1.0, 0.0],
      ],
      noise: diagonal([1e-4, 1e-6, 1e-5, 0.0, 0.0]),
    },
    sensors: [sensor("a", [1.0, 0.0, 1.0, 0.0, 0.0], 0.0004)],
  }
}

// README.md's water level.
pub fn gauge(start_variance: F64) -> Model {
  Model {
    start: Estimate { mean: [0.0], covariance: [[start_variance]] },
    motion: Motion { transition: [[1.0]], noise: [[0.04]] },
    sensors: [sensor("a", [1.0], 0.01)],
  }
}

// A position and a speed, of which the sensor reads the position.
pub fn track() -> Model {
  Model {
    start: Estimate { mean: [0.0, 0.0], covariance: diagonal([1e6, 1e6]) },
    motion: Motion {
      transition: [[1.0, 1.0], [0.0, 1.0]],
      noise: [[0.01 / 3.0, 0.005], [0.005, 0.01]],
    },
    sensors: [sensor("a", [1.0, 0.0], 4.0)],
  }
}

pub fn read(name: Str, value: F64) -> Reading { Reading { sensor: name, values: [value] } }

// A step for each value, in which one sensor reads it. For none, the step is silent.
pub fn steps(values: [F64?], sensor: Str = "a") -> List<Step> {
  values.map(value => Step {
    readings: if value is some(number) { [read(sensor, number)] } else { [] },
  })
}

// The step of each rejected reading, a sensor at a time.
pub fn rejected_steps(found: Reconstruction) -> List<Int> {
  found.surprises.values()
    .flat_map(history => history.filter(each => each.verdict == :rejected).map(each => each.step))
}

fn unknown(size: Size) -> Estimate {
  Estimate { mean: List.filled(size, 0.0), covariance: diagonal(List.filled(size, 1e30)) }
}

fn sensor(name: Str, row: List<F64>, noise: F64) -> Sensor {
  Sensor { name, observation: [row], noise: [[noise]] }
}
