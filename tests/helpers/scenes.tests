// Everyday models whose start is unknown, and which take several readings to pin it down.
import kalman { Estimate, Model, Motion, Reading, Sensor, diagonal }

// The state is (x, y). Sensor a reads along the direction that's given, and b reads x.
pub fn fixed_point(along_x: F64, along_y: F64) -> Model {
  Model {
    start: unknown(2),
    motion: Motion { transition: diagonal([1.0, 1.0]), noise: diagonal([0.0, 0.0]) },
    sensors: [sensor("a", [along_x, along_y], 0.0001), sensor("b", [1.0, 0.0], 0.0001)],
  }
}

// The same for a point that moves, whose state is (x, y) and then its velocity.
pub fn moving_point(along_x: F64, along_y: F64) -> Model {
  Model {
    start: unknown(4),
    motion: Motion {
      transition: [
        [1.0, 0.0, 1.0, 0.0],
        [0.0, 1.0, 0.0, 1.0],
        [0.0, 0.0, 1.0, 0.0],
        [0.0, 0.0, 0.0, 1.0],
      ],
      noise: diagonal([0.0, 0.0, 0.001, 0.001]),
    },
    sensors: [
      sensor("a", [along_x, along_y, 0.0, 0.0], 0.01),
      sensor("b", [1.0, 0.0, 0.0, 0.0], 0.01),
    ],
  }
}

// The state is a level, its trend, and the last three quarters' seasonal effects.
pub fn quarterly() -> Model {
  Model {
    start: unknown(5),
    motion: Motion {
      transition: [
        [1.0, 1.0, 0.0, 0.0, 0.0],
        [0.0, 1.0, 0.0, 0.0, 0.0],
        [0.0, 0.0, -1.0, -1.0, -1.0],
        [0.0, 0.0, 1.0, 0.0, 0.0],
        [0.0, 0.0, 0.0, 1.0, 0.0],
      ],
      noise: diagonal([1e-4, 1e-6, 1e-5, 0.0, 0.0]),
    },
    sensors: [sensor("a", [1.0, 0.0, 1.0, 0.0, 0.0], 0.0004)],
  }
}

// README.md's water level.
pub fn gauge(start_variance: F64) -> Model {
  Model {
    start: Estimate { mean: [0.0], covariance: [[start_variance]] },
    motion: Motion { transition: [[1.0]], noise: [[0.04]] },
    sensors: [sensor("a", [1.0], 0.01)],
  }
}

// A position and a speed, of which the sensor reads the position.
pub fn track() -> Model {
  Model {
    start: Estimate { mean: [0.0, 0.0], covariance: diagonal([1e6, 1e6]) },
    motion: Motion {
      transition: [[1.0, 1.0], [0.0, 1.0]],
      noise: [[0.01 / 3.0, 0.005], [0.005, 0.01]],
    },
    sensors: [sensor("a", [1.0, 0.0], 4.0)],
  }
}

pub fn read(name: Str, value: F64) -> Reading { Reading { sensor: name, values: [value] } }

// Whether a component has this mean and this deviation, both to the promised thousandth.
pub fn is_about(estimate: Estimate, component: Int, mean: F64, deviation: F64) -> Bool {
  estimate.mean[component].is_near(mean, deviation / 1000.0)
    and estimate.deviation(component).is_near(deviation, deviation / 1000.0)
}

fn unknown(size: Size) -> Estimate {
  Estimate { mean: List.filled(size, 0.0), covariance: diagonal(List.filled(size, 1e30)) }
}

fn sensor(name: Str, row: List<F64>, noise: F64) -> Sensor {
  Sensor { name, observation: [row], noise: [[noise]] }
}
