// A state may shrink past an F64's range, and may then grow back.
import kalman { Estimate, Judge, Model, Motion, PrecisionLost, Sensor, Step, smooth }
import ./scenes { is_about, read }

const halving = Model {
  start: Estimate { mean: [10.0], covariance: [[4.0]] },
  motion: Motion { transition: [[0.5]], noise: [[0.0]] },
  sensors: [Sensor { name: "a", observation: [[1.0]], noise: [[1.0]] }],
}

// The state is halved this many times, and doubled as often. Then it's read.
fn there_and_back(count: Size) -> List<Step> {
  doubling = Step { motion: Motion { transition: [[2.0]], noise: [[0.0]] } }
  var record = List.filled(count + 1, Step {}) + List.filled(count, doubling)
  record[2 * count].readings.push(read("a", 11.0))
  record
}

test "a state that stays within an F64's range comes back whole" {
  found = smooth(halving, there_and_back(1000), each(Judge.all))
  expect found.surprises["a"][0].verdict == :used
  expect is_about(found.smoothed[each(0, 2000)], 0, 10.8, F64(0.8).sqrt())
}

test "one that comes back from beyond that range isn't called exact" {
  expect smooth(halving, there_and_back(1100), each(Judge.all)) fails PrecisionLost { .. }
}

test "one that never comes back is no trouble" {
  set_time_limit(120s)
  found = smooth(halving, List.filled(100_001, Step {}), each(Judge.all))
  expect is_about(found.smoothed[0], 0, 10.0, 2.0)
  expect found.smoothed[100_000] == Estimate { mean: [0.0], covariance: [[0.0]] }
}
