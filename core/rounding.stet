// Notices when a type of number has too few digits for a record.
//
// Each step rounds a component to a share of its size, which is its deviation and its mean. That
// error stays when later readings shrink the deviation. Worse, it blurs a direction that has been
// measured with one that hasn't, so a sensor seems to see what it can't. So the errors have to stay
// far below anything that a sensor, or the estimate itself, can tell apart.
import ../kalman { Estimate }
import ./checked { Model, Motion }
import ./real { Real, magnitude }

// An answer has to be right to a thousandth of its deviation. This is stricter, since the errors
// here are estimates and not bounds.
const tolerance = 1e-4

pub type Rounding {
  components: List<Component>,
  // The finest thing that the model has described so far, as a deviation. A component's own
  // deviation can decay past this or be zero, where no number of digits would keep up with it.
  finest: F64,
}

data Component {
  // The change that moves some sensor by one deviation of its noise.
  resolution: F64,
  // The sum of the deviations that it has been rounded at, and the largest such mean.
  deviations: F64 = 0.0,
  mean: F64 = 0.0,
}

// Every sensor counts whether or not it has readings, so that a rejected reading is judged
// accurately, and yet has no say in the digits that are used.
pub fn Rounding.new<T: Real>(model: Model<T>) -> Rounding {
  var rounding = Rounding { components: [], finest: F64.infinity() }
  for i in 0..model.start_mean.size {
    var resolution = F64.infinity()
    for _, sensor in model.sensors {
      effect = List.filled_by(sensor.observation.height, row => sensor.observation.at(row, i))
      resolution = min(resolution, 1.0 / magnitude(sensor.noise_root.solve_lower(effect)))
    }

    rounding.components.push(Component { resolution })
    rounding.notice(resolution)
    rounding.notice(model.start_root.dot_rows(i, i).sqrt())
  }

  rounding
}

// Counts a step that led from one filtered estimate to the next, with a Belief's `strain`. Returns
// whether T's digits are still enough.
pub fn Rounding.add_step<T: Real>(
  edit self,
  before: Estimate,
  motion: Motion<T>,
  strain: F64,
  after: Estimate,
) -> Bool {
  for i in 0..@components.size {
    // Terms that cancel are rounded at their own size, so the signs are left out.
    var deviation = motion.noise_root.dot_rows(i, i).sqrt(), mean = motion.offset[i].float().abs()
    @notice(deviation)
    for j in 0..@components.size {
      weight = motion.transition.at(i, j).float().abs()
      deviation += weight * before.deviation(j)
      mean += weight * before.mean[j].abs()
    }

    edit component = @components[i]
    component.deviations += deviation * (1.0 + strain)
    component.mean = max(component.mean, max(mean, after.mean[i].abs()))
  }

  for i, component in @components {
    error = T.epsilon * (component.deviations + component.mean)
    detail = min(component.resolution, max(after.deviation(i), @finest))
    if not (error <= tolerance * detail) { return false }
  }

  true
}

fn Rounding.notice(edit self, deviation: F64) {
  if deviation > 0.0 { @finest = min(@finest, deviation) }
}
