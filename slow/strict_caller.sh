#!/usr/bin/env bash
# Proves a program that says `must only panic explicitly`. It has to prove some of the package's
# claims again, and one that passes here can fail there. Run it from the package's folder. It takes a
# minute or two.
set -euo pipefail

package=$PWD
work=$(mktemp -d)
trap 'rm -rf "$work"' EXIT
stet new "$work/tool" tool empty > /dev/null
cd "$work/tool"
stet add "$package" local/kalman

cat > src/main.stet <<'END'
must only panic explicitly

import local/kalman { Estimate, Model, Motion, Step, smooth }

fn main() {
  model = Model {
    start: Estimate { mean: [0.0], covariance: [[1e6]] },
    motion: Motion { transition: [[1.0]], noise: [[0.04]] },
    sensors: [],
  }

  Console.print("{smooth(model, [Step {}]).smoothed.size}")
}
END
stet prove
