import random

fn rank(rows: [List<F64>]) -> Int? { root(Matrix<F64>.of_rows(rows, rows.size))?.width }

test "a root has a column for each direction that varies" {
  expect rank([]) == 0
  expect rank([[0.0, 0.0], [0.0, 0.0]]) == 0
  expect rank([[0.0, 0.0], [0.0, 3.0]]) == 1
  expect rank([[0.1, 0.3], [0.3, 0.9]]) == 1
  expect rank([[1e300, 0.0], [0.0, 1e-300]]) == 2
}

test "what can't be a covariance has no root" {
  expect rank([[-1e-300]]) is none
  expect rank([[1.0, 1.001], [1.001, 1.0]]) is none
  expect rank([[0.0, 1e-20], [1e-20, 1.0]]) is none
  expect rank([[1.0, 1e300], [1e300, 1.0]]) is none

  // Each pair of these is possible, but the three together aren't.
  expect rank([[1.0, 0.9, -0.9], [0.9, 1.0, 0.9], [-0.9, 0.9, 1.0]]) is none
}

test "a covariance that is indefinite by 1e-10 has a root, however little variance is left" {
  (variance, shared) = (1.0 + each(0.0, 1e-14, 1e-12, 1e-10), 1.0 + 2e-10)
  expect rank([[1.0, 1.0, 1.0], [1.0, variance, shared], [1.0, shared, variance]]) is not none
}

test "symmetry allows for rounding, in any unit" {
  expect is_symmetric(Matrix<F64>.of_rows([[1.0, 0.3], [0.1 + 0.2, 1.0]], 2))
  expect not is_symmetric(Matrix<F64>.of_rows([[1e-20, 3e-21], [0.0, 1e-20]], 2))
}

type Side = Int where 0 <= it <= 8

test "a root gives back its covariance, whatever the rank and the units" (
  seed: u32,
  size: Side,
  sources: Side,
) {
  var rng = random.new(seed)
  units = List.filled_by(size, _ => F64(10).powi(rng.between(-60, 60)))
  mix = Matrix.filled_by(size, sources, (row, _) => units[row] * rng.normal())
  found = root(Matrix.filled_by(size, size, (i, j) => mix.dot_rows(i, j))) else panic("no root")
  for i in 0..size {
    for j in 0..size {
      scale = mix.dot_rows(i, i).sqrt() * mix.dot_rows(j, j).sqrt()
      expect found.dot_rows(i, j).is_near(mix.dot_rows(i, j), 1e-12 * scale)
    }
  }
}

type Rough = Int where 9 <= it <= 16

test "a covariance whose correlations are off by up to 1e-9 has a root that is close to it" (
  seed: u32,
  size: Side,
  sources: Side,
  digits: Rough,
) {
  var rng = random.new(seed)
  mix = Matrix.filled_by(size, sources, (_, _) => rng.normal())
  scale = Matrix.filled_by(size, size, (i, j) => (mix.dot_rows(i, i) * mix.dot_rows(j, j)).sqrt())
  rough = Matrix.filled_by(size, size, (i, j) => {
    mix.dot_rows(i, j) + scale.at(i, j) * (2.0 * rng.float() - 1.0) * F64(10).powi(-digits)
  })

  found = root(rough) else panic("no root")
  for i in 0..size {
    for j in 0..size {
      expect found.dot_rows(i, j).is_near(mix.dot_rows(i, j), 1e-6 * scale.at(i, j))
    }
  }
}

// The rows of `mix` add up to zero, so the sum of the components has a variance of exactly zero.
test "a covariance that gives some mix a negative variance has no root" (
  seed: u32,
  size: Side,
  sources: Side,
) {
  var rng = random.new(seed), mix = Matrix<F64>.zero(size + 2, sources + 1)
  for column in 0..mix.width {
    for row in 1..mix.height {
      mix.set(row, column, rng.normal())
      mix.set(0, column, mix.at(0, column) - mix.at(row, column))
    }
  }

  impossible = Matrix.filled_by(mix.height, mix.height, (i, j) => {
    mix.dot_rows(i, j) * if i == j { 1.0 - 2e-8 } else { 1.0 }
  })

  expect root(impossible) is none
}

// Returns a covariance that's often near the limit of being singular, or of being impossible. Some
// of its components may be joined only through others, or not at all.
fn borderline(edit rng: random.Rng) -> Matrix<F64> {
  (size, sources) = (rng.between(1, 5), rng.between(1, 4))
  units = List.filled_by(size, _ => F64(10).powi(rng.between(-20, 20)))
  mix = Matrix.filled_by(size, sources, (row, _) => {
    if rng.chance(0.3) { 0.0 } else { units[row] * rng.normal() }
  })

  spread = F64(100).pow(rng.float())
  excess = if rng.chance(0.8) { 3e-16 * spread } else { -3e-10 * spread }
  Matrix.filled_by(
    size,
    size,
    (i, j) => mix.dot_rows(i, j) * if i == j { 1.0 + excess } else { 1.0 },
  )
}

// Shuffles unrelated parts together. For each part, it also returns where its components went.
fn interleaved(edit rng: random.Rng, parts: [Matrix<F64>]) -> (Matrix<F64>, List<List<Int>>) {
  size = parts.sum(part => part.height)
  var whole = Matrix<F64>.zero(size, size), places = List<List<Int>>()
  var free = List.filled_by(size, i => i)
  rng.shuffle(edit free)
  for part in parts {
    own = free.split_off(free.size - part.height).sorted()
    for i, row in own {
      for j, column in own { whole.set(row, column, part.at(i, j)) }
    }

    places.push(own)
  }

  (whole, places)
}

test "unrelated parts have the roots that they have alone, and are refused only if one is" (
  seed: u32,
  count: Side,
) {
  var rng = random.new(seed)
  parts = List.filled_by(count, _ => borderline(edit rng))
  (whole, places) = interleaved(edit rng, parts)
  roots = parts.filter_map(part => root(part))
  expect (root(whole) is none) == (roots.size < count)

  found = root(whole) else return
  expect found.width == roots.sum(alone => alone.width)
  for at, alone in roots {
    for i, row in places[at] {
      for j, column in places[at] { expect found.dot_rows(row, column) == alone.dot_rows(i, j) }
    }
  }
}

// README.md gives the limits that these three tests hold.
test "a group keeps its own variances of 1 beside a shared one of up to 1.1e15 / (size - 1)" {
  (size, limit) = each((2, 1.1e15), (3, 5.6e14), (12, 1e14), (40, 2.8e13))
  shared = limit * each(1.0, 1.05)
  rows =
    List.filled_by(size, i => List.filled_by(size, j => shared + if i == j { 1.0 } else { 0.0 }))
  expect (rank(rows) == size) == (shared == limit)
}

test "a group is possible if adding 1e-9 of each variance for each component makes it so" {
  size = each(2, 12)
  excess = F64(size) * 1e-9
  share = each(0.9, 1.1)
  rows = List.filled_by(size, i => List.filled_by(size, j => {
    if i == j { 1.0 } else { 1.0 + share * excess }
  }))

  expect (rank(rows) is none) == (share > 1.0)
}

// Each other component is joined only to the one before it, and the last of them to the pair.
test "a chain of covariances makes one group, however small they are" {
  var rows = List.filled_by(12, i => List.filled_by(12, j => {
    if min(i, j) >= 2 and (i - j).abs() == 1 { 5e-324 } else if i == j { 1.0 } else { 0.0 }
  }))

  for i in 0..2 {
    for j in 0..2 { rows[i][j] += 3e14 }
  }

  expect rank(rows) == 12
  (rows[11][0], rows[0][11]) = (5e-324, 5e-324)
  expect rank(rows) == 11
}
