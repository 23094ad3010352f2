// Critical values from the usual printed table, which gives three places.
const critical: List<(Int, F64, F64)> = [
  (1, 0.05, 3.841),
  (1, 0.001, 10.828),
  (2, 0.05, 5.991),
  (3, 0.01, 11.345),
  (4, 0.95, 0.711),
  (5, 0.001, 20.515),
  (10, 0.05, 18.307),
  (100, 0.01, 135.807),
]

test "the tail agrees with the printed table" {
  (dimensions, chance, square) = each(critical)
  expect chance_beyond((square + 0.0005).sqrt(), dimensions) < chance
  expect chance_beyond((square - 0.0005).sqrt(), dimensions) > chance
  expect length_with(chance, dimensions).powi(2).is_near(square, 0.0005)
}

test "a tiny length has a chance of 1, and a huge one a chance of 0" {
  dimensions = each(1, 2, 3, 50)
  expect chance_beyond(0.0, dimensions) == 1.0
  expect chance_beyond(1e-100, dimensions) == 1.0
  expect chance_beyond(each(1e3, 1e200, F64.infinity()), dimensions) == 0.0
}

// The median is close to the number of dimensions less 2/3.
expect chance_beyond((5000.0 - 2.0 / 3.0).sqrt(), 5000).is_near(0.5, 1e-5)

test "a length is found for any chance, however small or large" {
  (chance, dimensions) = (each(5e-324, 1e-300, 0.999, 1.0), each(1, 2, 50, 5000))
  length = length_with(chance, dimensions)
  expect chance_beyond(length, dimensions) >= chance
  expect chance == 1.0 or chance_beyond(length + 1e-6, dimensions) < chance
}
