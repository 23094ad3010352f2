test "a variance that has grown is scaled back, with its correlations" {
  smoothed = Estimate { mean: [1.0, 2.0], covariance: [[16.0, 4.0], [4.0, 1.0]] }
  filtered = Estimate { mean: [0.0, 0.0], covariance: [[4.0, 0.0], [0.0, 9.0]] }
  expect no_wider(smoothed, filtered)
    == Estimate { mean: [1.0, 2.0], covariance: [[4.0, 2.0], [2.0, 1.0]] }
}

test "a variance that is scaled back to a subnormal number keeps no covariance" {
  smoothed = Estimate { mean: [0.0, 0.0], covariance: [[1e-307, 1e-307], [1e-307, 1e-307]] }
  filtered = Estimate { mean: [0.0, 0.0], covariance: [[5e-324, 0.0], [0.0, 1e-323]] }
  expect no_wider(smoothed, filtered) == filtered
}
