test "the worst difference is found in either channel, and a NaN isn't lost" {
  silence = [(0.0, 0.0); 3]
  expect worst_difference([(0.1, 0.0), (-0.5, 0.2), (0.0, 0.0)], silence) == 0.5
  expect worst_difference(silence, [(0.1, 0.0), (0.0, 0.0), (0.0, 0.7)]) == 0.7
  expect worst_difference([(0.0, F64.nan()), (1.0, 1.0), (0.0, 0.0)], silence).is_nan()
}
