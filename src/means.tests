test "a mean is rounded to the nearest tenth" {
  expect [mean_in_tenths(1, 3), mean_in_tenths(2, 3), mean_in_tenths(1, 4)] == [3, 7, 3]
}
