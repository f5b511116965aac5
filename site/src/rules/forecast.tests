test "sliding a shoot keeps its gaps, and leaves the days that are over" {
  expect starting_on([10, 11, 14], 20, 5) == [20, 21, 24]
  expect starting_on([10, 11, 14], 20, 11) == [10, 20, 23]
  expect starting_on([10], 20, 11) == [10]
}
