// These tests call the real C library.

test "lgamma gives the logarithms of factorials, even those too large for a float" {
  logs = Libm.lgamma([1.0, 6.0, 0.5, 1001.0])
  expect logs[0] == 0.0
  expect logs[1].is_near(4.787491742782046, 1e-14)
  expect logs[2].is_near(0.5723649429247001, 1e-14)
  expect logs[3].is_near(5912.128178488163, 1e-11)
}

test "exp gives 0 for a power that's too small for a float" {
  expect Libm.exp([0.0, 1.0, -1000.0]) == [1.0, 2.718281828459045, 0.0]
}

test "an empty list gives an empty list" {
  expect Libm.exp([]).is_empty() and Libm.lgamma([]).is_empty()
}
