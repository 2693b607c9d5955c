test "the stated error, at its edges" {
  tolerance = Tolerance { error_permille: 50, noise_ceiling: 100 }
  expect tolerance.allows(1000, 950) and tolerance.allows(1000, 1050)
  expect not tolerance.allows(1000, 949) and not tolerance.allows(1000, 1051)
  expect tolerance.allows(0, 100) and tolerance.allows(100, 0)
  expect not tolerance.allows(100, 101) and not tolerance.allows(101, 0)
}

test "with a multiple, a cell is allowed if it would be for some ceiling up to the cap" {
  tolerance = Tolerance { error_permille: 50, noise_ceiling: 100, multiple_percent: 600 }
  expect tolerance.allows(0, 100) and tolerance.allows(100, 0) and tolerance.allows(100, 105)
  expect not tolerance.allows(100, 106) and not tolerance.allows(101, 0)
  expect not tolerance.allows(0, 101) and not tolerance.allows(1000, 949)
}
