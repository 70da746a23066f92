test "a rate has three decimals, with halves rounded up" {
  expect rate_of(60, 9) == 6.667 and rate_of(225, 27) == 8.333
  expect rate_of(60.003, 6) == 10.001 and rate_of(60.003, 6.000001) == 10
  expect rate_of(0.002, 200_000) == 0
  expect rate_of(100_000_000_000, 1) == 100_000_000_000
}
