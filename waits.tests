test "a wait is counted in the first band that it's under" {
  (limit, band) = each((1ms, 0), (10ms, 1), (100ms, 2), (1s, 3), (10s, 4))
  expect band_of(limit - 1us) == band and band_of(limit) == band + 1
}

expect band_of(0s) == 0 and band_of(forever) == 5
