test size_on_air {
  0           => 4
  1           => 8
  4           => 8
  1501        => 1508
  0xffff_ffff => 0x1_0000_0004
}

test "airtime is the preamble and the bits, rounded up" {
  speed = Speed { kbit_per_second: 6_000, preamble: 20us }
  expect speed.airtime(0) == 20us
  expect speed.airtime(1500) == 2020us
  expect speed.airtime(1501) == 2022us
}

test "the budget is what fits exactly" {
  speed = Speed { kbit_per_second: 6_000, preamble: 20us }
  expect speed.byte_budget(2020us) == 1500
  expect speed.byte_budget(2019us) == 1499
  expect speed.byte_budget(each(20us, 0us, -1s)) == 0
}

test "a limit of years holds any burst" {
  speed = Speed { kbit_per_second: each(1_000_000, 0xffff_ffff) }
  expect speed.byte_budget(100_000h) == max_burst_size
}
