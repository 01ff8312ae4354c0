fn rounded(ms: Size) -> Int? {
  var durations = Durations()
  durations.add(ms, 1)
  durations.percentile(50)
}

test rounded {
  0       => 0
  999     => 999
  1_000   => 1_000
  1_001   => 1_010
  1_234   => 1_240
  9_990   => 9_990
  9_991   => 10_000
  10_001  => 10_100
  123_001 => 124_000
  1 << 56 => 72_100_000_000_000_000
}

test "a percentile is the least duration that has at least that share of the weight" {
  var durations = Durations()
  expect durations.percentile(50) is none

  durations.add(900, 1)
  durations.add(10, 19)
  expect durations.percentile(95) == 10 and durations.percentile(96) == 900
}
