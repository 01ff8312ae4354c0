fn reading(time: Duration, steady: Duration) -> Reading {
  Reading { time: Moment.epoch() + time, steady: MonotonicTime.distant_past() + steady }
}

test "only a forward jump of over an hour counts, however much real time has passed" {
  real = each(0s, 100h)
  for (jump, counts) in [(-192h, false), (0s, false), (1h, false), (1h + 1ms, true)] {
    var watch = ClockWatch(reading(0s, 0s))
    expect watch.observe(reading(real + jump, real)) == if counts { jump } else { none }
  }
}

test "a jump holds up expiry even before it's observed, and for ten minutes from the latest" {
  var watch = ClockWatch(reading(0s, 0s))
  expect watch.status(reading(1h, 0s)) == :trusted
  expect watch.status(reading(2h, 0s)) == :just_jumped

  _ = watch.observe(reading(2h, 0s))
  _ = watch.observe(reading(4h + 5m, 5m))
  expect watch.status(reading(4h + 15m - 1ms, 15m - 1ms)) == :just_jumped
  expect watch.status(reading(4h + 15m, 15m)) == :jumped_earlier
}
