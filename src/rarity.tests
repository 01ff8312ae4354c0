fn minute(n: Int) -> Moment { Moment.from_seconds(1_800_000_000 + 60 * n) }

test "an endpoint is rare until it's busy, and again after a quiet minute" {
  var rarity = Rarity()
  expect rarity.observe("/a", 2, minute(0))
  expect rarity.observe("/a", 2, minute(0))
  expect not rarity.observe("/a", 2, minute(0))
  expect rarity.observe("/b", 2, minute(0))

  rarity.forget_quiet_endpoints(minute(1))
  expect not rarity.observe("/a", 2, minute(1))
  expect rarity.observe("/a", 2, minute(2))
}

test "an endpoint with a request a minute is always rare" {
  var rarity = Rarity()
  for n in 0..10 { expect rarity.observe("/a", 2, minute(n)) }
}

test "among too many endpoints a new one isn't rare, until the others are forgotten" {
  var rarity = Rarity()
  for i in 0..10_000 { expect rarity.observe("/user/{i}", 2, minute(0)) }
  expect not rarity.observe("/new", 2, minute(0))
  expect rarity.observe("/user/0", 2, minute(0))

  now = minute(each(2, -1))
  rarity.forget_quiet_endpoints(now)
  expect rarity.counts.size() == 0
  expect rarity.observe("/new", 2, now)
}
