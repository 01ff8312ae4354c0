test "the defaults are those in the README" {
  expect Tuning {} == Tuning {
    budget: 1_000,
    slow: 1s,
    rare: 5,
    hold: 1m,
    grace: 30s,
    linger: 1h,
    retention: 168h,
    memory_kb: 65_536,
    max_requests: 1_000_000,
  }
}
