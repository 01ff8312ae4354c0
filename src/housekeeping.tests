import ./collector { at, end, receive }

test "decisions are forgotten in batches" {
  var state = State {}
  for i in 0..=batch_size { _ = receive(edit state, Tuning {}, "r{i}", end(:ok), at(0s)) }
  expect clear_batch(edit state, Tuning {}, :trusted, at(1h))
  expect not clear_batch(edit state, Tuning {}, :trusted, at(1h))
  expect state.decisions.by_id.size() == 0
}

test "endpoints that have gone quiet make room for new ones to be rare" {
  var state = State {}
  for i in 0..10_000 { _ = state.rarity.observe("/user/{i}", 5, at(0s)) }
  _ = clear_batch(edit state, Tuning {}, :trusted, at(2m))
  _ = receive(edit state, Tuning {}, "r", end(:ok), at(2m))
  expect state.archive.get(1)?.sample.reason == :rare
}
