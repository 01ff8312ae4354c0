import ./collector { at, decide_oldest, delete, end, keep_open, note, receive }
import ./housekeeping { clear_batch }

// ## Which requests go

test "a request outlasts a retention that's shorter than its grace period" {
  var state = State {}
  tuning = Tuning { retention: 1s, grace: 30s }
  _ = receive(edit state, tuning, "r", end(:error), at(0s))
  _ = clear_batch(edit state, tuning, :trusted, at(30s))
  expect receive(edit state, tuning, "r", note, at(30s)) == :decided(:kept(1))
  _ = clear_batch(edit state, tuning, :trusted, at(31s))
  expect state.archive.get(1) is none and state.archive.record_count() == 0
}

test "a request in a fresh grace period doesn't hold up a later one" {
  var state = State {}
  tuning = Tuning { retention: 10m }
  keep_open(edit state, tuning, "open", at(0s))
  _ = receive(edit state, tuning, "next", end(:error), at(1s))
  _ = receive(edit state, tuning, "open", end(:ok), at(50m))  // The clock is fast.

  _ = clear_batch(edit state, tuning, :trusted, at(11m))
  expect state.archive.list(0, 9).map(row => row.0) == [1]
  _ = clear_batch(edit state, tuning, :trusted, at(51m))
  expect state.archive.record_count() == 0
}

test "when a request expires, a later one with its id stays open" {
  var state = State {}
  tuning = Tuning { retention: 10m }
  _ = receive(edit state, tuning, "r", end(:error), at(0s))
  keep_open(edit state, tuning, "r", at(1m))
  _ = clear_batch(edit state, tuning, :trusted, at(10m))
  expect state.archive.get(1) is none
  expect receive(edit state, tuning, "r", note, at(10m)) == :decided(:kept(2))
}

test "after a jump nothing expires, and once the pause is over a request has to be --grace old too" {
  var state = State {}
  (retention, grace) = each((1h, 1s), (1s, 1h))
  tuning = Tuning { retention, grace }
  _ = receive(edit state, tuning, "r", end(:error), at(0s))

  // The jump ends its grace period, and is then put right.
  _ = clear_batch(edit state, tuning, :just_jumped, at(900_000h))
  _ = clear_batch(edit state, tuning, :jumped_earlier, at(1h - 1us))
  expect state.archive.get(1) is not none and state.decisions.by_id.size() == 0

  _ = clear_batch(edit state, tuning, :jumped_earlier, at(1h))
  expect state.archive.get(1) is none
}

test "expiry goes on past deleted requests, even one that was kept while the clock was fast" {
  var state = State {}
  tuning = Tuning { retention: 1h }
  for i, time in [0s, 9_000h, 0s, 0s, 1m] {
    _ = receive(edit state, tuning, "r{i}", end(:error), at(time))
  }

  for number in [2, 3] { expect delete(edit state, number) }
  while clear_batch(edit state, tuning, :trusted, at(1h)) {}
  expect state.archive.list(0, 9).map(row => row.0) == [5] and state.archive.record_count() == 1
}

// ## Batches

test "waiting requests are decided in batches, and kept ones expire in batches" {
  var state = State {}
  tuning = Tuning { retention: 1h }
  for i in 0..=batch_size {
    _ = receive(edit state, tuning, "r{i}", :log(:error, ""), at(0s))
  }

  expect decide_oldest(edit state, tuning, :shutdown, at(0s)) and state.counts.waiting == 1
  expect not decide_oldest(edit state, tuning, :shutdown, at(0s)) and state.counts.waiting == 0

  while clear_batch(edit state, tuning, :trusted, at(1m)) {}
  expect run_batch(edit state, tuning, :trusted, at(1h)) and state.archive.total.samples == 1
  expect not run_batch(edit state, tuning, :trusted, at(1h)) and state.archive.total.samples == 0
}

test "a long request expires at once, and its records go in batches" {
  var state = State {}
  tuning = Tuning { retention: 1h }
  for _ in 0..batch_size { _ = receive(edit state, tuning, "long", note, at(0s)) }
  _ = receive(edit state, tuning, "long", end(:error), at(0s))
  _ = receive(edit state, tuning, "next", end(:error), at(1s))

  expect clear_batch(edit state, tuning, :trusted, at(1h))
  expect state.archive.get(1) is none and state.archive.record_count() == 2
  expect not clear_batch(edit state, tuning, :trusted, at(1h))
  expect state.archive.records_of(2, 0, 9).size == 1 and state.archive.record_count() == 1
}

test "expiry gets past more requests than one change can look at" {
  var state = State {}
  tuning = Tuning { retention: 1h }

  // Each is kept earlier than the one before it, so each starts a run.
  for i in 0..=batch_size {
    _ = receive(edit state, tuning, "r{i}", end(:error), at(9_000h - i * 1h))
  }

  for _ in 0..2 * batch_size { _ = receive(edit state, tuning, "long", note, at(0s)) }
  _ = receive(edit state, tuning, "long", end(:error), at(0s))

  expect clear_batch(edit state, tuning, :trusted, at(1h))
    and state.archive.total.samples == batch_size + 2
  while clear_batch(edit state, tuning, :trusted, at(1h)) {}
  expect state.archive.find("long", 0, 9) == [] and state.archive.record_count() == batch_size + 1
}
