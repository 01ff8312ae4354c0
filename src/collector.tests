import ./housekeeping { clear_batch }
import ./records { Outcome, Status }

pub const note = Record.log(:info, "note")

pub fn end(status: Status) -> Record { :end(Outcome { endpoint: "/a", status, ms: 5 }) }

pub fn at(since_start: Duration) -> Moment { Moment.from_seconds(1_800_000_000) + since_start }

// Has a request kept before it ends.
pub fn keep_open(edit state: State, tuning: Tuning, id: RequestId, now: Moment) {
  expect receive(edit state, tuning, id, :log(:error, ""), now) == :waiting
  _ = decide_oldest(edit state, tuning, :shutdown, now)
}

test "the grace period runs from the decision, and includes its last moment" {
  var state = State {}
  tuning = Tuning { grace: 30s }
  expect receive(edit state, tuning, "r", end(:error), at(0s)) == :decided(:kept(1))
  expect receive(edit state, tuning, "r", note, at(20s)) == :decided(:kept(1))
  _ = clear_batch(edit state, tuning, :trusted, at(30s))
  expect receive(edit state, tuning, "r", note, at(30s)) == :decided(:kept(1))

  // The id now starts a new request, whether or not the old decision has been cleared away.
  if each(true, false) { _ = clear_batch(edit state, tuning, :trusted, at(30s + 1us)) }
  expect receive(edit state, tuning, "r", note, at(30s + 1us)) == :waiting
  expect receive(edit state, tuning, "r", end(:error), at(31s)) == :decided(:kept(2))
  expect state.archive.find("r", 0, 9).map(((_, kept)) => kept.summary.records) == [3, 2]
}

test "the hold runs from a request's first record" {
  var state = State {}
  tuning = Tuning { hold: 10s }
  _ = receive(edit state, tuning, "z", note, at(0s))
  _ = receive(edit state, tuning, "a", note, at(1s))
  _ = receive(edit state, tuning, "z", note, at(9s))

  _ = decide_oldest(edit state, tuning, :timed_out, at(10s - 1us))
  expect state.counts.waiting == 3
  _ = decide_oldest(edit state, tuning, :timed_out, at(10s))
  expect state.counts.waiting == 1 and state.archive.get(1)?.id == "z"
}

test "setting the clock back doesn't revive a decision whose id is in use again" {
  var state = State {}
  _ = receive(edit state, Tuning {}, "r", end(:error), at(0s))
  expect receive(edit state, Tuning {}, "r", note, at(1m)) == :waiting
  expect receive(edit state, Tuning {}, "r", end(:error), at(1s)) == :decided(:kept(2))
}

test "a failed request counts toward its endpoint's traffic, so the next one isn't rare" {
  var state = State {}
  tuning = Tuning { rare: 2 }
  _ = receive(edit state, tuning, "logged", :log(:error, "oops"), at(0s))
  _ = receive(edit state, tuning, "logged", end(:ok), at(0s))
  _ = receive(edit state, tuning, "ended", end(:error), at(0s))
  _ = receive(edit state, tuning, "third", end(:ok), at(0s))
  expect state.archive.list(0, 9).map(((_, kept)) => kept.sample.reason)
    == [:error, :error, :ordinary]
}

test "a late record weighs on the budget just as it would have if it had come in time" {
  tuning = Tuning { rare: 0, slow: each(5ms, 1s) }
  ending = end(each(Status.all))

  var in_time = State {}, late = State {}
  for record in [note, note, ending] { _ = receive(edit in_time, tuning, "r", record, at(0s)) }
  for record in [ending, note, note] { _ = receive(edit late, tuning, "r", record, at(0s)) }
  expect late.sampler == in_time.sampler
}

test "a request that has outlasted its hold has timed out, whatever gets to it first" {
  var state = State {}
  tuning = Tuning { hold: 10s, rare: 0, memory_kb: 1 }
  _ = receive(edit state, tuning, "hung", note, at(0s))

  match each(Trigger.evicted, Trigger.ended(5), Trigger.shutdown) {
    :evicted => _ = receive(edit state, tuning, "next", note, at(10s))
    :ended(_) => _ = receive(edit state, tuning, "hung", end(:ok), at(10s))
    else => _ = decide_oldest(edit state, tuning, :shutdown, at(10s))
  }

  expect state.archive.get(1)?.sample.reason == :timed_out
}

test "a decision whose grace period is over doesn't keep a new request out" {
  var state = State {}
  tuning = Tuning { grace: 30s, max_requests: 1 }
  id: RequestId = each("r", "other")
  _ = receive(edit state, tuning, "r", end(:error), at(0s))
  expect receive(edit state, tuning, "other", end(:error), at(30s)) == :busy
  expect receive(edit state, tuning, id, end(:error), at(30s + 1us)) == :decided(:kept(2))
  expect state.tracked_requests() == 1
}

test "the linger runs from the decision, and includes its last moment" {
  var state = State {}
  keep_open(edit state, Tuning {}, "r", at(0s))
  _ = clear_batch(edit state, Tuning {}, :trusted, at(1h))
  expect receive(edit state, Tuning {}, "r", note, at(1h)) == :decided(:kept(1))

  if each(true, false) {
    _ = clear_batch(edit state, Tuning {}, :trusted, at(1h + 1us))
  }

  expect receive(edit state, Tuning {}, "r", note, at(1h + 1us)) == :waiting
}

test "only the first end starts a fresh grace period, even if the linger is shorter than that" {
  var state = State {}
  tuning = Tuning { grace: 30s, linger: each(1s, 1h) }
  keep_open(edit state, tuning, "r", at(0s))
  expect receive(edit state, tuning, "r", end(:ok), at(30s)) == :decided(:kept(1))
  expect receive(edit state, tuning, "r", end(:ok), at(60s)) == :decided(:kept(1))
  expect receive(edit state, tuning, "r", note, at(60s + 1us)) == :waiting
}

test "a fresh grace period doesn't cut a longer one short" {
  var state = State {}
  keep_open(edit state, Tuning { grace: 30s }, "r", at(0s))
  _ = receive(edit state, Tuning { grace: 1s }, "r", end(:ok), at(5s))
  expect receive(edit state, Tuning { grace: 1s }, "r", note, at(30s)) == :decided(:kept(1))
}

test "open requests give way in the order that they were decided, whatever their deadlines" {
  var state = State {}
  keep_open(edit state, Tuning { grace: 1h }, "in-grace", at(0s))
  keep_open(edit state, Tuning { grace: 50s }, "z", at(0s))
  keep_open(edit state, Tuning { grace: 50s }, "y", at(0s))
  keep_open(edit state, Tuning { linger: 5m }, "x", at(1s))
  keep_open(edit state, Tuning { linger: 5m }, "clock-set-back", at(-1m))
  keep_open(edit state, Tuning { linger: 1s }, "expired", at(2s))

  full = Tuning { max_requests: 6 }
  for i, id in ["expired", "z", "y", "x", "clock-set-back"] {
    expect receive(edit state, full, "new{i}", note, at(1m)) == :waiting
    expect not state.decisions.by_id.has(id) and state.tracked_requests() == 6
  }

  expect receive(edit state, full, "extra", note, at(1m)) == :busy
}

test "after a restart with a lower limit, the open requests that are over it are closed" {
  var state = State {}
  for i in 1..=5 { keep_open(edit state, Tuning {}, "r{i}", at(0s)) }

  tuning = Tuning { max_requests: 2 }
  _ = clear_batch(edit state, tuning, :trusted, at(30s))
  expect receive(edit state, tuning, "a", note, at(30s)) == :busy and state.tracked_requests() == 5

  if each(true, false) {
    expect not clear_batch(edit state, tuning, :trusted, at(1m)) and state.tracked_requests() == 2
  }

  expect receive(edit state, tuning, "a", note, at(1m)) == :waiting
  expect state.tracked_requests() == 2
  expect receive(edit state, tuning, "r5", note, at(1m)) == :decided(:kept(5))
  expect receive(edit state, tuning, "b", note, at(1m)) == :waiting
  expect receive(edit state, tuning, "c", note, at(1m)) == :busy
}

test "far over a lowered limit, a record closes one request, and the rest are closed in batches" {
  var state = State {}
  for i in 0..2 * batch_size { keep_open(edit state, Tuning {}, "r{i}", at(0s)) }

  tuning = Tuning { max_requests: 2 }
  expect receive(edit state, tuning, "new", note, at(1m)) == :waiting
  expect state.tracked_requests() == 2 * batch_size
  expect clear_batch(edit state, tuning, :trusted, at(1m))
    and state.tracked_requests() == batch_size
  expect not clear_batch(edit state, tuning, :trusted, at(1m)) and state.tracked_requests() == 2
}

test "a deleted request's late records follow its decision, and none of them is stored" {
  var state = State {}
  tuning = Tuning { grace: 30s }
  keep_open(edit state, tuning, "r", at(0s))
  expect delete(edit state, 1)

  for (time, record) in [(1s, note), (10m, end(:error)), (10m + 30s, note)] {
    while clear_batch(edit state, tuning, :trusted, at(time)) {}
    expect receive(edit state, tuning, "r", record, at(time)) == :decided(:deleted(1))
    expect state.archive.record_count() == 0 and state.archive.total.samples == 0
  }

  expect state.counts.kept == 4
  expect receive(edit state, tuning, "r", end(:error), at(11m)) == :decided(:kept(2))
}

test "deleting a request leaves a later one with its id alone" {
  var state = State {}
  _ = receive(edit state, Tuning {}, "r", end(:error), at(0s))
  _ = receive(edit state, Tuning {}, "r", end(:error), at(1m))
  expect delete(edit state, 1)
  expect receive(edit state, Tuning {}, "r", note, at(1m)) == :decided(:kept(2))
  expect state.archive.records_of(2, 0, 9).size == 2
}
