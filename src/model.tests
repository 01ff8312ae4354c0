// Runs the collector beside a plain model of the rules in NOTES.md. The model can't know how a draw
// falls, so it reads each new decision, checks that it was allowed, and holds the collector to it.
import random
import ./collector
import ./decisions { Fate }
import ./estimates { Estimate }
import ./records { Outcome, Record, RequestId }
import ./state { State }
import ./tuning { Tuning }

// These are small enough that a few hundred steps reach every limit.
const tight = Tuning {
  budget: 1,
  rare: 1,
  hold: 4s,
  grace: 3s,
  retention: 1h,
  memory_kb: 4,
  max_requests: 9,
}

data Request { id: RequestId, records: List<Record>, since: Moment }
data Decided { id: RequestId, fate: Fate, at: Moment }

type Model {
  now: Moment = Moment.from_seconds(1_800_000_000),
  received: Int = 0,
  dropped: Int = 0,
  waiting: List<Request> = [],  // oldest first
  decided: List<Decided> = [],
  kept: List<List<Record>> = [],
}

fn has_failed(records: [Record]) -> Bool {
  records.any(record => record is :log(:error, _) | :end(Outcome { status: :error, .. }))
}

fn Model.send(edit self, edit state: State, id: RequestId, record: Record) {
  was_full = state.tracked_requests() == tight.max_requests
  receipt = collector.receive(edit state, tight, id, record, @now)

  if @decided.last_where(each => each.id == id and @now - each.at <= 3s) is some(decided) {
    expect receipt == :decided(decided.fate)
    @received += 1
    if decided.fate is :kept(number) { @kept[number - 1].push(record) } else { @dropped += 1 }
    return
  }

  if not @waiting.any(request => request.id == id) {
    expect (receipt is :busy) == was_full
    if was_full { return }
    @waiting.push(Request { id, records: [], since: @now })
  }

  @received += 1
  position = @waiting.find_where(request => request.id == id) else panic("it was just added")
  @waiting[position].records.push(record)
  if record is :end(_) { @decide(state, position) }

  // Requests are evicted oldest first.
  while @waiting.first() is some(oldest) and not state.waiting.has(oldest.id) { @decide(state, 0) }
  expect (receipt is :waiting) == @waiting.any(request => request.id == id)
}

fn Model.decide(edit self, state: State, position: Int) {
  request = @waiting.remove(position)
  decision = state.decisions.by_id.get(request.id) else panic("it wasn't decided")
  @decided.push(Decided { id: request.id, fate: decision.fate, at: @now })
  match decision.fate {
    :dropped => {
      expect not has_failed(request.records)
      @dropped += request.records.size
    }
    :kept(number) => {
      @kept.push(request.records)
      expect number == @kept.size
      kept = state.archive.get(number) else panic("it wasn't kept")
      expect kept.id == request.id
      expect (kept.sample.reason is :error) == has_failed(request.records)
      expect kept.sample.rate == 1 or kept.sample.reason is not :error | :rare
    }
  }
}

fn Model.wait(edit self, edit state: State, time: Duration) {
  @now += time
  _ = collector.time_out(edit state, tight, @now)
  while @waiting.first() is some(oldest) and @now - oldest.since >= 4s { @decide(state, 0) }
}

fn Model.check_counts(self, state: State) {
  expect state.counts.received == @received and state.counts.dropped == @dropped
  expect state.counts.kept == @kept.sum(records => records.size)
  expect state.counts.waiting == @waiting.sum(request => request.records.size)
  expect state.waiting.request_count() == @waiting.size
  expect state.waiting.bytes <= 4_096 and (state.waiting.bytes == 0) == @waiting.is_empty()
  expect state.tracked_requests() <= tight.max_requests
}

fn Model.check_archive(self, state: State) {
  var totals = Map<Text, Estimate>()
  for index, records in @kept {
    expect state.archive.records_of(index + 1, 0, 1_000).map(row => row.1) == records

    rate = state.archive.get(index + 1)?.sample.rate else panic("it wasn't kept")
    first_end = records.first_where(record => record is :end(_))
    endpoint: Text = if first_end is some(:end(outcome)) { outcome.endpoint } else { "-" }
    edit total = totals.get_or_insert(endpoint, Estimate {})
    total.requests += rate
    total.records += rate * records.size
    total.samples += 1
    if has_failed(records) { total.failures += rate }
  }

  expect Map.of_pairs(state.archive.endpoints("", 100)) == totals
  expect state.archive.total.requests == totals.values().sum(total => total.requests)
}

fn random_record(edit rng: random.Rng, step: Int) -> Record {
  is_error = rng.below(12) == 0
  if rng.below(4) > 0 {
    return :log(if is_error { :error } else { :debug }, "step {step}")
  }

  :end(Outcome {
    endpoint: "/{rng.below(3)}",
    status: if is_error { :error } else { :ok },
    ms: rng.below(1_200),
  })
}

test "the collector agrees with the model" (seed: u32) {
  var rng = random.new(seed), state = State {}, model = Model {}
  for step in 0..200 {
    match rng.below(100) {
      0 => {
        collector.write_off_waiting(edit state)
        model.dropped += model.waiting.sum(request => request.records.size)
        model.waiting.clear()
      }
      1 => {
        _ = collector.wind_down(edit state, tight, model.now)
        while not model.waiting.is_empty() { model.decide(state, 0) }
      }
      2..=11 => model.wait(edit state, rng.below(4) * 1s)
      12..=19 => _ = collector.expire(edit state, tight, model.now)
      else => model.send(edit state, "r{rng.below(12)}", random_record(edit rng, step))
    }

    model.check_counts(state)
  }

  model.check_archive(state)
}

// Each request starts 20 steps before it ends, and memory holds about 10, so all are decided before
// anyone knows whether they fail. The margins are over five standard deviations.
test "the estimates are close to the truth even when every request is evicted" {
  tuning = Tuning { budget: 100, memory_kb: 8 }
  var state = State {}
  for step in 0..20_020 {
    now = Moment.from_ms(1_800_000_000_000 + 4 * step)
    if step < 20_000 {
      _ = collector.receive(edit state, tuning, "r{step}", :log(:info, ""), now)
    }

    if step >= 20 {
      outcome = Outcome { endpoint: "/a", status: if step % 4 == 0 { :error } else { :ok }, ms: 80 }
      _ = collector.receive(edit state, tuning, "r{step - 20}", :end(outcome), now)
    }
  }

  total = state.archive.total
  expect 18_000 < total.requests < 22_000 and 4_000 < total.failures < 6_000

  // The budget for these 80 seconds is 8,000 records.
  expect 6_000 < state.counts.kept < 11_000
}
