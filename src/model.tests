// Runs the collector beside a plain model of the rules in README.md and NOTES.md. The model works
// out every decision for itself, and takes only the luck of each draw from the collector. The one
// rule that they share is `rates.for_budget`, which has its own proofs and tests.
import random
import ./collector { Receipt }
import ./decisions { Fate }
import ./estimates { Estimate }
import ./housekeeping
import ./rates { Demand }
import ./records { Outcome, Record, RequestId }
import ./sampler { Priority, Reason, Sample }
import ./state { State }
import ./tuning { Tuning }

// These are small enough that a few hundred steps reach every limit.
const tight = Tuning { budget: 1, rare: 2, hold: 4s, retention: 1m, memory_kb: 4, max_requests: 9 }

const precedence: List<Reason> = [:error, :rare, :slow, :timed_out, :shutdown, :evicted, :ordinary]

data Request { id: RequestId, records: List<Record>, since: Moment }

data Decided {
  id: RequestId,
  fate: Fate,
  priority: Priority,
  grace_ends: Moment,
  open_until: Moment?,  // none once it has ended
}

data Stored { id: RequestId, records: List<Record>, sample: Sample, at: Moment }

type Model {
  tuning: Tuning,
  now: Moment = Moment.from_seconds(1_800_000_000),
  received: Int = 0,
  dropped: Int = 0,
  lost: Int = 0,
  waiting: List<Request> = [],  // oldest first
  decided: List<Decided> = [],  // earliest first
  kept: List<Stored> = [],
  expired: Set<Int> = Set(),
  deleted: Set<Int> = Set(),
  swept: Set<Int> = Set(),  // those that were deleted before housekeeping last ran
  ends: List<(Text, Moment)> = [],  // the endpoint of each request that ended while it waited
  charges: List<(Priority, Moment)> = [],  // one for each record that was kept or dropped
  draws: Size = 0,
}

fn has_failed(records: [Record]) -> Bool {
  records.any(record => record is :log(:error, _) | :end(Outcome { status: :error, .. }))
}

fn first_outcome(records: [Record]) -> Outcome? {
  for record in records {
    if record is :end(outcome) { return outcome }
  }

  none
}

fn Request.bytes(self) -> Int {
  text = @records.sum(record => match record {
    :log(_, message) => message.size
    :end(outcome) => outcome.endpoint.size
  })

  512 + 2 * @id.size + @records.size * (256 + @id.size) + text
}

fn Model.bytes(self) -> Int { @waiting.sum(request => request.bytes()) }

fn Decided.is_live(self, now: Moment) -> Bool {
  now <= max(@grace_ends, @open_until else @grace_ends)
}

fn Model.standing(self, id: RequestId) -> Decided? {
  @decided.last_where(each => each.id == id and each.is_live(@now))
}

fn Model.live_requests(self) -> Int { @waiting.size + @decided.count(each => each.is_live(@now)) }

fn Model.is_stored(self, number: Int) -> Bool {
  1 <= number <= @kept.size and not @expired.has(number) and not @deleted.has(number)
}

// Returns whether the request was there. Nothing else changes, not even its decision.
fn Model.delete(edit self, number: Int) -> Bool { @is_stored(number) and @deleted.add(number) }

// Returns the reply that the record should get.
fn Model.receive(edit self, id: RequestId, record: Record) -> Receipt {
  if @standing(id) is some(decided) {
    @received += 1
    @charges.push((decided.priority, @now))
    if decided.fate is :kept(number) {
      @kept[number - 1].records.push(record)
    } else {
      @dropped += 1
    }

    for edit each in @decided {
      if each.id == id and each.open_until is not none and record is :end(_) {
        each.open_until = none
        each.grace_ends = max(each.grace_ends, @now + @tuning.grace)
      }
    }

    if decided.fate is :kept(number) and @deleted.has(number) { return :decided(:deleted(number)) }
    return :decided(decided.fate)
  }

  if not @waiting.any(request => request.id == id) {
    if @live_requests() == 9 {
      earliest = @decided.find_where(each => each.is_live(@now) and @now > each.grace_ends)
      _ = @decided.remove(earliest else return :busy)
    }

    @decided.retain(each => each.id != id)
    @waiting.push(Request { id, records: [], since: @now })
  }

  @received += 1
  position = @waiting.find_where(request => request.id == id) else panic("it was just added")
  @waiting[position].records.push(record)
  if record is :end(outcome) {
    @ends.push((outcome.endpoint, @now))
    traffic = @ends.count(((endpoint, at)) => {
      endpoint == outcome.endpoint and at.seconds() / 60 >= @now.seconds() / 60 - 1
    })

    @decide(
      position,
      if traffic <= 2 { :rare } else if outcome.ms >= 1_000 { :slow } else { :ordinary },
    )
  }

  while @bytes() > 4_096 { @decide(0, :evicted) }
  if @standing(id) is some(decided) { :decided(decided.fate) } else { :waiting }
}

fn Model.decide(edit self, position: Int, occasion: Reason) {
  Request { id, records, since } = @waiting.remove(position)
  var reasons: List<Reason> = [occasion]
  if has_failed(records) { reasons.push(:error) }
  if @now - since >= 4s { reasons.push(:timed_out) }

  reason = precedence.first_where(each => reasons.has(each)) else panic("every reason is listed")
  priority: Priority = match reason {
    :error | :rare => :always
    :slow | :timed_out | :shutdown => :favored
    :evicted | :ordinary => :ordinary
  }

  for _ in records { @charges.push((priority, @now)) }
  rate = @rate(priority)
  fate: Fate = if @wins_draw(rate) {
    @kept.push(Stored { id, records, sample: Sample { reason, rate }, at: @now })
    :kept(@kept.size)
  } else {
    expect not has_failed(records) and reason is not :rare
    @dropped += records.size
    :dropped
  }

  open_until: Moment? = if first_outcome(records) is none { @now + @tuning.linger } else { none }
  @decided.push(Decided { id, fate, priority, grace_ends: @now + @tuning.grace, open_until })
}

fn Model.rate(self, priority: Priority) -> Int {
  demand = Demand {
    always: @forecast(:always),
    favored: @forecast(:favored),
    ordinary: @forecast(:ordinary),
  }

  match priority {
    :always => 1
    :favored => rates.for_budget(10, demand).favored
    :ordinary => rates.for_budget(10, demand).ordinary
  }
}

fn Model.forecast(self, priority: Priority) -> Size {
  periods = @charges.filter(charge => charge.0 == priority).map(charge => charge.1.seconds() / 10)
  current = @now.seconds() / 10
  max(periods.count(period => period == current), periods.count(period => period == current - 1))
}

// The collector has just taken the same step, so its next draw has to have had these odds.
fn Model.wins_draw(edit self, rate: Int) -> Bool {
  draw = Random.below.calls[@draws]
  @draws += 1
  expect draw.args.n == rate
  draw.result == 0
}

fn Model.time_out(edit self) {
  while @waiting.first() is some(oldest) and @now - oldest.since >= 4s { @decide(0, :timed_out) }
}

fn Model.expire(edit self) {
  @swept = @deleted
  @decided.retain(each => each.is_live(@now))
  for number in 1..=@kept.size {
    if not @is_stored(number) { continue }
    if @now - @kept[number - 1].at < 1m { continue }
    fate = Fate.kept(number)
    if @decided.any(each => each.fate == fate and @now <= each.grace_ends) { continue }
    @decided.retain(each => each.fate != fate)
    _ = @expired.add(number)
  }
}

fn Model.crash(edit self) {
  records = @waiting.sum(request => request.records.size)
  @dropped += records
  @lost += records
  @waiting.clear()
}

fn Model.check_counts(self, state: State) {
  expect state.counts.received == @received and state.counts.dropped == @dropped
  expect state.counts.lost == @lost
  expect state.counts.kept == @kept.sum(stored => stored.records.size)
  expect state.counts.waiting == @waiting.sum(request => request.records.size)
  expect state.waiting.request_count() == @waiting.size
  expect state.waiting.bytes == @bytes() <= 4_096
  expect @live_requests() <= state.tracked_requests() <= @waiting.size + @decided.size
  expect state.tracked_requests() <= tight.max_requests
  expect state.archive.total.samples == @kept.size - @expired.size - @deleted.size
  expect state.counts.kept == state.archive.record_count() + state.archive.removed_records()
  expect Random.below.calls.size == @draws
}

fn Model.check_archive(self, state: State) {
  var totals = Map<Text, Estimate>()
  for index, stored in @kept {
    records = state.archive.records_of(index + 1, 0, 1_000).map(row => row.1)
    if not @is_stored(index + 1) {
      expect state.archive.get(index + 1) is none
      expect records.is_empty() or @deleted.difference(@swept).has(index + 1)
      continue
    }

    kept = state.archive.get(index + 1) else panic("it wasn't kept")
    expect records == stored.records
    expect kept.id == stored.id and kept.sample == stored.sample and kept.decided_at == stored.at
    expect kept.summary.records == records.size and kept.summary.has_failed == has_failed(records)
    expect kept.summary.outcome == first_outcome(records)

    rate = stored.sample.rate
    edit total = totals.get_or_insert(first_outcome(records)?.endpoint else "-", Estimate {})
    total.requests += rate
    total.records += rate * records.size
    total.samples += 1
    if has_failed(records) { total.failures += rate }
  }

  expect Map.of_pairs(state.archive.endpoints("", 100)) == totals
  expect state.archive.total == Estimate {
    requests: totals.values().sum(total => total.requests),
    failures: totals.values().sum(total => total.failures),
    records: totals.values().sum(total => total.records),
    samples: totals.values().sum(total => total.samples),
  }
}

fn random_record(edit rng: random.Rng, step: Int) -> Record {
  is_error = rng.below(12) == 0
  if rng.below(4) > 0 {
    return :log(if is_error { :error } else { :debug }, "step {step}")
  }

  :end(Outcome {
    endpoint: "/{rng.below(3)}",
    status: if is_error { :error } else { :ok },
    ms: rng.below(1_200),
  })
}

// Each start has its own settings. The linger may be under the grace period, or over the retention.
fn random_tuning(edit rng: random.Rng) -> Tuning {
  Tuning { ..tight, grace: [1s, 3s, 3s, 8s][rng.below(4)], linger: [2s, 6s, 20s, 2m][rng.below(4)] }
}

test "the collector agrees with the model" (seed: u32) {
  var rng = random.new(seed), state = State {}, model = Model { tuning: random_tuning(edit rng) }
  for step in 0..200 {
    match rng.below(100) {
      0 => {
        collector.write_off_waiting(edit state)
        model.crash()
        model.tuning = random_tuning(edit rng)
      }
      1 => {
        _ = collector.decide_oldest(edit state, model.tuning, :shutdown, model.now)
        while not model.waiting.is_empty() { model.decide(0, :shutdown) }
        model.tuning = random_tuning(edit rng)
      }
      2..=12 => {
        model.now += if rng.below(10) == 0 { rng.below(90) * 1s } else { rng.below(4) * 1s }

        // On a busy server, records get in ahead of housekeeping.
        if rng.below(3) > 0 {
          _ = collector.decide_oldest(edit state, model.tuning, :timed_out, model.now)
          model.time_out()
        }
      }
      13..=20 => {
        while housekeeping.clear_batch(edit state, model.tuning, :trusted, model.now) {}
        model.expire()
      }
      21..=24 => {
        number = model.kept.size + 1 - rng.below(8)
        expect collector.delete(edit state, number) == model.delete(number)
      }
      else => {
        id: RequestId = "r".repeat(1 + 10 * rng.below(12))
        record = random_record(edit rng, step)
        receipt = collector.receive(edit state, model.tuning, id, record, model.now)
        expect receipt == model.receive(id, record)
      }
    }

    model.check_counts(state)
    if step % 50 == 49 { model.check_archive(state) }
  }
}

// This has no model, and only compares what the services sent with what's stored. It lasts less
// than the default linger, and is within the default budget.
test "however its requests are decided or held up, the archive has just what was sent" (seed: u32) {
  tuning = Tuning { hold: 4s, grace: 3s, memory_kb: 2 }
  var rng = random.new(seed), state = State {}, now = Moment.from_seconds(1_800_000_000)
  var sent = Map<RequestId, List<Record>>()
  for step in 0..100 {
    match rng.below(12) {
      0 => _ = collector.decide_oldest(edit state, tuning, :shutdown, now)
      1 => _ = collector.decide_oldest(edit state, tuning, :timed_out, now)
      2 => _ = housekeeping.clear_batch(edit state, tuning, :trusted, now)
      3 | 4 => now += rng.below(36) * 1s
      else => {
        id: RequestId = "r{rng.below(20)}"
        edit records = sent.get_or_insert(id, [])
        if first_outcome(records) is not none { continue }
        record = random_record(edit rng, step)
        records.push(record)
        _ = collector.receive(edit state, tuning, id, record, now)
      }
    }
  }

  _ = collector.decide_oldest(edit state, tuning, :shutdown, now)
  expect state.archive.total.requests == sent.size
  for (number, kept) in state.archive.list(0, 100) {
    expect state.archive.records_of(number, 0, 100).map(row => row.1) == sent[kept.id]
  }
}

// The clock wanders, in steps that are as long as the settings or far longer.
test "whatever the clock has said, each request expires in its own time" (seed: u32) {
  var rng = random.new(seed), state = State {}, now = Moment.from_seconds(1_800_000_000)
  for step in 0..150 {
    tuning = Tuning { ..random_tuning(edit rng), retention: [5s, 20s][rng.below(2)], budget: 999 }
    match rng.below(12) {
      0 | 1 => now += rng.below(8) * 1s
      2 => now += (rng.below(9) - 4) * [5s, 9_000h][rng.below(2)]
      3 => _ = collector.decide_oldest(edit state, tuning, :shutdown, now)
      4 => _ = collector.delete(edit state, rng.below(step + 1))
      5 | 6 => check_expiry(edit state, tuning, now)
      else => {
        record = random_record(edit rng, step)
        _ = collector.receive(edit state, tuning, "r{rng.below(8)}", record, now)
      }
    }
  }

  check_expiry(edit state, tight, now + 9_000_000h)
  expect state.archive.total.samples == 0
}

fn check_expiry(edit state: State, tuning: Tuning, now: Moment) {
  before = copy state
  while housekeeping.clear_batch(edit state, tuning, :trusted, now) {}

  for (number, kept) in before.archive.list(0, 999) {
    is_in_grace = before.decisions.by_id.get(kept.id) is some(decision)
      and decision.fate == :kept(number)
      and now <= decision.grace_ends
    if is_in_grace or now - kept.decided_at < tuning.retention {
      expect state.archive.get(number) == kept
      expect state.archive.records_of(number, 0, 999) == before.archive.records_of(number, 0, 999)
    } else if now - kept.decided_at > tuning.grace {
      expect state.archive.get(number) is none
    }
  }

  // No other records are left, and a question would still find every request.
  left = state.archive.list(0, 999)
  expect state.archive.record_count() == left.sum(row => row.1.summary.records)
  var found = List<Int>(), below = Int.max_value()
  while state.archive.last_run(below) is some(run) {
    found.extend(state.archive.requests_among(run).map(row => row.0).reversed())
    below = run.start
  }

  expect found.reversed() == left.map(row => row.0)
}

// Each request starts 20 steps before it ends, and memory holds about 10, so all are decided before
// anyone knows whether they fail. The margins are over five standard deviations.
test "the estimates are close to the truth even when every request is evicted" {
  tuning = Tuning { budget: 100, memory_kb: 8 }
  var state = State {}
  for step in 0..20_020 {
    now = Moment.from_ms(1_800_000_000_000 + 4 * step)
    if step < 20_000 {
      _ = collector.receive(edit state, tuning, "r{step}", :log(:info, ""), now)
    }

    if step >= 20 {
      outcome = Outcome { endpoint: "/a", status: if step % 4 == 0 { :error } else { :ok }, ms: 80 }
      _ = collector.receive(edit state, tuning, "r{step - 20}", :end(outcome), now)
    }
  }

  total = state.archive.total
  expect 18_000 < total.requests < 22_000 and 4_000 < total.failures < 6_000

  // The budget for these 80 seconds is 8,000 records.
  expect 6_000 < state.counts.kept < 11_000
}
