// What happens to a record, from its arrival to the decision about its request.
import ./archive { Kept }
import ./changes { batch_size }
import ./decisions { Fate }
import ./records { Record, RequestId }
import ./sampler { Sample, Sampler, Trigger }
import ./state { State }
import ./tuning { Tuning }
import ./waiting { WaitingRoom }

// `busy` means that the record wasn't accepted, and isn't counted.
pub type Receipt = waiting | decided(Fate) | busy

pub fn receive(
  edit state: State,
  tuning: Tuning,
  id: RequestId,
  take record: Record,
  now: Moment,
) -> Receipt {
  claim state.may_follow(old state, now)

  // **Grace.** A record follows the decision within the grace period, and while its request is
  // open.
  claim if (old state).decisions.by_id.row(id) is some(decision) and decision.stands(now) {
    result == :decided(decision.fate)
      and identical(state.waiting, old state.waiting)
      and state.archive.total.requests == old state.archive.total.requests
      and state.counts.waiting == old state.counts.waiting
      and state.counts.kept == old state.counts.kept + if decision.fate is :dropped { 0 } else { 1 }
  }

  // **Deletion.** A record only goes the way of a deleted request if it's that request's, and then
  // it isn't stored.
  claim if result is :decided(:deleted(number)) {
    (old state).decisions.standing(id, now)?.fate == :deleted(number)
      and state.archive.has_same_rows(old state.archive)
  }

  // An open request's end closes it, and starts a fresh grace period. Nothing else moves a
  // deadline.
  spec is_end = (old record) is :end(_)
  claim if (old state).decisions.by_id.row(id) is some(decision) and decision.stands(now) {
    if is_end and decision.open is not none {
      state.decisions.by_id.differs_only_at(old state.decisions.by_id, id)
        and state.decisions.by_id.row(id) is some(closed)
        and closed.open is none
        and closed.grace_ends == max(decision.grace_ends, now + tuning.grace)
    } else {
      identical(state.decisions, old state.decisions)
    }
  }

  // It's charged to the budget at its request's priority.
  claim if (old state).decisions.by_id.row(id) is some(decision) and decision.stands(now) {
    state.sampler.has_charged(old state.sampler, decision.priority, 1, now)
  }

  // **One request.** Another request is only closed to make room for a new one on a full server.
  spec needs_room = (old state).tracked_requests() >= tuning.max_requests
    and (old state).waiting.summary(id) is none
    and (old state).decisions.standing(id, now) is none
  claim every other: RequestId {
    if (old state).is_valid()
        and other != id
        and not needs_room
        and (old state).decisions.by_id.row(other) is some(decision)
        and decision.stands(now) {
      state.decisions.by_id.row(other) == decision
    }
  }

  // **Receipts.** The record is where the receipt says it is, after those that were held before it.
  claim if result is :waiting {
    state.waiting.count(id) == (old state).waiting.count(id) + 1
      and state.waiting.record(id, state.waiting.count(id)) == record
      and every position in 1..=(old state).waiting.count(id) {
        state.waiting.record(id, position) == (old state).waiting.record(id, position)
      }
  }

  claim if result is :decided(fate) { state.decisions.by_id.row(id)?.fate == fate }
  claim if (old state).is_valid() and result is :decided(:kept(number)) {
    state.archive.holds(number, id)
      and state.archive.request(number) is some(kept)
      and state.archive.record(number, kept.summary.records) == record
      and every position in 1..=(old state).waiting.count(id) {
        state.archive.record(number, position) == (old state).waiting.record(id, position)
      }
  }

  // **Patience.** A record only has a request decided by ending it, or by overfilling memory.
  claim before decide(current, _, decided, _, _) {
    (is_end and decided == id) or current.waiting.bytes > tuning.memory_kb * 1_024
  }

  // **Failures and rarities.** If one ends before it's decided, it's kept at the rate 1/1.
  claim if (old state).waiting.has_no_ends()
      and (old state).decisions.standing(id, now) is none
      and record is :end(outcome)
      and (outcome.status is :error
        or (old state).waiting.has_failed(id)
        or (old state).rarity.is_rare(outcome.endpoint, tuning.rare, now)) {
    result is :busy
      or (result is :decided(:kept(number)) and state.archive.request(number)?.sample.rate == 1)
  }

  // An error that's logged before the decision isn't dropped, and marks its request as failed.
  claim if (old state).decisions.standing(id, now) is none and record is :log(:error, _) {
    result is :busy | :decided(:kept(_)) or state.waiting.has_failed(id)
  }

  // A record is counted unless it's refused, and it's only refused when the server is full of
  // requests that are waiting or in their grace period.
  claim state.counts.received == old state.counts.received + if result is :busy { 0 } else { 1 }
  claim if result is :busy {
    state.tracked_requests() >= tuning.max_requests
      and if (old state).decisions.is_valid() { state.decisions.all_in_grace(now) }
  }

  // A refusal changes nothing, apart from closing requests that were over a lowered limit.
  claim if result is :busy {
    identical(state, State { ..old state, decisions: state.decisions })
      and if (old state).tracked_requests() <= tuning.max_requests { identical(state, old state) }
  }

  // **Bounds.** No record takes the server over its limits.
  claim state.waiting.bytes <= max(old state.waiting.bytes, tuning.memory_kb * 1_024)
  claim state.tracked_requests() <= max((old state).tracked_requests(), tuning.max_requests)
  claim if needs_room
      and result is not :busy
      and (old state).tracked_requests() < tuning.max_requests + 1_000 {
    state.tracked_requests() <= tuning.max_requests
  }

  if state.decisions.standing(id, now) is some(decision) {
    state.counts.receive()
    state.sampler.count_late_record(decision.priority, now)
    if record is :end(_) { state.decisions.note_end(id, now + tuning.grace) }
    follow(edit state, decision.fate, record)
    return :decided(decision.fate)
  }

  if state.tracked_requests() >= tuning.max_requests and not state.waiting.has(id) {
    has_made_room = make_room(edit state, tuning, now)
    if not has_made_room { return :busy }
  }

  state.counts.receive()
  state.decisions.forget(id)  // Its decision has expired, and the id now names a new request.
  state.waiting.hold(id, record, now)
  if record is :end(outcome) { decide(edit state, tuning, id, :ended(outcome.ms), now) }
  evict(edit state, tuning, now)

  if state.decisions.standing(id, now) is some(decision) {
    :decided(decision.fate)
  } else {
    :waiting
  }
}

// Returns whether there's room for a new request. It takes more than one decision to make that
// after a restart with a lower --max-requests.
fn make_room(edit state: State, tuning: Tuning, now: Moment) -> Bool {
  claim state.may_follow(old state, now) and state.decisions.are_among(old state.decisions)
  claim 0 <= (old state).tracked_requests() - state.tracked_requests() <= 1_000
  claim if result {
    state.tracked_requests() < max((old state).tracked_requests(), tuning.max_requests)
  } else {
    state.tracked_requests() >= tuning.max_requests
  }

  claim if result and (old state).tracked_requests() < tuning.max_requests + 1_000 {
    state.tracked_requests() < tuning.max_requests
  }

  claim if not result and (old state).decisions.is_valid() { state.decisions.all_in_grace(now) }
  claim if state.tracked_requests() == (old state).tracked_requests() {
    identical(state, old state)
  }

  // If there are too many for one change, this takes one's place, and `close_excess` does the rest.
  tracked = state.tracked_requests()
  limit = if tracked - tuning.max_requests < batch_size { tuning.max_requests } else { tracked }
  while state.tracked_requests() >= limit {
    if not state.decisions.give_way(now) { return false }
  }

  true
}

// After a restart with a lower --max-requests, open requests mustn't keep the server over that.
// This closes a batch of them, and returns whether there may be more.
pub fn close_excess(edit state: State, tuning: Tuning, now: Moment) -> Bool {
  claim state.may_follow(old state, now)
  claim if (old state).tracked_requests() <= tuning.max_requests { identical(state, old state) }

  for _ in 0..batch_size {
    if state.tracked_requests() <= tuning.max_requests { return false }
    if not state.decisions.give_way(now) { return false }
  }

  true
}

fn follow(edit state: State, fate: Fate, take record: Record) {
  match fate {
    :kept(number) => {
      state.counts.keep(1)
      state.archive.append(number, record)
    }
    :deleted(_) => {
      state.counts.keep(1)
      state.archive.delete_late_record()
    }
    :dropped => state.counts.drop(1)
  }
}

// Decides the oldest requests until the rest fit in memory.
fn evict(edit state: State, tuning: Tuning, now: Moment) {
  claim state.waiting.bytes <= tuning.memory_kb * 1_024
  claim only_decides(state, old state, now + tuning.grace) and state.may_follow(old state, now)

  while state.waiting.bytes > tuning.memory_kb * 1_024 {
    (oldest, _) = state.waiting.oldest() else panic("only waiting requests take memory")
    decide(edit state, tuning, oldest, :evicted, now)
  }
}

fn decide(edit state: State, tuning: Tuning, id: RequestId, trigger: Trigger, now: Moment) {
  claim has_decided(state, old state.waiting, id, now + tuning.grace)

  // **One request.** If it hasn't ended, it's open for all of the linger, and no longer.
  claim if (old state).waiting.summary(id)?.outcome is none {
    state.decisions.standing(id, now + tuning.linger) is not none
      and state.decisions.by_id.row(id)?.open is some(open)
      and open.linger_ends == now + tuning.linger
  } else {
    state.decisions.by_id.row(id)?.open is none
  }

  // **Rates.** The sampler is asked once, and the archive has just the reason and rate it gave.
  claim Sampler.decide.calls.size == 1
  claim any Sampler.decide returned drawn { state.kept_as(id)?.sample == drawn }

  // **Rarities.** A request that has ended counts toward its endpoint's traffic, even if it failed.
  // If it's a rarity, it's kept.
  claim if (old state).waiting.summary(id)?.outcome is some(outcome) {
    state.rarity.has_counted(old state.rarity, outcome.endpoint, now)
      and if (old state).rarity.is_rare(outcome.endpoint, tuning.rare, now) {
        state.kept_as(id)?.sample is some(Sample { reason: :error | :rare, rate: 1 })
      }
  } else {
    identical(state.rarity, old state.rarity)
  }

  // **Favor.** A request that was slow, or has outlasted its hold, is never taken for ordinary.
  claim if (trigger is :ended(ms) and Duration.from_ms(ms) >= tuning.slow)
      or ((old state).waiting.since(id) is some(since) and now - since >= tuning.hold) {
    state.decisions.by_id.row(id)?.priority is some(:always | :favored)
  }

  // **Budget.** Its records are charged at its reason's priority, as its late ones will be.
  claim state.decisions.by_id.row(id) is some(decision)
    and state.sampler.has_charged(
      old state.sampler,
      decision.priority,
      (old state).waiting.count(id),
      now,
    )
    and if state.kept_as(id) is some(kept) { kept.sample.reason.priority == decision.priority }

  // No other request is touched.
  claim state.waiting.differs_only_in(old state.waiting, id)
    and state.decisions.by_id.differs_only_at(old state.decisions.by_id, id)
    and state.archive.extends(old state.archive)
  claim state.may_follow(old state, now)
  claim state.counts.received == old state.counts.received
  claim state.tracked_requests() <= (old state).tracked_requests()

  (summary, records, since) = state.waiting.release(id)
  is_rare =
    summary.outcome is some(outcome) and state.rarity.observe(outcome.endpoint, tuning.rare, now)

  reason = sampler.reason_for(tuning, trigger, now - since, summary.has_failed, is_rare)
  fate: Fate = if state.sampler.decide(tuning, reason, records.size, now) is some(sample) {
    state.counts.keep(records.size)
    :kept(state.archive.keep(Kept { id, decided_at: now, sample, summary }, records))
  } else {
    state.counts.drop(records.size)
    :dropped
  }

  linger_ends: Moment? = if summary.outcome is none { now + tuning.linger } else { none }
  state.decisions.remember(id, fate, reason.priority, now + tuning.grace, linger_ends)
}

// Decides a batch of the oldest waiting requests, and returns whether there may be more. If the
// trigger is `timed_out`, it stops at the first that's still within --hold.
pub fn decide_oldest(edit state: State, tuning: Tuning, trigger: Trigger, now: Moment) -> Bool {
  claim only_decides(state, old state, now + tuning.grace) and state.may_follow(old state, now)

  waiting_at_start = state.counts.waiting
  while waiting_at_start - state.counts.waiting < batch_size {
    (id, since) = state.waiting.oldest() else return false
    if trigger is :timed_out and now - since < tuning.hold { return false }
    decide(edit state, tuning, id, trigger, now)
  }

  true
}

pub fn decide_if_waiting(
  edit state: State,
  tuning: Tuning,
  id: RequestId,
  trigger: Trigger,
  now: Moment,
) {
  claim only_decides(state, old state, now + tuning.grace) and state.may_follow(old state, now)
  claim state.waiting.summary(id) is none

  if state.waiting.has(id) { decide(edit state, tuning, id, trigger, now) }
}

// Returns false if no stored request has this number.
pub fn delete(edit state: State, number: Int) -> Bool {
  // **Deletion.** Any stored request can be deleted, and nothing else goes with it.
  claim result == ((old state).archive.request(number) is not none)
  claim if result { state.has_deleted(old state, number) } else { identical(state, old state) }

  kept = state.archive.delete(number) else return false
  state.decisions.note_deletion(kept.id, number)
  true
}

// The counts are saved and the waiting records aren't. So at a start, any that are still counted as
// waiting have been lost, either in a crash or by a shutdown that couldn't store them.
pub fn write_off_waiting(edit state: State) {
  state.counts.lose_waiting()
  state.waiting.clear()
}

// ## Terms for the claims

// Whether all that has happened since `before` is that some waiting requests have been decided.
spec fn only_decides(state: State, before: State, grace_ends: Moment) -> Bool {
  state.counts.received == before.counts.received
    and state.tracked_requests() <= before.tracked_requests()
    and state.archive.extends(before.archive)
    and every id: RequestId {
      if before.waiting.summary(id) is not none and state.waiting.summary(id) is none {
        has_decided(state, before.waiting, id, grace_ends)
      } else {
        state.waiting.is_unchanged(before.waiting, id)
          and state.decisions.by_id.row(id) == before.decisions.by_id.row(id)
      }
    }
}

// Whether a request that was in `waiting` has been decided, with a full grace period.
spec fn has_decided(state: State, waiting: WaitingRoom, id: RequestId, grace_ends: Moment) -> Bool {
  decision = state.decisions.by_id.row(id) else return false
  if decision.grace_ends != grace_ends or state.waiting.summary(id) is not none { return false }

  // **Failures.** One that was known to have failed is kept, and stands for itself alone.
  :kept(number) = decision.fate else return decision.fate is :dropped and not waiting.has_failed(id)
  kept = state.archive.request(number) else return false
  if waiting.has_failed(id) and kept.sample != Sample { reason: :error, rate: 1 } { return false }

  // **Whole.** The archive has each record that was held for it, in order.
  kept.id == id
    and kept.summary == waiting.summary(id)
    and every position in 1..=waiting.count(id) {
      state.archive.record(number, position) is some(record)
        and record == waiting.record(id, position)
    }
}
