// Takes requests out of the archive once they've outlived --retention.
//
// Expiry goes through the archive in passes, from the lowest number to the highest. It skips the
// rest of a run (see archive.stet) at the first request that's too young, so a pass is usually
// short. A long one takes several batches, and `State.expiry_bookmark` keeps its place.
import ./changes { batch_size }
import ./clock_watch { ClockStatus }
import ./records { RequestId }
import ./state { State }
import ./tuning { Tuning }

// This is below every request's number.
const start_of_pass = 0

// What becomes of a number that a pass has reached.
type Verdict =
  | expires(closes: RequestId?)  // Any decision about it goes too, so no record is sent its way.
  | stays
  | stays_with_rest_of_run

// Does the next batch of the pass, and returns whether the pass has further to go.
pub fn run_batch(edit state: State, tuning: Tuning, clock: ClockStatus, now: Moment) -> Bool {
  claim state.has_only_cleared(old state, now) and only_closes_expired(state, old state, now)

  // The batch covers the numbers from the old bookmark up to the new one, or else to the end.
  claim if (old state).is_valid() {
    stopped_at: Int? = if result { state.expiry_bookmark } else { none }
    none_overdue(state, tuning, clock, old state.expiry_bookmark, stopped_at, now)
  }

  next = expire_from(edit state, tuning, clock, state.expiry_bookmark, now)
  state.expiry_bookmark = next else start_of_pass
  next is not none
}

// Returns the number that it stopped at, or none if it got to the end of the archive.
fn expire_from(
  edit state: State,
  tuning: Tuning,
  clock: ClockStatus,
  first: Int,
  now: Moment,
) -> Int? {
  claim state.has_only_cleared(old state, now)
  claim only_closes_expired(state, old state, now)

  // **Retention.** No request expires early, whatever the clock has done.
  claim state.archive.has_only_expired(old state.archive, tuning.retention, now)

  // **Jumps.** None expires in the pause after a jump, or from then on before it's --grace old.
  claim if clock is :just_jumped {
    every number: Int {
      state.archive.request(number) == (old state).archive.request(number)
    }
  }

  claim if clock is :jumped_earlier {
    state.archive.has_only_expired(old state.archive, tuning.grace, now)
  }

  // **Own time.** No other request holds one up. None that's overdue is left behind.
  claim if (old state).is_valid() { none_overdue(state, tuning, clock, first, result, now) }

  var number = first, work = 0
  while work < batch_size {
    invariant state.has_only_cleared(old state, now)
    invariant if (old state).is_valid() { none_overdue(state, tuning, clock, first, number, now) }

    work += 1
    number = try state.archive.next_unexpired(number)
    match judge(state, tuning, clock, number, now) {
      :expires(closes) => {
        if closes is some(id) { state.decisions.forget(id) }
        work += state.archive.expire(number, batch_size)
        number += 1
      }
      :stays => number += 1
      :stays_with_rest_of_run => number = state.archive.next_setback(number)
    }
  }

  number
}

fn judge(state: State, tuning: Tuning, clock: ClockStatus, number: Int, now: Moment) -> Verdict {
  kept = state.archive.get(number) else return :expires(none)  // It's a deleted request's gap.
  age = now - kept.decided_at
  if not is_old_enough(age, tuning, clock) { return :stays_with_rest_of_run }

  // Its decision may have been forgotten, or its id may now be a later request's.
  decision = state.decisions.by_id.get(kept.id) else return :expires(none)
  if decision.fate != :kept(number) { return :expires(none) }
  if now > decision.grace_ends { return :expires(kept.id) }

  // It stays for its grace period. If that's its first, the rest of its run are in theirs.
  if age <= tuning.grace { :stays_with_rest_of_run } else { :stays }
}

fn is_old_enough(age: Duration, tuning: Tuning, clock: ClockStatus) -> Bool {
  match clock {
    :trusted => age >= tuning.retention
    :just_jumped => false

    // The jump ended the grace periods, which may have been all that requests were staying for.
    :jumped_earlier => age >= max(tuning.retention, tuning.grace)
  }
}

// ## Terms for the claims

// Whether no request is overdue from the number `first`, up to `end` if there is one.
spec fn none_overdue(
  state: State,
  tuning: Tuning,
  clock: ClockStatus,
  first: Int,
  end: Int?,
  now: Moment,
) -> Bool {
  every number: Int {
    if first <= number and number < (end else number + 1) {
      not is_overdue(state, tuning, clock, number, now)
    }
  }
}

// Whether a stored request has outlived --retention and its grace period, and no jump holds it up.
// Until it's --grace old too, it may wait for an earlier one.
spec fn is_overdue(
  state: State,
  tuning: Tuning,
  clock: ClockStatus,
  number: Int,
  now: Moment,
) -> Bool {
  kept = state.archive.request(number) else return false
  if clock is :just_jumped or now - kept.decided_at < tuning.retention { return false }
  if clock is :jumped_earlier and now - kept.decided_at < tuning.grace { return false }
  if now - kept.decided_at <= tuning.grace and number > state.archive.first_number { return false }

  decision = state.decisions.by_id.row(kept.id) else return true
  decision.fate != :kept(number) or now > decision.grace_ends
}

// Whether each decision that stood in `before` is unchanged, unless its request has left the
// archive.
pub spec fn only_closes_expired(state: State, before: State, now: Moment) -> Bool {
  every id: Text {
    if before.decisions.by_id.row(id) is some(decision) and decision.stands(now) {
      state.decisions.by_id.row(id) == decision
        or (decision.fate is :kept(number) and state.archive.request(number) is none)
    }
  }
}
