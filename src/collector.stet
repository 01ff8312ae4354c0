// What happens to a record, from its arrival to the decision about its request.
import ./archive { Kept }
import ./decisions { Decision, Fate }
import ./records { Record, RequestId }
import ./state { State }
import ./tuning { Tuning }

// Other changes wait for `expire`, so it handles about this many rows of each kind at a time.
const batch_size = 2_000

// Returns the record's fate, or none if it's waiting.
pub fn receive(
  edit state: State,
  tuning: Tuning,
  id: RequestId,
  take record: Record,
  now: Moment,
) -> Fate? {
  state.counts.receive()
  if state.decisions.standing(id, now) is some(fate) {
    follow(edit state, fate, record)
    return fate
  }

  is_end = record is :end(_)
  state.waiting.hold(id, record)
  if is_end { decide(edit state, tuning, id, now) } else { none }
}

// Does some of what's due by now, and returns whether there may be more.
pub fn expire(edit state: State, now: Moment) -> Bool {
  state.rarity.forget_quiet_endpoints(now)
  state.decisions.forget_expired(now, batch_size)
}

fn follow(edit state: State, fate: Fate, take record: Record) {
  match fate {
    :kept(number) => {
      state.counts.keep(1)
      state.archive.append(number, record)
    }
    :dropped => state.counts.drop(1)
  }
}

fn decide(edit state: State, tuning: Tuning, id: RequestId, now: Moment) -> Fate {
  (summary, records) = state.waiting.release(id)
  is_rare =
    summary.outcome is some(outcome) and state.rarity.observe(outcome.endpoint, tuning.rare, now)

  fate: Fate = if state.sampler.decide(tuning, summary, is_rare, now) is some(sample) {
    state.counts.keep(records.size)
    :kept(state.archive.keep(Kept { id, decided_at: now, sample, summary }, records))
  } else {
    state.counts.drop(records.size)
    :dropped
  }

  state.decisions.remember(id, Decision { fate, grace_ends: now + tuning.grace })
  fate
}
