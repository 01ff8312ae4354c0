// What happens to a record, from its arrival to the decision about its request.
import ./archive { Kept }
import ./records { Record, RequestId }
import ./state { State }
import ./tuning { Tuning }

// A kept request has its number in the archive.
pub type Fate = kept(number: Int) | dropped

// Returns the record's fate, or none if it's waiting.
pub fn receive(
  edit state: State,
  tuning: Tuning,
  id: RequestId,
  take record: Record,
  now: Moment,
) -> Fate? {
  is_end = record is :end(_)
  state.counts.receive()
  state.waiting.hold(id, record)
  if is_end { decide(edit state, tuning, id, now) } else { none }
}

fn decide(edit state: State, tuning: Tuning, id: RequestId, now: Moment) -> Fate {
  (summary, records) = state.waiting.release(id)
  sample = state.sampler.decide(tuning, summary, now) else {
    state.counts.drop(records.size)
    return :dropped
  }

  state.counts.keep(records.size)
  :kept(state.archive.keep(Kept { id, decided_at: now, sample, summary }, records))
}
