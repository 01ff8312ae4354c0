// What was decided about each request, for as long as its late records have to follow that. These
// are saved, so a restart doesn't cut a grace period short.
import server/store
import ./records { RequestId }
import ./sampler { Priority }

// A kept request has its number in the archive.
pub type Fate = kept(number: Int) | dropped

pub data Decision { fate: Fate, priority: Priority, grace_ends: Moment }

data DecisionIndexes { grace_ends: store.Index<Moment> }

DecisionIndexes is store.Indexes<Text, Decision> {
  fn add_keys(edit self, _id: Text, decision: Decision) { @grace_ends.add(decision.grace_ends) }
}

pub type Decisions {
  pub readonly by_id: store.Table<Text, Decision, store.InMemory, DecisionIndexes> = store.Table(),
}

pub Decisions is store.Tables { may edit }

pub fn Decisions.new() -> Decisions { Decisions {} }

pub fn Decisions.remember(edit self, id: RequestId, decision: Decision) { @by_id.put(id, decision) }

pub fn Decisions.forget(edit self, id: RequestId) { @by_id.remove(id) }

// Returns the decision that a record arriving now has to follow.
pub fn Decisions.standing(self, id: RequestId, now: Moment) -> Decision? {
  decision = try @by_id.get(id)
  if now <= decision.grace_ends { decision } else { none }
}

// Returns whether it reached the limit, so that there may be more to forget.
pub fn Decisions.forget_expired(edit self, now: Moment, limit: Size) -> Bool {
  @by_id.remove_range_by(it => it.grace_ends, :before(now), limit).size == limit
}
