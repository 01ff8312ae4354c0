// What was decided about each request, for as long as its late records have to follow that. These
// are saved, so a restart doesn't cut a grace period short.
import server/store
import ./records { RequestId }
import ./sampler { Priority }

// A kept request has its number in the archive.
pub type Fate = kept(number: Int) | dropped

pub data Decision { fate: Fate, priority: Priority, grace_ends: Moment }

data DecisionIndexes { grace_ends: store.Index<Moment> }

DecisionIndexes is store.Indexes<Text, Decision> {
  fn add_keys(edit self, _id: Text, decision: Decision) { @grace_ends.add(decision.grace_ends) }
}

pub type Decisions {
  pub readonly by_id: store.Table<Text, Decision, store.InMemory, DecisionIndexes> = store.Table(),
}

pub Decisions is store.Tables { may edit }

pub fn Decisions.new() -> Decisions { Decisions {} }

// Whether each decision that was in its grace period in `before` is still there, just as it was.
pub spec fn Decisions.uphold(self, before: Decisions, now: Moment) -> Bool {
  every id: Text {
    if before.by_id.row(id) is some(decision) and now <= decision.grace_ends {
      @by_id.row(id) == decision
    }
  }
}

// Whether no decision has been made or altered since `before`.
pub spec fn Decisions.are_among(self, before: Decisions) -> Bool {
  every id: Text {
    @by_id.row(id) is none or @by_id.row(id) == before.by_id.row(id)
  }
}

// Whether every decision is still in its grace period.
pub spec fn Decisions.all_stand(self, now: Moment) -> Bool {
  every id: Text {
    if @by_id.row(id) is some(decision) { now <= decision.grace_ends }
  }
}

pub fn Decisions.remember(edit self, id: RequestId, decision: Decision) { @by_id.put(id, decision) }

pub fn Decisions.forget(edit self, id: RequestId) { @by_id.remove(id) }

// Returns the decision that a record arriving now has to follow.
pub fn Decisions.standing(self, id: RequestId, now: Moment) -> Decision? {
  claim result is none
    or (result == @by_id.row(id) and result is some(found) and now <= found.grace_ends)

  decision = try @by_id.get(id)
  if now <= decision.grace_ends { decision } else { none }
}

// Returns whether it reached the limit, so that there may be more to forget.
pub fn Decisions.forget_expired(edit self, now: Moment, limit: Size) -> Bool {
  claim @uphold(old self, now) and @are_among(old self)

  // `remove_range_by` would do the same, but a proof doesn't know which rows it removes.
  expired = @by_id.all_by(it => it.grace_ends).before(now).limit(limit).keys()
  for id in expired { @by_id.remove(id) }
  expired.size == limit
}

// Returns false if every decision is still in its grace period.
pub fn Decisions.forget_one_expired(edit self, now: Moment) -> Bool {
  claim @uphold(old self, now) and @are_among(old self)
  claim if result {
    @by_id.size() == (old @by_id).size() - 1
  } else {
    identical(self, old self) and @all_stand(now)
  }

  [id] = @by_id.all_by(it => it.grace_ends).before(now).limit(1).keys() else return false
  @by_id.remove(id)
  true
}
