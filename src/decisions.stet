// What was decided about each request, for as long as its late records have to follow that. These
// are saved, so a restart doesn't cut a grace period short, or close an open request.
import server/store
import ./records { RequestId }
import ./sampler { Priority }

// A kept request has its number in the archive. A deleted one was kept, and has been taken out.
pub type Fate = kept(number: Int) | dropped | deleted(number: Int)

// A request that's decided before its end has `open` until that arrives.
pub data Decision { fate: Fate, priority: Priority, grace_ends: Moment, open: Open? = none }

// Open requests stand in a queue, in the order that they were decided. That's also the order of
// their deadlines, so only the one at the front has to be looked at. When it wouldn't be, after a
// restart with shorter times or once the clock is set back, a new queue begins.
pub data Open { linger_ends: Moment, queue: Size, turn: Int }

// The place and the deadlines of the last request that joined a queue.
data Back {
  queue: Size = 0,
  turn: Int = 0,
  grace_ends: Moment = Moment.epoch(),
  linger_ends: Moment = Moment.epoch(),
}

// A decision has expired once its grace period and any linger are both over.
type Stage = past_grace | expired

fn Decision.has_reached(self, stage: Stage, now: Moment) -> Bool {
  if stage is :expired and @open is some(open) and now <= open.linger_ends { return false }
  now > @grace_ends
}

// A decision is in just one of these, since each entry takes the memory for a copy of its id.
data DecisionIndexes { grace_ends: store.Index<Moment>, queues: store.Index<(Int, Int)> }

DecisionIndexes is store.Indexes<Text, Decision> {
  fn add_keys(edit self, _id: Text, decision: Decision) {
    if decision.open is some(open) {
      @queues.add((open.queue, open.turn))
    } else {
      @grace_ends.add(decision.grace_ends)
    }
  }
}

pub type Decisions {
  pub readonly by_id: store.Table<Text, Decision, store.InMemory, DecisionIndexes> = store.Table(),
  back: Back = Back {},
}

pub Decisions is store.Tables { may edit }

pub fn Decisions.new() -> Decisions { Decisions {} }

// Whether the request is in its grace period, or is open.
pub spec fn Decision.stands(self, now: Moment) -> Bool {
  now <= @grace_ends or (@open is some(open) and now <= open.linger_ends)
}

// The queues are in the order of their turns, and within each one, so are the deadlines.
pub spec fn Decisions.is_valid(self) -> Bool {
  opaque
  every id: Text {
    if @by_id.row(id) is some(decision) { decision.is_ahead_of(@back) }
  }
    and every id: Text {
      every other: Text {
        if @by_id.row(id) is some(first) and @by_id.row(other) is some(second) {
          first.is_in_order_with(second)
        }
      }
    }
}

spec fn Decision.is_ahead_of(self, back: Back) -> Bool {
  open = @open else return true
  open.turn <= back.turn
    and open.queue <= back.queue
    and if open.queue == back.queue {
      @grace_ends <= back.grace_ends and open.linger_ends <= back.linger_ends
    }
}

spec fn Decision.is_in_order_with(self, other: Decision) -> Bool {
  if @open is some(first) and other.open is some(second) and first.turn <= second.turn {
    first.queue <= second.queue
      and if first.queue == second.queue {
        @grace_ends <= other.grace_ends and first.linger_ends <= second.linger_ends
      }
  }
}

// Whether each decision that was in its grace period in `before` is still there, with no less of
// it.
pub spec fn Decisions.uphold(self, before: Decisions, now: Moment) -> Bool {
  every id: Text {
    if before.by_id.row(id) is some(decision) and now <= decision.grace_ends {
      @by_id.row(id) is some(current)
        and current.fate == decision.fate
        and current.priority == decision.priority
        and current.grace_ends >= decision.grace_ends
        and (current == decision or (decision.open is not none and current.open is none))
    }
  }
}

// Whether each decision that stood in `before` is still there, just as it was.
pub spec fn Decisions.keep_standing(self, before: Decisions, now: Moment) -> Bool {
  every id: Text {
    if before.by_id.row(id) is some(decision) and decision.stands(now) {
      @by_id.row(id) == decision
    }
  }
}

// Whether no decision has been made or altered since `before`.
pub spec fn Decisions.are_among(self, before: Decisions) -> Bool {
  every id: Text {
    @by_id.row(id) is none or @by_id.row(id) == before.by_id.row(id)
  }
}

// Whether every decision is still in its grace period.
pub spec fn Decisions.all_in_grace(self, now: Moment) -> Bool {
  every id: Text {
    if @by_id.row(id) is some(decision) { now <= decision.grace_ends }
  }
}

// A request that hasn't ended has a `linger_ends`, and is open until then.
pub fn Decisions.remember(
  edit self,
  id: RequestId,
  fate: Fate,
  priority: Priority,
  grace_ends: Moment,
  linger_ends: Moment?,
) {
  claim if (old self).is_valid() { @is_valid() }

  // Its turn comes after that of every request that's already open.
  claim if (old self).is_valid() and @by_id.row(id)?.open is some(latest) {
    every other: Text {
      if (old @by_id).row(other)?.open is some(open) { open.turn < latest.turn }
    }
  }

  var decision = Decision { fate, priority, grace_ends }
  if linger_ends is some(deadline) { decision.open = @back.join(grace_ends, deadline) }
  @by_id.put(id, decision)
}

fn Back.join(edit self, grace_ends: Moment, linger_ends: Moment) -> Open {
  if grace_ends < @grace_ends or linger_ends < @linger_ends { @queue += 1 }
  @turn += 1
  @grace_ends = grace_ends
  @linger_ends = linger_ends
  Open { linger_ends, queue: @queue, turn: @turn }
}

// A request's first end closes it, and starts a fresh grace period.
pub fn Decisions.note_end(edit self, id: RequestId, grace_ends: Moment) {
  claim if (old self).is_valid() { @is_valid() }

  decision = @by_id.get(id) else panic("only a decided request has a late end")
  if decision.open is none { return }

  // The first grace period can be the later to end, after a restart with a shorter --grace.
  @by_id.put(id, Decision {
    ..decision,
    grace_ends: max(decision.grace_ends, grace_ends),
    open: none,
  })
}

// The decision goes on standing, or the rest of the request would start a new one and be stored. By
// now the id may have no decision, or that of a later request.
pub fn Decisions.note_deletion(edit self, id: RequestId, number: Int) {
  claim if (old self).is_valid() { @is_valid() }

  if @by_id.get(id) is some(decision) and decision.fate == :kept(number) {
    @by_id.put(id, Decision { ..decision, fate: :deleted(number) })
  }
}

pub fn Decisions.forget(edit self, id: RequestId) {
  claim if (old self).is_valid() { @is_valid() }

  @by_id.remove(id)
}

// Returns the decision that a record arriving now has to follow.
pub fn Decisions.standing(self, id: RequestId, now: Moment) -> Decision? {
  claim result == if @by_id.row(id) is some(found) and found.stands(now) { found } else { none }

  decision = try @by_id.get(id)
  if decision.has_reached(:expired, now) { none } else { decision }
}

// Returns whether it reached the limit, so that there may be more to forget.
pub fn Decisions.forget_expired(edit self, now: Moment, limit: Size) -> Bool {
  claim @keep_standing(old self, now) and @are_among(old self)
  claim @by_id.size() <= (old @by_id).size()
  claim if (old self).is_valid() { @is_valid() }

  for _ in 0..limit {
    if not @forget_one_expired(now) { return false }
  }

  true
}

// Returns false if every decision still stands.
fn Decisions.forget_one_expired(edit self, now: Moment) -> Bool {
  if @by_id.all_by(it => it.grace_ends).before(now).limit(1).keys() is [id] {
    @by_id.remove(id)
  } else {
    @by_id.remove(@earliest_open(:expired, now) else return false)
  }

  true
}

// Forgets an expired decision, since housekeeping may be behind, or else closes the earliest
// decided of the open requests that are past their grace period. Returns false if there's neither.
pub fn Decisions.give_way(edit self, now: Moment) -> Bool {
  claim @uphold(old self, now) and @are_among(old self)
  claim if result {
    @by_id.size() == (old @by_id).size() - 1
  } else {
    identical(self, old self) and if @is_valid() { @all_in_grace(now) }
  }

  claim if (old self).is_valid() { @is_valid() }

  // **Giving way.** An open request is only closed if all the others past their grace period are
  // open too, and none was decided before it.
  claim every id: Text {
    if (old self).is_valid()
        and (old @by_id).row(id) is some(closed)
        and closed.stands(now)
        and @by_id.row(id) is none {
      closed.open is some(first) and every other: Text {
        if @by_id.row(other) is some(left) and now > left.grace_ends {
          left.open is some(open) and now <= open.linger_ends and first.turn <= open.turn
        }
      }
    }
  }

  if @forget_one_expired(now) { return true }
  @by_id.remove(@earliest_open(:past_grace, now) else return false)
  true
}

// Of the requests that haven't ended and have reached the stage, returns the earliest decided.
fn Decisions.earliest_open(self, stage: Stage, now: Moment) -> Text? {
  claim if result is some(id) {
    @by_id.row(id) is some(found) and found.open is not none and found.has_reached(stage, now)
  }

  claim every other: Text {
    if @is_valid()
        and @by_id.row(other) is some(decision)
        and decision.open is some(open)
        and decision.has_reached(stage, now) {
      result is some(id) and @by_id.row(id)?.open is some(first) and first.turn <= open.turn
    }
  }

  var queue = 0
  while @by_id.all_by(it => it.queues).from(queue).limit(1).keys() is [id] {
    invariant every other: Text {
      if @is_valid()
          and @by_id.row(other) is some(decision)
          and decision.open is some(open)
          and open.queue < queue {
        not decision.has_reached(stage, now)
      }
    }

    front = @by_id.get(id) else panic("an index only has the table's rows")
    if front.has_reached(stage, now) { return id }
    queue = (front.open else panic("only open requests are in a queue")).queue + 1
  }

  none
}
