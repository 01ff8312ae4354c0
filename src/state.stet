// All of the server's data, and the rules that every change to it has to follow.
import server/saved_state
import server/store
import ./archive { Archive, Kept }
import ./counts { Counts }
import ./decisions { Decision, Decisions }
import ./rarity { Rarity }
import ./sampler { Sampler }
import ./waiting { WaitingRoom }

pub type State {
  pub counts: Counts = Counts(),
  pub waiting: WaitingRoom = WaitingRoom(),
  pub rarity: Rarity = Rarity(),
  pub sampler: Sampler = Sampler(),
  pub decisions: Decisions = Decisions(),
  pub archive: Archive = Archive(),
  pub expiry_bookmark: Int = 0,  // the lowest number that expiry's pass has yet to look at
}

pub State is store.Tables { expiry_bookmark as "archive.expiry_resumes_at" }

pub const database = saved_state.Database<State>.new()

// The requests that take up memory, because they're waiting or their decision is remembered.
pub fn State.tracked_requests(self) -> Int { @waiting.request_count() + @decisions.by_id.size() }

// What the archive has for the request that was last decided under this id, if that was kept.
pub spec fn State.kept_as(self, id: Text) -> Kept? {
  if @decisions.by_id.row(id)?.fate is some(:kept(number)) {
    @archive.request(number)
  } else {
    none
  }
}

// No request is both waiting and decided, so none can be decided twice. And while a decision to
// keep one is remembered, it's in the archive, so its late records have somewhere to go. It's only
// marked as deleted if it has gone.
pub spec fn State.is_valid(self) -> Bool {
  @archive.is_valid()
    and @archive.totals_add_up()
    and @archive.runs_are_in_order()
    and @decisions.is_valid()
    and every id: Text {
      if @decisions.by_id.row(id) is some(decision) {
        @waiting.summary(id) is none
          and if decision.fate is :kept(number) { @archive.holds(number, id) }
          and if decision.fate is :deleted(number) { @archive.is_gone(number) }
      }
    }
}

pub proof fn new_state_is_valid() { claim State {}.is_valid() and State {}.waiting.has_no_ends() }

// What every change has to preserve, unless it clears old data or deletes a request.
pub spec fn State.may_follow(self, before: State, now: Moment) -> Bool {
  if before.waiting.has_no_ends() and not @waiting.has_no_ends() { return false }
  if before.is_valid() {
    @is_valid() and @decisions.uphold(before.decisions, now) and @archive.preserves(before.archive)
  }
}

// Whether all that has happened since `before` is that old data has gone. No request goes in its
// grace period, since its decision stays for that long.
pub spec fn State.has_only_cleared(self, before: State, now: Moment) -> Bool {
  // The rule for every change isn't told the options, so it can only ask that no request goes
  // before its own time of decision. `expiry.expire_from` has the claim about --retention.
  least_age = 0s
  identical(self, State {
    ..before,
    archive: @archive,
    expiry_bookmark: @expiry_bookmark,
    decisions: @decisions,
    rarity: @rarity,
  })
    and if before.is_valid() {
      @is_valid()
        and @decisions.uphold(before.decisions, now)
        and @archive.has_only_expired(before.archive, least_age, now)
    }
}

// Whether all that has happened since `before` is that this request has been deleted. A decision
// to keep it says so, and lasts just as long.
pub spec fn State.has_deleted(self, before: State, number: Int) -> Bool {
  identical(self, State { ..before, archive: @archive, decisions: @decisions })
    and @archive.lacks_only(before.archive, number)
    and if before.is_valid() {
      @is_valid() and @archive.is_gone(number) and every id: Text {
        if before.decisions.by_id.row(id) is some(decision) and decision.fate == :kept(number) {
          @decisions.by_id.row(id) == Decision { ..decision, fate: :deleted(number) }
        } else {
          @decisions.by_id.row(id) == before.decisions.by_id.row(id)
        }
      }
    }
}

pub State is saved_state.Stored {
  // This runs after every change, and nothing is saved if a rule is broken.
  fn rules(before: State, after: State, edit tx: saved_state.Tx) {
    waiting_matches = after.counts.waiting == after.waiting.record_count()
    tx.guard_rule("the records counted as waiting are those in memory", waiting_matches)

    tx.guard_rule(
      "the records counted as kept are in the archive, or have expired or been deleted from it",
      after.counts.kept == after.archive.record_count() + after.archive.removed_records(),
    )

    // This never runs. It's proved of every change, including any that's added later.
    if not tx.skips_proof {
      proved require after.may_follow(before, tx.now)
        or after.has_only_cleared(before, tx.now)
        or any number: Int { after.has_deleted(before, number) }
    }
  }
}
