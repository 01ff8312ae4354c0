// Makes the changes that the store mustn't refuse for lack of room, which is all but saving
// records. Without them a server couldn't start, free its memory and disk, delete a secret or save
// what's waiting at a shutdown.
import server/rules
import server/saved_state
import ./state { database, State }

// Callers wait for each change, so a long job handles about this many items of each kind at a time.
pub const batch_size = 1_000

// Runs `step` as one change, and returns its result once that's on disk.
pub fn even_when_full<T: Copy + Owned>(step: fn(edit State, Moment) -> T) -> T {
  database.change(rules.no_caller(), (state, tx) => {
    claim saved_state.Tx.allow_when_full called

    tx.allow_when_full()
    step(edit state, tx.now)
  })
}

// Runs `step` until it returns false, each time as a change of its own.
pub fn in_batches(step: fn(edit State, Moment) -> Bool) {
  while even_when_full(step) {}
}
