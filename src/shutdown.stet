// Decides and stores the waiting requests once the server has stopped listening, since they're only
// in memory.
import tasks
import ./changes
import ./collector
import ./disk_allowance { DiskAllowance }
import ./state { database }
import ./tuning { Tuning }

const changes_per_sync = 100

// Returns how many waiting records couldn't be stored.
pub fn store_waiting(tuning: Tuning, data: Path) -> Int {
  allowance = DiskAllowance(data)
  if database.state().waiting.bytes <= allowance.at_first() { store_in_batches(tuning) }

  // A request takes less of the disk than it's charged, so a round may leave space for another.
  var bytes = allowance.at_first()
  while store_one_by_one(tuning, bytes) { bytes = allowance.left() }
  waiting_records()
}

// This is the usual way, and leaves nothing waiting unless it fails.
fn store_in_batches(tuning: Tuning) {
  changes.in_batches((state, now) => {
    collector.decide_oldest(edit state, tuning, :shutdown, now)
  }) catch e {
    Log.line("can't save the waiting requests in batches, so trying one at a time: {e}")
  }
}

// On a nearly full disk, the store refuses a batch but takes a single request of any size. This
// tries the oldest that fit in `bytes`, and returns whether any was saved.
fn store_one_by_one(tuning: Tuning, bytes: Int) -> Bool {
  waiting_at_start = waiting_records()
  ids = database.state().waiting.oldest_that_fit(bytes)
  tasks.each_index(ids.size, max_tasks: changes_per_sync, i => {
    // One that fails is still counted as waiting.
    changes.even_when_full((state, now) => {
      collector.decide_if_waiting(edit state, tuning, ids[i], :shutdown, now)
    }) catch _ {}
  })

  waiting_records() < waiting_at_start
}

fn waiting_records() -> Int { database.state().counts.waiting }
