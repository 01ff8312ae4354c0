// The changes that time causes, and not a client.
import error
import tasks
import ./allowance { Allowance }
import ./changes
import ./clock_watch { ClockWatch, Reading }
import ./collector
import ./state { database }
import ./tuning { Tuning }

const interval = 250ms
const pause_after_failure = 5s
const changes_per_sync = 100

// Expiry has changes of its own, so that it frees the disk even if no request can be kept.
pub fn run(tuning: Tuning, started: Reading) {
  tasks.all(
    () => {
      var watch = ClockWatch(started)
      repeat("expire old data", () => expire(tuning, edit watch))
    },
    () => repeat("time out requests", () => {
      changes.in_batches((state, now) => collector.time_out(edit state, tuning, now))
    }),
  )
}

fn expire(tuning: Tuning, edit watch: ClockWatch) {
  if watch.observe(Reading.now()) is some(jump) {
    Log.line("the clock jumped forward by {jump}, so no request will expire for ten minutes")
  }

  changes.in_batches((state, now) => {
    // The clock can jump at any point, so this judges the very time that the change goes by.
    retention = watch.retention(tuning, Reading { time: now, steady: Clock.monotonic() })
    collector.expire(edit state, Tuning { ..tuning, retention }, now)
  })
}

// Decides the waiting requests, and returns how many of their records couldn't be saved.
pub fn wind_down(tuning: Tuning, data: Path) -> Int {
  room = Allowance(data)
  if database.state().waiting.bytes <= room.at_first() {
    changes.in_batches((state, now) => collector.wind_down(edit state, tuning, now)) catch e {
      Log.line("can't save the waiting requests in batches, so trying one at a time: {e}")
    }
  }

  // A request takes less of the disk than it's charged, so a round may leave room for another.
  var bytes = room.at_first()
  while wind_down_singly(tuning, bytes) { bytes = room.left() }
  database.state().counts.waiting
}

// On a nearly full disk, the store refuses a batch but takes a single request of any size. Returns
// whether any was saved.
fn wind_down_singly(tuning: Tuning, bytes: Int) -> Bool {
  waiting_at_start = database.state().counts.waiting
  ids = database.state().waiting.oldest_that_fit(bytes)
  tasks.each_index(ids.size, max_tasks: changes_per_sync, i => {
    // One that fails is still counted as waiting.
    changes.even_when_full((state, now) => {
      collector.wind_down_one(edit state, tuning, ids[i], now)
    }) catch _ {}
  })

  database.state().counts.waiting < waiting_at_start
}

fn repeat(job: Literal, work: fn() fails error.Error) {
  while tasks.sleep(interval) is :woke {
    work() catch e {
      if tasks.is_canceled() { return }
      Log.line("can't {job}: {e}")
      _ = tasks.sleep(pause_after_failure)
    }
  }
}
