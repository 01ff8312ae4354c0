// The changes that time causes, and not a client.
import error
import tasks
import server/rules
import server/saved_state
import ./allowance { Allowance }
import ./clock_watch { ClockWatch, Reading }
import ./collector
import ./state { database, State }
import ./tuning { Tuning }

const interval = 250ms
const pause_after_failure = 5s
const survey_batch_size = 5_000
const changes_per_sync = 100

pub fn write_off_lost_records() {
  database.change(rules.no_caller(), (state, tx) => {
    // A server whose memory or disk is nearly full has to be able to start, or nothing could
    // expire.
    claim saved_state.Tx.allow_when_full called

    tx.allow_when_full()
    collector.write_off_waiting(edit state)
  })
}

// This only has work to do at the first start on an earlier version's data. If it's interrupted,
// the next start goes on from there.
pub fn survey_archive() {
  in_batches((state, _) => state.archive.survey(survey_batch_size))
}

// Expiry has changes of its own, so that it frees the disk even if no request can be kept.
pub fn run(tuning: Tuning, started: Reading) {
  tasks.all(
    () => {
      var watch = ClockWatch(started)
      repeat("expire old data", () => expire(tuning, edit watch))
    },
    () => repeat("time out requests", () => {
      in_batches((state, now) => collector.time_out(edit state, tuning, now))
    }),
  )
}

fn expire(tuning: Tuning, edit watch: ClockWatch) {
  if watch.observe(Reading.now()) is some(jump) {
    Log.line("the clock jumped forward by {jump}, so no request will expire for ten minutes")
  }

  in_batches((state, now) => {
    // The clock can jump at any point, so this judges the very time that the change goes by.
    retention = watch.retention(tuning, Reading { time: now, steady: Clock.monotonic() })
    collector.expire(edit state, Tuning { ..tuning, retention }, now)
  })
}

// Decides the waiting requests, and returns how many of their records couldn't be saved.
pub fn wind_down(tuning: Tuning, data: Path) -> Int {
  room = Allowance(data)
  if database.state().waiting.bytes <= room.at_first() {
    in_batches((state, now) => collector.wind_down(edit state, tuning, now)) catch e {
      Log.line("can't save the waiting requests in batches, so trying one at a time: {e}")
    }
  }

  // A request takes less of the disk than it's charged, so a round may leave room for another.
  var bytes = room.at_first()
  while wind_down_singly(tuning, bytes) { bytes = room.left() }
  database.state().counts.waiting
}

// On a nearly full disk, the store refuses a batch but takes a single request of any size. Returns
// whether any was saved.
fn wind_down_singly(tuning: Tuning, bytes: Int) -> Bool {
  waiting_at_start = database.state().counts.waiting
  ids = database.state().waiting.oldest_that_fit(bytes)
  tasks.each_index(ids.size, max_tasks: changes_per_sync, i => {
    // One that fails is still counted as waiting.
    change((state, now) => collector.wind_down_one(edit state, tuning, ids[i], now)) catch _ {}
  })

  database.state().counts.waiting < waiting_at_start
}

fn repeat(job: Literal, work: fn() fails error.Error) {
  while tasks.sleep(interval) is :woke {
    work() catch e {
      if tasks.is_canceled() { return }
      Log.line("can't {job}: {e}")
      _ = tasks.sleep(pause_after_failure)
    }
  }
}

// Runs `step` until it returns false, each time as a change of its own.
fn in_batches(step: fn(edit State, Moment) -> Bool) {
  while change(step) {}
}

fn change<T: Copy + Owned>(step: fn(edit State, Moment) -> T) -> T {
  database.change(rules.no_caller(), (state, tx) => {
    // These steps are what frees memory and the disk, so the store mustn't refuse them for that.
    claim saved_state.Tx.allow_when_full called

    tx.allow_when_full()
    step(edit state, tx.now)
  })
}
