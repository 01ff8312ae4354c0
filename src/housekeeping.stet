// The changes that time causes, and not a client.
import error
import tasks
import ./changes
import ./clock_watch { ClockWatch, Reading }
import ./collector
import ./tuning { Tuning }

const interval = 250ms
const pause_after_failure = 5s

// Expiry has changes of its own, so that it frees the disk even if no request can be kept.
pub fn run(tuning: Tuning, started: Reading) {
  tasks.all(
    () => {
      var watch = ClockWatch(started)
      repeat("expire old data", () => expire(tuning, edit watch))
    },
    () => repeat("time out requests", () => {
      changes.in_batches(
        (state, now) => collector.decide_oldest(edit state, tuning, :timed_out, now)
      )
    }),
  )
}

fn expire(tuning: Tuning, edit watch: ClockWatch) {
  if watch.observe(Reading.now()) is some(jump) {
    Log.line("the clock jumped forward by {jump}, so no request will expire for ten minutes")
  }

  changes.in_batches((state, now) => {
    // The clock can jump at any point, so this judges the very time that the change goes by.
    retention = watch.retention(tuning, Reading { time: now, steady: Clock.monotonic() })
    collector.expire(edit state, Tuning { ..tuning, retention }, now)
  })
}

fn repeat(job: Literal, work: fn() fails error.Error) {
  while tasks.sleep(interval) is :woke {
    work() catch e {
      if tasks.is_canceled() { return }
      Log.line("can't {job}: {e}")
      _ = tasks.sleep(pause_after_failure)
    }
  }
}
