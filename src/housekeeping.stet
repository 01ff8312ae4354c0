// The changes that time causes while the server listens: timeouts, and the clearing of old data.
import error
import tasks
import ./changes { batch_size }
import ./clock_watch { ClockStatus, ClockWatch, Reading }
import ./collector
import ./expiry
import ./state { State }
import ./tuning { Tuning }

const interval = 250ms
const pause_after_failure = 5s

// Clearing has changes of its own, so that it frees the disk even if no request can be kept.
pub fn run(tuning: Tuning, started: Reading) {
  tasks.all(
    () => {
      var watch = ClockWatch(started)
      repeat("expire old data", () => clear_old_data(tuning, edit watch))
    },
    () => repeat("time out requests", () => time_out_requests(tuning)),
  )
}

fn time_out_requests(tuning: Tuning) {
  changes.in_batches((state, now) => collector.decide_oldest(edit state, tuning, :timed_out, now))
}

fn clear_old_data(tuning: Tuning, edit watch: ClockWatch) {
  if watch.observe(Reading.now()) is some(jump) {
    Log.line("the clock jumped forward by {jump}, so no request will expire for ten minutes")
  }

  changes.in_batches((state, now) => {
    // The clock can jump at any point, so this judges the very time that the change goes by.
    clock = watch.status(Reading { time: now, steady: Clock.monotonic() })
    clear_batch(edit state, tuning, clock, now)
  })
}

// Clears a batch of each kind of old data, and returns whether there may be more.
pub fn clear_batch(edit state: State, tuning: Tuning, clock: ClockStatus, now: Moment) -> Bool {
  claim state.has_only_cleared(old state, now)

  // **One request.** An open request is only closed if it has expired from the archive, or the
  // server is over its limit.
  claim if (old state).tracked_requests() <= tuning.max_requests {
    expiry.only_closes_expired(state, old state, now)
  }

  state.rarity.forget_quiet_endpoints(now)
  has_more_decisions = state.decisions.forget_expired(now, batch_size)
  has_more_excess = collector.close_excess(edit state, tuning, now)
  has_more_requests = expiry.run_batch(edit state, tuning, clock, now)
  has_more_records = state.archive.sweep(batch_size)
  has_more_decisions or has_more_excess or has_more_requests or has_more_records
}

fn repeat(job: Literal, work: fn() fails error.Error) {
  while tasks.sleep(interval) is :woke {
    work() catch e {
      if tasks.is_canceled() { return }
      Log.line("can't {job}: {e}")
      _ = tasks.sleep(pause_after_failure)
    }
  }
}
