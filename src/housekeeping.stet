// The changes that time causes, and not a client.
import tasks
import server/rules
import ./collector
import ./state { database, State }
import ./tuning { Tuning }

const interval = 250ms

pub fn write_off_lost_records() {
  database.change(rules.no_caller(), (state, tx) => {
    tx.allow_when_full()
    collector.write_off_waiting(edit state)
  })
}

pub fn run(tuning: Tuning) {
  while tasks.sleep(interval) is :woke {
    in_batches((state, now) => collector.expire(edit state, tuning, now)) catch e {
      if not tasks.is_canceled() { Log.line("can't expire old data: {e}") }
    }
  }
}

pub fn wind_down(tuning: Tuning) {
  in_batches((state, now) => collector.wind_down(edit state, tuning, now))
}

// Runs `step` until it returns false, each time as a change of its own.
fn in_batches(step: fn(edit State, Moment) -> Bool) {
  loop {
    has_more = database.change(rules.no_caller(), (state, tx) => {
      tx.allow_when_full()
      step(edit state, tx.now)
    })

    if not has_more { return }
  }
}
