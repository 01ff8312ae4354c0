// The changes that time causes, and not a client.
import tasks
import server/rules
import ./collector
import ./state { database }

const interval = 250ms

// The counts are saved and the waiting records aren't, so after a crash they have to be squared.
pub fn write_off_lost_records() {
  database.change(rules.no_caller(), (state, tx) => {
    tx.allow_when_full()
    state.counts.lose_waiting()
  })
}

pub fn run() {
  while tasks.sleep(interval) is :woke {
    catch_up() catch e {
      if not tasks.is_canceled() { Log.line("can't expire old data: {e}") }
    }
  }
}

fn catch_up() {
  loop {
    has_more = database.change(rules.no_caller(), (state, tx) => {
      tx.allow_when_full()
      collector.expire(edit state, tx.now)
    })

    if not has_more { return }
  }
}
