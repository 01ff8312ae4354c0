// Crashes, power losses and failed syncs.
import server/scenarios { power_loss, send_sigterm, set_disk_fault, start, wait }
import ./harness { counts, listing, send, stored_records, with_secret, with_server }

with scenarios

test "records wait, and those that a crash loses are counted as dropped" {
  with_server("", () => {
    expect send("a", "LOG r1 info one\nLOG r1 debug two") == "OK waiting\nOK waiting"
    expect send("b", "STATS").starts_with("OK received=2 kept=0 dropped=0 waiting=2 lost=0")

    power_loss()
    start([])
    expect counts() == "received=2 kept=0 dropped=2 waiting=0 lost=2"
  })
}

test "what a crash lost no longer takes up memory" {
  with_server("--memory-kb 10", () => {
    expect send("a", "LOG r1 info {"x".repeat(9_000)}") == "OK waiting"
    power_loss()
    start([])
    expect send("b", "LOG r2 info {"x".repeat(9_000)}") == "OK waiting"
  })
}

test "a record whose sync fails may have been saved, and its reply says so" {
  with_server("", () => {
    set_disk_fault(:error)
    expect send("a", "END r /a error 1") == "ERR unsure"
  })
}

// ## A fault at every step
// `simulate` runs a test many times, with a crash, a power loss, a full disk or a failed sync.

test "whatever fails, the counts add up, and a request that was said to be kept is there" {
  // Recovering from a fault takes the simulation a minute, and nothing should expire in that time.
  with_server("--hold 1h --grace 1h", () => {
    expect send("a", "LOG other info x") == "OK waiting"
    replies = simulate(() => send("a", "LOG r info one\nEND r /a error 1"))
    wait(2s)  // On a slow disk, a record that has had no reply may still be on its way.

    (log_reply, end_reply) = replies.cut('\n')
    check_saved_as_replied(log_reply, end_reply else "")
  })
}

// In one batch this takes two faults, a short read and a failed write, and the simulation above
// mostly tries one at a time.
test "a request is kept without its earlier record, if that was refused" {
  with_server("--hold 1h --grace 1h", () => {
    expect send("a", "LOG other info x") == "OK waiting"
    set_disk_fault(:full)
    log_reply = send("a", "LOG r info one")
    set_disk_fault(:ok)
    wait(10s)
    end_reply = send("a", "END r /a error 1")

    expect log_reply == "ERR down" and end_reply == "OK kept 1"
    check_saved_as_replied(log_reply, end_reply)
  })
}

// Checks the archive and the counts against the replies to r's two records. A short read splits a
// batch into two changes, so either record may be saved without the other.
fn check_saved_as_replied(log_reply: Str, end_reply: Str) {
  records = stored_records("r")
  has_end = records.any(line => line.ends_with(" END /a error 1"))
  has_log = counts().starts_with(if has_end { "received=3 " } else { "received=2 " })
  for (reply, was_saved) in [(log_reply, has_log), (end_reply, has_end)] {
    expect if was_saved { reply != "ERR down" } else { not reply.starts_with("OK") }
  }

  if has_end {
    if has_log {
      expect records == ["1 LOG info one", "2 END /a error 1"]
    } else {
      expect records == ["1 END /a error 1"] and log_reply.starts_with("ERR")
    }

    expect send("b", "LOG r info late") == "OK kept 1"
  }

  // The simulation may also stop the server cleanly, which decides all that's waiting.
  kept = stored_records("r").size
  undecided = if has_log and not has_end { 2 } else { 1 }
  if listing("FIND other") is [other] {
    expect other.contains(" reason=shutdown ")
    expect counts() == "received={kept + 1} kept={kept + 1} dropped=0 waiting=0 lost=0"
  } else {
    expect ["0 waiting={undecided} lost=0", "{undecided} waiting=0 lost={undecided}"]
      .map(rest => "received={kept + undecided} kept={kept} dropped={rest}")
      .has(counts())
  }
}

test "whatever fails during a timeout or a shutdown, a request is kept whole or counted as lost" {
  with_server("--hold 400ms --grace 1h", () => {
    expect send("a", "LOG r info one\nLOG r error two") == "OK waiting\nOK waiting"
    is_shutdown = each(true, false)
    simulate(() => if is_shutdown {
      send_sigterm()
      start([])
    } else {
      wait(600ms)
    })

    wait(6s)  // Housekeeping pauses for five seconds after a failure.
    if listing("LIST").is_empty() {
      expect counts() == "received=2 kept=0 dropped=2 waiting=0 lost=2"
    } else {
      expect counts() == "received=2 kept=2 dropped=0 waiting=0 lost=0"
      expect send("b", "END r /a ok 5") == "OK kept 1"
      expect listing("GET 1")[1..] == ["1 LOG info one", "2 LOG error two", "3 END /a ok 5"]
    }
  })
}

test "whatever fails, a request is deleted or whole as the reply said, and the others are whole" {
  with_secret(() => {
    before = List.filled_by(4, i => send("a", "GET {i + 1}"))
    reply = simulate(() => {
      answer = send("owner", "DELETE 2")
      wait(300ms)  // for its records to be swept away
      answer
    })

    wait(2s)  // On a slow disk, a deletion that has had no reply may still be on its way.
    is_deleted = listing("FIND b").is_empty()
    expect ["", "ERR unsure", if is_deleted { "OK deleted" } else { "ERR down" }].has(reply)

    power_loss()
    start([])
    for i, was in before {
      expect send("b", "GET {i + 1}") == if is_deleted and i == 1 { "ERR missing" } else { was }
    }

    expect send("b", "TOTALS").ends_with(if is_deleted { " samples=3" } else { " samples=4" })
    expect counts() == "received=5 kept=5 dropped=0 waiting=0 lost=0"
  })
}
