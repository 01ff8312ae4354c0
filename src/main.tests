// These tests run the real main on a simulated network, disk and clock.
import codec
import random
import server/scenarios { power_loss, send_sigterm, set_disk_fault, start, wait }
import ./scenes/harness {
  counts, listing, numbers, send, send_all, send_many, stop, stored_records, with_secret,
  with_server,
}

with scenarios

test "records wait, and those that a crash loses are counted as dropped" {
  with_server("", () => {
    expect send("a", "LOG r1 info one\nLOG r1 debug two") == "OK waiting\nOK waiting"
    expect send("b", "STATS").starts_with("OK received=2 kept=0 dropped=0 waiting=2 lost=0")

    power_loss()
    start([])
    expect counts() == "received=2 kept=0 dropped=2 waiting=0 lost=2"
  })
}

test "a shutdown decides the waiting requests, so none is lost" {
  with_server("", () => {
    _ = send("a", "LOG r1 error oops")
    _ = send("a", "LOG r2 info started")
    expect stop() == 0

    start([])
    expect counts() == "received=2 kept=2 dropped=0 waiting=0 lost=0"
    expect listing("FIND r1")[0].contains(" reason=error ")
    expect listing("FIND r2")[0].contains(" reason=shutdown ")
    expect send("b", "END r2 /a ok 5") == "OK kept 2"
  })
}

test "a shutdown decides more requests than one change takes" {
  with_server("", () => {
    _ = send_many("a", 1_001, i => "LOG r{i} error oops")
    send_sigterm()
    start([])
    expect counts() == "received=1001 kept=1001 dropped=0 waiting=0 lost=0"
  })
}

test "what a crash lost no longer takes up memory" {
  with_server("--memory-kb 10", () => {
    expect send("a", "LOG r1 info {"x".repeat(9_000)}") == "OK waiting"
    power_loss()
    start([])
    expect send("b", "LOG r2 info {"x".repeat(9_000)}") == "OK waiting"
  })
}

test "records that can't be saved are refused, and leave their request as it was" {
  with_server("", () => {
    expect send("a", "LOG r info one") == "OK waiting"
    set_disk_fault(:full)
    expect send("a", "LOG r info two\nEND r /a error 1") == "ERR down\nERR down"
    expect counts() == "received=1 kept=0 dropped=0 waiting=1 lost=0"

    set_disk_fault(:ok)
    wait(10s)
    expect send("a", "END r /a error 1") == "OK kept 1"
    expect listing("GET 1")[1..] == ["1 LOG info one", "2 END /a error 1"]
  })
}

// This runs many times, with a crash, a power loss, a full disk or a failed sync at each step.
test "whatever fails, the counts add up, and a request that was said to be kept is there" {
  // Recovering from a fault takes the simulation a minute, and nothing should expire in that time.
  with_server("--hold 1h --grace 1h", () => {
    expect send("a", "LOG other info x") == "OK waiting"
    replies = simulate(() => send("a", "LOG r info one\nEND r /a error 1"))
    wait(2s)  // On a slow disk, a record that has had no reply may still be on its way.

    // A short read splits the lines into two changes, so either may be saved without the other.
    (log_reply, end_reply) = replies.cut('\n')
    records = stored_records("r")
    has_end = records.any(line => line.ends_with(" END /a error 1"))
    has_log = counts().starts_with(if has_end { "received=3 " } else { "received=2 " })
    for (reply, was_saved) in [(log_reply, has_log), (end_reply else "", has_end)] {
      expect if was_saved { reply != "ERR down" } else { not reply.starts_with("OK") }
    }

    if has_end {
      if has_log {
        expect records == ["1 LOG info one", "2 END /a error 1"]
      } else {
        expect records == ["1 END /a error 1"] and log_reply.starts_with("ERR")
      }

      expect send("b", "LOG r info late") == "OK kept 1"
    }

    // The simulation may also stop the server cleanly, which decides all that's waiting.
    kept = stored_records("r").size
    undecided = if has_log and not has_end { 2 } else { 1 }
    if listing("FIND other") is [other] {
      expect other.contains(" reason=shutdown ")
      expect counts() == "received={kept + 1} kept={kept + 1} dropped=0 waiting=0 lost=0"
    } else {
      expect ["0 waiting={undecided} lost=0", "{undecided} waiting=0 lost={undecided}"]
        .map(rest => "received={kept + undecided} kept={kept} dropped={rest}")
        .has(counts())
    }
  })
}

test "housekeeping catches up after the disk has been full" {
  with_server("--hold 2s", () => {
    expect send("a", "LOG r error oops") == "OK waiting"
    set_disk_fault(:full)
    wait(20s)
    expect counts() == "received=1 kept=0 dropped=0 waiting=1 lost=0"

    set_disk_fault(:ok)
    wait(20s)
    expect counts() == "received=1 kept=1 dropped=0 waiting=0 lost=0"
  })
}

test "whatever fails during a timeout or a shutdown, a request is kept whole or counted as lost" {
  with_server("--hold 400ms --grace 1h", () => {
    expect send("a", "LOG r info one\nLOG r error two") == "OK waiting\nOK waiting"
    is_shutdown = each(true, false)
    simulate(() => if is_shutdown {
      send_sigterm()
      start([])
    } else {
      wait(600ms)
    })

    wait(6s)  // Housekeeping pauses for five seconds after a failure.
    if listing("LIST").is_empty() {
      expect counts() == "received=2 kept=0 dropped=2 waiting=0 lost=2"
    } else {
      expect counts() == "received=2 kept=2 dropped=0 waiting=0 lost=0"
      expect send("b", "END r /a ok 5") == "OK kept 1"
      expect listing("GET 1")[1..] == ["1 LOG info one", "2 LOG error two", "3 END /a ok 5"]
    }
  })
}

test "a record whose sync fails may have been saved, and its reply says so" {
  with_server("", () => {
    set_disk_fault(:error)
    expect send("a", "END r /a error 1") == "ERR unsure"
  })
}

// ## Deleting

// This runs many times, with a crash, a power loss, a full disk or a failed sync at each step.
test "whatever fails, a request is deleted or whole as the reply said, and the others are whole" {
  with_secret(() => {
    before = List.filled_by(4, i => send("a", "GET {i + 1}"))
    reply = simulate(() => {
      answer = send("owner", "DELETE 2")
      wait(300ms)  // for its records to be swept away
      answer
    })

    wait(2s)  // On a slow disk, a deletion that has had no reply may still be on its way.
    is_deleted = listing("FIND b").is_empty()
    expect ["", "ERR unsure", if is_deleted { "OK deleted" } else { "ERR down" }].has(reply)

    power_loss()
    start([])
    for i, was in before {
      expect send("b", "GET {i + 1}") == if is_deleted and i == 1 { "ERR missing" } else { was }
    }

    expect send("b", "TOTALS").ends_with(if is_deleted { " samples=3" } else { " samples=4" })
    expect counts() == "received=5 kept=5 dropped=0 waiting=0 lost=0"
  })
}

test "a deletion that can't be written is refused, and one whose sync fails may have been saved" {
  with_secret(() => {
    set_disk_fault(:full)
    expect send("owner", "DELETE 2") == "ERR down" and numbers("LIST") == [1, 2, 3, 4]

    set_disk_fault(:ok)
    wait(10s)
    set_disk_fault(:error)
    expect send("owner", "DELETE 2") == "ERR unsure"
  })
}

// ## A nearly full disk

fn set_free_bytes(bytes: Size) {
  scenarios.main_host().edit_disk(disk => disk.free_bytes = bytes)
}

fn random_text(size: Size) -> Text { codec.hex(Random.bytes(size)).first_bytes(size) }

// Has failures of 8 KB kept until the store stops taking them, on a disk that's quick to fill.
fn fill_disk() {
  set_free_bytes(30_000_000)
  text = random_text(8_000)
  var batch = 0
  loop {
    batch += 1
    replies =
      send_many("filler", 50, i => "LOG f{batch}-{i} error {text}\nEND f{batch}-{i} /f error 1")
    if replies.has("ERR down") {
      wait(2s)  // The store may find more room, once it has merged its files.
      if send("filler", "END f{batch} /f error 1") == "ERR down" { return }
    }
  }
}

test "a shutdown on a nearly full disk stores the waiting failures" {
  count = each(100, 5_000)
  with_server("--hold 1h", () => {
    for first in 0..count by 100 {
      replies = send_many("a", 100, i => "LOG w{first + i} error {"x".repeat(200)}")
      expect replies.all(reply => reply == "OK waiting")
    }

    fill_disk()
    expect stop() == 0

    start([])
    expect send("reader", "ESTIMATE endpoint=-")
      == "OK requests={count} failures={count} records={count} samples={count}"
    expect counts().ends_with(" dropped=0 waiting=0 lost=0")
  })
}

// Has failures wait, with up to this many records of up to this size, and returns their messages.
fn hold_random_failures(
  count: Size,
  id_size: Size,
  records: Size,
  size: Size,
) -> Map<Text, List<Text>> {
  var rng = random.new(count), sent = Map<Text, List<Text>>()
  for i in 0..count {
    id = "{i}".pad_end(id_size, 'w')
    sent[id] = List.filled_by(1 + rng.below(records), _ => random_text(1 + rng.below(size)))
  }

  lines = sent.map((id, messages) => messages.map(text => "LOG {id} error {text}")).join([])
  for batch in lines.chunks(100) {
    expect send_all("a", batch).all(reply => reply == "OK waiting")
  }

  sent
}

// Checks that each request is either whole or missing, and returns how many records are missing.
fn count_missing(sent: Map<Text, List<Text>>) -> Int {
  var missing = 0
  for id, messages in sent {
    records = stored_records(id)
    if records.is_empty() {
      missing += messages.size
    } else {
      expect records == List.filled_by(messages.size, i => "{i + 1} LOG error {messages[i]}")
    }
  }

  missing
}

test "while the disk has room for them, a shutdown stores the waiting failures, of any size" {
  (id_size, records, size) = each((1, 1, 16_000), (1, 99, 1), (1, 99, 500), (128, 1, 1))
  with_server("--hold 1h", () => {
    sent = hold_random_failures(100, id_size, records, size)
    fill_disk()
    expect stop() == 0

    start([])
    expect count_missing(sent) == 0 and counts().ends_with(" dropped=0 waiting=0 lost=0")
  })
}

test "when something else has filled the disk, a shutdown stores failures in the store's reserve" {
  with_server("--hold 1h", () => {
    sent = hold_random_failures(100, 1, 1, 200)
    set_free_bytes(0)
    if each(true, false) { expect send("a", "END r /a error 1") == "ERR down" }
    expect stop() == 0

    start([])
    expect count_missing(sent) == 0 and counts().ends_with(" dropped=0 waiting=0 lost=0")
  })
}

// All that's left is the store's own reserve, and the oldest request is too large for that.
test "without room for all that's waiting, a shutdown stores what it can, and counts the rest" {
  count = each(10, 400)
  with_server("--hold 1h --retention 1h", () => {
    // The store only takes records again if expiry frees enough to restore its reserve.
    for i in 0..2 {
      _ = send("a", "LOG old{i} error {random_text(16_000)}\n".repeat(50) + "END old{i} /a error 1")
    }

    for _ in 0..5 {
      text = random_text(16_000)
      _ = send_many("a", 100, _ => "LOG huge error {text}")
    }

    sent = hold_random_failures(count, 1, 4, 16_000)
    set_free_bytes(0)
    since = scenarios.checkpoint()
    expect stop() == 1

    start([])
    missing = count_missing(sent)
    expect missing < sent.values().sum(messages => messages.size) and (missing > 0) == (count > 10)
    lost = 500 + missing
    expect since.was_logged("couldn't store {lost} waiting records")
    expect counts().ends_with(" dropped={lost} waiting=0 lost={lost}")

    // It has left enough room for expiry to free the disk.
    wait(2h)
    expect send("b", "TOTALS").ends_with(" samples=0")
    expect send("b", "END r /a error 1").starts_with("OK kept ")
  })
}

// ## Hanging up

test "the server carries on after SIGHUP, even if that comes during its shutdown" {
  scenarios.run(main, autostart: false, () => {
    server = scenarios.start_command("--listen 127.0.0.1:8090")
    wait(1s)
    expect send("a", "LOG w error boom") == "OK waiting"
    for _ in 0..2 { server.signal(:hup) }
    wait(1s)
    expect send("a", "END w /a ok 5") == "OK kept 1"
    expect listing("GET 1")[1..] == ["1 LOG error boom", "2 END /a ok 5"]

    expect send("a", "LOG v error boom") == "OK waiting"
    set_disk_fault(:slow(1s))
    server.signal(each(:term, :int))
    wait(500ms)
    server.signal(:hup)
    expect server.wait_for_exit(30s) == 0

    set_disk_fault(:ok)
    _ = scenarios.start_command("--listen 127.0.0.1:8090")
    wait(1s)
    expect counts() == "received=3 kept=3 dropped=0 waiting=0 lost=0"
  })
}
