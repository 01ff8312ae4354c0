// These tests run the real main on a simulated network, disk and clock.
import codec
import random
import tasks
import server/scenarios { power_loss, send_sigterm, set_disk_fault, start, wait }
import ./scenes/fields { first_word, time_of, weight }
import ./scenes/harness {
  all_pages, counts, delete_all, down_from, listing, numbers, search, send, send_all, send_many,
  stop, stored_records, with_five_requests, with_secret, with_server,
}

with scenarios

test "records wait, and those that a crash loses are counted as dropped" {
  with_server("", () => {
    expect send("a", "LOG r1 info one\nLOG r1 debug two") == "OK waiting\nOK waiting"
    expect send("b", "STATS").starts_with("OK received=2 kept=0 dropped=0 waiting=2 lost=0")

    power_loss()
    start([])
    expect counts() == "received=2 kept=0 dropped=2 waiting=0 lost=2"
  })
}

test "an open request expires like any other, and is then closed" {
  with_server("--hold 1s --grace 500ms --retention 2s", () => {
    _ = send("a", "LOG a info x")
    wait(5s)
    expect listing("LIST") == []
    expect send("a", "LOG a info x") == "OK waiting"
  })
}

test "a shutdown decides the waiting requests, so none is lost" {
  with_server("", () => {
    _ = send("a", "LOG r1 error oops")
    _ = send("a", "LOG r2 info started")
    expect stop() == 0

    start([])
    expect counts() == "received=2 kept=2 dropped=0 waiting=0 lost=0"
    expect listing("FIND r1")[0].contains(" reason=error ")
    expect listing("FIND r2")[0].contains(" reason=shutdown ")
    expect send("b", "END r2 /a ok 5") == "OK kept 2"
  })
}

test "a shutdown decides more requests than one change takes" {
  with_server("", () => {
    _ = send_many("a", 1_001, i => "LOG r{i} error oops")
    send_sigterm()
    start([])
    expect counts() == "received=1001 kept=1001 dropped=0 waiting=0 lost=0"
  })
}

test "what a crash lost no longer takes up memory" {
  with_server("--memory-kb 10", () => {
    expect send("a", "LOG r1 info {"x".repeat(9_000)}") == "OK waiting"
    power_loss()
    start([])
    expect send("b", "LOG r2 info {"x".repeat(9_000)}") == "OK waiting"
  })
}

test "after the retention, a request leaves the listings and the totals, but not the counts" {
  with_server("--retention 10s --grace 1s", () => {
    _ = send("a", "END r1 /old error 1")
    wait(6s)
    _ = send("a", "END r2 /new error 1")
    wait(6s)

    expect send("reader", "GET 1") == "ERR missing" and listing("FIND r1") == []
    expect listing("ENDPOINTS") == ["/new requests=1 failures=1 records=1 samples=1"]
    expect send("reader", "TOTALS") == "OK requests=1 failures=1 records=1 samples=1"
    expect counts() == "received=2 kept=2 dropped=0 waiting=0 lost=0"
  })
}

test "records that can't be saved are refused, and leave their request as it was" {
  with_server("", () => {
    expect send("a", "LOG r info one") == "OK waiting"
    set_disk_fault(:full)
    expect send("a", "LOG r info two\nEND r /a error 1") == "ERR down\nERR down"
    expect counts() == "received=1 kept=0 dropped=0 waiting=1 lost=0"

    set_disk_fault(:ok)
    wait(10s)
    expect send("a", "END r /a error 1") == "OK kept 1"
    expect listing("GET 1")[1..] == ["1 LOG info one", "2 END /a error 1"]
  })
}

// This runs many times, with a crash, a power loss, a full disk or a failed sync at each step.
test "whatever fails, the counts add up, and a request that was said to be kept is there" {
  // Recovering from a fault takes the simulation a minute, and nothing should expire in that time.
  with_server("--hold 1h --grace 1h", () => {
    expect send("a", "LOG other info x") == "OK waiting"
    replies = simulate(() => send("a", "LOG r info one\nEND r /a error 1"))
    wait(2s)  // On a slow disk, a record that has had no reply may still be on its way.

    // A short read splits the lines into two changes, so either may be saved without the other.
    (log_reply, end_reply) = replies.cut('\n')
    records = stored_records("r")
    has_end = records.any(line => line.ends_with(" END /a error 1"))
    has_log = counts().starts_with(if has_end { "received=3 " } else { "received=2 " })
    for (reply, was_saved) in [(log_reply, has_log), (end_reply else "", has_end)] {
      expect if was_saved { reply != "ERR down" } else { not reply.starts_with("OK") }
    }

    if has_end {
      if has_log {
        expect records == ["1 LOG info one", "2 END /a error 1"]
      } else {
        expect records == ["1 END /a error 1"] and log_reply.starts_with("ERR")
      }

      expect send("b", "LOG r info late") == "OK kept 1"
    }

    // The simulation may also stop the server cleanly, which decides all that's waiting.
    kept = stored_records("r").size
    undecided = if has_log and not has_end { 2 } else { 1 }
    if listing("FIND other") is [other] {
      expect other.contains(" reason=shutdown ")
      expect counts() == "received={kept + 1} kept={kept + 1} dropped=0 waiting=0 lost=0"
    } else {
      expect ["0 waiting={undecided} lost=0", "{undecided} waiting=0 lost={undecided}"]
        .map(rest => "received={kept + undecided} kept={kept} dropped={rest}")
        .has(counts())
    }
  })
}

test "housekeeping catches up after the disk has been full" {
  with_server("--hold 2s", () => {
    expect send("a", "LOG r error oops") == "OK waiting"
    set_disk_fault(:full)
    wait(20s)
    expect counts() == "received=1 kept=0 dropped=0 waiting=1 lost=0"

    set_disk_fault(:ok)
    wait(20s)
    expect counts() == "received=1 kept=1 dropped=0 waiting=0 lost=0"
  })
}

test "whatever fails during a timeout or a shutdown, a request is kept whole or counted as lost" {
  with_server("--hold 400ms --grace 1h", () => {
    expect send("a", "LOG r info one\nLOG r error two") == "OK waiting\nOK waiting"
    is_shutdown = each(true, false)
    simulate(() => if is_shutdown {
      send_sigterm()
      start([])
    } else {
      wait(600ms)
    })

    wait(6s)  // Housekeeping pauses for five seconds after a failure.
    if listing("LIST").is_empty() {
      expect counts() == "received=2 kept=0 dropped=2 waiting=0 lost=2"
    } else {
      expect counts() == "received=2 kept=2 dropped=0 waiting=0 lost=0"
      expect send("b", "END r /a ok 5") == "OK kept 1"
      expect listing("GET 1")[1..] == ["1 LOG info one", "2 LOG error two", "3 END /a ok 5"]
    }
  })
}

test "a record whose sync fails may have been saved, and its reply says so" {
  with_server("", () => {
    set_disk_fault(:error)
    expect send("a", "END r /a error 1") == "ERR unsure"
  })
}

// ## Deleting

test "a deleted request is gone from the listings, and the others are as they were" {
  with_secret(() => {
    lines = all_pages("LIST")
    at = time_of(lines[1])
    expect send("owner", "DELETE 2") == "OK deleted"

    expect send("reader", "GET 2") == "ERR missing" and send("reader", "FIND b") == "OK 0"
    expect all_pages("LIST") == [lines[0], lines[2], lines[3]]
    expect search("from={at}") == [4, 3] and search("to={at}") == [1]
  })
}

test "a deleted request leaves the estimates, but not the counts" {
  with_secret(() => {
    delete_all([2])
    totals = "OK requests=3 failures=1 records=3 samples=3"
    expect send("reader", "TOTALS") == totals
    expect send("reader", "ESTIMATE") == "{totals} p50=20 p95=40 p99=40"
    for query in ["ENDPOINTS", "BREAKDOWN endpoint"] {
      expect listing(query).map(line => first_word(line)) == ["/cart", "/pay"]
    }

    expect counts() == "received=5 kept=5 dropped=0 waiting=0 lost=0"
  })
}

test "a deletion that's refused removes nothing, and leaves the connection open" {
  with_secret(() => {
    delete_all([2])
    expect send("a", "DELETE 2\nDELETE 0\nDELETE 5") == "ERR missing\nERR missing\nERR missing"

    // Each is its connection's first line, where it mustn't be taken for HTTP.
    for line in ["DELETE", "DELETE a", "DELETE -1", "DELETE 1 3"] {
      expect send(line, "{line}\nFIND z") == "ERR invalid\nOK 0"
    }

    expect numbers("LIST") == [1, 3, 4]
  })
}

test "a deletion survives a crash, and the number isn't given again" {
  with_secret(() => {
    delete_all([2, 4])
    if each(true, false) { scenarios.kill() } else { power_loss() }
    start([])

    expect numbers("LIST") == [1, 3]
    expect send("b", "END b /login error 5") == "OK kept 5" and numbers("FIND b") == [5]
  })
}

test "pages are full across deleted requests, and may be asked for after one" {
  with_server("--rare 0 --grace 100ms", () => {
    _ = send_many("a", 1_000, i => "END r{i + 1} /e{i + 1} error {i + 1}")
    wait(1s)
    delete_all(down_from(400, 300).reversed())

    expect numbers("LIST 50").reversed() == down_from(450, 50) + down_from(100, 50)
    expect numbers("LIST 200").reversed() == down_from(500, 100)
    expect search("after=451") == down_from(450, 50) + down_from(100, 50)
    expect search("after=200") == down_from(100, 100)
    for n in 1..=1_000 {
      expect search("endpoint=/e{n}") == if 101 <= n <= 400 { [] } else { [n] }
    }

    expect send("reader", "ESTIMATE")
      == "OK requests=700 failures=700 records=700 samples=700 p50=650 p95=965 p99=993"
  })
}

test "a deleted request takes its whole weight out of the totals" {
  with_server("--rare 0 --grace 100ms --budget 10", () => {
    _ = send_many("a", 5_000, i => "END r{i} /a ok 10")
    wait(1s)
    rates = all_pages("LIST").map(line => weight(line))
    (count, total, rate) = (rates.size, rates.sum(), rates[rates.size - 1])
    expect rate > 1
    expect send("reader", "TOTALS")
      == "OK requests={total} failures=0 records={total} samples={count}"

    delete_all([count])
    expect send("reader", "TOTALS")
      == "OK requests={total - rate} failures=0 records={total - rate} samples={count - 1}"

    delete_all(down_from(count - 1, count - 1))
    expect send("reader", "TOTALS") == "OK requests=0 failures=0 records=0 samples=0"
    expect listing("ENDPOINTS") == [] and search("from=-1h") == []
  })
}

test "the requests around deleted ones still expire" {
  with_server("--rare 0 --grace 100ms --retention 3s", () => {
    _ = send_many("a", 4, i => "END r{i} /a error 1")
    wait(1s)
    delete_all([1, 3])
    expect numbers("LIST") == [2, 4]

    wait(4s)
    expect listing("LIST") == [] and send("owner", "DELETE 2") == "ERR missing"
    expect counts() == "received=4 kept=4 dropped=0 waiting=0 lost=0"
  })
}

test "a request can be deleted in its grace period or while it's open, and doesn't come back" {
  with_server("--hold 1s --grace 1m", () => {
    _ = send("a", "END ended /a error 1\nLOG open error password=hunter2")
    wait(2s)
    delete_all([1, 2])
    expect send("a", "LOG ended info late\nEND other /a error 1") == "OK kept 1\nOK kept 3"

    power_loss()
    start([])
    wait(2m)
    expect send("b", "LOG open info password=hunter2\nEND open /a ok 1") == "OK kept 2\nOK kept 2"
    expect numbers("LIST") == [3] and send("reader", "GET 1\nGET 2") == "ERR missing\nERR missing"
    expect send("reader", "TOTALS") == "OK requests=1 failures=1 records=1 samples=1"
    expect counts() == "received=6 kept=6 dropped=0 waiting=0 lost=0"
  })
}

test "when deletions race each other, a late record and a question, just one of them succeeds" {
  with_five_requests(() => {
    before = send("a", "ESTIMATE endpoint=/cart")
    lines = ["DELETE 2\nGET 2", "DELETE 2\nGET 2", "LOG b info x", "ESTIMATE endpoint=/cart"]
    replies = simulate(only: [], () => tasks.map_index(4, i => send("caller-{i}", lines[i])))

    expect replies[..2].sorted() == ["ERR missing\nERR missing", "OK deleted\nERR missing"]
    expect replies[2] == "OK kept 2"
    after = "OK requests=1 failures=0 records=1 samples=1 p50=10 p95=10 p99=10"
    expect [before, before.replace("records=2", "records=3"), after].has(replies[3])
    expect send("a", "ESTIMATE endpoint=/cart") == after and numbers("LIST") == [1, 3, 4, 5]
    expect counts() == "received=6 kept=6 dropped=0 waiting=0 lost=0"
  })
}

// This runs many times, with a crash, a power loss, a full disk or a failed sync at each step.
test "whatever fails, a request is deleted or whole as the reply said, and the others are whole" {
  with_secret(() => {
    before = List.filled_by(4, i => send("a", "GET {i + 1}"))
    reply = simulate(() => {
      answer = send("owner", "DELETE 2")
      wait(300ms)  // for its records to be swept away
      answer
    })

    wait(2s)  // On a slow disk, a deletion that has had no reply may still be on its way.
    is_deleted = listing("FIND b").is_empty()
    expect ["", "ERR unsure", if is_deleted { "OK deleted" } else { "ERR down" }].has(reply)

    power_loss()
    start([])
    for i, was in before {
      expect send("b", "GET {i + 1}") == if is_deleted and i == 1 { "ERR missing" } else { was }
    }

    expect send("b", "TOTALS").ends_with(if is_deleted { " samples=3" } else { " samples=4" })
    expect counts() == "received=5 kept=5 dropped=0 waiting=0 lost=0"
  })
}

test "a deletion that can't be written is refused, and one whose sync fails may have been saved" {
  with_secret(() => {
    set_disk_fault(:full)
    expect send("owner", "DELETE 2") == "ERR down" and numbers("LIST") == [1, 2, 3, 4]

    set_disk_fault(:ok)
    wait(10s)
    set_disk_fault(:error)
    expect send("owner", "DELETE 2") == "ERR unsure"
  })
}

test "a day after a deletion, no file has its text" {
  with_secret(() => {
    wait(each(0s, 2m))  // In that time, the requests are moved to the store's files.
    expect scenarios.count_files_containing("hunter2") > 0
    delete_all([2])
    wait(24h)
    expect scenarios.count_files_containing("hunter2") == 0
    expect scenarios.count_files_containing("/login") == 0
  })
}

// ## A nearly full disk

fn set_free_bytes(bytes: Size) {
  scenarios.main_host().edit_disk(disk => disk.free_bytes = bytes)
}

fn random_text(size: Size) -> Text { codec.hex(Random.bytes(size)).first_bytes(size) }

// Has failures of 8 KB kept until the store stops taking them, on a disk that's quick to fill.
fn fill_disk() {
  set_free_bytes(30_000_000)
  text = random_text(8_000)
  var batch = 0
  loop {
    batch += 1
    replies =
      send_many("filler", 50, i => "LOG f{batch}-{i} error {text}\nEND f{batch}-{i} /f error 1")
    if replies.has("ERR down") {
      wait(2s)  // The store may find more room, once it has merged its files.
      if send("filler", "END f{batch} /f error 1") == "ERR down" { return }
    }
  }
}

test "a shutdown on a nearly full disk stores the waiting failures" {
  count = each(100, 5_000)
  with_server("--hold 1h", () => {
    for first in 0..count by 100 {
      replies = send_many("a", 100, i => "LOG w{first + i} error {"x".repeat(200)}")
      expect replies.all(reply => reply == "OK waiting")
    }

    fill_disk()
    expect stop() == 0

    start([])
    expect send("reader", "ESTIMATE endpoint=-")
      == "OK requests={count} failures={count} records={count} samples={count}"
    expect counts().ends_with(" dropped=0 waiting=0 lost=0")
  })
}

// Has failures wait, with up to this many records of up to this size, and returns their messages.
fn hold_random_failures(
  count: Size,
  id_size: Size,
  records: Size,
  size: Size,
) -> Map<Text, List<Text>> {
  var rng = random.new(count), sent = Map<Text, List<Text>>()
  for i in 0..count {
    id = "{i}".pad_end(id_size, 'w')
    sent[id] = List.filled_by(1 + rng.below(records), _ => random_text(1 + rng.below(size)))
  }

  lines = sent.map((id, messages) => messages.map(text => "LOG {id} error {text}")).join([])
  for batch in lines.chunks(100) {
    expect send_all("a", batch).all(reply => reply == "OK waiting")
  }

  sent
}

// Checks that each request is either whole or missing, and returns how many records are missing.
fn count_missing(sent: Map<Text, List<Text>>) -> Int {
  var missing = 0
  for id, messages in sent {
    records = stored_records(id)
    if records.is_empty() {
      missing += messages.size
    } else {
      expect records == List.filled_by(messages.size, i => "{i + 1} LOG error {messages[i]}")
    }
  }

  missing
}

test "while the disk has room for them, a shutdown stores the waiting failures, of any size" {
  (id_size, records, size) = each((1, 1, 16_000), (1, 99, 1), (1, 99, 500), (128, 1, 1))
  with_server("--hold 1h", () => {
    sent = hold_random_failures(100, id_size, records, size)
    fill_disk()
    expect stop() == 0

    start([])
    expect count_missing(sent) == 0 and counts().ends_with(" dropped=0 waiting=0 lost=0")
  })
}

test "when something else has filled the disk, a shutdown stores failures in the store's reserve" {
  with_server("--hold 1h", () => {
    sent = hold_random_failures(100, 1, 1, 200)
    set_free_bytes(0)
    if each(true, false) { expect send("a", "END r /a error 1") == "ERR down" }
    expect stop() == 0

    start([])
    expect count_missing(sent) == 0 and counts().ends_with(" dropped=0 waiting=0 lost=0")
  })
}

// All that's left is the store's own reserve, and the oldest request is too large for that.
test "without room for all that's waiting, a shutdown stores what it can, and counts the rest" {
  count = each(10, 400)
  with_server("--hold 1h --retention 1h", () => {
    // The store only takes records again if expiry frees enough to restore its reserve.
    for i in 0..2 {
      _ = send("a", "LOG old{i} error {random_text(16_000)}\n".repeat(50) + "END old{i} /a error 1")
    }

    for _ in 0..5 {
      text = random_text(16_000)
      _ = send_many("a", 100, _ => "LOG huge error {text}")
    }

    sent = hold_random_failures(count, 1, 4, 16_000)
    set_free_bytes(0)
    since = scenarios.checkpoint()
    expect stop() == 1

    start([])
    missing = count_missing(sent)
    expect missing < sent.values().sum(messages => messages.size) and (missing > 0) == (count > 10)
    lost = 500 + missing
    expect since.was_logged("couldn't store {lost} waiting records")
    expect counts().ends_with(" dropped={lost} waiting=0 lost={lost}")

    // It has left enough room for expiry to free the disk.
    wait(2h)
    expect send("b", "TOTALS").ends_with(" samples=0")
    expect send("b", "END r /a error 1").starts_with("OK kept ")
  })
}

// ## A wrong clock

const thousand_failures = "OK requests=1000 failures=1000 records=1000 samples=1000"

test "a clock that's eight days ahead for a second expires nothing" {
  with_server("", () => {
    _ = send_many("a", 1_000, i => "END r{i} /a error 1")
    since = scenarios.checkpoint()
    scenarios.move_clock(192h)
    wait(1s)
    scenarios.move_clock(-192h)
    expect send("a", "TOTALS") == thousand_failures

    wait(11m)
    expect send("b", "TOTALS") == thousand_failures
    expect since.log_lines().count(line => line.contains("the clock jumped forward")) == 1
  })
}

test "ten minutes after a jump, expiry goes by the clock as it then stands" {
  with_server("", () => {
    _ = send_many("a", 1_000, i => "END r{i} /a error 1")
    scenarios.move_clock(192h)
    wait(9m)
    expect send("b", "TOTALS\nDELETE 1") == "{thousand_failures}\nOK deleted"
    wait(55s)
    expect send("b", "TOTALS").ends_with(" samples=999")
    wait(10s)
    expect listing("LIST") == []
  })
}

test "a jump of up to an hour doesn't hold up expiry, and nor does any before a start" {
  with_server("--retention 10m", () => {
    _ = send_many("a", 1, i => "END r{i} /a error 1")
    since = scenarios.checkpoint()
    is_running = each(true, false)
    if not is_running { send_sigterm() }
    scenarios.move_clock(if is_running { each(30m, 1h) } else { 192h })
    if not is_running { start([]) }

    wait(2s)
    expect listing("LIST") == [] and not since.was_logged("jumped")
  })
}

// Each request is to stay for two hours, by its retention or else by its grace period.
test "jumps that are put right within ten minutes remove nothing, and expiry then goes on" {
  var rng = random.new(each(0..4))
  with_server(each("--retention 2h", "--retention 1s --grace 2h"), () => {
    for round in 1..=4 {
      _ = send_many("a", 3, i => "END r{round}-{i} /a error 1")
      wait(rng.below(2_000) * 1ms)

      // The clock may go on by a smaller step before it's put right.
      jump = [1h + 1s, 3h, 192h, 900_000h][rng.below(4)]
      step = rng.below(2) * 59m
      scenarios.move_clock(jump)
      wait([0s, 100ms, 1s, 4m][rng.below(4)])
      scenarios.move_clock(step)
      wait([0s, 1s, 5m + 59s][rng.below(3)])
      scenarios.move_clock(-jump - step)

      scenarios.close("a")
      wait([0s, 1s, 11m][rng.below(3)])
      expect send("a", "TOTALS").ends_with(" samples={3 * round}")
    }

    wait(2h + 1m)
    expect listing("LIST") == []
  })
}

test "a request from the future stays for its own time, and the later ones expire in theirs" {
  with_server("--retention 3s --grace 100ms", () => {
    send_sigterm()
    scenarios.move_clock(8_760h)
    start([])
    expect send("a", "END a /a error 1") == "OK kept 1"
    send_sigterm()
    scenarios.move_clock(-8_760h)
    start([])
    expect send("b", "END b /b error 2\nEND c /c error 3") == "OK kept 2\nOK kept 3"

    wait(5s)
    expect numbers("LIST") == [1] and search("") == [1]
    expect send("b", "GET 2\nDELETE 2\nFIND c") == "ERR missing\nERR missing\nOK 0"
    expect send("b", "TOTALS") == "OK requests=1 failures=1 records=1 samples=1"
    expect counts() == "received=3 kept=3 dropped=0 waiting=0 lost=0"

    expect send("b", "END d /d error 4") == "OK kept 4"
    scenarios.kill()
    scenarios.close("reader")
    start([])
    wait(5s)
    expect numbers("LIST") == [1]

    send_sigterm()
    scenarios.move_clock(8_760h)
    start([])
    wait(1s)
    expect send("c", "LIST\nEND e /e error 5") == "OK 0\nOK kept 5"
  })
}

// ## Hanging up

test "the server carries on after SIGHUP, even if that comes during its shutdown" {
  scenarios.run(main, autostart: false, () => {
    server = scenarios.start_command("--listen 127.0.0.1:8090")
    wait(1s)
    expect send("a", "LOG w error boom") == "OK waiting"
    for _ in 0..2 { server.signal(:hup) }
    wait(1s)
    expect send("a", "END w /a ok 5") == "OK kept 1"
    expect listing("GET 1")[1..] == ["1 LOG error boom", "2 END /a ok 5"]

    expect send("a", "LOG v error boom") == "OK waiting"
    set_disk_fault(:slow(1s))
    server.signal(each(:term, :int))
    wait(500ms)
    server.signal(:hup)
    expect server.wait_for_exit(30s) == 0

    set_disk_fault(:ok)
    _ = scenarios.start_command("--listen 127.0.0.1:8090")
    wait(1s)
    expect counts() == "received=3 kept=3 dropped=0 waiting=0 lost=0"
  })
}

// ## Erasing

test "a restart erases a deleted request's endpoint" {
  with_server("", () => {
    wait(65s - scenarios.checkpoint().at % 60_000 * 1ms)  // until five seconds into a minute
    expect send("a", "LOG r1 info MSGSECRETk3\nEND r1 /login?pw=EPSECRETk3 error 3\nDELETE 1")
      == "OK waiting\nOK kept 1\nOK deleted"
    wait(each(5s, 40s))
    start([])

    wait(3m)
    expect scenarios.count_files_containing("SECRETk3") == 0
  })
}

test "however and whenever a request was kept, a restart after its deletion erases all its text" {
  var rng = random.new(each(0..12))
  with_server("--hold 1s", () => {
    wait(rng.below(120) * 1s)
    expect send("a", "LOG r info SECRET-message") == "OK waiting"
    wait(rng.below(2) * 2s)  // It may be kept before its end.
    expect send("a", "END r /SECRET-endpoint {["ok", "error"][rng.below(2)]} 3") == "OK kept 1"
    expect send("a", "END other /other ok 1") == "OK kept 2"
    wait([0s, 20s, 2m][rng.below(3)])
    expect scenarios.count_files_containing("SECRET-") > 0
    expect send("a", "DELETE 1") == "OK deleted"

    wait([1s, 5s, 40s][rng.below(3)])
    if rng.below(2) == 0 { scenarios.kill() }
    start([])
    wait(70s)
    expect scenarios.count_files_containing("SECRET-") == 0
  })
}

test "a deleted request still counts toward its endpoint's traffic, even after a restart" {
  with_server("--rare 1", () => {
    expect send("a", "END r1 /a ok 1\nDELETE 1") == "OK kept 1\nOK deleted"
    start([])
    expect send("b", "END r2 /a ok 1\nEND r3 /b ok 1") == "OK kept 2\nOK kept 3"
    expect search("reason=rare") == [3]
  })
}
