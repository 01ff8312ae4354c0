// A disk that's full, or so nearly full that the store refuses new data.
import codec
import random
import server/scenarios { set_disk_fault, start, wait }
import ./harness {
  counts, listing, numbers, send, send_all, send_many, stop, stored_records, with_secret,
  with_server,
}

with scenarios

fn set_free_bytes(bytes: Size) {
  scenarios.main_host().edit_disk(disk => disk.free_bytes = bytes)
}

fn random_text(size: Size) -> Text { codec.hex(Random.bytes(size)).first_bytes(size) }

// Has failures of 8 KB kept until the store stops taking them, on a disk that's quick to fill.
fn fill_disk() {
  set_free_bytes(30_000_000)
  text = random_text(8_000)
  var batch = 0
  loop {
    batch += 1
    replies =
      send_many("filler", 50, i => "LOG f{batch}-{i} error {text}\nEND f{batch}-{i} /f error 1")
    if replies.has("ERR down") {
      wait(2s)  // The store may find more room, once it has merged its files.
      if send("filler", "END f{batch} /f error 1") == "ERR down" { return }
    }
  }
}

// ## While the server runs

test "records that can't be saved are refused, and leave their request as it was" {
  with_server("", () => {
    expect send("a", "LOG r info one") == "OK waiting"
    set_disk_fault(:full)
    expect send("a", "LOG r info two\nEND r /a error 1") == "ERR down\nERR down"
    expect counts() == "received=1 kept=0 dropped=0 waiting=1 lost=0"

    set_disk_fault(:ok)
    wait(10s)
    expect send("a", "END r /a error 1") == "OK kept 1"
    expect listing("GET 1")[1..] == ["1 LOG info one", "2 END /a error 1"]
  })
}

test "housekeeping catches up after the disk has been full" {
  with_server("--hold 2s", () => {
    expect send("a", "LOG r error oops") == "OK waiting"
    set_disk_fault(:full)
    wait(20s)
    expect counts() == "received=1 kept=0 dropped=0 waiting=1 lost=0"

    set_disk_fault(:ok)
    wait(20s)
    expect counts() == "received=1 kept=1 dropped=0 waiting=0 lost=0"
  })
}

test "a request can be deleted while records are refused for lack of room" {
  with_server("", () => {
    fill_disk()
    expect send("owner", "DELETE 1\nGET 1") == "OK deleted\nERR missing"
  })
}

test "a deletion that can't be written is refused, and one whose sync fails may have been saved" {
  with_secret(() => {
    set_disk_fault(:full)
    expect send("owner", "DELETE 2") == "ERR down" and numbers("LIST") == [1, 2, 3, 4]

    set_disk_fault(:ok)
    wait(10s)
    set_disk_fault(:error)
    expect send("owner", "DELETE 2") == "ERR unsure"
  })
}

// ## At a shutdown

// Has failures wait, with up to this many records of up to this size, and returns their messages.
fn hold_random_failures(
  count: Size,
  id_size: Size,
  records: Size,
  size: Size,
) -> Map<Text, List<Text>> {
  var rng = random.new(count), sent = Map<Text, List<Text>>()
  for i in 0..count {
    id = "{i}".pad_end(id_size, 'w')
    sent[id] = List.filled_by(1 + rng.below(records), _ => random_text(1 + rng.below(size)))
  }

  lines = sent.map((id, messages) => messages.map(text => "LOG {id} error {text}")).join([])
  for batch in lines.chunks(100) {
    expect send_all("a", batch).all(reply => reply == "OK waiting")
  }

  sent
}

// Checks that each request is either whole or missing, and returns how many records are missing.
fn count_missing(sent: Map<Text, List<Text>>) -> Int {
  var missing = 0
  for id, messages in sent {
    records = stored_records(id)
    if records.is_empty() {
      missing += messages.size
    } else {
      expect records == List.filled_by(messages.size, i => "{i + 1} LOG error {messages[i]}")
    }
  }

  missing
}

test "a shutdown on a nearly full disk stores the waiting failures" {
  count = each(100, 5_000)
  with_server("--hold 1h", () => {
    for first in 0..count by 100 {
      replies = send_many("a", 100, i => "LOG w{first + i} error {"x".repeat(200)}")
      expect replies.all(reply => reply == "OK waiting")
    }

    fill_disk()
    expect stop() == 0

    start([])
    expect send("reader", "ESTIMATE endpoint=-")
      == "OK requests={count} failures={count} records={count} samples={count}"
    expect counts().ends_with(" dropped=0 waiting=0 lost=0")
  })
}

test "while the disk has room for them, a shutdown stores the waiting failures, of any size" {
  (id_size, records, size) = each((1, 1, 16_000), (1, 99, 1), (1, 99, 500), (128, 1, 1))
  with_server("--hold 1h", () => {
    sent = hold_random_failures(100, id_size, records, size)
    fill_disk()
    expect stop() == 0

    start([])
    expect count_missing(sent) == 0 and counts().ends_with(" dropped=0 waiting=0 lost=0")
  })
}

test "when something else has filled the disk, a shutdown stores failures in the store's reserve" {
  with_server("--hold 1h", () => {
    sent = hold_random_failures(100, 1, 1, 200)
    set_free_bytes(0)
    if each(true, false) { expect send("a", "END r /a error 1") == "ERR down" }
    expect stop() == 0

    start([])
    expect count_missing(sent) == 0 and counts().ends_with(" dropped=0 waiting=0 lost=0")
  })
}

// All that's left is the store's own reserve, and the oldest request is too large for that.
test "without room for all that's waiting, a shutdown stores what it can, and counts the rest" {
  count = each(10, 400)
  with_server("--hold 1h --retention 1h", () => {
    // The store only takes records again if expiry frees enough to restore its reserve.
    for i in 0..2 {
      _ = send("a", "LOG old{i} error {random_text(16_000)}\n".repeat(50) + "END old{i} /a error 1")
    }

    for _ in 0..5 {
      text = random_text(16_000)
      _ = send_many("a", 100, _ => "LOG huge error {text}")
    }

    sent = hold_random_failures(count, 1, 4, 16_000)
    set_free_bytes(0)
    since = scenarios.checkpoint()
    expect stop() == 1

    start([])
    missing = count_missing(sent)
    expect missing < sent.values().sum(messages => messages.size) and (missing > 0) == (count > 10)
    lost = 500 + missing
    expect since.was_logged("couldn't store {lost} waiting records")
    expect counts().ends_with(" dropped={lost} waiting=0 lost={lost}")

    // It has left enough room for expiry to free the disk.
    wait(2h)
    expect send("b", "TOTALS").ends_with(" samples=0")
    expect send("b", "END r /a error 1").starts_with("OK kept ")
  })
}
