// These tests run the real main on a simulated network, disk and clock.
import codec
import random
import tasks
import time
import server/scenarios { power_loss, send_sigterm, set_disk_fault, start, wait, write_bytes }
import ./question_model { Model }
import ./scenes/fields { field, first_word, number_of, time_of, weight }
import ./scenes/harness {
  all_pages, counts, delete_all, down_from, listing, numbers, page, search, send, send_all,
  send_many, stop, stored_records, with_five_requests, with_secret, with_server,
}

with scenarios

test "records wait, and those that a crash loses are counted as dropped" {
  with_server("", () => {
    expect send("a", "LOG r1 info one\nLOG r1 debug two") == "OK waiting\nOK waiting"
    expect send("b", "STATS").starts_with("OK received=2 kept=0 dropped=0 waiting=2 lost=0")

    power_loss()
    start([])
    expect counts() == "received=2 kept=0 dropped=2 waiting=0 lost=2"
  })
}

test "an open request expires like any other, and is then closed" {
  with_server("--hold 1s --grace 500ms --retention 2s", () => {
    _ = send("a", "LOG a info x")
    wait(5s)
    expect listing("LIST") == []
    expect send("a", "LOG a info x") == "OK waiting"
  })
}

test "a shutdown decides the waiting requests, so none is lost" {
  with_server("", () => {
    _ = send("a", "LOG r1 error oops")
    _ = send("a", "LOG r2 info started")
    expect stop() == 0

    start([])
    expect counts() == "received=2 kept=2 dropped=0 waiting=0 lost=0"
    expect listing("FIND r1")[0].contains(" reason=error ")
    expect listing("FIND r2")[0].contains(" reason=shutdown ")
    expect send("b", "END r2 /a ok 5") == "OK kept 2"
  })
}

test "a shutdown decides more requests than one change takes" {
  with_server("", () => {
    _ = send_many("a", 1_001, i => "LOG r{i} error oops")
    send_sigterm()
    start([])
    expect counts() == "received=1001 kept=1001 dropped=0 waiting=0 lost=0"
  })
}

test "what a crash lost no longer takes up memory" {
  with_server("--memory-kb 10", () => {
    expect send("a", "LOG r1 info {"x".repeat(9_000)}") == "OK waiting"
    power_loss()
    start([])
    expect send("b", "LOG r2 info {"x".repeat(9_000)}") == "OK waiting"
  })
}

test "after the retention, a request leaves the listings and the totals, but not the counts" {
  with_server("--retention 10s --grace 1s", () => {
    _ = send("a", "END r1 /old error 1")
    wait(6s)
    _ = send("a", "END r2 /new error 1")
    wait(6s)

    expect send("reader", "GET 1") == "ERR missing" and listing("FIND r1") == []
    expect listing("ENDPOINTS") == ["/new requests=1 failures=1 records=1 samples=1"]
    expect send("reader", "TOTALS") == "OK requests=1 failures=1 records=1 samples=1"
    expect counts() == "received=2 kept=2 dropped=0 waiting=0 lost=0"
  })
}

test "records that can't be saved are refused, and leave their request as it was" {
  with_server("", () => {
    expect send("a", "LOG r info one") == "OK waiting"
    set_disk_fault(:full)
    expect send("a", "LOG r info two\nEND r /a error 1") == "ERR down\nERR down"
    expect counts() == "received=1 kept=0 dropped=0 waiting=1 lost=0"

    set_disk_fault(:ok)
    wait(10s)
    expect send("a", "END r /a error 1") == "OK kept 1"
    expect listing("GET 1")[1..] == ["1 LOG info one", "2 END /a error 1"]
  })
}

// This runs many times, with a crash, a power loss, a full disk or a failed sync at each step.
test "whatever fails, the counts add up, and a request that was said to be kept is there" {
  // Recovering from a fault takes the simulation a minute, and nothing should expire in that time.
  with_server("--hold 1h --grace 1h", () => {
    expect send("a", "LOG other info x") == "OK waiting"
    replies = simulate(() => send("a", "LOG r info one\nEND r /a error 1"))
    wait(2s)  // On a slow disk, a record that has had no reply may still be on its way.

    // A short read splits the lines into two changes, so either may be saved without the other.
    (log_reply, end_reply) = replies.cut('\n')
    records = stored_records("r")
    has_end = records.any(line => line.ends_with(" END /a error 1"))
    has_log = counts().starts_with(if has_end { "received=3 " } else { "received=2 " })
    for (reply, was_saved) in [(log_reply, has_log), (end_reply else "", has_end)] {
      expect if was_saved { reply != "ERR down" } else { not reply.starts_with("OK") }
    }

    if has_end {
      if has_log {
        expect records == ["1 LOG info one", "2 END /a error 1"]
      } else {
        expect records == ["1 END /a error 1"] and log_reply.starts_with("ERR")
      }

      expect send("b", "LOG r info late") == "OK kept 1"
    }

    // The simulation may also stop the server cleanly, which decides all that's waiting.
    kept = stored_records("r").size
    undecided = if has_log and not has_end { 2 } else { 1 }
    if listing("FIND other") is [other] {
      expect other.contains(" reason=shutdown ")
      expect counts() == "received={kept + 1} kept={kept + 1} dropped=0 waiting=0 lost=0"
    } else {
      expect ["0 waiting={undecided} lost=0", "{undecided} waiting=0 lost={undecided}"]
        .map(rest => "received={kept + undecided} kept={kept} dropped={rest}")
        .has(counts())
    }
  })
}

test "housekeeping catches up after the disk has been full" {
  with_server("--hold 2s", () => {
    expect send("a", "LOG r error oops") == "OK waiting"
    set_disk_fault(:full)
    wait(20s)
    expect counts() == "received=1 kept=0 dropped=0 waiting=1 lost=0"

    set_disk_fault(:ok)
    wait(20s)
    expect counts() == "received=1 kept=1 dropped=0 waiting=0 lost=0"
  })
}

test "whatever fails during a timeout or a shutdown, a request is kept whole or counted as lost" {
  with_server("--hold 400ms --grace 1h", () => {
    expect send("a", "LOG r info one\nLOG r error two") == "OK waiting\nOK waiting"
    is_shutdown = each(true, false)
    simulate(() => if is_shutdown {
      send_sigterm()
      start([])
    } else {
      wait(600ms)
    })

    wait(6s)  // Housekeeping pauses for five seconds after a failure.
    if listing("LIST").is_empty() {
      expect counts() == "received=2 kept=0 dropped=2 waiting=0 lost=2"
    } else {
      expect counts() == "received=2 kept=2 dropped=0 waiting=0 lost=0"
      expect send("b", "END r /a ok 5") == "OK kept 1"
      expect listing("GET 1")[1..] == ["1 LOG info one", "2 LOG error two", "3 END /a ok 5"]
    }
  })
}

test "a record whose sync fails may have been saved, and its reply says so" {
  with_server("", () => {
    set_disk_fault(:error)
    expect send("a", "END r /a error 1") == "ERR unsure"
  })
}

// ## Questions

test "a search lists the requests that pass every filter, highest number first" {
  with_five_requests(() => {
    expect search("") == [5, 4, 3, 2, 1]
    expect send("a", "SEARCH").lines()[1..] == send("a", "LIST").lines()[1..].reversed()
    expect search("endpoint=/pay") == [4, 3] and search("min_ms=30") == [4, 3]
    expect search("failed=false endpoint=/pay") == [4] and search("endpoint=-") == [5]
    expect search("min_ms=0") == [4, 3, 2, 1] and search("min_ms=1235") == []
  })
}

test "a search includes the time that it's from, but not the time that it's to" {
  with_five_requests(() => {
    at = time_of(page("FIND c")[0])
    expect search("from={at}") == [5, 4, 3] and search("to={at}") == [2, 1]
    expect search("from=-1h") == [5, 4, 3, 2, 1]
    expect search("from={at} to={at}") == [] and search("to=-1h") == []
    expect search("from=-72057594037927936h to=9999-12-31T23:59:59.999Z") == [5, 4, 3, 2, 1]
  })
}

test "late records count in a question" {
  with_five_requests(() => {
    expect send("a", "END e /pay error 5000") == "OK kept 5"
    expect search("endpoint=-") == []
    expect search("failed=true") == [5, 3] and search("reason=error") == [3]
    expect send("a", "ESTIMATE endpoint=/pay")
      == "OK requests=3 failures=2 records=4 samples=3 p50=1240 p95=5000 p99=5000"
  })
}

test "an invalid question leaves the connection open" {
  with_five_requests(() => {
    for line in [
      "SEARCH failed=yes",
      "SEARCH color=red",
      "SEARCH endpoint=",
      "SEARCH min_ms=1 min_ms=1",
      "SEARCH from=2027-02-30T00:00:00Z",
      "SEARCH from=15m",
      "ESTIMATE after=3",
      "BREAKDOWN",
      "BREAKDOWN day",
      "BREAKDOWN minute after=/cart",
    ] {
      expect send("a", "{line}\nFIND z") == "ERR invalid\nOK 0"
    }
  })
}

test "a search comes in pages of 100, which a new request doesn't shift" {
  with_server("", () => {
    _ = send_many("a", 250, i => "END r{i + 1} /a error {i + 1}")
    expect send("a", "ESTIMATE").ends_with(" p50=125 p95=238 p99=248")
    expect search("") == down_from(250, 100)

    expect send("a", "END more /a error 1") == "OK kept 251"
    expect search("after=151") == down_from(150, 100)
    expect search("after=51") == down_from(50, 50) and search("after=1") == []
  })
}

test "an estimate has the totals of the matches, and percentiles if any has ended" {
  with_five_requests(() => {
    expect send("a", "ESTIMATE")
      == "OK requests=5 failures=1 records=5 samples=5 p50=20 p95=1240 p99=1240"
    expect send("a", "ESTIMATE endpoint=/a=b") == "OK requests=0 failures=0 records=0 samples=0"
    expect send("a", "ESTIMATE endpoint=-") == "OK requests=1 failures=0 records=1 samples=1"
  })
}

test "percentiles go by the traffic that the requests stand for, and not by how many are stored" {
  with_server("--rare 0 --budget 10", () => {
    for batch in 0..6 {
      outcome = if batch < 5 { "ok 10" } else { "error 900" }
      _ = send_many("a", 1_000, i => "END r{batch}-{i} /a {outcome}")
    }

    expect listing("LIST 1999") == []  // so most of them took 900 ms
    expect send("a", "ESTIMATE") == send("a", "TOTALS") + " p50=10 p95=900 p99=900"
  })
}

test "a breakdown by endpoint has an estimate for each one that has a match" {
  with_five_requests(() => {
    pay = "/pay requests=2 failures=1 records=2 samples=2 p50=30 p95=1240 p99=1240"
    expect listing("BREAKDOWN endpoint") == [
      "- requests=1 failures=0 records=1 samples=1",
      "/cart requests=2 failures=0 records=2 samples=2 p50=10 p95=20 p99=20",
      pay,
    ]

    expect listing("BREAKDOWN endpoint after=/cart") == [pay]
    expect listing("BREAKDOWN endpoint after=/gone min_ms=11") == [pay]
    expect listing("BREAKDOWN endpoint failed=true")
      == ["/pay requests=1 failures=1 records=1 samples=1 p50=30 p95=30 p99=30"]
  })
}

test "a breakdown by endpoint has the same pages as the endpoints' totals" {
  with_server("", () => {
    // Each of 250 endpoints comes up twice, in no order.
    _ = send_many("a", 500, i => "END r{i} /{i * 77 % 250} error 7")

    var after: Text? = none
    for size in [100, 100, 50, 0] {
      totals = listing(after.map(key => "ENDPOINTS {key}") else "ENDPOINTS")
      groups = listing("BREAKDOWN endpoint" + (after.map(key => " after={key}") else ""))
      expect groups.size == size and groups == totals.map(line => "{line} p50=7 p95=7 p99=7")
      after = groups.last().map(line => first_word(line))
    }
  })
}

// Stops the server's clock at this time on 2027-01-06, and has a failure kept.
fn fail_at(time_of_day: Str) {
  at = time.parse("2027-01-06T{time_of_day}Z") else panic("not a time")
  server = scenarios.main_host()
  server.set_clock_speed(0)
  server.move_clock(at - server.run_function(() => Clock.now()))
  expect send("at {time_of_day}", "END {time_of_day} /a error 1").starts_with("OK kept ")
  expect send("at {time_of_day}", "FIND {time_of_day}").ends_with(" at={at}")
}

// The key of each group, and how many requests it stands for.
fn breakdown(words: Str) -> List<Text> {
  page("BREAKDOWN {words}").map(line => {
    "{first_word(line)} requests={field(line, "requests") else panic("no requests")}"
  })
}

test "questions go by the requests' times, even if the clock was set back" {
  with_server("", () => {
    for at in ["07:00:59.999", "07:01:00.000", "06:59:30.000"] { fail_at(at) }

    minutes = ["06:59", "07:00", "07:01"].map(minute => "2027-01-06T{minute}:00.000Z requests=1")
    expect breakdown("minute") == minutes
    expect breakdown("minute after=2027-01-06T06:59:00.000Z") == minutes[1..]
    expect breakdown("minute after=2027-01-06T07:00:30Z") == minutes[2..]
    expect breakdown("hour")
      == ["2027-01-06T06:00:00.000Z requests=1", "2027-01-06T07:00:00.000Z requests=2"]

    expect search("from=2027-01-06T06:00:00Z") == [3, 2, 1]
    expect search("from=2027-01-06T07:00:00Z") == [2, 1]
    expect search("to=2027-01-06T07:00:00Z") == [3]
  })
}

// Sends bursts of requests, some of which are sampled, hang or get late records. Between them, the
// clock goes on by up to three minutes, or now and then back by up to half an hour.
fn send_random_traffic(edit rng: random.Rng) {
  for burst in 0..250 {
    var lines = List<Text>()
    for _ in 0..if burst % 50 == 49 { 200 } else { 1 + rng.below(3) } {
      id = "r{rng.below(2_000)}"
      status = if rng.below(3) == 0 { "error" } else { "ok" }
      endpoint = ["-", "/a=b", "/B", "/{rng.below(400)}", "/{rng.below(400)}"][rng.below(5)]
      ms = rng.below(10.pow(1 + rng.below(6)))
      lines.push(
        if rng.below(6) == 0 { "LOG {id} info x" } else { "END {id} {endpoint} {status} {ms}" }
      )
    }

    _ = send_all("service", lines)
    scenarios.move_clock(if rng.below(40) == 0 { rng.below(30) * -1m } else { rng.below(180) * 1s })
  }
}

fn random_filters(edit rng: random.Rng, lines: [Text]) -> List<(Text, Text)> {
  var filters = List<(Text, Text)>()
  for (name, shown_as) in [
    ("from", "at"),
    ("to", "at"),
    ("endpoint", "endpoint"),
    ("failed", "failed"),
    ("reason", "reason"),
    ("min_ms", "ms"),
  ] {
    odds = if shown_as == "at" { 2 } else { 5 }
    value = field(lines[rng.below(lines.size)], shown_as)
    if rng.below(odds) == 0 and value is some(text) { filters.push((name, text)) }
  }

  rng.shuffle(edit filters)
  filters
}

// Deletes a long stretch of the requests, and a tenth of the others. Returns the lines that are
// left.
fn delete_at_random(edit rng: random.Rng, lines: [Text]) -> List<Text> {
  first = rng.below(lines.size)
  var left = List<Text>(), deleted = List<Int>()
  for i, line in lines {
    if first <= i < first + 40 or rng.below(10) == 0 {
      deleted.push(number_of(line))
    } else {
      left.push(line)
    }
  }

  rng.shuffle(edit deleted)
  delete_all(deleted)
  left
}

test "the answers agree with the model, and the questions change nothing" {
  set_time_limit(120s)
  var rng = random.new(each(0..4))
  has_deletions = each(false, true)
  with_server("--budget 2 --rare 1 --retention 4h", () => {
    send_random_traffic(edit rng)
    scenarios.main_host().set_clock_speed(0)
    wait(1s)  // for housekeeping to finish
    (stored, stats) = (all_pages("LIST"), counts())
    lines = if has_deletions { delete_at_random(edit rng, stored) } else { stored }

    // There's more than a page of each.
    expect ["endpoint", "minute"].all(by => Model { lines, filters: [] }.breakdown(by).size > 100)

    for round in 0..12 {
      model = Model {
        lines,
        filters: if round == 0 { [] } else { random_filters(edit rng, stored) },
      }

      words = model.filters.map(((name, value)) => " {name}={value}").join("")
      expect all_pages("SEARCH{words}", "after=") == model.search()
      expect send("reader", "ESTIMATE{words}") == model.estimate()
      for by in ["endpoint", "minute", "hour"] {
        expect all_pages("BREAKDOWN {by}{words}", "after=") == model.breakdown(by)
      }
    }

    expect send("reader", "ESTIMATE").starts_with(send("reader", "TOTALS") + " p50=")
    expect all_pages("LIST") == lines and counts() == stats
  })
}

test "paging gives each lasting match once, while requests arrive, change and expire" {
  with_server("--retention 1m --grace 50s", () => {
    _ = send_many("a", 150, i => "END old{i} /a error 1")
    wait(40s)
    expect send("a", "END fine /a ok 1\nEND late /a ok 1") == "OK kept 151\nOK kept 152"
    _ = send_many("a", 150, i => "END r{i} /a error 1")
    expect search("failed=true") == down_from(302, 100)

    _ = send_many("a", 5, i => "END new{i} /a error 1")
    expect send("a", "LOG late error oops") == "OK kept 152"
    expect search("failed=true after=203") == down_from(202, 51) + down_from(150, 49)

    wait(25s)
    expect search("failed=true after=102") == [] and search("after=153") == [152, 151]
  })
}

test "questions that race a late record each see all of it or none of it" {
  with_five_requests(() => {
    questions: List<Text> = [
      "ESTIMATE", "BREAKDOWN endpoint", "BREAKDOWN hour", "SEARCH failed=true",
    ]
    before = questions.map(line => send("a", line))
    lines = questions + ["END e /pay error 5000"]
    replies = simulate(only: [], () => tasks.map_index(5, i => send("caller-{i}", lines[i])))

    expect replies[4] == "OK kept 5"
    for i, line in questions {
      expect replies[i] == before[i] or replies[i] == send("a", line)
    }
  })
}

// The store gives up on the read, just as it does when it ends a snapshot.
test "a question starts again if its read is cut off, and counts nothing twice" {
  with_server("", () => {
    for batch in 0..5 {
      _ = send_many("a", 1_000, i => "END r{batch}-{i} /a error 1")
    }

    wait(2m)  // The requests are moved to the store's files, and the restart empties its cache.
    send_sigterm()
    start([])

    set_disk_fault(:stalled("data/store"))
    expect write_bytes("reader", "ESTIMATE\n", 70s).bytes().is_empty()
    set_disk_fault(:ok)
    expect write_bytes("reader", "", 10s).bytes()
      == "OK requests=5000 failures=5000 records=5000 samples=5000 p50=1 p95=1 p99=1\n"
  })
}

// ## Deleting

test "a deleted request is gone from the listings, and the others are as they were" {
  with_secret(() => {
    lines = all_pages("LIST")
    at = time_of(lines[1])
    expect send("owner", "DELETE 2") == "OK deleted"

    expect send("reader", "GET 2") == "ERR missing" and send("reader", "FIND b") == "OK 0"
    expect all_pages("LIST") == [lines[0], lines[2], lines[3]]
    expect search("from={at}") == [4, 3] and search("to={at}") == [1]
  })
}

test "a deleted request leaves the estimates, but not the counts" {
  with_secret(() => {
    delete_all([2])
    totals = "OK requests=3 failures=1 records=3 samples=3"
    expect send("reader", "TOTALS") == totals
    expect send("reader", "ESTIMATE") == "{totals} p50=20 p95=40 p99=40"
    for query in ["ENDPOINTS", "BREAKDOWN endpoint"] {
      expect listing(query).map(line => first_word(line)) == ["/cart", "/pay"]
    }

    expect counts() == "received=5 kept=5 dropped=0 waiting=0 lost=0"
  })
}

test "a deletion that's refused removes nothing, and leaves the connection open" {
  with_secret(() => {
    delete_all([2])
    expect send("a", "DELETE 2\nDELETE 0\nDELETE 5") == "ERR missing\nERR missing\nERR missing"

    // Each is its connection's first line, where it mustn't be taken for HTTP.
    for line in ["DELETE", "DELETE a", "DELETE -1", "DELETE 1 3"] {
      expect send(line, "{line}\nFIND z") == "ERR invalid\nOK 0"
    }

    expect numbers("LIST") == [1, 3, 4]
  })
}

test "a deletion survives a crash, and the number isn't given again" {
  with_secret(() => {
    delete_all([2, 4])
    if each(true, false) { scenarios.kill() } else { power_loss() }
    start([])

    expect numbers("LIST") == [1, 3]
    expect send("b", "END b /login error 5") == "OK kept 5" and numbers("FIND b") == [5]
  })
}

test "pages are full across deleted requests, and may be asked for after one" {
  with_server("--rare 0 --grace 100ms", () => {
    _ = send_many("a", 1_000, i => "END r{i + 1} /e{i + 1} error {i + 1}")
    wait(1s)
    delete_all(down_from(400, 300).reversed())

    expect numbers("LIST 50").reversed() == down_from(450, 50) + down_from(100, 50)
    expect numbers("LIST 200").reversed() == down_from(500, 100)
    expect search("after=451") == down_from(450, 50) + down_from(100, 50)
    expect search("after=200") == down_from(100, 100)
    for n in 1..=1_000 {
      expect search("endpoint=/e{n}") == if 101 <= n <= 400 { [] } else { [n] }
    }

    expect send("reader", "ESTIMATE")
      == "OK requests=700 failures=700 records=700 samples=700 p50=650 p95=965 p99=993"
  })
}

test "a deleted request takes its whole weight out of the totals" {
  with_server("--rare 0 --grace 100ms --budget 10", () => {
    _ = send_many("a", 5_000, i => "END r{i} /a ok 10")
    wait(1s)
    rates = all_pages("LIST").map(line => weight(line))
    (count, total, rate) = (rates.size, rates.sum(), rates[rates.size - 1])
    expect rate > 1
    expect send("reader", "TOTALS")
      == "OK requests={total} failures=0 records={total} samples={count}"

    delete_all([count])
    expect send("reader", "TOTALS")
      == "OK requests={total - rate} failures=0 records={total - rate} samples={count - 1}"

    delete_all(down_from(count - 1, count - 1))
    expect send("reader", "TOTALS") == "OK requests=0 failures=0 records=0 samples=0"
    expect listing("ENDPOINTS") == [] and search("from=-1h") == []
  })
}

test "the requests around deleted ones still expire" {
  with_server("--rare 0 --grace 100ms --retention 3s", () => {
    _ = send_many("a", 4, i => "END r{i} /a error 1")
    wait(1s)
    delete_all([1, 3])
    expect numbers("LIST") == [2, 4]

    wait(4s)
    expect listing("LIST") == [] and send("owner", "DELETE 2") == "ERR missing"
    expect counts() == "received=4 kept=4 dropped=0 waiting=0 lost=0"
  })
}

test "a request can be deleted in its grace period or while it's open, and doesn't come back" {
  with_server("--hold 1s --grace 1m", () => {
    _ = send("a", "END ended /a error 1\nLOG open error password=hunter2")
    wait(2s)
    delete_all([1, 2])
    expect send("a", "LOG ended info late\nEND other /a error 1") == "OK kept 1\nOK kept 3"

    power_loss()
    start([])
    wait(2m)
    expect send("b", "LOG open info password=hunter2\nEND open /a ok 1") == "OK kept 2\nOK kept 2"
    expect numbers("LIST") == [3] and send("reader", "GET 1\nGET 2") == "ERR missing\nERR missing"
    expect send("reader", "TOTALS") == "OK requests=1 failures=1 records=1 samples=1"
    expect counts() == "received=6 kept=6 dropped=0 waiting=0 lost=0"
  })
}

test "when deletions race each other, a late record and a question, just one of them succeeds" {
  with_five_requests(() => {
    before = send("a", "ESTIMATE endpoint=/cart")
    lines = ["DELETE 2\nGET 2", "DELETE 2\nGET 2", "LOG b info x", "ESTIMATE endpoint=/cart"]
    replies = simulate(only: [], () => tasks.map_index(4, i => send("caller-{i}", lines[i])))

    expect replies[..2].sorted() == ["ERR missing\nERR missing", "OK deleted\nERR missing"]
    expect replies[2] == "OK kept 2"
    after = "OK requests=1 failures=0 records=1 samples=1 p50=10 p95=10 p99=10"
    expect [before, before.replace("records=2", "records=3"), after].has(replies[3])
    expect send("a", "ESTIMATE endpoint=/cart") == after and numbers("LIST") == [1, 3, 4, 5]
    expect counts() == "received=6 kept=6 dropped=0 waiting=0 lost=0"
  })
}

// This runs many times, with a crash, a power loss, a full disk or a failed sync at each step.
test "whatever fails, a request is deleted or whole as the reply said, and the others are whole" {
  with_secret(() => {
    before = List.filled_by(4, i => send("a", "GET {i + 1}"))
    reply = simulate(() => {
      answer = send("owner", "DELETE 2")
      wait(300ms)  // for its records to be swept away
      answer
    })

    wait(2s)  // On a slow disk, a deletion that has had no reply may still be on its way.
    is_deleted = listing("FIND b").is_empty()
    expect ["", "ERR unsure", if is_deleted { "OK deleted" } else { "ERR down" }].has(reply)

    power_loss()
    start([])
    for i, was in before {
      expect send("b", "GET {i + 1}") == if is_deleted and i == 1 { "ERR missing" } else { was }
    }

    expect send("b", "TOTALS").ends_with(if is_deleted { " samples=3" } else { " samples=4" })
    expect counts() == "received=5 kept=5 dropped=0 waiting=0 lost=0"
  })
}

test "a deletion that can't be written is refused, and one whose sync fails may have been saved" {
  with_secret(() => {
    set_disk_fault(:full)
    expect send("owner", "DELETE 2") == "ERR down" and numbers("LIST") == [1, 2, 3, 4]

    set_disk_fault(:ok)
    wait(10s)
    set_disk_fault(:error)
    expect send("owner", "DELETE 2") == "ERR unsure"
  })
}

test "a day after a deletion, no file has its text" {
  with_secret(() => {
    wait(each(0s, 2m))  // In that time, the requests are moved to the store's files.
    expect scenarios.count_files_containing("hunter2") > 0
    delete_all([2])
    wait(24h)
    expect scenarios.count_files_containing("hunter2") == 0
    expect scenarios.count_files_containing("/login") == 0
  })
}

// ## A nearly full disk

fn set_free_bytes(bytes: Size) {
  scenarios.main_host().edit_disk(disk => disk.free_bytes = bytes)
}

fn random_text(size: Size) -> Text { codec.hex(Random.bytes(size)).first_bytes(size) }

// Has failures of 8 KB kept until the store stops taking them, on a disk that's quick to fill.
fn fill_disk() {
  set_free_bytes(30_000_000)
  text = random_text(8_000)
  var batch = 0
  loop {
    batch += 1
    replies =
      send_many("filler", 50, i => "LOG f{batch}-{i} error {text}\nEND f{batch}-{i} /f error 1")
    if replies.has("ERR down") {
      wait(2s)  // The store may find more room, once it has merged its files.
      if send("filler", "END f{batch} /f error 1") == "ERR down" { return }
    }
  }
}

test "a shutdown on a nearly full disk stores the waiting failures" {
  count = each(100, 5_000)
  with_server("--hold 1h", () => {
    for first in 0..count by 100 {
      replies = send_many("a", 100, i => "LOG w{first + i} error {"x".repeat(200)}")
      expect replies.all(reply => reply == "OK waiting")
    }

    fill_disk()
    expect stop() == 0

    start([])
    expect send("reader", "ESTIMATE endpoint=-")
      == "OK requests={count} failures={count} records={count} samples={count}"
    expect counts().ends_with(" dropped=0 waiting=0 lost=0")
  })
}

// Has failures wait, with up to this many records of up to this size, and returns their messages.
fn hold_random_failures(
  count: Size,
  id_size: Size,
  records: Size,
  size: Size,
) -> Map<Text, List<Text>> {
  var rng = random.new(count), sent = Map<Text, List<Text>>()
  for i in 0..count {
    id = "{i}".pad_end(id_size, 'w')
    sent[id] = List.filled_by(1 + rng.below(records), _ => random_text(1 + rng.below(size)))
  }

  lines = sent.map((id, messages) => messages.map(text => "LOG {id} error {text}")).join([])
  for batch in lines.chunks(100) {
    expect send_all("a", batch).all(reply => reply == "OK waiting")
  }

  sent
}

// Checks that each request is either whole or missing, and returns how many records are missing.
fn count_missing(sent: Map<Text, List<Text>>) -> Int {
  var missing = 0
  for id, messages in sent {
    records = stored_records(id)
    if records.is_empty() {
      missing += messages.size
    } else {
      expect records == List.filled_by(messages.size, i => "{i + 1} LOG error {messages[i]}")
    }
  }

  missing
}

test "while the disk has room for them, a shutdown stores the waiting failures, of any size" {
  (id_size, records, size) = each((1, 1, 16_000), (1, 99, 1), (1, 99, 500), (128, 1, 1))
  with_server("--hold 1h", () => {
    sent = hold_random_failures(100, id_size, records, size)
    fill_disk()
    expect stop() == 0

    start([])
    expect count_missing(sent) == 0 and counts().ends_with(" dropped=0 waiting=0 lost=0")
  })
}

test "when something else has filled the disk, a shutdown stores failures in the store's reserve" {
  with_server("--hold 1h", () => {
    sent = hold_random_failures(100, 1, 1, 200)
    set_free_bytes(0)
    if each(true, false) { expect send("a", "END r /a error 1") == "ERR down" }
    expect stop() == 0

    start([])
    expect count_missing(sent) == 0 and counts().ends_with(" dropped=0 waiting=0 lost=0")
  })
}

// All that's left is the store's own reserve, and the oldest request is too large for that.
test "without room for all that's waiting, a shutdown stores what it can, and counts the rest" {
  count = each(10, 400)
  with_server("--hold 1h --retention 1h", () => {
    // The store only takes records again if expiry frees enough to restore its reserve.
    for i in 0..2 {
      _ = send("a", "LOG old{i} error {random_text(16_000)}\n".repeat(50) + "END old{i} /a error 1")
    }

    for _ in 0..5 {
      text = random_text(16_000)
      _ = send_many("a", 100, _ => "LOG huge error {text}")
    }

    sent = hold_random_failures(count, 1, 4, 16_000)
    set_free_bytes(0)
    since = scenarios.checkpoint()
    expect stop() == 1

    start([])
    missing = count_missing(sent)
    expect missing < sent.values().sum(messages => messages.size) and (missing > 0) == (count > 10)
    lost = 500 + missing
    expect since.was_logged("couldn't store {lost} waiting records")
    expect counts().ends_with(" dropped={lost} waiting=0 lost={lost}")

    // It has left enough room for expiry to free the disk.
    wait(2h)
    expect send("b", "TOTALS").ends_with(" samples=0")
    expect send("b", "END r /a error 1").starts_with("OK kept ")
  })
}

// ## A wrong clock

const thousand_failures = "OK requests=1000 failures=1000 records=1000 samples=1000"

test "a clock that's eight days ahead for a second expires nothing" {
  with_server("", () => {
    _ = send_many("a", 1_000, i => "END r{i} /a error 1")
    since = scenarios.checkpoint()
    scenarios.move_clock(192h)
    wait(1s)
    scenarios.move_clock(-192h)
    expect send("a", "TOTALS") == thousand_failures

    wait(11m)
    expect send("b", "TOTALS") == thousand_failures
    expect since.log_lines().count(line => line.contains("the clock jumped forward")) == 1
  })
}

test "ten minutes after a jump, expiry goes by the clock as it then stands" {
  with_server("", () => {
    _ = send_many("a", 1_000, i => "END r{i} /a error 1")
    scenarios.move_clock(192h)
    wait(9m)
    expect send("b", "TOTALS\nDELETE 1") == "{thousand_failures}\nOK deleted"
    wait(55s)
    expect send("b", "TOTALS").ends_with(" samples=999")
    wait(10s)
    expect listing("LIST") == []
  })
}

test "a jump of up to an hour doesn't hold up expiry, and nor does any before a start" {
  with_server("--retention 10m", () => {
    _ = send_many("a", 1, i => "END r{i} /a error 1")
    since = scenarios.checkpoint()
    is_running = each(true, false)
    if not is_running { send_sigterm() }
    scenarios.move_clock(if is_running { each(30m, 1h) } else { 192h })
    if not is_running { start([]) }

    wait(2s)
    expect listing("LIST") == [] and not since.was_logged("jumped")
  })
}

// Each request is to stay for two hours, by its retention or else by its grace period.
test "jumps that are put right within ten minutes remove nothing, and expiry then goes on" {
  var rng = random.new(each(0..4))
  with_server(each("--retention 2h", "--retention 1s --grace 2h"), () => {
    for round in 1..=4 {
      _ = send_many("a", 3, i => "END r{round}-{i} /a error 1")
      wait(rng.below(2_000) * 1ms)

      // The clock may go on by a smaller step before it's put right.
      jump = [1h + 1s, 3h, 192h, 900_000h][rng.below(4)]
      step = rng.below(2) * 59m
      scenarios.move_clock(jump)
      wait([0s, 100ms, 1s, 4m][rng.below(4)])
      scenarios.move_clock(step)
      wait([0s, 1s, 5m + 59s][rng.below(3)])
      scenarios.move_clock(-jump - step)

      scenarios.close("a")
      wait([0s, 1s, 11m][rng.below(3)])
      expect send("a", "TOTALS").ends_with(" samples={3 * round}")
    }

    wait(2h + 1m)
    expect listing("LIST") == []
  })
}

test "a request from the future stays for its own time, and the later ones expire in theirs" {
  with_server("--retention 3s --grace 100ms", () => {
    send_sigterm()
    scenarios.move_clock(8_760h)
    start([])
    expect send("a", "END a /a error 1") == "OK kept 1"
    send_sigterm()
    scenarios.move_clock(-8_760h)
    start([])
    expect send("b", "END b /b error 2\nEND c /c error 3") == "OK kept 2\nOK kept 3"

    wait(5s)
    expect numbers("LIST") == [1] and search("") == [1]
    expect send("b", "GET 2\nDELETE 2\nFIND c") == "ERR missing\nERR missing\nOK 0"
    expect send("b", "TOTALS") == "OK requests=1 failures=1 records=1 samples=1"
    expect counts() == "received=3 kept=3 dropped=0 waiting=0 lost=0"

    expect send("b", "END d /d error 4") == "OK kept 4"
    scenarios.kill()
    scenarios.close("reader")
    start([])
    wait(5s)
    expect numbers("LIST") == [1]

    send_sigterm()
    scenarios.move_clock(8_760h)
    start([])
    wait(1s)
    expect send("c", "LIST\nEND e /e error 5") == "OK 0\nOK kept 5"
  })
}

// ## Hanging up

test "the server carries on after SIGHUP, even if that comes during its shutdown" {
  scenarios.run(main, autostart: false, () => {
    server = scenarios.start_command("--listen 127.0.0.1:8090")
    wait(1s)
    expect send("a", "LOG w error boom") == "OK waiting"
    for _ in 0..2 { server.signal(:hup) }
    wait(1s)
    expect send("a", "END w /a ok 5") == "OK kept 1"
    expect listing("GET 1")[1..] == ["1 LOG error boom", "2 END /a ok 5"]

    expect send("a", "LOG v error boom") == "OK waiting"
    set_disk_fault(:slow(1s))
    server.signal(each(:term, :int))
    wait(500ms)
    server.signal(:hup)
    expect server.wait_for_exit(30s) == 0

    set_disk_fault(:ok)
    _ = scenarios.start_command("--listen 127.0.0.1:8090")
    wait(1s)
    expect counts() == "received=3 kept=3 dropped=0 waiting=0 lost=0"
  })
}

// ## Erasing

test "a restart erases a deleted request's endpoint" {
  with_server("", () => {
    wait(65s - scenarios.checkpoint().at % 60_000 * 1ms)  // until five seconds into a minute
    expect send("a", "LOG r1 info MSGSECRETk3\nEND r1 /login?pw=EPSECRETk3 error 3\nDELETE 1")
      == "OK waiting\nOK kept 1\nOK deleted"
    wait(each(5s, 40s))
    start([])

    wait(3m)
    expect scenarios.count_files_containing("SECRETk3") == 0
  })
}

test "however and whenever a request was kept, a restart after its deletion erases all its text" {
  var rng = random.new(each(0..12))
  with_server("--hold 1s", () => {
    wait(rng.below(120) * 1s)
    expect send("a", "LOG r info SECRET-message") == "OK waiting"
    wait(rng.below(2) * 2s)  // It may be kept before its end.
    expect send("a", "END r /SECRET-endpoint {["ok", "error"][rng.below(2)]} 3") == "OK kept 1"
    expect send("a", "END other /other ok 1") == "OK kept 2"
    wait([0s, 20s, 2m][rng.below(3)])
    expect scenarios.count_files_containing("SECRET-") > 0
    expect send("a", "DELETE 1") == "OK deleted"

    wait([1s, 5s, 40s][rng.below(3)])
    if rng.below(2) == 0 { scenarios.kill() }
    start([])
    wait(70s)
    expect scenarios.count_files_containing("SECRET-") == 0
  })
}

test "a deleted request still counts toward its endpoint's traffic, even after a restart" {
  with_server("--rare 1", () => {
    expect send("a", "END r1 /a ok 1\nDELETE 1") == "OK kept 1\nOK deleted"
    start([])
    expect send("b", "END r2 /a ok 1\nEND r3 /b ok 1") == "OK kept 2\nOK kept 3"
    expect search("reason=rare") == [3]
  })
}
