// `SEARCH`, `ESTIMATE` and `BREAKDOWN`, on cases that were worked out by hand.
import tasks
import time
import server/scenarios { send_sigterm, set_disk_fault, start, wait, write_bytes }
import ./fields { field, first_word, time_of }
import ./harness {
  down_from, listing, page, search, send, send_many, with_five_requests, with_server,
}

with scenarios

// ## Filters

test "a search lists the requests that pass every filter, highest number first" {
  with_five_requests(() => {
    expect search("") == [5, 4, 3, 2, 1]
    expect send("a", "SEARCH").lines()[1..] == send("a", "LIST").lines()[1..].reversed()
    expect search("endpoint=/pay") == [4, 3] and search("min_ms=30") == [4, 3]
    expect search("failed=false endpoint=/pay") == [4] and search("endpoint=-") == [5]
    expect search("min_ms=0") == [4, 3, 2, 1] and search("min_ms=1235") == []
  })
}

test "a search includes the time that it's from, but not the time that it's to" {
  with_five_requests(() => {
    at = time_of(page("FIND c")[0])
    expect search("from={at}") == [5, 4, 3] and search("to={at}") == [2, 1]
    expect search("from=-1h") == [5, 4, 3, 2, 1]
    expect search("from={at} to={at}") == [] and search("to=-1h") == []
    expect search("from=-72057594037927936h to=9999-12-31T23:59:59.999Z") == [5, 4, 3, 2, 1]
  })
}

test "late records count in a question" {
  with_five_requests(() => {
    expect send("a", "END e /pay error 5000") == "OK kept 5"
    expect search("endpoint=-") == []
    expect search("failed=true") == [5, 3] and search("reason=error") == [3]
    expect send("a", "ESTIMATE endpoint=/pay")
      == "OK requests=3 failures=2 records=4 samples=3 p50=1240 p95=5000 p99=5000"
  })
}

test "an invalid question leaves the connection open" {
  with_five_requests(() => {
    for line in [
      "SEARCH failed=yes",
      "SEARCH color=red",
      "SEARCH endpoint=",
      "SEARCH min_ms=1 min_ms=1",
      "SEARCH from=2027-02-30T00:00:00Z",
      "SEARCH from=15m",
      "ESTIMATE after=3",
      "BREAKDOWN",
      "BREAKDOWN day",
      "BREAKDOWN minute after=/cart",
    ] {
      expect send("a", "{line}\nFIND z") == "ERR invalid\nOK 0"
    }
  })
}

// ## Pages of a search

test "a search comes in pages of 100, which a new request doesn't shift" {
  with_server("", () => {
    _ = send_many("a", 250, i => "END r{i + 1} /a error {i + 1}")
    expect send("a", "ESTIMATE").ends_with(" p50=125 p95=238 p99=248")
    expect search("") == down_from(250, 100)

    expect send("a", "END more /a error 1") == "OK kept 251"
    expect search("after=151") == down_from(150, 100)
    expect search("after=51") == down_from(50, 50) and search("after=1") == []
  })
}

test "paging gives each lasting match once, while requests arrive, change and expire" {
  with_server("--retention 1m --grace 50s", () => {
    _ = send_many("a", 150, i => "END old{i} /a error 1")
    wait(40s)
    expect send("a", "END fine /a ok 1\nEND late /a ok 1") == "OK kept 151\nOK kept 152"
    _ = send_many("a", 150, i => "END r{i} /a error 1")
    expect search("failed=true") == down_from(302, 100)

    _ = send_many("a", 5, i => "END new{i} /a error 1")
    expect send("a", "LOG late error oops") == "OK kept 152"
    expect search("failed=true after=203") == down_from(202, 51) + down_from(150, 49)

    wait(25s)
    expect search("failed=true after=102") == [] and search("after=153") == [152, 151]
  })
}

// ## Estimates and breakdowns

test "an estimate has the totals of the matches, and percentiles if any has ended" {
  with_five_requests(() => {
    expect send("a", "ESTIMATE")
      == "OK requests=5 failures=1 records=5 samples=5 p50=20 p95=1240 p99=1240"
    expect send("a", "ESTIMATE endpoint=/a=b") == "OK requests=0 failures=0 records=0 samples=0"
    expect send("a", "ESTIMATE endpoint=-") == "OK requests=1 failures=0 records=1 samples=1"
  })
}

test "percentiles go by the traffic that the requests stand for, and not by how many are stored" {
  with_server("--rare 0 --budget 10", () => {
    for batch in 0..6 {
      outcome = if batch < 5 { "ok 10" } else { "error 900" }
      _ = send_many("a", 1_000, i => "END r{batch}-{i} /a {outcome}")
    }

    expect listing("LIST 1999") == []  // so most of them took 900 ms
    expect send("a", "ESTIMATE") == send("a", "TOTALS") + " p50=10 p95=900 p99=900"
  })
}

test "a breakdown by endpoint has an estimate for each one that has a match" {
  with_five_requests(() => {
    pay = "/pay requests=2 failures=1 records=2 samples=2 p50=30 p95=1240 p99=1240"
    expect listing("BREAKDOWN endpoint") == [
      "- requests=1 failures=0 records=1 samples=1",
      "/cart requests=2 failures=0 records=2 samples=2 p50=10 p95=20 p99=20",
      pay,
    ]

    expect listing("BREAKDOWN endpoint after=/cart") == [pay]
    expect listing("BREAKDOWN endpoint after=/gone min_ms=11") == [pay]
    expect listing("BREAKDOWN endpoint failed=true")
      == ["/pay requests=1 failures=1 records=1 samples=1 p50=30 p95=30 p99=30"]
  })
}

test "a breakdown by endpoint has the same pages as the endpoints' totals" {
  with_server("", () => {
    // Each of 250 endpoints comes up twice, in no order.
    _ = send_many("a", 500, i => "END r{i} /{i * 77 % 250} error 7")

    var after: Text? = none
    for size in [100, 100, 50, 0] {
      totals = listing(after.map(key => "ENDPOINTS {key}") else "ENDPOINTS")
      groups = listing("BREAKDOWN endpoint" + (after.map(key => " after={key}") else ""))
      expect groups.size == size and groups == totals.map(line => "{line} p50=7 p95=7 p99=7")
      after = groups.last().map(line => first_word(line))
    }
  })
}

// Stops the server's clock at this time on 2027-01-06, and has a failure kept.
fn fail_at(time_of_day: Str) {
  at = time.parse("2027-01-06T{time_of_day}Z") else panic("not a time")
  server = scenarios.main_host()
  server.set_clock_speed(0)
  server.move_clock(at - server.run_function(() => Clock.now()))
  expect send("at {time_of_day}", "END {time_of_day} /a error 1").starts_with("OK kept ")
  expect send("at {time_of_day}", "FIND {time_of_day}").ends_with(" at={at}")
}

// The key of each group, and how many requests it stands for.
fn breakdown(words: Str) -> List<Text> {
  page("BREAKDOWN {words}").map(line => {
    "{first_word(line)} requests={field(line, "requests") else panic("no requests")}"
  })
}

test "questions go by the requests' times, even if the clock was set back" {
  with_server("", () => {
    for at in ["07:00:59.999", "07:01:00.000", "06:59:30.000"] { fail_at(at) }

    minutes = ["06:59", "07:00", "07:01"].map(minute => "2027-01-06T{minute}:00.000Z requests=1")
    expect breakdown("minute") == minutes
    expect breakdown("minute after=2027-01-06T06:59:00.000Z") == minutes[1..]
    expect breakdown("minute after=2027-01-06T07:00:30Z") == minutes[2..]
    expect breakdown("hour")
      == ["2027-01-06T06:00:00.000Z requests=1", "2027-01-06T07:00:00.000Z requests=2"]

    expect search("from=2027-01-06T06:00:00Z") == [3, 2, 1]
    expect search("from=2027-01-06T07:00:00Z") == [2, 1]
    expect search("to=2027-01-06T07:00:00Z") == [3]
  })
}

// ## One moment

test "questions that race a late record each see all of it or none of it" {
  with_five_requests(() => {
    questions: List<Text> = [
      "ESTIMATE", "BREAKDOWN endpoint", "BREAKDOWN hour", "SEARCH failed=true",
    ]
    before = questions.map(line => send("a", line))
    lines = questions + ["END e /pay error 5000"]
    replies = simulate(only: [], () => tasks.map_index(5, i => send("caller-{i}", lines[i])))

    expect replies[4] == "OK kept 5"
    for i, line in questions {
      expect replies[i] == before[i] or replies[i] == send("a", line)
    }
  })
}

// The store gives up on the read, just as it does when it ends a snapshot.
test "a question starts again if its read is cut off, and counts nothing twice" {
  with_server("", () => {
    for batch in 0..5 {
      _ = send_many("a", 1_000, i => "END r{batch}-{i} /a error 1")
    }

    wait(2m)  // The requests are moved to the store's files, and the restart empties its cache.
    send_sigterm()
    start([])

    set_disk_fault(:stalled("data/store"))
    expect write_bytes("reader", "ESTIMATE\n", 70s).bytes().is_empty()
    set_disk_fault(:ok)
    expect write_bytes("reader", "", 10s).bytes()
      == "OK requests=5000 failures=5000 records=5000 samples=5000 p50=1 p95=1 p99=1\n"
  })
}
