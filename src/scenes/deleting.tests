// What `DELETE` takes away, and what it leaves.
import random
import tasks
import server/scenarios { power_loss, start, wait }
import ./fields { first_word, time_of, weight }
import ./harness {
  all_pages, counts, delete_all, down_from, listing, numbers, search, send, send_many,
  with_five_requests, with_secret, with_server,
}

with scenarios

// ## What readers see

test "a deleted request is gone from the listings, and the others are as they were" {
  with_secret(() => {
    lines = all_pages("LIST")
    at = time_of(lines[1])
    expect send("owner", "DELETE 2") == "OK deleted"

    expect send("reader", "GET 2") == "ERR missing" and send("reader", "FIND b") == "OK 0"
    expect all_pages("LIST") == [lines[0], lines[2], lines[3]]
    expect search("from={at}") == [4, 3] and search("to={at}") == [1]
  })
}

test "a deleted request leaves the estimates, but not the counts" {
  with_secret(() => {
    delete_all([2])
    totals = "OK requests=3 failures=1 records=3 samples=3"
    expect send("reader", "TOTALS") == totals
    expect send("reader", "ESTIMATE") == "{totals} p50=20 p95=40 p99=40"
    for lookup in ["ENDPOINTS", "BREAKDOWN endpoint"] {
      expect listing(lookup).map(line => first_word(line)) == ["/cart", "/pay"]
    }

    expect counts() == "received=5 kept=5 dropped=0 waiting=0 lost=0"
  })
}

test "a deleted request takes its whole weight out of the totals" {
  with_server("--rare 0 --grace 100ms --budget 10", () => {
    _ = send_many("a", 5_000, i => "END r{i} /a ok 10")
    wait(1s)
    rates = all_pages("LIST").map(line => weight(line))
    (count, total, rate) = (rates.size, rates.sum(), rates[rates.size - 1])
    expect rate > 1
    expect send("reader", "TOTALS")
      == "OK requests={total} failures=0 records={total} samples={count}"

    delete_all([count])
    expect send("reader", "TOTALS")
      == "OK requests={total - rate} failures=0 records={total - rate} samples={count - 1}"

    delete_all(down_from(count - 1, count - 1))
    expect send("reader", "TOTALS") == "OK requests=0 failures=0 records=0 samples=0"
    expect listing("ENDPOINTS") == [] and search("from=-1h") == []
  })
}

test "pages are full across deleted requests, and may be asked for after one" {
  with_server("--rare 0 --grace 100ms", () => {
    _ = send_many("a", 1_000, i => "END r{i + 1} /e{i + 1} error {i + 1}")
    wait(1s)
    delete_all(down_from(400, 300).reversed())

    expect numbers("LIST 50").reversed() == down_from(450, 50) + down_from(100, 50)
    expect numbers("LIST 200").reversed() == down_from(500, 100)
    expect search("after=451") == down_from(450, 50) + down_from(100, 50)
    expect search("after=200") == down_from(100, 100)
    for n in 1..=1_000 {
      expect search("endpoint=/e{n}") == if 101 <= n <= 400 { [] } else { [n] }
    }

    expect send("reader", "ESTIMATE")
      == "OK requests=700 failures=700 records=700 samples=700 p50=650 p95=965 p99=993"
  })
}

test "a deletion that's refused removes nothing, and leaves the connection open" {
  with_secret(() => {
    delete_all([2])
    expect send("a", "DELETE 2\nDELETE 0\nDELETE 5") == "ERR missing\nERR missing\nERR missing"

    // Each is its connection's first line, where it mustn't be taken for HTTP.
    for line in ["DELETE", "DELETE a", "DELETE -1", "DELETE 1 3"] {
      expect send(line, "{line}\nFIND z") == "ERR invalid\nOK 0"
    }

    expect numbers("LIST") == [1, 3, 4]
  })
}

test "a deletion survives a crash, and the number isn't given again" {
  with_secret(() => {
    delete_all([2, 4])
    if each(true, false) { scenarios.kill() } else { power_loss() }
    start([])

    expect numbers("LIST") == [1, 3]
    expect send("b", "END b /login error 5") == "OK kept 5" and numbers("FIND b") == [5]
  })
}

// ## Other traffic

test "a request can be deleted in its grace period or while it's open, and doesn't come back" {
  with_server("--hold 1s --grace 1m", () => {
    _ = send("a", "END ended /a error 1\nLOG open error password=hunter2")
    wait(2s)
    delete_all([1, 2])
    expect send("a", "LOG ended info late\nEND other /a error 1") == "OK kept 1\nOK kept 3"

    power_loss()
    start([])
    wait(2m)
    expect send("b", "LOG open info password=hunter2\nEND open /a ok 1") == "OK kept 2\nOK kept 2"
    expect numbers("LIST") == [3] and send("reader", "GET 1\nGET 2") == "ERR missing\nERR missing"
    expect send("reader", "TOTALS") == "OK requests=1 failures=1 records=1 samples=1"
    expect counts() == "received=6 kept=6 dropped=0 waiting=0 lost=0"
  })
}

test "once a deleted request's linger is over, its id starts a new request" {
  with_server("--hold 200ms --grace 100ms --linger 2s", () => {
    _ = send("a", "LOG o error a")
    wait(1s)
    expect send("a", "DELETE 1\nLOG o info b") == "OK deleted\nOK kept 1"

    wait(2s)
    expect send("a", "END o /a error 1") == "OK kept 2"
    expect listing("GET 2")[1..] == ["1 END /a error 1"]
  })
}

test "a deleted request still counts toward its endpoint's traffic, even after a restart" {
  with_server("--rare 1", () => {
    expect send("a", "END r1 /a ok 1\nDELETE 1") == "OK kept 1\nOK deleted"
    start([])
    expect send("b", "END r2 /a ok 1\nEND r3 /b ok 1") == "OK kept 2\nOK kept 3"
    expect search("reason=rare") == [3]
  })
}

test "when deletions race each other, a late record and a question, just one of them succeeds" {
  with_five_requests(() => {
    before = send("a", "ESTIMATE endpoint=/cart")
    lines = ["DELETE 2\nGET 2", "DELETE 2\nGET 2", "LOG b info x", "ESTIMATE endpoint=/cart"]
    replies = simulate(only: [], () => tasks.map_index(4, i => send("caller-{i}", lines[i])))

    expect replies[..2].sorted() == ["ERR missing\nERR missing", "OK deleted\nERR missing"]
    expect replies[2] == "OK kept 2"
    after = "OK requests=1 failures=0 records=1 samples=1 p50=10 p95=10 p99=10"
    expect [before, before.replace("records=2", "records=3"), after].has(replies[3])
    expect send("a", "ESTIMATE endpoint=/cart") == after and numbers("LIST") == [1, 3, 4, 5]
    expect counts() == "received=6 kept=6 dropped=0 waiting=0 lost=0"
  })
}

// ## Erasing its text from the files

test "a day after a deletion, no file has its text" {
  with_secret(() => {
    wait(each(0s, 2m))  // In that time, the requests are moved to the store's files.
    expect scenarios.count_files_containing("hunter2") > 0
    delete_all([2])
    wait(24h)
    expect scenarios.count_files_containing("hunter2") == 0
    expect scenarios.count_files_containing("/login") == 0
  })
}

test "a restart erases a deleted request's endpoint" {
  with_server("", () => {
    wait(65s - scenarios.checkpoint().at % 60_000 * 1ms)  // until five seconds into a minute
    expect send("a", "LOG r1 info MSGSECRETk3\nEND r1 /login?pw=EPSECRETk3 error 3\nDELETE 1")
      == "OK waiting\nOK kept 1\nOK deleted"
    wait(each(5s, 40s))
    start([])

    wait(3m)
    expect scenarios.count_files_containing("SECRETk3") == 0
  })
}

test "however and whenever a request was kept, a restart after its deletion erases all its text" {
  var rng = random.new(each(0..12))
  with_server("--hold 1s", () => {
    wait(rng.below(120) * 1s)
    expect send("a", "LOG r info SECRET-message") == "OK waiting"
    wait(rng.below(2) * 2s)  // It may be kept before its end.
    expect send("a", "END r /SECRET-endpoint {["ok", "error"][rng.below(2)]} 3") == "OK kept 1"
    expect send("a", "END other /other ok 1") == "OK kept 2"
    wait([0s, 20s, 2m][rng.below(3)])
    expect scenarios.count_files_containing("SECRET-") > 0
    expect send("a", "DELETE 1") == "OK deleted"

    wait([1s, 5s, 40s][rng.below(3)])
    if rng.below(2) == 0 { scenarios.kill() }
    start([])
    wait(70s)
    expect scenarios.count_files_containing("SECRET-") == 0
  })
}
