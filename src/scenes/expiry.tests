// When requests leave the archive, under a clock that's right or wrong.
import random
import server/scenarios { send_sigterm, start, wait }
import ./harness { counts, delete_all, listing, numbers, search, send, send_many, with_server }

with scenarios

test "after the retention, a request leaves the listings and the totals, but not the counts" {
  with_server("--retention 10s --grace 1s", () => {
    _ = send("a", "END r1 /old error 1")
    wait(6s)
    _ = send("a", "END r2 /new error 1")
    wait(6s)

    expect send("reader", "GET 1") == "ERR missing" and listing("FIND r1") == []
    expect listing("ENDPOINTS") == ["/new requests=1 failures=1 records=1 samples=1"]
    expect send("reader", "TOTALS") == "OK requests=1 failures=1 records=1 samples=1"
    expect counts() == "received=2 kept=2 dropped=0 waiting=0 lost=0"
  })
}

test "an open request expires like any other, and is then closed" {
  with_server("--hold 1s --grace 500ms --retention 2s", () => {
    _ = send("a", "LOG a info x")
    wait(5s)
    expect listing("LIST") == []
    expect send("a", "LOG a info x") == "OK waiting"
  })
}

test "the requests around deleted ones still expire" {
  with_server("--rare 0 --grace 100ms --retention 3s", () => {
    _ = send_many("a", 4, i => "END r{i} /a error 1")
    wait(1s)
    delete_all([1, 3])
    expect numbers("LIST") == [2, 4]

    wait(4s)
    expect listing("LIST") == [] and send("owner", "DELETE 2") == "ERR missing"
    expect counts() == "received=4 kept=4 dropped=0 waiting=0 lost=0"
  })
}

// ## A wrong clock

const thousand_failures = "OK requests=1000 failures=1000 records=1000 samples=1000"

test "a clock that's eight days ahead for a second expires nothing" {
  with_server("", () => {
    _ = send_many("a", 1_000, i => "END r{i} /a error 1")
    since = scenarios.checkpoint()
    scenarios.move_clock(192h)
    wait(1s)
    scenarios.move_clock(-192h)
    expect send("a", "TOTALS") == thousand_failures

    wait(11m)
    expect send("b", "TOTALS") == thousand_failures
    expect since.log_lines().count(line => line.contains("the clock jumped forward")) == 1
  })
}

test "ten minutes after a jump, expiry goes by the clock as it then stands" {
  with_server("", () => {
    _ = send_many("a", 1_000, i => "END r{i} /a error 1")
    scenarios.move_clock(192h)
    wait(9m)
    expect send("b", "TOTALS\nDELETE 1") == "{thousand_failures}\nOK deleted"
    wait(55s)
    expect send("b", "TOTALS").ends_with(" samples=999")
    wait(10s)
    expect listing("LIST") == []
  })
}

test "a jump holds up nothing but expiry, and a restart ends the pause" {
  with_server("", () => {
    expect send("a", "END a /a error 1\nLOG w error boom") == "OK kept 1\nOK waiting"
    scenarios.move_clock(192h)
    wait(2s)
    expect numbers("LIST") == [1, 2] and send("a", "LOG a info x") == "OK waiting"

    scenarios.kill()
    scenarios.close("reader")
    start([])
    wait(2s)
    expect numbers("LIST") == [2]
  })
}

test "a jump of up to an hour doesn't hold up expiry, and nor does any before a start" {
  with_server("--retention 10m", () => {
    _ = send_many("a", 1, i => "END r{i} /a error 1")
    since = scenarios.checkpoint()
    is_running = each(true, false)
    if not is_running { send_sigterm() }
    scenarios.move_clock(if is_running { each(30m, 1h) } else { 192h })
    if not is_running { start([]) }

    wait(2s)
    expect listing("LIST") == [] and not since.was_logged("jumped")
  })
}

// Each request is to stay for two hours, by its retention or else by its grace period.
test "jumps that are put right within ten minutes remove nothing, and expiry then goes on" {
  var rng = random.new(each(0..4))
  with_server(each("--retention 2h", "--retention 1s --grace 2h"), () => {
    for round in 1..=4 {
      _ = send_many("a", 3, i => "END r{round}-{i} /a error 1")
      wait(rng.below(2_000) * 1ms)

      // The clock may go on by a smaller step before it's put right.
      jump = [1h + 1s, 3h, 192h, 900_000h][rng.below(4)]
      step = rng.below(2) * 59m
      scenarios.move_clock(jump)
      wait([0s, 100ms, 1s, 4m][rng.below(4)])
      scenarios.move_clock(step)
      wait([0s, 1s, 5m + 59s][rng.below(3)])
      scenarios.move_clock(-jump - step)

      scenarios.close("a")
      wait([0s, 1s, 11m][rng.below(3)])
      expect send("a", "TOTALS").ends_with(" samples={3 * round}")
    }

    wait(2h + 1m)
    expect listing("LIST") == []
  })
}

// ## A request from the future

fn restart_with_clock_moved(by: Duration) {
  send_sigterm()
  scenarios.move_clock(by)
  start([])
}

// Runs a scenario on a server that kept its first request while the clock was a year fast.
fn with_request_from_the_future(scenario: fn()) {
  with_server("--retention 3s --grace 100ms", () => {
    restart_with_clock_moved(8_760h)
    expect send("a", "END a /a error 1") == "OK kept 1"
    restart_with_clock_moved(-8_760h)
    scenario()
  })
}

test "a request from the future stays for its own time, and the later ones expire in theirs" {
  with_request_from_the_future(() => {
    expect send("b", "END b /b error 2\nEND c /c error 3") == "OK kept 2\nOK kept 3"

    wait(5s)
    expect numbers("LIST") == [1] and search("") == [1]
    expect send("b", "GET 2\nDELETE 2\nFIND c") == "ERR missing\nERR missing\nOK 0"
    expect send("b", "TOTALS") == "OK requests=1 failures=1 records=1 samples=1"
    expect counts() == "received=3 kept=3 dropped=0 waiting=0 lost=0"

    expect send("b", "END d /d error 4") == "OK kept 4"
    scenarios.kill()
    scenarios.close("reader")
    start([])
    wait(5s)
    expect numbers("LIST") == [1]

    restart_with_clock_moved(8_760h)
    wait(1s)
    expect send("c", "LIST\nEND e /e error 5") == "OK 0\nOK kept 5"
  })
}

test "a long request expires behind one from the future, and expiry goes on once that's deleted" {
  with_request_from_the_future(() => {
    _ = send_many("b", 2_500, _ => "LOG b info x")
    expect send("b", "END b /b error 2") == "OK kept 2"
    wait(5s)
    send_sigterm()
    start([])
    expect numbers("LIST") == [1]
    expect counts() == "received=2502 kept=2502 dropped=0 waiting=0 lost=0"

    expect send("c", "DELETE 1\nEND c /c error 3") == "OK deleted\nOK kept 3"
    wait(5s)
    expect listing("LIST") == []
  })
}
