// Records that arrive after their request has been decided.
import tasks
import server/scenarios { power_loss, send_sigterm, start, wait }
import ./harness { counts, listing, send, send_many, with_server }

with scenarios

// ## The grace period

test "a late record follows its request's decision, even after a restart" {
  with_server("--budget 1 --grace 1m", () => {
    replies = send_many("flood", 200, i => "END r{i} /busy ok 5")
    dropped = replies.find("OK dropped") else panic("nothing was dropped")
    power_loss()
    start([])

    expect send("a", "LOG r0 info late\nEND r0 /other error 9") == "OK kept 1\nOK kept 1"
    expect send("a", "LOG r{dropped} error late") == "OK dropped"
    request = listing("GET 1")
    expect request[0].ends_with(" rate=1/1 records=3 failed=true endpoint=/busy ms=5")
    expect request[1..] == ["1 END /busy ok 5", "2 LOG info late", "3 END /other error 9"]

    wait(1m)
    expect send("a", "LOG r0 info again\nLOG r{dropped} info again") == "OK waiting\nOK waiting"
  })
}

test "when services log to a request as it ends, it's decided once and has all their records" {
  with_server("", () => {
    lines = ["LOG r info a", "END r /a error 1", "LOG r info b", "END r /a error 2"]
    replies = simulate(only: [], () => tasks.map_index(4, i => send("service-{i}", lines[i])))

    expect replies[1] == "OK kept 1" and replies[3] == "OK kept 1"
    expect listing("LIST").size == 1 and listing("GET 1").size == 5
    expect counts() == "received=4 kept=4 dropped=0 waiting=0 lost=0"
  })
}

// ## Open requests

test "a request that hangs past its grace period is still one request" {
  with_server("--hold 1s --grace 500ms", () => {
    expect send("a", "LOG a info calling the bank") == "OK waiting"
    wait(3s)
    expect send("a", "LOG a error no answer\nEND a /pay error 3000") == "OK kept 1\nOK kept 1"
    ended_at = Clock.now()
    expect listing("LIST")
      == ["1 id=a reason=timed_out rate=1/1 records=3 failed=true endpoint=/pay ms=3000"]
    expect send("reader", "TOTALS") == "OK requests=1 failures=1 records=3 samples=1"
    expect listing("ENDPOINTS") == ["/pay requests=1 failures=1 records=3 samples=1"]

    // Its end starts a fresh grace period.
    wait(ended_at + 200ms - Clock.now())
    expect send("a", "LOG a info late") == "OK kept 1"
    wait(ended_at + 1s - Clock.now())
    expect send("a", "LOG a info new") == "OK waiting"
  })
}

test "once the linger is over, the id starts a new request" {
  with_server("--hold 1s --grace 500ms --linger 2s", () => {
    _ = send("a", "LOG a info x")
    wait(5s)
    expect send("a", "END a /pay error 5000") == "OK kept 2"
  })
}

test "an open request that was dropped stays dropped, even if it then fails" {
  with_server("--hold 1s --grace 500ms --budget 1", () => {
    _ = send_many("a", 500, i => "LOG r{i} info x")
    wait(3s)
    var dropped = 0
    while not listing("FIND r{dropped}").is_empty() { dropped += 1 }
    expect send("a", "END r{dropped} /pay error 3000") == "OK dropped"
  })
}

test "a request stays open through a restart and a crash" {
  with_server("--hold 1s --grace 500ms", () => {
    _ = send("a", "LOG a info x")
    send_sigterm()
    start([])
    wait(2s)
    if each(true, false) { scenarios.kill() } else { power_loss() }
    start([])
    expect send("b", "END a /pay ok 2000") == "OK kept 1"
    expect listing("LIST")
      == ["1 id=a reason=shutdown rate=1/1 records=2 failed=false endpoint=/pay ms=2000"]
  })
}

test "on a full server, the earliest open request gives way to a new one" {
  with_server("--hold 1s --grace 500ms --max-requests 2", () => {
    _ = send("a", "LOG a info x")
    wait(1s)
    _ = send("a", "LOG b info x")
    wait(3s)
    expect send("a", "LOG c info x") == "OK waiting"
    expect send("a", "END b /pay ok 3000") == "OK kept 2"
    expect send("a", "LOG a info x") == "ERR busy"
  })
}

test "when an open request's end races a new request for the last place, just one gets it" {
  with_server("--hold 1s --grace 500ms --max-requests 1", () => {
    _ = send("a", "LOG a info x")
    wait(3s)
    lines = ["END a /pay ok 3000", "LOG b info x"]
    replies = simulate(only: [], () => tasks.map_index(2, i => send("service-{i}", lines[i])))
    expect replies == ["OK kept 1", "ERR busy"] or replies == ["ERR busy", "OK waiting"]
  })
}
