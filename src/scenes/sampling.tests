// Which requests are kept, and why.
import server/scenarios { power_loss, start, wait }
import ./fields { field }
import ./harness { counts, listing, send, send_many, with_server }

with scenarios

// ## Reasons

test "a failed request is kept whole, and survives a power failure" {
  with_server("", () => {
    expect send("a", "LOG r1 debug opening cart\nLOG r2 info other") == "OK waiting\nOK waiting"
    expect send("b", "LOG r1 warn no stock\nEND r1 /cart error 12") == "OK waiting\nOK kept 1"
    expect counts() == "received=4 kept=3 dropped=0 waiting=1 lost=0"

    power_loss()
    start([])
    request = "1 id=r1 reason=error rate=1/1 records=3 failed=true endpoint=/cart ms=12"
    expect listing("GET 1")
      == [request, "1 LOG debug opening cart", "2 LOG warn no stock", "3 END /cart error 12"]
    expect listing("LIST") == [request] and listing("FIND r1") == [request]
    expect listing("FIND r2") == []
    expect send("reader", "GET 2") == "ERR missing"
  })
}

test "a rare endpoint is kept however busy the others are" {
  with_server("--budget 1 --rare 2", () => {
    _ = send_many("flood", 200, i => "END r{i} /busy ok 5")
    for id in ["x", "y"] {
      expect send("a", "END {id} /refund ok 5").starts_with("OK kept")
      expect listing("FIND {id}")[0].contains(" reason=rare rate=1/1 ")
    }

    _ = send("a", "END z /refund ok 5")
    expect listing("FIND z").all(line => line.contains(" reason=ordinary "))
  })
}

test "over the budget, ordinary requests are sampled, and each says its rate" {
  with_server("--budget 1 --rare 0 --slow 200ms", () => {
    replies = send_many("flood", 200, i => "END r{i} /busy ok 5")
    kept = replies.count(reply => reply != "OK dropped")
    expect 10 <= kept < 100
    expect counts() == "received=200 kept={kept} dropped={200 - kept} waiting=0 lost=0"

    // The budget is 10 records for this period, so each further 10 raise the rate by 1.
    for line in listing("LIST 10") {
      index = field(line, "id")?.trim_prefix("r").to_int() else panic("no id")
      expect line.contains(" reason=ordinary rate=1/{index / 10 + 1} ")
    }

    expect send("a", "END s /busy ok 200") == "OK kept {kept + 1}"
    expect listing("FIND s")[0].contains(" reason=slow rate=1/1 ")
    expect send("a", "LOG e error oops\nEND e /busy ok 1") == "OK waiting\nOK kept {kept + 2}"
    expect listing("FIND e")[0].contains(" reason=error rate=1/1 ")
  })
}

test "a request that never ends is decided after the hold, and a late end completes it" {
  with_server("--hold 5s", () => {
    _ = send("a", "LOG hung info started\nLOG crashed error oops")
    wait(4s)
    expect listing("LIST") == []
    wait(2s)
    expect listing("LIST") == [
      "1 id=hung reason=timed_out rate=1/1 records=1 failed=false",
      "2 id=crashed reason=error rate=1/1 records=1 failed=true",
    ]

    expect send("a", "END hung /a error 6000") == "OK kept 1"
    expect listing("FIND hung")
      == ["1 id=hung reason=timed_out rate=1/1 records=2 failed=true endpoint=/a ms=6000"]
  })
}

// ## Limits

test "when memory is full, the oldest request is decided early, and is still whole" {
  with_server("--memory-kb 10", () => {
    text = "x".repeat(3_000)
    expect send("a", "LOG old error {text}") == "OK waiting"
    expect send("a", "LOG new info {text}") == "OK waiting"
    expect send("a", "LOG new info {text}") == "OK waiting"
    expect listing("LIST") == ["1 id=old reason=error rate=1/1 records=1 failed=true"]

    expect send("a", "LOG new info {text}\nEND new /a ok 5") == "OK kept 2\nOK kept 2"
    expect listing("FIND new")
      == ["2 id=new reason=evicted rate=1/1 records=4 failed=false endpoint=/a ms=5"]
  })
}

test "an evicted request that then fails is only kept if it was sampled, or had logged an error" {
  with_server("--budget 1 --memory-kb 4", () => {
    _ = send_many("flood", 200, i => "END r{i} /busy ok 5")
    _ = send_many("a", 60, i => "LOG e{i} {if i == 30 { "error" } else { "info" }} started")

    // Memory holds the last five, and the others have been evicted.
    replies = send_many("a", 60, i => "END e{i} /busy error 5")
    expect replies.count(reply => reply == "OK dropped") > 30
    for i, reply in replies {
      found = listing("FIND e{i}")
      expect found.is_empty() == (reply == "OK dropped")
      if i == 30 or i >= 55 {
        expect found[0].contains(" reason=error rate=1/1 records=2 failed=true ")
      } else {
        expect found.all(line => line.contains(" reason=evicted ") and line.contains("failed=true"))
      }
    }
  })
}

test "with too many requests, new ones are refused and no grace period is cut short" {
  with_server("--max-requests 2 --grace 5s", () => {
    expect send("a", "END r1 /a ok 1\nLOG r2 info x") == "OK kept 1\nOK waiting"
    expect send("a", "END r3 /a error 1") == "ERR busy"
    expect send("a", "LOG r1 info x\nEND r2 /a ok 1") == "OK kept 1\nOK kept 2"
    expect counts() == "received=4 kept=4 dropped=0 waiting=0 lost=0"

    wait(6s)
    expect send("a", "END r3 /a error 1") == "OK kept 3"
  })
}
