// Lines, replies and connections, and the lookups that read what was kept.
import time
import server/scenarios { send_sigterm, start, wait, write_bytes }
import ./fields { field, time_of, weight }
import ./harness { counts, listing, numbers, page, send, send_many, with_server }

with scenarios

// ## Lines and connections

test "replies come in order, and a lookup sees the records before it" {
  with_server("", () => {
    expect send("a", "LOG r info x\r\nEND r /a ok 1\nTOTALS\nLOG r loud x\nLOG s info x").lines()
      == [
        "OK waiting",
        "OK kept 1",
        "OK requests=1 failures=0 records=2 samples=1",
        "ERR invalid",
        "OK waiting",
      ]
  })
}

test "a record is answered without waiting for the rest of the next line" {
  with_server("", () => {
    expect write_bytes("a", "LOG r info one\nLOG r in", 1s).bytes() == "OK waiting\n"
    scenarios.close("a")
    expect counts() == "received=1 kept=0 dropped=0 waiting=1 lost=0"
  })
}

test "an invalid line is refused, and one that isn't a command closes the connection" {
  with_server("", () => {
    reply = write_bytes("a", "LOG r1 loud x\nLOG r1 info x\nHELLO\nLOG r1 info y\n", 1s)
    expect reply.bytes() == "ERR invalid\nOK waiting\nERR unknown\n"
    expect reply.is_closed()
    expect counts() == "received=1 kept=0 dropped=0 waiting=1 lost=0"
  })
}

test "an endpoint has at most 256 bytes, and a refused line isn't counted" {
  with_server("", () => {
    expect send("a", "END a {"/".repeat(257)} error 1") == "ERR invalid"
    expect send("a", "END a {"/".repeat(256)} error 1") == "OK kept 1"
    expect counts() == "received=1 kept=1 dropped=0 waiting=0 lost=0"
  })
}

test "what follows a line break in a message is read as a command" {
  with_server("", () => {
    expect send("a", "END r /a error 1") == "OK kept 1"
    expect send("a", "LOG m error Traceback:\nDELETE 1") == "OK waiting\nOK deleted"
  })
}

test "a command that's too long is skipped, and any other such line closes the connection" {
  with_server("", () => {
    longest = "LOG r info ".pad_end(16_384, 'x')
    expect send("a", "{longest}\n{longest}x\nEND r /a ok 1")
      == "OK waiting\nERR too_long\nOK kept 1"

    expect write_bytes("b", "{"x".repeat(20_000)}\nLOG s info x\n", 1s).is_closed()
    expect counts() == "received=2 kept=2 dropped=0 waiting=0 lost=0"
  })
}

test "a connection is closed after ten minutes of silence, or 30 seconds into a line" {
  with_server("", () => {
    expect send("quiet", "LOG r info x") == "OK waiting"
    expect not write_bytes("slow", "LOG s in", 29s).is_closed()
    expect write_bytes("slow", "", 2s).is_closed()
    expect not write_bytes("quiet", "", 9m).is_closed()
    expect write_bytes("quiet", "", 1m).is_closed()
  })
}

// ## Lookups

test "requests and records come in pages of 100" {
  with_server("", () => {
    _ = send_many("a", 101, i => "LOG r0 info {i}")
    _ = send_many("a", 101, i => "END r{i} /a error 1")

    expect listing("LIST").size == 100
    expect numbers("LIST 100") == [101] and field(page("LIST 100")[0], "id") == "r100"
    expect listing("LIST 101") == [] and listing("FIND r0 1") == []
    expect listing("GET 1").last() == "100 LOG info 99"
    expect listing("GET 1 100")[1..] == ["101 LOG info 100", "102 END /a error 1"]
  })
}

test "endpoints, and requests that share an id, come in pages of 100" {
  with_server("--grace 1ms", () => {
    for i in 100..=200 {
      _ = send("a", "END r /{i} error 1")
      wait(2ms)
    }

    expect listing("ENDPOINTS").size == 100 and listing("FIND r").size == 100
    expect listing("ENDPOINTS /199") == ["/200 requests=1 failures=1 records=1 samples=1"]
    expect numbers("FIND r 100") == [101] and field(page("FIND r 100")[0], "id") == "r"
  })
}

test "a request shows when it was decided" {
  with_server("", () => {
    _ = send("a", "LOG r info started")
    wait(10s)
    sent_at = Clock.now()
    _ = send("a", "END r /a ok 1")
    answered_at = Clock.now()
    wait(10s)
    _ = send("a", "LOG r info late")

    [request] = page("LIST") else panic("not just one request")
    expect time.parse(time_of(request)) is some(at) and sent_at <= at <= answered_at
  })
}

test "the totals are the kept requests, weighted by the rates that they show" {
  with_server("--budget 1", () => {
    _ = send_many("flood", 200, i => "END r{i} /busy ok 5")
    _ = send("a", "LOG e info x\nEND e /cart error 1")

    busy = listing("LIST").filter(line => line.contains("/busy"))
    total = busy.sum(line => weight(line))
    expect total > busy.size

    cart = "/cart requests=1 failures=1 records=2 samples=1"
    expect listing("ENDPOINTS")
      == ["/busy requests={total} failures=0 records={total} samples={busy.size}", cart]
    expect listing("ENDPOINTS /busy") == [cart]
    expect send("reader", "TOTALS")
      == "OK requests={total + 1} failures=1 records={total + 2} samples={busy.size + 1}"
  })
}

test "the endpoint `-` is totaled with the requests that haven't ended" {
  with_server("", () => {
    expect send("a", "END a - error 5\nLOG b error x") == "OK kept 1\nOK waiting"
    send_sigterm()
    start([])

    expect listing("ENDPOINTS") == ["- requests=2 failures=2 records=2 samples=2"]
    expect send("reader", "ESTIMATE endpoint=- min_ms=0")
      == "OK requests=1 failures=1 records=1 samples=1 p50=5 p95=5 p99=5"
  })
}
