// These tests run the real main on a simulated network, disk and clock.
import server/scenarios { power_loss, start, write_bytes }

with scenarios

fn with_server(options: Str, scenario: fn()) {
  settings = "--listen 127.0.0.1:8090 {options}".words().map(word => Text(word))
  scenarios.run(main, settings: settings, scenario)
}

// Sends lines on the named connection, which stays open, and returns the replies.
fn send(connection: Str, lines: Str) -> Text {
  write_bytes(connection, "{lines}\n", 10s).bytes().utf8_lossy().trim_end()
}

fn counts() -> Text { send("counter", "STATS").words().list()[1..6].join(" ") }

test "records wait, and those that a crash loses are counted as dropped" {
  with_server("", () => {
    expect send("a", "LOG r1 info one\nLOG r1 debug two") == "OK waiting\nOK waiting"
    expect send("b", "STATS").starts_with("OK received=2 kept=0 dropped=0 waiting=2 lost=0")

    power_loss()
    start([])
    expect counts() == "received=2 kept=0 dropped=2 waiting=0 lost=2"
  })
}

test "an invalid line is refused, and one that isn't a command closes the connection" {
  with_server("", () => {
    reply = write_bytes("a", "LOG r1 loud x\nLOG r1 info x\nHELLO\nLOG r1 info y\n", 1s)
    expect reply.bytes() == "ERR invalid\nOK waiting\nERR unknown\n"
    expect reply.is_closed()
    expect counts() == "received=1 kept=0 dropped=0 waiting=1 lost=0"
  })
}
