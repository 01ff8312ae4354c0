// The tests in this folder are scenes: they run the real main on a simulated network, disk and
// clock. These helpers start the server and talk to it.
import server/scenarios { send_sigterm, wait, write_bytes }
import ../main
import ./fields { first_word, number_of }

// ## Running the server

pub fn with_server(options: Str, scenario: fn()) {
  settings = "--listen 127.0.0.1:8090 {options}".words().map(word => Text(word))
  scenarios.run(main.main, settings: settings, scenario)
}

// Runs a scenario on a server that has kept five requests, of which the last hasn't ended.
pub fn with_five_requests(scenario: fn()) {
  with_server("--rare 0 --budget 1000000 --hold 1s", () => {
    for end in ["a /cart ok 10", "b /cart ok 20", "c /pay error 30", "d /pay ok 1234"] {
      _ = send("a", "END {end}")
      wait(50ms)
    }

    _ = send("a", "LOG e info x")
    wait(2s)
    scenario()
  })
}

// Runs a scenario on a server that has kept four requests, of which the second logged a secret.
pub fn with_secret(scenario: fn()) {
  with_server("--rare 0 --grace 100ms --budget 1000000", () => {
    for line in [
      "END a /cart ok 10",
      "LOG b debug password=hunter2",
      "END b /login error 30",
      "END c /cart ok 20",
      "END d /pay error 40",
    ] {
      _ = send("a", line)
      wait(50ms)
    }

    wait(1s)
    scenario()
  })
}

// Stops the server, and returns its exit code.
pub fn stop() -> Int {
  since = scenarios.checkpoint()
  send_sigterm()
  expect since.exit_codes().size == 1
  since.exit_codes()[0]
}

// ## Sending

// Sends lines on the named connection, which stays open, and returns the replies.
pub fn send(connection: Str, lines: Str) -> Text {
  write_bytes(connection, "{lines}\n", 10s).bytes().utf8_lossy().trim_end()
}

// Sends the lines as one batch, and returns the lines of the replies.
pub fn send_all(connection: Str, lines: [Text]) -> List<Text> {
  send(connection, lines.join("\n")).lines().map(line => Text(line))
}

// The same, with a line for each number from 0 up to `count`.
pub fn send_many(connection: Str, count: Size, line: fn(Int) -> Text) -> List<Text> {
  send_all(connection, List.filled_by(count, i => line(i)))
}

pub fn delete_all(wanted: [Int]) {
  replies = send_all("owner", wanted.map(number => "DELETE {number}"))
  expect replies == List.filled(wanted.size, Text("OK deleted"))
}

// ## Reading

// Returns the fields of `STATS`.
pub fn counts() -> Text {
  send("counter", "STATS").strip_prefix("OK ") else panic("no counts")
}

// Returns the items of one page of a listing.
pub fn page(command: Str) -> List<Text> {
  reply = send_all("reader", [command])
  expect reply[0] == "OK {reply.size - 1}"
  copy reply[1..]
}

// The same, without the requests' times.
pub fn listing(command: Str) -> List<Text> {
  page(command).map(line => Text(line.cut_text(" at=").0))
}

// Returns the items of every page. A question's `after_prefix` is "after=".
pub fn all_pages(command: Str, after_prefix: Str = "") -> List<Text> {
  var items = List<Text>(), next = Text(command)
  loop {
    found = page(next)
    expect found.size <= 100
    items.extend(found)
    if found.size < 100 { return items }
    next = "{command} {after_prefix}{first_word(found[99])}"
  }
}

// Returns the numbers of the requests on a page.
pub fn numbers(command: Str) -> List<Int> { page(command).map(line => number_of(line)) }

pub fn search(filters: Str) -> List<Int> { numbers("SEARCH {filters}".trim()) }

// The numbers that a search gives when they all match.
pub fn down_from(highest: Int, count: Size) -> List<Int> { List.filled_by(count, i => highest - i) }

// Returns the records of the stored requests that have this id.
pub fn stored_records(id: Str) -> List<Text> {
  numbers("FIND {id}").flat_map(number => copy page("GET {number}")[1..])
}
