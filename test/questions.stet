// Asks the built server about a large archive, in the least memory that it accepts.
import net
import tasks
import ./harness { check, exchange, field, talk, with_server }

fn main() {
  options = "--grace 1h --memory-kb 1024 --max-requests 150000"
  with_server(options, "338M", port => ask_during_traffic(port, 120_000))
}

// Many readers ask the most costly questions at once, while a service goes on sending records.
fn ask_during_traffic(port: net.Port, count: Size) {
  // Each of 100 endpoints has durations of every power of ten.
  lines = List.filled_by(count, i => "END r{i} /{i % 100} error {10.pow(i / 100 % 17)}\n")
  check(talk(port, lines.join("")).all(reply => reply.starts_with("OK kept ")), "one wasn't kept")
  (_, last_time) = talk(port, "GET {count}\n", reply_lines: 3)[1].cut_text(" at=")

  service = net.connect("127.0.0.1", port)
  (breakdowns, _, short_at) = tasks.cancel_when(
    () => tasks.all(
      () => tasks.map_index(30, _ => check_one_moment(port)),
      () => tasks.map_index(30, _ => talk(port, "SEARCH endpoint=/none\n")),
      () => check_short_questions(port, last_time else panic("a request has no time")),
    ),
    () => keep_sending(service, "LOG r0 info late\nLOG r{count - 1} info late\n".repeat(50)),
  )

  check(breakdowns.count(each => each.at > short_at) > 10, "a short question waited for long ones")
  check(Set.of(breakdowns.map(each => each.records)).size > 10, "records waited for the questions")
}

fn keep_sending(socket: net.Conn, lines: Str) {
  loop {
    replies = exchange(socket, lines, lines.count("\n")) catch _ {
      return check(tasks.is_canceled(), "the service's connection broke")
    }

    check(replies.all(reply => reply.starts_with("OK kept ")), "a record was refused")
  }
}

data Answered { at: MonotonicTime, records: Int }

// The first request and the last are read far apart. They get late records in turn, so at any one
// moment the first endpoint has as many as the last, or one more.
fn check_one_moment(port: net.Port) -> Answered {
  page = talk(port, "BREAKDOWN endpoint\n", reply_lines: 101)
  records = field(page[1], "records")
  check(records - field(page[100], "records") is 0 | 1, "a breakdown isn't of one moment")
  check(field(page[100], "p99") == 10.pow(16), "a percentile is wrong")
  Answered { at: Clock.monotonic(), records }
}

// A new connection sends a record too. Returns when they had been answered.
fn check_short_questions(port: net.Port, from: Str) -> MonotonicTime {
  _ = tasks.sleep(200ms)  // The long questions are all waiting by then.
  replies = talk(port, "LOG new info x\nESTIMATE from={from}\nSEARCH\n", reply_lines: 103)
  check(replies[0] == "OK waiting", "a record was refused")
  check(field(replies[1], "samples") > 0 and replies[2] == "OK 100", "a short question went wrong")
  Clock.monotonic()
}
