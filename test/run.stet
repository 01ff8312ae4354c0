// Tries the built server at its real sizes, on real sockets and a real disk.
import codec
import net
import tasks
import ./harness { check, check_refuses, field, talk, with_server }

// The least memory that the server accepts with its default limits.
const default_memory: Setting = "1581M"

fn main() {
  // With small limits, most of the memory goes to the store's own buffers.
  tiny = "--data tiny --grace 1h --hold 1h --memory-kb 1024 --max-requests 45000"
  check_refuses(tiny, "277M")
  with_server(tiny, "278M", port => fill_every_limit(port, 1_024, 45_000))

  roomy = "--data roomy --grace 1h --hold 1h --memory-kb 8192 --max-requests 12000"
  check_refuses(roomy, "342M")
  with_server(roomy, "343M", port => fill_every_limit(port, 8_192, 12_000))

  check_refuses("", "1580M")
  with_server("", default_memory, port => many_services(port))
  with_server("", default_memory, port => largest_request(port))
  with_server("", default_memory, port => fill_with_failures(port))
  with_server("", default_memory, port => {
    stats = talk(port, "STATS\n")[0]
    check(field(stats, "waiting") == 0 and field(stats, "lost") == 0, "a shutdown lost records")
    check(talk(port, "FIND open-99999\n")[0] == "OK 1", "a shutdown lost a failure")
  })

  // With these limits, the decisions can't borrow the room that's meant for a large request.
  small = "--data small --grace 1h --memory-kb 1024 --max-requests 150000"
  check_refuses(small, "337M")
  with_server(small, "338M", port => fill_with_decisions(port, 150_000))

  hung = "--data hung --grace 1ms --memory-kb 1024 --max-requests 150000"
  with_server(hung, "338M", port => overfill_with_open_requests(port, 150_000))
}

// Twenty services stream 20,000 requests of five records, and one in a hundred fails.
fn many_services(port: net.Port) {
  _ = tasks.map_index(20, service => {
    var lines = ""
    for i in 0..1_000 {
      status = if i % 100 == 0 { "error" } else { "ok" }
      lines.add("LOG s{service}-{i} debug something happened\n".repeat(4))
      lines.add("END s{service}-{i} /shop {status} 5\n")
    }

    replies = talk(port, lines)
    for i in 0..1_000 by 100 {
      check(replies[5 * i + 4].starts_with("OK kept"), "a failure was dropped")
    }
  })

  [stats, totals] = talk(port, "STATS\nTOTALS\n") else panic("no totals")
  check(field(stats, "received") == 100_000, "the wrong number was received")
  check(field(stats, "kept") + field(stats, "dropped") == 100_000, "the counts don't add up")
  check(field(totals, "failures") == 200, "the failures weren't counted exactly")

  // The standard deviation is under 400.
  check(17_000 < field(totals, "requests") < 23_000, "the estimate is far off")
}

// One request of the longest lines outgrows all of the memory for waiting records.
fn largest_request(port: net.Port) {
  line = "LOG big error ".pad_end(16_384, 'x')
  replies = talk(port, "{line}\n".repeat(4_500))
  check(replies[0] == "OK waiting", "the request didn't wait")
  number = replies[4_499].strip_prefix("OK kept ") else panic("the request wasn't kept")

  page = talk(port, "GET {number} 4400\n", reply_lines: 102)
  check(field(page[1], "records") == 4_500, "the request isn't whole")
  check(page[101] == "4500 {line.replace("big ", "")}", "the last record is wrong")
}

// More requests are opened than memory holds, and the rest are still waiting at the shutdown.
fn fill_with_failures(port: net.Port) {
  _ = talk(port, List.filled_by(100_000, i => "LOG open-{i} error oops\n").join(""))
  check(0 < field(talk(port, "STATS\n")[0], "waiting") < 100_000, "memory isn't bounded")
}

// The ids are of the longest size, and differ early, since the store shares what keys begin with.
fn fill_with_decisions(port: net.Port, count: Size) {
  padding = "x".repeat(122)
  lines = List.filled_by(count, i => "END {i.zero_pad(6)}{padding} /a ok 1\n")
  check(talk(port, lines.join("")).all(reply => reply.starts_with("OK ")), "a request was refused")
  check(talk(port, "END extra /a ok 1\n")[0] == "ERR busy", "requests aren't bounded")
}

// The requests have the longest ids, and are evicted. There are 20,000 too many, which give way.
fn overfill_with_open_requests(port: net.Port, max_requests: Size) {
  ids = List.filled_by(max_requests + 20_000, _ => random_word(128))
  replies = talk(port, ids.map(id => "LOG {id} error hung\n").join(""))
  check(replies.all(reply => reply == "OK waiting"), "a request was refused")

  late = talk(port, "LOG {ids[20_000]} info x\nLOG {ids[19_999]} info x\n")
  check(late == ["OK kept 20001", "OK waiting"], "the wrong requests gave way")
}

// The decisions, the endpoints and the archive's buffers are all full when the largest request has
// to be saved and read.
fn fill_every_limit(port: net.Port, memory_kb: Size, max_requests: Size) {
  fill_archive(port, max_requests - 1)

  lines = List.filled_by(memory_kb / 16 + 100, _ => "LOG big error {random_word(16_370)}\n")
  replies = talk(port, lines.join(""))
  check(replies.all(reply => reply.starts_with("OK ")), "a record was refused")
  check(replies[lines.size - 1] == "OK kept {max_requests}", "the request wasn't kept")

  page = talk(port, "GET {max_requests}\n", reply_lines: 102)
  check(field(page[1], "records") == lines.size, "the request isn't whole")
}

// The ids and endpoints are of the longest size, and random, so the store can't compress them.
fn fill_archive(port: net.Port, count: Size) {
  lines = List.filled_by(count, _ => "END {random_word(128)} {random_word(256)} error 1\n")
  replies = talk(port, lines.join(""))
  check(replies.all(reply => reply.starts_with("OK kept ")), "a failure wasn't kept")
}

fn random_word(size: Size) -> Text { codec.hex(Random.bytes(size / 2)) }
