// Deletes the largest request from the built server, and many small ones at once.
import net
import tasks
import ./harness { check, talk, with_server }

fn main() {
  options = "--rare 0 --grace 100ms"
  with_server("{options} --data largest", "1581M", port => delete_largest_request(port))
  with_server("{options} --data many", "1581M", port => delete_at_once(port, 10_000))
}

fn delete_largest_request(port: net.Port) {
  replies = talk(port, "LOG big info x\n".repeat(200_000) + "END big /a error 1\n")
  check(replies.last() == "OK kept 1", "the request wasn't kept")
  _ = tasks.sleep(1s)
  check(talk(port, "DELETE 1\n") == ["OK deleted"], "the request wasn't deleted")

  // Its records are being swept away meanwhile.
  for _ in 0..10 {
    check(
      talk(port, "GET 1 150000\nSTATS\n")
        == ["ERR missing", "OK received=200001 kept=200001 dropped=0 waiting=0 lost=0"],
      "the request is still there, or the counts have changed",
    )

    _ = tasks.sleep(200ms)
  }
}

// Fifty connections delete all but the first request and the last, and two of them try each one.
fn delete_at_once(port: net.Port, count: Size) {
  _ = talk(port, List.filled_by(count + 2, i => "END r{i} /a error 1\n").join(""))
  replies = tasks
    .map_index(50, caller => {
      talk(port, List.filled_by(count / 25, i => "DELETE {2 + 25 * i + caller / 2}\n").join(""))
    })
    .join([])

  for reply in ["OK deleted", "ERR missing"] {
    check(replies.count(each => each == reply) == count, "a request wasn't deleted just once")
  }

  left = talk(port, "LIST\nSEARCH from=-1h\n", reply_lines: 6)
  check(
    left[1].starts_with("1 ") and left[2].starts_with("{count + 2} "),
    "the wrong ones are left",
  )
  check(left[3..] == ["OK 2", left[2], left[1]], "a search doesn't find them")
}
