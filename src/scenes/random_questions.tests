// Asks random questions about random traffic, and compares the answers with the model's.
import random
import server/scenarios { wait }
import ../question_model { Model }
import ./fields { field, number_of }
import ./harness { all_pages, counts, delete_all, send, send_all, with_server }

with scenarios

test "the answers agree with the model, and the questions change nothing" {
  set_time_limit(120s)
  var rng = random.new(each(0..4))
  has_deletions = each(false, true)
  with_server("--budget 2 --rare 1 --retention 4h", () => {
    send_random_traffic(edit rng)
    scenarios.main_host().set_clock_speed(0)
    wait(1s)  // for housekeeping to finish
    (stored, stats) = (all_pages("LIST"), counts())
    lines = if has_deletions { delete_at_random(edit rng, stored) } else { stored }

    // There's more than a page of each.
    expect ["endpoint", "minute"].all(by => Model { lines, filters: [] }.breakdown(by).size > 100)

    for round in 0..12 {
      model = Model {
        lines,
        filters: if round == 0 { [] } else { random_filters(edit rng, stored) },
      }

      words = model.filters.map(((name, value)) => " {name}={value}").join("")
      expect all_pages("SEARCH{words}", "after=") == model.search()
      expect send("reader", "ESTIMATE{words}") == model.estimate()
      for by in ["endpoint", "minute", "hour"] {
        expect all_pages("BREAKDOWN {by}{words}", "after=") == model.breakdown(by)
      }
    }

    expect send("reader", "ESTIMATE").starts_with(send("reader", "TOTALS") + " p50=")
    expect all_pages("LIST") == lines and counts() == stats
  })
}

// Sends bursts of requests, some of which are sampled, hang or get late records. Between them, the
// clock goes on by up to three minutes, or now and then back by up to half an hour.
fn send_random_traffic(edit rng: random.Rng) {
  for burst in 0..250 {
    var lines = List<Text>()
    for _ in 0..if burst % 50 == 49 { 200 } else { 1 + rng.below(3) } {
      id = "r{rng.below(2_000)}"
      status = if rng.below(3) == 0 { "error" } else { "ok" }
      endpoint = ["-", "/a=b", "/B", "/{rng.below(400)}", "/{rng.below(400)}"][rng.below(5)]
      ms = rng.below(10.pow(1 + rng.below(6)))
      lines.push(
        if rng.below(6) == 0 { "LOG {id} info x" } else { "END {id} {endpoint} {status} {ms}" }
      )
    }

    _ = send_all("service", lines)
    scenarios.move_clock(if rng.below(40) == 0 { rng.below(30) * -1m } else { rng.below(180) * 1s })
  }
}

fn random_filters(edit rng: random.Rng, lines: [Text]) -> List<(Text, Text)> {
  var filters = List<(Text, Text)>()
  for (name, shown_as) in [
    ("from", "at"),
    ("to", "at"),
    ("endpoint", "endpoint"),
    ("failed", "failed"),
    ("reason", "reason"),
    ("min_ms", "ms"),
  ] {
    odds = if shown_as == "at" { 2 } else { 5 }
    value = field(lines[rng.below(lines.size)], shown_as)
    if rng.below(odds) == 0 and value is some(text) { filters.push((name, text)) }
  }

  rng.shuffle(edit filters)
  filters
}

// Deletes a long stretch of the requests, and a tenth of the others. Returns the lines that are
// left.
fn delete_at_random(edit rng: random.Rng, lines: [Text]) -> List<Text> {
  first = rng.below(lines.size)
  var left = List<Text>(), deleted = List<Int>()
  for i, line in lines {
    if first <= i < first + 40 or rng.below(10) == 0 {
      deleted.push(number_of(line))
    } else {
      left.push(line)
    }
  }

  rng.shuffle(edit deleted)
  delete_all(deleted)
  left
}
