// Writes the replies to records, lookups and questions.
import error
import ./archive { Kept }
import ./collector { Receipt }
import ./estimates { Estimate }
import ./groups { Group }
import ./protocol { Lookup, Question }
import ./questions
import ./records { Record }
import ./scans { Scan }
import ./state { State }
import ./tallies { Tally }

const page_size = 100

pub fn to_record(receipt: Receipt) -> Text {
  match receipt {
    :waiting => "OK waiting\n"
    :decided(:kept(number) | :deleted(number)) => "OK kept {number}\n"
    :decided(:dropped) => "OK dropped\n"
    :busy => "ERR busy\n"
  }
}

pub fn to_failed_change(failure: error.Error) -> Text {
  if failure.had_no_effect() { "ERR down\n" } else { "ERR unsure\n" }
}

// A page of records can be large. It's held as rows, as lines and as the reply.
pub fn memory_for(lookup: Lookup) -> Int {
  if lookup is :get(_, _) { 3 * page_size * protocol.max_line_size } else { 0 }
}

pub fn to_lookup(state: State, lookup: Lookup) -> Text {
  match lookup {
    :stats => stats(state)
    :totals => "OK {estimate_fields(state.archive.total)}\n"
    :endpoints(after) => {
      page = state.archive.endpoints(after, page_size)
      listing(page.map(((endpoint, estimate)) => "{endpoint} {estimate_fields(estimate)}"))
    }
    :list(after) => request_listing(state.archive.list(after, page_size))
    :find(id, after) => request_listing(state.archive.find(id, after, page_size))
    :get(number, after) => {
      kept = state.archive.get(number) else return "ERR missing\n"
      var lines: List<Text> = [request_line(number, kept)]
      for (position, record) in state.archive.records_of(number, after, page_size) {
        lines.push(record_line(position, record))
      }

      listing(lines)
    }
  }
}

pub fn to_question(question: Question, now: Moment) -> Text {
  scan = Scan(question.filter, now)
  match question.wanted {
    :search(after) => request_listing(questions.search(scan, after, page_size))
    :estimate => "OK {tally_fields(questions.estimate(scan))}\n"
    :by_endpoint(after) => group_listing(questions.by_endpoint(scan, after, page_size))
    :by_period(length, after) => group_listing(questions.by_period(scan, length, after, page_size))
  }
}

fn stats(state: State) -> Text {
  counts = state.counts
  "OK received={counts.received} kept={counts.kept} dropped={counts.dropped}"
    + " waiting={counts.waiting} lost={counts.lost}\n"
}

fn estimate_fields(estimate: Estimate) -> Text {
  "requests={estimate.requests} failures={estimate.failures} records={estimate.records}"
    + " samples={estimate.samples}"
}

fn tally_fields(tally: Tally) -> Text {
  var fields = estimate_fields(tally.estimate)
  for percent in [50, 95, 99] {
    if tally.durations.percentile(percent) is some(ms) { fields.add(" p{percent}={ms}") }
  }

  fields
}

fn listing(lines: [Text]) -> Text {
  var reply = "OK {lines.size}\n"
  for line in lines { reply.add("{line}\n") }
  reply
}

fn group_listing<K: Owned + Shown>(page: [Group<K>]) -> Text {
  listing(page.map(group => "{group.key} {tally_fields(group.tally)}"))
}

fn request_listing(requests: [(Int, Kept)]) -> Text {
  listing(requests.map(((number, kept)) => request_line(number, kept)))
}

fn request_line(number: Int, kept: Kept) -> Text {
  summary = kept.summary
  var line = "{number} id={kept.id} reason={kept.sample.reason.name} rate=1/{kept.sample.rate}"
  line.add(" records={summary.records} failed={summary.has_failed}")
  if summary.outcome is some(outcome) { line.add(" endpoint={outcome.endpoint} ms={outcome.ms}") }
  line + " at={kept.decided_at}"
}

fn record_line(position: Int, record: Record) -> Text {
  match record {
    :log(level, message) => "{position} LOG {level.name} {message}"
    :end(outcome) => "{position} END {outcome.endpoint} {outcome.status.name} {outcome.ms}"
  }
}
