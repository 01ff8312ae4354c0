// Reads the lines that clients send. README.md describes them.
must only panic explicitly

import time
import ./filters { Filter, Time }
import ./records { Endpoint, Level, Outcome, Record, RequestId, Status }
import ./sampler { Reason }

pub const max_line_size = 16_384

const commands: List<Text> = [
  "LOG", "END", "STATS", "TOTALS", "ENDPOINTS", "LIST", "FIND", "GET", "SEARCH", "ESTIMATE",
  "BREAKDOWN", "DELETE",
]

// A lookup reads one page or less, straight from the tables. `after` is the first word of the
// previous page's last line.
pub type Lookup =
  | stats
  | totals
  | endpoints(after: Text)
  | list(after: Size)
  | find(RequestId, after: Size)
  | get(number: Size, after: Size)

// A question has filters, and may have to scan the whole archive.
pub data Question { filter: Filter, wanted: Wanted }

pub type Wanted =
  | search(after: Size?)
  | estimate
  | by_endpoint(after: Endpoint?)
  | by_period(length: Duration, after: Moment?)

pub type Line =
  | record(RequestId, Record)
  | lookup(Lookup)
  | question(Question)
  | delete(number: Size)
  | invalid   // a command with the wrong arguments
  | too_long  // a command of over `max_line_size` bytes
  | unknown   // not a command at all

pub fn begins_with_command(line: [u8]) -> Bool {
  (first_word, _) = line.cut(' ')
  commands.any(command => command.bytes == first_word)
}

pub fn parse(line: [u8]) -> Line {
  if not begins_with_command(line) { return :unknown }
  parse_command(line.utf8() else return :invalid) else :invalid
}

fn parse_command(line: Str) -> Line? {
  if line.strip_prefix("LOG ") is some(arguments) { return parse_log(arguments) }

  words = line.split(' ').list()
  match words {
    ["END", id, endpoint, status, ms] => {
      outcome = Outcome {
        endpoint: try Endpoint.of(endpoint),
        status: try Status.from_name(status),
        ms: try parse_size(ms),
      }

      :record(try RequestId.of(id), :end(outcome))
    }
    ["DELETE", number] => :delete(try parse_size(number))
    ["STATS"] => :lookup(:stats)
    ["TOTALS"] => :lookup(:totals)
    ["ENDPOINTS"] => :lookup(:endpoints(""))
    ["ENDPOINTS", after] => :lookup(:endpoints(try Endpoint.of(after)))
    ["LIST"] => :lookup(:list(0))
    ["LIST", after] => :lookup(:list(try parse_size(after)))
    ["FIND", id] => :lookup(:find(try RequestId.of(id), 0))
    ["FIND", id, after] => :lookup(:find(try RequestId.of(id), try parse_size(after)))
    ["GET", number] => :lookup(:get(try parse_size(number), 0))
    ["GET", number, after] => :lookup(:get(try parse_size(number), try parse_size(after)))
    ["SEARCH", ..] => {
      (filter, after) = try parse_filter(words[1..], word => parse_size(word))
      :question(Question { filter, wanted: :search(after) })
    }
    ["ESTIMATE", ..] => {
      (filter, after) = try parse_filter(words[1..], word => Text(word))
      if after is none { :question(Question { filter, wanted: :estimate }) } else { none }
    }
    ["BREAKDOWN", "endpoint", ..] => {
      (filter, after) = try parse_filter(words[2..], word => Endpoint.of(word))
      :question(Question { filter, wanted: :by_endpoint(after) })
    }
    ["BREAKDOWN", period, ..] if period is "minute" | "hour" => {
      (filter, after) = try parse_filter(words[2..], word => parse_moment(word))
      length = if period == "minute" { 1m } else { 1h }
      :question(Question { filter, wanted: :by_period(length, after) })
    }
    else => none
  }
}

// The message is the rest of the line, with its spaces.
fn parse_log(arguments: Str) -> Line? {
  (id, rest) = arguments.cut(' ')
  (level, message) = (try rest).cut(' ')
  :record(try RequestId.of(id), :log(try Level.from_name(level), message else ""))
}

// Also returns the value of any `after=`.
fn parse_filter<After: Owned>(words: [Str], parse_after: fn(Str) -> After?) -> (Filter, After?)? {
  var filter = Filter {}, after: After? = none, names = List<Str>()
  for word in words {
    (name, rest) = word.cut('=')
    value = try rest
    if names.has(name) { return none }
    names.push(name)

    match name {
      "from" => filter.from = try parse_time(value)
      "to" => filter.to = try parse_time(value)
      "endpoint" => filter.endpoint = try Endpoint.of(value)
      "failed" if value is "true" | "false" => filter.failed = value == "true"
      "reason" => filter.reason = try Reason.from_name(value)
      "min_ms" => filter.min_ms = try parse_size(value)
      "after" => after = try parse_after(value)
      else => return none
    }
  }

  (filter, after)
}

fn parse_time(word: Str) -> Time? {
  span = word.strip_prefix("-") else return :at(try parse_moment(word))
  for (suffix, unit) in [("s", 1s), ("m", 1m), ("h", 1h)] {
    if span.strip_suffix(suffix) is some(count) { return :ago(unit * try parse_size(count)) }
  }

  none
}

// `time.parse` takes many forms besides the one that replies use.
fn parse_moment(word: Str) -> Moment? {
  moment = try time.parse(word)
  written = "{moment.round_down(1ms)}"
  if word == written or word == written.replace(".000", "") { moment } else { none }
}

fn parse_size(word: Str) -> Size? { Size.of(try word.parse_digits(10)) }
