// Reads the lines that clients send. README.md describes them.
must only panic explicitly

import ./records { Endpoint, Level, Outcome, Record, RequestId, Status }

pub const max_line_size = 16_384

const commands: List<Text> = ["LOG", "END", "STATS", "TOTALS", "ENDPOINTS", "LIST", "FIND", "GET"]

// A listing comes in pages, and `after` is the first word of the previous page's last line.
pub type Query =
  | stats
  | totals
  | endpoints(after: Text)
  | list(after: Size)
  | find(RequestId, after: Size)
  | get(number: Size, after: Size)

pub type Line =
  | record(RequestId, Record)
  | query(Query)
  | invalid   // a command with the wrong arguments
  | too_long  // a command of over `max_line_size` bytes
  | unknown   // not a command at all

pub fn begins_with_command(line: [u8]) -> Bool {
  (first_word, _) = line.cut(' ')
  commands.any(command => command.bytes == first_word)
}

pub fn parse(line: [u8]) -> Line {
  if not begins_with_command(line) { return :unknown }
  parse_command(line.utf8() else return :invalid) else :invalid
}

fn parse_command(line: Str) -> Line? {
  if line.strip_prefix("LOG ") is some(arguments) { return parse_log(arguments) }

  match line.split(' ').list() {
    ["END", id, endpoint, status, ms] => {
      outcome = Outcome {
        endpoint: try Endpoint.of(endpoint),
        status: try Status.from_name(status),
        ms: try parse_size(ms),
      }

      :record(try RequestId.of(id), :end(outcome))
    }
    ["STATS"] => :query(:stats)
    ["TOTALS"] => :query(:totals)
    ["ENDPOINTS"] => :query(:endpoints(""))
    ["ENDPOINTS", after] => :query(:endpoints(try Endpoint.of(after)))
    ["LIST"] => :query(:list(0))
    ["LIST", after] => :query(:list(try parse_size(after)))
    ["FIND", id] => :query(:find(try RequestId.of(id), 0))
    ["FIND", id, after] => :query(:find(try RequestId.of(id), try parse_size(after)))
    ["GET", number] => :query(:get(try parse_size(number), 0))
    ["GET", number, after] => :query(:get(try parse_size(number), try parse_size(after)))
    else => none
  }
}

// The message is the rest of the line, with its spaces.
fn parse_log(arguments: Str) -> Line? {
  (id, rest) = arguments.cut(' ')
  (level, message) = (try rest).cut(' ')
  :record(try RequestId.of(id), :log(try Level.from_name(level), message else ""))
}

fn parse_size(word: Str) -> Size? { Size.of(try word.parse_digits(10)) }
