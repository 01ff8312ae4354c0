// Reads the lines that clients send. README.md describes them.
must not panic

import ./records { Level, Record, RequestId }

pub const max_line_size = 16_384

pub type Query = stats

pub type Line =
  | record(RequestId, Record)
  | query(Query)
  | invalid  // a command with the wrong arguments
  | unknown  // not a command at all

pub fn parse(line: [u8]) -> Line {
  (verb, rest) = line.cut(' ')
  arguments = (rest else []).utf8()
  parsed = match verb.utf8() else "" {
    "LOG" => parse_log(arguments else return :invalid)
    "STATS" => if arguments == "" { Line.query(:stats) } else { none }
    else => return :unknown
  }

  parsed else :invalid
}

fn parse_log(arguments: Str) -> Line? {
  (id, rest) = arguments.cut(' ')
  (level, message) = (try rest).cut(' ')
  :record(try RequestId.of(id), :log(try Level.from_name(level), message else ""))
}
