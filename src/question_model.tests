// Answers questions in the plainest way, as "Questions" in README.md describes them, from the text
// of `LIST`'s lines. It shares no code with the server, and doesn't split its answers into pages.
import ./scenes/fields { field, time_of, weight }

// Each filter is a name and a value. Times are written in full, so they compare as text.
pub data Model { lines: List<Text>, filters: List<(Text, Text)> }

pub fn Model.search(self) -> List<Text> { @matches().reversed() }

pub fn Model.estimate(self) -> Text { "OK {fields(@matches())}" }

pub fn Model.breakdown(self, by: Str) -> List<Text> {
  groups = @matches().group_by(line => key(line, by))
  groups.keys().sorted().map(name => "{name} {fields(groups[name])}")
}

fn number(line: Str, name: Str) -> Int? { (try field(line, name)).to_int() }

fn key(line: Str, by: Str) -> Text {
  match by {
    "endpoint" => field(line, "endpoint") else "-"
    "minute" => "{time_of(line)[..16]}:00.000Z"
    else => "{time_of(line)[..13]}:00:00.000Z"
  }
}

fn Model.matches(self) -> List<Text> {
  @lines.filter(line => @filters.all(((name, wanted)) => passes(line, name, wanted)))
}

fn passes(line: Str, name: Str, wanted: Text) -> Bool {
  match name {
    "from" => time_of(line) >= wanted
    "to" => time_of(line) < wanted
    "endpoint" => key(line, "endpoint") == wanted
    "min_ms" => number(line, "ms") is some(ms) and wanted.to_int() is some(least) and ms >= least
    else => field(line, name) == wanted
  }
}

fn fields(lines: [Text]) -> Text {
  failures = lines.filter(line => field(line, "failed") == "true").sum(line => weight(line))
  records = lines.sum(line => weight(line) * (number(line, "records") else panic("no records")))
  var text = "requests={lines.sum(line => weight(line))} failures={failures} records={records}"
  text.add(" samples={lines.size}")

  ended = lines.filter_map(line => number(line, "ms").map(ms => (ms, weight(line))))
  total = ended.sum(each => each.1)
  for percent in [50, 95, 99] {
    enough = ended.filter(((ms, _)) => {
      100 * ended.sum(other => if other.0 <= ms { other.1 } else { 0 }) >= percent * total
    })

    if enough.min() is some((ms, _)) {
      text.add(" p{percent}={ms.round_up(10.pow(max("{ms}".size - 3, 0)))}")
    }
  }

  text
}
