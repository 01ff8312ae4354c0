// Reads the lines of a reply, for the tests.

// A listing's item begins with a request's number, a record's position or a group's key.
pub fn first_word(line: Str) -> Text { line.cut(' ').0 }

pub fn number_of(line: Str) -> Int { first_word(line).to_int() else panic("no number") }

// Returns what follows `name=`.
pub fn field(line: Str, name: Str) -> Text? {
  line.cut_text(" {name}=").1.map(rest => first_word(rest))
}

pub fn time_of(line: Str) -> Text { field(line, "at") else panic("no time") }

// A request that was kept at 1/n weighs n.
pub fn weight(line: Str) -> Int {
  field(line, "rate")?.trim_prefix("1/").to_int() else panic("no rate")
}
