expect parse("LOG r1 warn  disk is 90% full ") == :record("r1", :log(:warn, " disk is 90% full "))
expect parse("LOG r1 debug") == :record("r1", :log(:debug, ""))
expect parse("STATS") == :lookup(:stats)

expect parse("END r1 /cart error 12")
  == :record("r1", :end(Outcome { endpoint: "/cart", status: :error, ms: 12 }))

expect parse("FIND r1 7") == :lookup(:find("r1", 7))
expect parse("GET 7 100") == :lookup(:get(7, 100))
expect parse("DELETE 7") == :delete(7)

test "a command with the wrong arguments is invalid" {
  expect parse(each("LOG", "LOG r1", "LOG r1 loud x", "LOG  info x", "LOG é info x", "STATS x"))
    == :invalid
  expect parse(each("END r1 /a ok", "END r1 /a fine 1", "END r1 /a ok -1", "END r1 /a ok 1 2"))
    == :invalid
  expect parse(each("GET", "GET r1", "LIST 99999999999999999999", "FIND")) == :invalid
  expect parse(each("DELETE 7 ", "DELETE +7", "DELETE 99999999999999999999")) == :invalid
}

test "an id has at most 128 bytes, and a message has to be UTF-8" {
  expect parse("LOG {"x".repeat(128)} info café") is :record(_, _)
  expect parse("LOG {"x".repeat(129)} info café") == :invalid
  expect parse(concat(["LOG r1 info ", [0xff]])) == :invalid
}

test "anything else is unknown" {
  expect parse(each("", "log r1 info x", " STATS", "HELLO")) == :unknown
}

fn filter_of(words: Str) -> Filter? {
  if parse("SEARCH {words}") is :question(question) { question.filter } else { none }
}

test "a time is written as in a reply, with or without the milliseconds, or as a time ago" {
  expect filter_of("to=1970-01-01T00:00:01.250Z from=1970-01-01T00:00:01Z")
    == Filter { from: :at(Moment.from_ms(1_000)), to: :at(Moment.from_ms(1_250)) }
  expect filter_of("from=-2h to=-15m") == Filter { from: :ago(2h), to: :ago(15m) }
  expect filter_of("from=-90s to=-0s") == Filter { from: :ago(90s), to: :ago(0s) }
}

test "any other time is invalid" {
  for word in [
    "", "-", "-s", "-5", "--5s", "-+5s", "-1.5h", "-5ms", "-1d", "-1h30m", "2027-01-06",
  ] {
    expect parse("SEARCH from={word}") == :invalid
  }

  for ending in ["59", "59z", "59+00:00", "59.5Z", "59.123456Z", "59.000000Z", "60Z"] {
    expect parse("SEARCH to=2026-12-31T23:59:{ending}") == :invalid
  }
}

test "an endpoint in a filter may contain an equals sign" {
  expect filter_of("endpoint=/a=b=") == Filter { endpoint: "/a=b=" }
}

test "an unknown, repeated or malformed word makes a question invalid" {
  expect parse(
    each("SEARCH ", "SEARCH failed", "SEARCH =1", "SEARCH reason=odd", "SEARCH min_ms=-1")
  ) == :invalid
  expect parse(each("SEARCH after=1 failed=true after=1", "SEARCH after=/a", "SEARCH 3"))
    == :invalid
}

test "a breakdown names its groups first, and `after` has to be a key of that kind" {
  expect parse("BREAKDOWN hour after=1970-01-01T01:00:00.000Z")
    == :question(Question { filter: Filter {}, wanted: :by_period(1h, Moment.epoch() + 1h) })
  expect parse(each("BREAKDOWN failed=true hour", "BREAKDOWN hour minute", "BREAKDOWN endpoint=/a"))
    == :invalid
  expect parse(each("BREAKDOWN hour after=-1h", "BREAKDOWN endpoint after=")) == :invalid
}
