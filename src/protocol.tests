expect parse("LOG r1 warn  disk is 90% full ") == :record("r1", :log(:warn, " disk is 90% full "))
expect parse("LOG r1 debug") == :record("r1", :log(:debug, ""))
expect parse("STATS") == :query(:stats)

expect parse("END r1 /cart error 12")
  == :record("r1", :end(Outcome { endpoint: "/cart", status: :error, ms: 12 }))

expect parse("FIND r1 7") == :query(:find("r1", 7))
expect parse("GET 7 100") == :query(:get(7, 100))

test "a command with the wrong arguments is invalid" {
  expect parse(each("LOG", "LOG r1", "LOG r1 loud x", "LOG  info x", "LOG é info x", "STATS x"))
    == :invalid
  expect parse(each("END r1 /a ok", "END r1 /a fine 1", "END r1 /a ok -1", "END r1 /a ok 1 2"))
    == :invalid
  expect parse(each("GET", "GET r1", "LIST 99999999999999999999", "FIND")) == :invalid
}

test "an id has at most 128 bytes, and a message has to be UTF-8" {
  expect parse("LOG {"x".repeat(128)} info café") is :record(_, _)
  expect parse("LOG {"x".repeat(129)} info café") == :invalid
  expect parse(concat(["LOG r1 info ", [0xff]])) == :invalid
}

test "anything else is unknown" {
  expect parse(each("", "log r1 info x", " STATS", "HELLO")) == :unknown
}
