import ./records { Outcome }

fn Archive.keep_all(edit self, rate: Int, records: List<Record>) -> Int {
  var summary = Summary {}
  for record in records { summary.add(record) }
  sample = Sample { reason: :ordinary, rate }
  @keep(Kept { id: "r", decided_at: Moment.epoch(), sample, summary }, records)
}

const note = Record.log(:info, "note")
const success = Record.end(Outcome { endpoint: "/a", status: :ok, ms: 1 })
const failure = Record.end(Outcome { endpoint: "/a", status: :error, ms: 1 })

test "each request counts as many times as its rate" {
  var archive = Archive()
  _ = archive.keep_all(10, [note, success])
  _ = archive.keep_all(1, [failure])

  expected = Estimate { requests: 11, failures: 1, records: 21, samples: 2 }
  expect archive.total == expected and archive.endpoints("", 9) == [("/a", expected)]
  expect archive.endpoints("/a", 9) == []
}

test "a late end moves a request's weight to its endpoint" {
  var archive = Archive()
  number = archive.keep_all(10, [note])
  expect archive.endpoints("", 9) == [("-", Estimate { requests: 10, records: 10, samples: 1 })]

  archive.append(number, failure)
  expected = Estimate { requests: 10, failures: 10, records: 20, samples: 1 }
  expect archive.total == expected and archive.endpoints("", 9) == [("/a", expected)]
}
