import ./records { Outcome }

fn Archive.keep_all(edit self, rate: Int, records: List<Record>) -> Int {
  var summary = Summary {}
  for record in records { summary.add(record) }
  sample = Sample { reason: :ordinary, rate }
  @keep(Kept { id: "r", decided_at: Moment.epoch(), sample, summary }, records)
}

const note = Record.log(:info, "note")
const success = Record.end(Outcome { endpoint: "/a", status: :ok, ms: 1 })
const failure = Record.end(Outcome { endpoint: "/a", status: :error, ms: 1 })

test "each request counts as many times as its rate" {
  var archive = Archive()
  _ = archive.keep_all(10, [note, success])
  _ = archive.keep_all(1, [failure])

  expected = Estimate { requests: 11, failures: 1, records: 21, samples: 2 }
  expect archive.total == expected and archive.endpoints("", 9) == [("/a", expected)]
  expect archive.endpoints("/a", 9) == []
}

test "a late end moves a request's weight to its endpoint" {
  var archive = Archive()
  number = archive.keep_all(10, [note])
  expect archive.endpoints("", 9) == [("-", Estimate { requests: 10, records: 10, samples: 1 })]

  archive.append(number, failure)
  expected = Estimate { requests: 10, failures: 10, records: 20, samples: 1 }
  expect archive.total == expected and archive.endpoints("", 9) == [("/a", expected)]
}

test "a deleted request leaves the totals at once, and its number isn't given again" {
  var archive = Archive()
  _ = archive.keep_all(1, [failure])
  _ = archive.keep_all(10, [note])

  expect archive.delete(2)?.sample.rate == 10
  expect [0, 2, 3].all(number => archive.delete(number) is none)
  expected = Estimate { requests: 1, failures: 1, records: 1, samples: 1 }
  expect archive.total == expected and archive.endpoints("", 9) == [("/a", expected)]
  expect archive.keep_all(1, [note]) == 3
}

test "deleted requests' records go in batches, and no others go with them" {
  var archive = Archive()
  for size in [4, 2, 3, 1, 2] { _ = archive.keep_all(1, List.filled(size, note)) }
  for number in [4, 1, 3] { _ = archive.delete(number) }

  limit = each(1..10)
  var batches = 0
  while archive.sweep(limit) {
    batches += 1
    expect archive.removed_records() <= batches * limit
  }

  expect archive.removed_records() == 8 and archive.record_count() == 4
  expect archive.unswept.size() == 0
  expect [2, 5].all(number => archive.records_of(number, 0, 9).size == 2)
}

fn Archive.keep_at(edit self, seconds: [Int]) {
  for second in seconds {
    sample = Sample { reason: :ordinary, rate: 1 }
    summary = Summary { records: 1 }
    _ = @keep(Kept { id: "r", decided_at: Moment.from_seconds(second), sample, summary }, [note])
  }
}

// The first number of each run, from the last run back.
fn Archive.run_starts(self) -> List<Int> {
  var starts = List<Int>(), below = Int.max_value()
  while @last_run(below) is some(run) {
    starts.push(run.start)
    below = run.start
  }

  starts
}

test "a run starts wherever the time goes back, and its setback expires with its first request" {
  var archive = Archive()
  archive.keep_at([5, 5, 9, 2, 1, 1, 7])
  expect archive.run_starts() == [5, 4, 1]

  for number in 1..=5 { _ = archive.expire(number, 9) }
  expect archive.run_starts() == [6] and archive.setbacks.size() == 0
}

test "a survey finds the runs in what an earlier version stored" (times: List<u8>, expired: u8) {
  var archive = Archive()
  archive.keep_at(times.map(time => Int(time)))
  for number in 1..=min(times.size, expired % 8) { _ = archive.expire(number, 9) }

  var upgraded = Archive {
    ..copy archive,
    setbacks: store.Table(),
    surveyed_through: 0,
    surveyed_time: Moment.epoch(),
  }

  while upgraded.survey(3) {}
  archive.keep_at([100, 50])
  upgraded.keep_at([100, 50])
  expect upgraded.run_starts() == archive.run_starts()
}

test "a stretch of a run has every request from its first moment, and none from its last" {
  var archive = Archive()
  archive.keep_at([1, 3, 3, 3, 5, 5, 7])
  run = Numbers { start: 1, end: 8 }

  expect archive.between(run, none, none) == run
  expect archive.between(run, Moment.from_seconds(3), Moment.from_seconds(5))
    == Numbers { start: 2, end: 5 }
  expect archive.between(run, Moment.from_seconds(8), none) == Numbers { start: 8, end: 8 }
  expect archive.between(run, none, Moment.from_seconds(1)) == Numbers { start: 1, end: 1 }
}

// The numbers of the requests that the runs give for a stretch of time, highest first.
fn Archive.numbers_between(self, from: Moment, to: Moment) -> List<Int> {
  var numbers = List<Int>(), below = Int.max_value()
  while @last_run(below) is some(run) {
    for (number, _) in reverse @requests_among(@between(run, from, to)) { numbers.push(number) }
    below = run.start
  }

  numbers
}

test "whichever requests are deleted, a stretch of time has just the others that are within it" {
  times = [1, 3, 3, 5, 2, 4, 6]
  var archive = Archive(), left = List<Int>()
  archive.keep_at(times)
  for number in reverse 1..=times.size {
    if each(true, false) { _ = archive.delete(number) } else { left.push(number) }
  }

  // Expiry may have passed the gaps that they've left, from any number on.
  for number in each(1, 2, 4)..=times.size {
    if archive.get(number) is none { _ = archive.expire(number, 9) }
  }

  for from in 0..8 {
    for to in 0..8 {
      expect archive.numbers_between(Moment.from_seconds(from), Moment.from_seconds(to))
        == left.filter(number => from <= times[number - 1] < to)
    }
  }
}

test "in whatever order numbers expire, their holes join up, and go once the earliest has" {
  var archive = Archive(), left: List<Int> = [2, 3, 4, 5]
  archive.keep_at([9, 1, 2, 1, 2, 3])
  while not left.is_empty() { _ = archive.expire(left.remove(each(0..left.size)), 9) }
  expect archive.holes.all().to_list() == [(2, 6)] and archive.record_count() == 2
  expect archive.run_starts() == [6, 1] and archive.next_unexpired(each(2..=6)) == 6

  _ = archive.expire(1, 9)
  expect archive.first_number == 6 and archive.holes.size() == 0 and archive.setbacks.size() == 0
}
