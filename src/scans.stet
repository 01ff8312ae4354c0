// Goes through the requests that match a filter, while the server goes on with its other work.
import error
import tasks
import server/marks
import server/slots
import server/store
import ./archive { Archive, Kept, Numbers }
import ./filters { Filter }
import ./state { database }

// Other callers wait while this many requests are read.
const batch_size = 256

// Without a snapshot, each read is of the archive as it is then.
pub type Scan { filter: Filter, now: Moment, snapshot: Frozen<Archive>? = none }

pub fn Scan.new(take filter: Filter, now: Moment) -> Scan { Scan { filter, now } }

// Leaves out the requests from before this time, too.
pub fn Scan.skip_to(edit self, time: Moment) {
  @filter.from = :at(max(time, @filter.from?.as_of(@now) else time))
}

// Visits the matches with numbers below `below`, highest first, until `visit` returns false. Each
// is judged as it's reached, so no snapshot is held, and any number of these may be under way.
pub fn Scan.visit_highest_first(self, below: Size?, visit: fn(Int, Kept) -> Bool) {
  var left: Int = below else Int.max_value()
  while @take_last_run(edit left) is some(run) {
    var end = run.end
    while end > run.start {
      start = max(end - batch_size, run.start)
      for (number, kept) in reverse @read_batch(Numbers { start, end }) {
        if not visit(number, kept) { return }
      }

      end = start
    }
  }
}

// Visits the matches as they were at one moment. The last run comes first, but each is read from
// its earliest request on. If `visit` returns false, the rest of that run is skipped.
pub fn Scan.visit_at_one_moment(self, visit: fn(Kept) -> Bool) {
  take_turn(queue_for(@requests_to_read()), () => {
    scan = Scan { ..self, snapshot: current_archive() }
    var left = Int.max_value()
    while scan.take_last_run(edit left) is some(run) {
      for start in run.start..run.end by batch_size {
        batch = scan.read_batch(Numbers { start, end: min(start + batch_size, run.end) })
        if not batch.all(((_, kept)) => visit(kept)) { break }
      }
    }
  })
}

// A snapshot and its tallies take memory, so each queue runs one scan at a time, and
// `Tuning.memory_needed` allows for all three. A short stretch never waits for a long one.
table queue_for(requests: Int) -> Str {
  ..=100_000   => "short"
  ..=3_000_000 => "medium"
  else         => "long"
}

fn Scan.requests_to_read(self) -> Int {
  var count = 0, left = Int.max_value()
  while @take_last_run(edit left) is some(run) { count += max(run.end - run.start, 0) }
  count
}

// Finds the last run below `left`, moves `left` down past it, and returns the part of it that's
// within the filter's times.
fn Scan.take_last_run(self, edit left: Int) -> Numbers? {
  (start, within) = try @read(archive => {
    run = archive.last_run(left) else return none
    (run.start, archive.between(run, @filter.from?.as_of(@now), @filter.to?.as_of(@now)))
  })

  left = start
  within
}

fn Scan.read_batch(self, numbers: Numbers) -> List<(Int, Kept)> {
  @read(archive => matches_among(archive, numbers, @filter, @now))
}

fn Scan.read<T: Copy + Owned>(self, f: pure fn(Archive) -> T allowing marks.Rows) -> T {
  if @snapshot is some(snapshot) {
    let_others_run()
    return store.read_state(copy snapshot, f)
  }

  // However many scans are under way, just one of these competes with the records for time.
  take_turn("read", () => {
    let_others_run()
    store.read_state(current_archive(), f)
  })
}

fn take_turn<T, E>(queue: Str, f: fn() -> T fails E) -> T {
  slots.run_when_free(queue, () => 1, forever, f) else fail canceled()
}

// This has only the archive, or the waiting records and decisions of its moment couldn't be freed.
fn current_archive() -> Frozen<Archive> { Frozen.of(copy database.state().archive) }

fn let_others_run() {
  if not tasks.yield_now() { fail canceled() }
}

fn canceled() -> error.Error { error.new(503, "the server is stopping") }

fn matches_among(
  archive: Archive,
  numbers: Numbers,
  filter: Filter,
  now: Moment,
) -> List<(Int, Kept)> {
  // It has just the stored requests among these numbers that match.
  claim every (number, kept) in result {
    numbers.start <= number < numbers.end
      and archive.request(number) == kept
      and filter.matches(kept, now)
  }

  claim every number in numbers.start..numbers.end {
    if archive.request(number) is some(kept) and filter.matches(kept, now) {
      result.has((number, kept))
    }
  }

  var requests = archive.requests_among(numbers)
  requests.retain(((_, kept)) => filter.matches(kept, now))
  requests
}
