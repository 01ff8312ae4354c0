// Goes through the requests that match a filter, as they were at one moment, while the server goes
// on with its other work.
import tasks
import server/store
import ./archive { Archive, Kept, Numbers }
import ./filters { Filter }
import ./state { database }

// Other callers wait while this many requests are read.
const batch_size = 256

// It holds only the archive, or the waiting records and decisions of its moment couldn't be freed.
pub type Scan { archive: Frozen<Archive>, filter: Filter, now: Moment }

pub fn Scan.new(take filter: Filter, now: Moment) -> Scan {
  Scan { archive: Frozen.of(copy database.state().archive), filter, now }
}

// Visits the matches among these numbers, highest first, until `visit` returns false.
pub fn Scan.descend(self, numbers: Numbers, visit: fn(Int, Kept) -> Bool) {
  var end = numbers.end
  while end > numbers.start {
    start = max(end - batch_size, numbers.start)
    for (number, kept) in reverse @read_batch(Numbers { start, end }) {
      if not visit(number, kept) { return }
    }

    end = start
  }
}

pub fn Scan.numbers(self) -> Numbers { @archive.numbers() }

fn Scan.read_batch(self, numbers: Numbers) -> List<(Int, Kept)> {
  if not tasks.yield_now() { fail NoAnswer {} }
  store.read_state(copy @archive, archive => matches_among(archive, numbers, @filter, @now))
}

fn matches_among(
  archive: Archive,
  numbers: Numbers,
  filter: Filter,
  now: Moment,
) -> List<(Int, Kept)> {
  var requests = archive.requests_among(numbers)
  requests.retain(((_, kept)) => filter.matches(kept, now))
  requests
}
