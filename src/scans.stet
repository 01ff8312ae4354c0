// Goes through the requests that match a filter, as they were at one moment, while the server goes
// on with its other work.
import tasks
import server/store
import ./archive { Archive, Kept, Numbers }
import ./filters { Filter }
import ./state { database }

// Other callers wait while this many requests are read.
const batch_size = 256

// It holds only the archive, or the waiting records and decisions of its moment couldn't be freed.
pub type Scan { archive: Frozen<Archive>, filter: Filter, now: Moment }

pub fn Scan.new(take filter: Filter, now: Moment) -> Scan {
  Scan { archive: Frozen.of(copy database.state().archive), filter, now }
}

// Leaves out the requests from before this time, too.
pub fn Scan.skip_to(edit self, time: Moment) {
  @filter.from = :at(max(time, @filter.from?.as_of(@now) else time))
}

// Visits the matches with numbers below `below`, highest first, until `visit` returns false.
pub fn Scan.descend(self, below: Size?, visit: fn(Int, Kept) -> Bool) {
  var left = @archive.numbers()
  left.end = min(left.end, below else left.end)
  while @take_last_run(edit left) is some(run) {
    var end = run.end
    while end > run.start {
      start = max(end - batch_size, run.start)
      for (number, kept) in reverse @read_batch(Numbers { start, end }) {
        if not visit(number, kept) { return }
      }

      end = start
    }
  }
}

// Visits the matches a run at a time, and earliest first within each. If `visit` returns false, the
// rest of that run is skipped.
pub fn Scan.ascend_runs(self, visit: fn(Kept) -> Bool) {
  var left = @archive.numbers()
  while @take_last_run(edit left) is some(run) {
    for start in run.start..run.end by batch_size {
      batch = @read_batch(Numbers { start, end: min(start + batch_size, run.end) })
      if not batch.all(((_, kept)) => visit(kept)) { break }
    }
  }
}

// Removes a run from the end of `left`, and returns the part of it that's within the filter's
// times.
fn Scan.take_last_run(self, edit left: Numbers) -> Numbers? {
  if left.start >= left.end { return none }

  let_others_run()
  (run, within) = store.read_state(copy @archive, archive => {
    last = archive.last_run(left)
    (last, archive.between(last, @filter.from?.as_of(@now), @filter.to?.as_of(@now)))
  })

  left.end = run.start
  within
}

fn Scan.read_batch(self, numbers: Numbers) -> List<(Int, Kept)> {
  let_others_run()
  store.read_state(copy @archive, archive => matches_among(archive, numbers, @filter, @now))
}

fn let_others_run() {
  if not tasks.yield_now() { fail NoAnswer {} }
}

fn matches_among(
  archive: Archive,
  numbers: Numbers,
  filter: Filter,
  now: Moment,
) -> List<(Int, Kept)> {
  var requests = archive.requests_among(numbers)
  requests.retain(((_, kept)) => filter.matches(kept, now))
  requests
}
