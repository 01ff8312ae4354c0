// The kept requests and their records, on disk, and the traffic that they stand for.
import server/store
import ./estimates { Estimate }
import ./records { Record, RequestId, Summary }
import ./sampler { Sample }

// Kept requests are numbered from 1 as they're decided, since a service may use an id again.
pub data Kept { id: RequestId, decided_at: Moment, sample: Sample, summary: Summary }

pub fn Kept.estimate(self) -> Estimate { estimates.of_request(@summary, @sample.rate) }

// Requests that haven't ended are totaled under "-".
pub fn Kept.endpoint(self) -> Text { @summary.outcome?.endpoint else "-" }

// The requests' numbers from `start` up to `end`, which is left out.
pub data Numbers { start: Int, end: Int }

data KeptIndexes { id: store.Index<Text> }

KeptIndexes is store.Indexes<Int, Kept> {
  fn add_keys(edit self, _number: Int, kept: Kept) { @id.add(kept.id) }
}

pub type Archive {
  requests: store.Table<Int, Kept, store.OnDisk, KeptIndexes> = store.Table(),

  // The key is a request's number, and then the record's position in that request, from 1.
  records: store.Table<(Int, Int), Record, store.OnDisk> = store.Table(),
  pub readonly first_number: Int = 1,
  last_number: Int = 0,
  swept_before: Int = 1,  // No records are left of the requests before this one.
  pub readonly expired_records: Int = 0,

  // A hole is a stretch of numbers that has expired ahead of an earlier request. It goes from its
  // key up to its value, so expiry and questions can pass it in one step.
  holes: store.Table<Int, Int, store.OnDisk> = store.Table(),

  // Expiry goes through the archive in batches. This is where the next starts, or 0 for a new pass.
  pub readonly expiry_resumes_at: Int = 0,

  // A deleted request leaves a gap in the numbers, and is listed here until its records have gone.
  // So is a long one in a hole, whose remaining records then count as deleted.
  unswept: store.Table<Int, (), store.OnDisk> = store.Table(),
  pub readonly deleted_records: Int = 0,

  by_endpoint: store.Table<Text, Estimate, store.OnDisk> = store.Table(),
  pub readonly total: Estimate = Estimate {},

  // A setback is a request whose time is before the previous one's, as the clock had been set back.
  // From one setback or hole up to the next is a run, in which the times are in order.
  setbacks: store.Table<Int, (), store.OnDisk> = store.Table(),
  surveyed_through: Int = 0,               // The setbacks are known up to this request,
  surveyed_time: Moment = Moment.epoch(),  // and this is its time.
}

pub Archive is store.Tables { may edit }

pub fn Archive.new() -> Archive { Archive {} }

// ## What's stored, for claims

pub spec fn Archive.request(self, number: Int) -> Kept? { @requests.row(number) }

pub spec fn Archive.record(self, number: Int, position: Int) -> Record? {
  @records.row((number, position))
}

// The next request's number isn't one that has already expired. Nor is any stored request's, and
// only those that have gone are listed for `sweep`.
pub spec fn Archive.is_valid(self) -> Bool {
  @first_number <= @last_number + 1 and every number: Int {
    (@request(number) is none or @first_number <= number <= @last_number)
      and (@unswept.row(number) is none or @is_gone(number))
  }
}

// Whether no request is stored under the number, which is one that won't be given from now on.
pub spec fn Archive.is_gone(self, number: Int) -> Bool {
  number <= @last_number and @request(number) is none
}

// Whether a request with this id is stored under the number.
pub spec fn Archive.holds(self, number: Int, id: Text) -> Bool {
  @request(number) is some(kept) and kept.id == id
}

// Whether all that was stored in `before` is still there. A request may have gained records, but it
// has the same reason and rate, and its earlier records are where they were. What was gone stays
// gone.
pub spec fn Archive.preserves(self, before: Archive) -> Bool {
  every number: Int {
    if before.is_gone(number) { @is_gone(number) }
  }
    and every number: Int {
      if before.request(number) is some(was) {
        @request(number) is some(kept)
          and (kept.id, kept.decided_at, kept.sample) == (was.id, was.decided_at, was.sample)
          and kept.summary.records >= was.summary.records
      }
    }
    and every key: (Int, Int) {
      if before.request(key.0) is not none and before.records.row(key) is some(record) {
        @records.row(key) == record
      }
    }
}

// Whether every row that `before` had is still there, just as it was.
pub spec fn Archive.extends(self, before: Archive) -> Bool {
  every number: Int {
    before.request(number) is none or @request(number) == before.request(number)
  }
    and every key: (Int, Int) {
      before.records.row(key) is none or @records.row(key) == before.records.row(key)
    }
}

pub spec fn Archive.has_same_rows(self, before: Archive) -> Bool {
  identical(@requests, before.requests) and identical(@records, before.records)
}

// Whether this request has gone since `before`, and every other is just as it was.
pub spec fn Archive.lacks_only(self, before: Archive, number: Int) -> Bool {
  before.request(number) is not none
    and @request(number) is none
    and @requests.differs_only_at(before.requests, number)
    and identical(@records, before.records)
    and (@first_number, @last_number) == (before.first_number, before.last_number)
}

// Whether the requests that have gone since `before` were old enough, and the rest and their
// records are untouched.
pub spec fn Archive.has_only_expired(
  self,
  before: Archive,
  retention: Duration,
  now: Moment,
) -> Bool {
  @last_number == before.last_number
    and every number: Int {
      if @request(number) is none and before.request(number) is some(kept) {
        now - kept.decided_at >= retention
      } else {
        @request(number) == before.request(number)
      }
    }
    and every key: (Int, Int) {
      @request(key.0) is none or @records.row(key) == before.records.row(key)
    }
}

// **Totals.** The estimates, overall and for each endpoint, are the sums over the stored requests,
// each weighted by its rate.
pub spec fn Archive.totals_add_up(self) -> Bool {
  opaque
  @adds_up_to(@total, none) and every endpoint: Text {
    @adds_up_to(@by_endpoint.row(endpoint) else Estimate {}, endpoint)
  }
}

spec fn Archive.adds_up_to(self, total: Estimate, endpoint: Text?) -> Bool {
  total.requests == @requests.sum(kept => kept.share(endpoint, kept.sample.rate))
    and total.failures == @requests.sum(
      kept => kept.share(endpoint, if kept.summary.has_failed { kept.sample.rate } else { 0 })
    )
    and total.records
      == @requests.sum(kept => kept.share(endpoint, kept.summary.records * kept.sample.rate))
    and total.samples == @requests.sum(kept => kept.share(endpoint, 1))
}

// What a request adds to an endpoint's total, or with none, to the overall one.
spec fn Kept.share(self, endpoint: Text?, amount: Int) -> Int {
  if endpoint is some(name) and name != (@summary.outcome?.endpoint else "-") { 0 } else { amount }
}

// **Runs.** As far as the survey has gone, no request is earlier than one before it in the same
// run. That holds across the gaps that deleted requests leave, since their setbacks stay. No
// request is stored in a hole.
pub spec fn Archive.runs_are_in_order(self) -> Bool {
  opaque
  @holes_are_empty()
    and @surveyed_through <= @last_number
    and every number in @first_number..=@surveyed_through {
      if @time_of(number) is some(time) {
        (time <= @surveyed_time or @has_setback(number, @surveyed_through))
          and every later in number..=@surveyed_through {
            time <= (@time_of(later) else time) or @has_setback(number, later)
          }
      }
    }
}

spec fn Archive.holes_are_empty(self) -> Bool {
  every start: Int {
    if @holes.row(start) is some(end) {
      start < end <= @last_number + 1 and every number in start..end { @request(number) is none }
    }
  }
}

spec fn Archive.has_setback(self, after: Int, through: Int) -> Bool {
  any number in after + 1..=through { @setbacks.row(number) is not none }
}

spec fn Archive.time_of(self, number: Int) -> Moment? { @request(number)?.decided_at }

spec fn Archive.is_run(self, run: Numbers) -> Bool {
  @first_number <= run.start <= run.end <= @surveyed_through + 1
    and every number in run.start + 1..run.end { @setbacks.row(number) is none }
}

// ## Keeping

// Returns the request's number.
pub fn Archive.keep(edit self, take kept: Kept, take records: List<Record>) -> Int {
  require kept.summary.records == records.size

  // **Whole.** The request is stored as it was given, with each of its records in order.
  claim @requests.row(result) == kept
  claim every position in 1..=records.size { @record(result, position) == records[position - 1] }
  claim if (old self).is_valid() { @is_valid() and @holds(result, kept.id) }
  claim @preserves(old self) and @extends(old self)
  claim if (old self).totals_add_up() { @totals_add_up() }
  claim if (old self).runs_are_in_order() { @runs_are_in_order() }

  if @surveyed_through == @last_number { @survey_next(kept.decided_at) }
  @last_number += 1
  @add_to_totals(kept.endpoint(), kept.estimate())
  @requests.insert(@last_number, kept)
  for index, record in take records { @records.insert((@last_number, index + 1), record) }
  @last_number
}

// A late record goes last. It can complete the summary, but the reason and the rate stay.
pub fn Archive.append(edit self, number: Int, take record: Record) {
  claim @requests.row(number) is some(kept)
    and kept.sample == (old @requests).row(number)?.sample
    and kept.summary.records == ((old @requests).row(number)?.summary.records else 0) + 1
    and @records.row((number, kept.summary.records)) == record
  claim @preserves(old self)
  claim if (old self).is_valid() { @is_valid() }
  claim if (old self).totals_add_up() { @totals_add_up() }
  claim if (old self).runs_are_in_order() { @runs_are_in_order() }

  var kept = @requests.get(number) else panic("a request is kept throughout its grace period")
  @add_to_totals(kept.endpoint(), kept.estimate().negated())
  kept.summary.add(record)
  @add_to_totals(kept.endpoint(), kept.estimate())
  @records.insert((number, kept.summary.records), record)
  @requests.put(number, kept)
}

fn Archive.add_to_totals(edit self, endpoint: Str, change: Estimate) {
  @total = @total.plus(change)
  sum = (@by_endpoint.get(endpoint) else Estimate {}).plus(change)
  if sum == Estimate {} { @by_endpoint.remove(endpoint) } else { @by_endpoint.put(endpoint, sum) }
}

// ## Setbacks

// Looks for setbacks among up to `limit` of the requests that an earlier version stored, and
// returns whether there are more.
pub fn Archive.survey(edit self, limit: Size) -> Bool {
  claim @preserves(old self)
  claim if (old self).totals_add_up() { @totals_add_up() }
  claim if (old self).is_valid() and (old self).runs_are_in_order() { @runs_are_in_order() }

  @surveyed_through = max(@surveyed_through, @first_number - 1)
  end = min(@surveyed_through + limit, @last_number) + 1
  for (number, kept) in @requests_among(Numbers { start: @surveyed_through + 1, end }) {
    if number != @surveyed_through + 1 { panic("an earlier version's numbers have no gaps") }
    @survey_next(kept.decided_at)
  }

  if @surveyed_through + 1 != end { panic("an earlier version's numbers have no gaps") }
  @surveyed_through < @last_number
}

fn Archive.survey_next(edit self, time: Moment) {
  @surveyed_through += 1
  if time < @surveyed_time { @setbacks.put(@surveyed_through, ()) }
  @surveyed_time = time
}

// Returns the last run among the stored requests whose numbers are below `below`.
pub fn Archive.last_run(self, below: Int) -> Numbers? {
  require @surveyed_through == @last_number

  // So taking one run after another leaves no request out.
  claim if result is some(run) { @is_run(run) and run.start < run.end <= below }
  claim if @is_valid() and @runs_are_in_order() {
    every number: Int {
      if (result?.end else @first_number) <= number < below { @request(number) is none }
    }
  }

  var start = @first_number, end = min(below, @last_number + 1)
  while @last_hole(end) is some(hole) {
    if hole.end < end {
      start = max(start, hole.end)
      break
    }

    end = hole.start
  }

  if end <= start { return none }

  setbacks = @setbacks.all().from(start).before(end).reversed().limit(1).keys()
  Numbers { start: setbacks.first() else start, end }
}

// Returns the last hole that starts below this number.
fn Archive.last_hole(self, below: Int) -> Numbers? {
  claim if result is some(hole) { hole.start < below and @holes.row(hole.start) == hole.end }

  (start, end) = try @holes.all().before(below).reversed().limit(1).to_list().first()
  Numbers { start, end }
}

// Returns the first number after this request's whose request could be older than it.
pub fn Archive.next_setback(self, after: Int) -> Int {
  require @surveyed_through == @last_number

  claim if @is_valid() and @runs_are_in_order() and @request(after) is some(first) {
    result > after and every number in after..result {
      if @request(number) is some(kept) { kept.decided_at >= first.decided_at }
    }
  }

  @setbacks.all().after(after).limit(1).keys().first() else @last_number + 1
}

// Returns the part of a run that was decided at or after `from`, and before `to`.
pub fn Archive.between(self, run: Numbers, from: Moment?, to: Moment?) -> Numbers {
  // **Stretches.** It has just the run's requests that are within those times.
  claim if @runs_are_in_order() and @is_run(run) {
    run.start <= result.start and result.end <= run.end and every number in run.start..run.end {
      if @time_of(number) is some(time) {
        (result.start <= number < result.end)
          == (time >= (from else time) and if to is some(end) { time < end })
      }
    }
  }

  Numbers {
    start: if from is some(time) { @first_from(run, time) } else { run.start },
    end: if to is some(time) { @first_from(run, time) } else { run.end },
  }
}

// The run's requests from before this time have numbers below the result, and the others don't. It
// may be a deleted request's number, or the run's end.
fn Archive.first_from(self, run: Numbers, time: Moment) -> Int {
  spec is_in_order = @runs_are_in_order() and @is_run(run)
  claim if is_in_order {
    run.start <= result <= run.end and every number in run.start..run.end {
      if @time_of(number) is some(at) { (at < time) == (number < result) }
    }
  }

  var low = run.start, high = run.end
  while low < high {
    invariant if is_in_order {
      run.start <= low <= high <= run.end
        and every number in run.start..low {
          if @time_of(number) is some(at) { at < time }
        }
        and every number in high..run.end {
          if @time_of(number) is some(at) { at >= time }
        }
    }

    middle = low + (high - low) / 2
    next = @first_among(Numbers { start: middle, end: high })
    if next is some((number, kept)) and kept.decided_at < time {
      low = number + 1
    } else {
      high = middle
    }
  }

  low
}

fn Archive.first_among(self, numbers: Numbers) -> (Int, Kept)? {
  claim if result is some((first, kept)) {
    numbers.start <= first < numbers.end
      and @request(first) == kept
      and every number in numbers.start..first { @request(number) is none }
  } else {
    every number in numbers.start..numbers.end { @request(number) is none }
  }

  first = try @requests.all().from(numbers.start).before(numbers.end).limit(1).keys().first()
  (first, @requests.get(first) else panic("a walk only has the table's rows"))
}

// ## Removing
// Readers stop seeing a removed request at once. It may have too many records for one change to
// remove, so those are left for `sweep`.

// Returns the request, or none if no stored one has this number.
pub fn Archive.delete(edit self, number: Int) -> Kept? {
  claim result == (old self).request(number)
  claim if result is none { identical(self, old self) } else { @lacks_only(old self, number) }
  claim if (old self).is_valid() { @is_valid() }
  claim if (old self).totals_add_up() { @totals_add_up() }
  claim if (old self).runs_are_in_order() { @runs_are_in_order() }

  kept = try @remove_request(number)
  @unswept.put(number, ())
  kept
}

// A deleted request's late record is deleted as it arrives, so its text never reaches the disk.
pub fn Archive.delete_late_record(edit self) {
  claim if (old self).totals_add_up() { @totals_add_up() }
  claim if (old self).runs_are_in_order() { @runs_are_in_order() }

  @deleted_records += 1
}

// Returns the first number, from this one on, that has been given and hasn't expired.
pub fn Archive.next_unexpired(self, from: Int) -> Int? {
  claim if result is some(next) { next >= from and @is_unexpired(next) }
  claim if @is_valid() and @runs_are_in_order() {
    every number: Int {
      if from <= number and number < (result else number + 1) { @request(number) is none }
    }
  }

  var next = max(from, @first_number)
  if next > @first_number and @last_hole(next + 1) is some(hole) { next = max(next, hole.end) }
  if next <= @last_number { next } else { none }
}

pub spec fn Archive.is_unexpired(self, number: Int) -> Bool {
  @first_number <= number <= @last_number
}

// Expires a number, whose request may have been deleted. Returns how many of its records went with
// it, which is at most `limit`.
pub fn Archive.expire(edit self, number: Int, limit: Size) -> Size {
  require @first_number <= number <= @last_number

  claim @request(number) is none and @requests.differs_only_at(old @requests, number)
  claim every key: (Int, Int) {
    key.0 == number or @records.row(key) == (old @records).row(key)
  }

  claim @last_number == old @last_number
  claim if (old self).is_valid() and (old self).runs_are_in_order() { @is_valid() }
  claim if (old self).totals_add_up() { @totals_add_up() }
  claim if (old self).runs_are_in_order() { @runs_are_in_order() }

  _ = @remove_request(number)
  var end = number + 1
  if @holes.get(number + 1) is some(later_end) {
    @holes.remove(number + 1)
    end = later_end
  }

  if number == @first_number {
    if @setbacks.size() > 0 { _ = @setbacks.remove_range(:between(number, end)) }
    @first_number = end
    return 0
  }

  start = if @last_hole(number) is some(hole) and hole.end == number { hole.start } else { number }
  @holes.put(start, end)

  // `sweep_expired` won't get this far until the earlier requests have gone.
  removed = @records.remove_range(:under(number), limit).size
  @expired_records += removed
  if removed == limit { @unswept.put(number, ()) }
  removed
}

pub fn Archive.resume_expiry_at(edit self, number: Int) {
  claim if (old self).totals_add_up() { @totals_add_up() }
  claim if (old self).runs_are_in_order() { @runs_are_in_order() }

  @expiry_resumes_at = number
}

fn Archive.remove_request(edit self, number: Int) -> Kept? {
  kept = try @requests.get(number)
  @add_to_totals(kept.endpoint(), kept.estimate().negated())
  @requests.remove(number)
  kept
}

// Removes up to `limit` records of removed requests, and returns whether there may be more.
pub fn Archive.sweep(edit self, limit: Size) -> Bool {
  claim identical(@requests, old @requests) and @last_number == old @last_number
  claim if (old self).is_valid() {
    @is_valid() and every key: (Int, Int) {
      @request(key.0) is none or @records.row(key) == (old @records).row(key)
    }
  }

  claim if (old self).totals_add_up() { @totals_add_up() }
  claim if (old self).runs_are_in_order() { @runs_are_in_order() }

  @sweep_deleted(limit) or @sweep_expired(limit)
}

// Returns false if it had nothing to do.
fn Archive.sweep_deleted(edit self, limit: Size) -> Bool {
  numbers = @unswept.all().limit(limit).keys()
  var left: Int = limit
  for number in numbers {
    removed = @records.remove_range(:under(number), left).size
    @deleted_records += removed
    if removed == left { break }
    left -= removed
    @unswept.remove(number)
  }

  not numbers.is_empty()
}

fn Archive.sweep_expired(edit self, limit: Size) -> Bool {
  if @swept_before == @first_number { return false }

  removed = @records.remove_range(:between(@swept_before, @first_number), limit).size
  @expired_records += removed
  if removed < limit { @swept_before = @first_number }
  removed == limit
}

// ## Reading

pub fn Archive.endpoints(self, after: Str, limit: Int) -> List<(Text, Estimate)> {
  @by_endpoint.all().after(after).limit(limit).to_list()
}

pub fn Archive.record_count(self) -> Size { @records.size() }

pub fn Archive.get(self, number: Int) -> Kept? {
  claim result == @request(number)

  @requests.get(number)
}

pub fn Archive.list(self, after: Int, limit: Int) -> List<(Int, Kept)> {
  @requests.all().after(after).limit(limit).to_list()
}

pub fn Archive.requests_among(self, numbers: Numbers) -> List<(Int, Kept)> {
  claim every (number, kept) in result {
    numbers.start <= number < numbers.end and @request(number) == kept
  }

  claim every number in numbers.start..numbers.end {
    if @request(number) is some(kept) { result.has((number, kept)) }
  }

  @requests.all().from(numbers.start).before(numbers.end).to_list()
}

pub fn Archive.find(self, id: RequestId, after: Int, limit: Int) -> List<(Int, Kept)> {
  @requests.all_with_key(it => it.id, id).after(after).limit(limit).to_list()
}

// Returns each record with its position.
pub fn Archive.records_of(self, number: Int, after: Int, limit: Int) -> List<(Int, Record)> {
  page = @records.all().under(number).after((number, after)).limit(limit)
  page.map(row => (row.key().1, row.value()))
}
