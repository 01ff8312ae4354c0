// The kept requests and their records, on disk. This file stores and reads the rows.
//
// Requests are numbered as they're kept, so their times usually rise with their numbers, and they
// expire from the front. These terms are for the cases where that doesn't hold:
// - A *gap* is the number of a deleted request. Nothing marks it, and expiry passes it later.
// - A *hole* is a stretch of numbers that has expired while an earlier request is still stored.
//   It's recorded, so that expiry and questions can pass it in one step.
// - A *setback* is a request whose time is before the previous one's, as the clock had been set
//   back.
// - A *run* goes from one setback or hole up to the next. It may have gaps, but its times are in
//   order, so it can be searched by time.
//
//     number   1     2     3     4     5     6     7     8
//     time     -     9:00  9:05  -     -     7:10  -     7:30
//              gone  `- run --'  `- hole -'  `---- run -----'
//
// Here 1 has expired from the front, so `first_number` is 2. The clock was set back before 4 was
// kept, so 4 is a setback, and it and 5 have expired ahead of 2. 7 is a gap.
part archive/removal, archive/runs, archive/survey, archive/sweep, archive/terms, archive/totals

import server/store
import ./estimates { Estimate }
import ./records { Record, RequestId, Summary }
import ./sampler { Sample }

// Kept requests are numbered from 1 as they're decided, since a service may use an id again.
pub data Kept { id: RequestId, decided_at: Moment, sample: Sample, summary: Summary }

pub fn Kept.estimate(self) -> Estimate { estimates.of_request(@summary, @sample.rate) }

// Requests that haven't ended are totaled under "-".
pub fn Kept.endpoint(self) -> Text { @summary.outcome?.endpoint else "-" }

// The requests' numbers from `start` up to `end`, which is left out.
pub data Numbers { start: Int, end: Int }

data KeptIndexes { id: store.Index<Text> }

KeptIndexes is store.Indexes<Int, Kept> {
  fn add_keys(edit self, _number: Int, kept: Kept) { @id.add(kept.id) }
}

pub type Archive {
  requests: store.Table<Int, Kept, store.OnDisk, KeptIndexes> = store.Table(),

  // The key is a request's number, and then the record's position in that request, from 1.
  records: store.Table<(Int, Int), Record, store.OnDisk> = store.Table(),
  pub readonly first_number: Int = 1,  // Every number below this has expired.
  last_number: Int = 0,
  holes: store.Table<Int, Int, store.OnDisk> = store.Table(),  // each from its key up to its value

  // archive/sweep.stet explains these. Only the sum of the two counts of records matters.
  swept_before: Int = 1,  // No records are left of the requests before this one.
  unswept: store.Table<Int, (), store.OnDisk> = store.Table(),
  swept_from_front: Int = 0,
  swept_by_number: Int = 0,

  by_endpoint: store.Table<Text, Estimate, store.OnDisk> = store.Table(),
  pub readonly total: Estimate = Estimate {},

  setbacks: store.Table<Int, (), store.OnDisk> = store.Table(),
  surveyed_through: Int = 0,               // The setbacks are known up to this request,
  surveyed_time: Moment = Moment.epoch(),  // and this is its time.
}

pub Archive is store.Tables {
  may edit
  swept_from_front as "expired_records"
  swept_by_number as "deleted_records"
}

pub fn Archive.new() -> Archive { Archive {} }

// ## Keeping

// Returns the request's number.
pub fn Archive.keep(edit self, take kept: Kept, take records: List<Record>) -> Int {
  require kept.summary.records == records.size

  // **Whole.** The request is stored as it was given, with each of its records in order.
  claim @requests.row(result) == kept
  claim every position in 1..=records.size { @record(result, position) == records[position - 1] }
  claim if (old self).is_valid() { @is_valid() and @holds(result, kept.id) }
  claim @preserves(old self) and @extends(old self)
  claim if (old self).totals_add_up() { @totals_add_up() }
  claim if (old self).runs_are_in_order() { @runs_are_in_order() }

  if @surveyed_through == @last_number { @survey_next(kept.decided_at) }
  @last_number += 1
  @add_to_totals(kept.endpoint(), kept.estimate())
  @requests.insert(@last_number, kept)
  for index, record in take records { @records.insert((@last_number, index + 1), record) }
  @last_number
}

// A late record goes last. It can complete the summary, but the reason and the rate stay.
pub fn Archive.append(edit self, number: Int, take record: Record) {
  claim @requests.row(number) is some(kept)
    and kept.sample == (old @requests).row(number)?.sample
    and kept.summary.records == ((old @requests).row(number)?.summary.records else 0) + 1
    and @records.row((number, kept.summary.records)) == record
  claim @preserves(old self)
  claim if (old self).is_valid() { @is_valid() }
  claim if (old self).totals_add_up() { @totals_add_up() }
  claim if (old self).runs_are_in_order() { @runs_are_in_order() }

  var kept = @requests.get(number) else panic("a request is kept throughout its grace period")
  @add_to_totals(kept.endpoint(), kept.estimate().negated())
  kept.summary.add(record)
  @add_to_totals(kept.endpoint(), kept.estimate())
  @records.insert((number, kept.summary.records), record)
  @requests.put(number, kept)
}

// ## Reading

pub fn Archive.record_count(self) -> Size { @records.size() }

pub fn Archive.get(self, number: Int) -> Kept? {
  claim result == @request(number)

  @requests.get(number)
}

pub fn Archive.list(self, after: Int, limit: Int) -> List<(Int, Kept)> {
  @requests.all().after(after).limit(limit).to_list()
}

pub fn Archive.requests_among(self, numbers: Numbers) -> List<(Int, Kept)> {
  claim every (number, kept) in result {
    numbers.start <= number < numbers.end and @request(number) == kept
  }

  claim every number in numbers.start..numbers.end {
    if @request(number) is some(kept) { result.has((number, kept)) }
  }

  @requests.all().from(numbers.start).before(numbers.end).to_list()
}

pub fn Archive.find(self, id: RequestId, after: Int, limit: Int) -> List<(Int, Kept)> {
  @requests.all_with_key(it => it.id, id).after(after).limit(limit).to_list()
}

// Returns each record with its position.
pub fn Archive.records_of(self, number: Int, after: Int, limit: Int) -> List<(Int, Record)> {
  page = @records.all().under(number).after((number, after)).limit(limit)
  page.map(row => (row.key().1, row.value()))
}
