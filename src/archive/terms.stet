// What's stored, and how that may change, as the claims of this module and others put it.
part of archive

pub spec fn Archive.request(self, number: Int) -> Kept? { @requests.row(number) }

pub spec fn Archive.record(self, number: Int, position: Int) -> Record? {
  @records.row((number, position))
}

// The next request's number isn't one that has already expired. Nor is any stored request's, and
// only those that have gone are listed for `sweep`.
pub spec fn Archive.is_valid(self) -> Bool {
  @first_number <= @last_number + 1 and every number: Int {
    (@request(number) is none or @first_number <= number <= @last_number)
      and (@unswept.row(number) is none or @is_gone(number))
  }
}

// Whether no request is stored under the number, which is one that won't be given from now on.
pub spec fn Archive.is_gone(self, number: Int) -> Bool {
  number <= @last_number and @request(number) is none
}

// Whether the number is from the first to the last. It may still be a gap, or be in a hole.
pub spec fn Archive.spans(self, number: Int) -> Bool { @first_number <= number <= @last_number }

// Whether a request with this id is stored under the number.
pub spec fn Archive.holds(self, number: Int, id: Text) -> Bool {
  @request(number) is some(kept) and kept.id == id
}

// Whether all that was stored in `before` is still there. A request may have gained records, but it
// has the same reason and rate, and its earlier records are where they were. What was gone stays
// gone.
pub spec fn Archive.preserves(self, before: Archive) -> Bool {
  every number: Int {
    if before.is_gone(number) { @is_gone(number) }
  }
    and every number: Int {
      if before.request(number) is some(was) {
        @request(number) is some(kept)
          and (kept.id, kept.decided_at, kept.sample) == (was.id, was.decided_at, was.sample)
          and kept.summary.records >= was.summary.records
      }
    }
    and every key: (Int, Int) {
      if before.request(key.0) is not none and before.records.row(key) is some(record) {
        @records.row(key) == record
      }
    }
}

// Whether every row that `before` had is still there, just as it was.
pub spec fn Archive.extends(self, before: Archive) -> Bool {
  every number: Int {
    before.request(number) is none or @request(number) == before.request(number)
  }
    and every key: (Int, Int) {
      before.records.row(key) is none or @records.row(key) == before.records.row(key)
    }
}

pub spec fn Archive.has_same_rows(self, before: Archive) -> Bool {
  identical(@requests, before.requests) and identical(@records, before.records)
}

// Whether this request has gone since `before`, and every other is just as it was.
pub spec fn Archive.lacks_only(self, before: Archive, number: Int) -> Bool {
  before.request(number) is not none
    and @request(number) is none
    and @requests.differs_only_at(before.requests, number)
    and identical(@records, before.records)
    and (@first_number, @last_number) == (before.first_number, before.last_number)
}

// Whether the requests that have gone since `before` were at least this old, and the rest and
// their records are untouched.
pub spec fn Archive.has_only_expired(
  self,
  before: Archive,
  least_age: Duration,
  now: Moment,
) -> Bool {
  @last_number == before.last_number
    and every number: Int {
      if @request(number) is none and before.request(number) is some(kept) {
        now - kept.decided_at >= least_age
      } else {
        @request(number) == before.request(number)
      }
    }
    and every key: (Int, Int) {
      @request(key.0) is none or @records.row(key) == before.records.row(key)
    }
}
