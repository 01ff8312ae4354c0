// The requests that haven't been decided yet. Their records are only in memory, since most will be
// dropped, and not writing those is the point of the server.
import server/store
import ./records { Record, RequestId, Summary }

// Generous estimates of the bytes that a row takes, apart from its text.
const record_overhead = 256
const request_overhead = 512

// Requests that arrive in one batch have the same `since`, and `arrival` puts them in order.
data Waiting { since: Moment, arrival: Int, bytes: Size = 0, summary: Summary = Summary {} }

// On a nearly full disk, the store refuses a change that adds much more than it removes. It counts
// a row on disk as about 85 bytes more than the same row here, so the padding lets a request of any
// length move to the archive.
data Held { record: Record, padding: [u8; 96] = [0; 96] }

data WaitingIndexes { age: store.Index<(Moment, Int)> }

WaitingIndexes is store.Indexes<Text, Waiting> {
  fn add_keys(edit self, _id: Text, request: Waiting) { @age.add((request.since, request.arrival)) }
}

pub type WaitingRoom {
  requests: store.Table<Text, Waiting, store.Unsaved, WaitingIndexes> = store.Table(),

  // Each record is a row, so that adding one doesn't copy its request's earlier ones.
  records: store.Table<(RequestId, Int), Held, store.Unsaved> = store.Table(),
  arrivals: Int = 0,
  pub readonly bytes: Size = 0,
}

pub WaitingRoom is store.Tables { may edit }

pub fn WaitingRoom.new() -> WaitingRoom { WaitingRoom {} }

pub fn WaitingRoom.has(self, id: RequestId) -> Bool { @requests.has(id) }

// What a request's records say so far, or none if it isn't waiting.
pub spec fn WaitingRoom.summary(self, id: Text) -> Summary? { @requests.row(id)?.summary }

pub spec fn WaitingRoom.has_failed(self, id: RequestId) -> Bool {
  @requests.row(id) is some(request) and request.summary.has_failed
}

pub spec fn WaitingRoom.since(self, id: Text) -> Moment? { @requests.row(id)?.since }

pub spec fn WaitingRoom.count(self, id: Text) -> Int { @summary(id)?.records else 0 }

pub spec fn WaitingRoom.record(self, id: RequestId, position: Int) -> Record? {
  @records.row((id, position))?.record
}

// A request is decided as soon as it ends, so this is true between any two records.
pub spec fn WaitingRoom.has_no_ends(self) -> Bool {
  every id: Text { @summary(id)?.outcome is none }
}

// Whether a request and its records are just as they were in `before`.
pub spec fn WaitingRoom.is_unchanged(self, before: WaitingRoom, id: RequestId) -> Bool {
  @requests.row(id) == before.requests.row(id)
    and every position: Int { @record(id, position) == before.record(id, position) }
}

pub spec fn WaitingRoom.differs_only_in(self, before: WaitingRoom, id: RequestId) -> Bool {
  @requests.differs_only_at(before.requests, id)
    and every key: (RequestId, Int) { key.0 == id or @records.row(key) == before.records.row(key) }
}

// `bytes` is the sum of what each waiting request was charged.
pub spec fn WaitingRoom.bytes_follow(self, before: WaitingRoom) -> Bool {
  @requests.sum_change(before.requests, request => request.bytes) == @bytes - before.bytes
}

pub fn WaitingRoom.request_count(self) -> Size { @requests.size() }

pub fn WaitingRoom.record_count(self) -> Size { @records.size() }

// Returns the request that has waited longest, and when its first record arrived.
pub fn WaitingRoom.oldest(self) -> (RequestId, Moment)? {
  var by_age = @requests.all_by(it => it.age)
  row = try by_age.next()
  (row.key(), row.value().since)
}

// Returns the oldest requests whose charges add up to no more than `bytes`. One that's too large
// for what's left is passed over.
pub fn WaitingRoom.oldest_that_fit(self, bytes: Int) -> List<Text> {
  var ids = List<Text>(), left = bytes
  for row in @requests.all_by(it => it.age) {
    if row.value().bytes > left { continue }
    left -= row.value().bytes
    ids.push(row.key())
  }

  ids
}

pub fn WaitingRoom.hold(edit self, id: RequestId, take record: Record, now: Moment) {
  // The record goes after the request's earlier ones.
  claim @differs_only_in(old self, id) and @count(id) == (old self).count(id) + 1
  claim every position: Int {
    @record(id, position)
      == if position == @count(id) { record } else { (old self).record(id, position) }
  }

  // **Charge.** A record pays for its row, its id and its text. A request's first record also pays
  // for the request's row, and for the id in that and in the index.
  claim @bytes_follow(old self)
  spec text = match old record {
    :log(_, message) => message.size
    :end(outcome) => outcome.endpoint.size
  }

  claim @bytes - old @bytes
    == 256 + id.size + text + if @count(id) == 1 { 512 + 2 * id.size } else { 0 }

  @arrivals += 1
  var request = @requests.get(id) else Waiting { since: now, arrival: @arrivals }
  var bytes = record_overhead + id.size + text_size(record)
  if request.summary.records == 0 { bytes += request_overhead + 2 * id.size }
  request.bytes += bytes
  @bytes += bytes
  request.summary.add(record)
  @records.insert((id, request.summary.records), Held { record })
  @requests.put(id, request)
}

// Removes a request, and returns its records in the order that they arrived, and when the first
// did.
pub fn WaitingRoom.release(edit self, id: RequestId) -> (Summary, List<Record>, Moment) {
  claim result.2 == (old self).since(id)
  claim result.0 == (old self).summary(id) and result.1.size == result.0.records
  claim every position in 1..=result.1.size {
    result.1[position - 1] == (old self).record(id, position)
  }

  claim @summary(id) is none and @differs_only_in(old self, id) and @bytes_follow(old self)

  request = @requests.get(id) else panic("only a waiting request is released")
  @requests.remove(id)
  @bytes -= request.bytes

  // `remove_range` would do the same, but a proof doesn't know what it returns.
  var records = List<Record>()
  for index in 0..request.summary.records {
    invariant every key: (RequestId, Int) {
      (key.0 == id and key.1 <= index) or @records.row(key) == (old @records).row(key)
    }

    held = @records.get((id, index + 1)) else panic("a waiting request has all its records")
    records.push(held.record)
    @records.remove((id, index + 1))
  }

  (request.summary, records, request.since)
}

// A restart empties the tables, but `bytes` is saved.
pub fn WaitingRoom.clear(edit self) {
  @requests.clear()
  @records.clear()
  @bytes = 0
}

fn text_size(record: Record) -> Size {
  match record {
    :log(_, message) => message.size
    :end(outcome) => outcome.endpoint.size
  }
}
