// The requests that haven't been decided yet. Their records are only in memory, since most will be
// dropped, and not writing those is the point of the server.
import server/store
import ./records { Record, RequestId, Summary }

// Generous estimates of the bytes that a row takes, apart from its text.
const record_overhead = 256
const request_overhead = 512

// Requests that arrive in one batch have the same `since`, and `arrival` puts them in order.
data Waiting { since: Moment, arrival: Int, bytes: Size = 0, summary: Summary = Summary {} }

data WaitingIndexes { age: store.Index<(Moment, Int)> }

WaitingIndexes is store.Indexes<Text, Waiting> {
  fn add_keys(edit self, _id: Text, request: Waiting) { @age.add((request.since, request.arrival)) }
}

pub type WaitingRoom {
  requests: store.Table<Text, Waiting, store.Unsaved, WaitingIndexes> = store.Table(),

  // Each record is a row, so that adding one doesn't copy its request's earlier ones.
  records: store.Table<(RequestId, Int), Record, store.Unsaved> = store.Table(),
  arrivals: Int = 0,
  pub readonly bytes: Size = 0,
}

pub WaitingRoom is store.Tables { may edit }

pub fn WaitingRoom.new() -> WaitingRoom { WaitingRoom {} }

pub fn WaitingRoom.has(self, id: RequestId) -> Bool { @requests.has(id) }

// What a request's records say so far, or none if it isn't waiting.
pub spec fn WaitingRoom.summary(self, id: Text) -> Summary? { @requests.row(id)?.summary }

pub spec fn WaitingRoom.has_failed(self, id: RequestId) -> Bool {
  @requests.row(id) is some(request) and request.summary.has_failed
}

pub fn WaitingRoom.request_count(self) -> Size { @requests.size() }

pub fn WaitingRoom.record_count(self) -> Size { @records.size() }

// Returns the request that has waited longest, and when its first record arrived.
pub fn WaitingRoom.oldest(self) -> (RequestId, Moment)? {
  var by_age = @requests.all_by(it => it.age)
  row = try by_age.next()
  (row.key(), row.value().since)
}

pub fn WaitingRoom.hold(edit self, id: RequestId, take record: Record, now: Moment) {
  @arrivals += 1
  var request = @requests.get(id) else Waiting { since: now, arrival: @arrivals }
  var bytes = record_overhead + id.size + text_size(record)
  if request.summary.records == 0 { bytes += request_overhead + 2 * id.size }
  request.bytes += bytes
  @bytes += bytes
  request.summary.add(record)
  @records.insert((id, request.summary.records), record)
  @requests.put(id, request)
}

// Removes a request, and returns its records in the order that they arrived.
pub fn WaitingRoom.release(edit self, id: RequestId) -> (Summary, List<Record>) {
  request = @requests.get(id) else panic("only a waiting request is released")
  @requests.remove(id)
  @bytes -= request.bytes
  records: List<Record> = @records.remove_range(:under(id)).map(((_, record)) => record)
  (request.summary, records)
}

// A restart empties the tables, but `bytes` is saved.
pub fn WaitingRoom.clear(edit self) {
  @requests.clear()
  @records.clear()
  @bytes = 0
}

fn text_size(record: Record) -> Size {
  match record {
    :log(_, message) => message.size
    :end(outcome) => outcome.endpoint.size
  }
}
