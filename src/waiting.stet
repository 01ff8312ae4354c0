// The requests that haven't been decided yet. Their records are only in memory, since most will be
// dropped, and not writing those is the point of the server.
import server/store
import ./records { Record, RequestId, Summary }

data Waiting { since: Moment, summary: Summary = Summary {} }

data WaitingIndexes { since: store.Index<Moment> }

WaitingIndexes is store.Indexes<Text, Waiting> {
  fn add_keys(edit self, _id: Text, request: Waiting) { @since.add(request.since) }
}

pub type WaitingRoom {
  requests: store.Table<Text, Waiting, store.Unsaved, WaitingIndexes> = store.Table(),

  // Each record is a row, so that adding one doesn't copy its request's earlier ones.
  records: store.Table<(RequestId, Int), Record, store.Unsaved> = store.Table(),
}

pub WaitingRoom is store.Tables { may edit }

pub fn WaitingRoom.new() -> WaitingRoom { WaitingRoom {} }

pub fn WaitingRoom.record_count(self) -> Size { @records.size() }

// Returns the request that has waited longest, and when its first record arrived.
pub fn WaitingRoom.oldest(self) -> (RequestId, Moment)? {
  var by_age = @requests.all_by(it => it.since)
  row = try by_age.next()
  (row.key(), row.value().since)
}

pub fn WaitingRoom.hold(edit self, id: RequestId, take record: Record, now: Moment) {
  var request = @requests.get(id) else Waiting { since: now }
  request.summary.add(record)
  @records.insert((id, request.summary.records), record)
  @requests.put(id, request)
}

// Removes a request, and returns its records in the order that they arrived.
pub fn WaitingRoom.release(edit self, id: RequestId) -> (Summary, List<Record>) {
  request = @requests.get(id) else panic("only a waiting request is released")
  @requests.remove(id)
  records: List<Record> = @records.remove_range(:under(id)).map(((_, record)) => record)
  (request.summary, records)
}
