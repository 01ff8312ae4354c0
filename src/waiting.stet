// The requests that haven't been decided yet. Their records are only in memory, since most will be
// dropped, and not writing those is the point of the server.
import server/store
import ./records { Record, RequestId }

pub type WaitingRoom {
  records: store.Table<(RequestId, Int), Record, store.Unsaved> = store.Table(),
}

pub WaitingRoom is store.Tables { may edit }

pub fn WaitingRoom.new() -> WaitingRoom { WaitingRoom {} }

pub fn WaitingRoom.record_count(self) -> Size { @records.size() }

pub fn WaitingRoom.hold(edit self, id: RequestId, take record: Record) {
  @records.insert((id, @records.count_under(id) + 1), record)
}
