// What has become of every record that the server has accepted.
import server/store

pub type Counts {
  pub readonly received: Int = 0,
  pub readonly kept: Int = 0,
  pub readonly dropped: Int = 0,
  pub readonly waiting: Int = 0,
  pub readonly lost: Int = 0,  // the part of `dropped` that was still waiting when the server ended
}
  // **Conservation.** Records received always equal those kept, dropped and still waiting.
  claim @received == @kept + @dropped + @waiting

pub Counts is store.Row

pub fn Counts.new() -> Counts { Counts {} }

// A record counts as waiting from when it arrives until it's kept or dropped.
pub fn Counts.receive(edit self) {
  @received += 1
  @waiting += 1
}

pub fn Counts.keep(edit self, records: Size) {
  @waiting -= records
  @kept += records
}

pub fn Counts.drop(edit self, records: Size) {
  @waiting -= records
  @dropped += records
}

pub fn Counts.lose_waiting(edit self) {
  @lost += @waiting
  @dropped += @waiting
  @waiting = 0
}
