// The settings that the operator chooses.
import cli

pub type Budget = Int where 1 <= it <= 1_000_000_000
pub type Kilobytes = Int where 1 <= it <= 262_144
pub type Capacity = Int where 1 <= it <= 1_000_000_000
pub type Span = Duration where it > 0s, "must be more than 0"

pub data Tuning {
  budget: Budget = 1_000,  // how many records to keep each second
  slow: Span = 1s,  // a request that takes this long is slow
  rare: Size = 5,  // an endpoint is rare up to this many requests in two minutes
  hold: Span = 1m,  // how long to wait for a request to end
  grace: Span = 30s,  // how long after a decision late records follow it
  linger: Span = 1h,  // how long after its decision a request that hasn't ended stays open
  retention: Span = 168h,  // how long kept requests are stored
  memory_kb: Kilobytes = 65_536,  // how much memory the waiting records may take
  max_requests: Capacity = 1_000_000,  // how many may be waiting, open or in their grace period
}

pub Tuning is cli.Cli

// The bytes that the process may need. The first two amounts were measured.
pub fn Tuning.memory_needed(self) -> Int {
  saving = 7 * 1_024 * @memory_kb  // one request that fills the waiting room, as it's saved
  decisions = 350 * @max_requests  // with the longest ids
  fixed = 56 << 20                 // the store's cache and write buffers, and the endpoints' counts

  // Three questions run at once. Each has up to 100 groups of 120 KB, and a snapshot, which was
  // measured to hold on to 16 MB of write buffers at most.
  questions = 3 * (28 << 20)

  // The store refuses new data once three quarters of memory is in use, and the indexes of a large
  // archive take a sixth (`stet doc DISK`). That leaves seven twelfths.
  (saving + decisions + fixed + questions) * 12 / 7
}
