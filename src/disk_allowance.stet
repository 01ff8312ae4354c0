// How many bytes a shutdown may still write to the disk.
import io
import unix { FileInfo }

// The store needs space to write out a buffer of up to 16 MB. If a shutdown took that too, the
// server might not start again, and nothing could expire to free the disk.
const most_to_leave = 24 << 20

// The store's journal has a reserve of its own, which `usable_bytes` doesn't see. This is under
// half of it.
const journal_share = 512 << 10

pub type DiskAllowance { data: Path, to_leave: Int }

pub fn DiskAllowance.new(data: Path) -> DiskAllowance {
  DiskAllowance { data, to_leave: min((usable_bytes(data) else 0) / 2, most_to_leave) }
}

pub fn DiskAllowance.at_first(self) -> Int { max(@left(), journal_share) }

// If the file system doesn't say, it's for the store to refuse what doesn't fit.
pub fn DiskAllowance.left(self) -> Int {
  (usable_bytes(@data) else return Int.max_value()) - @to_leave
}

// The disk's free bytes, and those that the store holds in reserve (`stet doc DISK`).
fn usable_bytes(data: Path) -> Int? {
  :ok(space) = FileInfo.disk_space(data) else return none
  if space.total == 0 { return none }

  reserve = io.stat("{data}/store/room") catch _ { return none }
  space.available + (reserve?.size else 0)
}
