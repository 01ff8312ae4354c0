// Removes the records of deleted and expired requests, which may be too many for one change. They
// go in one of two ways:
// - From the front. All the records below `first_number` are one range, so this is the faster way.
// - By number, for a request in a gap or a hole. It's listed in `unswept` while it may have any
//   left.
part of archive

// How many of the kept records are no longer stored.
pub fn Archive.removed_records(self) -> Int { @swept_from_front + @swept_by_number }

// Removes up to `limit` records of removed requests, and returns whether there may be more.
pub fn Archive.sweep(edit self, limit: Size) -> Bool {
  claim identical(@requests, old @requests) and @last_number == old @last_number
  claim if (old self).is_valid() {
    @is_valid() and every key: (Int, Int) {
      @request(key.0) is none or @records.row(key) == (old @records).row(key)
    }
  }

  claim if (old self).totals_add_up() { @totals_add_up() }
  claim if (old self).runs_are_in_order() { @runs_are_in_order() }

  // Deleted requests may hold secrets, so the listed ones go first.
  @sweep_listed(limit) or @sweep_front(limit)
}

// Returns false if it had nothing to do.
fn Archive.sweep_listed(edit self, limit: Size) -> Bool {
  numbers = @unswept.all().limit(limit).keys()
  var left: Size = limit
  for number in numbers {
    left -= @sweep_request(number, left)
    if left == 0 { break }
    @unswept.remove(number)
  }

  not numbers.is_empty()
}

// Removes up to `limit` of a removed request's records, and returns how many it did.
fn Archive.sweep_request(edit self, number: Int, limit: Size) -> Size {
  removed = @records.remove_range(:under(number), limit).size
  @swept_by_number += removed
  removed
}

fn Archive.sweep_front(edit self, limit: Size) -> Bool {
  if @swept_before == @first_number { return false }

  removed = @records.remove_range(:between(@swept_before, @first_number), limit).size
  @swept_from_front += removed
  if removed < limit { @swept_before = @first_number }
  removed == limit
}

// A deleted request's late record counts as swept as soon as it arrives, so its text never reaches
// the disk.
pub fn Archive.delete_late_record(edit self) {
  claim if (old self).totals_add_up() { @totals_add_up() }
  claim if (old self).runs_are_in_order() { @runs_are_in_order() }

  @swept_by_number += 1
}
