// Deletes and expires requests. Readers stop seeing a removed request at once, and its records are
// swept away afterward.
part of archive

// Returns the request, or none if no stored one has this number.
pub fn Archive.delete(edit self, number: Int) -> Kept? {
  claim result == (old self).request(number)
  claim if result is none { identical(self, old self) } else { @lacks_only(old self, number) }
  claim if (old self).is_valid() { @is_valid() }
  claim if (old self).totals_add_up() { @totals_add_up() }
  claim if (old self).runs_are_in_order() { @runs_are_in_order() }

  kept = try @remove_request(number)
  @unswept.put(number, ())
  kept
}

// Returns the first number, from this one on, that has been given and hasn't expired.
pub fn Archive.next_unexpired(self, from: Int) -> Int? {
  claim if result is some(next) { next >= from and @spans(next) }
  claim if @is_valid() and @runs_are_in_order() {
    every number: Int {
      if from <= number and number < (result else number + 1) { @request(number) is none }
    }
  }

  var next = max(from, @first_number)
  if next > @first_number and @last_hole(next + 1) is some(hole) { next = max(next, hole.end) }
  if next <= @last_number { next } else { none }
}

// Expires a number, whose request may have been deleted. Returns how many of its records went with
// it, which is at most `limit`.
pub fn Archive.expire(edit self, number: Int, limit: Size) -> Size {
  require @first_number <= number <= @last_number

  claim @request(number) is none and @requests.differs_only_at(old @requests, number)
  claim every key: (Int, Int) {
    key.0 == number or @records.row(key) == (old @records).row(key)
  }

  claim @last_number == old @last_number
  claim if (old self).is_valid() and (old self).runs_are_in_order() { @is_valid() }
  claim if (old self).totals_add_up() { @totals_add_up() }
  claim if (old self).runs_are_in_order() { @runs_are_in_order() }

  _ = @remove_request(number)

  // It joins up with any hole on either side.
  var end = number + 1
  if @holes.get(number + 1) is some(later_end) {
    @holes.remove(number + 1)
    end = later_end
  }

  // At the front, the archive just starts later. Anywhere else, it's left with a hole.
  if number == @first_number {
    if @setbacks.size() > 0 { _ = @setbacks.remove_range(:between(number, end)) }
    @first_number = end
    return 0
  }

  start = if @last_hole(number) is some(hole) and hole.end == number { hole.start } else { number }
  @holes.put(start, end)

  // Starting on its records now keeps `unswept` short, so a deleted secret doesn't wait behind
  // them.
  removed = @sweep_request(number, limit)
  if removed == limit { @unswept.put(number, ()) }
  removed
}

fn Archive.remove_request(edit self, number: Int) -> Kept? {
  kept = try @requests.get(number)
  @add_to_totals(kept.endpoint(), kept.estimate().negated())
  @requests.remove(number)
  kept
}
