// A page of a breakdown, in memory that doesn't grow with the number of groups.
import ./archive { Kept }
import ./tallies { Tally }

pub data Group<K: Owned> { key: K, tally: Tally }

// It has the `limit` groups with the least keys so far, in order. A group that's pushed off the
// page can never come back, so each one that's left has all of its requests.
pub type Page<K: Owned> { pub readonly groups: List<Group<K>>, limit: Size }

pub fn Page.new<K: Owned>(limit: Size) -> Page<K> { Page { groups: [], limit } }

// Returns false if the key is beyond the page.
pub fn Page.add<K: Owned + Ordered + Equal>(edit self, take key: K, kept: Kept) -> Bool {
  position = @groups.partition_point(group => group.key < key)
  if position == @limit { return false }

  if position == @groups.size or @groups[position].key != key {
    @groups.insert(position, Group { key, tally: Tally {} })
    @groups.truncate(@limit)
  }

  @groups[position].tally.add(kept)
  true
}
