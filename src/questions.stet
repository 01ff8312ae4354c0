// Works out the answers to questions about the requests that match a filter.
import ./archive { Kept }
import ./groups { Group, Page }
import ./records { Endpoint }
import ./scans { Scan }
import ./tallies { Tally }

// Returns the `limit` matches that have the highest numbers below `after`.
pub fn search(scan: Scan, after: Size?, limit: Size) -> List<(Int, Kept)> {
  var page = List<(Int, Kept)>()
  scan.visit_highest_first(after, (number, kept) => {
    page.push((number, kept))
    page.size < limit
  })

  page
}

pub fn estimate(scan: Scan) -> Tally {
  var tally = Tally {}
  scan.visit_at_one_moment(kept => {
    tally.add(kept)
    true
  })

  tally
}

// Returns the first `limit` endpoints that come after `after`.
pub fn by_endpoint(scan: Scan, after: Endpoint?, limit: Size) -> List<Group<Text>> {
  var page = Page<Text>(limit)
  scan.visit_at_one_moment(kept => {
    endpoint = kept.endpoint()
    if endpoint > (after else "") { _ = page.add(endpoint, kept) }
    true
  })

  page.groups
}

// Returns the first `limit` periods that start after `after`.
pub fn by_period(
  take scan: Scan,
  length: Duration,
  after: Moment?,
  limit: Size,
) -> List<Group<Moment>> {
  if after is some(time) { scan.skip_to(time.round_down(length) + length) }

  // Once a request is beyond the page, so is the rest of its run.
  var page = Page<Moment>(limit)
  scan.visit_at_one_moment(kept => page.add(kept.decided_at.round_down(length), kept))
  page.groups
}
