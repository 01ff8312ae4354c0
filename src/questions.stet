// Works out the answers to questions about the requests that match a filter.
import ./archive { Kept, Numbers }
import ./groups { Group, Page }
import ./records { Endpoint }
import ./scans { Scan }
import ./tallies { Tally }

// Returns the `limit` matches that have the highest numbers below `after`.
pub fn search(scan: Scan, after: Size?, limit: Size) -> List<(Int, Kept)> {
  var page = List<(Int, Kept)>()
  numbers = scan.numbers()
  end = min(numbers.end, after else numbers.end)
  scan.descend(Numbers { ..numbers, end }, (number, kept) => {
    page.push((number, kept))
    page.size < limit
  })

  page
}

pub fn estimate(scan: Scan) -> Tally {
  var tally = Tally {}
  scan.descend(scan.numbers(), (_, kept) => {
    tally.add(kept)
    true
  })

  tally
}

// Returns the first `limit` endpoints that come after `after`.
pub fn by_endpoint(scan: Scan, after: Endpoint?, limit: Size) -> List<Group<Text>> {
  var page = Page<Text>(limit)
  scan.descend(scan.numbers(), (_, kept) => {
    endpoint = kept.endpoint()
    if endpoint > (after else "") { _ = page.add(endpoint, kept) }
    true
  })

  page.groups
}

// Returns the first `limit` periods that start after `after`.
pub fn by_period(scan: Scan, length: Duration, after: Moment?, limit: Size) -> List<Group<Moment>> {
  var page = Page<Moment>(limit)
  scan.descend(scan.numbers(), (_, kept) => {
    start = kept.decided_at.round_down(length)
    if after is not some(last) or start > last { _ = page.add(start, kept) }
    true
  })

  page.groups
}
