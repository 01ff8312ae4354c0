// Works out the answers to questions about the requests that match a filter.
import ./archive { Kept, Numbers }
import ./scans { Scan }
import ./tallies { Tally }

// Returns the `limit` matches that have the highest numbers below `after`.
pub fn search(scan: Scan, after: Size?, limit: Size) -> List<(Int, Kept)> {
  var page = List<(Int, Kept)>()
  numbers = scan.numbers()
  end = min(numbers.end, after else numbers.end)
  scan.descend(Numbers { ..numbers, end }, (number, kept) => {
    page.push((number, kept))
    page.size < limit
  })

  page
}

pub fn estimate(scan: Scan) -> Tally {
  var tally = Tally {}
  scan.descend(scan.numbers(), (_, kept) => {
    tally.add(kept)
    true
  })

  tally
}
