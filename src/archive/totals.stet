// The traffic that the stored requests stand for, overall and for each endpoint.
part of archive

pub fn Archive.endpoints(self, after: Str, limit: Int) -> List<(Text, Estimate)> {
  @by_endpoint.all().after(after).limit(limit).to_list()
}

fn Archive.add_to_totals(edit self, endpoint: Str, change: Estimate) {
  @total = @total.plus(change)
  sum = (@by_endpoint.get(endpoint) else Estimate {}).plus(change)
  if sum == Estimate {} { @by_endpoint.remove(endpoint) } else { @by_endpoint.put(endpoint, sum) }
}

// ## Terms for the claims

// **Totals.** The estimates, overall and for each endpoint, are the sums over the stored requests,
// each weighted by its rate.
pub spec fn Archive.totals_add_up(self) -> Bool {
  opaque
  @adds_up_to(@total, none) and every endpoint: Text {
    @adds_up_to(@by_endpoint.row(endpoint) else Estimate {}, endpoint)
  }
}

spec fn Archive.adds_up_to(self, total: Estimate, endpoint: Text?) -> Bool {
  total.requests == @requests.sum(kept => kept.share(endpoint, kept.sample.rate))
    and total.failures == @requests.sum(
      kept => kept.share(endpoint, if kept.summary.has_failed { kept.sample.rate } else { 0 })
    )
    and total.records
      == @requests.sum(kept => kept.share(endpoint, kept.summary.records * kept.sample.rate))
    and total.samples == @requests.sum(kept => kept.share(endpoint, 1))
}

// What a request adds to an endpoint's total, or with none, to the overall one.
spec fn Kept.share(self, endpoint: Text?, amount: Int) -> Int {
  if endpoint is some(name) and name != (@summary.outcome?.endpoint else "-") { 0 } else { amount }
}
