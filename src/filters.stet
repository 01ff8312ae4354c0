// Which of the stored requests a question is about.
must only panic explicitly

import ./archive { Kept }
import ./records { Endpoint }
import ./sampler { Reason }

pub type Time = at(Moment) | ago(Duration)

pub fn Time.as_of(self, now: Moment) -> Moment {
  match self {
    :at(moment) => moment
    :ago(span) => now - span
  }
}

pub data Filter {
  from: Time? = none,
  to: Time? = none,
  endpoint: Endpoint? = none,
  failed: Bool? = none,
  reason: Reason? = none,
  min_ms: Size? = none,
}

pub fn Filter.matches(self, kept: Kept, now: Moment) -> Bool {
  if @from is some(from) and kept.decided_at < from.as_of(now) { return false }
  if @to is some(to) and kept.decided_at >= to.as_of(now) { return false }
  if @endpoint is some(endpoint) and kept.endpoint() != endpoint { return false }
  if @failed is some(failed) and kept.summary.has_failed != failed { return false }
  if @reason is some(reason) and kept.sample.reason != reason { return false }

  min_ms = @min_ms else return true
  kept.summary.outcome is some(outcome) and outcome.ms >= min_ms
}
