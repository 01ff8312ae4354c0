// What the requests that match a question add up to.
import ./archive { Kept }
import ./durations { Durations }
import ./estimates { Estimate }

pub data Tally { estimate: Estimate = Estimate {}, durations: Durations = Durations() }

pub fn Tally.add(edit self, kept: Kept) {
  @estimate = @estimate.plus(kept.estimate())
  if kept.summary.outcome is some(outcome) { @durations.add(outcome.ms, kept.sample.rate) }
}
