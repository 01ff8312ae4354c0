// Decides whether to keep a request.
import server/store
import ./rates { Demand, Rate }
import ./recent { Recent }
import ./records { Summary }
import ./tuning { Tuning }

const budget_period = 10s

type Priority = always | favored | ordinary

pub table Reason | priority: Priority {
  error          | :always
  rare           | :always
  slow           | :favored
  ordinary       | :ordinary
}

// Why a request was kept, and the chance that it had.
pub data Sample { reason: Reason, rate: Rate }

// The records that have lately been decided, by priority, whether or not they were kept.
data Load { always: Recent = Recent {}, favored: Recent = Recent {}, ordinary: Recent = Recent {} }

pub type Sampler { load: Load = Load {} }

pub Sampler is store.Tables { may edit }

pub fn Sampler.new() -> Sampler { Sampler {} }

// Returns none if the request is to be dropped.
pub fn Sampler.decide(
  edit self,
  tuning: Tuning,
  summary: Summary,
  is_rare: Bool,
  now: Moment,
) -> Sample? {
  // **Failures and rarities.** These are always kept.
  claim if summary.has_failed { result == Sample { reason: :error, rate: 1 } }
  claim if is_rare and not summary.has_failed { result == Sample { reason: :rare, rate: 1 } }

  reason = reason_for(tuning, summary, is_rare)
  @load.add(reason.priority, summary.records, now)
  draw(Sample { reason, rate: @load.rate_for(reason.priority, tuning) })
}

fn reason_for(tuning: Tuning, summary: Summary, is_rare: Bool) -> Reason {
  if summary.has_failed { return :error }
  if is_rare { return :rare }
  outcome = summary.outcome else panic("only a request that has ended is decided")
  if Duration.from_ms(outcome.ms) >= tuning.slow { :slow } else { :ordinary }
}

// The rate is fixed before the draw, which makes the estimates unbiased however the rates move. The
// draw isn't a hash of the id, since a service's choice of ids could then skew it.
fn draw(sample: Sample) -> Sample? {
  if Random.below(sample.rate) == 0 { sample } else { none }
}

fn Load.add(edit self, priority: Priority, records: Size, now: Moment) {
  period = recent.period_at(now, budget_period)
  @always.advance(period)
  @favored.advance(period)
  @ordinary.advance(period)
  match priority {
    :always => @always.current += records
    :favored => @favored.current += records
    :ordinary => @ordinary.current += records
  }
}

fn Load.rate_for(self, priority: Priority, tuning: Tuning) -> Rate {
  demand = Demand {
    always: @always.forecast(),
    favored: @favored.forecast(),
    ordinary: @ordinary.forecast(),
  }

  current = rates.for_budget(tuning.budget * budget_period.seconds(), demand)
  match priority {
    :always => 1
    :favored => current.favored
    :ordinary => current.ordinary
  }
}
