// Decides whether to keep a request.
import server/store
import ./rates { Demand, Rate }
import ./recent { Recent }
import ./tuning { Tuning }

const budget_period = 10s

pub type Priority = always | favored | ordinary

pub table Reason | priority: Priority {
  error          | :always
  rare           | :always
  slow           | :favored
  timed_out      | :favored
  shutdown       | :favored
  evicted        | :ordinary
  ordinary       | :ordinary
}

// **Chances.** Each reason has the priority that README.md gives it.
claim every reason: Reason {
  (reason.priority is :always) == (reason is :error | :rare)
    and (reason.priority is :favored) == (reason is :slow | :timed_out | :shutdown)
}

// Why a request is being decided now.
pub type Trigger = ended(ms: Size) | timed_out | evicted | shutdown

// Why a request was kept, and the chance that it had.
pub data Sample { reason: Reason, rate: Rate }

// The records that have lately been decided, by priority, whether or not they were kept.
data Load { always: Recent = Recent {}, favored: Recent = Recent {}, ordinary: Recent = Recent {} }

pub type Sampler { load: Load = Load {} }

pub Sampler is store.Tables { may edit }

pub fn Sampler.new() -> Sampler { Sampler {} }

// The records that have been charged at a priority in this ten-second period, and in the last.
spec fn Sampler.charges(self, priority: Priority, now: Moment) -> (Int, Int) {
  count = match priority {
    :always => @load.always
    :favored => @load.favored
    :ordinary => @load.ordinary
  }

  count.as_of(now.ms().floor_div(10_000))
}

// Whether just these records have been charged to the budget since `before`.
pub spec fn Sampler.has_charged(
  self,
  before: Sampler,
  priority: Priority,
  records: Int,
  now: Moment,
) -> Bool {
  every each: Priority {
    @charges(each, now).0
        == before.charges(each, now).0 + (if each == priority { records } else { 0 })
      and @charges(each, now).1 == before.charges(each, now).1
  }
}

// Each priority is expected to be as busy as in the busier of the two periods.
spec fn Sampler.expects(self, demand: Demand, now: Moment) -> Bool {
  demand.always == max(@charges(:always, now).0, @charges(:always, now).1)
    and demand.favored == max(@charges(:favored, now).0, @charges(:favored, now).1)
    and demand.ordinary == max(@charges(:ordinary, now).0, @charges(:ordinary, now).1)
}

pub fn reason_for(
  tuning: Tuning,
  trigger: Trigger,
  waited: Duration,
  has_failed: Bool,
  is_rare: Bool,
) -> Reason {
  if has_failed { return :error }
  if is_rare { return :rare }
  if trigger is :ended(ms) and Duration.from_ms(ms) >= tuning.slow { return :slow }

  // Housekeeping may be behind, so something else can get to an overdue request first.
  if waited >= tuning.hold { return :timed_out }

  match trigger {
    :ended(_) => :ordinary
    :timed_out => :timed_out
    :evicted => :evicted
    :shutdown => :shutdown
  }
}

// Returns none if the request is to be dropped.
pub fn Sampler.decide(
  edit self,
  tuning: Tuning,
  reason: Reason,
  records: Size,
  now: Moment,
) -> Sample? {
  // **Failures and rarities.** These are always kept.
  claim if reason is :error | :rare { result == Sample { reason, rate: 1 } }

  // **Rates.** There's one draw, and a request that wins it carries the odds of that draw.
  claim Random.below.calls.size == 1
  claim (result is not none) == Random.below returned 0
  claim if result is some(sample) { sample.reason == reason and Random.below(sample.rate) called }

  // **Budget.** The request is charged, and then gets its priority's rate for ten seconds' budget.
  claim @has_charged(old self, reason.priority, records, now)
  claim any rates.for_budget(budget, demand) returned shares {
    budget == 10 * tuning.budget
      and @expects(demand, now)
      and Random.below(match reason.priority {
        :always => 1
        :favored => shares.favored
        :ordinary => shares.ordinary
      }) called
  }

  @load.add(reason.priority, records, now)
  draw(Sample { reason, rate: @load.rate_for(reason.priority, tuning) })
}

// A late record costs as much as any other, so it counts toward the rates of later requests.
pub fn Sampler.count_late_record(edit self, priority: Priority, now: Moment) {
  claim @has_charged(old self, priority, 1, now)

  @load.add(priority, 1, now)
}

// The rate is fixed before the draw, which makes the estimates unbiased however the rates move. The
// draw isn't a hash of the id, since a service's choice of ids could then skew it.
fn draw(sample: Sample) -> Sample? {
  if Random.below(sample.rate) == 0 { sample } else { none }
}

fn Load.add(edit self, priority: Priority, records: Size, now: Moment) {
  period = recent.period_at(now, budget_period)
  @always.advance(period)
  @favored.advance(period)
  @ordinary.advance(period)
  match priority {
    :always => @always.current += records
    :favored => @favored.current += records
    :ordinary => @ordinary.current += records
  }
}

fn Load.rate_for(self, priority: Priority, tuning: Tuning) -> Rate {
  demand = Demand {
    always: @always.forecast(),
    favored: @favored.forecast(),
    ordinary: @ordinary.forecast(),
  }

  current = rates.for_budget(tuning.budget * budget_period.seconds(), demand)
  match priority {
    :always => 1
    :favored => current.favored
    :ordinary => current.ordinary
  }
}
