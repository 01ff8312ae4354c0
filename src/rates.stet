// Shares a budget of records among the kinds of request.

// A request that's sampled at the rate n has one chance in n of being kept, and stands for n.
pub type Rate = Int where it >= 1

// The records that each kind of request would take in one period, if all were kept.
pub data Demand { always: Size, favored: Size, ordinary: Size }

pub data Rates { favored: Rate, ordinary: Rate }

// What's always kept is paid for first. Favored requests then have first call on half of the rest.
pub fn for_budget(budget: Size, demand: Demand) -> Rates {
  require budget >= 10

  // **Favor.** A favored request is never less likely to be kept than an ordinary one.
  claim result.favored <= result.ordinary

  // **Budget.** Nothing is dropped if everything fits. Otherwise the expected cost of the samples,
  // which is favored / its rate + ordinary / its rate, fits in what's left for them.
  claim if demand.always + demand.favored + demand.ordinary <= budget { result.ordinary == 1 }
  claim demand.favored * result.ordinary + demand.ordinary * result.favored
    <= max(budget - demand.always, budget / 5) * result.favored * result.ordinary

  // No rate is much over twice what's needed, since the estimates rest on what's kept.
  claim (result.ordinary - 1) * (max(budget - demand.always, budget / 5) / 2)
    <= demand.favored + demand.ordinary

  // Samples get a fifth even in a flood of failures, or the totals couldn't be estimated then.
  allowance = max(budget - demand.always, budget / 5)
  common = rate_to_fit(demand.favored + demand.ordinary, allowance)
  favored = rate_to_fit(demand.favored, allowance / 2)
  if favored >= common { return Rates { favored: common, ordinary: common } }

  favored_cost = demand.favored.ceil_div(favored)
  left = allowance - favored_cost
  ordinary = max(rate_to_fit(demand.ordinary, left), favored)
  proof costs_add_up(demand, favored, ordinary, favored_cost, left)
  Rates { favored, ordinary }
}

proof fn costs_add_up(
  demand: Demand,
  favored: Rate,
  ordinary: Rate,
  favored_cost: Int,
  ordinary_cost: Int,
) {
  require demand.favored <= favored_cost * favored, demand.ordinary <= ordinary_cost * ordinary

  claim demand.favored * ordinary + demand.ordinary * favored
    <= (favored_cost + ordinary_cost) * favored * ordinary
}

fn rate_to_fit(records: Int, allowance: Int) -> Rate {
  require allowance > 0

  // It's the smallest rate that fits, so no more is dropped than has to be.
  claim records <= allowance * result
  claim result == 1 or records > allowance * (result - 1)

  max(records.ceil_div(allowance), 1)
}
