const small_budget = Tuning { budget: 100 }

fn at(second: Int) -> Moment { Moment.from_seconds(1_800_000_000 + second) }

// Decides `count` requests of two records in each of those seconds, and returns the ones that were
// kept.
fn Sampler.run(edit self, from: Int, to: Int, count: Int, reason: Reason) -> List<Sample> {
  var kept = List<Sample>()
  for second in from..to {
    for _ in 0..count {
      if @decide(small_budget, reason, 2, at(second)) is some(sample) { kept.push(sample) }
    }
  }

  kept
}

test "a request is slow from the threshold on, and failures and rarities come first" {
  expect reason_for(Tuning {}, :ended(999), 0s, false, false) == :ordinary
  expect reason_for(Tuning {}, :ended(1_000), each(0s, 1m), false, false) == :slow
  expect reason_for(Tuning {}, :ended(1_000), each(0s, 1m), false, true) == :rare
  expect reason_for(Tuning {}, each(:ended(1_000), :timed_out), each(0s, 1m), true, true) == :error
}

// The margins here are over five standard deviations.
test "the rate follows the traffic up and down, and the weights add up to it" {
  var sampler = Sampler()
  surge = sampler.run(0, 10, 1_000, :ordinary)
  expect 2 * surge.size < 5 * 1_000  // The first period of a surge overshoots, but not by much.

  steady = sampler.run(10, 60, 1_000, :ordinary)
  expect steady.all(sample => sample == Sample { reason: :ordinary, rate: 20 })
  expect 4_500 < 2 * steady.size < 5_500
  expect 54_000 < (surge + steady).sum(sample => sample.rate) < 66_000

  _ = sampler.run(60, 70, 50, :ordinary)
  expect sampler.run(70, 80, 50, :ordinary).size == 500
}

test "failures and a few slow requests are all kept in heavy traffic" {
  var sampler = Sampler()
  _ = sampler.run(0, 10, 1_000, :ordinary)
  expect sampler.run(10, 11, 250, :slow) == List.filled(250, Sample { reason: :slow, rate: 1 })
  expect sampler.run(11, 12, 5_000, :error)
    == List.filled(5_000, Sample { reason: :error, rate: 1 })
}

// The period's budget is 1,000 records. Failures take 200, and favored requests get half the rest.
test "each reason has the chance that the README gives it" {
  var sampler = Sampler()
  _ = sampler.run(0, 1, 100, :error)
  _ = sampler.run(0, 1, 1_000, :slow)
  _ = sampler.run(0, 1, 4_000, :ordinary)

  reason = each(Reason.all)
  _ = sampler.run(10, 11, 1, reason)
  expect Random.below.calls.last()?.args.n == match reason {
    :error | :rare => 1
    :slow | :timed_out | :shutdown => 5
    :evicted | :ordinary => 20
  }
}
