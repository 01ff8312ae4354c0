// Weighted percentiles, in memory that doesn't grow with the number of requests.
import ./rates { Rate }

// `weights[power][digits]` is for the durations that round up to `digits * 10.pow(power)`. Rounding
// never reorders two durations, so it makes no difference that it's done before a percentile is
// chosen. A power takes 8 KB once it's used, and the longest duration has the fifteenth.
pub type Durations { weights: List<List<Int>> = [] }

pub fn Durations.new() -> Durations { Durations {} }

pub fn Durations.add(edit self, ms: Size, weight: Rate) {
  var digits = ms, power = 0
  while digits >= 1_000 {
    digits = digits.ceil_div(10)
    power += 1
  }

  @weights.grow_to(power + 1, [])
  if @weights[power].is_empty() { @weights[power] = List.filled(1_000, 0) }
  @weights[power][digits] += weight
}

// Returns none if there are no durations.
pub fn Durations.percentile(self, percent: Int) -> Int? {
  require 1 <= percent <= 100

  total = @weights.sum(row => row.sum())
  var so_far = 0
  for power, row in @weights {
    for digits, weight in row {
      so_far += weight
      if so_far * 100 >= total * percent { return digits * 10.pow(power) }
    }
  }

  none
}
