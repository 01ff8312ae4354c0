// Weighted percentiles, in memory that doesn't grow with the number of requests.
import ./rates { Rate }

// There's a bucket for each duration of up to three significant digits, in order. Rounding never
// reorders two durations, so it makes no difference that it's done before a percentile is chosen.
pub type Durations { weights: List<Int> = [] }

pub fn Durations.new() -> Durations { Durations {} }

pub fn Durations.add(edit self, ms: Size, weight: Rate) {
  bucket = bucket_of(ms)
  @weights.grow_to(bucket + 1, 0)
  @weights[bucket] += weight
}

// Returns none if there are no durations.
pub fn Durations.percentile(self, percent: Int) -> Int? {
  require 1 <= percent <= 100

  total = @weights.sum()
  var so_far = 0
  for bucket, weight in @weights {
    so_far += weight
    if so_far * 100 >= total * percent { return longest_in(bucket) }
  }

  none
}

// Above 1,000, each power of ten has 900 buckets.
fn bucket_of(ms: Size) -> Size {
  if ms <= 1_000 { ms } else { 900 + bucket_of(ms.ceil_div(10)) }
}

fn longest_in(bucket: Size) -> Int {
  if bucket <= 1_000 { bucket } else { 10 * longest_in(bucket - 900) }
}
