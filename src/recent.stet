// A count of what happened in the current period, and in the one before it.

pub data Recent { period: Int = 0, current: Size = 0, previous: Size = 0 }

pub fn period_at(now: Moment, length: Duration) -> Int { now.ms().floor_div(length.ms()) }

// What has been counted in `period` and in the one before it, as far as that's still remembered.
pub spec fn Recent.as_of(self, period: Int) -> (Int, Int) {
  if period == @period { return (@current, @previous) }
  (0, if period == @period + 1 { @current } else { 0 })
}

// Moves on to `period`. If the clock was set back, the count starts again.
pub fn Recent.advance(edit self, period: Int) {
  claim @period == period and @as_of(period) == (old self).as_of(period)

  if period == @period { return }
  @previous = if period - 1 == @period { @current } else { 0 }
  @current = 0
  @period = period
}

// A period is expected to be as busy as the last one, unless it's already busier.
pub fn Recent.forecast(self) -> Size { max(@current, @previous) }

test "a count is remembered for one more period" {
  var count = Recent { period: 7, current: 5, previous: 2 }
  count.advance(7)
  expect count.forecast() == 5
  count.advance(8)
  expect count.forecast() == 5
  count.advance(each(7, 9, 100))
  expect count.forecast() == 0
}
