// Notices when the clock jumps forward, and holds up expiry in case it's wrong.
import ./tuning { Span, Tuning }

const largest_trusted_jump = 1h
const pause = 10m

// No request ever gets this old. `forever` is only 31 years, and a clock can be out by more.
const endless: Span = Duration.from_ms(Int.max_value())

// The machine's clock, and the steady one that measures real time, at the same instant.
pub data Reading { time: Moment, steady: MonotonicTime }

pub fn Reading.now() -> Reading { Reading { time: Clock.now(), steady: Clock.monotonic() } }

// The first reading is trusted.
pub type ClockWatch { last: Reading, jumped_at: MonotonicTime? = none }

pub fn ClockWatch.new(first: Reading) -> ClockWatch { ClockWatch { last: first } }

// Returns how far the clock has jumped since the last reading, if that's enough to pause expiry.
pub fn ClockWatch.observe(edit self, reading: Reading) -> Duration? {
  jump = @jump_at(reading)
  @last = reading
  if jump is not none { @jumped_at = reading.steady }
  jump
}

// How old a request has to be to expire at this reading, which may be past a jump that hasn't been
// observed yet.
pub fn ClockWatch.retention(self, tuning: Tuning, reading: Reading) -> Span {
  // **Retention.** Whatever the clock does, this never makes a request expire sooner.
  claim result >= tuning.retention

  if @jump_at(reading) is not none { return endless }
  jumped_at = @jumped_at else return tuning.retention
  if reading.steady - jumped_at < pause { return endless }

  // The jump ended the grace periods, which may have been all that requests were staying for.
  max(tuning.retention, tuning.grace)
}

fn ClockWatch.jump_at(self, reading: Reading) -> Duration? {
  jump = (reading.time - @last.time) - (reading.steady - @last.steady)
  if jump > largest_trusted_jump { jump } else { none }
}
