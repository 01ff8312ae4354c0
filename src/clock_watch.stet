// Notices when the clock jumps forward, so that expiry can pause in case it's wrong.

const largest_trusted_jump = 1h
const pause = 10m

pub type ClockStatus =
  | trusted         // It hasn't jumped since the start.
  | just_jumped     // The pause after its latest jump isn't over.
  | jumped_earlier  // That pause is over.

// The machine's clock, and the steady one that measures real time, at the same instant.
pub data Reading { time: Moment, steady: MonotonicTime }

pub fn Reading.now() -> Reading { Reading { time: Clock.now(), steady: Clock.monotonic() } }

// The first reading is trusted.
pub type ClockWatch { last: Reading, jumped_at: MonotonicTime? = none }

pub fn ClockWatch.new(first: Reading) -> ClockWatch { ClockWatch { last: first } }

// Returns how far the clock has jumped since the last reading, if that's enough to pause expiry.
pub fn ClockWatch.observe(edit self, reading: Reading) -> Duration? {
  jump = @jump_at(reading)
  @last = reading
  if jump is not none { @jumped_at = reading.steady }
  jump
}

// The reading may be past a jump that hasn't been observed yet.
pub fn ClockWatch.status(self, reading: Reading) -> ClockStatus {
  if @jump_at(reading) is not none { return :just_jumped }
  jumped_at = @jumped_at else return :trusted
  if reading.steady - jumped_at < pause { :just_jumped } else { :jumped_earlier }
}

fn ClockWatch.jump_at(self, reading: Reading) -> Duration? {
  jump = (reading.time - @last.time) - (reading.steady - @last.steady)
  if jump > largest_trusted_jump { jump } else { none }
}
