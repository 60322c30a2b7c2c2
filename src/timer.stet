// The wand's one clock: a counter that starts at 0 when the power comes on.

pub const ticks_per_second = 16_000_000
pub const ticks_per_minute = 60 * ticks_per_second
pub const ticks_per_microsecond = ticks_per_second / 1_000_000

// A reading of the counter. The limit is over 2,000 years, and leaves room to add a turn to it.
pub type Ticks = Int where 0 <= it <= 1 << 60

// A time in a motor profile, which may last a day.
pub type Milliseconds = Int where 0 <= it <= 86_400_000

pub fn from_ms(time: Milliseconds) -> Ticks { time * (ticks_per_second / 1000) }

pub fn from_duration(time: Duration) -> Ticks {
  require 0s <= time <= 24h

  time.micros() * ticks_per_microsecond
}
