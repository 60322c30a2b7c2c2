// The controller's settings, as a layout gives them. `debounce_us` and `max_strays` are for the
// filter, and the rest are for the predictor.
must not panic

import json { Json }

pub const slowest_rpm = 10

pub type Rpm = Int where slowest_rpm <= it <= 100_000
pub type SteadyTurns = Int where 1 <= it <= 1000
pub type Percent = Int where 0 <= it <= 100
pub type Strays = Int where 0 <= it <= 100
pub type Microseconds = Int where it >= 0

// Thousandths of a turn's length. With at most a quarter, one lost pulse is always noticed.
pub type Permille = Int where 0 <= it <= 250

pub data Tuning is Json {
  min_rpm: Rpm = 600,
  max_rpm: Rpm = 6000,
  steady_turns: SteadyTurns = 4,    // how many steady turns in a row bring the lights on
  steady_permille: Permille = 20,   // how far a steady turn may differ from the one before
  overdue_permille: Permille = 20,  // how late a pulse may be
  trend_percent: Percent = 100,     // how much of the last change in length is expected again
  debounce_us: Microseconds = 0,    // a pulse that comes sooner after the one before is a bounce
  max_strays: Strays = 0,           // how many pulses that come too soon may be ignored
  relight: Bool = false,            // whether the pulse after a lost one may start a painted turn
}
  where min_rpm <= max_rpm, "min_rpm is above max_rpm",
    debounce_us <= 30_000_000 / max_rpm, "debounce_us is more than half a turn at max_rpm"
