// Decides which of the index sensor's pulses to believe. A noisy sensor can fire many times in a
// turn, so nothing here may divide.
must not panic

import ./predictor { Predictor }
import ./timer { Ticks, ticks_per_microsecond }

pub type Verdict = believed | bounce

pub type Filter {
  pub readonly last_heard: Ticks? = none,  // the latest pulse, whether or not it was ignored
}

pub fn Filter.new() -> Filter { Filter {} }

// `predictor` has been given just the believed pulses before this one.
pub fn Filter.verdict(self, predictor: Predictor, now: Ticks) -> Verdict {
  claim (result is :bounce)
    == (@last_heard is some(last) and now - last < 16 * predictor.tuning.debounce_us)

  debounce = predictor.tuning.debounce_us * ticks_per_microsecond
  if @last_heard is some(last) and now - last < debounce { return :bounce }
  :believed
}

pub fn Filter.on_pulse(edit self, predictor: Predictor, now: Ticks) -> Verdict {
  claim result == (old self).verdict(predictor, now) and @last_heard == now

  verdict = @verdict(predictor, now)
  @last_heard = now
  verdict
}
