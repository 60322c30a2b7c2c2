// Decides which of the index sensor's pulses to believe. A noisy sensor can fire many times in a
// turn, so nothing here may divide.
must not panic

import ./predictor { Predictor }
import ./timer { Ticks, ticks_per_microsecond, ticks_per_minute }
import ./tuning { Strays }

pub type Verdict = believed | bounce | stray

pub type Filter {
  pub readonly last_heard: Ticks? = none,  // the latest pulse, whether or not it was ignored
  pub readonly strays: Strays = 0,         // how many were ignored since the count started again
  pub readonly has_stray: Bool = false,    // whether any was since the last believed pulse
}

pub fn Filter.new() -> Filter { Filter {} }

// `predictor` has been given just the believed pulses before this one.
pub fn Filter.verdict(self, predictor: Predictor, now: Ticks) -> Verdict {
  claim (result is :bounce)
    == (@last_heard is some(last) and now - last < 16 * predictor.tuning.debounce_us)
  claim (result is :stray)
    == (result is not :bounce
      and predictor.is_too_soon(now)
      and @strays < predictor.tuning.max_strays)

  // However it's tuned, a pulse that's a whole turn after the last is never taken for a bounce.
  claim if @last_heard is some(last)
      and (now - last + 1) * predictor.tuning.max_rpm >= ticks_per_minute {
    result is not :bounce
  }

  debounce = predictor.tuning.debounce_us * ticks_per_microsecond
  if @last_heard is some(last) and now - last < debounce { return :bounce }
  if @strays < predictor.tuning.max_strays and predictor.is_too_soon(now) { return :stray }
  :believed
}

pub fn Filter.on_pulse(edit self, predictor: Predictor, now: Ticks) -> Verdict {
  claim result == (old self).verdict(predictor, now) and @last_heard == now

  // Each stray is counted, and the count is carried over only from a painted turn that had one. If
  // painting stops, it can only start again at a pulse that finds it stopped, and so clears the
  // count.
  claim match result {
    :bounce => @strays == old @strays and @has_stray == old @has_stray
    :stray => @strays == old @strays + 1 and @has_stray
    :believed => not @has_stray
      and @strays == if old @has_stray and predictor.is_expecting(now) { old @strays } else { 0 }
  }

  verdict = @verdict(predictor, now)
  @last_heard = now
  match verdict {
    :bounce => {}
    :stray => {
      @strays += 1
      @has_stray = true
    }
    :believed => {
      if not (@has_stray and predictor.is_expecting(now)) { @strays = 0 }
      @has_stray = false
    }
  }

  verdict
}
