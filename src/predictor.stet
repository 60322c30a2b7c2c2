// Decides from the believed pulses whether the speed is steady, and forecasts the turn that each
// one starts. `on_pulse` runs once a turn, so it may divide.
must not panic

import ./timer { Ticks, ticks_per_minute }
import ./tuning { Tuning, slowest_rpm }

// The timer may measure a turn this many ticks too long or short. So two equal turns can differ by
// twice that, and a pulse can miss the forecast from them by four times that. However the
// controller is tuned, none of this counts against the motor.
const rounding = 1

const longest_turn = ticks_per_minute / slowest_rpm + rounding

type Period = Int where 1 <= it <= longest_turn

pub data Forecast {
  start: Ticks,     // when the turn's pulse came
  period: Int,      // how long the turn should take
  trend: Int,       // how much longer that is than the turn before
  overdue_at: Int,  // the first tick at which the next pulse is too late
} where 1 <= period <= 2 * longest_turn and -period <= 2 * trend <= period

// A believed pulse, and whether it started a painted turn by a relight.
pub data Pulse { at: Int, is_relight: Bool }

pub type Predictor {
  pub readonly tuning: Tuning,
  pub readonly forecast: Forecast? = none,  // This is none unless the speed is steady.
  last_pulse: Ticks? = none,
  last_period: Period? = none,  // This is none if the last turn was outside the speed range.
  steady_turns: Size = 0,  // It stops counting once there are enough.
  pub readonly is_relit: Bool = false,  // whether the last pulse was a relight
  pub readonly pulses: ProofOnly<List<Pulse>> = proof_only([]),
}
  // There's a forecast only after enough steady turns, and it's for the turn now under way.
  claim @steady_turns <= @tuning.steady_turns
  claim (@forecast is not none) == (@steady_turns == @tuning.steady_turns)
  claim if @forecast is some(forecast) { @last_pulse == forecast.start }

  // The turns that were counted are the latest ones, and each of them really was steady.
  claim @steady_turns == 0 or (@pulses.size >= @steady_turns + 2 and @last_period is not none)
  claim every i in 2..@pulses.size {
    if i >= @pulses.size - @steady_turns {
      is_steady(@tuning, turn_before(@pulses, i - 1), turn_before(@pulses, i))
    }
  }

  // A relight has to be allowed, never follows another, and takes a half that was a steady turn.
  claim if @is_relit { @forecast is not none }
  claim every i in 0..@pulses.size {
    if @pulses[i].is_relight {
      @tuning.relight
        and i >= 2
        and not @pulses[i - 1].is_relight
        and is_steady(@tuning, turn_before(@pulses, i - 1), turn_before(@pulses, i))
    }
  }

  claim if @last_pulse is some(last) {
    @pulses.size >= 1 and @pulses[@pulses.size - 1] == Pulse { at: last, is_relight: @is_relit }
  }

  claim if @last_period is some(period) {
    @pulses.size >= 2
      and @last_pulse is not none
      and period == turn_before(@pulses, @pulses.size - 1)
      and is_in_range(@tuning, period)
  }

  // Nothing is forgotten, and the count only ever started again for a reason.
  claim if @last_pulse is none { @pulses.size == 0 }
  claim if @last_period is none and @pulses.size >= 2 {
    not is_in_range(@tuning, turn_before(@pulses, @pulses.size - 1))
  }

  claim if @forecast is none and @pulses.size >= @steady_turns + 3 {
    not is_good_pulse(@tuning, @pulses, @pulses.size - @steady_turns - 1)
  }

  // The forecast is the one that the last two turns give.
  claim if @forecast is some(forecast) {
    is_forecast(
      forecast,
      @tuning,
      trend_base(@pulses, @pulses.size - 1),
      turn_before(@pulses, @pulses.size - 1),
    )
  }

spec fn gap_before(pulses: [Pulse], i: Int) -> Int {
  if 1 <= i < pulses.size { pulses[i].at - pulses[i - 1].at } else { 0 }
}

spec fn is_relight(pulses: [Pulse], i: Int) -> Bool {
  0 <= i < pulses.size and pulses[i].is_relight
}

// At a relight, half of the gap counts as the last turn.
spec fn turn_before(pulses: [Pulse], i: Int) -> Int {
  if is_relight(pulses, i) { gap_before(pulses, i) / 2 } else { gap_before(pulses, i) }
}

// The turn from which the trend is measured at a pulse. A relight has no trend.
spec fn trend_base(pulses: [Pulse], i: Int) -> Int {
  if is_relight(pulses, i) { turn_before(pulses, i) } else { turn_before(pulses, i - 1) }
}

spec fn is_in_range(tuning: Tuning, period: Int) -> Bool {
  (period - 1) * tuning.min_rpm <= ticks_per_minute
    and (period + 1) * tuning.max_rpm >= ticks_per_minute
}

spec fn is_steady(tuning: Tuning, earlier: Int, later: Int) -> Bool {
  is_within_share = 1000 * later >= earlier * (1000 - tuning.steady_permille)
    and 1000 * later <= earlier * (1000 + tuning.steady_permille)
  is_in_range(tuning, earlier)
    and is_in_range(tuning, later)
    and (is_within_share or earlier - 2 <= later <= earlier + 2)
}

spec fn expected_turn(tuning: Tuning, earlier: Int, later: Int) -> Int {
  later + (later - earlier) * tuning.trend_percent / 100
}

spec fn is_overdue(tuning: Tuning, expected: Int, waited: Int) -> Bool {
  1000 * waited > expected * (1000 + tuning.overdue_permille) and waited > expected + 4
}

spec fn is_forecast(forecast: Forecast, tuning: Tuning, earlier: Int, later: Int) -> Bool {
  forecast.period == expected_turn(tuning, earlier, later)
    and forecast.trend == forecast.period - later
    and is_overdue(tuning, forecast.period, forecast.overdue_at - forecast.start)
    and not is_overdue(tuning, forecast.period, forecast.overdue_at - forecast.start - 1)
}

// Whether a pulse ends a steady turn, and comes in time by the two turns before that one.
spec fn is_good_pulse(tuning: Tuning, pulses: [Pulse], i: Int) -> Bool {
  expected = expected_turn(tuning, trend_base(pulses, i - 1), turn_before(pulses, i - 1))
  is_steady(tuning, turn_before(pulses, i - 1), turn_before(pulses, i))
    and (i < 3 or not is_overdue(tuning, expected, turn_before(pulses, i)))
}

// Enough good pulses bring a forecast, whatever came before them.
pub proof fn good_pulses_bring_a_forecast(predictor: Predictor) {
  spec (tuning, pulses) = (predictor.tuning, predictor.pulses)

  require pulses.size >= tuning.steady_turns + 2
  require every i in pulses.size - tuning.steady_turns..pulses.size {
    is_good_pulse(tuning, pulses, i)
  }

  claim predictor.forecast is not none
}

// However it's tuned, a motor that has settled at a speed in the range isn't left in the dark. It
// makes `turns` turns in `ticks` ticks, and the timer may measure each a tick too long or short.
// From power-up it takes one turn less.
pub proof fn a_settled_motor_is_forecast(predictor: Predictor, turns: Int, ticks: Int) {
  spec (tuning, pulses) = (predictor.tuning, predictor.pulses)

  require turns >= 1 and pulses.size >= tuning.steady_turns + 2
  require tuning.min_rpm * ticks <= turns * ticks_per_minute <= tuning.max_rpm * ticks
  require every i in max(1, pulses.size - tuning.steady_turns - 2)..pulses.size {
    (gap_before(pulses, i) * turns - ticks).abs() <= turns
  }

  claim predictor.forecast is not none

  prove every i in max(1, pulses.size - tuning.steady_turns - 2)..pulses.size {
    is_in_range(tuning, gap_before(pulses, i))
      and (gap_before(pulses, i) - ticks / turns).abs() <= 1
  } by {
    a_rounded_turn_is_in_range(tuning, turns, ticks, gap_before(pulses, i))
  }

  good_pulses_bring_a_forecast(predictor)
}

proof fn a_rounded_turn_is_in_range(tuning: Tuning, turns: Int, ticks: Int, measured: Int) {
  require turns >= 1 and (measured * turns - ticks).abs() <= turns
  require tuning.min_rpm * ticks <= turns * ticks_per_minute <= tuning.max_rpm * ticks

  claim is_in_range(tuning, measured)
  claim (measured - ticks / turns).abs() <= 1
}

// If its turns all measure the same, its next pulse is expected just when it will come.
pub proof fn an_even_motor_is_forecast(predictor: Predictor, period: Int) {
  spec (tuning, pulses) = (predictor.tuning, predictor.pulses)

  require is_in_range(tuning, period) and pulses.size >= tuning.steady_turns + 2
  require every i in max(1, pulses.size - tuning.steady_turns - 2)..pulses.size {
    gap_before(pulses, i) == period
  }

  claim predictor.forecast is some(forecast)
    and forecast.period == period
    and forecast.trend == 0
    and forecast.overdue_at > forecast.start + period
}

pub fn Predictor.new(tuning: Tuning) -> Predictor { Predictor { tuning } }

// Whether the turn that was forecast is still being painted.
pub fn Predictor.is_expecting(self, now: Ticks) -> Bool {
  @forecast is some(forecast) and now < forecast.overdue_at
}

// Whether a pulse now would come in a painted turn, and too soon to end a steady one.
pub fn Predictor.is_too_soon(self, now: Ticks) -> Bool {
  claim {
    earlier = turn_before(@pulses, @pulses.size - 1)
    result
      == (@forecast is some(forecast)
        and now < forecast.overdue_at
        and now - forecast.start < earlier
        and not is_steady(@tuning, earlier, now - forecast.start))
  }

  @is_expecting(now)
    and @last_pulse is some(last)
    and @last_period is some(earlier)
    and now - last < earlier
    and not (period_in_range(@tuning, now - last) is some(later)
      and is_close(@tuning, earlier, later))
}

pub fn Predictor.on_pulse(edit self, now: Ticks) {
  claim @pulses == old @pulses + [Pulse { at: now, is_relight: @is_relit }]
  claim @last_pulse == now and @tuning == old @tuning

  // A pulse that was overdue brings a forecast only by a relight.
  claim if old @forecast is some(expected) and now >= expected.overdue_at {
    (@forecast is not none) == @is_relit
  }

  // That's when the setting is on, the overdue turn wasn't itself relit, and half of the time since
  // its pulse would have been a steady turn. The half is then the forecast.
  claim @is_relit
    == (old @forecast is some(expected)
      and now >= expected.overdue_at
      and @tuning.relight
      and not old @is_relit
      and is_steady(@tuning, turn_before(@pulses, @pulses.size - 2), (now - expected.start) / 2))
  claim if @is_relit and old @last_pulse is some(last) {
    @forecast is some(forecast) and forecast.period == (now - last) / 2 and forecast.trend == 0
  }

  // Otherwise a steady turn counts unless its pulse was overdue, and any other starts the count
  // again.
  claim if not @is_relit {
    last = @pulses.size - 1
    counts = is_steady(@tuning, turn_before(@pulses, last - 1), turn_before(@pulses, last))
      and not (old @forecast is some(expected) and now >= expected.overdue_at)
    @steady_turns == if counts { min(old @steady_turns + 1, @tuning.steady_turns) } else { 0 }
  }

  // However it's tuned, the next pulse is overdue before the last turn could have been made twice.
  claim if @forecast is some(forecast) {
    now < forecast.overdue_at < now + 2 * turn_before(@pulses, @pulses.size - 1)
  }

  ending = @judge_turn(now)
  @forecast = none
  match ending {
    :steady(earlier, later) => {
      @last_period = later
      @steady_turns = min(@steady_turns, @tuning.steady_turns - 1) + 1
      if @steady_turns == @tuning.steady_turns {
        @forecast = extrapolate(@tuning, now, earlier, later)
      }
    }
    :relight(period) => {
      @last_period = period
      @forecast = extrapolate(@tuning, now, period, period)
    }
    :unsteady(period) => {
      @last_period = period
      @steady_turns = 0
    }
  }

  @last_pulse = now
  @is_relit = ending is :relight(_)
  @pulses = proof_only(@pulses + [Pulse { at: now, is_relight: @is_relit }])
}

// How a pulse ends its turn.
type Ending =
  // It came in time, and the turn was close to the one before.
  | steady(earlier: Period, later: Period)
  // Just one pulse seems to have been lost, so half of the gap counts as the turn.
  | relight(Period)
  // The count of steady turns starts again. The period is none if it's outside the speed range.
  | unsteady(Period?)

fn Predictor.judge_turn(self, now: Ticks) -> Ending {
  last = @last_pulse else return :unsteady(none)
  gap = now - last
  period = period_in_range(@tuning, gap)
  earlier = @last_period else return :unsteady(period)
  was_overdue = @forecast is some(forecast) and now >= forecast.overdue_at
  if not was_overdue and period is some(later) and is_close(@tuning, earlier, later) {
    return :steady(earlier, later)
  }

  may_relight = was_overdue and @tuning.relight and not @is_relit
  if may_relight
      and period_in_range(@tuning, gap / 2) is some(half)
      and is_close(@tuning, earlier, half) {
    return :relight(half)
  }

  :unsteady(period)
}

fn period_in_range(tuning: Tuning, ticks: Int) -> Period? {
  period = try Period.of(ticks)
  is_too_slow = (period - rounding) * tuning.min_rpm > ticks_per_minute
  is_too_fast = (period + rounding) * tuning.max_rpm < ticks_per_minute
  if is_too_slow or is_too_fast { none } else { period }
}

fn is_close(tuning: Tuning, earlier: Period, later: Period) -> Bool {
  change = (later - earlier).abs()
  1000 * change <= earlier * tuning.steady_permille or change <= 2 * rounding
}

fn extrapolate(tuning: Tuning, now: Ticks, earlier: Period, later: Period) -> Forecast {
  // A steady turn is within a quarter of the one before, since that's the largest `Permille`. That
  // keeps the trend to half of the forecast period at most, as a `Forecast` needs.
  require 3 * earlier <= 4 * later <= 5 * earlier

  // The pulse is overdue from the first tick that's later than the allowance.
  claim result.start == now
  claim not is_overdue(tuning, result.period, result.overdue_at - 1 - now)
  claim is_overdue(tuning, result.period, result.overdue_at - now)

  trend = (later - earlier) * tuning.trend_percent / 100
  period = later + trend
  allowance = max(period * tuning.overdue_permille / 1000, 4 * rounding)
  Forecast { start: now, period, trend, overdue_at: now + period + allowance + 1 }
}
