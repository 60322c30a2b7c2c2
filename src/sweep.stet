// Steps through the columns of one forecast turn, using only additions and a shift.
//
// The arm is expected to be a fraction x of the way around at
//
//   start + period * x + trend * x * (x - 1) / 2
//
// which, with all of the trend, is the parabola through the last three pulses. On a parabola, each
// column's length differs from the one before by a constant. So the divisions are done once, as the
// turn starts, and each column then takes two additions.
must not panic

part proofs/sweep

import ./predictor { Forecast }
import ./timer { Ticks }

const most_columns = 16_384

pub type ColumnCount = Int where 2 <= it <= most_columns

// Times are kept in units of 2^-32 ticks. Even over the most columns, the rounding errors then add
// up to less than a sixteenth of a tick.
const fraction_bits = 32
const one_tick = 1 << fraction_bits

// Returns how long after the turn's start the parabola above reaches a column. That's a fraction of
// a tick, so it's multiplied by `scale(columns)`.
spec fn scaled_start(forecast: Forecast, columns: Int, column: Int) -> Int {
  2 * forecast.period * column * columns + forecast.trend * column * (column - columns)
}

spec fn scale(columns: Int) -> Int { 2 * columns * columns }

// A time is too early or too late for a column's start if it's out by more than 9/16 of a tick.
// Rounding to a whole tick takes 8 of those.
pub spec fn is_too_early(forecast: Forecast, columns: Int, column: Int, time: Int) -> Bool {
  scale(columns) * (16 * (time - forecast.start) + 9) < 16 * scaled_start(forecast, columns, column)
}

pub spec fn is_too_late(forecast: Forecast, columns: Int, column: Int, time: Int) -> Bool {
  scale(columns) * (16 * (time - forecast.start) - 9) > 16 * scaled_start(forecast, columns, column)
}

// The parabola goes through this turn's pulse and the expected one. It also goes through the two
// before, if their turns were each `trend` shorter than the next.
pub proof fn parabola_meets_the_pulses(forecast: Forecast, columns: ColumnCount) {
  claim scaled_start(forecast, columns, 0) == 0
  claim scaled_start(forecast, columns, columns) == scale(columns) * forecast.period
  claim scaled_start(forecast, columns, -columns)
    == -scale(columns) * (forecast.period - forecast.trend)
  claim scaled_start(forecast, columns, -2 * columns)
    == -scale(columns)
      * ((forecast.period - forecast.trend) + (forecast.period - 2 * forecast.trend))
}

pub type Sweep {
  pub readonly column: Size,  // the column that's due
  pub readonly columns: ColumnCount,
  pub readonly forecast: ProofOnly<Forecast>,
  start: Ticks,
  end: Int,     // when this column ends, counted from the start
  length: Int,  // how long this column lasts
  growth: Int,  // how much longer the next one lasts
} where column < columns
  claim @start == @forecast.start
  claim is_tracking(@forecast, @columns, @column, @end, @length, @growth)

// Whether each of the three numbers is as near to its exact value as rounding leaves it.
spec fn is_tracking(
  forecast: Forecast,
  columns: Int,
  column: Int,
  end: Int,
  length: Int,
  growth: Int,
) -> Bool {
  exact_end = one_tick * scaled_start(forecast, columns, column + 1)
  exact_length = exact_end - one_tick * scaled_start(forecast, columns, column)
  (scale(columns) * growth - 2 * one_tick * forecast.trend).abs() <= scale(columns)
    and (scale(columns) * length - exact_length).abs() <= scale(columns) * (column + 2)
    and (scale(columns) * (end - one_tick / 2) - exact_end).abs()
      <= scale(columns) * (column + 1) * (most_columns + 1)
}

pub fn Sweep.new(forecast: Forecast, columns: ColumnCount) -> Sweep {
  claim result.column == 0 and result.columns == columns and result.forecast == forecast

  growth = forecast.trend * one_tick / (columns * columns)
  length = (2 * forecast.period - forecast.trend) * (one_tick / 2) / columns + growth / 2

  // The extra half of a tick makes the shift in `column_end` round to the nearest.
  end = length + one_tick / 2
  Sweep {
    column: 0,
    columns,
    forecast: proof_only(forecast),
    start: forecast.start,
    end,
    length,
    growth,
  }
}

// Returns when the next column is due. The last column has no end, since only a pulse starts a
// turn.
pub fn Sweep.column_end(self) -> Int? {
  claim (result is none) == (@column == @columns - 1)
  claim if result is some(end) {
    not is_too_early(@forecast, @columns, @column + 1, end)
      and not is_too_late(@forecast, @columns, @column + 1, end)
  }

  if @column + 1 < @columns { @start + (@end >> fraction_bits) } else { none }
}

// Moves on to the column that's due now, passing over any whose time has gone.
pub fn Sweep.advance_to(edit self, now: Ticks) {
  claim never allocates
  claim terminates
  claim @column >= old @column and @columns == old @columns and @forecast == old @forecast
  claim if @column_end() is some(end) { end > now }

  // It never moves to a column before that column's time.
  claim @column == old @column or not is_too_early(@forecast, @columns, @column, now)

  while @column_end() is some(end) and end <= now {
    proof tracking_goes_on(@forecast, @columns, @column, @end, @length, @growth)
    proof tracking_is_bounded(@forecast, @columns, @column, @end, @length, @growth)
    @column += 1
    @length += @growth
    @end += @length
  }
}
