// Steps through the columns of one forecast turn, using only additions and a shift.
//
// The arm is expected to be a fraction x of the way around at
//
//   start + period * x + trend * x * (x - 1) / 2
//
// which, with all of the trend, is the parabola through the last three pulses. On a parabola, each
// column's length differs from the one before by a constant. So the divisions are done once, as the
// turn starts, and each column then takes two additions.
import ./predictor { Forecast }
import ./timer { Ticks }

pub type ColumnCount = Int where 2 <= it <= 16_384

// Times are kept in units of 2^-32 ticks. Even over the most columns, the rounding errors then add
// up to less than a sixteenth of a tick.
const fraction_bits = 32
const one_tick = 1 << fraction_bits

pub type Sweep {
  pub readonly column: Size,  // the column that's due
  last_column: Size,
  start: Ticks,
  end: Int,     // when this column ends, counted from the start
  length: Int,  // how long this column lasts
  growth: Int,  // how much longer the next one lasts
} where column <= last_column

pub fn Sweep.new(forecast: Forecast, columns: ColumnCount) -> Sweep {
  growth = forecast.trend * one_tick / (columns * columns)
  length = (2 * forecast.period - forecast.trend) * (one_tick / 2) / columns + growth / 2

  // The extra half of a tick makes the shift in `column_end` round to the nearest.
  end = length + one_tick / 2
  Sweep { column: 0, last_column: columns - 1, start: forecast.start, end, length, growth }
}

// Returns when the next column is due. The last column has no end, since only a pulse starts a
// turn.
pub fn Sweep.column_end(self) -> Int? {
  if @column < @last_column { @start + (@end >> fraction_bits) } else { none }
}

// Moves on to the column that's due now, passing over any whose time has gone.
pub fn Sweep.advance_to(edit self, now: Ticks) {
  claim never allocates
  claim @column >= old @column
  claim if @column_end() is some(end) { end > now }

  while @column_end() is some(end) and end <= now {
    @column += 1
    @length += @growth
    @end += @length
  }
}
