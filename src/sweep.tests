type TestPeriod = Int where 1 <= it <= 192_000_000
type TrendPermille = Int where -500 <= it <= 500

fn forecast_of(period: Int, trend: Int) -> Forecast {
  Forecast { start: 1000, period, trend, overdue_at: 1001 + period }
}

// The plain version works each column's start out afresh, by dividing.
fn exact_start(forecast: Forecast, column: Int, columns: Int) -> F64 {
  x = F64(column) / F64(columns)
  F64(forecast.start) + F64(forecast.period) * x + F64(forecast.trend) * x * (x - 1.0) / 2.0
}

fn expect_exact_columns(forecast: Forecast, columns: ColumnCount) {
  var sweep = Sweep(forecast, columns)
  while sweep.column_end() is some(end) {
    column = sweep.column
    expect (F64(end) - exact_start(forecast, column + 1, columns)).abs() < 0.5 + 1.0 / 16.0

    sweep.advance_to(end - 1)
    expect sweep.column == column
    sweep.advance_to(end)
    expect sweep.column > column
  }

  expect sweep.column == columns - 1
}

test "every column starts on the tick that division gives" (
  period: TestPeriod,
  trend: TrendPermille,
  columns: ColumnCount,
) {
  expect_exact_columns(forecast_of(period, period * trend / 1000), columns)
}

test "rounding doesn't build up, even at the limits" {
  period = each(9600, 640_007, 192_000_000)
  trend = each(-period / 2, -1, 0, 1, period / 2)
  expect_exact_columns(forecast_of(period, trend), each(2, 16_383, 16_384))
}

test "a late call passes over columns, and stays on the last" {
  var sweep = Sweep(forecast_of(3600, 0), 360)
  sweep.advance_to(1075)
  expect sweep.column == 7 and sweep.column_end() == 1080
  sweep.advance_to(1 << 50)
  expect sweep.column == 359 and sweep.column_end() is none
}
