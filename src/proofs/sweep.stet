// Why the sweep's additions stay near the parabola, and can't overflow.
part of sweep

proof fn tracking_goes_on(
  forecast: Forecast,
  columns: ColumnCount,
  column: Int,
  end: Int,
  length: Int,
  growth: Int,
) {
  require 0 <= column < columns - 1 and is_tracking(forecast, columns, column, end, length, growth)

  claim is_tracking(forecast, columns, column + 1, end + length + growth, length + growth, growth)
}

proof fn tracking_is_bounded(
  forecast: Forecast,
  columns: ColumnCount,
  column: Int,
  end: Int,
  length: Int,
  growth: Int,
) {
  require 0 <= column < columns and is_tracking(forecast, columns, column, end, length, growth)

  claim growth.abs() <= 1 << 61 and length.abs() <= 1 << 61 and end.abs() <= 1 << 61

  start_is_bounded(forecast, columns, column + 1)
}

proof fn start_is_bounded(forecast: Forecast, columns: ColumnCount, column: Int) {
  require 0 <= column <= columns

  claim scaled_start(forecast, columns, column).abs() <= scale(columns) * (1 << 28)
}
