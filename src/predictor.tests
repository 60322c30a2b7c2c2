const turn = 640_000  // 1,500 rpm

// Returns the forecast after a pulse at tick 0 and then turns of these lengths.
fn forecast_after(periods: [Int], tuning: Tuning = Tuning {}) -> Forecast? {
  var predictor = Predictor(tuning), now = 0
  predictor.on_pulse(now)
  for period in periods {
    now += period
    predictor.on_pulse(now)
  }

  predictor.forecast
}

test "the speed is steady once four turns have each matched the one before" {
  expect forecast_after([turn; 4]) is none
  expect forecast_after([turn; 5])
    == Forecast { start: 5 * turn, period: turn, trend: 0, overdue_at: 6 * turn + 12_801 }
}

test "a steady turn may differ by 2%, and not a tick more" {
  tuning = Tuning { steady_turns: 1 }
  sign = each(-1, 1)
  expect forecast_after([turn, turn + sign * 12_800], tuning) is not none
  expect forecast_after([turn, turn + sign * 12_801], tuning) is none
}

test "the speed range includes both its ends, and a tick of rounding" {
  expect forecast_after([each(159_999, 160_000, 1_600_000, 1_600_001); 5]) is not none
  expect forecast_after([each(0, 159_998, 1_600_002, 1 << 50); 5]) is none
}

test "with no tolerance, just the timer's rounding is allowed" {
  tuning = Tuning { steady_turns: 1, steady_permille: 0, overdue_permille: 0 }
  sign = each(-1, 1)
  expect forecast_after([turn, turn + sign * 2], tuning) is not none
  expect forecast_after([turn, turn + sign * 3], tuning) is none
  expect forecast_after([turn, turn], tuning)?.overdue_at == 3 * turn + 5
}

test "the last change in a turn's length is expected again" {
  periods = [turn, turn, turn, turn, turn - 1000]
  expect forecast_after(periods) is some(Forecast { period: 638_000, trend: -1000, .. })
  expect forecast_after(periods, Tuning { trend_percent: 25 })
    is some(Forecast { period: 638_750, trend: -250, .. })
}

test "an overdue pulse starts the count again, even if its turn would pass as steady" {
  tuning = Tuning { steady_turns: 2, overdue_permille: 1 }
  late = turn + 641
  expect forecast_after([turn, turn, turn, late - 1], tuning) is not none
  expect forecast_after([turn, turn, turn, late], tuning) is none
  expect forecast_after([turn, turn, turn, late, late], tuning) is none
  expect forecast_after([turn, turn, turn, late, late, late], tuning) is not none
}

test "a lost pulse or a false one starts the count again" {
  fault: List<Int> = if each(true, false) { [2 * turn] } else { [turn / 3, turn - turn / 3] }
  before = List.filled(5, turn) + fault
  expect forecast_after(before + List.filled(each(0..5), turn)) is none
  expect forecast_after(before + List.filled(5, turn)) is not none
}
