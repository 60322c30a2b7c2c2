const turn = 640_000  // 1,500 rpm

// Returns the forecast after a pulse at tick 0 and then turns of these lengths.
fn forecast_after(periods: [Int], tuning: Tuning = Tuning {}) -> Forecast? {
  var predictor = Predictor(tuning), now = 0
  predictor.on_pulse(now)
  for period in periods {
    now += period
    predictor.on_pulse(now)
  }

  predictor.forecast
}

test "the speed is steady once four turns have each matched the one before" {
  expect forecast_after([turn; 4]) is none
  expect forecast_after([turn; 5])
    == Forecast { start: 5 * turn, period: turn, trend: 0, overdue_at: 6 * turn + 12_801 }
}

test "a steady turn may differ by 2%, and not a tick more" {
  tuning = Tuning { steady_turns: 1 }
  sign = each(-1, 1)
  expect forecast_after([turn, turn + sign * 12_800], tuning) is not none
  expect forecast_after([turn, turn + sign * 12_801], tuning) is none
}

test "the speed range includes both its ends, and a tick of rounding" {
  expect forecast_after([each(159_999, 160_000, 1_600_000, 1_600_001); 5]) is not none
  expect forecast_after([each(0, 159_998, 1_600_002, 1 << 50); 5]) is none
}

test "with no tolerance, just the timer's rounding is allowed" {
  tuning = Tuning { steady_turns: 1, steady_permille: 0, overdue_permille: 0 }
  sign = each(-1, 1)
  expect forecast_after([turn, turn + sign * 2], tuning) is not none
  expect forecast_after([turn, turn + sign * 3], tuning) is none
  expect forecast_after([turn, turn], tuning)?.overdue_at == 3 * turn + 5
}

test "the last change in a turn's length is expected again" {
  periods = [turn, turn, turn, turn, turn - 1000]
  expect forecast_after(periods) is some(Forecast { period: 638_000, trend: -1000, .. })
  expect forecast_after(periods, Tuning { trend_percent: 25 })
    is some(Forecast { period: 638_750, trend: -250, .. })
}

test "an overdue pulse starts the count again, even if its turn would pass as steady" {
  tuning = Tuning { steady_turns: 2, overdue_permille: 1 }
  late = turn + 641
  expect forecast_after([turn, turn, turn, late - 1], tuning) is not none
  expect forecast_after([turn, turn, turn, late], tuning) is none
  expect forecast_after([turn, turn, turn, late, late], tuning) is none
  expect forecast_after([turn, turn, turn, late, late, late], tuning) is not none
}

test "a lost pulse or a false one starts the count again" {
  fault: List<Int> = if each(true, false) { [2 * turn] } else { [turn / 3, turn - turn / 3] }
  before = List.filled(5, turn) + fault
  expect forecast_after(before + List.filled(each(0..5), turn)) is none
  expect forecast_after(before + List.filled(5, turn)) is not none
}

const relighting = Tuning { steady_turns: 2, relight: true }

test "after a lost pulse, half of the gap is the forecast, rounded down and with no trend" {
  gap = 2 * (turn + 1000) + each(0, 1)
  start = 3 * turn + 500 + gap
  periods = [turn, turn, turn + 500, gap]
  expect forecast_after(periods, relighting)
    == Forecast { start, period: turn + 1000, trend: 0, overdue_at: start + turn + 13_821 }

  // The next trend is measured from the half.
  expect forecast_after(periods + [turn + 1300], relighting)
    is some(Forecast { period: 641_600, trend: 300, .. })
}

test "a relight takes a half that's close to the last turn, and in range" {
  (tuning, shortest, longest) = each(
    (relighting, turn - 12_800, turn + 12_800),
    (Tuning { ..relighting, overdue_permille: 0 }, turn - 12_800, turn + 12_800),
    (Tuning { ..relighting, min_rpm: 1500, max_rpm: 1500 }, turn - 1, turn + 1),
  )

  for gap in [2 * shortest, 2 * longest + 1] {
    expect forecast_after([turn, turn, turn, gap], tuning) is not none
  }

  for gap in [2 * shortest - 1, 2 * longest + 2, 3 * turn] {
    expect forecast_after([turn, turn, turn, gap], tuning) is none
  }
}

test "only the first pulse after a painted turn is overdue can relight" {
  expect forecast_after([turn, turn, 2 * turn], relighting) is none
  expect forecast_after([turn, turn, turn, 3 * turn, 2 * turn], relighting) is none
  expect forecast_after([turn, turn, turn, turn / 2, 2 * turn], relighting) is none
}

test "it never relights twice running" {
  relit: List<Int> = [turn, turn, turn, 2 * turn]
  expect forecast_after(relit + [turn, 2 * turn], relighting) is not none
  expect forecast_after(relit + [2 * turn] + List.filled(each(0..3), turn), relighting) is none
  expect forecast_after(relit + [2 * turn, turn, turn, turn], relighting) is not none
}
