import ./tuning { Strays, Tuning }

const turn = 640_000  // 1,500 rpm

// Returns the verdicts on pulses that come after these gaps, once there have been this many even
// ones. Six of those start a painted turn.
fn verdicts(tuning: Tuning, gaps: [Int], even_pulses: Int = 6) -> List<Verdict> {
  var filter = Filter(), predictor = Predictor(tuning), now = 0, all = List<Verdict>()
  for gap in List.filled(even_pulses, turn) + gaps {
    now += gap
    verdict = filter.on_pulse(predictor, now)
    if verdict is :believed { predictor.on_pulse(now) }
    all.push(verdict)
  }

  all.split_off(even_pulses)
}

test "a bounce comes less than the debounce time after the pulse before, lit or dark" {
  (tuning, even_pulses) = (Tuning { debounce_us: 500 }, each(1, 6))
  expect verdicts(tuning, [each(0, 7999)], even_pulses) == [:bounce]
  expect verdicts(tuning, [8000], even_pulses) == [:believed]
}

test "unbroken chatter counts as silence" {
  expect verdicts(Tuning { debounce_us: 500 }, List.filled(200, 7999) + [8000])
    == List.filled(200, Verdict.bounce) + [Verdict.believed]
}

test "the first pulse is believed, even at power-up" {
  expect verdicts(Tuning { debounce_us: 500 }, [0], even_pulses: 0) == [:believed]
}

test "a stray is too soon for a steady turn, by its change in length or by the top speed" {
  (max_rpm, shortest) = each((6000, turn - 12_800), (1500, turn - 1))
  tuning = Tuning { max_rpm, max_strays: 1 }
  expect verdicts(tuning, [each(0, shortest - 1)]) == [:stray]
  expect verdicts(tuning, [each(shortest, turn + 12_801)]) == [:believed]
}

test "there are no strays in the dark" {
  expect verdicts(Tuning { max_strays: 1 }, [turn / 2], each(1..6)) == [:believed]

  // After a turn that's 2% shorter, a pulse is overdue a little before it could end a steady one.
  tuning = Tuning { max_strays: 1, overdue_permille: 0 }
  expect verdicts(tuning, [627_200, 614_404]) == [:believed, :stray]
  expect verdicts(tuning, [627_200, 614_405]) == [:believed, :believed]
}

test "a bounce isn't a stray, and a stray can make a bounce of the real pulse" {
  tuning = Tuning { debounce_us: 5000, max_strays: 1 }
  expect verdicts(tuning, [100, turn - 20_100, 20_000]) == [:bounce, :stray, :bounce]
}

test "a doubled speed is believed after that many strays" (max_strays: Strays) {
  found = verdicts(Tuning { max_strays }, List.filled(2 * max_strays + 20, turn / 2))
  for i, verdict in found {
    expect (verdict is :stray) == (i % 2 == 0 and i < 2 * max_strays)
  }
}

test "the count starts again after a painted turn with no stray, and whenever painting stops" {
  noisy_turn: List<Int> = [turn / 2, turn / 2]
  between = each(
    noisy_turn + [turn],
    noisy_turn + noisy_turn + List.filled(5, turn),
    [turn / 2, turn] + List.filled(5, turn),
  )

  expect verdicts(Tuning { max_strays: 1 }, between + noisy_turn + noisy_turn).last_items(4)
    == [:stray, :believed, :believed, :believed]
}

test "the count starts again at a relight" {
  gaps = [turn / 2, 3 * turn / 2, turn / 2, turn / 4]
  expect verdicts(Tuning { max_strays: 1, relight: true }, gaps)
    == [:stray, :believed, :stray, :believed]
}

test "by default, every pulse is believed" (gaps: List<u16>) {
  expect verdicts(Tuning {}, gaps.map(gap => Int(gap))).all(verdict => verdict is :believed)
}
