import ./predictor { Tuning }

const turn = 640_000  // 1,500 rpm

// Returns the verdicts on pulses that come after these gaps, once there have been this many even
// ones. Six of those start a painted turn.
fn verdicts(tuning: Tuning, gaps: [Int], even_pulses: Int = 6) -> List<Verdict> {
  var filter = Filter(), predictor = Predictor(tuning), now = 0, all = List<Verdict>()
  for gap in List.filled(even_pulses, turn) + gaps {
    now += gap
    verdict = filter.on_pulse(predictor, now)
    if verdict is :believed { predictor.on_pulse(now) }
    all.push(verdict)
  }

  all.split_off(even_pulses)
}

test "a bounce comes less than the debounce time after the pulse before, lit or dark" {
  (tuning, even_pulses) = (Tuning { debounce_us: 500 }, each(1, 6))
  expect verdicts(tuning, [each(0, 7999)], even_pulses) == [:bounce]
  expect verdicts(tuning, [8000], even_pulses) == [:believed]
}

test "unbroken chatter counts as silence" {
  expect verdicts(Tuning { debounce_us: 500 }, List.filled(200, 7999) + [8000])
    == List.filled(200, Verdict.bounce) + [Verdict.believed]
}

test "the first pulse is believed, even at power-up" {
  expect verdicts(Tuning { debounce_us: 500 }, [0], even_pulses: 0) == [:believed]
}

test "by default, every pulse is believed" (gaps: List<u16>) {
  expect verdicts(Tuning {}, gaps.map(gap => Int(gap))).all(verdict => verdict is :believed)
}
