fn pulses_from(flaws: Flaws, index_ms: [Int]) -> List<Int> {
  var sensor = Sensor(flaws, 7), pulses = List<Int>()
  for time in index_ms { sensor.on_index(timer.from_ms(time)) }
  while sensor.next_pulse() is some(time) {
    pulses.push(time)
    sensor.remove_pulse()
  }

  pulses
}

test "a dropout loses pulses, and false ones come in their place in time" {
  flaws = Flaws { dropouts: [Dropout { from_ms: 20, to_ms: 40 }], false_pulses_ms: [45, 5] }
  expect pulses_from(flaws, [10, 20, 30, 40, 50]) == [5, 10, 40, 45, 50].map(ms => 16_000 * ms)
}

test "a pulse is lost just if a dropout covers it, in any order" (spans: List<(u8, u8)>) {
  dropouts =
    spans.map(((from, length)) => Dropout { from_ms: from, to_ms: Int(from) + length % 16 })
  index_ms = List.filled_by(90, turn => 3 * turn)
  kept = index_ms.filter(ms => not dropouts.any(dropout => dropout.from_ms <= ms < dropout.to_ms))
  expect pulses_from(Flaws { dropouts }, index_ms) == kept.map(ms => 16_000 * ms)
}

test "jitter delays pulses by up to its limit" {
  pulses = pulses_from(Flaws { jitter_us: 1 }, List.filled_by(500, ms => ms))
  delays = pulses.map(time => time % 16_000)
  expect delays.size == 500 and delays.min() == 0 and delays.max() == 16
}

test "each real pulse is repeated after each delay, on top of its jitter" (bounces_us: Bounces) {
  index_ms = [10, 50, 90]
  real = pulses_from(Flaws { jitter_us: 300 }, index_ms)
  bounces = real.flat_map(pulse => bounces_us.map(delay => pulse + 16 * delay))
  expect pulses_from(Flaws { jitter_us: 300, bounces_us }, index_ms) == (real + bounces).sorted()
}

test "a dropout hides an index with its bounces and no others, and false pulses don't bounce" {
  flaws = Flaws {
    bounces_us: [3000],
    dropouts: [Dropout { from_ms: 11, to_ms: 21 }],
    false_pulses_ms: [25],
  }

  expect pulses_from(flaws, [10, 20, 30]) == [10, 13, 25, 30, 33].map(ms => 16_000 * ms)
}

fn read_bounces(delays: [Int]) -> Flaws {
  json.decode_strict<Flaws>("\{\"bounces_us\": {json.encode(delays)}}")
}

test "there may be 16 bounces, each after 1 to 1,000,000 microseconds" {
  expect read_bounces(List.filled(16, each(1, 1_000_000))).bounces_us.size == 16
  for delays in [List.filled(17, 1), [0], [-1], [1_000_001]] {
    expect read_bounces(delays) fails json.Error { .. }
  }
}

test "a long run that loses every second pulse doesn't take long" {
  dropouts = List.filled_by(400_000, i => Dropout { from_ms: 80 * i, to_ms: 80 * i + 40 })
  pulses = pulses_from(Flaws { dropouts }, List.filled_by(800_000, turn => 40 * turn))
  expect pulses.size == 400_000
}
