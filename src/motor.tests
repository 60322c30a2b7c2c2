fn profile_of(points: [(Int, F64)], take wander: List<Wander> = []) -> Profile {
  Profile { speed: points.map(((at_ms, rpm)) => SetPoint { at_ms, rpm }), wander }
}

fn steps_of(profile: Profile) -> List<Step> {
  var rotor = Rotor(profile), steps = List<Step>()
  while rotor.step() is some(step) { steps.push(step) }
  steps
}

test "a steady rotor passes the index once a turn, starting half a turn away" {
  times = steps_of(profile_of([(0, 1500.0), (110, 1500.0)])).filter_map(step => step.index_time())
  expect times.size == 3
  for turn, time in times { expect 0 <= time - (320_000 + 640_000 * turn) <= 1 }
}

test "the angle is the area under the speed, and the run ends at the last point" {
  profile = profile_of([(0, 0.0), (200, 1200.0), (300, 1200.0), (400, 0.0), (450, 0.0)])
  steps = steps_of(profile)
  last = try steps.last()
  expect last.end == profile.end() and last.turns_per_tick == 0.0
  expect (last.start_angle - (0.5 + 2.0 + 2.0 + 1.0)).abs() < 1e-9
}

test "on a ramp, the angle at each step is that of an even acceleration" {
  // It gains 100 turns a second in each second.
  for step in steps_of(profile_of([(0, 0.0), (200, 1200.0)])) {
    seconds = F64(step.start) / 16e6
    expect (step.start_angle - (0.5 + 50.0 * seconds * seconds)).abs() < 1e-9
  }
}

test "an index that's reached just between two steps is passed once" {
  step = Step { start: 0, end: 4096, start_angle: 0.75, turns_per_tick: 1.0 / 16_384.0 }
  expect step.index_time() == 4096
  expect Step { ..step, start: 4096, end: 8192, start_angle: 1.0 }.index_time() is none
}

test "wander moves the speed by its share each way" {
  profile = profile_of([(0, 960.0), (100, 960.0)], [Wander { percent: 5.0, hz: 10.0 }])
  speeds = steps_of(profile).map(step => step.turns_per_tick * 1e6)
  expect ((try speeds.min_by(speed => speed)) - 0.95).abs() < 1e-5
  expect ((try speeds.max_by(speed => speed)) - 1.05).abs() < 1e-5
}

// Returns the height, in percent of 960 rpm, of the wave in the speed that has this frequency.
fn percent_at(hz: F64, steps: [Step]) -> F64 {
  var sine = 0.0, cosine = 0.0
  for step in steps {
    radians = tau * hz * F64(step.start) / 16e6
    sine += step.turns_per_tick * 1e6 * radians.sin()
    cosine += step.turns_per_tick * 1e6 * radians.cos()
  }

  200.0 * (sine * sine + cosine * cosine).sqrt() / F64(steps.size)
}

type Share = Int where 0 <= it <= 12

test "every wave is in the speed at its own height, and nothing else is" (
  percents: [Share; 4],
  seed: Int,
) {
  waves = List.filled_by(4, i => Wander { percent: F64(percents[i]), hz: F64(10 + 20 * i) })
  steps = steps_of(Profile { ..profile_of([(0, 960.0), (100, 960.0)], waves), seed })
  for hz in 10..=140 by 10 {
    wanted = waves.first_where(wave => wave.hz == F64(hz))?.percent else 0.0
    expect (percent_at(F64(hz), steps) - wanted).abs() < 1e-6
  }
}

test "wander is a share of the speed at the time, and the seed chooses where a wave starts" {
  points: List<(Int, F64)> = [(0, 0.0), (100, 3000.0)]
  profile = profile_of(points, [Wander { percent: 5.0, hz: 10.0 }])
  (plain, wandering) = (steps_of(profile_of(points)), steps_of(profile))
  ratios = List.filled_by(plain.size, i => wandering[i].turns_per_tick / plain[i].turns_per_tick)
  expect ratios.all(ratio => 0.95 <= ratio <= 1.05) and ratios.any(ratio => ratio > 1.0499)

  expect steps_of(profile) == wandering
  expect steps_of(Profile { ..profile, seed: 1 }) != wandering
}

test "the fastest rotor skips no index" {
  wander = Wander { percent: 50.0, hz: 500.0 }
  steps = steps_of(profile_of([(0, 100_000.0), (60, 100_000.0)], [wander]))
  expect steps.count(step => step.index_time() is not none) == 100
}

test "a profile that makes no sense is refused" {
  points = `[{"at_ms": 0, "rpm": 1}, {"at_ms": 1, "rpm": 1}]`
  expect json.decode_strict<Profile>("\{\"speed\": {points}}").end() == 16_000

  members = each(
    `[]`,
    `[{"at_ms": 0, "rpm": 1}]`,
    `[{"at_ms": 1, "rpm": 1}, {"at_ms": 2, "rpm": 1}]`,
    `[{"at_ms": 0, "rpm": 1}, {"at_ms": 0, "rpm": 1}]`,
    `[{"at_ms": 0, "rpm": 1}, {"at_ms": 1, "rpm": -1}]`,
    points + `, "wander": [{"percent": 30, "hz": 1}, {"percent": 21, "hz": 2}]`,
    points + `, "sensor": {"dropouts": [{"from_ms": 2, "to_ms": 1}]}`,
  )

  expect json.decode_strict<Profile>("\{\"speed\": {members}}") fails json.Error { .. }
}
