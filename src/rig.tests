// These tests watch the lights from outside, and never ask the controller what it's doing. Those of
// the wobble are in rig_wobble.tests.
import ./motor { SetPoint, Wander }
import ./sensor { Dropout, Flaws }
import ./testing/bench { Observation, columns, kit, ms, observe, pulses_of, rms_degrees, steady }
import ./testing/plain_rules { expect_the_plain_rules }
import ./testing/trials { HoldMs, Link, NoisyTrial, Press, RoughTrial, SettledTrial, press_times }
import ./tuning { Tuning }

fn story(outcome: Outcome) -> List<(Int, State)> {
  outcome.events.map(event => (event.at / ms, event.state))
}

// Expects the lights to come on at the first pulse that they may, and to stay on.
fn expect_always_painted(rpm: F64, tuning: Tuning) {
  run_ms = (20.0 * 60_000.0 / rpm).to_int() else panic("the motor turns")
  profile = steady(run_ms, rpm)
  outcome = observe(kit(tuning, 100_000_000), profile, hold: profile.end()).outcome
  first_turn_at = pulses_of(profile)[tuning.steady_turns + 1]
  expect outcome.events == [Event { at: first_turn_at, state: :showing(0) }]
}

// A perfect motor

test "a perfect motor shows every column, and the pictures in rotation" {
  Observation { outcome, flashes, .. } = observe(kit(), steady(420))
  expect story(outcome) == [(220, :showing(2)), (300, :showing(0))]
  expect outcome.columns_due == 5 * columns and flashes.size == 5 * columns
  expect outcome.columns_late == 1  // The change at 300 ms comes too late to be shifted ahead.
  expect rms_degrees(kit(), steady(299)) < 0.001
}

test "a perfect motor is painted at either end of the range, and with no tolerance" {
  (rpm, tuning) = each(
    (1400.0, Tuning { max_rpm: 1400 }),
    (1400.0, Tuning { min_rpm: 1400 }),
    (600.0, Tuning {}),
    (6000.0, Tuning {}),
    (1400.0, Tuning { steady_permille: 0 }),
    (1400.0, Tuning { overdue_permille: 0 }),
  )

  expect_always_painted(rpm, tuning)
}

test "however it's tuned, a perfect motor is painted in the narrowest range" (trial: SettledTrial) {
  expect_always_painted(trial.rpm(), trial.tuning())
}

// Faults of the motor, the sensor and the link

test "a rotor that jams goes dark when its pulse is 2% late, and stays dark" {
  var profile = steady(310)
  profile.speed = [
    SetPoint { at_ms: 0, rpm: 1500.0 },
    SetPoint { at_ms: 310, rpm: 1500.0 },
    SetPoint { at_ms: 311, rpm: 0.0 },
    SetPoint { at_ms: 600, rpm: 0.0 },
  ]
  Observation { outcome, flashes, .. } = observe(kit(), profile, hold: 1000 * ms)
  expect story(outcome) == [(220, :showing(0)), (340, :overdue)]
  expect ((try flashes.last()).end - (340 * ms + 12_801)).abs() <= 3
}

test "the lights come back after a lost pulse" {
  profile = Profile {
    ..steady(700),
    sensor: Flaws { dropouts: [Dropout { from_ms: 290, to_ms: 310 }] },
  }

  outcome = observe(kit(), profile, hold: 1000 * ms).outcome
  expect story(outcome)
    == [(220, :showing(0)), (300, :overdue), (340, :unsteady), (540, :showing(0))]
  expect outcome.turns == outcome.pulses + 1
}

test "a link that's too slow misses columns, and doesn't show them half shifted" {
  Observation { outcome, flashes, .. } = observe(kit(serial_hz: 10_000), steady(420))
  expect flashes.size == outcome.columns_on_time + outcome.columns_late
  expect 0 < flashes.size < outcome.columns_due
}

test "whatever the motor and sensor do, each turn is lit just when the rules allow" (
  trial: RoughTrial,
) {
  expect_the_plain_rules(trial.layout(), trial.profile(), trial.setup.hold())
}

test "however noise is filtered, each turn is lit just when the rules allow" (trial: NoisyTrial) {
  expect_the_plain_rules(trial.layout(), trial.profile(), trial.setup.hold())
}

type QuickBounce = Int where 1 <= it < 2000
type MidTurnMs = Int where 6 <= it <= 34

test "ignored pulses change nothing that's seen or measured" (
  link: Link,
  bounces_us: [QuickBounce; 3],
  strays_ms: [MidTurnMs; 7],
  hold_ms: HoldMs,
  presses: List<Press>,
  seed: u8,
) {
  // Seven turns are painted from 220 ms on, each with a stray, and the last ends overdue.
  flaws = Flaws { jitter_us: 50, dropouts: [Dropout { from_ms: 490, to_ms: 510 }] }
  clean = Profile { ..steady(600), wander: [Wander { percent: 0.5, hz: 1.3 }], sensor: flaws, seed }
  var noisy = copy clean
  noisy.sensor.bounces_us = List.filled_by(3, i => bounces_us[i])
  noisy.sensor.false_pulses_ms = List.filled_by(7, turn => 220 + 40 * turn + strays_ms[turn])

  layout = kit(Tuning { debounce_us: 2000, max_strays: 7, relight: true }, link.hz / 2)
  hold = hold_ms * ms
  times = press_times(presses, noisy, hold)
  (without, with_noise) = (observe(layout, clean, hold, times), observe(layout, noisy, hold, times))
  expect with_noise.sights == without.sights and without.outcome.relights == 1
  expect with_noise.outcome
    == Outcome { ..without.outcome, pulses: 14 + 42 + 7, bounces_ignored: 42, strays_ignored: 7 }
}

// The button

test "whenever the button is pressed, each turn shows just the picture last asked for" (
  trial: NoisyTrial,
  presses: List<Press>,
) {
  (layout, profile, hold) = (trial.layout(), trial.profile(), trial.setup.hold())
  expect_the_plain_rules(layout, profile, hold, press_times(presses, profile, hold))
}

test "with one picture, presses change nothing that's seen or measured" (
  trial: NoisyTrial,
  presses: List<Press>,
) {
  (layout, profile, hold) = (trial.layout(), trial.profile(), trial.setup.hold())
  expect observe(layout, profile, hold, press_times(presses, profile, hold), pictures: 1)
    == observe(layout, profile, hold, [], pictures: 1)
}
