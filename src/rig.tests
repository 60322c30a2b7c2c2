// These tests watch the lights from outside, and never ask the controller what it's doing.
import ./motor { SetPoint, Wander }
import ./predictor { Tuning }
import ./report { describe_run }
import ./sensor { Dropout, Flaws }
import ./testing/bench { Observation, columns, kit, ms, observe, pulses_of, steady }
import ./testing/plain_rules { expect_the_plain_rules }
import ./testing/plain_wobble { Due, columns_due, expect_wobble, expect_wobble_of_all_columns }
import ./testing/trials {
  FewStrays, HoldMs, Link, NoisyTrial, Press, RoughTrial, RunMs, SettledTrial, press_times,
}

fn story(outcome: Outcome) -> List<(Int, State)> {
  outcome.events.map(event => (event.at / ms, event.state))
}

fn rms_degrees(layout: Layout, profile: Profile) -> F64 {
  360.0 * (observe(layout, profile).outcome.wobble.summary() else panic("it never lit")).rms
}

test "a perfect motor shows every column, and the pictures in rotation" {
  Observation { outcome, flashes, .. } = observe(kit(), steady(420))
  expect story(outcome) == [(220, :showing(2)), (300, :showing(0))]
  expect outcome.columns_due == 5 * columns and flashes.size == 5 * columns
  expect outcome.columns_late == 1  // The change at 300 ms comes too late to be shifted ahead.
  expect rms_degrees(kit(), steady(299)) < 0.001
}

// Expects the lights to come on at the first pulse that they may, and to stay on.
fn expect_always_painted(rpm: F64, tuning: Tuning) {
  run_ms = (20.0 * 60_000.0 / rpm).to_int() else panic("the motor turns")
  profile = steady(run_ms, rpm)
  outcome = observe(kit(tuning, 100_000_000), profile, hold: profile.end()).outcome
  first_turn_at = pulses_of(profile)[tuning.steady_turns + 1]
  expect outcome.events == [Event { at: first_turn_at, state: :showing(0) }]
}

test "a perfect motor is painted at either end of the range, and with no tolerance" {
  (rpm, tuning) = each(
    (1400.0, Tuning { max_rpm: 1400 }),
    (1400.0, Tuning { min_rpm: 1400 }),
    (600.0, Tuning {}),
    (6000.0, Tuning {}),
    (1400.0, Tuning { steady_permille: 0 }),
    (1400.0, Tuning { overdue_permille: 0 }),
  )

  expect_always_painted(rpm, tuning)
}

test "a rotor that jams goes dark when its pulse is 2% late, and stays dark" {
  var profile = steady(310)
  profile.speed = [
    SetPoint { at_ms: 0, rpm: 1500.0 },
    SetPoint { at_ms: 310, rpm: 1500.0 },
    SetPoint { at_ms: 311, rpm: 0.0 },
    SetPoint { at_ms: 600, rpm: 0.0 },
  ]
  Observation { outcome, flashes, .. } = observe(kit(), profile, hold: 1000 * ms)
  expect story(outcome) == [(220, :showing(0)), (340, :overdue)]
  expect ((try flashes.last()).end - (340 * ms + 12_801)).abs() <= 3
}

test "the lights come back after a lost pulse" {
  profile = Profile {
    ..steady(700),
    sensor: Flaws { dropouts: [Dropout { from_ms: 290, to_ms: 310 }] },
  }

  outcome = observe(kit(), profile, hold: 1000 * ms).outcome
  expect story(outcome)
    == [(220, :showing(0)), (300, :overdue), (340, :unsteady), (540, :showing(0))]
  expect outcome.turns == outcome.pulses + 1
}

test "a link that's too slow misses columns, and doesn't show them half shifted" {
  Observation { outcome, flashes, .. } = observe(kit(serial_hz: 10_000), steady(420))
  expect flashes.size == outcome.columns_on_time + outcome.columns_late
  expect 0 < flashes.size < outcome.columns_due
}

test "the reported wobble is the one that's seen, and following the trend cuts it" {
  profile = Profile { ..steady(2000), wander: [Wander { percent: 2.0, hz: 0.5 }] }
  Observation { outcome, flashes, .. } = observe(kit(), profile, hold: 2000 * ms)
  expect_wobble(outcome, flashes.map(flash => flash.angle - F64(flash.index) / F64(columns)))

  rms = rms_degrees(kit(), profile)
  expect rms < 0.05
  expect rms_degrees(kit(Tuning { trend_percent: 0 }), profile) > 6.0 * rms
}

test "a picture that stands still upside down has an offset, and no wobble" {
  sensor = Flaws {
    dropouts: [Dropout { from_ms: 0, to_ms: 400 }],
    false_pulses_ms: List.filled_by(10, turn => 40 * turn),
  }

  summary = try observe(kit(), Profile { ..steady(400), sensor }).outcome.wobble.summary()
  expect summary.offset.abs() > 0.4999 and summary.peak_to_peak < 0.0001
}

test "a first turn that's upside down doesn't spoil the measure of all the rest" {
  // The real pulses start after 240 ms, half a turn out of step with the false ones.
  sensor = Flaws {
    jitter_us: 5,
    dropouts: [Dropout { from_ms: 0, to_ms: 240 }],
    false_pulses_ms: List.filled_by(6, turn => 40 * turn),
  }

  // Over 100 turns are in place, so one that's half a turn out makes under 0.5 / sqrt(100).
  summary = try observe(kit(), Profile { ..steady(4600), sensor }).outcome.wobble.summary()
  expect summary.rms < 0.05 and summary.offset.abs() < 0.005
}

test "late and missed columns are counted as they're seen, and their wobble is measured too" {
  profile = Profile { ..steady(700), wander: [Wander { percent: 2.0, hz: 0.5 }] }

  // The slowest link needs over two columns' time for a shift, so it never catches up to be late.
  (serial_hz, are_some_late) = each((7000, false), (10_000, true), (14_000, true))
  layout = kit(serial_hz: serial_hz)
  Observation { outcome, flashes, .. } = observe(layout, profile)
  expect_wobble_of_all_columns(outcome, layout, profile)

  due = columns_due(layout, profile)
  on_time = flashes.count(flash => due.has(Due { at: flash.start, index: flash.index }))
  expect outcome.columns_on_time == on_time and outcome.columns_late == flashes.size - on_time
  expect flashes.size < due.size and (on_time < flashes.size) == are_some_late
}

// At the top speed, there are more of these columns in a turn than there are ticks.
fn finest_kit() -> Layout {
  tuning = Tuning { max_rpm: 100_000, steady_turns: 1, steady_permille: 250, overdue_permille: 250 }
  Layout { ..kit(tuning, 1_000_000_000), columns: 16_384 }
}

fn white_reel(layout: Layout) -> Reel {
  var reel = Reel(layout.format(), layout.columns)
  reel.add_picture((_, edit levels) => levels.fill(255))
  reel
}

test "the wobble is measured at each of the columns that come due in one tick" {
  (layout, profile) = (finest_kit(), steady(3, 99_000.0))
  outcome = run(white_reel(layout), layout, profile, 100 * ms, [], _ => {})
  expect outcome.columns_due > 2 * layout.columns
  expect_wobble_of_all_columns(outcome, layout, profile)
}

test "a turn whose first column is under half a tick long makes no empty span" {
  layout = finest_kit()
  profile = Profile { ..steady(4, 87_000.0), sensor: Flaws { jitter_us: 200 }, seed: 235 }
  due = columns_due(layout, profile)
  expect due.any(column => column.index == 1 and due.has(Due { at: column.at, index: 0 }))

  outcome =
    run(white_reel(layout), layout, profile, 100 * ms, [], span => expect span.start < span.end)
  expect_wobble_of_all_columns(outcome, layout, profile)
}

// The rest of this file checks the rules on generated kits and motors.

test "whatever the motor and sensor do, each turn is lit just when the rules allow" (
  trial: RoughTrial,
) {
  expect_the_plain_rules(trial.layout(), trial.profile(), trial.setup.hold())
}

test "whatever the motor, sensor and link do, the wobble is that of every column" (
  trial: RoughTrial,
) {
  (layout, profile) = (trial.layout(), trial.profile())
  outcome = observe(layout, profile, trial.setup.hold()).outcome
  expect_wobble_of_all_columns(outcome, layout, profile)
}

test "however noise is filtered, each turn is lit just when the rules allow" (trial: NoisyTrial) {
  expect_the_plain_rules(trial.layout(), trial.profile(), trial.setup.hold())
}

test "however noise is filtered, the wobble is that of every column" (trial: NoisyTrial) {
  (layout, profile) = (trial.layout(), trial.profile())
  expect_wobble_of_all_columns(
    observe(layout, profile, trial.setup.hold()).outcome,
    layout,
    profile,
  )
}

test "whenever the button is pressed, each turn shows just the picture last asked for" (
  trial: NoisyTrial,
  presses: List<Press>,
) {
  (layout, profile, hold) = (trial.layout(), trial.profile(), trial.setup.hold())
  expect_the_plain_rules(layout, profile, hold, press_times(presses, profile, hold))
}

test "whenever the button is pressed, the wobble is the same" (
  trial: NoisyTrial,
  presses: List<Press>,
) {
  (layout, profile, hold) = (trial.layout(), trial.profile(), trial.setup.hold())
  expect observe(layout, profile, hold, press_times(presses, profile, hold)).outcome.wobble
    == observe(layout, profile, hold).outcome.wobble
}

type QuickBounce = Int where 1 <= it < 2000
type MidTurnMs = Int where 6 <= it <= 34

test "ignored pulses change nothing that's seen or measured" (
  link: Link,
  bounces_us: [QuickBounce; 3],
  strays_ms: [MidTurnMs; 7],
  hold_ms: HoldMs,
  presses: List<Press>,
  seed: u8,
) {
  // Seven turns are painted from 220 ms on, each with a stray, and the last ends overdue.
  flaws = Flaws { jitter_us: 50, dropouts: [Dropout { from_ms: 490, to_ms: 510 }] }
  clean = Profile { ..steady(600), wander: [Wander { percent: 0.5, hz: 1.3 }], sensor: flaws, seed }
  var noisy = copy clean
  noisy.sensor.bounces_us = List.filled_by(3, i => bounces_us[i])
  noisy.sensor.false_pulses_ms = List.filled_by(7, turn => 220 + 40 * turn + strays_ms[turn])

  layout = kit(Tuning { debounce_us: 2000, max_strays: 7, relight: true }, link.hz / 2)
  hold = hold_ms * ms
  times = press_times(presses, noisy, hold)
  (without, with_noise) = (observe(layout, clean, hold, times), observe(layout, noisy, hold, times))
  expect with_noise.sights == without.sights and without.outcome.relights == 1
  expect with_noise.outcome
    == Outcome { ..without.outcome, pulses: 14 + 42 + 7, bounces_ignored: 42, strays_ignored: 7 }
}

test "with one picture, presses change nothing that's seen or measured" (
  trial: NoisyTrial,
  presses: List<Press>,
) {
  (layout, profile, hold) = (trial.layout(), trial.profile(), trial.setup.hold())
  expect observe(layout, profile, hold, press_times(presses, profile, hold), pictures: 1)
    == observe(layout, profile, hold, [], pictures: 1)
}

type Halvings = Int where 0 <= it <= 20

test "however slow the link, the report gives a wobble just when a light was seen" (
  halvings: Halvings,
  end_ms: RunMs,
  hold_ms: HoldMs,
) {
  (layout, profile) = (kit(serial_hz: 1 << (20 - halvings)), steady(200 + end_ms))
  Observation { outcome, flashes, .. } = observe(layout, profile, hold_ms * ms)
  expect describe_run(outcome, layout, profile).contains("degrees") == not flashes.is_empty()
}

test "however it's tuned, a perfect motor is painted in the narrowest range" (trial: SettledTrial) {
  expect_always_painted(trial.rpm(), trial.tuning())
}

type Quarters = Int where 1 <= it <= 100

test "a perfect sensor is never blamed at an even speed in the range" (
  trial: SettledTrial,
  max_strays: FewStrays,
  relight: Bool,
  quarter_turns: Quarters,
) {
  // The longest debounce time that's allowed is half a turn.
  tuning = Tuning {
    ..trial.tuning(),
    debounce_us: 30_000_000 / trial.max_rpm(),
    max_strays,
    relight,
  }

  run_ms = (15_000.0 * F64(quarter_turns) / trial.rpm()).ceil().to_int() else panic("it turns")
  (layout, profile) = (kit(tuning), steady(run_ms, trial.rpm()))
  expect not describe_run(observe(layout, profile).outcome, layout, profile).contains("blame")
}

test "a perfect sensor isn't blamed for a pulse that's cut off by the end of the run" {
  profile = steady(20 + 40 * each(0..12) + each(-1, 0, 1))
  expect not describe_run(observe(kit(), profile).outcome, kit(), profile).contains("blame")
}
