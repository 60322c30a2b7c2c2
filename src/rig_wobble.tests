// Tests the wobble and the counts of columns that the rig measures in a run.
import ./layout { Layout }
import ./motor { Profile, Wander }
import ./packing { Reel }
import ./rig { run }
import ./sensor { Dropout, Flaws }
import ./testing/bench { Observation, columns, kit, ms, observe, rms_degrees, steady }
import ./testing/plain_wobble { Due, columns_due, expect_wobble, expect_wobble_of_all_columns }
import ./testing/trials { NoisyTrial, Press, RoughTrial, press_times }
import ./tuning { Tuning }

// At the top speed, there are more of these columns in a turn than there are ticks.
fn finest_kit() -> Layout {
  tuning = Tuning { max_rpm: 100_000, steady_turns: 1, steady_permille: 250, overdue_permille: 250 }
  Layout { ..kit(tuning, 1_000_000_000), columns: 16_384 }
}

fn white_reel(layout: Layout) -> Reel {
  var reel = Reel(layout.format(), layout.columns)
  reel.add_picture((_, edit levels) => levels.fill(255))
  reel
}

test "the reported wobble is the one that's seen, and following the trend cuts it" {
  profile = Profile { ..steady(2000), wander: [Wander { percent: 2.0, hz: 0.5 }] }
  Observation { outcome, flashes, .. } = observe(kit(), profile, hold: 2000 * ms)
  expect_wobble(outcome, flashes.map(flash => flash.angle - F64(flash.index) / F64(columns)))

  rms = rms_degrees(kit(), profile)
  expect rms < 0.05
  expect rms_degrees(kit(Tuning { trend_percent: 0 }), profile) > 6.0 * rms
}

test "a picture that stands still upside down has an offset, and no wobble" {
  sensor = Flaws {
    dropouts: [Dropout { from_ms: 0, to_ms: 400 }],
    false_pulses_ms: List.filled_by(10, turn => 40 * turn),
  }

  summary = try observe(kit(), Profile { ..steady(400), sensor }).outcome.wobble.summary()
  expect summary.offset.abs() > 0.4999 and summary.peak_to_peak < 0.0001
}

test "a first turn that's upside down doesn't spoil the measure of all the rest" {
  // The real pulses start after 240 ms, half a turn out of step with the false ones.
  sensor = Flaws {
    jitter_us: 5,
    dropouts: [Dropout { from_ms: 0, to_ms: 240 }],
    false_pulses_ms: List.filled_by(6, turn => 40 * turn),
  }

  // Over 100 turns are in place, so one that's half a turn out makes under 0.5 / sqrt(100).
  summary = try observe(kit(), Profile { ..steady(4600), sensor }).outcome.wobble.summary()
  expect summary.rms < 0.05 and summary.offset.abs() < 0.005
}

test "late and missed columns are counted as they're seen, and their wobble is measured too" {
  profile = Profile { ..steady(700), wander: [Wander { percent: 2.0, hz: 0.5 }] }

  // The slowest link needs over two columns' time for a shift, so it never catches up to be late.
  (serial_hz, are_some_late) = each((7000, false), (10_000, true), (14_000, true))
  layout = kit(serial_hz: serial_hz)
  Observation { outcome, flashes, .. } = observe(layout, profile)
  expect_wobble_of_all_columns(outcome, layout, profile)

  due = columns_due(layout, profile)
  on_time = flashes.count(flash => due.has(Due { at: flash.start, index: flash.index }))
  expect outcome.columns_on_time == on_time and outcome.columns_late == flashes.size - on_time
  expect flashes.size < due.size and (on_time < flashes.size) == are_some_late
}

test "the wobble is measured at each of the columns that come due in one tick" {
  (layout, profile) = (finest_kit(), steady(3, 99_000.0))
  outcome = run(white_reel(layout), layout, profile, 100 * ms, [], _ => {})
  expect outcome.columns_due > 2 * layout.columns
  expect_wobble_of_all_columns(outcome, layout, profile)
}

test "a turn whose first column is under half a tick long makes no empty span" {
  layout = finest_kit()
  profile = Profile { ..steady(4, 87_000.0), sensor: Flaws { jitter_us: 200 }, seed: 235 }
  due = columns_due(layout, profile)
  expect due.any(column => column.index == 1 and due.has(Due { at: column.at, index: 0 }))

  outcome =
    run(white_reel(layout), layout, profile, 100 * ms, [], span => expect span.start < span.end)
  expect_wobble_of_all_columns(outcome, layout, profile)
}

test "whatever the motor, sensor and link do, the wobble is that of every column" (
  trial: RoughTrial,
) {
  (layout, profile) = (trial.layout(), trial.profile())
  outcome = observe(layout, profile, trial.setup.hold()).outcome
  expect_wobble_of_all_columns(outcome, layout, profile)
}

test "however noise is filtered, the wobble is that of every column" (trial: NoisyTrial) {
  (layout, profile) = (trial.layout(), trial.profile())
  expect_wobble_of_all_columns(
    observe(layout, profile, trial.setup.hold()).outcome,
    layout,
    profile,
  )
}

test "whenever the button is pressed, the wobble is the same" (
  trial: NoisyTrial,
  presses: List<Press>,
) {
  (layout, profile, hold) = (trial.layout(), trial.profile(), trial.setup.hold())
  expect observe(layout, profile, hold, press_times(presses, profile, hold)).outcome.wobble
    == observe(layout, profile, hold).outcome.wobble
}
