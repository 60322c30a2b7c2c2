import ./layout { Arm }
import ./motor { SetPoint }
import ./rig { Event }
import ./testing/bench { Observation, kit, ms, observe, steady }
import ./testing/trials { FewStrays, HoldMs, RunMs, SettledTrial }
import ./tuning { Tuning }
import ./wobble { Wobble }

// The rim is 100 mm from the hub.
fn large_kit() -> Layout {
  arms: List<Arm> = [Arm { lights: 2, first_mm: 9.0, last_mm: 99.0 }]
  Layout { columns: 1200, bits: 8, serial_hz: 700_000, light_mm: 2.0, arms }
}

fn described(outcome: Outcome) -> Text {
  speed: List<SetPoint> = [SetPoint { at_ms: 0, rpm: 1.0 }, SetPoint { at_ms: 2500, rpm: 1.0 }]
  describe_run(outcome, large_kit(), Profile { speed })
}

fn wobble_of(errors: [F64]) -> Wobble {
  var wobble = Wobble()
  for error in errors { wobble.add(error, 0.0) }
  wobble
}

test "each figure of a run is in its own place, and a late column isn't a missed one" {
  outcome = Outcome {
    events: [
      Event { at: 8_000_000, state: :showing(2) },
      Event { at: 16_016_000, state: :overdue },
      Event { at: 24_000_000, state: :unsteady },
    ],
    turns: 61,
    pulses: 59,
    columns_due: 9000,
    columns_on_time: 5000,
    columns_late: 1200,
    wobble: wobble_of([0.01, 0.07]),
  }

  expect described(outcome) == """
    run      2.500s, 61 turns, 59 pulses
             0.000s  dark: waiting for a steady speed
             0.500s  picture 3
             1.001s  dark: a pulse is overdue
             1.500s  dark: waiting for a steady speed
    columns  5,000 on time, 1,200 late, 2,800 missed
    wobble   10.800 degrees (18.85 mm at the rim) rms
             21.600 degrees (37.70 mm at the rim) peak to peak
    offset   14.400 degrees (25.13 mm at the rim) clockwise
    warning  more than a tenth of the columns were late or missed, which the wobble doesn't show

    """
}

test "an arm that's short of its place has a counterclockwise offset" {
  expect described(Outcome { columns_due: 1, columns_on_time: 1, wobble: wobble_of([-0.25]) })
    .ends_with("offset   90.000 degrees (157.08 mm at the rim) counterclockwise\n")
}

test "the warning takes over a tenth of the columns, late or missed, and one that was lit" {
  (on_time, late, missed) = (each(0, 1, 17, 18, 19), each(0..=3), each(0..=3))
  due = on_time + late + missed
  report = described(Outcome {
    columns_due: due,
    columns_on_time: on_time,
    columns_late: late,
    wobble: wobble_of(List.filled(due, 0.0)),
  })

  was_lit = on_time > 0 or late > 0
  expect report.contains("degrees") == was_lit
  expect report.contains("too slow") == (not was_lit and missed > 0)
  expect report.contains("warning") == (was_lit and on_time < 9 * (late + missed))
}

test "ignored pulses and relights have a line after the changes, even if nothing was lit" {
  (bounces_ignored, strays_ignored, relights, line) = each(
    (0, 0, 0, ""),
    (1, 0, 0, "sensor   1 bounce ignored, 0 strays ignored, 0 relights\n"),
    (0, 1, 0, "sensor   0 bounces ignored, 1 stray ignored, 0 relights\n"),
    (0, 0, 1, "sensor   0 bounces ignored, 0 strays ignored, 1 relight\n"),
    (1200, 3400, 5600, "sensor   1,200 bounces ignored, 3,400 strays ignored, 5,600 relights\n"),
  )

  expect described(Outcome { pulses: 20_000, bounces_ignored, strays_ignored, relights })
    .contains("waiting for a steady speed\n{line}wobble ")
}

// Each way that a report can end, and what its last line is about if the sensor isn't blamed.
table Ending   | due: Size | on_time: Size | last_line: Str {
  never_steady | 0         | 0             | "wobble   not measured, since the speed"
  never_lit    | 2         | 0             | "wobble   not measured, since the link"
  partly_lit   | 2         | 1             | "warning  more than a tenth"
  lit          | 2         | 2             | "offset"
}

test "however a run went, its last line blames the sensor just if the pulses are well out" {
  // With this many turns, the count may be out by `allowed`.
  (turns, allowed) = each((0, 1), (9, 1), (10, 1), (19, 1), (20, 2), (29, 2), (30, 3), (1000, 100))
  (ending, direction, is_over) = (each(Ending.all), each(-1, 0, 1), each(false, true))
  believed = turns + direction * (allowed + Int(is_over))
  if believed < 0 { return }
  report = described(Outcome {
    turns,
    pulses: believed + 5,
    bounces_ignored: 3,
    strays_ignored: 2,
    columns_due: ending.due,
    columns_on_time: ending.on_time,
    wobble: wobble_of(List.filled(ending.due, 0.0)),
  })

  var lines = report.lines()
  if (is_over and direction != 0) or (ending is :never_steady and direction == 1) {
    word = if direction == 1 { "more" } else { "fewer" }
    expect (try lines.pop())
      == "warning  {word} pulses were believed than there were turns, so the sensor may be to blame"
  }

  expect (try lines.last()).starts_with(ending.last_line)
}

test "the link's top speed is rounded down, from a shift that's rounded up" {
  // 48 bits take 1,097.1 ticks, so 1,098, and 1,200 of those fit in a turn at 728.6 rpm.
  layout = large_kit()
  var reel = Reel(layout.format(), layout.columns)
  reel.add_picture((_, edit _levels) => {})
  expect describe_reel(reel, layout)
    == "packed   1 picture of 1,200 columns, 6 bytes to a column, 7,200 bytes in all\n"
      + "link     68.6 us to shift a column, which keeps up to 728 rpm\n"
}

// The rest of this file describes real runs of the rig.

type Halvings = Int where 0 <= it <= 20

test "however slow the link, the report gives a wobble just when a light was seen" (
  halvings: Halvings,
  end_ms: RunMs,
  hold_ms: HoldMs,
) {
  (layout, profile) = (kit(serial_hz: 1 << (20 - halvings)), steady(200 + end_ms))
  Observation { outcome, flashes, .. } = observe(layout, profile, hold_ms * ms)
  expect describe_run(outcome, layout, profile).contains("degrees") == not flashes.is_empty()
}

type Quarters = Int where 1 <= it <= 100

test "a perfect sensor is never blamed at an even speed in the range" (
  trial: SettledTrial,
  max_strays: FewStrays,
  relight: Bool,
  quarter_turns: Quarters,
) {
  // The longest debounce time that's allowed is half a turn.
  tuning = Tuning {
    ..trial.tuning(),
    debounce_us: 30_000_000 / trial.max_rpm(),
    max_strays,
    relight,
  }

  run_ms = (15_000.0 * F64(quarter_turns) / trial.rpm()).ceil().to_int() else panic("it turns")
  (layout, profile) = (kit(tuning), steady(run_ms, trial.rpm()))
  expect not describe_run(observe(layout, profile).outcome, layout, profile).contains("blame")
}

test "a perfect sensor isn't blamed for a pulse that's cut off by the end of the run" {
  profile = steady(20 + 40 * each(0..12) + each(-1, 0, 1))
  expect not describe_run(observe(kit(), profile).outcome, kit(), profile).contains("blame")
}
