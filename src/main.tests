// These tests run the real main on a simulated machine.
import server/scenarios {
  CommandResult, check_all_or_nothing, main_host, read_file, read_file_bytes, run_command,
  write_file,
}

const layout_json: Str = """
  \{"columns": 4, "bits": 4, "serial_hz": 100000, "light_mm": 2,
   "arms": [\{"lights": 1, "first_mm": 9, "last_mm": 9}]}
  """

const motor_json: Str = """
  \{"speed": [\{"at_ms": 0, "rpm": 1500}, \{"at_ms": 490, "rpm": 1500}],
   "wander": [\{"percent": 0, "hz": 1}], "seed": 3,
   "sensor": \{"jitter_us": 0, "false_pulses_ms": [430], "dropouts": [\{"from_ms": 1, "to_ms": 2}]}}
  """

// The top row is red and green, and the bottom row is blue and white.
const quarters: Str = "P3 2 2 1  1 0 0  0 1 0  0 0 1  1 1 1"

const demo_layout: [u8] = embed "../demo/layout.json"

const steady_figures: Str = """
  wobble   0.000 degrees (0.00 mm at the rim) rms
           0.001 degrees (0.00 mm at the rim) peak to peak
  offset   0.001 degrees (0.00 mm at the rim) clockwise

  """

const link_warning: Str =
  "warning  more than a tenth of the columns were late or missed, which the wobble doesn't show\n"

const too_many_warning: Str =
  "warning  more pulses were believed than there were turns, so the sensor may be to blame\n"

const too_few_warning: Str =
  "warning  fewer pulses were believed than there were turns, so the sensor may be to blame\n"

fn with_wand(scene: fn()) {
  files = [
    ("layout", layout_json),
    ("motor", motor_json),
    ("quarters", quarters),
    ("red", "P3 1 1 1  1 0 0"),
  ]
  scenarios.run(main, autostart: false, files: files.map(x => (x.0, x.1.bytes)), scene)
}

// Spins one light with ten columns to a turn. `arguments` are the pictures and any options, and
// `controller` and `sensor` are the members of those JSON objects.
//
// The motor starts at 1500 rpm, goes through each `(at_ms, rpm)` of `speeds`, and ends at
// `end_rpm`. At 1500 rpm, pulses come every 40 ms from 20 ms on, and the first picture is at
// 0.220s.
fn spin_ten(
  end_ms: Int,
  arguments: Str = "red",
  serial_hz: Int = 1_000_000,
  controller: Str = "",
  sensor: Str = "",
  speeds: [(Int, Int)] = [],
  end_rpm: Int = 1500,
) -> CommandResult {
  write_file(
    "ten",
    """
      \{"columns": 10, "bits": 8, "serial_hz": {serial_hz}, "light_mm": 2,
       "arms": [\{"lights": 1, "first_mm": 99, "last_mm": 99}], "controller": \{{controller}}}
      """,
  )

  points = ([(0, 1500)] + speeds + [(end_ms, end_rpm)]).map(
    ((at_ms, rpm)) => "\{\"at_ms\": {at_ms}, \"rpm\": {rpm}}"
  )
  write_file("profile", "\{\"speed\": [{points.join(", ")}], \"sensor\": \{{sensor}}}")
  run_command("spin ten profile {arguments}")
}

// Returns a sensor's `dropouts`, which hide the indexes at these times.
fn losing(index_ms: [Int]) -> Text {
  dropouts = index_ms.map(at => "\{\"from_ms\": {at - 10}, \"to_ms\": {at + 10}}")
  "\"dropouts\": [{dropouts.join(", ")}]"
}

// Returns a successful run's report, from the line that has this heading or time.
fn report_from(heading: Str, result: CommandResult) -> Text {
  expect result.exit_code == 0 and result.stderr == ""
  lines = result.stdout.split('\n').list()
  first = lines.find_where(line => line.trim_start().starts_with("{heading}  "))
  lines[(first else panic("the line is missing"))..].join("\n")
}

fn refusal(message: Str) -> CommandResult {
  CommandResult { exit_code: 2, stderr: "wand: {message}\n" }
}

// Packing

test "pack writes each picture's columns in order" with scenarios {
  with_wand(() => {
    expect run_command("pack layout quarters red -o out") == CommandResult {
      stdout: "packed   2 pictures of 4 columns, 2 bytes to a column, 16 bytes in all\n"
        + "link     160.0 us to shift a column, which keeps up to 93750 rpm\n",
    }

    expect read_file_bytes("out") is some(columns)
      and columns == [0, 0xf0, 0xf, 0xff, 0xf, 0, 0, 0xf, 0, 0xf, 0, 0xf, 0, 0xf, 0, 0xf]
  })
}

test "pack puts both arms in each column, with the first in the lowest bits" with scenarios {
  with_wand(() => {
    write_file(
      "two_arms",
      """
        \{"columns": 4, "bits": 1, "serial_hz": 1000000, "light_mm": 2,
         "arms": [\{"lights": 1, "first_mm": 9, "last_mm": 9},
                  \{"degrees": 90, "lights": 1, "first_mm": 9, "last_mm": 9}]}
        """,
    )
    expect run_command("pack two_arms quarters -o out").exit_code == 0
    expect read_file_bytes("out") is some(columns)
      and columns == [0b111_010, 0b100_111, 0b001_100, 0b010_001]
  })
}

// Bad input, and files that fail

test "bad input is named, and nothing is written" with scenarios {
  with_wand(() => {
    write_file("deep", layout_json.replace(`"bits": 4`, `"bits": 9`))
    expect run_command("pack deep red -o out") == refusal(`deep: "bits": must be 1 to 8`)
    expect run_command("pack layout red x -o out") == refusal("x: no such file or folder")
    expect run_command("pack layout layout -o out")
      == refusal("layout: it isn't a PPM or PGM picture")
    expect run_command("pack layout -o out").exit_code == 2
    expect read_file("out") is none
  })
}

test "a picture that would take too long to average is refused" with scenarios {
  with_wand(() => {
    write_file(
      "heap",
      """
        \{"columns": 16384, "bits": 1, "serial_hz": 1, "light_mm": 2,
         "arms": [\{"lights": 4096, "first_mm": 0, "last_mm": 0}]}
        """,
    )
    write_file("wide", "P2 30 1 1 {"1 ".repeat(30)}")
    expect run_command(each("pack heap wide -o out", "spin heap motor wide -o out")) == refusal(
      "wide: it would take too long to average, so scale it down, or use fewer or narrower lights"
    )
    expect read_file("out") is none
  })
}

test "a debounce time of over half a turn is refused by name" with scenarios {
  with_wand(() => {
    expect spin_ten(410, controller: `"debounce_us": 5001`)
      == refusal(`ten: "controller": debounce_us is more than half a turn at max_rpm`)
  })
}

test "spin refuses times that make no sense, and won't overwrite the profile" with scenarios {
  with_wand(() => {
    spin = "spin layout motor red"
    expect run_command("{spin} -o out --at 491ms")
      == refusal("--at must be within the run, which ends at 0.490s")
    expect run_command("{spin} -o motor") == refusal("--out would replace the input motor")
    for options in ["--at 1ms", "-o out --at=-1s", "--hold 0s", "--persistence 2s", "--size 15"] {
      expect run_command("{spin} {options}").exit_code == 2
    }

    expect read_file("out") is none
    expect run_command("{spin} -o out --size 17 --at 0s --at 490ms").exit_code == 0
  })
}

test "an input is never overwritten" with scenarios {
  with_wand(() => {
    expect run_command("pack layout quarters -o ./quarters")
      == refusal("--out would replace the input quarters")
    expect read_file("quarters") == quarters
  })
}

test "output that can't be written has its own exit code" with scenarios {
  with_wand(() => expect run_command("pack layout red -o nowhere/out").exit_code == 3)
}

test "whichever file is denied, it's named, with the exit code for its part" with scenarios {
  with_wand(() => {
    command = each("pack layout red quarters -o out", "spin layout motor red -o out --size 16")
    name = each("layout", "motor", "red", "quarters", "out")
    if not command.contains(name) { return }
    if each(false, true) { write_file("out", "from an earlier run") }
    main_host().edit_disk(disk => disk.denied = [name])
    exit_code = if name == "out" { 3 } else { 2 }
    expect run_command(command)
      == CommandResult { exit_code, stderr: "wand: {name}: access is denied\n" }
  })
}

test "whatever fails, the columns are written whole or not at all" with scenarios {
  with_wand(() => check_all_or_nothing("pack layout quarters -o out"))
}

// The story of a run, and its wobble

test "spin tells the story of the run, and how much the picture wobbled" with scenarios {
  with_wand(() => {
    // The only error is the timer's rounding, and a tick is 0.0006 degrees.
    expected = """
      packed   2 pictures of 4 columns, 2 bytes to a column, 16 bytes in all
      link     160.0 us to shift a column, which keeps up to 93750 rpm
      run      0.490s, 12 turns, 13 pulses
               0.000s  dark: waiting for a steady speed
               0.220s  picture 1
               0.340s  picture 2
               0.430s  dark: waiting for a steady speed
      columns  21 on time, 0 late, 0 missed
      wobble   0.000 degrees (0.00 mm at the rim) rms
               0.001 degrees (0.00 mm at the rim) peak to peak
      offset   0.001 degrees (0.00 mm at the rim) clockwise

      """

    expect run_command("spin layout motor quarters red --hold 310ms")
      == CommandResult { stdout: expected }
  })
}

test "a rotor that's slower than its forecast turns the picture counterclockwise" with scenarios {
  with_wand(() => {
    (last_rpm, direction) = each(("1450", "counterclockwise"), ("1550", "clockwise"))
    no_trend = layout_json.replace(`"bits"`, `"controller": {"trend_percent": 0}, "bits"`)
    write_file("no_trend", no_trend)
    write_file("ramp", motor_json.replace(`490, "rpm": 1500`, `490, "rpm": ` + last_rpm))
    expect run_command("spin no_trend ramp red").stdout.ends_with(" {direction}\n")
  })
}

test "following the trend takes most of the wobble out of a slowing motor" with scenarios {
  with_wand(() => {
    story = """
      run      0.610s, 15 turns, 15 pulses
               0.000s  dark: waiting for a steady speed
               0.223s  picture 1
      columns  93 on time, 0 late, 0 missed
      """

    expect report_from("run", spin_ten(610, end_rpm: 1400)) == """
      {story}
      wobble   0.006 degrees (0.01 mm at the rim) rms
               0.023 degrees (0.04 mm at the rim) peak to peak
      offset   0.007 degrees (0.01 mm at the rim) counterclockwise

      """

    without_trend = spin_ten(610, controller: `"trend_percent": 0`, end_rpm: 1400)
    expect report_from("run", without_trend) == """
      {story}
      wobble   0.473 degrees (0.82 mm at the rim) rms
               1.519 degrees (2.65 mm at the rim) peak to peak
      offset   0.611 degrees (1.07 mm at the rim) counterclockwise

      """
  })
}

test "a motor that's never steady gives a black view and no wobble" with scenarios {
  with_wand(() => {
    write_file("slow", motor_json.replace("1500", each("0", "599")))
    write_file("layout", layout_json.replace("100000", each("100000", "1")))
    expect not run_command("spin layout slow red").stdout.contains("\ncolumns")
    result = run_command("spin layout slow red -o out --size 16")
    expect result.exit_code == 0

    // The profile's false pulse makes one more pulse than there are turns.
    expect result.stdout.ends_with(
      "since the speed was never steady within 600 to 6000 rpm\n{too_many_warning}"
    )
    expect read_file_bytes("out") == png.encode(view.new_sheet(1, 16))
  })
}

// A slow link

test "a link that's too slow to light any column gives no wobble" with scenarios {
  with_wand(() => {
    expect report_from("columns", spin_ten(410, serial_hz: 1)) == """
      columns  0 on time, 0 late, 48 missed
      wobble   not measured, since the link was too slow to light any column

      """
  })
}

test "a link that lights just one column has a warning under its wobble" with scenarios {
  with_wand(() => {
    expect report_from("columns", spin_ten(410, serial_hz: 2400))
      == "columns  1 on time, 0 late, 47 missed\n{steady_figures}{link_warning}"
  })
}

test "exactly a tenth of the columns may be late, with no warning" with scenarios {
  with_wand(() => {
    // Each turn's picture is asked for at its pulse, so its first column is late.
    arguments = "red red red --hold 20ms"
    expect report_from("columns", spin_ten(418, arguments))
      == "columns  45 on time, 5 late, 0 missed\n{steady_figures}"
    expect report_from("columns", spin_ten(414, arguments))
      == "columns  44 on time, 5 late, 0 missed\n{steady_figures}{link_warning}"
  })
}

// Bounces, strays and relights

test "a bouncing sensor is painted once it's debounced" with scenarios {
  with_wand(() => {
    result =
      spin_ten(410, controller: `"debounce_us": 500`, sensor: `"bounces_us": [400, 800, 1200]`)
    expect report_from("run", result) == """
      run      0.410s, 10 turns, 40 pulses
               0.000s  dark: waiting for a steady speed
               0.220s  picture 1
      sensor   30 bounces ignored, 0 strays ignored, 0 relights
      columns  48 on time, 0 late, 0 missed
      {steady_figures}
      """
  })
}

test "strays don't put the lights out, or bring the next picture early" with scenarios {
  with_wand(() => {
    result = spin_ten(
      410,
      "red red --hold 250ms",
      controller: `"max_strays": 2`,
      sensor: `"false_pulses_ms": [253, 271, 351]`,
    )
    expect report_from("run", result) == """
      run      0.410s, 10 turns, 13 pulses
               0.000s  dark: waiting for a steady speed
               0.220s  picture 1
               0.260s  picture 2
      sensor   0 bounces ignored, 3 strays ignored, 0 relights
      columns  48 on time, 0 late, 0 missed
      {steady_figures}
      """
  })
}

test "one stray too many puts the lights out, though each was in its own turn" with scenarios {
  with_wand(() => {
    result =
      spin_ten(570, controller: `"max_strays": 2`, sensor: `"false_pulses_ms": [253, 271, 311]`)
    expect report_from("run", result) == """
      run      0.570s, 14 turns, 17 pulses
               0.000s  dark: waiting for a steady speed
               0.220s  picture 1
               0.311s  dark: waiting for a steady speed
               0.540s  picture 1
      sensor   0 bounces ignored, 2 strays ignored, 0 relights
      columns  31 on time, 0 late, 0 missed
      {steady_figures}
      """
  })
}

test "one lost pulse is relit with the picture now asked for, but not two in a row" with scenarios {
  with_wand(() => {
    result = spin_ten(530, "red red --hold 315ms", controller: `"relight": true`, sensor: losing([
      300, 420, 460,
    ]))
    expect report_from("run", result) == """
      run      0.530s, 13 turns, 10 pulses
               0.000s  dark: waiting for a steady speed
               0.220s  picture 1
               0.301s  dark: a pulse is overdue
               0.340s  picture 2
               0.421s  dark: a pulse is overdue
               0.500s  dark: waiting for a steady speed
      sensor   0 bounces ignored, 0 strays ignored, 1 relight
      columns  40 on time, 0 late, 0 missed
      {steady_figures}{too_few_warning}
      """
  })
}

test "a relit turn that loses its pulse too has to wait for a steady speed" with scenarios {
  with_wand(() => {
    result = spin_ten(650, controller: `"relight": true`, sensor: losing([300, 380]))
    expect report_from("run", result) == """
      run      0.650s, 16 turns, 14 pulses
               0.000s  dark: waiting for a steady speed
               0.220s  picture 1
               0.301s  dark: a pulse is overdue
               0.340s  picture 1
               0.381s  dark: a pulse is overdue
               0.420s  dark: waiting for a steady speed
               0.620s  picture 1
      sensor   0 bounces ignored, 0 strays ignored, 1 relight
      columns  38 on time, 0 late, 0 missed
      {steady_figures}{too_few_warning}
      """
  })
}

test "chatter that hides the index doesn't put off going dark, and is relit" with scenarios {
  with_wand(() => {
    chatter = List.filled_by(16, i => 267 + 4 * i)
    result = spin_ten(
      410,
      controller: `"debounce_us": 5000, "max_strays": 1, "relight": true`,
      sensor: "\"false_pulses_ms\": {json.encode(chatter)}",
    )
    expect report_from("run", result) == """
      run      0.410s, 10 turns, 26 pulses
               0.000s  dark: waiting for a steady speed
               0.220s  picture 1
               0.301s  dark: a pulse is overdue
               0.340s  picture 1
      sensor   16 bounces ignored, 1 stray ignored, 1 relight
      columns  38 on time, 0 late, 0 missed
      {steady_figures}
      """
  })
}

test "a speed that suddenly halves is taken for a lost pulse, and relit once" with scenarios {
  with_wand(() => {
    speeds = [(500, 1500), (501, 750)]
    result = spin_ten(790, controller: `"relight": true`, speeds: speeds, end_rpm: 750)
    expect report_from("run", result) == """
      run      0.790s, 16 turns, 16 pulses
               0.000s  dark: waiting for a steady speed
               0.220s  picture 1
               0.541s  dark: a pulse is overdue
               0.580s  picture 1
               0.620s  dark: a pulse is overdue
               0.660s  dark: waiting for a steady speed
      sensor   0 bounces ignored, 0 strays ignored, 1 relight
      columns  90 on time, 0 late, 0 missed
      wobble   41.315 degrees (72.11 mm at the rim) rms
               163.013 degrees (284.51 mm at the rim) peak to peak
      offset   17.831 degrees (31.12 mm at the rim) counterclockwise

      """
  })
}

test "the first pulse after a sudden rise in speed is taken for a stray" with scenarios {
  with_wand(() => {
    speeds = [(500, 1500), (510, 1600)]
    result = spin_ten(850, controller: `"max_strays": 2`, speeds: speeds, end_rpm: 1600)
    expect report_from("run", result) == """
      run      0.850s, 22 turns, 22 pulses
               0.000s  dark: waiting for a steady speed
               0.220s  picture 1
               0.541s  dark: a pulse is overdue
               0.575s  dark: waiting for a steady speed
               0.763s  picture 1
      sensor   0 bounces ignored, 1 stray ignored, 0 relights
      columns  104 on time, 0 late, 0 missed
      wobble   3.116 degrees (5.44 mm at the rim) rms
               18.602 degrees (32.47 mm at the rim) peak to peak
      offset   0.791 degrees (1.38 mm at the rim) clockwise

      """
  })
}

test "a sensor's faults after the run's end are accepted, and do nothing" with scenarios {
  with_wand(() => {
    sensor = `"false_pulses_ms": [3100], "dropouts": [{"from_ms": 2900, "to_ms": 3100}]`
    expect report_from("run", spin_ten(410, sensor: sensor)) == """
      run      0.410s, 10 turns, 10 pulses
               0.000s  dark: waiting for a steady speed
               0.220s  picture 1
      columns  48 on time, 0 late, 0 missed
      {steady_figures}
      """
  })
}

// Blaming the sensor

test "a bouncing sensor that keeps the lights off gets the blame" with scenarios {
  with_wand(() => {
    controller = each("", `"debounce_us": 500`)
    expect report_from("run", spin_ten(410, controller: controller, sensor: `"bounces_us": [500]`))
      == """
        run      0.410s, 10 turns, 20 pulses
                 0.000s  dark: waiting for a steady speed
        wobble   not measured, since the speed was never steady within 600 to 6000 rpm
        {too_many_warning}
        """
  })
}

test "false pulses that put the picture out for good get the blame" with scenarios {
  with_wand(() => {
    write_file("demo", demo_layout)
    write_file(
      "firing",
      """
        \{"speed": [\{"at_ms": 0, "rpm": 1500}, \{"at_ms": 1000, "rpm": 1500}],
         "sensor": \{"false_pulses_ms": {json.encode(List.filled_by(18, turn => 310 + 40 * turn))}}}
        """,
    )
    expect report_from("run", run_command("spin demo firing red")) == """
      run      1.000s, 25 turns, 43 pulses
               0.000s  dark: waiting for a steady speed
               0.220s  picture 1
               0.310s  dark: waiting for a steady speed
      columns  810 on time, 0 late, 0 missed
      wobble   0.000 degrees (0.00 mm at the rim) rms
               0.001 degrees (0.00 mm at the rim) peak to peak
      offset   0.000 degrees (0.00 mm at the rim) clockwise
      {too_many_warning}
      """
  })
}

test "a blind sensor gets the blame" with scenarios {
  with_wand(() => {
    result = spin_ten(410, sensor: `"dropouts": [{"from_ms": 0, "to_ms": 410}]`)
    expect report_from("run", result) == """
      run      0.410s, 10 turns, 0 pulses
               0.000s  dark: waiting for a steady speed
      wobble   not measured, since the speed was never steady within 600 to 6000 rpm
      {too_few_warning}
      """
  })
}

test "a sensor that loses every second pulse is blamed, though nothing was lit" with scenarios {
  with_wand(() => {
    result = spin_ten(810, serial_hz: 1, sensor: losing(List.filled_by(10, i => 60 + 80 * i)))
    expect report_from("run", result) == """
      run      0.810s, 20 turns, 10 pulses
               0.000s  dark: waiting for a steady speed
               0.420s  picture 1
      columns  0 on time, 0 late, 49 missed
      wobble   not measured, since the link was too slow to light any column
      {too_few_warning}
      """
  })
}

test "a sensor isn't blamed for losing just a tenth of its pulses, or just one" with scenarios {
  with_wand(() => {
    (tenth, one) = (spin_ten(810, sensor: losing([300, 340])), spin_ten(370, sensor: losing([300])))
    expect tenth.stdout.contains("20 turns, 18 pulses") and tenth.stdout.ends_with(" clockwise\n")
    expect one.stdout.contains("9 turns, 8 pulses") and one.stdout.ends_with(" clockwise\n")
  })
}

// The button

test "a press chooses a picture while the lights are dark, and adds no line" with scenarios {
  with_wand(() => {
    expect report_from("packed", spin_ten(410, "red red red --press 100ms")) == """
      packed   3 pictures of 10 columns, 3 bytes to a column, 90 bytes in all
      link     24.0 us to shift a column, which keeps up to 250000 rpm
      run      0.410s, 10 turns, 10 pulses
               0.000s  dark: waiting for a steady speed
               0.220s  picture 2
      columns  48 on time, 0 late, 0 missed
      {steady_figures}
      """
  })
}

test "a pressed picture gets a whole hold, and later holds follow on" with scenarios {
  with_wand(() => {
    result = spin_ten(810, "red red red --hold 300ms --press 150ms")
    expect report_from("0.220s", result) == """
               0.220s  picture 2
               0.460s  picture 3
               0.780s  picture 1
      columns  148 on time, 0 late, 0 missed
      wobble   0.000 degrees (0.00 mm at the rim) rms
               0.002 degrees (0.00 mm at the rim) peak to peak
      offset   0.000 degrees (0.00 mm at the rim) clockwise

      """
  })
}

test "every press counts, in any order, even two at the same time" with scenarios {
  with_wand(() => {
    presses = "--press 150ms --press 0s --press 50ms --press 50ms --press 90ms"
    result = spin_ten(490, "red red red --hold 300ms {presses}")
    expect report_from("0.220s", result) == """
               0.220s  picture 3
               0.460s  picture 1
      columns  68 on time, 0 late, 0 missed
      {steady_figures}
      """
  })
}

test "a press just as a hold runs out moves the pictures on by one" with scenarios {
  with_wand(() => {
    result = spin_ten(490, "red red red --hold 200ms --press 200ms")
    expect report_from("0.220s", result) == """
               0.220s  picture 2
               0.420s  picture 3
      columns  68 on time, 0 late, 0 missed
      {steady_figures}
      """
  })
}

test "a press follows the picture that a hold asked for, though it wasn't seen" with scenarios {
  with_wand(() => {
    result = spin_ten(490, "red red red --hold 130ms --press 150ms")
    expect report_from("0.220s", result) == """
               0.220s  picture 3
               0.300s  picture 1
               0.420s  picture 2
      columns  68 on time, 0 late, 0 missed
      {steady_figures}
      """
  })
}

test "a press in mid-turn is seen from the next turn, but its hold starts at once" with scenarios {
  with_wand(() => {
    // If the hold started at 260 ms, it would run out too late for the turn at 460 ms.
    result = spin_ten(490, "red red red --hold 230ms --press 225ms")
    expect report_from("0.220s", result) == """
               0.220s  picture 1
               0.260s  picture 2
               0.460s  picture 3
      columns  68 on time, 0 late, 0 missed
      {steady_figures}
      """
  })
}

test "two presses in one turn skip a picture, even if one is at its last moment" with scenarios {
  with_wand(() => {
    result = spin_ten(410, "red red red --press 270ms --press 300ms")
    expect report_from("0.220s", result) == """
               0.220s  picture 1
               0.300s  picture 3
      columns  47 on time, 1 late, 0 missed
      {steady_figures}
      """
  })
}

test "a press after the last turn has started is never seen" with scenarios {
  with_wand(() => {
    presses = "--press 265ms --press 280ms --press 390ms"
    result = spin_ten(410, "red red red {presses}")
    expect report_from("0.220s", result) == """
               0.220s  picture 1
               0.300s  picture 3
      columns  48 on time, 0 late, 0 missed
      {steady_figures}
      """
  })
}

test "a press while a pulse is overdue chooses the picture that's relit" with scenarios {
  with_wand(() => {
    arguments = "red red red --press 360ms"
    result = spin_ten(490, arguments, controller: `"relight": true`, sensor: losing([340]))
    expect report_from("0.220s", result) == """
               0.220s  picture 1
               0.341s  dark: a pulse is overdue
               0.380s  picture 2
      sensor   0 bounces ignored, 0 strays ignored, 1 relight
      columns  58 on time, 0 late, 0 missed
      {steady_figures}
      """
  })
}

test "with one picture, a press changes nothing in the report" with scenarios {
  with_wand(() => {
    result = spin_ten(410, "red --press 310ms --press 410ms")
    expect report_from("0.220s", result)
      == "         0.220s  picture 1\ncolumns  48 on time, 0 late, 0 missed\n{steady_figures}"

    // This link would get a column lit, if the press started its first shift early.
    expect spin_ten(410, "red --press 0s", serial_hz: 115) == spin_ten(410, serial_hz: 115)
  })
}

test "a press outside the run is refused, however many pictures there are" with scenarios {
  with_wand(() => {
    (pictures, time) = (each("red", "red red red"), each("411ms", "410001us", "25h"))
    expect spin_ten(410, "{pictures} --press 100ms --press {time}")
      == refusal("--press must be within the run, which ends at 0.410s")

    // As with --at, a time can't be written with a minus sign.
    expect spin_ten(410, "{pictures} --press -1us")
      == refusal("--press has to be a length of time, such as 250ms, 30s or 1h30m (see --help)")
  })
}

test "pack has no button" with scenarios {
  with_wand(() => expect run_command("pack layout red -o out --press 0s").exit_code == 2)
}
