// These tests watch the lights from outside, and never ask the controller what it's doing.
import ./filter { Filter }
import ./layout { Arm }
import ./motor { SetPoint, Wander }
import ./packing { ColumnId }
import ./predictor { Percent, Permille, Predictor, Rpm, Tuning }
import ./report { describe_run }
import ./sensor { Dropout, Flaws }
import ./sweep { Sweep }
import ./wobble { Summary }

const ms = 16_000
const columns = 24

fn kit(controller: Tuning = Tuning {}, serial_hz: Int = 1_000_000) -> Layout {
  arms: List<Arm> = [Arm { lights: 1, first_mm: 9.0, last_mm: 9.0 }]
  Layout { columns, bits: 8, serial_hz, light_mm: 1.0, arms, controller }
}

fn steady(end_ms: Int, rpm: F64 = 1500.0) -> Profile {
  Profile { speed: [SetPoint { at_ms: 0, rpm }, SetPoint { at_ms: end_ms, rpm }] }
}

// Returns pictures whose bytes say which picture and column they are.
fn labeled_reel(layout: Layout, pictures: Size) -> Reel {
  var reel = Reel(layout.format(), columns)
  for picture in 0..pictures {
    reel.add_picture((index, edit levels) => levels.copy_from([0x5a, u8(index), u8(picture)]))
  }

  reel
}

fn read_label(bytes: [u8]) -> ColumnId {
  expect bytes.size == 3 and bytes[2] == 0x5a
  ColumnId { picture: bytes[0], index: bytes[1] }
}

// A span, with its column's label in place of the bytes.
data Sight { start: Int, end: Int, start_angle: F64, end_angle: F64, column: ColumnId? }

// A time for which one column stayed lit.
data Flash { start: Int, end: Int, angle: F64, picture: Int, index: Int }

// All that a run gives to the report and to the eye, and the flashes that those sights make.
data Observation { outcome: Outcome, sights: List<Sight>, flashes: List<Flash> }

fn observe(
  layout: Layout,
  profile: Profile,
  hold: Int = 100 * ms,
  presses: [Ticks] = [],
  pictures: Size = 3,
) -> Observation {
  var sights = List<Sight>(), covered = 0
  outcome = run(labeled_reel(layout, pictures), layout, profile, hold, presses, span => {
    Span { start, end, start_angle, end_angle, column } = span
    expect start == covered and end > start
    covered = end
    sights.push(Sight { start, end, start_angle, end_angle, column: column.map(read_label) })
  })

  expect covered == profile.end()
  flashes = flashes_in(sights)
  Observation { outcome, sights, flashes }
}

fn flashes_in(sights: [Sight]) -> List<Flash> {
  var flashes = List<Flash>()
  for Sight { start, end, start_angle, column, .. } in sights {
    some(ColumnId { picture, index }) = column else continue
    if edit flashes.last() is some(last)
        and (last.end, last.picture, last.index) == (start, picture, index) {
      last.end = end
    } else {
      flashes.push(Flash { start, end, angle: start_angle, picture, index })
    }
  }

  flashes
}

fn story(outcome: Outcome) -> List<(Int, State)> {
  outcome.events.map(event => (event.at / ms, event.state))
}

fn rms_degrees(layout: Layout, profile: Profile) -> F64 {
  360.0 * (observe(layout, profile).outcome.wobble.summary() else panic("it never lit")).rms
}

test "a perfect motor shows every column, and the pictures in rotation" {
  Observation { outcome, flashes, .. } = observe(kit(), steady(420))
  expect story(outcome) == [(220, :showing(2)), (300, :showing(0))]
  expect outcome.columns_due == 5 * columns and flashes.size == 5 * columns
  expect outcome.columns_late == 1  // The change at 300 ms comes too late to be shifted ahead.
  expect rms_degrees(kit(), steady(299)) < 0.001
}

// Expects the lights to come on at the first pulse that they may, and to stay on.
fn expect_always_painted(rpm: F64, tuning: Tuning) {
  run_ms = (20.0 * 60_000.0 / rpm).to_int() else panic("the motor turns")
  profile = steady(run_ms, rpm)
  outcome = observe(kit(tuning, 100_000_000), profile, hold: profile.end()).outcome
  first_turn_at = pulses_of(profile)[tuning.steady_turns + 1]
  expect outcome.events == [Event { at: first_turn_at, state: :showing(0) }]
}

test "a perfect motor is painted at either end of the range, and with no tolerance" {
  (rpm, tuning) = each(
    (1400.0, Tuning { max_rpm: 1400 }),
    (1400.0, Tuning { min_rpm: 1400 }),
    (600.0, Tuning {}),
    (6000.0, Tuning {}),
    (1400.0, Tuning { steady_permille: 0 }),
    (1400.0, Tuning { overdue_permille: 0 }),
  )

  expect_always_painted(rpm, tuning)
}

test "a rotor that jams goes dark when its pulse is 2% late, and stays dark" {
  var profile = steady(310)
  profile.speed = [
    SetPoint { at_ms: 0, rpm: 1500.0 },
    SetPoint { at_ms: 310, rpm: 1500.0 },
    SetPoint { at_ms: 311, rpm: 0.0 },
    SetPoint { at_ms: 600, rpm: 0.0 },
  ]
  Observation { outcome, flashes, .. } = observe(kit(), profile, hold: 1000 * ms)
  expect story(outcome) == [(220, :showing(0)), (340, :overdue)]
  expect ((try flashes.last()).end - (340 * ms + 12_801)).abs() <= 3
}

test "the lights come back after a lost pulse" {
  profile = Profile {
    ..steady(700),
    sensor: Flaws { dropouts: [Dropout { from_ms: 290, to_ms: 310 }] },
  }

  outcome = observe(kit(), profile, hold: 1000 * ms).outcome
  expect story(outcome)
    == [(220, :showing(0)), (300, :overdue), (340, :unsteady), (540, :showing(0))]
  expect outcome.turns == outcome.pulses + 1
}

test "a link that's too slow misses columns, and doesn't show them half shifted" {
  Observation { outcome, flashes, .. } = observe(kit(serial_hz: 10_000), steady(420))
  expect flashes.size == outcome.columns_on_time + outcome.columns_late
  expect 0 < flashes.size < outcome.columns_due
}

test "the reported wobble is the one that's seen, and following the trend cuts it" {
  profile = Profile { ..steady(2000), wander: [Wander { percent: 2.0, hz: 0.5 }] }
  Observation { outcome, flashes, .. } = observe(kit(), profile, hold: 2000 * ms)
  expect_wobble(outcome, flashes.map(flash => flash.angle - F64(flash.index) / F64(columns)))

  rms = rms_degrees(kit(), profile)
  expect rms < 0.05
  expect rms_degrees(kit(Tuning { trend_percent: 0 }), profile) > 6.0 * rms
}

// Expects the wobble of columns that were this many turns from their places.
fn expect_wobble(outcome: Outcome, differences: [F64]) {
  expect outcome.wobble.samples == differences.size
  summary = outcome.wobble.summary() else return

  // The circle of errors is cut at a sixteenth, at one of the places that give least
  // wobble.
  plain = List.filled_by(16, cut => plain_wobble(differences, F64(cut) / 16.0))
  expect plain.all(other => summary.rms < other.rms + 1e-9)
  expect plain.any(same => {
    turned = summary.offset - same.offset
    (turned - turned.round()).abs() < 1e-9
      and (summary.rms - same.rms).abs() < 1e-9
      and (summary.peak_to_peak - same.peak_to_peak).abs() < 1e-9
  })
}

fn plain_wobble(differences: [F64], cut: F64) -> Summary {
  errors = differences.map(difference => difference - (difference - cut).ceil())
  mean = errors.sum() / F64(errors.size)
  rms = (errors.sum(error => (error - mean).powi(2)) / F64(errors.size)).sqrt()
  sorted = errors.sorted_by(error => error)
  Summary { offset: mean, rms, peak_to_peak: sorted[sorted.size - 1] - sorted[0] }
}

test "a picture that stands still upside down has an offset, and no wobble" {
  sensor = Flaws {
    dropouts: [Dropout { from_ms: 0, to_ms: 400 }],
    false_pulses_ms: List.filled_by(10, turn => 40 * turn),
  }

  summary = try observe(kit(), Profile { ..steady(400), sensor }).outcome.wobble.summary()
  expect summary.offset.abs() > 0.4999 and summary.peak_to_peak < 0.0001
}

test "a first turn that's upside down doesn't spoil the measure of all the rest" {
  // The real pulses start after 240 ms, half a turn out of step with the false ones.
  sensor = Flaws {
    jitter_us: 5,
    dropouts: [Dropout { from_ms: 0, to_ms: 240 }],
    false_pulses_ms: List.filled_by(6, turn => 40 * turn),
  }

  // Over 100 turns are in place, so one that's half a turn out makes under 0.5 / sqrt(100).
  summary = try observe(kit(), Profile { ..steady(4600), sensor }).outcome.wobble.summary()
  expect summary.rms < 0.05 and summary.offset.abs() < 0.005
}

data Due { at: Int, index: Int }

fn believed_pulses(pulses: [Int], tuning: Tuning) -> List<Int> {
  var filter = Filter(), predictor = Predictor(tuning), believed = List<Int>()
  for pulse in pulses {
    if filter.on_pulse(predictor, pulse) is not :believed { continue }
    predictor.on_pulse(pulse)
    believed.push(pulse)
  }

  believed
}

// Returns every column that the forecasts call for. It has no board, so the link plays no part.
fn columns_due(layout: Layout, profile: Profile) -> List<Due> {
  pulses = believed_pulses(pulses_of(profile), layout.controller)
  var predictor = Predictor(layout.controller), due = List<Due>()
  for i, pulse in pulses {
    predictor.on_pulse(pulse)
    forecast = predictor.forecast else continue
    last_tick = min(forecast.overdue_at - 1, pulses.get(i + 1) else profile.end() - 1)
    due.push(Due { at: pulse, index: 0 })
    var sweep = Sweep(forecast, layout.columns)
    while sweep.column_end() is some(at) and at <= last_tick {
      first = sweep.column + 1
      sweep.advance_to(at)
      for index in first..=sweep.column { due.push(Due { at, index }) }
    }
  }

  due
}

fn expect_wobble_of_all_columns(outcome: Outcome, layout: Layout, profile: Profile) {
  var rotor = Rotor(profile), steps = List<Step>()
  while rotor.step() is some(step) { steps.push(step) }
  due = columns_due(layout, profile)
  expect outcome.columns_due == due.size
  expect_wobble(outcome, due.map(column => {
    steps[column.at / (ms / 4)].angle_at(column.at) - F64(column.index) / F64(layout.columns)
  }))
}

test "late and missed columns are counted as they're seen, and their wobble is measured too" {
  profile = Profile { ..steady(700), wander: [Wander { percent: 2.0, hz: 0.5 }] }

  // The slowest link needs over two columns' time for a shift, so it never catches up to be late.
  (serial_hz, are_some_late) = each((7000, false), (10_000, true), (14_000, true))
  layout = kit(serial_hz: serial_hz)
  Observation { outcome, flashes, .. } = observe(layout, profile)
  expect_wobble_of_all_columns(outcome, layout, profile)

  due = columns_due(layout, profile)
  on_time = flashes.count(flash => due.has(Due { at: flash.start, index: flash.index }))
  expect outcome.columns_on_time == on_time and outcome.columns_late == flashes.size - on_time
  expect flashes.size < due.size and (on_time < flashes.size) == are_some_late
}

// At the top speed, there are more of these columns in a turn than there are ticks.
fn finest_kit() -> Layout {
  tuning = Tuning { max_rpm: 100_000, steady_turns: 1, steady_permille: 250, overdue_permille: 250 }
  Layout { ..kit(tuning, 1_000_000_000), columns: 16_384 }
}

fn white_reel(layout: Layout) -> Reel {
  var reel = Reel(layout.format(), layout.columns)
  reel.add_picture((_, edit levels) => levels.fill(255))
  reel
}

test "the wobble is measured at each of the columns that come due in one tick" {
  (layout, profile) = (finest_kit(), steady(3, 99_000.0))
  outcome = run(white_reel(layout), layout, profile, 100 * ms, [], _ => {})
  expect outcome.columns_due > 2 * layout.columns
  expect_wobble_of_all_columns(outcome, layout, profile)
}

test "a turn whose first column is under half a tick long makes no empty span" {
  layout = finest_kit()
  profile = Profile { ..steady(4, 87_000.0), sensor: Flaws { jitter_us: 200 }, seed: 235 }
  due = columns_due(layout, profile)
  expect due.any(column => column.index == 1 and due.has(Due { at: column.at, index: 0 }))

  outcome =
    run(white_reel(layout), layout, profile, 100 * ms, [], span => expect span.start < span.end)
  expect_wobble_of_all_columns(outcome, layout, profile)
}

// The rest of this file checks the rules on generated kits and motors.

type RunMs = Int where 0 <= it <= 600
type SpeedChange = Int where -100 <= it <= 100
type FewTurns = Int where 1 <= it <= 4
type HoldMs = Int where 1 <= it <= 256

table Link | hz: Int {
  quick    | 5_000_000
  marginal | 28_800  // A column takes just as long to shift as to show.
  slow     | 18_000
}

// The controller's settings that every kind of trial varies.
data Tolerances {
  steady_turns: FewTurns,
  steady_permille: Permille,
  overdue_permille: Permille,
  trend_percent: Percent,
}

fn Tolerances.tuning(self, min_rpm: Rpm, max_rpm: Rpm) -> Tuning {
  Tolerances { steady_turns, steady_permille, overdue_permille, trend_percent } = self
  Tuning { min_rpm, max_rpm, steady_turns, steady_permille, overdue_permille, trend_percent }
}

// What a rough trial and a noisy one have in common. Both start at 3000 rpm, and last 600 ms.
data Setup { link: Link, tolerances: Tolerances, jitter_us: u8, hold_ms: HoldMs, seed: u8 }

fn Setup.tuning(self) -> Tuning { @tolerances.tuning(min_rpm: 2000, max_rpm: 4000) }

fn Setup.hold(self) -> Int { @hold_ms * ms }

fn Setup.profile(self, steady_ms: Int, wander_percent: F64) -> Profile {
  Profile {
    ..steady(steady_ms, 3000.0),
    wander: [Wander { percent: wander_percent, hz: 1.3 }],
    sensor: Flaws { jitter_us: @jitter_us },
    seed: @seed,
  }
}

// A motor that may wander widely, stall or double its speed, with a controller that filters
// nothing.
data RoughTrial {
  setup: Setup,
  speed_changes: [SpeedChange; 2],  // in percent
  wander_permille: u8,
  dropout: RunMs?,
  false_pulse: RunMs?,
}

fn RoughTrial.layout(self) -> Layout { kit(@setup.tuning(), @setup.link.hz) }

fn RoughTrial.profile(self) -> Profile {
  var profile = @setup.profile(steady_ms: 200, wander_percent: F64(@wander_permille) / 10.0)
  for i, change in @speed_changes {
    profile.speed.push(SetPoint { at_ms: 400 + 200 * i, rpm: 3000.0 + 30.0 * F64(change) })
  }

  if @dropout is some(at) {
    profile.sensor.dropouts.push(Dropout { from_ms: at, to_ms: at + 25 })
  }

  if @false_pulse is some(at) { profile.sensor.false_pulses_ms.push(at) }
  profile
}

fn pulses_of(profile: Profile) -> List<Int> {
  var rotor = Rotor(profile), sensor = Sensor(profile.sensor, profile.seed), pulses = List<Int>()
  while rotor.step() is some(step) {
    if step.index_time() is some(time) { sensor.on_index(time) }
  }

  while sensor.next_pulse() is some(time) and time < profile.end() {
    pulses.push(time)
    sensor.remove_pulse()
  }

  pulses
}

// A believed pulse, and the turn that it starts.
data PlainTurn {
  start: Int,
  last_turn: Int,  // how long the turn before it counts as
  is_steady: Bool,
  is_relit: Bool,
  deadline: Int?,  // how long the lights may stay on, or none if they have to be dark
  strays: Int = 0,
}

const minute = 60_000 * ms

// The timer may measure a turn a tick outside the speed range.
fn shortest_turn(tuning: Tuning) -> Int { minute.ceil_div(tuning.max_rpm) - 1 }
fn longest_turn(tuning: Tuning) -> Int { minute / tuning.min_rpm + 1 }

// Two equal turns may measure 2 ticks apart.
fn allowed_change(tuning: Tuning, earlier: Int) -> Int {
  max(2, earlier * tuning.steady_permille / 1000)
}

fn is_plainly_steady(tuning: Tuning, earlier: Int, later: Int) -> Bool {
  [earlier, later].all(period => shortest_turn(tuning) <= period <= longest_turn(tuning))
    and (later - earlier).abs() <= allowed_change(tuning, earlier)
}

// Adds up the strays, back to the last turn that was dark, relit or had none.
fn plain_stray_count(turns: [PlainTurn]) -> Int {
  var count = 0
  for i, turn in reverse turns {
    if turn.deadline is none or (turn.strays == 0 and i < turns.size - 1) { break }
    count += turn.strays
    if turn.is_relit { break }
  }

  count
}

// A plain version of the rules.
fn plain_turns(pulses: [Int], tuning: Tuning) -> List<PlainTurn> {
  var turns = List<PlainTurn>()
  for i, start in pulses {
    if i == 0 {
      turns.push(PlainTurn {
        start,
        last_turn: 0,
        is_steady: false,
        is_relit: false,
        deadline: none,
      })

      continue
    }

    if start - pulses[i - 1] < 16 * tuning.debounce_us { continue }

    previous = turns[turns.size - 1]
    (earlier, gap) = (previous.last_turn, start - previous.start)
    is_painted = previous.deadline is some(deadline) and start < deadline
    shortest = max(shortest_turn(tuning), earlier - allowed_change(tuning, earlier))
    if is_painted and gap < shortest and plain_stray_count(turns) < tuning.max_strays {
      turns[turns.size - 1].strays += 1
      continue
    }

    is_overdue = previous.deadline is not none and not is_painted
    is_relit = tuning.relight
      and is_overdue
      and not previous.is_relit
      and is_plainly_steady(tuning, earlier, gap / 2)
    is_steady = is_relit or (not is_overdue and is_plainly_steady(tuning, earlier, gap))
    last_turn = if is_relit { gap / 2 } else { gap }
    expected = if is_relit { last_turn } else { gap + (gap - earlier) * tuning.trend_percent / 100 }
    latest = start + max(expected + 4, expected * (1000 + tuning.overdue_permille) / 1000)
    is_allowed = is_steady and turns.last_items(tuning.steady_turns - 1).all(turn => turn.is_steady)
    deadline = if is_allowed { latest + 1 } else { none }
    turns.push(PlainTurn { start, last_turn, is_steady, is_relit, deadline })
  }

  turns
}

// Counts the presses up to this time, and the whole holds that fit around them.
fn plain_picture(time: Int, hold: Int, presses: [Ticks]) -> Int {
  var moves = 0, since = 0
  for press in presses.filter(press => press <= time).sorted() {
    if press > since { moves += (press - since - 1) / hold }
    moves += 1
    since = press
  }

  (moves + (time - since) / hold) % 3
}

// A half-shifted column would make the chain panic.
fn expect_the_plain_rules(layout: Layout, profile: Profile, hold: Int, presses: [Ticks] = []) {
  Observation { outcome, flashes, .. } = observe(layout, profile, hold, presses)
  pulses = pulses_of(profile)
  turns = plain_turns(pulses, layout.controller)
  expect outcome.pulses == pulses.size and outcome.believed_pulses() == turns.size
  expect outcome.strays_ignored == turns.sum(turn => turn.strays)
  expect outcome.relights == turns.count(turn => turn.is_relit)

  // The kit's one light takes 24 bits. A link surely keeps up if it needs a tenth of a column's
  // time.
  shift = (24 * 1000 * ms).ceil_div(layout.serial_hz)
  keeps_up = 10 * shift * layout.columns <= shortest_turn(layout.controller)

  var checked = 0
  for i, PlainTurn { start, deadline, .. } in turns {
    next = turns.get(i + 1)?.start else profile.end()
    end = min(next, deadline else start)
    turn = flashes.filter(flash => start <= flash.start < next)
    checked += turn.size
    picture = plain_picture(start, hold, presses)
    expect turn.all(flash => flash.end <= end and flash.picture == picture)
    for k in 1..turn.size { expect turn[k - 1].index < turn[k].index }

    // With a link that keeps up, a turn that may be lit is, from its first column to its end.
    // That column is a shift late if the pulse is early, or its picture was only just asked for.
    if keeps_up and end - start > ms {
      expect (try turn.first()).start - start <= shift and (try turn.last()).end == end
      for k, flash in turn {
        expect flash.index == k and (k == 0 or turn[k - 1].end == flash.start)
      }
    }
  }

  expect checked == flashes.size
}

test "whatever the motor and sensor do, each turn is lit just when the rules allow" (
  trial: RoughTrial,
) {
  expect_the_plain_rules(trial.layout(), trial.profile(), trial.setup.hold())
}

test "whatever the motor, sensor and link do, the wobble is that of every column" (
  trial: RoughTrial,
) {
  (layout, profile) = (trial.layout(), trial.profile())
  outcome = observe(layout, profile, trial.setup.hold()).outcome
  expect_wobble_of_all_columns(outcome, layout, profile)
}

type TurnMs = Int where 0 <= it < 20
type FewStrays = Int where 0 <= it <= 3
type DebounceTime = Int where 0 <= it <= 7500
type BounceDelay = Int where 1 <= it <= 8000

// What goes wrong in one turn's time. False pulses are timed from its start.
type Fault = nothing | lost_pulse | false_pulse(TurnMs) | false_pulses(TurnMs, TurnMs)

// A motor that's steady enough to be painted most of the time, with a fault in many of its turns.
data NoisyTrial {
  setup: Setup,
  wander_hundredths: u8,  // of a percent
  debounce_us: DebounceTime,
  max_strays: FewStrays,
  relight: Bool,
  bounce_us: BounceDelay?,
  faults: [Fault; 12],
}

fn NoisyTrial.layout(self) -> Layout {
  NoisyTrial { debounce_us, max_strays, relight, .. } = self
  kit(Tuning { ..@setup.tuning(), debounce_us, max_strays, relight }, @setup.link.hz)
}

// The faults come in two bursts, each after enough clean turns to bring the lights on.
fn NoisyTrial.profile(self) -> Profile {
  var profile = @setup.profile(steady_ms: 600, wander_percent: F64(@wander_hundredths) / 100.0)
  edit sensor = profile.sensor
  if @bounce_us is some(delay) { sensor.bounces_us = [delay] }
  for i, fault in @faults {
    start = 20 * (i + if i < 6 { 7 } else { 14 })
    match fault {
      :nothing => {}
      :lost_pulse => sensor.dropouts.push(Dropout { from_ms: start, to_ms: start + 20 })
      :false_pulse(at) => sensor.false_pulses_ms.push(start + at)
      :false_pulses(first, second) => sensor.false_pulses_ms.extend([start + first, start + second])
    }
  }

  profile
}

test "however noise is filtered, each turn is lit just when the rules allow" (trial: NoisyTrial) {
  expect_the_plain_rules(trial.layout(), trial.profile(), trial.setup.hold())
}

test "however noise is filtered, the wobble is that of every column" (trial: NoisyTrial) {
  (layout, profile) = (trial.layout(), trial.profile())
  expect_wobble_of_all_columns(
    observe(layout, profile, trial.setup.hold()).outcome,
    layout,
    profile,
  )
}

// When a press comes. Most of these are ties, which times that are drawn freely would seldom make.
type Press = at_ms(RunMs) | near_pulse(u8, Nudge) | after_holds(FewHolds, Nudge)
type Nudge = Int where -1 <= it <= 1    // in ticks
type FewHolds = Int where 0 <= it <= 2  // since the press before it in the list

fn press_times(presses: [Press], profile: Profile, hold: Int) -> List<Ticks> {
  pulses = pulses_of(profile)
  var times = List<Ticks>()
  for press in presses {
    time = match press {
      :at_ms(at) => at * ms
      :near_pulse(number, nudge) => pulses[Int(number) % pulses.size] + nudge
      :after_holds(holds, nudge) => (times.last() else 0) + holds * hold + nudge
    }

    times.push(time.clamp(0, profile.end()))
  }

  times
}

test "whenever the button is pressed, each turn shows just the picture last asked for" (
  trial: NoisyTrial,
  presses: List<Press>,
) {
  (layout, profile, hold) = (trial.layout(), trial.profile(), trial.setup.hold())
  expect_the_plain_rules(layout, profile, hold, press_times(presses, profile, hold))
}

test "whenever the button is pressed, the wobble is the same" (
  trial: NoisyTrial,
  presses: List<Press>,
) {
  (layout, profile, hold) = (trial.layout(), trial.profile(), trial.setup.hold())
  expect observe(layout, profile, hold, press_times(presses, profile, hold)).outcome.wobble
    == observe(layout, profile, hold).outcome.wobble
}

type QuickBounce = Int where 1 <= it < 2000
type MidTurnMs = Int where 6 <= it <= 34

test "ignored pulses change nothing that's seen or measured" (
  link: Link,
  bounces_us: [QuickBounce; 3],
  strays_ms: [MidTurnMs; 7],
  hold_ms: HoldMs,
  presses: List<Press>,
  seed: u8,
) {
  // Seven turns are painted from 220 ms on, each with a stray, and the last ends overdue.
  flaws = Flaws { jitter_us: 50, dropouts: [Dropout { from_ms: 490, to_ms: 510 }] }
  clean = Profile { ..steady(600), wander: [Wander { percent: 0.5, hz: 1.3 }], sensor: flaws, seed }
  var noisy = copy clean
  noisy.sensor.bounces_us = List.filled_by(3, i => bounces_us[i])
  noisy.sensor.false_pulses_ms = List.filled_by(7, turn => 220 + 40 * turn + strays_ms[turn])

  layout = kit(Tuning { debounce_us: 2000, max_strays: 7, relight: true }, link.hz / 2)
  hold = hold_ms * ms
  times = press_times(presses, noisy, hold)
  (without, with_noise) = (observe(layout, clean, hold, times), observe(layout, noisy, hold, times))
  expect with_noise.sights == without.sights and without.outcome.relights == 1
  expect with_noise.outcome
    == Outcome { ..without.outcome, pulses: 14 + 42 + 7, bounces_ignored: 42, strays_ignored: 7 }
}

test "with one picture, presses change nothing that's seen or measured" (
  trial: NoisyTrial,
  presses: List<Press>,
) {
  (layout, profile, hold) = (trial.layout(), trial.profile(), trial.setup.hold())
  expect observe(layout, profile, hold, press_times(presses, profile, hold), pictures: 1)
    == observe(layout, profile, hold, [], pictures: 1)
}

type Halvings = Int where 0 <= it <= 20

test "however slow the link, the report gives a wobble just when a light was seen" (
  halvings: Halvings,
  end_ms: RunMs,
  hold_ms: HoldMs,
) {
  (layout, profile) = (kit(serial_hz: 1 << (20 - halvings)), steady(200 + end_ms))
  Observation { outcome, flashes, .. } = observe(layout, profile, hold_ms * ms)
  expect describe_run(outcome, layout, profile).contains("degrees") == not flashes.is_empty()
}

type RpmTenths = Int where 0 <= it <= 9

// A perfect motor, and a controller with the narrowest range that has its speed.
data SettledTrial { whole_rpm: Rpm, tenths: RpmTenths, tolerances: Tolerances }

fn SettledTrial.max_rpm(self) -> Rpm { min(@whole_rpm + @tenths.sign(), 100_000) }

fn SettledTrial.rpm(self) -> F64 { min(F64(@whole_rpm) + F64(@tenths) / 10.0, F64(@max_rpm())) }

fn SettledTrial.tuning(self) -> Tuning { @tolerances.tuning(@whole_rpm, @max_rpm()) }

test "however it's tuned, a perfect motor is painted in the narrowest range" (trial: SettledTrial) {
  expect_always_painted(trial.rpm(), trial.tuning())
}

type Quarters = Int where 1 <= it <= 100

test "a perfect sensor is never blamed at an even speed in the range" (
  trial: SettledTrial,
  max_strays: FewStrays,
  relight: Bool,
  quarter_turns: Quarters,
) {
  // The longest debounce time that's allowed is half a turn.
  tuning = Tuning {
    ..trial.tuning(),
    debounce_us: 30_000_000 / trial.max_rpm(),
    max_strays,
    relight,
  }

  run_ms = (15_000.0 * F64(quarter_turns) / trial.rpm()).ceil().to_int() else panic("it turns")
  (layout, profile) = (kit(tuning), steady(run_ms, trial.rpm()))
  expect not describe_run(observe(layout, profile).outcome, layout, profile).contains("blame")
}

test "a perfect sensor isn't blamed for a pulse that's cut off by the end of the run" {
  profile = steady(20 + 40 * each(0..12) + each(-1, 0, 1))
  expect not describe_run(observe(kit(), profile).outcome, kit(), profile).contains("blame")
}
