// Words the results for the kit's designer.
import math { tau }
import ./chain { shift_ticks }
import ./layout { Layout }
import ./motor { Profile }
import ./packing { Reel }
import ./rig { Outcome, State }
import ./timer { Ticks, ticks_per_minute, ticks_per_second }

pub fn describe_reel(reel: Reel, layout: Layout) -> Text {
  size = reel.format.column_size()
  shift = shift_ticks(size, layout.serial_hz)
  microseconds = 1e6 * F64(shift) / F64(ticks_per_second)
  top_rpm = ticks_per_minute / (shift * reel.columns)
  "packed   {reel.pictures.with_noun("picture", "pictures")} of {reel.columns.with_commas()} columns, "
    + "{size.with_noun("byte", "bytes")} to a column, {reel.bytes.size.with_commas()} bytes in all\n"
    + "link     {microseconds.to_fixed(1)} us to shift a column, which keeps up to {top_rpm} rpm\n"
}

pub fn describe_run(outcome: Outcome, layout: Layout, profile: Profile) -> Text {
  // There's no wobble or offset for a run in which no column was lit.
  claim if outcome.columns_on_time == 0 and outcome.columns_late == 0 {
    describe_angle never called
  }

  var text = "run      {seconds(profile.end())}, {outcome.turns.with_noun("turn", "turns")}, "
    + "{outcome.pulses.with_noun("pulse", "pulses")}\n"

  text.add(describe_change(0, :unsteady))
  for event in outcome.events { text.add(describe_change(event.at, event.state)) }
  if outcome.believed_pulses() < outcome.pulses or outcome.relights > 0 {
    text.add(describe_sensor(outcome))
  }

  if outcome.was_ever_steady() { text.add(describe_columns(outcome)) }
  text + describe_wobble(outcome, layout) + describe_warnings(outcome)
}

fn describe_sensor(outcome: Outcome) -> Text {
  "sensor   {outcome.bounces_ignored.with_noun("bounce", "bounces")} ignored, "
    + "{outcome.strays_ignored.with_noun("stray", "strays")} ignored, "
    + "{outcome.relights.with_noun("relight", "relights")}\n"
}

fn describe_columns(outcome: Outcome) -> Text {
  "columns  {outcome.columns_on_time.with_commas()} on time, "
    + "{outcome.columns_late.with_commas()} late, {outcome.columns_missed().with_commas()} missed\n"
}

// Gives the wobble and the offset that it's measured around, or else why there are none.
fn describe_wobble(outcome: Outcome, layout: Layout) -> Text {
  if outcome.was_ever_lit() and outcome.wobble.summary() is some(wobble) {
    direction = if wobble.offset < 0.0 { "counterclockwise" } else { "clockwise" }
    "wobble   {describe_angle(wobble.rms, layout)} rms\n"
      + "         {describe_angle(wobble.peak_to_peak, layout)} peak to peak\n"
      + "offset   {describe_angle(wobble.offset.abs(), layout)} {direction}\n"
  } else if outcome.was_ever_steady() {
    "wobble   not measured, since the link was too slow to light any column\n"
  } else {
    range = "{layout.controller.min_rpm} to {layout.controller.max_rpm} rpm"
    "wobble   not measured, since the speed was never steady within {range}\n"
  }
}

fn describe_warnings(outcome: Outcome) -> Text {
  var text = ""
  late_or_missed = outcome.columns_late + outcome.columns_missed()
  if outcome.was_ever_lit() and 10 * late_or_missed > outcome.columns_due {
    text.add(
      "warning  more than a tenth of the columns were late or missed, which the wobble doesn't show\n"
    )
  }

  if sensor_fault(outcome) is some(fault) {
    text.add(
      "warning  {fault.name} pulses were believed than there were turns, so the sensor may be to blame\n"
    )
  }

  text
}

// How the believed pulses compare with the rotor's turns.
type SensorFault = more | fewer

fn sensor_fault(outcome: Outcome) -> SensorFault? {
  spec surplus = outcome.pulses - outcome.bounces_ignored - outcome.strays_ignored - outcome.turns
  spec is_well_out = surplus.abs() >= 2 and 10 * surplus.abs() > outcome.turns
  claim (result == :more) == (surplus > 0 and (is_well_out or outcome.wobble.samples == 0))
  claim (result == :fewer) == (surplus < 0 and is_well_out)

  // A sensor with one pulse for each turn is never blamed, even if the run ends just before its
  // last.
  claim if surplus is 0 | -1 { result is none }

  extra = outcome.believed_pulses() - outcome.turns
  allowed = max(1, outcome.turns / 10)
  if extra > allowed or (extra > 0 and not outcome.was_ever_steady()) { return :more }
  if extra < -allowed { :fewer } else { none }
}

pub fn seconds(time: Ticks) -> Text { "{(F64(time) / F64(ticks_per_second)).to_fixed(3)}s" }

fn describe_change(time: Ticks, state: State) -> Text {
  description = match state {
    :showing(picture) => "picture {picture + 1}"
    :overdue => "dark: a pulse is overdue"
    :unsteady => "dark: waiting for a steady speed"
  }

  "{seconds(time).pad_start(15)}  {description}\n"
}

fn describe_angle(turns: F64, layout: Layout) -> Text {
  "{(360.0 * turns).to_fixed(3)} degrees ({(tau * turns * layout.radius_mm()).to_fixed(2)} mm at the rim)"
}
