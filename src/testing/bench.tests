// Runs a small kit on the rig, and records what its lights do.
import ../layout { Arm, Layout }
import ../motor { Profile, Rotor, SetPoint }
import ../packing { ColumnId, Reel }
import ../rig { Outcome, Span, run }
import ../sensor { Sensor }
import ../timer { Ticks }
import ../tuning { Tuning }

pub const ms = 16_000  // in ticks
pub const columns = 24

pub fn kit(controller: Tuning = Tuning {}, serial_hz: Int = 1_000_000) -> Layout {
  arms: List<Arm> = [Arm { lights: 1, first_mm: 9.0, last_mm: 9.0 }]
  Layout { columns, bits: 8, serial_hz, light_mm: 1.0, arms, controller }
}

pub fn steady(end_ms: Int, rpm: F64 = 1500.0) -> Profile {
  Profile { speed: [SetPoint { at_ms: 0, rpm }, SetPoint { at_ms: end_ms, rpm }] }
}

// Returns the time of every pulse that the sensor gives in the run.
pub fn pulses_of(profile: Profile) -> List<Int> {
  var rotor = Rotor(profile), sensor = Sensor(profile.sensor, profile.seed), pulses = List<Int>()
  while rotor.step() is some(step) {
    if step.index_time() is some(time) { sensor.on_index(time) }
  }

  while sensor.next_pulse() is some(time) and time < profile.end() {
    pulses.push(time)
    sensor.remove_pulse()
  }

  pulses
}

// A span, with its column's label in place of the bytes.
pub data Sight { start: Int, end: Int, start_angle: F64, end_angle: F64, column: ColumnId? }

// A time for which one column stayed lit.
pub data Flash { start: Int, end: Int, angle: F64, picture: Int, index: Int }

// All that a run gives to the report and to the eye, and the flashes that those sights make.
pub data Observation { outcome: Outcome, sights: List<Sight>, flashes: List<Flash> }

pub fn observe(
  layout: Layout,
  profile: Profile,
  hold: Int = 100 * ms,
  presses: [Ticks] = [],
  pictures: Size = 3,
) -> Observation {
  var sights = List<Sight>(), covered = 0
  outcome = run(labeled_reel(layout, pictures), layout, profile, hold, presses, span => {
    Span { start, end, start_angle, end_angle, column } = span
    expect start == covered and end > start
    covered = end
    sights.push(Sight { start, end, start_angle, end_angle, column: column.map(read_label) })
  })

  expect covered == profile.end()
  flashes = flashes_in(sights)
  Observation { outcome, sights, flashes }
}

pub fn rms_degrees(layout: Layout, profile: Profile) -> F64 {
  360.0 * (observe(layout, profile).outcome.wobble.summary() else panic("it never lit")).rms
}

// Returns pictures whose bytes say which picture and column they are.
fn labeled_reel(layout: Layout, pictures: Size) -> Reel {
  var reel = Reel(layout.format(), columns)
  for picture in 0..pictures {
    reel.add_picture((index, edit levels) => levels.copy_from([0x5a, u8(index), u8(picture)]))
  }

  reel
}

fn read_label(bytes: [u8]) -> ColumnId {
  expect bytes.size == 3 and bytes[2] == 0x5a
  ColumnId { picture: bytes[0], index: bytes[1] }
}

fn flashes_in(sights: [Sight]) -> List<Flash> {
  var flashes = List<Flash>()
  for Sight { start, end, start_angle, column, .. } in sights {
    some(ColumnId { picture, index }) = column else continue
    if edit flashes.last() is some(last)
        and (last.end, last.picture, last.index) == (start, picture, index) {
      last.end = end
    } else {
      flashes.push(Flash { start, end, angle: start_angle, picture, index })
    }
  }

  flashes
}
