// The kit as its designer describes it: where the lights are, and how they're driven.
import json { Json }
import ./chain { SerialHz }
import ./packing { Depth, Format, LightCount, channels_per_light }
import ./sweep { ColumnCount }
import ./tuning { Tuning }

pub type Degrees = F64 where -360.0 <= it <= 360.0, "must be -360 to 360"
pub type Radius = F64 where 0.0 <= it <= 100_000.0, "must be 0 to 100000"
pub type Width = F64 where 0.01 <= it <= 100_000.0, "must be 0.01 to 100000"

// A row of evenly spaced lights, wired from the first to the last.
pub data Arm is Json {
  degrees: Degrees = 0.0,  // clockwise from the top, at the moment of the index pulse
  lights: LightCount,
  first_mm: Radius,
  last_mm: Radius,
}

pub data Layout is Json {
  columns: ColumnCount,  // in each turn
  bits: Depth,           // for each of red, green and blue
  serial_hz: SerialHz,
  light_mm: Width,  // how wide each light is
  arms: List<Arm>,  // in the order that they're chained
  controller: Tuning = Tuning {},
} where is_light_count(arms), "the arms need 1 to 4096 lights in all"

fn is_light_count(arms: [Arm]) -> Bool { LightCount.of(count_lights(arms)) is not none }

fn count_lights(arms: [Arm]) -> Int { arms.sum(arm => Int(arm.lights)) }

pub fn Layout.format(self) -> Format { Format { lights: count_lights(@arms), bits: @bits } }

// Where a light is. Distances are from the hub, along its arm.
pub data Light {
  turns: F64,      // its arm's angle
  radius_mm: F64,  // to its middle
  inner_mm: F64,   // negative if it lies across the hub
  outer_mm: F64,
  first_channel: Size,  // its red, which green and blue follow
}

// Returns the lights of all the arms, in the order that they're chained.
pub fn Layout.lights(self) -> List<Light> {
  var lights = List<Light>()
  for arm in @arms {
    for number in 0..arm.lights {
      radius_mm = arm.radius_mm(number)
      lights.push(Light {
        turns: arm.turns(),
        radius_mm,
        inner_mm: radius_mm - @light_mm / 2.0,
        outer_mm: radius_mm + @light_mm / 2.0,
        first_channel: channels_per_light * lights.size,
      })
    }
  }

  lights
}

// Returns the radius of the disc that the lights sweep, out to the far edge of the last.
pub fn Layout.radius_mm(self) -> F64 {
  var farthest = 0.0
  for arm in @arms {
    farthest = max(farthest, max(arm.radius_mm(0), arm.radius_mm(arm.lights - 1)))
  }

  farthest + @light_mm / 2.0
}

// Returns how far one of the arm's lights is from the hub.
fn Arm.radius_mm(self, light: Size) -> F64 {
  if light == 0 { return @first_mm }
  @first_mm + (@last_mm - @first_mm) * F64(light) / F64(@lights - 1)
}

// Returns the arm's angle as a fraction of a turn.
fn Arm.turns(self) -> F64 { @degrees / 360.0 }
